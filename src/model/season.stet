// A growing season runs from 1 April to 31 March, in UTC, so that a summer's visit and the next
// winter's harvest fall in the same one. It's named by the year in which it begins.
import time

pub type Season = Int where -1 <= it <= 9999

pub fn season_at(moment: Moment) -> Season {
  date = time.date(moment)
  if date.month >= 4 { date.year } else { date.year - 1 }
}

expect time.parse("2027-03-31T23:59:59Z").map(moment => season_at(moment)) == 2026
expect time.parse("2027-04-01T00:00:00Z").map(moment => season_at(moment)) == 2027
