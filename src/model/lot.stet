// A lot is some cuttings of one kind and variety that a grower holds together.
import json { Json }
import time
import ./plot { Kind, Variety }
import ./season { Season }

// The largest plot yields this many in a season.
pub const max_count = 100_000_000

pub type Count = Int where 1 <= it <= max_count
pub type Tally = Int where 0 <= it <= max_count

// A plot's harvest in one season, which is the unit that gets a grade.
pub data Origin { plot: Text, season: Season }
pub Origin is Ordered

pub type Origins = List<Origin> where it.size >= 1

// Whether any of these cuttings may be from that plot, in any season.
pub fn comes_from(origins: [Origin], plot: Str) -> Bool {
  origins.any(origin => origin.plot == plot)
}

// Nobody can tell mixed cuttings apart, so any of them may come from any of the origins.
pub fn merge(first: [Origin], second: [Origin]) -> List<Origin> {
  claim every origin: Origin {
    result.has(origin) == (first.has(origin) or second.has(origin))
  }

  claim result.size >= first.size

  first + second.filter(origin => not first.has(origin))
}

// Some of the cuttings in the lot with that id.
pub data Part is Json { lot: Text, count: Count }

pub type Parts = List<Part> where 2 <= it.size <= 50, "must have 2 to 50 parts"

pub type Source = harvest | purchase(Part) | bundle(Parts)

// Whether a lot from this source can have that many cuttings.
pub fn Source.explains(self, count: Int) -> Bool {
  match self {
    :harvest => true
    :purchase(part) => count == part.count
    :bundle(parts) => count == parts.sum(part => Int(part.count))
  }
}

expect not Source.purchase(Part { lot: "a", count: 10 }).explains(15)
expect not Source.bundle([Part { lot: "a", count: 1 }, Part { lot: "b", count: 2 }]).explains(4)

// `declared` is the count that a harvest was first declared with, and `at` its latest correction.
pub data Correction { declared: Count, at: Moment }

// A lot's grade isn't stored, since a later finding on any of its `origins` can change it.
pub data Lot {
  owner: Text,
  kind: Kind,
  variety: Variety,
  source: Source,
  origins: Origins,
  at: Moment,
  count: Count,
  used: Tally = 0,
  correction: Correction? = none,
} where used <= count

pub fn Lot.left(self) -> Int { @count - @used }

// Cuttings keep through the 30 September after their season ends, and a lot as long as its oldest.
pub fn Lot.use_by(self) -> time.Date {
  claim (result.month, result.day) == (9, 30)
  claim every origin in @origins { result.year <= origin.season + 1 }
  claim any origin in @origins { result.year == origin.season + 1 }

  oldest = @origins.map(origin => origin.season).min() else panic("a lot has an origin")
  time.Date.of(oldest + 1, 9, 30) else panic("nothing is harvested as late as the year 9999")
}

// How many cuttings this lot brought into the register.
pub fn Lot.harvested(self) -> Int {
  if @source is :harvest { @count } else { 0 }
}

// The cuttings of that kind that this lot holds, less those that it brought in. Moving cuttings
// between lots leaves the total of these as it was.
pub fn Lot.net_stock(self, kind: Kind) -> Int {
  if @kind == kind { @left() - @harvested() } else { 0 }
}

// What this lot took from others.
pub fn Lot.parts(self) -> List<Part> {
  match @source {
    :harvest => []
    :purchase(part) => [part]
    :bundle(parts) => parts
  }
}
