// A series is a run of labels with consecutive numbers, issued together for one batch.
import json { Json }
import ./grade { Grade }
import ./lot { Count, Tally }

pub data Series {
  batch: Text,
  count: Count,
  grade: Grade,
  certifier: Text,
  at: Moment,
  is_surrendered: Bool = false,
  delivered: Tally = 0,  // how many of its labels are out
} where delivered <= count

pub type Status = valid | suspended | withdrawn | surrendered
pub Status is Json

// The status of its labels that are out, or of those that aren't, which is also the series' own.
pub fn Series.status(
  self,
  batch_grade: Grade,
  awaits_retest: Bool,
  is_out: Bool = false,
) -> Status {
  spec is_handed_back = @is_surrendered and not is_out
  claim (result == :valid)
    == (not is_handed_back and @grade.rank <= batch_grade.rank and not awaits_retest)
  claim (result == :surrendered) == is_handed_back
  claim (result == :withdrawn) == (not is_handed_back and @grade.rank > batch_grade.rank)

  if @is_surrendered and not is_out {
    :surrendered
  } else if @grade.rank > batch_grade.rank {
    :withdrawn
  } else if awaits_retest {
    :suspended
  } else {
    :valid
  }
}
