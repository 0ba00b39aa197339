// A certifier's order against a batch, and the grower's appeal against it.
import json { Json }
import ./finding { Disease, Finding, Remark }
import ./grade { Grade }

// `findings_before` is how many findings the plot had when the retest was ordered. A count tells
// which tests came later even if the clock was set back in between.
pub data Retest { plot: Text, disease: Disease, findings_before: Size }

pub type Measure = downgrade(Grade) | retest(Retest)

// What becomes of the order.
pub type Verdict = upheld | overturned
pub Verdict is Json

pub data Ruling is Json { certifier: Text, at: Moment, verdict: Verdict, reason: Remark }
pub data Appeal is Json { at: Moment, grounds: Remark, ruling: Ruling? = none }

pub data Order {
  certifier: Text,
  at: Moment,
  reason: Remark,
  measure: Measure,
  appeal: Appeal? = none,
}

pub const appeal_period = 720h  // 30 days

// An order stands while its appeal is heard, or appealing would be a way to label bad vines.
pub fn Order.stands(self) -> Bool {
  claim result
    != (@appeal is some(appeal) and appeal.ruling is some(ruling) and ruling.verdict == :overturned)

  @appeal?.ruling?.verdict != :overturned
}

pub fn Order.pending_appeal(self) -> Appeal? {
  if @appeal is some(appeal) and appeal.ruling is none { appeal } else { none }
}

// Either outcome answers a retest. What it does to the grade is up to the plot's grading.
pub fn Retest.is_done(self, findings: [Finding]) -> Bool {
  claim result
    == any at in @findings_before..findings.size { findings[at].outcome(@disease) is not none }

  findings.find_last_where(found => found.outcome(@disease) is not none) is some(at)
    and at >= @findings_before
}

// The best grade that these orders leave a batch.
pub fn ceiling(orders: [Order]) -> Grade {
  claim every order in orders {
    if order.stands() and order.measure is :downgrade(to) { result.rank <= to.rank }
  }

  claim result == :initial
    or any order in orders { order.stands() and order.measure == :downgrade(result) }

  var lowest = Grade.initial
  for order in orders {
    if order.stands() and order.measure is :downgrade(to) { lowest = grade.lower(lowest, to) }
  }

  lowest
}
