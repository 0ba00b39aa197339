// A certifier's order against a batch.
import ./finding { Disease, Finding, Remark }
import ./grade { Grade }

// `findings_before` is how many findings the plot had when the retest was ordered. A count tells
// which tests came later even if the clock was set back in between.
pub data Retest { plot: Text, disease: Disease, findings_before: Size }

pub type Measure = downgrade(Grade) | retest(Retest)

pub data Order { certifier: Text, at: Moment, reason: Remark, measure: Measure }

// Either outcome answers a retest. What it does to the grade is up to the plot's grading.
pub fn Retest.is_done(self, findings: [Finding]) -> Bool {
  claim result
    == any at in @findings_before..findings.size { findings[at].outcome(@disease) is not none }

  findings.find_last_where(found => found.outcome(@disease) is not none) is some(at)
    and at >= @findings_before
}

// The best grade that these orders leave a batch.
pub fn ceiling(orders: [Order]) -> Grade {
  claim every order in orders {
    if order.measure is :downgrade(to) { result.rank <= to.rank }
  }

  claim result == :initial or any order in orders { order.measure == :downgrade(result) }

  var lowest = Grade.initial
  for order in orders {
    if order.measure is :downgrade(to) { lowest = grade.lower(lowest, to) }
  }

  lowest
}
