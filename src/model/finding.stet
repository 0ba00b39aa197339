// What inspectors find on a plot, and what its health tests allow. A plot's findings are in the
// order in which they were recorded.
import json { Json }
import ./grade { Grade }
import ./plot { MotherVines }
import ./season { Season }

pub type Disease = fanleaf | leafroll
pub Disease is Json

pub type Outcome = negative | positive
pub Outcome is Json

pub type Remark = Text where not it.is_blank() and it.size <= 500, "must have 1 to 500 bytes"

// `vines` counts the mother vines that can bear cuttings.
pub data Visit is Json { grade: Grade, vines: MotherVines }
pub data HealthTest is Json { disease: Disease, outcome: Outcome }
pub type Observation = visit(Visit) | health_test(HealthTest)

pub data Finding {
  inspector: Text,
  at: Moment,
  season: Season,
  observation: Observation,
  remark: Remark?,
}

// None unless this is a test for that disease.
pub fn Finding.outcome(self, disease: Disease) -> Outcome? {
  claim (result is not none) == (@observation is :health_test(made) and made.disease == disease)
  claim if result is some(outcome) {
    @observation is :health_test(made) and made.outcome == outcome
  }

  if @observation is :health_test(made) and made.disease == disease { made.outcome } else { none }
}

// A later visit replaces an earlier one of the same season.
pub fn last_visit(findings: [Finding], season: Season) -> Visit? {
  claim (result is none) == every finding in findings { not is_visit_in(finding, season) }
  claim if result is some(visit) {
    any i in 0..findings.size {
      findings[i].season == season
        and findings[i].observation == :visit(visit)
        and every later in i + 1..findings.size { not is_visit_in(findings[later], season) }
    }
  }

  for finding in reverse findings {
    if finding.season == season and finding.observation is :visit(visit) { return visit }
  }

  none
}

pub spec fn is_visit_in(finding: Finding, season: Int) -> Bool {
  finding.season == season and finding.observation is :visit(_)
}

// A positive test condemns the cuttings of every season, even earlier ones, since a virus is there
// before it's found. A later negative clears it if it's a second analysis, in the same season or
// within 720 hours, or if it comes no later than the season in which the cuttings were taken.
pub spec fn condemns(findings: [Finding], at: Int, disease: Disease, harvest: Int) -> Bool {
  0 <= at < findings.size
    and findings[at].outcome(disease) == :positive
    and every later in at + 1..findings.size {
      if findings[later].outcome(disease) == :negative {
        findings[later].season > max(findings[at].season, harvest)
          and findings[later].at > findings[at].at + 720h
      }
    }
}

const second_analysis_period = 720h  // 30 days

fn is_infected(findings: [Finding], disease: Disease, harvest: Season) -> Bool {
  claim result == any at in 0..findings.size { condemns(findings, at, disease, harvest) }

  // The earliest season and the earliest time among the later negative tests.
  var first_negative: (Season, Moment)? = none
  for at, finding in reverse findings {
    invariant every later in at..findings.size {
      if findings[later].outcome(disease) == :negative {
        first_negative is some((season, moment))
          and season <= findings[later].season
          and moment <= findings[later].at
      }
    }

    invariant if first_negative is some((season, _)) {
      any later in at..findings.size {
        findings[later].outcome(disease) == :negative and findings[later].season == season
      }
    }

    invariant if first_negative is some((_, moment)) {
      any later in at..findings.size {
        findings[later].outcome(disease) == :negative and findings[later].at == moment
      }
    }

    match finding.outcome(disease) else continue {
      :negative => {
        (season, moment) = first_negative else (finding.season, finding.at)
        first_negative = (min(season, finding.season), min(moment, finding.at))
      }
      :positive => {
        (season, moment) = first_negative else return true
        is_cleared =
          season <= max(finding.season, harvest) or moment <= finding.at + second_analysis_period
        if not is_cleared { return true }
      }
    }
  }

  false
}

// The best grade that a negative test supports, by how many seasons before the harvest it was made.
fn grade_by_age(seasons: Int) -> Grade {
  if seasons <= 0 {
    :initial
  } else if seasons <= 2 {
    :base
  } else if seasons <= 9 {
    :certified
  } else {
    :standard
  }
}

spec fn has_negative_since(findings: [Finding], disease: Disease, season: Int) -> Bool {
  any finding in findings {
    finding.outcome(disease) == :negative and finding.season >= season
  }
}

// The best grade that the tests for one disease allow for a season's cuttings.
pub fn health_grade(findings: [Finding], disease: Disease, harvest: Season) -> Grade {
  claim (result == :unfit)
    == any at in 0..findings.size { condemns(findings, at, disease, harvest) }
  claim if result.rank > Grade.standard.rank {
    findings.any(finding => finding.outcome(disease) == :negative)
  }

  claim if result != :unfit {
    (result == :initial) == has_negative_since(findings, disease, harvest)
      and (result.rank >= Grade.base.rank) == has_negative_since(findings, disease, harvest - 2)
      and (result.rank >= Grade.certified.rank)
        == has_negative_since(findings, disease, harvest - 9)
  }

  if is_infected(findings, disease, harvest) { return :unfit }
  negatives = findings.filter_map(finding => if finding.outcome(disease) == :negative {
    some(finding.season)
  } else {
    none
  })

  newest = negatives.max() else return :standard
  grade_by_age(harvest - newest)
}
