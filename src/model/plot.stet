// A mother plot, which cuttings are taken from.
import json { Json }
import ./finding { Disease, Finding }
import ./grade { Grade, lower }
import ./season { Season }

// A scion is the fruiting cutting. `per_vine` is the most that a mother vine plausibly yields in a
// season.
pub table Kind | per_vine: Int {
  scion        | 100
  rootstock    | 60
}

pub Kind is Json

// A reference has only one spelling, so that a plot can't be registered twice for twice the yield.
pub type Reference = Text
  where 1 <= it.size <= 40 and it.bytes.all(byte => byte is 'A'..='Z' | '0'..='9'),
    "must be 1 to 40 capital letters and digits"

pub type Variety = Text where not it.is_blank() and it.size <= 200, "must have 1 to 200 bytes"
pub type MotherVines = Int where 0 <= it <= 1_000_000

pub data Plot {
  owner: Text,
  reference: Reference,
  kind: Kind,
  variety: Variety,
  registered_grade: Grade,
  vines: MotherVines,
  findings: List<Finding> = [],
}

// Whether they own the plot, or have ever visited or tested it.
pub fn Plot.involves(self, member_id: Str) -> Bool {
  @owner == member_id or @findings.any(found => found.inspector == member_id)
}

// The most cuttings that the plot could yield in a season, or none if nobody visited it then.
pub fn Plot.plausible_yield(self, season: Season) -> Int? {
  claim (result is not none) == @findings.any(found => finding.is_visit_in(found, season))
  claim if result is some(most) {
    finding.last_visit(@findings, season) is some(visit)
      and most == min(visit.vines, @vines) * if @kind == :scion { 100 } else { 60 }
  }

  visit = try finding.last_visit(@findings, season)
  min(visit.vines, @vines) * @kind.per_vine
}

// The best grade that each kind of evidence allows for a season's cuttings.
pub data Limits is Json {
  register: Grade,
  visit: Grade,
  quantity: Grade,
  fanleaf: Grade,
  leafroll: Grade,
}

// `harvested` is all that was declared from the plot in that season.
pub fn Plot.limits(self, season: Season, harvested: Int) -> Limits {
  claim result.register == @registered_grade
  claim result.visit == (finding.last_visit(@findings, season)?.grade else :unfit)
  claim if @plausible_yield(season) is some(most) and harvested <= most {
    result.quantity == :initial
  } else {
    result.quantity == :unfit
  }

  claim result.fanleaf == finding.health_grade(@findings, :fanleaf, season)
  claim result.leafroll == finding.health_grade(@findings, :leafroll, season)

  is_plausible = @plausible_yield(season) is some(most) and harvested <= most
  Limits {
    register: @registered_grade,
    visit: finding.last_visit(@findings, season)?.grade else :unfit,
    quantity: if is_plausible { :initial } else { :unfit },
    fanleaf: finding.health_grade(@findings, :fanleaf, season),
    leafroll: finding.health_grade(@findings, :leafroll, season),
  }
}

pub fn Limits.grade(self) -> Grade {
  claim [@register, @visit, @quantity, @fanleaf, @leafroll].has(result)
  claim [@register, @visit, @quantity, @fanleaf, @leafroll].all(limit => result.rank <= limit.rank)

  lower(lower(@register, @visit), lower(@quantity, lower(@fanleaf, @leafroll)))
}

// No buyer is sold a grade that the register or the inspector denied, cuttings that an uninspected
// or overdrawn plot is said to have borne, or cuttings from an infected one.
pub proof fn bad_cuttings_get_no_grade(
  plot: Plot,
  season: Season,
  harvested: Int,
  disease: Disease,
  at: Int,
) {
  spec graded = plot.limits(season, harvested).grade()
  claim graded.rank <= plot.registered_grade.rank
  claim if graded != :unfit {
    finding.last_visit(plot.findings, season) is some(visit)
      and graded.rank <= visit.grade.rank
      and harvested <= visit.vines * plot.kind.per_vine
      and not finding.condemns(plot.findings, at, disease, season)
  }
}

// Correcting one season's visit can't change what any other season's cuttings may claim.
pub proof fn a_visit_leaves_other_seasons_alone(
  plot: Plot,
  visited: Plot,
  added: Finding,
  season: Season,
  harvested: Int,
) {
  require added.observation is :visit(_) and added.season != season
  require visited == Plot { ..plot, findings: visited.findings }
  require visited.findings == plot.findings + [added]
  claim visited.plausible_yield(season) == plot.plausible_yield(season)
  claim visited.limits(season, harvested) == plot.limits(season, harvested)
}

// Why even someone with a stake in the plot may record a positive test. It answers a retest, but
// leaves every season's cuttings unfit, so it can't raise a grade or make a label valid.
pub proof fn a_positive_test_helps_nobody(
  plot: Plot,
  season: Season,
  harvested: Int,
  disease: Disease,
) {
  claim if plot.findings.last()?.outcome(disease) == :positive {
    plot.limits(season, harvested).grade() == :unfit
  }
}
