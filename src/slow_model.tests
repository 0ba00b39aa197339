// A plain version of the register, written from the spec and README.md. It calls none of the code,
// and finds a grade or a variety by walking back through each lot's parents.

// A grade is a position in this list.
pub const grade_names: List<Text> = ["unfit", "standard", "certified", "base", "initial"]

pub const diseases: List<Text> = ["fanleaf", "leafroll"]

pub data ModelVisit { season: Int, grade: Int, vines: Int }
pub data ModelTest { day: Int, season: Int, disease: Text, is_positive: Bool = false }

// Each plot is registered with ten vines.
pub data ModelPlot {
  id: Text,
  owner: Int,
  is_scion: Bool,
  variety: Text,
  registered: Int,
  visits: List<ModelVisit> = [],
  tests: List<ModelTest> = [],
  harvested: Map<Int, Int> = Map(),  // by season
}

// How many more cuttings the plot could bear in that season, which is negative if it's overdrawn.
pub fn ModelPlot.room(self, season: Int) -> Int {
  vines = @visits.last_where(visit => visit.season == season)?.vines else 0
  min(vines, 10) * (if @is_scion { 100 } else { 60 }) - (@harvested.get(season) else 0)
}

fn ModelPlot.health(self, disease: Str, season: Int) -> Int {
  tests = @tests.filter(made => made.disease == disease)
  var best = 1
  for at, made in tests {
    // Requests take a moment, so 30 days later is just over 720 hours.
    is_cleared = tests[at + 1..].any(later => {
      not later.is_positive
        and (later.season == made.season or later.season <= season or later.day - made.day < 30)
    })

    if made.is_positive and not is_cleared { return 0 }
    for (grade, oldest) in [(4, 0), (3, 2), (2, 9)] {
      if not made.is_positive and season - made.season <= oldest { best = max(best, grade) }
    }
  }

  best
}

// Each limit on a season's cuttings, by its name in a reply.
pub fn ModelPlot.limits(self, season: Int) -> List<(Text, Int)> {
  [
    ("register", @registered),
    ("visit", @visits.last_where(visit => visit.season == season)?.grade else 0),
    ("quantity", if @room(season) < 0 { 0 } else { 4 }),
    ("fanleaf", @health("fanleaf", season)),
    ("leafroll", @health("leafroll", season)),
  ]
}

pub fn ModelPlot.grade(self, season: Int) -> Int {
  @limits(season).map(limit => limit.1).min() else panic("there are five limits")
}

pub data ModelOrigin { plot: Int, season: Int }

// A lot has an origin if it's a harvest, and otherwise has parents. `counts` has each size that it
// has had.
pub data ModelLot {
  id: Text,
  owner: Int,
  is_scion: Bool,
  counts: List<Int>,
  left: Int,
  origin: ModelOrigin? = none,
  parents: List<Int> = [],
}

pub fn ModelLot.count(self) -> Int { @counts[@counts.size - 1] }

pub type ModelMeasure = downgrade(Int) | retest(plot: Int, disease: Text) | answered_retest
pub type Stage = given | appealed | upheld | overturned

pub data ModelOrder { certifier: Int, day: Int, measure: ModelMeasure, stage: Stage = :given }
pub data ModelSeries { first: Int, count: Int, grade: Int, is_surrendered: Bool = false }
pub data ModelDelivery { id: Text, first: Int, last: Int, is_returned: Bool = false }

// Its parents are the scions and then the rootstocks.
pub data ModelBatch {
  id: Text,
  owner: Int,
  parents: List<Int>,
  grafts: Int,
  survivors: Int = 0,
  orders: List<ModelOrder> = [],
  series: List<ModelSeries> = [],
  deliveries: List<ModelDelivery> = [],
}

// The id of the delivery that the label is out in.
pub fn ModelBatch.delivery_of(self, label: Int) -> Text? {
  @deliveries.first_where(sent => not sent.is_returned and sent.first <= label <= sent.last)?.id
}

// How many of the `count` labels from `first` on are out.
pub fn ModelBatch.out(self, first: Int, count: Int) -> Int {
  List.filled_by(count, at => first + at).count(label => @delivery_of(label) is not none)
}

pub fn ModelBatch.labels(self) -> Int {
  @series.sum(series => if series.is_surrendered {
    @out(series.first, series.count)
  } else {
    series.count
  })
}

pub fn ModelBatch.series_of(self, label: Int) -> ModelSeries? {
  @series.first_where(series => series.first <= label < series.first + series.count)
}

pub fn ModelBatch.awaits_retest(self) -> Bool {
  @orders.any(order => order.stage != :overturned and order.measure is :retest(_, _))
}

pub data Model {
  day: Int = 0,  // since 1 March 2027
  plots: List<ModelPlot> = [],
  lots: List<ModelLot> = [],
  batches: List<ModelBatch> = [],
  is_barred: List<Bool> = [false, false],  // Both growers own plots, and so start out admitted.
}

pub fn Model.season(self) -> Int { season_on(@day) }

// April is the first 30 days of a season.
pub fn Model.may_correct_visit(self, plot: Int) -> Bool {
  ended = @season() - 1
  season_on(@day - 30) == ended and @plots[plot].visits.any(visit => visit.season == ended)
}

// How many days it is until the next season begins.
pub fn Model.days_to_april(self) -> Int {
  var days = 1
  while season_on(@day + days) == @season() { days += 1 }
  days
}

fn season_on(day: Int) -> Int {
  var season = 2026, next_april = 31
  while next_april <= day {
    season += 1
    next_april += if (season + 1) % 4 == 0 { 366 } else { 365 }
  }

  season
}

// The harvests that these lots go back to, each listed once.
pub fn Model.origins(self, lots: [Int]) -> List<ModelOrigin> {
  var found = List<ModelOrigin>()
  for at in lots {
    if @lots[at].origin is some(origin) { found.push_unique(origin) }
    for origin in @origins(@lots[at].parents) { found.push_unique(origin) }
  }

  found
}

pub fn Model.variety(self, lot: Int) -> Text { @plots[@origins([lot])[0].plot].variety }

pub fn Model.oldest_season(self, lot: Int) -> Int {
  @origins([lot]).map(origin => origin.season).min() else panic("every lot goes back to a harvest")
}

// April to September have 183 days.
pub fn Model.keeps(self, lot: Int) -> Bool { season_on(@day - 183) <= @oldest_season(lot) }

// The refusal that the grower gets for giving the lot that count.
pub fn Model.judge_correction(self, grower: Int, at: Int, count: Int) -> Text? {
  lot = @lots[at]
  if count < 1 { return "400" }
  if lot.owner != grower { return "404" }
  origin = lot.origin else return "409 not_a_harvest"
  more = count - lot.count()
  if lot.left + more < 0 { return "409 fewer_than_used" }
  if more > 0 and origin.season < @season() { return "409 season_over" }
  if more > 0 and more > @plots[origin.plot].room(origin.season) { return "409 implausible_yield" }
  none
}

pub fn Model.correct(edit self, at: Int, count: Int) {
  edit lot = @lots[at]
  origin = lot.origin else panic("only a harvest is corrected")
  more = count - lot.count()
  if more != 0 { lot.counts.push(count) }
  lot.left += more
  @plots[origin.plot].harvested.get_or_insert(origin.season, 0) += more
}

pub fn Model.lowest(self, lots: [Int]) -> Int {
  grades = @origins(lots).map(origin => @plots[origin.plot].grade(origin.season))
  grades.min() else panic("every lot goes back to a harvest")
}

pub fn Model.batch_grade(self, at: Int) -> Int {
  var grade = @lowest(@batches[at].parents)
  for order in @batches[at].orders {
    if order.stage != :overturned and order.measure is :downgrade(to) { grade = min(grade, to) }
  }

  grade
}

pub fn Model.add_test(edit self, plot: Int, disease: Text, is_positive: Bool) {
  made = ModelTest { day: @day, season: @season(), disease, is_positive }
  @plots[plot].tests.push(made)
  for edit batch in @batches {
    for edit order in batch.orders {
      if order.measure == :retest(plot, disease) { order.measure = :answered_retest }
    }
  }
}

pub fn Model.comes_from(self, lots: [Int], plot: Int) -> Bool {
  @origins(lots).any(origin => origin.plot == plot)
}

pub fn Model.grower_has_stake(self, grower: Int, plot: Int) -> Bool {
  any at in 0..@lots.size { @lots[at].owner == grower and @comes_from([at], plot) }
}

// There are two certifiers. The first issues all labels, and each rules on the other's orders.
pub fn Model.certifier_has_stake(self, certifier: Int, plot: Int) -> Bool {
  @batches.any(batch => {
    has_labeled = certifier == 0 and not batch.series.is_empty()
    has_judged = batch.orders.any(
      order => order.certifier == certifier or order.stage is :upheld | :overturned
    )
    (has_labeled or has_judged) and @comes_from(batch.parents, plot)
  })
}

pub fn Model.next_label(self) -> Int {
  1 + @batches.sum(batch => batch.series.sum(series => series.count))
}

pub fn Model.status(self, batch: Int, series: ModelSeries) -> Text {
  if series.is_surrendered { return "surrendered" }
  if @batch_grade(batch) < series.grade { return "withdrawn" }
  if @batches[batch].awaits_retest() { "suspended" } else { "valid" }
}

pub fn Model.label_status(self, batch: Int, label: Int) -> Text {
  series = @batches[batch].series_of(label) else panic("that isn't one of the batch's labels")
  is_out = @batches[batch].delivery_of(label) is not none
  @status(batch, ModelSeries { ..series, is_surrendered: series.is_surrendered and not is_out })
}

pub fn Model.delivery_status(self, batch: Int, sent: ModelDelivery) -> Text {
  if sent.is_returned { "returned" } else { @label_status(batch, sent.first) }
}

// The refusal that the grower gets for delivering these labels, and the batch that has the first.
pub fn Model.judge_delivery(self, grower: Int, first: Int, last: Int) -> (Text?, Int) {
  if last < first { return ("400", 0) }
  at = @batches.find_where(batch => batch.owner == grower and batch.series_of(first) is not none)
    else return ("404", 0)

  batch = @batches[at]
  if batch.series_of(last) != batch.series_of(first) { return ("409 not_one_series", at) }
  if batch.out(first, last - first + 1) > 0 { return ("409 already_delivered", at) }
  if @label_status(at, first) != "valid" { return ("409 not_valid", at) }
  (none, at)
}
