// These tests break each rule in state/rules.stet on purpose. The routes never do, so nothing else
// would notice if a rule were weakened or removed. They follow that file's headings and order.
import ./model/finding { HealthTest, Outcome }
import ./model/lot { Source }
import ./model/plot { Reference, Variety }
import ./model/season { Season }

fn tx_of(user_id: Str) -> Tx {
  role = if user_id == "registrar" { registrar_role } else { 0 }
  saved_state.fake_tx(user_id, Moment.epoch(), role)
}

// The name of the first rule that this edit breaks, or "" if it's allowed.
fn broken_by(before: State, user_id: Str, make_edit: fn(edit State)) -> Text {
  broken_in(tx_of(user_id), before, make_edit)
}

fn broken_in(take tx: Tx, before: State, make_edit: fn(edit State)) -> Text {
  var after = copy before
  make_edit(edit after)
  saved_state.run_rules(before, after, edit tx)
  if tx.broken_rule is some(rule) { "{rule.text()}" } else { "" }
}

// ## Registers to start from, and edits that a faulty route might make to them

fn plot_of(reference: Reference, kind: Kind) -> Plot {
  Plot { owner: "ann", reference, kind, variety: "Merlot", registered_grade: :base, vines: 10 }
}

fn visit_by(inspector: Str) -> Finding {
  observation: Observation = :visit(Visit { grade: :base, vines: 10 })
  Finding { inspector, at: Moment.epoch(), season: 1969, observation, remark: none }
}

// Ann has a plot of each kind, which Ines has visited. Ann, Ines, Cleo and Dan have every duty.
fn inspected() -> State {
  var state = State {}
  for id in ["ann", "ines", "cleo", "dan"] {
    state.duties.put(id, Duties { inspector: true, certifier: true })
  }

  state.plots.put("scions", Plot { ..plot_of("A1", :scion), findings: [visit_by("ines")] })
  state.plots.put("roots", Plot { ..plot_of("A2", :rootstock), findings: [visit_by("ines")] })
  state
}

fn broken_by_plot_edit(user_id: Str, make_edit: fn(edit Plot)) -> Text {
  broken_by(inspected(), user_id, state => { _ = state.plots.update("scions", make_edit) })
}

// Saves a harvest as a faulty route might, with no checks.
fn State.force_harvest(edit self, owner: Str, count: Count, total: Int) {
  origin = Origin { plot: "scions", season: 1969 }
  @lots.put("new", Lot {
    owner,
    kind: :scion,
    variety: "Merlot",
    source: :harvest,
    origins: [origin],
    at: Moment.epoch(),
    count,
  })

  @harvested.put(origin, total)
}

// Ann has harvested 100 cuttings from each plot, into lots that have the plots' ids.
fn stocked() -> State {
  var state = inspected()
  for (id, kind) in [("scions", Kind.scion), ("roots", :rootstock)] {
    origin = Origin { plot: id, season: 1969 }
    state.lots.put(id, Lot {
      owner: "ann",
      kind,
      variety: "Merlot",
      source: :harvest,
      origins: [origin],
      at: Moment.epoch(),
      count: 100,
    })

    state.harvested.put(origin, 100)
  }

  state
}

// Ann's harvest of scions gets that count, and its season's total follows, with no checks.
fn State.force_correction(edit self, count: Count, declared: Count = 100, id: Str = "scions") {
  earlier = @lots.get(id) else panic("there is such a lot")
  @lots.put(id, Lot { ..earlier, count, correction: Correction { declared, at: Moment.epoch() } })
  _ = @harvested.update(earlier.origins[0], total => total += count - earlier.count)
}

// Ann also has a lot of 100 scions of that variety, called "other".
fn with_other_scions(variety: Variety) -> State {
  var state = stocked()
  scions = state.lots.get("scions") else panic("Ann has scions")
  state.lots.put("other", Lot { ..scions, variety })
  state
}

// Takes five cuttings from each of Ann's two lots of scions, for a bundle of ten.
fn State.force_bundle(edit self, listed: [Text] = ["scions", "other"]) {
  first = @lots.get("scions") else panic("Ann has scions")
  for id in ["scions", "other"] { _ = @lots.update(id, lot => lot.used = 5) }
  source: Source = :bundle(listed.map(lot => Part { lot, count: 5 }))
  @lots.put("new", Lot { ..first, source, count: 10 })
}

fn with_bo_admitted() -> State {
  var state = stocked()
  state.admissions.put("bo", true)
  state
}

// Bo has also asked to buy ten of her scions, in a purchase called "sale".
fn on_sale() -> State {
  var state = stocked()
  part = Part { lot: "scions", count: 10 }
  state.purchases.put("sale", Purchase { buyer: "bo", seller: "ann", part, at: Moment.epoch() })
  state
}

fn State.confirm_sale(edit self, lot_id: Str) {
  _ = @purchases.update("sale", purchase => purchase.settlement = :confirmed(lot_id))
}

// Takes ten of Ann's scions, and gives the buyer a lot of `count` that's said to come from `plot`.
fn State.force_sale(edit self, count: Count, plot: Str, buyer: Str = "bo") {
  @confirm_sale("new")
  sold = @lots.get("scions") else panic("Ann has scions")
  @lots.put("scions", Lot { ..sold, used: 10 })
  source: Source = :purchase(Part { lot: "scions", count: 10 })
  @lots.put("new", Lot {
    ..sold,
    owner: buyer,
    source,
    count,
    origins: [Origin { plot, season: 1969 }],
  })
}

// Ann has a batch of ten grafts, called "batch", and eight have survived.
fn State.force_graft(edit self, scions_used: Tally = 10, plots: [Text] = ["scions", "roots"]) {
  _ = @lots.update("scions", lot => lot.used = scions_used)
  _ = @lots.update("roots", lot => lot.used = 10)
  batch = Batch {
    owner: "ann",
    scion: Ingredient { lot: "scions", variety: "Merlot" },
    rootstock: Ingredient { lot: "roots", variety: "Merlot" },
    origins: plots.map(plot => Origin { plot, season: 1969 }),
    at: Moment.epoch(),
    grafts: 10,
    survivors: 8,
  }

  @batches.put("batch", batch)
}

fn grafted() -> State {
  var state = stocked()
  state.force_graft()
  state
}

fn State.edit_batch(edit self, make_edit: fn(edit Batch)) {
  _ = @batches.update("batch", make_edit)
}

fn order_by(certifier: Str, measure: Measure = :downgrade(:unfit)) -> Order {
  Order { certifier, at: Moment.epoch(), reason: "weak unions", measure }
}

fn under_order(given: Order) -> State {
  var state = grafted()
  state.edit_batch(batch => batch.orders.push(given))
  state
}

// Whether that member may leave the batch with these orders.
fn may_set_orders(before: State, user_id: Str, orders: List<Order>) -> Bool {
  broken_by(before, user_id, state => state.edit_batch(batch => batch.orders = orders)) == ""
}

// With no health tests, the batch's grade is standard.
fn State.force_labels(
  edit self,
  certifier: Str,
  grade: Grade = :standard,
  count: Count = 8,
  first: Int = 1,
) {
  @series.put(first, Series { batch: "batch", count, grade, certifier, at: Moment.epoch() })
  @last_label = first + count - 1
  @edit_batch(batch => batch.labeled = 8)
}

// Cleo has issued labels 1 to 8.
fn labeled() -> State {
  var state = grafted()
  state.force_labels("cleo")
  state
}

fn delivery_of(first: Int, last: Int) -> Delivery {
  at = Moment.epoch()
  Delivery { owner: "ann", batch: "batch", series: 1, first, last, customer: "Lune", at }
}

// Saves a delivery and counts its labels as out, with no checks.
fn State.force_delivery(edit self, id: Str, row: Delivery) {
  @deliveries.put(id, row)
  _ = @series.update(1, series => series.delivered += row.count())
  @edit_batch(batch => batch.delivered += row.count())
}

// Labels 3 to 5 are out, in a delivery called "sent".
fn delivered() -> State {
  var state = labeled()
  state.force_delivery("sent", delivery_of(3, 5))
  state
}

fn broken_by_delivery(before: State, row: Delivery) -> Text {
  broken_by(before, "ann", state => state.force_delivery("new", row))
}

// Returns the delivery called "sent".
fn State.force_return(edit self, at: Moment = Moment.epoch()) {
  _ = @deliveries.update("sent", row => row.returned_at = at)
  _ = @series.update(1, series => series.delivered = 0)
  @edit_batch(batch => batch.delivered = 0)
}

// A time in the same season as the clock's, either before it or after it.
fn wrong_time() -> Moment { Moment.from_ms(each(-1, 1)) }

// ## Dates

const dates_rule = "records are dated by the server's clock"

test "a finding has the clock's time and season" {
  found = visit_by("dan")
  for misdated in [Finding { ..found, at: wrong_time() }, Finding { ..found, season: 1968 }] {
    expect broken_by_plot_edit("dan", plot => plot.findings.push(misdated)) == dates_rule
  }
}

test "only a visit is backdated, during April, and to an ended season that had one" {
  date = each("1970-03-31", "1970-04-01", "1970-04-30", "1970-05-01", "1971-04-01")
  now = time.parse("{date}T12:00:00Z") else panic("that's a time")
  dated_in: Season = season_at(now) - each(1, 2)
  negative = HealthTest { disease: :fanleaf, outcome: :negative }
  observation = each(visit_by("dan").observation, :health_test(negative))
  found = Finding { ..visit_by("dan"), at: now, season: dated_in, observation }
  broken = broken_in(saved_state.fake_tx("dan", now, 0), inspected(), state => {
    _ = state.plots.update("scions", plot => plot.findings.push(found))
  })

  is_allowed = date.starts_with("1970-04") and dated_in == 1969 and observation is :visit(_)
  expect broken == if is_allowed { "" } else { dates_rule }
}

test "a lot, a purchase, a batch and a series have the clock's time, and keep it" {
  at = wrong_time()
  expect broken_by(inspected(), "ann", state => {
    state.force_harvest("ann", 1, 1)
    _ = state.lots.update("new", lot => lot.at = at)
  }) == dates_rule

  purchase = Purchase { buyer: "bo", seller: "ann", part: Part { lot: "scions", count: 1 }, at }
  expect broken_by(with_bo_admitted(), "bo", state => state.purchases.put("p", purchase))
    == dates_rule

  for before in [stocked(), grafted()] {
    expect broken_by(before, "ann", state => {
      state.force_graft()
      state.edit_batch(batch => batch.at = at)
    }) == dates_rule
  }

  expect broken_by(grafted(), "cleo", state => {
    state.force_labels("cleo")
    _ = state.series.update(1, series => series.at = at)
  }) == dates_rule
}

test "a delivery and its return have the clock's time" {
  at = wrong_time()
  expect broken_by_delivery(labeled(), Delivery { ..delivery_of(1, 2), at }) == dates_rule
  expect broken_by(delivered(), "ann", state => state.force_return(at)) == dates_rule
}

test "an order, an appeal and a ruling have the clock's time" {
  (at, given) = (wrong_time(), order_by("cleo"))
  expect not may_set_orders(grafted(), "cleo", [Order { ..given, at }])

  appeal = Appeal { at, grounds: "the vines are sound" }
  appealed = Order { ..given, appeal }
  expect not may_set_orders(under_order(given), "ann", [appealed])

  for ruled_at in [at, Moment.epoch()] {
    ruling = Ruling { certifier: "dan", at: ruled_at, verdict: :upheld, reason: "seen" }
    ruled = Order { ..given, appeal: Appeal { ..appeal, ruling } }
    expect may_set_orders(under_order(appealed), "dan", [ruled]) == (ruled_at == Moment.epoch())
  }
}

// ## Officials and plots

test "only a registrar appoints officials" {
  duties = Duties { certifier: true }
  expect broken_by(State {}, "registrar", state => state.duties.put("ann", duties)) == ""
  expect broken_by(State {}, "ann", state => state.duties.put("ann", duties))
    == "only a registrar appoints officials"
}

test "only a registrar adds or removes a plot" {
  add = plot_of("A1", :scion)
  expect broken_by(State {}, "registrar", state => state.plots.put("p", add)) == ""
  expect broken_by(State {}, "ann", state => state.plots.put("p", add))
    == "only a registrar adds or removes a plot, and only without findings"
  expect broken_by(inspected(), "registrar", state => state.plots.remove("scions"))
    == "only a registrar adds or removes a plot, and only without findings"
}

test "a plot changes only by an inspector's new finding" {
  rule = "a plot changes only by an inspector's new finding"
  expect broken_by_plot_edit("dan", plot => plot.findings.push(visit_by("dan"))) == ""
  for other in ["ann", "bo"] {
    expect broken_by_plot_edit(other, plot => plot.findings.push(visit_by(other))) == rule
  }

  expect broken_by_plot_edit("dan", plot => plot.findings.push(visit_by("ines"))) == rule
  expect broken_by_plot_edit("dan", plot => plot.findings = [visit_by("dan")]) == rule
  expect broken_by_plot_edit("registrar", plot => plot.owner = "bo") == rule
}

// Dan holds a lot from the plot "scions", or has labeled, ordered or ruled on Ann's batch.
fn with_dans_stake() -> State {
  var state = grafted()
  ruling = Ruling { certifier: "dan", at: Moment.epoch(), verdict: :upheld, reason: "seen" }
  appeal = Appeal { at: Moment.epoch(), grounds: "the vines are sound", ruling }
  match each("lot", "labels", "order", "ruling") {
    "lot" => state.force_sale(10, "scions", buyer: "dan")
    "labels" => state.force_labels("dan")
    "order" => state.edit_batch(batch => batch.orders.push(order_by("dan")))
    else => state.edit_batch(batch => batch.orders.push(Order { ..order_by("cleo"), appeal }))
  }

  state
}

test "someone with a stake in a plot records only positive tests there" {
  (before, inspector) = (with_dans_stake(), each("dan", "ines"))
  outcome: Outcome? = each(none, some(Outcome.negative), some(Outcome.positive))
  var found = visit_by(inspector)
  if outcome is some(made) {
    found.observation = :health_test(HealthTest { disease: :fanleaf, outcome: made })
  }

  broken = broken_by(before, inspector, state => {
    _ = state.plots.update("scions", plot => plot.findings.push(found))
  })

  rule = "someone with a stake in a plot records only positive tests there"
  expect broken == if inspector == "dan" and outcome != :positive { rule } else { "" }
}

// ## Harvests

test "a harvest is the owner's, is counted, and is plausible" {
  expect broken_by(inspected(), "ann", state => state.force_harvest("ann", 1000, 1000)) == ""
  expect broken_by(inspected(), "bo", state => state.force_harvest("bo", 1, 1))
    == "a harvest is from the grower's own plot"
  expect broken_by(inspected(), "ann", state => state.force_harvest("ann", 1001, 1000))
    == "a season's total is the sum of its harvests"
  expect broken_by(inspected(), "ann", state => state.force_harvest("ann", 1001, 1001))
    == "harvests are within an inspected plot's yield"
}

test "a correction raises a total only within the yield, and may lower one that's over" {
  rule = "harvests are within an inspected plot's yield"
  var before = stocked()
  expect broken_by(before, "ann", state => state.force_correction(1000)) == ""
  expect broken_by(before, "ann", state => state.force_correction(1001)) == rule

  _ = before.plots.update("scions", plot => plot.vines = 0)
  expect broken_by(before, "ann", state => state.force_correction(99)) == ""
  expect broken_by(before, "ann", state => state.force_correction(101)) == rule
}

test "a season that's over gains no cuttings" {
  var before = stocked()
  expired = Origin { plot: "scions", season: 1968 }
  earlier_visit = Finding { ..visit_by("ines"), season: 1968 }
  _ = before.plots.update("scions", plot => plot.findings.insert(0, earlier_visit))
  _ = before.lots.update("scions", lot => lot.origins = [expired])
  before.harvested.put(expired, 100)
  expect broken_by(before, "ann", state => state.force_correction(99)) == ""
  expect broken_by(before, "ann", state => state.force_correction(101))
    == "a season that's over gains no cuttings"
}

// ## Changes to a lot

test "only its owner corrects a harvest, and nothing about it but its count" {
  rule = "a lot changes only as its owner uses or corrects it"
  count: Count = each(90, 110)
  expect broken_by(stocked(), "ann", state => state.force_correction(count)) == ""
  for other in ["bo", "ines", "registrar"] {
    expect broken_by(stocked(), other, state => state.force_correction(count)) == rule
  }

  expect broken_by(grafted(), "ann", state => {
    state.force_correction(count)
    _ = state.lots.update("scions", lot => lot.used = 0)
  }) == rule

  var sold = on_sale()
  sold.force_sale(10, "scions")
  expect broken_by(sold, "bo", state => { _ = state.lots.update("new", lot => lot.count = count) })
    == rule
}

test "a correction is dated, and keeps the count that was first declared" {
  rule = "a correction is dated, and keeps the count that was first declared"
  expect broken_by(stocked(), "ann", state => state.force_correction(90, declared: 90)) == rule
  for wrong in [none, some(Correction { declared: 100, at: wrong_time() })] {
    expect broken_by(stocked(), "ann", state => {
      state.force_correction(90)
      _ = state.lots.update("scions", lot => lot.correction = wrong)
    }) == rule
  }

  var corrected = on_sale()
  corrected.force_correction(90)
  expect broken_by(corrected, "ann", state => state.force_correction(80)) == ""
  expect broken_by(corrected, "ann", state => state.force_correction(80, declared: 90)) == rule

  // The buyer's lot is a copy of the seller's, correction and all.
  expect broken_by(corrected, "ann", state => state.force_sale(10, "scions")) == rule
}

test "a correction changes no other record" {
  var before = labeled()
  part = Part { lot: "scions", count: 10 }
  before.purchases.put("sale", Purchase { buyer: "bo", seller: "ann", part, at: Moment.epoch() })
  broken = broken_by(before, "ann", state => {
    state.force_correction(90)
    match each("lot", "purchase", "batch", "series") {
      "lot" => state.force_correction(90, id: "roots")
      "purchase" => {
        _ = state.purchases.update("sale", row => row.part.count = 9)
      }
      "batch" => state.edit_batch(batch => batch.survivors = 9)
      else => { _ = state.series.update(1, series => series.count = 7) }
    }
  })

  expect broken == "a correction changes no other record"
}

// ## Drawing cuttings from a lot

test "no expired cutting is used" {
  var before = stocked()
  cut_in: Season = each(1968, 1969)  // It's January 1970.
  _ = before.lots.update("scions", lot => lot.origins.push(Origin {
    plot: "scions",
    season: cut_in,
  }))

  broken = broken_by(before, "ann", state => {
    state.force_graft()
    state.edit_batch(batch => batch.origins.push(Origin { plot: "scions", season: cut_in }))
  })

  expect broken == if cut_in == 1968 { "no expired cutting is used" } else { "" }
}

test "cuttings are moved by their owner, in full, and with their origins" {
  expect broken_by(on_sale(), "ann", state => state.force_sale(10, "scions")) == ""
  expect broken_by(on_sale(), "bo", state => state.force_sale(10, "scions"))
    == "a lot changes only as its owner uses or corrects it"
  expect broken_by(on_sale(), "ann", state => state.force_sale(each(9, 11), "scions"))
    == "no cutting appears or disappears"
  expect broken_by(on_sale(), "ann", state => state.force_sale(10, "roots"))
    == "a lot has every origin of the lots that it was taken from"
}

test "a lot can't hide cuttings from a lot that it doesn't list" {
  var before = on_sale()
  before.lots.put("other", before.lots.get("scions") else panic("Ann has scions"))
  broken = broken_by(before, "ann", state => {
    _ = state.lots.update("other", lot => lot.used = 5)
    state.force_sale(15, "scions")
  })

  expect broken == "a lot is as large as its parts"
}

const draws_rule = "a new lot or batch lists every lot that was drawn from"

test "a bundle can't list one lot twice to hide another" {
  expect broken_by(with_other_scions("Merlot"), "ann", state => state.force_bundle([
    "scions", "scions",
  ])) == draws_rule
}

test "two batches can't list the same cuttings to hide others" {
  broken = broken_by(with_other_scions("Merlot"), "ann", state => {
    state.force_graft()
    state.batches.put("twin", state.batches.get("batch") else panic("it was just grafted"))
    _ = state.lots.update("other", lot => lot.used = 10)
    _ = state.lots.update("roots", lot => lot.used = 20)
  })

  expect broken == draws_rule
}

fn State.rename_new_lot(edit self, variety: Variety) {
  _ = @lots.update("new", lot => lot.variety = variety)
}

test "cuttings keep their plot's variety" {
  rule = "cuttings keep their plot's variety"
  expect broken_by(inspected(), "ann", state => {
    state.force_harvest("ann", 1, 1)
    state.rename_new_lot("Syrah")
  }) == rule

  expect broken_by(on_sale(), "ann", state => {
    state.force_sale(10, "scions")
    state.rename_new_lot("Syrah")
  }) == rule

  expect broken_by(with_other_scions("MERLOT"), "ann", state => state.force_bundle()) == ""
  expect broken_by(with_other_scions("Syrah"), "ann", state => state.force_bundle()) == rule
  expect broken_by(stocked(), "ann", state => {
    state.force_graft()
    state.edit_batch(batch => {
      if each(true, false) {
        batch.scion.variety = "Syrah"
      } else {
        batch.rootstock.variety = "SO4"
      }
    })
  }) == rule
}

// ## Purchases

test "only a registrar admits or bars buyers" {
  admitted = each(true, false)
  expect broken_by(State {}, "registrar", state => state.admissions.put("bo", admitted)) == ""
  expect broken_by(inspected(), each("bo", "cleo"), state => state.admissions.put("bo", admitted))
    == "only a registrar admits or bars buyers"
}

test "only an admitted member declares a purchase" {
  var before = on_sale()
  another = before.purchases.get("sale") else panic("Bo has asked to buy")
  (owned, said) = (each("nothing", "plot", "lot"), each("nothing", "admit", "bar"))
  if owned == "plot" {
    before.plots.put("his", Plot { ..plot_of("B1", :scion), owner: "bo" })
  }

  if owned == "lot" { before.force_sale(10, "scions") }
  if said != "nothing" { before.admissions.put("bo", said == "admit") }

  may_buy = said == "admit" or (said == "nothing" and owned != "nothing")
  expect broken_by(before, "bo", state => state.purchases.put("another", another))
    == if may_buy { "" } else { "only an admitted member declares a purchase" }
}

test "a purchase is declared by its buyer, and settled once" {
  rule = "a purchase is declared by its buyer, and settled once"
  pending = Purchase {
    buyer: "bo",
    seller: "ann",
    part: Part { lot: "scions", count: 1 },
    at: Moment.epoch(),
  }

  confirmed = Purchase { ..pending, settlement: :confirmed("new") }
  var before = with_bo_admitted()
  expect broken_by(before, "bo", state => state.purchases.put("p", pending)) == ""
  expect broken_by(before, "ann", state => state.purchases.put("p", pending)) == rule
  from_stranger = Purchase { ..pending, seller: "dan" }
  expect broken_by(before, "bo", state => state.purchases.put("p", from_stranger)) == rule
  before.purchases.put("p", pending)
  expect broken_by(before, "bo", state => state.purchases.put("p", confirmed)) == rule
  before.purchases.put("p", confirmed)
  expect broken_by(before, "ann", state => state.purchases.put("p", pending)) == rule
}

const buyers_rule = "cuttings change hands only by a confirmed purchase, and go to its buyer"

test "a confirmed purchase gives its buyer a new lot of what they asked for" {
  expect broken_by(on_sale(), "ann", state => state.confirm_sale(each("new", "scions")))
    == buyers_rule
  expect broken_by(on_sale(), "ann", state => {
    state.force_sale(10, "scions")
    _ = state.lots.update("new", lot => lot.owner = each("ann", "dan"))
  }) == buyers_rule

  var wants_more = on_sale()
  _ = wants_more.purchases.update("sale", purchase => purchase.part.count = 11)
  expect broken_by(wants_more, "ann", state => state.force_sale(10, "scions")) == buyers_rule
}

test "two purchases can't be settled with one lot" {
  var before = on_sale()
  before.purchases.put("twin", before.purchases.get("sale") else panic("Bo has asked to buy"))
  expect broken_by(before, "ann", state => {
    state.force_sale(10, "scions")
    _ = state.purchases.update("twin", purchase => purchase.settlement = :confirmed("new"))
  }) == buyers_rule
}

test "nobody is given cuttings that they didn't ask to buy" {
  expect broken_by(stocked(), "ann", state => state.force_sale(10, "scions")) == buyers_rule
  expect broken_by(with_other_scions("Merlot"), "ann", state => {
    state.force_bundle()
    _ = state.lots.update("new", lot => lot.owner = "bo")
  }) == buyers_rule
}

// ## Batches

test "a graft takes exactly one cutting of each kind, and has the origins of both" {
  expect broken_by(stocked(), "ann", state => state.force_graft()) == ""
  expect broken_by(stocked(), "ann", state => state.force_graft(each(9, 11)))
    == "no cutting appears or disappears"
  expect broken_by(stocked(), "ann", state => state.force_graft(plots: [each("scions", "roots")]))
    == "a graft takes a cutting of each kind, and has the origins of both"
}

test "a batch keeps its ingredients, and only its owner counts its survivors" {
  rule = "a batch keeps its ingredients, and only its owner counts its survivors"
  expect broken_by(grafted(), "ann", state => state.edit_batch(batch => batch.survivors = 9)) == ""
  expect broken_by(grafted(), "cleo", state => state.edit_batch(batch => batch.survivors = 9))
    == rule
  expect broken_by(grafted(), "ann", state => state.edit_batch(batch => batch.origins.truncate(1)))
    == rule
}

// ## Labels

test "a series may skip numbers, but can't share one with another" {
  rule = "no label's number is issued twice"
  expect broken_by(grafted(), "cleo", state => state.force_labels("cleo", first: 1001)) == ""
  expect broken_by(labeled(), "cleo", state => state.force_labels("cleo", first: 8)) == rule
  expect broken_by(grafted(), "cleo", state => {
    state.force_labels("cleo", first: 1001)
    state.last_label = 8
  }) == rule

  expect broken_by(grafted(), "cleo", state => {
    state.force_labels("cleo", count: 5, first: 1)
    state.force_labels("cleo", count: 3, first: 3)
  }) == rule
}

test "labels are fresh, counted, impartial and earned" {
  expect broken_by(grafted(), "cleo", state => state.force_labels("cleo")) == ""
  expect broken_by(grafted(), "cleo", state => state.force_labels("cleo", first: 0))
    == "no label's number is issued twice"
  expect broken_by(grafted(), "cleo", state => state.force_labels("cleo", count: 9))
    == "labels never outnumber surviving vines"
  expect broken_by(
    grafted(),
    "cleo",
    state => state.force_labels("cleo", each(Grade.unfit, :certified)),
  ) == "a label never ranks above an ingredient"
  for other in ["ann", "ines", "bo"] {
    expect broken_by(grafted(), other, state => state.force_labels(other))
      == "labels are issued by an impartial certifier"
  }
}

test "labels that are out still count once their series is surrendered" {
  counted: Tally = each(0, 3, 8)
  broken = broken_by(delivered(), "ann", state => {
    _ = state.series.update(1, series => series.is_surrendered = true)
    state.edit_batch(batch => batch.labeled = counted)
  })

  expect broken == if counted == 3 { "" } else { "labels never outnumber surviving vines" }
}

test "labels obey the orders that are in force" {
  retest = Retest { plot: "roots", disease: :fanleaf, findings_before: 1 }
  before = under_order(order_by("cleo", each(Measure.downgrade(:unfit), :retest(retest))))
  expect broken_by(before, "cleo", state => state.force_labels("cleo"))
    == "labels obey the orders that are in force"
}

test "a series changes only as its grower delivers or surrenders it" {
  rule = "a series changes only as its grower delivers or surrenders it"
  var before = grafted()
  before.force_labels("cleo")
  expect broken_by(before, "ann", state => { _ = state.series.update(1, row => row.grade = :base) })
    == rule

  _ = before.series.update(1, row => row.is_surrendered = true)
  before.edit_batch(batch => batch.labeled = 0)
  expect broken_by(before, "ann", state => state.force_labels("cleo")) == rule
  expect broken_by(labeled(), "cleo", state => {
    _ = state.series.update(1, row => row.is_surrendered = true)
    state.edit_batch(batch => batch.labeled = 0)
  }) == rule
}

// ## Deliveries

test "a delivery is declared by its labels' grower, and changes only by their return" {
  rule = "a delivery is declared by its labels' grower, and changes only by their return"
  whole = delivery_of(1, 8)
  expect broken_by_delivery(labeled(), whole) == ""
  expect broken_by_delivery(labeled(), Delivery { ..whole, owner: "bo" }) == rule
  expect broken_by_delivery(labeled(), Delivery { ..whole, returned_at: Moment.epoch() }) == rule
  expect broken_by(labeled(), "bo", state => {
    state.deliveries.put("new", Delivery { ..whole, owner: "bo" })
  }) == rule

  expect broken_by(delivered(), "ann", state => state.force_return()) == ""
  expect broken_by(delivered(), "ann", state => state.deliveries.remove("sent")) == rule
  expect broken_by(delivered(), "ann", state => state.deliveries.put("sent", delivery_of(4, 6)))
    == rule
  expect broken_by(delivered(), "cleo", state => {
    _ = state.deliveries.update("sent", row => row.returned_at = Moment.epoch())
  }) == rule

  var returned = delivered()
  returned.force_return()
  expect broken_by(returned, "ann", state => state.force_delivery("sent", delivery_of(3, 5)))
    == rule
}

test "only valid labels are delivered" {
  var before = labeled(), row = delivery_of(1, 2)
  retest = Retest { plot: "roots", disease: :fanleaf, findings_before: 1 }
  match each("below", "beyond", "batch", "surrendered", "plot", "downgrade", "retest") {
    "below" => row.first = 0
    "beyond" => row = delivery_of(8, 9)
    "batch" => {
      before.batches.put("twin", before.batches.get("batch") else panic("Ann has a batch"))
      row.batch = "twin"
    }
    "surrendered" => {
      _ = before.series.update(1, series => series.is_surrendered = true)
      before.edit_batch(batch => batch.labeled = 0)
    }
    "plot" => {
      _ = before.plots.update("roots", plot => plot.registered_grade = :unfit)
    }
    "downgrade" => before.edit_batch(batch => batch.orders.push(order_by("cleo")))
    else => before.edit_batch(batch => batch.orders.push(order_by("cleo", :retest(retest))))
  }

  expect broken_by(before, "ann", state => state.deliveries.put("new", row))
    == "only valid labels are delivered"
}

test "the labels that are out are counted" {
  rule = "the labels that are out are counted"
  expect broken_by(labeled(), "ann", state => state.deliveries.put("new", delivery_of(1, 2)))
    == rule
  expect broken_by(delivered(), "ann", state => state.edit_batch(batch => batch.delivered = 0))
    == rule
}

test "no label is out in two deliveries at once" {
  first = each(1..=8)
  last = each(first..=min(first + 4, 8))
  var before = delivered()
  is_returned = each(true, false)
  if is_returned { before.force_return() }
  is_free = is_returned or last < 3 or first > 5
  expect broken_by_delivery(before, delivery_of(first, last))
    == if is_free { "" } else { "no label is out in two deliveries at once" }
}

// ## Orders and appeals

test "orders are only added, by an impartial certifier" {
  expect may_set_orders(grafted(), "cleo", [order_by("cleo")])
  expect not may_set_orders(grafted(), "cleo", [order_by("dan")])
  for other in ["ann", "ines", "bo"] {
    expect not may_set_orders(grafted(), other, [order_by(other)])
  }

  expect not may_set_orders(under_order(order_by("cleo")), "cleo", [])
}

test "a new order isn't appealed or overturned from the start" {
  ruling = Ruling { certifier: "dan", at: Moment.epoch(), verdict: :overturned, reason: "seen" }
  appeal = Appeal { at: Moment.epoch(), grounds: "the vines are sound" }
  given = Order { ..order_by("cleo"), appeal: each(appeal, Appeal { ..appeal, ruling }) }
  expect not may_set_orders(grafted(), "cleo", [given])
}

test "a new retest waits for the next test of one of the batch's mother plots" {
  var before = grafted()
  before.plots.put("unrelated", Plot { ..plot_of("A3", :scion), findings: [visit_by("ines")] })
  retest = Retest {
    plot: each("roots", "unrelated", "missing"),
    disease: :fanleaf,
    findings_before: each(0, 1, 2),
  }

  expect may_set_orders(before, "cleo", [order_by("cleo", :retest(retest))])
    == (retest.plot == "roots" and retest.findings_before == 1)
}

test "only the grower appeals, and only another impartial certifier rules" {
  given = order_by("cleo")
  appeal = Appeal { at: Moment.epoch(), grounds: "the vines are sound" }
  appealed = Order { ..given, appeal }
  expect may_set_orders(under_order(given), "ann", [appealed])
  expect not may_set_orders(under_order(given), "dan", [appealed])
  expect not may_set_orders(under_order(given), "ann", [
    Order { ..appealed, measure: :downgrade(:base) },
  ])

  for judge in ["dan", "cleo", "ann", "ines", "bo"] {
    ruling = Ruling { certifier: judge, at: Moment.epoch(), verdict: :overturned, reason: "seen" }
    ruled = Order { ..given, appeal: Appeal { ..appeal, ruling } }
    expect may_set_orders(under_order(appealed), judge, [ruled]) == (judge == "dan")
    expect not may_set_orders(under_order(given), judge, [ruled])
  }
}

// ## Quotas

test "a grower at their quota can use their records, but can't add one" {
  expect is_within_quota(inspected(), stocked(), 2)
  expect not is_within_quota(inspected(), stocked(), 1)
  expect is_within_quota(stocked(), grafted(), 1)
  expect not is_within_quota(stocked(), grafted(), 0)
  expect is_within_quota(labeled(), delivered(), 1)
  expect not is_within_quota(labeled(), delivered(), 0)
}
