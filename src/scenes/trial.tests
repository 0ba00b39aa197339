// Takes drawn steps on both the server and the plain model in src/slow_model.tests, and compares
// the two.
import random
import server/scenarios { Reply, TestClient, anonymous, day, wait }
import /src/main { with_server }
import /src/slow_model {
  Model, ModelBatch, ModelDelivery, ModelLot, ModelMeasure, ModelOrder, ModelOrigin, ModelPlot,
  ModelSeries, ModelTest, ModelVisit, Stage, diseases, grade_names,
}
import ./helpers {
  Office, admit, analyze, appeal, appoint, ask_to_buy, bundle, confirm, correct, created, deliver,
  downgrade, graft, harvest, is_uncorrected, issue, label_status, listed_ids, log_in, open_office,
  order_retest, refusal, return_to_office, rule, sign_up, surrender, survive, take_back, trace_body,
  visit,
}

with scenarios

// The server's clients, and what the model expects of it. Each step picks its own arguments, and
// the server has to accept it exactly when the model does.
type Trial {
  office: Office,
  growers: List<TestClient>,
  certifiers: List<TestClient>,
  rng: random.Rng,
  model: Model = Model {},
}

// Ann has four sound plots and Bo has two. Each kind has one plot of an odd variety.
fn start_trial(seed: u64) -> Trial {
  growers: List<TestClient> = [sign_up("ann"), sign_up("bo")]
  office = open_office()
  certifiers: List<TestClient> = [office.certifier, office.add_certifier("dan")]
  var trial = Trial { office, growers, certifiers, rng: random.new(seed) }
  for at, variety in ["Syrah", "SO4", "Syrah", "Fercal", "Gamay", "SO4"] {
    (owner, is_scion, grade) = (at / 4, at % 2 == 0, 2 + trial.rng.below(3))
    kind = if is_scion { "scion" } else { "rootstock" }
    trial.model.plots.push(ModelPlot {
      id: trial.office.sound_plot(growers[owner].name, "P{at}", kind, grade_names[grade], variety),
      owner,
      is_scion,
      variety,
      registered: grade,
      visits: [ModelVisit { season: 2026, grade, vines: 10 }],
      tests: diseases.map(disease => ModelTest { day: 0, season: 2026, disease }),
    })
  }

  trial
}

test "the server agrees with a plain model" (seed: u64) {
  set_time_limit(120s)
  with_server(() => {
    var trial = start_trial(seed)
    for _ in 0..110 { trial.step() }
    for at in 0..trial.model.lots.size { trial.check_lot(at) }
    for at in 0..trial.model.batches.size {
      trial.check_batch(at)
      trial.check_deliveries(at)
    }

    trial.check_search(trial.rng.below(trial.model.plots.size))

    expect anonymous().get("/labels/{trial.model.next_label()}").status() == 404
    appealed =
      trial.model.batches.filter(batch => batch.orders.any(order => order.stage == :appealed))
    expect listed_ids(trial.office.certifier, "/appeals", false).sorted()
      == appealed.map(batch => batch.id)
    trial.check_stakes()
  })
}

// ## Steps

fn accepted(reply: Reply, is_allowed: Bool) -> Bool {
  expect if is_allowed { reply.status() is 200 | 201 } else { reply.status() is 400 | 404 | 409 }
  is_allowed
}

// Usually a part of `limit`, and sometimes all of it or one too many.
fn Trial.amount(edit self, limit: Int) -> Int {
  max(1, [limit / 5, limit / 3, limit / 2, limit, limit + 1][@rng.below(5)])
}

fn Trial.inspect(edit self, at: Int) {
  seen = ModelVisit {
    season: @model.season(),
    grade: min(1 + @rng.below(6), 4),
    vines: 8 + @rng.below(4),
  }

  reply = visit(@office.inspector, @model.plots[at].id, grade_names[seen.grade], seen.vines)
  expect reply.int_at("season") == seen.season
  @model.plots[at].visits.push(seen)
}

fn Trial.reinspect(edit self, at: Int) {
  seen = ModelVisit { season: @model.season() - 1, grade: @rng.below(5), vines: @rng.below(12) }
  reply = visit(
    @office.inspector,
    @model.plots[at].id,
    grade_names[seen.grade],
    seen.vines,
    corrects: true,
  )
  if not @model.may_correct_visit(at) {
    expect refusal(reply) == "409 nothing_to_correct"
    return
  }

  expect reply.int_at("season") == seen.season
  @model.plots[at].visits.push(seen)
}

fn Trial.test_for(edit self, at: Int, disease: Text, is_positive: Bool) {
  outcome = if is_positive { "positive" } else { "negative" }
  expect analyze(@office.inspector, @model.plots[at].id, disease, outcome).status() == 201
  @model.add_test(at, disease, is_positive)
}

// Lets up to three years pass. In a new season, the inspector gets round most of the plots.
fn Trial.pass_time(edit self) {
  to_april = @model.days_to_april()
  days = [1, 29, 30, 200, 400, 1100, max(to_april - 1, 1), to_april][@rng.below(8)]
  season = @model.season()
  wait(day * days, jumps: 1)
  @model.day += days
  @office = return_to_office()
  @growers = @growers.map(grower => log_in(grower.name))
  @certifiers = [@office.certifier, log_in("dan")]
  for at in 0..@model.plots.size {
    if @model.season() != season and @rng.below(4) > 0 { @inspect(at) }
  }
}

fn Trial.harvest_from(edit self, at: Int) {
  ModelPlot { id, owner, is_scion, .. } = copy @model.plots[at]
  origin = ModelOrigin { plot: at, season: @model.season() }
  room = @model.plots[at].room(origin.season)
  count = @amount(room)
  reply = harvest(@growers[owner], id, count)
  if not accepted(reply, count <= room) { return }
  @model.plots[at].harvested.get_or_insert(origin.season, 0) += count
  @model.lots.push(ModelLot {
    id: created(reply),
    owner,
    is_scion,
    counts: [count],
    left: count,
    origin,
  })
}

// Tries a count at or just past one of the lot's bounds, or well within them.
fn Trial.recount(edit self, at: Int) {
  lot = copy @model.lots[at]
  room = if lot.origin is some(origin) { @model.plots[origin.plot].room(origin.season) } else { 0 }
  changes = [-lot.left - 1, -lot.left, -lot.left / 3, 0, 1, room / 2, room, room + 1]
  count = lot.count() + changes[@rng.below(changes.size)]
  grower = if @rng.below(12) == 0 { 1 - lot.owner } else { lot.owner }
  reply = correct(@growers[grower], lot.id, count)
  if @model.judge_correction(grower, at, count) is some(expected) {
    expect refusal(reply).starts_with(expected)
  } else {
    expect reply.status() == 200
    @model.correct(at, count)
  }

  @check_lot(at)
}

fn Trial.trade(edit self, at: Int) {
  ModelLot { id, owner, is_scion, left, .. } = copy @model.lots[at]
  count = @amount(left)
  if @rng.below(3) == 0 {
    admitted = @rng.below(3) > 0
    expect admit(@office.registrar, @growers[1 - owner].name, admitted).status() == 200
    @model.is_barred[1 - owner] = not admitted
  }

  declared = ask_to_buy(@growers[1 - owner], id, count)
  if @model.is_barred[1 - owner] {
    expect refusal(declared) == "403 not_admitted"
    return
  }

  purchase = created(declared)
  reply = confirm(@growers[owner], purchase)
  if not accepted(reply, count <= left and @model.keeps(at)) { return }
  @model.lots[at].left -= count
  @model.lots.push(ModelLot {
    id: reply.text_at("new_lot"),
    owner: 1 - owner,
    is_scion,
    counts: [count],
    left: count,
    parents: [at],
  })
}

// Bundles two lots of one kind, or grafts two that differ.
fn Trial.join(edit self, first: Int, second: Int) {
  (a, b) = (copy @model.lots[first], copy @model.lots[second])
  count = @amount(min(a.left, b.left))
  is_bundle = a.is_scion == b.is_scion
  by = copy @growers[a.owner]
  (scions, roots) = if a.is_scion { (a.id, b.id) } else { (b.id, a.id) }
  reply = if is_bundle {
    bundle(by, [(a.id, count), (b.id, count)])
  } else {
    graft(by, scions, roots, count)
  }

  is_alike = not is_bundle or @model.variety(first) == @model.variety(second)
  is_theirs = a.owner == b.owner
  is_fresh = @model.keeps(first) and @model.keeps(second)
  if not accepted(
    reply,
    first != second and is_alike and is_theirs and is_fresh and count <= min(a.left, b.left),
  ) {
    return
  }

  parents: List<Int> = if a.is_scion { [first, second] } else { [second, first] }
  for parent in parents { @model.lots[parent].left -= count }
  if is_bundle {
    @model.lots.push(ModelLot {
      ..a,
      id: created(reply),
      counts: [2 * count],
      left: 2 * count,
      origin: none,
      parents,
    })
  } else {
    @model.batches.push(ModelBatch { id: created(reply), owner: a.owner, parents, grafts: count })
  }
}

fn Trial.certify(edit self, at: Int) {
  batch = copy @model.batches[at]
  counted = @amount(batch.grafts)
  if accepted(
    survive(@growers[batch.owner], batch.id, counted),
    batch.labels() <= counted <= batch.grafts,
  ) {
    @model.batches[at].survivors = counted
  }

  (grade, unlabeled) = (@model.batch_grade(at), @model.batches[at].survivors - batch.labels())
  count = @amount(unlabeled)
  reply = issue(@office.certifier, batch.id, count, grade_names[grade])
  if accepted(reply, grade > 0 and count <= unlabeled and not batch.awaits_retest()) {
    series = ModelSeries { first: @model.next_label(), count, grade }
    @model.batches[at].series.push(series)
  }
}

fn Trial.surrender(edit self, at: Int) {
  edit batch = @model.batches[at]
  if batch.series.is_empty() { return }
  which = @rng.below(batch.series.size)
  ModelSeries { first, count, is_surrendered, .. } = copy batch.series[which]
  reply = surrender(@growers[batch.owner], first)
  if accepted(reply, not is_surrendered and batch.out(first, count) < count) {
    batch.series[which].is_surrendered = true
  }
}

// Tries to deliver a run of labels from the start of one of the batch's series, or from near it.
fn Trial.send(edit self, at: Int) {
  ModelBatch { owner, series, .. } = copy @model.batches[at]
  if series.is_empty() { return }
  ModelSeries { first: start, count, .. } = series[@rng.below(series.size)]
  first = start + if @rng.below(3) == 0 { 0 } else { @rng.below(count + 2) - 1 }
  last = first - 1 + if @rng.below(12) == 0 { 0 } else { @amount(start + count - first) }
  grower = if @rng.below(12) == 0 { 1 - owner } else { owner }
  reply = deliver(@growers[grower], first, last)
  match @model.judge_delivery(grower, first, last) {
    (some(expected), _) => expect refusal(reply).starts_with(expected)
    (none, batch) =>
      @model.batches[batch].deliveries.push(ModelDelivery { id: created(reply), first, last })
  }
}

fn Trial.send_back(edit self, at: Int) {
  edit batch = @model.batches[at]
  if batch.deliveries.is_empty() { return }
  edit sent = batch.deliveries[@rng.below(batch.deliveries.size)]
  if accepted(take_back(@growers[batch.owner], sent.id), not sent.is_returned) {
    sent.is_returned = true
  }
}

// Downgrades the batch, or orders a retest of a plot that may not be one of its own.
fn Trial.give_order(edit self, at: Int, plot: Int, disease: Text) {
  ModelBatch { id, parents, .. } = copy @model.batches[at]
  (certifier, to) = (@rng.below(2), @rng.below(5))
  by = copy @certifiers[certifier]
  (reply, measure, is_allowed) = if @rng.below(3) == 0 {
    (downgrade(by, id, grade_names[to]), ModelMeasure.downgrade(to), grade_names[to] != "initial")
  } else {
    (
      order_retest(by, id, @model.plots[plot].id, disease),
      ModelMeasure.retest(plot, disease),
      @model.origins(parents).any(origin => origin.plot == plot),
    )
  }

  if accepted(reply, is_allowed) {
    @model.batches[at].orders.push(ModelOrder { certifier, day: @model.day, measure })
  }
}

// Tries to appeal one of the batch's orders, to rule on it, or to make the test that it asks for.
fn Trial.follow_up(edit self, at: Int) {
  ModelBatch { id, owner, orders, .. } = copy @model.batches[at]
  if orders.is_empty() { return }
  which = @rng.below(orders.size)
  ModelOrder { certifier, day: given_on, measure, stage } = orders[which]
  match @rng.below(5) {
    0 | 1 => {
      is_allowed = stage == :given and @model.day - given_on < 30
      if accepted(appeal(@growers[owner], id, which + 1), is_allowed) {
        @model.batches[at].orders[which].stage = :appealed
      }
    }
    2 if measure is :retest(plot, disease) => @test_for(plot, disease, false)
    else => {
      verdict = [Stage.upheld, :overturned][@rng.below(2)]
      expect rule(@certifiers[certifier], id, which + 1, verdict.name).status() == 403
      reply = rule(@certifiers[1 - certifier], id, which + 1, verdict.name)
      if accepted(reply, stage == :appealed) { @model.batches[at].orders[which].stage = verdict }
    }
  }
}

fn Trial.work_on(edit self, batch: Int, plot: Int, disease: Text) {
  match @rng.below(10) {
    0..=2 => @certify(batch)
    3 => @surrender(batch)
    4 | 5 => @give_order(batch, plot, disease)
    else => @follow_up(batch)
  }

  if @rng.below(4) == 0 { @send_back(batch) } else { @send(batch) }
  @check_batch(batch)
}

// Usually a lot that still keeps, or few batches would be grafted once years have passed.
fn Trial.pick_lot(edit self) -> Int {
  fresh = List.filled_by(@model.lots.size, at => at).filter(at => @model.keeps(at))
  if fresh.is_empty() or @rng.below(8) == 0 { return @rng.below(max(@model.lots.size, 1)) }
  fresh[@rng.below(fresh.size)]
}

fn Trial.step(edit self) {
  (lots, batches) = (@model.lots.size, @model.batches.size)
  (first, second) = (@pick_lot(), @pick_lot())
  (plot, batch) = (@rng.below(@model.plots.size), @rng.below(max(batches, 1)))
  (disease, is_positive) = (diseases[@rng.below(2)], @rng.below(4) == 0)
  match @rng.below(24) {
    0 => @inspect(plot)
    1 | 2 => @test_for(plot, disease, is_positive)
    3 => @pass_time()
    4 | 5 if lots > 0 => @trade(first)
    6..=12 if lots > 3 => @join(first, second)
    13..=20 if batches > 0 => for _ in 0..3 { @work_on(batch, plot, disease) }
    else => @harvest_from(plot)
  }

  if lots > 0 and @rng.below(5) == 0 { @recount(@rng.below(lots)) }
  if @rng.below(12) == 0 { @reinspect(plot) }
}

// ## Comparisons

// A reply has just the origins of these lots, in any order, each with its own season's limits.
fn Model.check_origins(self, shown: Reply, lots: [Int]) {
  origins = @origins(lots)
  expect shown.int_at("origins.size") == origins.size
  places = List.filled_by(origins.size, at => {
    (shown.text_at("origins.{at}.plot"), shown.int_at("origins.{at}.season"))
  })

  for origin in origins {
    plot = @plots[origin.plot]
    at = places.find((plot.id, origin.season)) else panic("an origin isn't shown")
    expect shown.text_at("origins.{at}.grade") == grade_names[plot.grade(origin.season)]
    for (name, grade) in plot.limits(origin.season) {
      expect shown.text_at("origins.{at}.limits.{name}") == grade_names[grade]
    }
  }
}

fn Trial.check_lot(self, at: Int) {
  lot = @model.lots[at]
  shown = @growers[lot.owner].get("/lots/{lot.id}")
  expect shown.int_at("left") == lot.left
  expect shown.int_at("count") == lot.count()
  expect if lot.counts.size == 1 {
    is_uncorrected(shown)
  } else {
    shown.int_at("declared") == lot.counts[0]
  }

  expect shown.text_at("use_by") == "{@model.oldest_season(at) + 1}-09-30"
  expect shown.text_at("variety") == @model.variety(at)
  expect shown.text_at("grade") == grade_names[@model.lowest([at])]
  @model.check_origins(shown, [at])
}

fn Trial.check_batch(self, at: Int) {
  batch = @model.batches[at]
  shown = @growers[batch.owner].get("/batches/{batch.id}")
  expect shown.int_at("labeled") == batch.labels()
  expect shown.json_at("awaits_retest") == "{batch.awaits_retest()}"
  expect shown.int_at("orders.size") == batch.orders.size
  expect shown.text_at("scion.variety") == @model.variety(batch.parents[0])
  expect shown.text_at("rootstock.variety") == @model.variety(batch.parents[1])
  expect shown.text_at("grade") == grade_names[@model.batch_grade(at)]
  @model.check_origins(shown, batch.parents)

  expect shown.int_at("delivered") == batch.series.sum(row => batch.out(row.first, row.count))
  listed = @growers[batch.owner].get("/batches/{batch.id}/series")
  expect listed.int_at("items.size") == batch.series.size
  for which, series in batch.series {
    expect listed.text_at("items.{which}.status") == @model.status(at, series)
    expect listed.int_at("items.{which}.delivered") == batch.out(series.first, series.count)
    for (end, number) in [("first", series.first), ("last", series.first + series.count - 1)] {
      expect listed.int_at("items.{which}.{end}") == number
      label = anonymous().get("/labels/{number}")
      expect label.text_at("grade") == grade_names[series.grade]
      expect label.text_at("status") == @model.label_status(at, number)
      expect label.text_at("scion") == @model.variety(batch.parents[0])
      expect label.text_at("rootstock") == @model.variety(batch.parents[1])
    }
  }
}

// Looks at each delivery, and at the labels on both sides of each of its ends.
fn Trial.check_deliveries(self, at: Int) {
  (batch, grower) = (@model.batches[at], @growers[@model.batches[at].owner])
  for sent in batch.deliveries {
    shown = grower.get("/deliveries/{sent.id}")
    expect shown.text_at("status") == @model.delivery_status(at, sent)
    expect shown.text_at("grade") == batch.series_of(sent.first).map(row => grade_names[row.grade])
    for number in [sent.first - 1, sent.first, sent.last, sent.last + 1] {
      series = batch.series_of(number) else continue
      expect label_status(number) == @model.label_status(at, number)
      expect grower.get("/labels/{number}/trace").body
        == trace_body(batch.id, series.first, batch.delivery_of(number))
    }
  }
}

// Has an official and each grower search for what comes from the plot.
fn Trial.check_search(self, plot: Int) {
  wanted = "plot={@model.plots[plot].id}"
  for who, client in @growers + [@office.inspector] {
    all = who == 2
    var lots = List<Text>(), batches = List<Text>(), deliveries = List<Text>()
    for at, lot in @model.lots {
      if (all or lot.owner == who) and @model.comes_from([at], plot) { lots.push(lot.id) }
    }

    for batch in @model.batches {
      if (all or batch.owner == who) and @model.comes_from(batch.parents, plot) {
        batches.push(batch.id)
        deliveries.append(batch.deliveries.map(sent => sent.id))
      }
    }

    expect listed_ids(client, "/lots", all, wanted) == lots
    expect listed_ids(client, "/batches", all, wanted) == batches
    expect listed_ids(client, "/deliveries", all, wanted) == deliveries.sorted()
  }
}

// Makes every grower and certifier an inspector, and has each try a finding on each plot. The model
// isn't told of those, so this comes last.
fn Trial.check_stakes(edit self) {
  for who, client in @growers + @certifiers {
    expect appoint(@office.registrar, client.name, true, false).status() == 200
    for at, plot in @model.plots {
      has_stake = if who < 2 {
        @model.grower_has_stake(who, at)
      } else {
        @model.certifier_has_stake(who - 2, at)
      }

      found = ["visit", "negative", "positive"][@rng.below(3)]
      reply = if found == "visit" {
        visit(client, plot.id, grade_names[@rng.below(5)])
      } else {
        analyze(client, plot.id, diseases[@rng.below(2)], found)
      }

      if plot.owner == who or (has_stake and found != "positive") {
        expect refusal(reply) == "403 conflict_of_interest"
      } else {
        expect reply.status() == 201
      }
    }
  }
}
