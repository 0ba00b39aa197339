// These tests run the real server on a simulated network, disk and clock.
import random
import tasks
import server/access_test { Customer }
import server/request_search
import server/scenarios { Reply, TestClient, anonymous, day, wait }
import server/two_worlds
import ./slow_model {
  Model, ModelBatch, ModelDelivery, ModelLot, ModelMeasure, ModelOrder, ModelOrigin, ModelPlot,
  ModelSeries, ModelTest, ModelVisit, Stage, diseases, grade_names,
}
import ./scenes/helpers {
  Nursery, Office, TwoHarvests, admit, analyze, appeal, appoint, ask_to_buy, bundle, cancel,
  change_password, confirm, correct, created, deliver, downgrade, graft, harvest, harvest_twice,
  is_uncorrected, issue, label_counts, label_status, listed_ids, log_in, only_page, open_office,
  order_retest, refusal, remove_plot, return_to_office, rule, sell, sign_up, surrender, survive,
  take_back, trace_body, visit, with_key,
}

with scenarios

const server_settings: List<Text> = [
  "REGISTRAR_NAME=registrar",
  "REGISTRAR_PASSWORD=registrar password",
]

pub fn with_server(steps: fn()) { scenarios.run(main, settings: server_settings, steps) }

pub fn with_unstarted_server(steps: fn()) {
  scenarios.run(main, autostart: false, settings: server_settings, steps)
}

// ## Acts that take no body

test "asking for part of a surrender, a return, a sale or a removal changes nothing" {
  with_server(() => {
    office = open_office()
    Nursery { grower: ann, scions, batch, .. } = office.open_labeled_nursery("ann")
    sent = "/deliveries/{created(deliver(ann, 1, 10))}"
    expect ann.post("/series/1/surrender", `{"first": 31, "last": 40}`).status() == 400
    expect label_status(31) == "valid"
    expect ann.post("{sent}/return", `{"first": 9, "last": 10}`).status() == 400
    expect label_counts(ann, batch) == (40, 10)

    bo = office.add_buyer("bo")
    purchase = created(ask_to_buy(bo, scions, 50))
    expect ann.post("/purchases/{purchase}/confirm", `{"count": 20}`).status() == 400
    expect bo.post("/purchases/{purchase}/cancel", `{"count": 20}`).status() == 400
    expect bo.get("/purchases/{purchase}").text_at("status") == "pending"

    plot = "/plots/{created(office.register("ann", "A3"))}"
    expect office.registrar.call("DELETE", plot, `{"vines": 5}`).status() == 400
    expect ann.get(plot).status() == 200

    nothing = each("", `{}`, "\{ }\n")
    for path in ["/purchases/{purchase}/confirm", "{sent}/return", "/series/1/surrender"] {
      expect ann.post(path, nothing).status() == 200
      expect ann.post(path, nothing).status() == 409
      expect ann.post(path, `{"count": 20}`).status() == 400
    }

    other = created(ask_to_buy(bo, scions, 1))

    // as curl -d sends it
    expect bo.post("/purchases/{other}/cancel", nothing, :form).status() == 200
    expect office.registrar.call("DELETE", plot, nothing).status() == 204
  })
}

// ## Searching by plot

test "a search by plot follows its cuttings through sales and bundles" {
  with_server(() => {
    (office, ann) = (open_office(), sign_up("ann"))
    (ines, bo) = (office.inspector, office.add_buyer("bo"))
    (p, q) = (office.sound_plot("ann", "P"), office.sound_plot("ann", "Q"))
    r = office.sound_plot("ann", "R", "rootstock", variety: "SO4")
    harvests = [p, q, r].map(plot => created(harvest(ann, plot, 100)))
    bought = harvests.map(lot => sell(ann, bo, lot, 50))
    mixed = created(bundle(bo, [(bought[0], 50), (bought[1], 10)]))
    batches = [mixed, bought[1]].map(scions => created(graft(bo, scions, bought[2], 20)))
    deliveries = batches.map(batch => {
      expect survive(bo, batch, 20).status() == 200
      label = issue(office.certifier, batch, 20).int_at("first")
      created(deliver(bo, label, label + 9))
    })

    expect only_page(ines, "/lots?all=true&plot={p}") == [harvests[0], bought[0], mixed]
    expect only_page(ann, "/lots?plot={p}") == [harvests[0]]
    expect only_page(bo, "/lots?plot={p}") == [bought[0], mixed]
    for (list, both) in [("/batches", batches), ("/deliveries", deliveries)] {
      expect only_page(ines, "{list}?all=true&plot={p}&limit=1") == [both[0]]
      expect only_page(ines, "{list}?all=true&plot={r}") == both
      expect only_page(bo, "{list}?plot={p}&limit=1") == [both[0]]
      expect only_page(ann, "{list}?plot={p}").is_empty()

      paged = "{list}?all=true&plot={r}&limit=1"
      first = ines.get(paged)
      expect first.int_at("items.size") == 1 and first.text_at("items.0.id") == both[0]
      expect only_page(ines, "{paged}&from={first.text_at("next")}") == [both[1]]
    }

    for list in ["/lots", "/batches", "/deliveries"] {
      expect ann.get("{list}?all=true&plot={p}").status() == 403
      expect only_page(ines, "{list}?plot={p}").is_empty()
    }
  })
}

test "a mistyped recall is refused, and doesn't look like an all-clear" {
  with_server(() => {
    (office, bo) = (open_office(), sign_up("bo"))
    Nursery { grower: ann, scion_plot: plot, .. } = office.open_labeled_nursery("ann")
    (ines, sent) = (office.inspector, created(deliver(ann, 1, 10)))
    expect only_page(ines, "/deliveries?all=true&plot={plot}") == [sent]

    (unharvested, removed) =
      (created(office.register("ann", "A3")), created(office.register("ann", "A4")))
    expect remove_plot(office.registrar, removed).status() == 204
    typed: List<Text> = [
      "ANN1",
      "{plot}%20",
      plot[..plot.size - 1],
      "",
      removed,
      "x".repeat(20_000),
    ]
    for list in ["/lots", "/batches", "/deliveries"] {
      for unknown in typed {
        expect refusal(ines.get("{list}?all=true&plot={unknown}")) == "404 unknown_plot"
        for grower in [ann, bo] {
          expect refusal(grower.get("{list}?plot={unknown}")) == "404 unknown_plot"
        }
      }

      expect only_page(bo, "{list}?plot={plot}").is_empty()
      expect only_page(ines, "{list}?all=true&plot={unharvested}").is_empty()
      expect bo.get("{list}?all=true&plot=ANN1").status() == 403
      expect bo.get("{list}?limit=0&plot=ANN1").status() == 400
    }

    expect ann.get("/deliveries?status=lost&plot=ANN1").status() == 400
  })
}

test "a search by plot covers every season, and lists a bundle of two seasons once" {
  with_server(() => {
    TwoHarvests { nursery, new_scions, new_roots } = harvest_twice()
    (ann, ines) = (log_in("ann"), log_in("ines"))
    mixed = created(bundle(ann, [(nursery.scions, 5), (new_scions, 5)]))
    batch = created(graft(ann, mixed, new_roots, 10))
    wanted = "all=true&plot={nursery.scion_plot}"
    expect only_page(ines, "/lots?{wanted}") == [nursery.scions, new_scions, mixed]
    expect only_page(ines, "/batches?{wanted}") == [nursery.batch, batch]
  })
}

test "a nursery lists its deliveries by status, alone or with a plot" {
  with_server(() => {
    office = open_office()
    Nursery { grower: ann, scion_plot, .. } = office.open_labeled_nursery("ann")
    other = office.open_nursery_for(ann, "B", "base")
    expect issue(office.certifier, other.batch, 40).status() == 201
    ids = [41, 42, 43, 1, 44, 2].map(label => created(deliver(ann, label, label)))
    expect analyze(office.inspector, scion_plot, "fanleaf", "positive").status() == 201
    expect take_back(ann, ids[5]).status() == 200

    for (by, all) in [(ann, false), (office.inspector, true)] {
      expect listed_ids(by, "/deliveries", all, "status=withdrawn") == [ids[3]]
      expect listed_ids(by, "/deliveries", all, "status=returned") == [ids[5]]
      expect listed_ids(by, "/deliveries", all, "status=valid") == ids[..3] + [ids[4]]
      expect listed_ids(by, "/deliveries", all, "status=suspended").is_empty()
      expect listed_ids(by, "/deliveries", all, "plot={scion_plot}") == [ids[3], ids[5]]
      expect listed_ids(by, "/deliveries", all, "plot={scion_plot}&status=withdrawn") == [ids[3]]
      expect listed_ids(by, "/deliveries", all, "plot={scion_plot}&status=valid").is_empty()
    }

    for unknown in ["lost", "surrendered", ""] {
      expect ann.get("/deliveries?status={unknown}").status() == 400
    }
  })
}

// ## A plain model

// The server's clients, and what the model expects of it. Each step picks its own arguments, and
// the server has to accept it exactly when the model does.
type Trial {
  office: Office,
  growers: List<TestClient>,
  certifiers: List<TestClient>,
  rng: random.Rng,
  model: Model = Model {},
}

fn accepted(reply: Reply, is_allowed: Bool) -> Bool {
  expect if is_allowed { reply.status() is 200 | 201 } else { reply.status() is 400 | 404 | 409 }
  is_allowed
}

// Usually a part of `limit`, and sometimes all of it or one too many.
fn Trial.amount(edit self, limit: Int) -> Int {
  max(1, [limit / 5, limit / 3, limit / 2, limit, limit + 1][@rng.below(5)])
}

fn Trial.inspect(edit self, at: Int) {
  seen = ModelVisit {
    season: @model.season(),
    grade: min(1 + @rng.below(6), 4),
    vines: 8 + @rng.below(4),
  }

  reply = visit(@office.inspector, @model.plots[at].id, grade_names[seen.grade], seen.vines)
  expect reply.int_at("season") == seen.season
  @model.plots[at].visits.push(seen)
}

fn Trial.reinspect(edit self, at: Int) {
  seen = ModelVisit { season: @model.season() - 1, grade: @rng.below(5), vines: @rng.below(12) }
  reply = visit(
    @office.inspector,
    @model.plots[at].id,
    grade_names[seen.grade],
    seen.vines,
    corrects: true,
  )
  if not @model.may_correct_visit(at) {
    expect refusal(reply) == "409 nothing_to_correct"
    return
  }

  expect reply.int_at("season") == seen.season
  @model.plots[at].visits.push(seen)
}

fn Trial.test_for(edit self, at: Int, disease: Text, is_positive: Bool) {
  outcome = if is_positive { "positive" } else { "negative" }
  expect analyze(@office.inspector, @model.plots[at].id, disease, outcome).status() == 201
  @model.add_test(at, disease, is_positive)
}

// Lets up to three years pass. In a new season, the inspector gets round most of the plots.
fn Trial.pass_time(edit self) {
  to_april = @model.days_to_april()
  days = [1, 29, 30, 200, 400, 1100, max(to_april - 1, 1), to_april][@rng.below(8)]
  season = @model.season()
  wait(day * days, jumps: 1)
  @model.day += days
  @office = return_to_office()
  @growers = @growers.map(grower => log_in(grower.name))
  @certifiers = [@office.certifier, log_in("dan")]
  for at in 0..@model.plots.size {
    if @model.season() != season and @rng.below(4) > 0 { @inspect(at) }
  }
}

fn Trial.harvest_from(edit self, at: Int) {
  ModelPlot { id, owner, is_scion, .. } = copy @model.plots[at]
  origin = ModelOrigin { plot: at, season: @model.season() }
  room = @model.plots[at].room(origin.season)
  count = @amount(room)
  reply = harvest(@growers[owner], id, count)
  if not accepted(reply, count <= room) { return }
  @model.plots[at].harvested.get_or_insert(origin.season, 0) += count
  @model.lots.push(ModelLot {
    id: created(reply),
    owner,
    is_scion,
    counts: [count],
    left: count,
    origin,
  })
}

// Tries a count at or just past one of the lot's bounds, or well within them.
fn Trial.recount(edit self, at: Int) {
  lot = copy @model.lots[at]
  room = if lot.origin is some(origin) { @model.plots[origin.plot].room(origin.season) } else { 0 }
  changes = [-lot.left - 1, -lot.left, -lot.left / 3, 0, 1, room / 2, room, room + 1]
  count = lot.count() + changes[@rng.below(changes.size)]
  grower = if @rng.below(12) == 0 { 1 - lot.owner } else { lot.owner }
  reply = correct(@growers[grower], lot.id, count)
  if @model.judge_correction(grower, at, count) is some(expected) {
    expect refusal(reply).starts_with(expected)
  } else {
    expect reply.status() == 200
    @model.correct(at, count)
  }

  @check_lot(at)
}

fn Trial.trade(edit self, at: Int) {
  ModelLot { id, owner, is_scion, left, .. } = copy @model.lots[at]
  count = @amount(left)
  if @rng.below(3) == 0 {
    admitted = @rng.below(3) > 0
    expect admit(@office.registrar, @growers[1 - owner].name, admitted).status() == 200
    @model.is_barred[1 - owner] = not admitted
  }

  declared = ask_to_buy(@growers[1 - owner], id, count)
  if @model.is_barred[1 - owner] {
    expect refusal(declared) == "403 not_admitted"
    return
  }

  purchase = created(declared)
  reply = confirm(@growers[owner], purchase)
  if not accepted(reply, count <= left and @model.keeps(at)) { return }
  @model.lots[at].left -= count
  @model.lots.push(ModelLot {
    id: reply.text_at("new_lot"),
    owner: 1 - owner,
    is_scion,
    counts: [count],
    left: count,
    parents: [at],
  })
}

// Bundles two lots of one kind, or grafts two that differ.
fn Trial.join(edit self, first: Int, second: Int) {
  (a, b) = (copy @model.lots[first], copy @model.lots[second])
  count = @amount(min(a.left, b.left))
  is_bundle = a.is_scion == b.is_scion
  by = copy @growers[a.owner]
  (scions, roots) = if a.is_scion { (a.id, b.id) } else { (b.id, a.id) }
  reply = if is_bundle {
    bundle(by, [(a.id, count), (b.id, count)])
  } else {
    graft(by, scions, roots, count)
  }

  is_alike = not is_bundle or @model.variety(first) == @model.variety(second)
  is_theirs = a.owner == b.owner
  is_fresh = @model.keeps(first) and @model.keeps(second)
  if not accepted(
    reply,
    first != second and is_alike and is_theirs and is_fresh and count <= min(a.left, b.left),
  ) {
    return
  }

  parents: List<Int> = if a.is_scion { [first, second] } else { [second, first] }
  for parent in parents { @model.lots[parent].left -= count }
  if is_bundle {
    @model.lots.push(ModelLot {
      ..a,
      id: created(reply),
      counts: [2 * count],
      left: 2 * count,
      origin: none,
      parents,
    })
  } else {
    @model.batches.push(ModelBatch { id: created(reply), owner: a.owner, parents, grafts: count })
  }
}

fn Trial.certify(edit self, at: Int) {
  batch = copy @model.batches[at]
  counted = @amount(batch.grafts)
  if accepted(
    survive(@growers[batch.owner], batch.id, counted),
    batch.labels() <= counted <= batch.grafts,
  ) {
    @model.batches[at].survivors = counted
  }

  (grade, unlabeled) = (@model.batch_grade(at), @model.batches[at].survivors - batch.labels())
  count = @amount(unlabeled)
  reply = issue(@office.certifier, batch.id, count, grade_names[grade])
  if accepted(reply, grade > 0 and count <= unlabeled and not batch.awaits_retest()) {
    series = ModelSeries { first: @model.next_label(), count, grade }
    @model.batches[at].series.push(series)
  }
}

fn Trial.surrender(edit self, at: Int) {
  edit batch = @model.batches[at]
  if batch.series.is_empty() { return }
  which = @rng.below(batch.series.size)
  ModelSeries { first, count, is_surrendered, .. } = copy batch.series[which]
  reply = surrender(@growers[batch.owner], first)
  if accepted(reply, not is_surrendered and batch.out(first, count) < count) {
    batch.series[which].is_surrendered = true
  }
}

// Tries to deliver a run of labels from the start of one of the batch's series, or from near it.
fn Trial.send(edit self, at: Int) {
  ModelBatch { owner, series, .. } = copy @model.batches[at]
  if series.is_empty() { return }
  ModelSeries { first: start, count, .. } = series[@rng.below(series.size)]
  first = start + if @rng.below(3) == 0 { 0 } else { @rng.below(count + 2) - 1 }
  last = first - 1 + if @rng.below(12) == 0 { 0 } else { @amount(start + count - first) }
  grower = if @rng.below(12) == 0 { 1 - owner } else { owner }
  reply = deliver(@growers[grower], first, last)
  match @model.judge_delivery(grower, first, last) {
    (some(expected), _) => expect refusal(reply).starts_with(expected)
    (none, batch) =>
      @model.batches[batch].deliveries.push(ModelDelivery { id: created(reply), first, last })
  }
}

fn Trial.send_back(edit self, at: Int) {
  edit batch = @model.batches[at]
  if batch.deliveries.is_empty() { return }
  edit sent = batch.deliveries[@rng.below(batch.deliveries.size)]
  if accepted(take_back(@growers[batch.owner], sent.id), not sent.is_returned) {
    sent.is_returned = true
  }
}

// Downgrades the batch, or orders a retest of a plot that may not be one of its own.
fn Trial.give_order(edit self, at: Int, plot: Int, disease: Text) {
  ModelBatch { id, parents, .. } = copy @model.batches[at]
  (certifier, to) = (@rng.below(2), @rng.below(5))
  by = copy @certifiers[certifier]
  (reply, measure, is_allowed) = if @rng.below(3) == 0 {
    (downgrade(by, id, grade_names[to]), ModelMeasure.downgrade(to), grade_names[to] != "initial")
  } else {
    (
      order_retest(by, id, @model.plots[plot].id, disease),
      ModelMeasure.retest(plot, disease),
      @model.origins(parents).any(origin => origin.plot == plot),
    )
  }

  if accepted(reply, is_allowed) {
    @model.batches[at].orders.push(ModelOrder { certifier, day: @model.day, measure })
  }
}

// Tries to appeal one of the batch's orders, to rule on it, or to make the test that it asks for.
fn Trial.follow_up(edit self, at: Int) {
  ModelBatch { id, owner, orders, .. } = copy @model.batches[at]
  if orders.is_empty() { return }
  which = @rng.below(orders.size)
  ModelOrder { certifier, day: given_on, measure, stage } = orders[which]
  match @rng.below(5) {
    0 | 1 => {
      is_allowed = stage == :given and @model.day - given_on < 30
      if accepted(appeal(@growers[owner], id, which + 1), is_allowed) {
        @model.batches[at].orders[which].stage = :appealed
      }
    }
    2 if measure is :retest(plot, disease) => @test_for(plot, disease, false)
    else => {
      verdict = [Stage.upheld, :overturned][@rng.below(2)]
      expect rule(@certifiers[certifier], id, which + 1, verdict.name).status() == 403
      reply = rule(@certifiers[1 - certifier], id, which + 1, verdict.name)
      if accepted(reply, stage == :appealed) { @model.batches[at].orders[which].stage = verdict }
    }
  }
}

fn Trial.work_on(edit self, batch: Int, plot: Int, disease: Text) {
  match @rng.below(10) {
    0..=2 => @certify(batch)
    3 => @surrender(batch)
    4 | 5 => @give_order(batch, plot, disease)
    else => @follow_up(batch)
  }

  if @rng.below(4) == 0 { @send_back(batch) } else { @send(batch) }
  @check_batch(batch)
}

// Usually a lot that still keeps, or few batches would be grafted once years have passed.
fn Trial.pick_lot(edit self) -> Int {
  fresh = List.filled_by(@model.lots.size, at => at).filter(at => @model.keeps(at))
  if fresh.is_empty() or @rng.below(8) == 0 { return @rng.below(max(@model.lots.size, 1)) }
  fresh[@rng.below(fresh.size)]
}

fn Trial.step(edit self) {
  (lots, batches) = (@model.lots.size, @model.batches.size)
  (first, second) = (@pick_lot(), @pick_lot())
  (plot, batch) = (@rng.below(@model.plots.size), @rng.below(max(batches, 1)))
  (disease, is_positive) = (diseases[@rng.below(2)], @rng.below(4) == 0)
  match @rng.below(24) {
    0 => @inspect(plot)
    1 | 2 => @test_for(plot, disease, is_positive)
    3 => @pass_time()
    4 | 5 if lots > 0 => @trade(first)
    6..=12 if lots > 3 => @join(first, second)
    13..=20 if batches > 0 => for _ in 0..3 { @work_on(batch, plot, disease) }
    else => @harvest_from(plot)
  }

  if lots > 0 and @rng.below(5) == 0 { @recount(@rng.below(lots)) }
  if @rng.below(12) == 0 { @reinspect(plot) }
}

// A reply has just the origins of these lots, in any order, each with its own season's limits.
fn Model.check_origins(self, shown: Reply, lots: [Int]) {
  origins = @origins(lots)
  expect shown.int_at("origins.size") == origins.size
  places = List.filled_by(origins.size, at => {
    (shown.text_at("origins.{at}.plot"), shown.int_at("origins.{at}.season"))
  })

  for origin in origins {
    plot = @plots[origin.plot]
    at = places.find((plot.id, origin.season)) else panic("an origin isn't shown")
    expect shown.text_at("origins.{at}.grade") == grade_names[plot.grade(origin.season)]
    for (name, grade) in plot.limits(origin.season) {
      expect shown.text_at("origins.{at}.limits.{name}") == grade_names[grade]
    }
  }
}

fn Trial.check_lot(self, at: Int) {
  lot = @model.lots[at]
  shown = @growers[lot.owner].get("/lots/{lot.id}")
  expect shown.int_at("left") == lot.left
  expect shown.int_at("count") == lot.count()
  expect if lot.counts.size == 1 {
    is_uncorrected(shown)
  } else {
    shown.int_at("declared") == lot.counts[0]
  }

  expect shown.text_at("use_by") == "{@model.oldest_season(at) + 1}-09-30"
  expect shown.text_at("variety") == @model.variety(at)
  expect shown.text_at("grade") == grade_names[@model.lowest([at])]
  @model.check_origins(shown, [at])
}

fn Trial.check_batch(self, at: Int) {
  batch = @model.batches[at]
  shown = @growers[batch.owner].get("/batches/{batch.id}")
  expect shown.int_at("labeled") == batch.labels()
  expect shown.json_at("awaits_retest") == "{batch.awaits_retest()}"
  expect shown.int_at("orders.size") == batch.orders.size
  expect shown.text_at("scion.variety") == @model.variety(batch.parents[0])
  expect shown.text_at("rootstock.variety") == @model.variety(batch.parents[1])
  expect shown.text_at("grade") == grade_names[@model.batch_grade(at)]
  @model.check_origins(shown, batch.parents)

  expect shown.int_at("delivered") == batch.series.sum(row => batch.out(row.first, row.count))
  listed = @growers[batch.owner].get("/batches/{batch.id}/series")
  expect listed.int_at("items.size") == batch.series.size
  for which, series in batch.series {
    expect listed.text_at("items.{which}.status") == @model.status(at, series)
    expect listed.int_at("items.{which}.delivered") == batch.out(series.first, series.count)
    for (end, number) in [("first", series.first), ("last", series.first + series.count - 1)] {
      expect listed.int_at("items.{which}.{end}") == number
      label = anonymous().get("/labels/{number}")
      expect label.text_at("grade") == grade_names[series.grade]
      expect label.text_at("status") == @model.label_status(at, number)
      expect label.text_at("scion") == @model.variety(batch.parents[0])
      expect label.text_at("rootstock") == @model.variety(batch.parents[1])
    }
  }
}

// Looks at each delivery, and at the labels on both sides of each of its ends.
fn Trial.check_deliveries(self, at: Int) {
  (batch, grower) = (@model.batches[at], @growers[@model.batches[at].owner])
  for sent in batch.deliveries {
    shown = grower.get("/deliveries/{sent.id}")
    expect shown.text_at("status") == @model.delivery_status(at, sent)
    expect shown.text_at("grade") == batch.series_of(sent.first).map(row => grade_names[row.grade])
    for number in [sent.first - 1, sent.first, sent.last, sent.last + 1] {
      series = batch.series_of(number) else continue
      expect label_status(number) == @model.label_status(at, number)
      expect grower.get("/labels/{number}/trace").body
        == trace_body(batch.id, series.first, batch.delivery_of(number))
    }
  }
}

// Has an official and each grower search for what comes from the plot.
fn Trial.check_search(self, plot: Int) {
  wanted = "plot={@model.plots[plot].id}"
  for who, client in @growers + [@office.inspector] {
    all = who == 2
    var lots = List<Text>(), batches = List<Text>(), deliveries = List<Text>()
    for at, lot in @model.lots {
      if (all or lot.owner == who) and @model.comes_from([at], plot) { lots.push(lot.id) }
    }

    for batch in @model.batches {
      if (all or batch.owner == who) and @model.comes_from(batch.parents, plot) {
        batches.push(batch.id)
        deliveries.append(batch.deliveries.map(sent => sent.id))
      }
    }

    expect listed_ids(client, "/lots", all, wanted) == lots
    expect listed_ids(client, "/batches", all, wanted) == batches
    expect listed_ids(client, "/deliveries", all, wanted) == deliveries.sorted()
  }
}

// Makes every grower and certifier an inspector, and has each try a finding on each plot. The model
// isn't told of those, so this comes last.
fn Trial.check_stakes(edit self) {
  for who, client in @growers + @certifiers {
    expect appoint(@office.registrar, client.name, true, false).status() == 200
    for at, plot in @model.plots {
      has_stake = if who < 2 {
        @model.grower_has_stake(who, at)
      } else {
        @model.certifier_has_stake(who - 2, at)
      }

      found = ["visit", "negative", "positive"][@rng.below(3)]
      reply = if found == "visit" {
        visit(client, plot.id, grade_names[@rng.below(5)])
      } else {
        analyze(client, plot.id, diseases[@rng.below(2)], found)
      }

      if plot.owner == who or (has_stake and found != "positive") {
        expect refusal(reply) == "403 conflict_of_interest"
      } else {
        expect reply.status() == 201
      }
    }
  }
}

// Ann has four sound plots and Bo has two. Each kind has one plot of an odd variety.
fn start_trial(seed: u64) -> Trial {
  growers: List<TestClient> = [sign_up("ann"), sign_up("bo")]
  office = open_office()
  certifiers: List<TestClient> = [office.certifier, office.add_certifier("dan")]
  var trial = Trial { office, growers, certifiers, rng: random.new(seed) }
  for at, variety in ["Syrah", "SO4", "Syrah", "Fercal", "Gamay", "SO4"] {
    (owner, is_scion, grade) = (at / 4, at % 2 == 0, 2 + trial.rng.below(3))
    kind = if is_scion { "scion" } else { "rootstock" }
    trial.model.plots.push(ModelPlot {
      id: trial.office.sound_plot(growers[owner].name, "P{at}", kind, grade_names[grade], variety),
      owner,
      is_scion,
      variety,
      registered: grade,
      visits: [ModelVisit { season: 2026, grade, vines: 10 }],
      tests: diseases.map(disease => ModelTest { day: 0, season: 2026, disease }),
    })
  }

  trial
}

test "the server agrees with a plain model" (seed: u64) {
  set_time_limit(120s)
  with_server(() => {
    var trial = start_trial(seed)
    for _ in 0..110 { trial.step() }
    for at in 0..trial.model.lots.size { trial.check_lot(at) }
    for at in 0..trial.model.batches.size {
      trial.check_batch(at)
      trial.check_deliveries(at)
    }

    trial.check_search(trial.rng.below(trial.model.plots.size))

    expect anonymous().get("/labels/{trial.model.next_label()}").status() == 404
    appealed =
      trial.model.batches.filter(batch => batch.orders.any(order => order.stage == :appealed))
    expect listed_ids(trial.office.certifier, "/appeals", false).sorted()
      == appealed.map(batch => batch.id)
    trial.check_stakes()
  })
}

// ## Idempotency keys

test "a repeated negative test doesn't clear the positive one that came after it" {
  with_server(() => {
    office = open_office()
    Nursery { grower: ann, scion_plot: plot, .. } = office.open_labeled_nursery("ann")
    first = analyze(with_key(office.inspector, 1), plot, "fanleaf", "negative")
    expect analyze(with_key(office.inspector, 2), plot, "fanleaf", "positive").status() == 201
    again = analyze(with_key(office.inspector, 1), plot, "fanleaf", "negative")
    expect again.status() == 201 and again.body == first.body
    expect ann.get("/plots/{plot}/findings").int_at("items.size") == 3 + 2
    expect label_status(1) == "withdrawn"
  })
}

type Act = visit | positive_test | negative_test | downgrade | retest
type Acts = List<Act> where it.size <= 8

fn Act.is_finding(self) -> Bool { self is not :downgrade | :retest }

fn Act.send(self, office: Office, nursery: Nursery, key: Int) -> Reply {
  by = with_key(if @is_finding() { office.inspector } else { office.certifier }, key)
  match self {
    :visit => visit(by, nursery.scion_plot)
    :positive_test => analyze(by, nursery.scion_plot, "fanleaf", "positive")
    :negative_test => analyze(by, nursery.scion_plot, "fanleaf", "negative")
    :downgrade => downgrade(by, nursery.batch, "standard")
    :retest => order_retest(by, nursery.batch, nursery.scion_plot)
  }
}

// The real server keeps 100,000 for each member. test/keys.py has it run out of memory first.
const few_keys = 2

fn keeps_few_keys() -> u8 {
  serve(saved_state.Options { max_idempotency_keys_per_caller: few_keys }) catch _ { return 1 }
  0
}

test "an official's act is saved once, whether or not its key can be kept" (acts: Acts) {
  scenarios.run(keeps_few_keys, settings: server_settings, () => {
    office = open_office()
    nursery = office.open_nursery("ann")

    // Each is sent twice at once for as long as there's room for its key.
    var kept = List<(Int, Text)>()
    for at, act in acts {
      has_room = acts[..at].count(earlier => earlier.is_finding() == act.is_finding()) < few_keys
      replies = tasks.map_index(if has_room { 2 } else { 1 }, _ => act.send(office, nursery, at))
      for reply in replies {
        expect reply.status() == 201 and reply.body == replies[0].body
      }

      if has_room { kept.push((at, replies[0].body)) }
    }

    for (at, body) in kept { expect acts[at].send(office, nursery, at).body == body }
    findings = acts.count(act => act.is_finding())
    expect nursery.grower.get("/plots/{nursery.scion_plot}/findings").int_at("items.size")
      == 3 + findings
    expect nursery.grower.get("/batches/{nursery.batch}").int_at("orders.size")
      == acts.size - findings
  })
}

fn saves_small_changes() -> u8 {
  serve(saved_state.Options { max_change_bytes: 4096 }) catch _ { return 1 }
  0
}

test "an act that only fits in one change without its key is saved" {
  scenarios.run(saves_small_changes, settings: server_settings, () => {
    office = open_office()
    batch = office.open_nursery("ann").batch
    var key = 0
    while downgrade(with_key(office.certifier, key), batch, "standard").status() == 201 { key += 1 }
    expect key > 0 and downgrade(office.certifier, batch, "standard").status() == 413
  })
}

test "whatever fails, a repeat of an act whose key was kept isn't done again" {
  set_time_limit(120s)
  with_server(() => {
    office = open_office()
    (nursery, acts) = (office.open_nursery("ann"), [Act.negative_test, :retest])
    for at, act in acts { expect act.send(office, nursery, at).status() == 201 }

    // The harvest is there to meet the disk's faults, since a repeat writes nothing.
    simulate(
      () => for _ in 0..2 {
        _ = tasks.map_index(3, at => if at == 0 {
          harvest(nursery.grower, nursery.scion_plot, 1)
        } else {
          acts[at - 1].send(office, nursery, at - 1)
        })
      }
    )

    expect nursery.grower.get("/plots/{nursery.scion_plot}/findings").int_at("items.size") == 3 + 1
    expect nursery.grower.get("/batches/{nursery.batch}").int_at("orders.size") == 1
  })
}

// ## Every route
// These tests find the routes by themselves, including any that are added later.

fn with_office(steps: fn()) {
  with_server(() => {
    _ = open_office().add_certifier("dan")
    steps()
  })
}

// A nursery and its trading partner, who have been through every step.
fn set_up_customer(name: Str) -> Customer {
  office = return_to_office()
  (dan, partner) = (log_in("dan"), office.add_buyer("{name}2"))
  Nursery { grower, root_plot, scions, batch, .. } = office.open_nursery(name)
  _ = created(office.register(name, "{name.upper_ascii()}3"))
  expect correct(grower, scions, 110).status() == 200
  bought = sell(grower, partner, scions, 10)
  _ = created(bundle(grower, [(scions, 2), (sell(partner, grower, bought, 5), 2)]))
  purchases = List.filled_by(3, _ => created(ask_to_buy(partner, scions, 1)))
  expect cancel(partner, purchases[0]).status() == 200
  labels = issue(office.certifier, batch, 2).int_at("first")
  sent = created(deliver(grower, labels, labels + 1, "{name}'s customer"))
  expect take_back(grower, sent).status() == 200
  _ = created(deliver(grower, labels, labels, "{name}'s customer"))
  expect downgrade(office.certifier, batch, "certified").status() == 201
  expect order_retest(office.certifier, batch, root_plot).status() == 201
  expect appeal(grower, batch, 2).status() == 201
  expect rule(dan, batch, 2, "overturned").status() == 201

  // Leave something for every write to act on, or the search spends long looking for it.
  for at in 0..3 {
    first = issue(office.certifier, batch, 1, "certified").int_at("first")
    if at == 0 { expect surrender(grower, first).status() == 200 }
  }

  expect appeal(grower, batch, 1).status() == 201
  expect remove_plot(office.registrar, created(office.register(name, "X"))).status() == 204

  // Send each value that a request can work with. Nothing can be downgraded to initial.
  finest = office.open_nursery_for(grower, "{name.upper_ascii()}F", "initial").batch
  expect issue(office.certifier, finest, 1, "initial").status() == 201
  for grade in ["base", "standard"] {
    expect downgrade(office.certifier, finest, grade).status() == 201
  }

  spare_labels = issue(office.certifier, finest, 9, "standard").int_at("first")
  spare_delivery = created(deliver(grower, spare_labels, spare_labels, "{name}'s customer"))
  expect grower.get("/labels/{spare_labels}/trace").text_at("delivery") == spare_delivery
  expect take_back(grower, spare_delivery).status() == 200  // So it can be delivered again.
  for list in ["/plots", "/lots", "/purchases", "/batches", "/deliveries"] {
    expect dan.get("{list}?all=true").status() == 200
  }

  // This ends its sender's sessions, so it's someone else. It keeps the password, so a replay
  // works.
  changed = change_password(sign_up("{name}3"), "{name}3 password", "{name}3 password")
  expect scenarios.as_user("{name}3").with_login(changed).get("/lots").status() == 200

  spare = log_in(name)
  Customer {
    people: [grower, partner],
    staff: [office.registrar, office.inspector, office.certifier, dan],
    staff_only: [
      "/officials/*",
      "/buyers/*",
      "/appeals",
      "POST /plots",
      "DELETE /plots/:id",
      "/plots/:id/visits",
      "/plots/:id/tests",
      "POST /batches/:id/series",
      "/batches/:id/downgrades",
      "/batches/:id/retests",
      "/batches/:id/orders/:number/ruling",
    ],
    leavers: [(spare, spare.new_request("POST", "/logout", ""))],
  }
}

// Its report says that no request worked with `all`. It only counts growers' requests, and those
// have to be refused, so a note that went away would mean a leak. The next test lists as officials.
test "each route keeps growers apart" {
  set_time_limit(5m)
  access_test.run(with_office, set_up_customer, [
    :shared_input("POST /purchases", "lot"),  // Whoever is given a lot's id may ask to buy from it.
    :shared("/labels/:number"),
    :shared_input("GET /members/:id", "id"),
  ])
}

test "only an official lists everyone's records" {
  with_office(() => {
    growers = set_up_customer("ann").people + set_up_customer("cy").people
    (office, bo) = (return_to_office(), sign_up("bo"))
    for list in ["/plots", "/lots", "/purchases", "/batches", "/deliveries"] {
      expect bo.get(list).int_at("items.size") == 0
      for grower in growers + [bo] { expect grower.get("{list}?all=true").status() == 403 }

      // A purchase is in both of its parties' lists.
      var everyones = growers.flat_map(grower => listed_ids(grower, list, false)).sorted()
      everyones.dedup()
      expect everyones.size >= 4
      for official in [office.registrar, office.inspector, office.certifier, log_in("dan")] {
        expect listed_ids(official, list, true) == everyones
        expect listed_ids(official, list, false).is_empty()
      }
    }
  })
}

// These leave nothing in the register.
const account_routes: List<Text> = ["/join", "/login", "/logout", "/password"]

test "no write to the register ignores a body, or looks for its record first" {
  with_server(() => {
    registrar = log_in("registrar")
    for (method, pattern) in scenarios.served_routes() {
      if method == "GET" or account_routes.has(pattern) { continue }
      for path in scenarios.fill_in_path(pattern, ["1"]) {
        for body in [`{"only": 1}`, `{"only": null}`, `{}{}`, "[]", "null", "20", `""`, " ", "\{"] {
          expect (path, registrar.call(method, path, body).status()) == (path, 400)
        }

        expect (path, registrar.call(method, path, "only=1", :form).status()) == (path, 400)
      }
    }

    expect registrar.post("/series/first/surrender", `{"only": 1}`).status() == 400
    expect registrar.post("/series/first/surrender", "").status() == 404
  })
}

test "no sequence of requests breaks a rule or gets a 500" (seed: request_search.Seed) {
  set_time_limit(5m)
  request_search.run(with_office, seed, set_up_customer)
}

// Bo trades with Ann in both directions, and asks for more scions than the secret leaves her.
// Labels are public, so she can only have some if the secret leaves their status alone.
fn keeps_from_bo(
  secret: fn(Office, Nursery, TestClient) -> Reply,
  except: [Str] = [],
  has_labels: Bool = false,
) {
  two_worlds.run(with_server, except: except, worlds => {
    office = open_office()
    cy = office.add_buyer("cy")
    nursery = if has_labels {
      office.open_labeled_nursery("ann")
    } else {
      office.open_nursery("ann")
    }

    ann = nursery.grower
    Nursery { grower: bo, scions: bos_scions, .. } = office.open_nursery("bo")
    from_ann = created(ask_to_buy(bo, nursery.scions, 50))
    from_bo = List.filled_by(2, _ => created(ask_to_buy(ann, bos_scions, 1)))
    _ = worlds.secretly(owner: ann, outsiders: [bo, anonymous()], () => secret(office, nursery, cy))

    expect ask_to_buy(bo, nursery.scions, 50).status() == 201
    expect confirm(bo, from_ann).status() == 403
    expect confirm(bo, from_bo[0]).status() == 200
    expect confirm(anonymous(), from_ann).status() == 401
    expect deliver(bo, 1, 10).status() == 404 and bo.get("/labels/1/trace").status() == 404
    expect change_password(bo, "a guess", "a new secret").status() == 403
    expect change_password(anonymous(), "a guess", "a new secret").status() == 401
  })
}

test "no other grower can tell that Ann has grafted a batch" {
  set_time_limit(120s)
  keeps_from_bo((_, ann, _) => graft(ann.grower, ann.scions, ann.roots, 50))
}

test "no other grower can tell what Ann has harvested, mixed or sold, or what officials told her" {
  set_time_limit(120s)

  // Whoever has a lot's id may ask to buy from it, and so can tell that a new one exists.
  keeps_from_bo(except: ["POST /purchases"], (office, ann, cy) => {
    lot = created(harvest(ann.grower, ann.scion_plot, 10))
    mixed = created(bundle(ann.grower, [(lot, 10), (ann.scions, 10)]))
    _ = sell(ann.grower, cy, mixed, 5)
    expect analyze(office.inspector, ann.root_plot, "fanleaf", "positive").status() == 201
    expect order_retest(office.certifier, ann.batch, ann.root_plot).status() == 201
    appeal(ann.grower, ann.batch, 1)
  })
}

test "no other grower can tell that Ann has corrected a harvest" {
  set_time_limit(120s)
  keeps_from_bo((_, ann, _) => correct(ann.grower, ann.scions, 60))
}

test "no other grower can tell what Ann has delivered, or to whom" {
  set_time_limit(120s)
  keeps_from_bo(has_labels: true, (_, ann, _) => {
    expect take_back(ann.grower, created(deliver(ann.grower, 21, 30))).status() == 200
    deliver(ann.grower, 1, 10)
  })
}
