// These tests run the real server on a simulated network, disk and clock.
import tasks
import server/access_test { Customer }
import server/request_search
import server/scenarios { Reply, TestClient, anonymous }
import server/two_worlds
import ./scenes/helpers {
  Nursery, Office, TwoHarvests, analyze, appeal, ask_to_buy, bundle, cancel, change_password,
  confirm, correct, created, deliver, downgrade, graft, harvest, harvest_twice, issue, label_counts,
  label_status, listed_ids, log_in, only_page, open_office, order_retest, refusal, remove_plot,
  return_to_office, rule, sell, sign_up, surrender, survive, take_back, visit, with_key,
}

with scenarios

const server_settings: List<Text> = [
  "REGISTRAR_NAME=registrar",
  "REGISTRAR_PASSWORD=registrar password",
]

pub fn with_server(steps: fn()) { scenarios.run(main, settings: server_settings, steps) }

pub fn with_unstarted_server(steps: fn()) {
  scenarios.run(main, autostart: false, settings: server_settings, steps)
}

// ## Acts that take no body

test "asking for part of a surrender, a return, a sale or a removal changes nothing" {
  with_server(() => {
    office = open_office()
    Nursery { grower: ann, scions, batch, .. } = office.open_labeled_nursery("ann")
    sent = "/deliveries/{created(deliver(ann, 1, 10))}"
    expect ann.post("/series/1/surrender", `{"first": 31, "last": 40}`).status() == 400
    expect label_status(31) == "valid"
    expect ann.post("{sent}/return", `{"first": 9, "last": 10}`).status() == 400
    expect label_counts(ann, batch) == (40, 10)

    bo = office.add_buyer("bo")
    purchase = created(ask_to_buy(bo, scions, 50))
    expect ann.post("/purchases/{purchase}/confirm", `{"count": 20}`).status() == 400
    expect bo.post("/purchases/{purchase}/cancel", `{"count": 20}`).status() == 400
    expect bo.get("/purchases/{purchase}").text_at("status") == "pending"

    plot = "/plots/{created(office.register("ann", "A3"))}"
    expect office.registrar.call("DELETE", plot, `{"vines": 5}`).status() == 400
    expect ann.get(plot).status() == 200

    nothing = each("", `{}`, "\{ }\n")
    for path in ["/purchases/{purchase}/confirm", "{sent}/return", "/series/1/surrender"] {
      expect ann.post(path, nothing).status() == 200
      expect ann.post(path, nothing).status() == 409
      expect ann.post(path, `{"count": 20}`).status() == 400
    }

    other = created(ask_to_buy(bo, scions, 1))

    // as curl -d sends it
    expect bo.post("/purchases/{other}/cancel", nothing, :form).status() == 200
    expect office.registrar.call("DELETE", plot, nothing).status() == 204
  })
}

// ## Searching by plot

test "a search by plot follows its cuttings through sales and bundles" {
  with_server(() => {
    (office, ann) = (open_office(), sign_up("ann"))
    (ines, bo) = (office.inspector, office.add_buyer("bo"))
    (p, q) = (office.sound_plot("ann", "P"), office.sound_plot("ann", "Q"))
    r = office.sound_plot("ann", "R", "rootstock", variety: "SO4")
    harvests = [p, q, r].map(plot => created(harvest(ann, plot, 100)))
    bought = harvests.map(lot => sell(ann, bo, lot, 50))
    mixed = created(bundle(bo, [(bought[0], 50), (bought[1], 10)]))
    batches = [mixed, bought[1]].map(scions => created(graft(bo, scions, bought[2], 20)))
    deliveries = batches.map(batch => {
      expect survive(bo, batch, 20).status() == 200
      label = issue(office.certifier, batch, 20).int_at("first")
      created(deliver(bo, label, label + 9))
    })

    expect only_page(ines, "/lots?all=true&plot={p}") == [harvests[0], bought[0], mixed]
    expect only_page(ann, "/lots?plot={p}") == [harvests[0]]
    expect only_page(bo, "/lots?plot={p}") == [bought[0], mixed]
    for (list, both) in [("/batches", batches), ("/deliveries", deliveries)] {
      expect only_page(ines, "{list}?all=true&plot={p}&limit=1") == [both[0]]
      expect only_page(ines, "{list}?all=true&plot={r}") == both
      expect only_page(bo, "{list}?plot={p}&limit=1") == [both[0]]
      expect only_page(ann, "{list}?plot={p}").is_empty()

      paged = "{list}?all=true&plot={r}&limit=1"
      first = ines.get(paged)
      expect first.int_at("items.size") == 1 and first.text_at("items.0.id") == both[0]
      expect only_page(ines, "{paged}&from={first.text_at("next")}") == [both[1]]
    }

    for list in ["/lots", "/batches", "/deliveries"] {
      expect ann.get("{list}?all=true&plot={p}").status() == 403
      expect only_page(ines, "{list}?plot={p}").is_empty()
    }
  })
}

test "a mistyped recall is refused, and doesn't look like an all-clear" {
  with_server(() => {
    (office, bo) = (open_office(), sign_up("bo"))
    Nursery { grower: ann, scion_plot: plot, .. } = office.open_labeled_nursery("ann")
    (ines, sent) = (office.inspector, created(deliver(ann, 1, 10)))
    expect only_page(ines, "/deliveries?all=true&plot={plot}") == [sent]

    (unharvested, removed) =
      (created(office.register("ann", "A3")), created(office.register("ann", "A4")))
    expect remove_plot(office.registrar, removed).status() == 204
    typed: List<Text> = [
      "ANN1",
      "{plot}%20",
      plot[..plot.size - 1],
      "",
      removed,
      "x".repeat(20_000),
    ]
    for list in ["/lots", "/batches", "/deliveries"] {
      for unknown in typed {
        expect refusal(ines.get("{list}?all=true&plot={unknown}")) == "404 unknown_plot"
        for grower in [ann, bo] {
          expect refusal(grower.get("{list}?plot={unknown}")) == "404 unknown_plot"
        }
      }

      expect only_page(bo, "{list}?plot={plot}").is_empty()
      expect only_page(ines, "{list}?all=true&plot={unharvested}").is_empty()
      expect bo.get("{list}?all=true&plot=ANN1").status() == 403
      expect bo.get("{list}?limit=0&plot=ANN1").status() == 400
    }

    expect ann.get("/deliveries?status=lost&plot=ANN1").status() == 400
  })
}

test "a search by plot covers every season, and lists a bundle of two seasons once" {
  with_server(() => {
    TwoHarvests { nursery, new_scions, new_roots } = harvest_twice()
    (ann, ines) = (log_in("ann"), log_in("ines"))
    mixed = created(bundle(ann, [(nursery.scions, 5), (new_scions, 5)]))
    batch = created(graft(ann, mixed, new_roots, 10))
    wanted = "all=true&plot={nursery.scion_plot}"
    expect only_page(ines, "/lots?{wanted}") == [nursery.scions, new_scions, mixed]
    expect only_page(ines, "/batches?{wanted}") == [nursery.batch, batch]
  })
}

test "a nursery lists its deliveries by status, alone or with a plot" {
  with_server(() => {
    office = open_office()
    Nursery { grower: ann, scion_plot, .. } = office.open_labeled_nursery("ann")
    other = office.open_nursery_for(ann, "B", "base")
    expect issue(office.certifier, other.batch, 40).status() == 201
    ids = [41, 42, 43, 1, 44, 2].map(label => created(deliver(ann, label, label)))
    expect analyze(office.inspector, scion_plot, "fanleaf", "positive").status() == 201
    expect take_back(ann, ids[5]).status() == 200

    for (by, all) in [(ann, false), (office.inspector, true)] {
      expect listed_ids(by, "/deliveries", all, "status=withdrawn") == [ids[3]]
      expect listed_ids(by, "/deliveries", all, "status=returned") == [ids[5]]
      expect listed_ids(by, "/deliveries", all, "status=valid") == ids[..3] + [ids[4]]
      expect listed_ids(by, "/deliveries", all, "status=suspended").is_empty()
      expect listed_ids(by, "/deliveries", all, "plot={scion_plot}") == [ids[3], ids[5]]
      expect listed_ids(by, "/deliveries", all, "plot={scion_plot}&status=withdrawn") == [ids[3]]
      expect listed_ids(by, "/deliveries", all, "plot={scion_plot}&status=valid").is_empty()
    }

    for unknown in ["lost", "surrendered", ""] {
      expect ann.get("/deliveries?status={unknown}").status() == 400
    }
  })
}

// ## Idempotency keys

test "a repeated negative test doesn't clear the positive one that came after it" {
  with_server(() => {
    office = open_office()
    Nursery { grower: ann, scion_plot: plot, .. } = office.open_labeled_nursery("ann")
    first = analyze(with_key(office.inspector, 1), plot, "fanleaf", "negative")
    expect analyze(with_key(office.inspector, 2), plot, "fanleaf", "positive").status() == 201
    again = analyze(with_key(office.inspector, 1), plot, "fanleaf", "negative")
    expect again.status() == 201 and again.body == first.body
    expect ann.get("/plots/{plot}/findings").int_at("items.size") == 3 + 2
    expect label_status(1) == "withdrawn"
  })
}

type Act = visit | positive_test | negative_test | downgrade | retest
type Acts = List<Act> where it.size <= 8

fn Act.is_finding(self) -> Bool { self is not :downgrade | :retest }

fn Act.send(self, office: Office, nursery: Nursery, key: Int) -> Reply {
  by = with_key(if @is_finding() { office.inspector } else { office.certifier }, key)
  match self {
    :visit => visit(by, nursery.scion_plot)
    :positive_test => analyze(by, nursery.scion_plot, "fanleaf", "positive")
    :negative_test => analyze(by, nursery.scion_plot, "fanleaf", "negative")
    :downgrade => downgrade(by, nursery.batch, "standard")
    :retest => order_retest(by, nursery.batch, nursery.scion_plot)
  }
}

// The real server keeps 100,000 for each member. test/keys.py has it run out of memory first.
const few_keys = 2

fn keeps_few_keys() -> u8 {
  serve(saved_state.Options { max_idempotency_keys_per_caller: few_keys }) catch _ { return 1 }
  0
}

test "an official's act is saved once, whether or not its key can be kept" (acts: Acts) {
  scenarios.run(keeps_few_keys, settings: server_settings, () => {
    office = open_office()
    nursery = office.open_nursery("ann")

    // Each is sent twice at once for as long as there's room for its key.
    var kept = List<(Int, Text)>()
    for at, act in acts {
      has_room = acts[..at].count(earlier => earlier.is_finding() == act.is_finding()) < few_keys
      replies = tasks.map_index(if has_room { 2 } else { 1 }, _ => act.send(office, nursery, at))
      for reply in replies {
        expect reply.status() == 201 and reply.body == replies[0].body
      }

      if has_room { kept.push((at, replies[0].body)) }
    }

    for (at, body) in kept { expect acts[at].send(office, nursery, at).body == body }
    findings = acts.count(act => act.is_finding())
    expect nursery.grower.get("/plots/{nursery.scion_plot}/findings").int_at("items.size")
      == 3 + findings
    expect nursery.grower.get("/batches/{nursery.batch}").int_at("orders.size")
      == acts.size - findings
  })
}

fn saves_small_changes() -> u8 {
  serve(saved_state.Options { max_change_bytes: 4096 }) catch _ { return 1 }
  0
}

test "an act that only fits in one change without its key is saved" {
  scenarios.run(saves_small_changes, settings: server_settings, () => {
    office = open_office()
    batch = office.open_nursery("ann").batch
    var key = 0
    while downgrade(with_key(office.certifier, key), batch, "standard").status() == 201 { key += 1 }
    expect key > 0 and downgrade(office.certifier, batch, "standard").status() == 413
  })
}

test "whatever fails, a repeat of an act whose key was kept isn't done again" {
  set_time_limit(120s)
  with_server(() => {
    office = open_office()
    (nursery, acts) = (office.open_nursery("ann"), [Act.negative_test, :retest])
    for at, act in acts { expect act.send(office, nursery, at).status() == 201 }

    // The harvest is there to meet the disk's faults, since a repeat writes nothing.
    simulate(
      () => for _ in 0..2 {
        _ = tasks.map_index(3, at => if at == 0 {
          harvest(nursery.grower, nursery.scion_plot, 1)
        } else {
          acts[at - 1].send(office, nursery, at - 1)
        })
      }
    )

    expect nursery.grower.get("/plots/{nursery.scion_plot}/findings").int_at("items.size") == 3 + 1
    expect nursery.grower.get("/batches/{nursery.batch}").int_at("orders.size") == 1
  })
}

// ## Every route
// These tests find the routes by themselves, including any that are added later.

fn with_office(steps: fn()) {
  with_server(() => {
    _ = open_office().add_certifier("dan")
    steps()
  })
}

// A nursery and its trading partner, who have been through every step.
fn set_up_customer(name: Str) -> Customer {
  office = return_to_office()
  (dan, partner) = (log_in("dan"), office.add_buyer("{name}2"))
  Nursery { grower, root_plot, scions, batch, .. } = office.open_nursery(name)
  _ = created(office.register(name, "{name.upper_ascii()}3"))
  expect correct(grower, scions, 110).status() == 200
  bought = sell(grower, partner, scions, 10)
  _ = created(bundle(grower, [(scions, 2), (sell(partner, grower, bought, 5), 2)]))
  purchases = List.filled_by(3, _ => created(ask_to_buy(partner, scions, 1)))
  expect cancel(partner, purchases[0]).status() == 200
  labels = issue(office.certifier, batch, 2).int_at("first")
  sent = created(deliver(grower, labels, labels + 1, "{name}'s customer"))
  expect take_back(grower, sent).status() == 200
  _ = created(deliver(grower, labels, labels, "{name}'s customer"))
  expect downgrade(office.certifier, batch, "certified").status() == 201
  expect order_retest(office.certifier, batch, root_plot).status() == 201
  expect appeal(grower, batch, 2).status() == 201
  expect rule(dan, batch, 2, "overturned").status() == 201

  // Leave something for every write to act on, or the search spends long looking for it.
  for at in 0..3 {
    first = issue(office.certifier, batch, 1, "certified").int_at("first")
    if at == 0 { expect surrender(grower, first).status() == 200 }
  }

  expect appeal(grower, batch, 1).status() == 201
  expect remove_plot(office.registrar, created(office.register(name, "X"))).status() == 204

  // Send each value that a request can work with. Nothing can be downgraded to initial.
  finest = office.open_nursery_for(grower, "{name.upper_ascii()}F", "initial").batch
  expect issue(office.certifier, finest, 1, "initial").status() == 201
  for grade in ["base", "standard"] {
    expect downgrade(office.certifier, finest, grade).status() == 201
  }

  spare_labels = issue(office.certifier, finest, 9, "standard").int_at("first")
  spare_delivery = created(deliver(grower, spare_labels, spare_labels, "{name}'s customer"))
  expect grower.get("/labels/{spare_labels}/trace").text_at("delivery") == spare_delivery
  expect take_back(grower, spare_delivery).status() == 200  // So it can be delivered again.
  for list in ["/plots", "/lots", "/purchases", "/batches", "/deliveries"] {
    expect dan.get("{list}?all=true").status() == 200
  }

  // This ends its sender's sessions, so it's someone else. It keeps the password, so a replay
  // works.
  changed = change_password(sign_up("{name}3"), "{name}3 password", "{name}3 password")
  expect scenarios.as_user("{name}3").with_login(changed).get("/lots").status() == 200

  spare = log_in(name)
  Customer {
    people: [grower, partner],
    staff: [office.registrar, office.inspector, office.certifier, dan],
    staff_only: [
      "/officials/*",
      "/buyers/*",
      "/appeals",
      "POST /plots",
      "DELETE /plots/:id",
      "/plots/:id/visits",
      "/plots/:id/tests",
      "POST /batches/:id/series",
      "/batches/:id/downgrades",
      "/batches/:id/retests",
      "/batches/:id/orders/:number/ruling",
    ],
    leavers: [(spare, spare.new_request("POST", "/logout", ""))],
  }
}

// Its report says that no request worked with `all`. It only counts growers' requests, and those
// have to be refused, so a note that went away would mean a leak. The next test lists as officials.
test "each route keeps growers apart" {
  set_time_limit(5m)
  access_test.run(with_office, set_up_customer, [
    :shared_input("POST /purchases", "lot"),  // Whoever is given a lot's id may ask to buy from it.
    :shared("/labels/:number"),
    :shared_input("GET /members/:id", "id"),
  ])
}

test "only an official lists everyone's records" {
  with_office(() => {
    growers = set_up_customer("ann").people + set_up_customer("cy").people
    (office, bo) = (return_to_office(), sign_up("bo"))
    for list in ["/plots", "/lots", "/purchases", "/batches", "/deliveries"] {
      expect bo.get(list).int_at("items.size") == 0
      for grower in growers + [bo] { expect grower.get("{list}?all=true").status() == 403 }

      // A purchase is in both of its parties' lists.
      var everyones = growers.flat_map(grower => listed_ids(grower, list, false)).sorted()
      everyones.dedup()
      expect everyones.size >= 4
      for official in [office.registrar, office.inspector, office.certifier, log_in("dan")] {
        expect listed_ids(official, list, true) == everyones
        expect listed_ids(official, list, false).is_empty()
      }
    }
  })
}

// These leave nothing in the register.
const account_routes: List<Text> = ["/join", "/login", "/logout", "/password"]

test "no write to the register ignores a body, or looks for its record first" {
  with_server(() => {
    registrar = log_in("registrar")
    for (method, pattern) in scenarios.served_routes() {
      if method == "GET" or account_routes.has(pattern) { continue }
      for path in scenarios.fill_in_path(pattern, ["1"]) {
        for body in [`{"only": 1}`, `{"only": null}`, `{}{}`, "[]", "null", "20", `""`, " ", "\{"] {
          expect (path, registrar.call(method, path, body).status()) == (path, 400)
        }

        expect (path, registrar.call(method, path, "only=1", :form).status()) == (path, 400)
      }
    }

    expect registrar.post("/series/first/surrender", `{"only": 1}`).status() == 400
    expect registrar.post("/series/first/surrender", "").status() == 404
  })
}

test "no sequence of requests breaks a rule or gets a 500" (seed: request_search.Seed) {
  set_time_limit(5m)
  request_search.run(with_office, seed, set_up_customer)
}

// Bo trades with Ann in both directions, and asks for more scions than the secret leaves her.
// Labels are public, so she can only have some if the secret leaves their status alone.
fn keeps_from_bo(
  secret: fn(Office, Nursery, TestClient) -> Reply,
  except: [Str] = [],
  has_labels: Bool = false,
) {
  two_worlds.run(with_server, except: except, worlds => {
    office = open_office()
    cy = office.add_buyer("cy")
    nursery = if has_labels {
      office.open_labeled_nursery("ann")
    } else {
      office.open_nursery("ann")
    }

    ann = nursery.grower
    Nursery { grower: bo, scions: bos_scions, .. } = office.open_nursery("bo")
    from_ann = created(ask_to_buy(bo, nursery.scions, 50))
    from_bo = List.filled_by(2, _ => created(ask_to_buy(ann, bos_scions, 1)))
    _ = worlds.secretly(owner: ann, outsiders: [bo, anonymous()], () => secret(office, nursery, cy))

    expect ask_to_buy(bo, nursery.scions, 50).status() == 201
    expect confirm(bo, from_ann).status() == 403
    expect confirm(bo, from_bo[0]).status() == 200
    expect confirm(anonymous(), from_ann).status() == 401
    expect deliver(bo, 1, 10).status() == 404 and bo.get("/labels/1/trace").status() == 404
    expect change_password(bo, "a guess", "a new secret").status() == 403
    expect change_password(anonymous(), "a guess", "a new secret").status() == 401
  })
}

test "no other grower can tell that Ann has grafted a batch" {
  set_time_limit(120s)
  keeps_from_bo((_, ann, _) => graft(ann.grower, ann.scions, ann.roots, 50))
}

test "no other grower can tell what Ann has harvested, mixed or sold, or what officials told her" {
  set_time_limit(120s)

  // Whoever has a lot's id may ask to buy from it, and so can tell that a new one exists.
  keeps_from_bo(except: ["POST /purchases"], (office, ann, cy) => {
    lot = created(harvest(ann.grower, ann.scion_plot, 10))
    mixed = created(bundle(ann.grower, [(lot, 10), (ann.scions, 10)]))
    _ = sell(ann.grower, cy, mixed, 5)
    expect analyze(office.inspector, ann.root_plot, "fanleaf", "positive").status() == 201
    expect order_retest(office.certifier, ann.batch, ann.root_plot).status() == 201
    appeal(ann.grower, ann.batch, 1)
  })
}

test "no other grower can tell that Ann has corrected a harvest" {
  set_time_limit(120s)
  keeps_from_bo((_, ann, _) => correct(ann.grower, ann.scions, 60))
}

test "no other grower can tell what Ann has delivered, or to whom" {
  set_time_limit(120s)
  keeps_from_bo(has_labels: true, (_, ann, _) => {
    expect take_back(ann.grower, created(deliver(ann.grower, 21, 30))).status() == 200
    deliver(ann.grower, 1, 10)
  })
}
