// These tests find the routes by themselves, including any that are added later. They check that
// growers are kept apart, and that no request breaks a rule.
import server/access_test { Customer }
import server/request_search
import server/scenarios { Reply, TestClient, anonymous }
import server/two_worlds
import /src/main { with_server }
import ./helpers {
  Nursery, Office, analyze, appeal, ask_to_buy, bundle, cancel, change_password, confirm, correct,
  created, deliver, downgrade, graft, harvest, issue, listed_ids, log_in, open_office, order_retest,
  remove_plot, return_to_office, rule, sell, sign_up, surrender, take_back,
}

with scenarios

fn with_office(steps: fn()) {
  with_server(() => {
    _ = open_office().add_certifier("dan")
    steps()
  })
}

// A nursery and its trading partner, who have been through every step.
fn set_up_customer(name: Str) -> Customer {
  office = return_to_office()
  (dan, partner) = (log_in("dan"), office.add_buyer("{name}2"))
  Nursery { grower, root_plot, scions, batch, .. } = office.open_nursery(name)
  _ = created(office.register(name, "{name.upper_ascii()}3"))
  expect correct(grower, scions, 110).status() == 200
  bought = sell(grower, partner, scions, 10)
  _ = created(bundle(grower, [(scions, 2), (sell(partner, grower, bought, 5), 2)]))
  purchases = List.filled_by(3, _ => created(ask_to_buy(partner, scions, 1)))
  expect cancel(partner, purchases[0]).status() == 200
  labels = issue(office.certifier, batch, 2).int_at("first")
  sent = created(deliver(grower, labels, labels + 1, "{name}'s customer"))
  expect take_back(grower, sent).status() == 200
  _ = created(deliver(grower, labels, labels, "{name}'s customer"))
  expect downgrade(office.certifier, batch, "certified").status() == 201
  expect order_retest(office.certifier, batch, root_plot).status() == 201
  expect appeal(grower, batch, 2).status() == 201
  expect rule(dan, batch, 2, "overturned").status() == 201

  // Leave something for every write to act on, or the search spends long looking for it.
  for at in 0..3 {
    first = issue(office.certifier, batch, 1, "certified").int_at("first")
    if at == 0 { expect surrender(grower, first).status() == 200 }
  }

  expect appeal(grower, batch, 1).status() == 201
  expect remove_plot(office.registrar, created(office.register(name, "X"))).status() == 204

  // Send each value that a request can work with. Nothing can be downgraded to initial.
  finest = office.open_nursery_for(grower, "{name.upper_ascii()}F", "initial").batch
  expect issue(office.certifier, finest, 1, "initial").status() == 201
  for grade in ["base", "standard"] {
    expect downgrade(office.certifier, finest, grade).status() == 201
  }

  spare_labels = issue(office.certifier, finest, 9, "standard").int_at("first")
  spare_delivery = created(deliver(grower, spare_labels, spare_labels, "{name}'s customer"))
  expect grower.get("/labels/{spare_labels}/trace").text_at("delivery") == spare_delivery
  expect take_back(grower, spare_delivery).status() == 200  // So it can be delivered again.
  for list in ["/plots", "/lots", "/purchases", "/batches", "/deliveries"] {
    expect dan.get("{list}?all=true").status() == 200
  }

  // This ends its sender's sessions, so it's someone else. It keeps the password, so a replay
  // works.
  changed = change_password(sign_up("{name}3"), "{name}3 password", "{name}3 password")
  expect scenarios.as_user("{name}3").with_login(changed).get("/lots").status() == 200

  spare = log_in(name)
  Customer {
    people: [grower, partner],
    staff: [office.registrar, office.inspector, office.certifier, dan],
    staff_only: [
      "/officials/*",
      "/buyers/*",
      "/appeals",
      "POST /plots",
      "DELETE /plots/:id",
      "/plots/:id/visits",
      "/plots/:id/tests",
      "POST /batches/:id/series",
      "/batches/:id/downgrades",
      "/batches/:id/retests",
      "/batches/:id/orders/:number/ruling",
    ],
    leavers: [(spare, spare.new_request("POST", "/logout", ""))],
  }
}

// Its report says that no request worked with `all`. It only counts growers' requests, and those
// have to be refused, so a note that went away would mean a leak. The next test lists as officials.
test "each route keeps growers apart" {
  set_time_limit(5m)
  access_test.run(with_office, set_up_customer, [
    :shared_input("POST /purchases", "lot"),  // Whoever is given a lot's id may ask to buy from it.
    :shared("/labels/:number"),
    :shared_input("GET /members/:id", "id"),
  ])
}

test "only an official lists everyone's records" {
  with_office(() => {
    growers = set_up_customer("ann").people + set_up_customer("cy").people
    (office, bo) = (return_to_office(), sign_up("bo"))
    for list in ["/plots", "/lots", "/purchases", "/batches", "/deliveries"] {
      expect bo.get(list).int_at("items.size") == 0
      for grower in growers + [bo] { expect grower.get("{list}?all=true").status() == 403 }

      // A purchase is in both of its parties' lists.
      var everyones = growers.flat_map(grower => listed_ids(grower, list, false)).sorted()
      everyones.dedup()
      expect everyones.size >= 4
      for official in [office.registrar, office.inspector, office.certifier, log_in("dan")] {
        expect listed_ids(official, list, true) == everyones
        expect listed_ids(official, list, false).is_empty()
      }
    }
  })
}

test "no sequence of requests breaks a rule or gets a 500" (seed: request_search.Seed) {
  set_time_limit(5m)
  request_search.run(with_office, seed, set_up_customer)
}

// ## What other growers can tell

// Bo trades with Ann in both directions, and asks for more scions than the secret leaves her.
// Labels are public, so she can only have some if the secret leaves their status alone.
fn keeps_from_bo(
  secret: fn(Office, Nursery, TestClient) -> Reply,
  except: [Str] = [],
  has_labels: Bool = false,
) {
  two_worlds.run(with_server, except: except, worlds => {
    office = open_office()
    cy = office.add_buyer("cy")
    nursery = if has_labels {
      office.open_labeled_nursery("ann")
    } else {
      office.open_nursery("ann")
    }

    ann = nursery.grower
    Nursery { grower: bo, scions: bos_scions, .. } = office.open_nursery("bo")
    from_ann = created(ask_to_buy(bo, nursery.scions, 50))
    from_bo = List.filled_by(2, _ => created(ask_to_buy(ann, bos_scions, 1)))
    _ = worlds.secretly(owner: ann, outsiders: [bo, anonymous()], () => secret(office, nursery, cy))

    expect ask_to_buy(bo, nursery.scions, 50).status() == 201
    expect confirm(bo, from_ann).status() == 403
    expect confirm(bo, from_bo[0]).status() == 200
    expect confirm(anonymous(), from_ann).status() == 401
    expect deliver(bo, 1, 10).status() == 404 and bo.get("/labels/1/trace").status() == 404
    expect change_password(bo, "a guess", "a new secret").status() == 403
    expect change_password(anonymous(), "a guess", "a new secret").status() == 401
  })
}

test "no other grower can tell that Ann has grafted a batch" {
  set_time_limit(120s)
  keeps_from_bo((_, ann, _) => graft(ann.grower, ann.scions, ann.roots, 50))
}

test "no other grower can tell what Ann has harvested, mixed or sold, or what officials told her" {
  set_time_limit(120s)

  // Whoever has a lot's id may ask to buy from it, and so can tell that a new one exists.
  keeps_from_bo(except: ["POST /purchases"], (office, ann, cy) => {
    lot = created(harvest(ann.grower, ann.scion_plot, 10))
    mixed = created(bundle(ann.grower, [(lot, 10), (ann.scions, 10)]))
    _ = sell(ann.grower, cy, mixed, 5)
    expect analyze(office.inspector, ann.root_plot, "fanleaf", "positive").status() == 201
    expect order_retest(office.certifier, ann.batch, ann.root_plot).status() == 201
    appeal(ann.grower, ann.batch, 1)
  })
}

test "no other grower can tell that Ann has corrected a harvest" {
  set_time_limit(120s)
  keeps_from_bo((_, ann, _) => correct(ann.grower, ann.scions, 60))
}

test "no other grower can tell what Ann has delivered, or to whom" {
  set_time_limit(120s)
  keeps_from_bo(has_labels: true, (_, ann, _) => {
    expect take_back(ann.grower, created(deliver(ann.grower, 21, 30))).status() == 200
    deliver(ann.grower, 1, 10)
  })
}
