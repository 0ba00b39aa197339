// A certifier's downgrades and retests, and appeals against them.
import tasks
import server/scenarios { day, minute, wait }
import /src/main { with_server }
import ./helpers {
  Nursery, analyze, appeal, created, downgrade, graft, issue, label_status, log_in, only_page,
  open_office, order_retest, refusal, rule, surrender, visit,
}

with scenarios

test "a downgrade withdraws higher labels, which count until they're surrendered" {
  with_server(() => {
    office = open_office()
    Nursery { grower: ann, batch, .. } = office.open_nursery("ann")
    expect issue(office.certifier, batch, 40).status() == 201
    expect refusal(downgrade(office.certifier, batch, "initial")) == "409 not_lower"

    lowered = downgrade(office.certifier, batch, "standard")
    expect lowered.text_at("grade") == "standard"
      and lowered.text_at("orders.0.downgrade") == "standard"
    expect label_status(1) == "withdrawn"
    expect refusal(issue(office.certifier, batch, 1, "standard")) == "409 not_enough_survivors"
    expect surrender(ann, 1).status() == 200
    expect refusal(issue(office.certifier, batch, 40, "base")) == "409 wrong_grade"
    expect issue(office.certifier, batch, 40, "standard").text_at("status") == "valid"
  })
}

test "a downgrade of a batch that's already unfit outlasts a second analysis" {
  with_server(() => {
    office = open_office()
    dan = office.add_certifier("dan")
    Nursery { grower: ann, scion_plot, batch, .. } = office.open_nursery("ann")
    expect issue(office.certifier, batch, 40).status() == 201
    expect analyze(office.inspector, scion_plot, "fanleaf", "positive").status() == 201
    expect downgrade(office.certifier, batch, "unfit").status() == 201

    expect analyze(office.inspector, scion_plot, "fanleaf", "negative").status() == 201
    expect ann.get("/batches/{batch}").text_at("grade") == "unfit"
    expect label_status(1) == "withdrawn"
    expect appeal(ann, batch, 1).status() == 201
    expect rule(dan, batch, 1, "overturned").status() == 201
    expect label_status(1) == "valid"
  })
}

test "each downgrade is recorded, and stands when another is overturned" {
  with_server(() => {
    office = open_office()
    (cleo, dan) = (office.certifier, office.add_certifier("dan"))
    Nursery { grower: ann, batch, .. } = office.open_nursery("ann")
    expect issue(cleo, batch, 40).status() == 201
    for (certifier, grade) in [(cleo, "standard"), (dan, "standard"), (cleo, "certified")] {
      lowered = downgrade(certifier, batch, grade)
      expect lowered.status() == 201 and lowered.text_at("grade") == "standard"
    }

    expect refusal(downgrade(cleo, batch, "initial")) == "409 not_lower"
    expect appeal(ann, batch, 1).status() == 201
    expect rule(dan, batch, 1, "overturned").text_at("grade") == "standard"
  })
}

test "a retest holds a batch until that plot has a new test for that disease" {
  with_server(() => {
    office = open_office()
    Nursery { scion_plot, root_plot, batch, .. } = office.open_nursery("ann")
    expect issue(office.certifier, batch, 10).status() == 201
    unrelated = office.sound_plot("ann", "A3")
    expect refusal(order_retest(office.certifier, batch, unrelated)) == "409 not_a_mother_plot"
    expect order_retest(office.certifier, batch, root_plot, "leafroll").json_at("awaits_retest")
      == "true"

    expect analyze(office.inspector, scion_plot, "leafroll", "negative").status() == 201
    expect analyze(office.inspector, root_plot, "fanleaf", "negative").status() == 201
    expect visit(office.inspector, root_plot).status() == 201
    expect label_status(1) == "suspended"
    expect refusal(issue(office.certifier, batch, 1)) == "409 awaits_retest"

    (outcome, status) = each(("negative", "valid"), ("positive", "withdrawn"))
    expect analyze(office.inspector, root_plot, "leafroll", outcome).status() == 201
    expect label_status(1) == status
  })
}

test "one certifier's many orders don't stop another from acting" {
  set_time_limit(120s)
  with_server(() => {
    office = open_office()
    dan = office.add_certifier("dan")
    Nursery { root_plot, batch, .. } = office.open_nursery("ann")
    expect issue(office.certifier, batch, 10).status() == 201
    for _ in 0..100 {
      expect order_retest(office.certifier, batch, root_plot).status() == 201
    }

    expect analyze(office.inspector, root_plot, "fanleaf", "negative").status() == 201
    expect label_status(1) == "valid"

    expect order_retest(dan, batch, root_plot, "leafroll").status() == 201
    expect label_status(1) == "suspended"
    expect downgrade(dan, batch, "unfit").status() == 201
    expect label_status(1) == "withdrawn"
  })
}

// ## Appeals

test "an order stands until another certifier overturns it" {
  with_server(() => {
    office = open_office()
    dan = office.add_certifier("dan")
    Nursery { grower: ann, root_plot, batch, .. } = office.open_nursery("ann")
    expect issue(office.certifier, batch, 10).status() == 201
    (given, held) = if each(true, false) {
      (downgrade(office.certifier, batch, "unfit"), "withdrawn")
    } else {
      (order_retest(office.certifier, batch, root_plot), "suspended")
    }

    expect given.int_at("orders.0.number") == 1
    expect refusal(rule(dan, batch, 1, "overturned")) == "409 no_appeal"
    expect appeal(dan, batch, 1).status() == 404
    for number in [Int.min_value(), 0, 2] { expect appeal(ann, batch, number).status() == 404 }
    expect appeal(ann, batch, 1).status() == 201
    expect label_status(1) == held
    expect dan.get("/appeals").text_at("items.0.id") == batch
    expect ann.get("/appeals").status() == 403
    expect refusal(rule(office.certifier, batch, 1, "upheld")) == "403 conflict_of_interest"

    (verdict, status) = each(("upheld", held), ("overturned", "valid"))
    expect rule(dan, batch, 1, verdict).text_at("orders.0.appeal.ruling.verdict") == verdict
    expect label_status(1) == status
    expect dan.get("/appeals").int_at("items.size") == 0
    expect refusal(rule(dan, batch, 1, "overturned")) == "409 no_appeal"
    expect refusal(appeal(ann, batch, 1)) == "409 already_appealed"
  })
}

test "a won appeal lifts only its own order, and never raises a batch above its ingredients" {
  with_server(() => {
    office = open_office()
    dan = office.add_certifier("dan")
    Nursery { grower: ann, root_plot, batch, .. } = office.open_nursery("ann")
    for (number, grade) in [(1, "certified"), (2, "unfit")] {
      expect downgrade(office.certifier, batch, grade).status() == 201
      expect appeal(ann, batch, number).status() == 201
    }

    expect rule(dan, batch, 2, "overturned").text_at("grade") == "certified"
    expect visit(office.inspector, root_plot, "standard").status() == 201
    expect rule(dan, batch, 1, "overturned").text_at("grade") == "standard"
  })
}

test "the list of appeals has each batch once, starting with the one that has waited longest" {
  with_server(() => {
    office = open_office()
    dan = office.add_certifier("dan")
    Nursery { grower: ann, scions, roots, batch: a, .. } = office.open_nursery("ann")
    b = created(graft(ann, scions, roots, 50))
    for batch in [a, b, b] {
      expect downgrade(office.certifier, batch, "standard").status() == 201
    }

    for (batch, number) in [(b, 1), (a, 1), (b, 2)] {
      expect appeal(ann, batch, number).status() == 201
      wait(minute)
    }

    expect only_page(dan, "/appeals") == [b, a]
    expect rule(dan, b, 1, "upheld").status() == 201
    expect only_page(dan, "/appeals") == [a, b]
  })
}

test "an order can be appealed for 30 days" {
  with_server(() => {
    office = open_office()
    batch = office.open_nursery("ann").batch
    for grade in ["certified", "standard"] {
      expect downgrade(office.certifier, batch, grade).status() == 201
    }

    wait(day * 30 - minute)
    ann = log_in("ann")
    expect appeal(ann, batch, 1).status() == 201
    wait(minute)
    expect refusal(appeal(ann, batch, 2)) == "409 too_late"
  })
}

test "of two opposite rulings at once, the one that's accepted stands" {
  with_server(() => {
    office = open_office()
    judges = [office.add_certifier("dan"), office.add_certifier("eve")]
    Nursery { grower: ann, batch, .. } = office.open_nursery("ann")
    expect downgrade(office.certifier, batch, "unfit").status() == 201
    expect appeal(ann, batch, 1).status() == 201
    statuses = simulate(only: [], () => tasks.map_index(2, i => {
      rule(judges[i], batch, 1, if i == 0 { "upheld" } else { "overturned" }).status()
    }))

    expect statuses.sorted() == [201, 409]
    expect ann.get("/batches/{batch}").text_at("grade")
      == if statuses[0] == 201 { "unfit" } else { "base" }
  })
}
