// Declaring a harvest, and correcting its count.
import tasks
import server/scenarios { day, power_loss, start, wait }
import /src/main { with_server }
import ./helpers {
  Shed, ask_to_buy, bundle, confirm, correct, created, figures, graft, harvest, is_uncorrected,
  issue, label_status, log_in, next_day, open_office, open_shed, refusal, sell, sign_up, survive,
  visit, wait_until,
}

with scenarios

test "a season's harvests can't exceed what the inspected vines could bear" {
  with_server(() => {
    (office, ann) = (open_office(), sign_up("ann"))
    plot = created(office.register("ann", "A1", "rootstock"))
    expect refusal(harvest(ann, plot, 1)) == "409 not_inspected"

    expect visit(office.inspector, plot, vines: 5).status() == 201
    expect harvest(office.inspector, plot, 1).status() == 404
    expect harvest(ann, plot, 0).status() == 400
    expect harvest(ann, plot, 200).int_at("left") == 200
    expect refusal(harvest(ann, plot, 101)) == "409 implausible_yield"
    expect harvest(ann, plot, 100).status() == 201
    expect ann.get("/lots").int_at("items.size") == 2

    // A new season begins on 1 April, and needs a visit of its own.
    wait(day * 31)
    expect refusal(harvest(log_in("ann"), plot, 1)) == "409 not_inspected"
    expect visit(log_in("ines"), plot, vines: 5).status() == 201
    expect harvest(log_in("ann"), plot, 300).int_at("origins.0.season") == 2027
  })
}

test "of two harvests that each fit the yield, only one is accepted" {
  with_server(() => {
    (office, ann) = (open_office(), sign_up("ann"))
    plot = office.sound_plot("ann", "A1")
    statuses = simulate(only: [], () => tasks.map_index(2, _ => harvest(ann, plot, 600).status()))
    expect statuses.sorted() == [201, 409]
    expect ann.get("/lots").int_at("items.size") == 1
  })
}

// ## Correcting a harvest

test "a harvest that's corrected down gives the season its room back" {
  with_server(() => {
    Shed { ann, plot, lot, .. } = open_shed(900)
    first = ann.get("/lots/{lot}")
    corrected = next_day("corrected_at", () => correct(ann, lot, 90))
    expect figures(corrected) == (90, 90, 900)
    expect corrected.body == ann.get("/lots/{lot}").body
    for field in ["id", "at", "use_by", "origins"] {
      expect corrected.json_at(field) == first.json_at(field)
    }

    expect refusal(harvest(ann, plot, 911)) == "409 implausible_yield"
    second = harvest(ann, plot, 910)
    expect second.status() == 201 and is_uncorrected(second)
  })
}

test "a harvest keeps its first count through later corrections, and lists show it" {
  with_server(() => {
    Shed { office, ann, lot, roots, .. } = open_shed(400)
    batch = created(graft(ann, lot, roots, 50))
    raised = correct(ann, lot, 450)
    expect figures(raised) == (450, 400, 400)
    wait(1h)
    lowered = correct(ann, lot, 420)
    expect figures(lowered) == (420, 370, 400)
    expect lowered.text_at("corrected_at") > raised.text_at("corrected_at")
    expect ann.get("/batches/{batch}").int_at("grafts") == 50

    power_loss()
    start([])
    for listed in [ann.get("/lots"), office.inspector.get("/lots?all=true")] {
      for field in ["id", "count", "left", "declared", "corrected_at"] {
        expect listed.json_at("items.1.{field}") == lowered.json_at(field)
      }

      for field in ["declared", "corrected_at"] {
        expect not listed.json_at("items.0").contains(field)
      }
    }
  })
}

test "a correction brings back the labels that a recount of the vines withdrew" {
  with_server(() => {
    Shed { office, ann, plot, lot, roots } = open_shed(1000)
    batch = created(graft(ann, lot, roots, 50))
    expect survive(ann, batch, 40).status() == 200
    expect issue(office.certifier, batch, 40).status() == 201
    expect visit(office.inspector, plot, vines: 9).status() == 201
    expect label_status(1) == "withdrawn"

    corrected = correct(ann, lot, 900)
    expect figures(corrected) == (900, 850, 1000) and corrected.text_at("grade") == "base"
    expect label_status(1) == "valid"
  })
}

test "a correction leaves what was sold, and a pending purchase stays pending" {
  with_server(() => {
    Shed { office, ann, lot, .. } = open_shed(500)
    bo = office.add_buyer("bo")
    bought = "/lots/{sell(ann, bo, lot, 100)}"
    purchase = created(ask_to_buy(bo, lot, 300))
    expect figures(correct(ann, lot, 350)) == (350, 250, 500)
    expect bo.get(bought).int_at("count") == 100 and is_uncorrected(bo.get(bought))
    expect bo.get("/purchases/{purchase}").text_at("status") == "pending"
    expect refusal(confirm(ann, purchase)) == "409 not_enough_cuttings"
  })
}

test "only a harvest is corrected, by its owner, and what's taken from it shows no correction" {
  with_server(() => {
    Shed { office, ann, plot, lot, .. } = open_shed(500)
    (bo, missing) = (office.add_buyer("bo"), correct(ann, "missing", 450))
    expect missing.status() == 404
    for other in [bo, office.inspector, office.certifier, office.registrar] {
      for count in [450, 500] { expect correct(other, lot, count).body == missing.body }
    }

    for sender in [ann, bo] {
      for count in ["0", "-5", "1.5", "100000001", "null"] {
        expect sender.put("/lots/{lot}/count", "\{\"count\":{count}}").status() == 400
      }
    }

    more = created(harvest(ann, plot, 100))
    expect figures(correct(ann, lot, 450)) == (450, 450, 500)
    (mixed, bought) = (created(bundle(ann, [(lot, 10), (more, 10)])), sell(ann, bo, lot, 10))
    for (owner, other, id, count) in [(ann, bo, mixed, 20), (bo, ann, bought, 10)] {
      expect is_uncorrected(owner.get("/lots/{id}"))
      for sent in [count - 1, count] {
        expect refusal(correct(owner, id, sent)) == "409 not_a_harvest"
        expect correct(other, id, sent).body == missing.body
      }
    }
  })
}

test "the count that a harvest already has changes nothing" {
  with_server(() => {
    Shed { ann, lot, .. } = open_shed(300)
    expect is_uncorrected(correct(ann, lot, 300))
    expect figures(correct(ann, lot, 280)) == (280, 280, 300)
    restored = correct(ann, lot, 300)
    expect figures(restored) == (300, 300, 300)
    wait(1h)
    expect correct(ann, lot, 300).text_at("corrected_at") == restored.text_at("corrected_at")
  })
}

test "a correction stays between the cuttings that were used and the plot's yield" {
  with_server(() => {
    Shed { office, ann, plot, lot, roots } = open_shed(500)
    _ = created(bundle(ann, [(lot, 10), (created(harvest(ann, plot, 300)), 10)]))
    _ = created(graft(ann, lot, roots, 50))
    _ = sell(ann, office.add_buyer("bo"), lot, 40)
    expect refusal(correct(ann, lot, 99)) == "409 fewer_than_used"
    expect refusal(correct(ann, lot, 701)) == "409 implausible_yield"
    expect is_uncorrected(ann.get("/lots/{lot}"))

    expect figures(correct(ann, lot, 100)) == (100, 0, 500)
    expect figures(correct(ann, lot, 700)) == (700, 600, 500)
    expect refusal(harvest(ann, plot, 1)) == "409 implausible_yield"
  })
}

test "a total that's over the yield comes down by steps, and is unfit until it fits" {
  with_server(() => {
    Shed { office, ann, plot, lot, .. } = open_shed(500)
    other = created(harvest(ann, plot, 500))
    expect visit(office.inspector, plot, vines: 4).status() == 201
    expect is_uncorrected(correct(ann, lot, 500))
    expect correct(ann, lot, 200).text_at("grade") == "unfit"
    expect refusal(correct(ann, lot, 201)) == "409 implausible_yield"
    expect correct(ann, other, 201).text_at("grade") == "unfit"
    expect correct(ann, other, 200).text_at("grade") == "base"
  })
}

test "a harvest is raised only in its own season, and lowered even once it has expired" {
  with_server(() => {
    Shed { office, plot, lot, roots, .. } = open_shed(900)
    expect visit(office.inspector, plot, vines: 9).status() == 201
    expect figures(correct(log_in("ann"), lot, 800)) == (800, 800, 900)
    wait_until("2027-03-31T23:59:00Z")
    expect figures(correct(log_in("ann"), lot, 850)) == (850, 850, 900)
    expect visit(log_in("ines"), plot, vines: 8).status() == 201

    is_expired = each(false, true)
    wait_until(if is_expired { "2027-10-01T00:00:00Z" } else { "2027-04-01T00:00:00Z" })
    ann = log_in("ann")
    expect visit(log_in("ines"), plot).status() == 201
    expect correct(ann, lot, 850).text_at("grade") == "unfit"
    lowered = correct(ann, lot, 700)
    expect figures(lowered) == (700, 700, 900) and lowered.text_at("grade") == "base"
    expect lowered.text_at("use_by") == "2027-09-30"
    for count in [701, 1001] {
      expect refusal(correct(ann, lot, count)) == "409 season_over"
    }

    if is_expired { expect refusal(graft(ann, lot, roots, 1)) == "409 expired" }

    // The new season's total is its own.
    expect refusal(harvest(ann, plot, 1001)) == "409 implausible_yield"
    expect harvest(ann, plot, 1000).status() == 201
  })
}

test "a correction that races with a harvest or a graft never overdraws the plot or the lot" {
  with_server(() => {
    Shed { ann, plot, lot, roots, .. } = open_shed(500)
    is_raise = each(true, false)
    statuses = simulate(only: [], () => tasks.map_index(2, i => match (i, is_raise) {
      (0, true) => correct(ann, lot, 600).status()
      (0, false) => correct(ann, lot, 40).status()
      (_, true) => harvest(ann, plot, 500).status()
      (_, false) => graft(ann, lot, roots, 50).status()
    }))

    expect statuses == [200, 409] or statuses == [409, 201]
    expect ann.get("/lots/{lot}").int_at("left") == match (statuses[0], is_raise) {
      (200, true) => 600
      (200, false) => 40
      (_, true) => 500
      (_, false) => 450
    }
  })
}

test "of two corrections at once, one stands, and the first count is kept" {
  with_server(() => {
    Shed { ann, plot, lot, .. } = open_shed(500)
    counts = [400, 600]
    replies = simulate(only: [], () => tasks.map_index(2, i => correct(ann, lot, counts[i])))
    for i, count in counts { expect figures(replies[i]) == (count, count, 500) }

    shown = ann.get("/lots/{lot}")
    expect replies.any(reply => reply.body == shown.body)
    room = 1000 - shown.int_at("count")
    expect refusal(harvest(ann, plot, room + 1)) == "409 implausible_yield"
    expect harvest(ann, plot, room).status() == 201
  })
}
