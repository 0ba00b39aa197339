// Inspectors' visits and health tests, and what they do to grades and labels.
import server/scenarios { TestClient, power_loss, start }
import /src/main { with_server }
import ./helpers {
  Nursery, admit, analyze, appeal, ask_to_buy, cancel, confirm, correct, created, downgrade, graft,
  harvest, issue, label_status, log_in, open_office, order_retest, refusal, remove_plot, rule, sell,
  sign_up, surrender, survive, visit, wait_until,
}

with scenarios

test "an inspector records visits and tests on other people's plots" {
  with_server(() => {
    (office, ann) = (open_office(), sign_up("ann"))
    id = created(office.register("ann", "A1"))
    for other in [ann, office.certifier, office.registrar] {
      expect visit(other, id).status() == 403
    }

    expect visit(office.inspector, "missing").status() == 404
    expect visit(office.inspector, id, vines: -1).status() == 400
    own = created(office.register("ines", "I1"))
    expect refusal(visit(office.inspector, own)) == "403 conflict_of_interest"
    expect refusal(analyze(office.inspector, own, "fanleaf", "positive"))
      == "403 conflict_of_interest"

    expect visit(office.inspector, id, "certified", 8).int_at("season") == 2026
    expect analyze(office.inspector, id, "leafroll", "positive").status() == 201
    findings = ann.get("/plots/{id}/findings")
    expect findings.json_at("items.0.visit") == `{"grade":"certified","vines":8}`
    expect findings.json_at("items.1.health_test") == `{"disease":"leafroll","outcome":"positive"}`
    expect sign_up("bo").get("/plots/{id}/findings").status() == 404
    expect refusal(remove_plot(office.registrar, id)) == "409 inspected"
  })
}

test "a finding may have a remark, which isn't blank and has up to 500 bytes" {
  with_server(() => {
    office = open_office()
    Nursery { grower: ann, scion_plot: plot, .. } = office.open_nursery("ann")
    longest = "é".repeat(250)
    for (remark, status) in [(longest, 201), (longest + "x", 400), (" ", 400)] {
      expect visit(office.inspector, plot, remark: remark).status() == status
      expect analyze(office.inspector, plot, "fanleaf", "negative", remark).status() == status
    }

    findings = ann.get("/plots/{plot}/findings")
    expect findings.int_at("items.size") == 5
    for at in 0..3 { expect not findings.json_at("items.{at}").contains("remark") }
    for at in 3..5 { expect findings.text_at("items.{at}.remark") == longest }
  })
}

test "a lot's grade follows later findings on its plot" {
  with_server(() => {
    (office, ann) = (open_office(), sign_up("ann"))
    plot = office.sound_plot("ann", "A1")
    lot = "/lots/{created(harvest(ann, plot, 1000))}"
    expect ann.get(lot).text_at("grade") == "base"
    expect sign_up("bo").get(lot).status() == 404

    // A recount shows that the harvest can't have come from this plot.
    expect visit(office.inspector, plot, vines: 9).status() == 201
    expect ann.get(lot).text_at("grade") == "unfit"
    expect ann.get(lot).json_at("origins.0.limits")
      == `{"register":"base","visit":"base","quantity":"unfit","fanleaf":"initial","leafroll":"initial"}`
  })
}

test "a positive test withdraws the labels that were already issued" {
  with_server(() => {
    office = open_office()
    Nursery { root_plot, batch, .. } = office.open_nursery("ann")
    expect issue(office.certifier, batch, 10).status() == 201
    expect analyze(office.inspector, root_plot, "leafroll", "positive").status() == 201
    expect label_status(1) == "withdrawn"
    expect refusal(issue(office.certifier, batch, 1, each("base", "unfit"))) == "409 unfit"
  })
}

test "a plot with a long history still takes a positive test, and a second analysis" {
  set_time_limit(120s)
  with_server(() => {
    office = open_office()
    Nursery { root_plot, batch, .. } = office.open_nursery("ann")
    expect issue(office.certifier, batch, 10).status() == 201
    for _ in 3..1000 { expect visit(office.inspector, root_plot).status() == 201 }

    expect analyze(office.inspector, root_plot, "fanleaf", "positive").status() == 201
    expect label_status(1) == "withdrawn"
    expect order_retest(office.certifier, batch, root_plot).status() == 201
    expect analyze(office.inspector, root_plot, "fanleaf", "negative").status() == 201
    expect label_status(1) == "valid"
  })
}

// ## A second analysis after 31 March

// Ines records a test for fanleaf at that time.
fn fanleaf_at(moment: Str, plot: Str, outcome: Str) {
  wait_until(moment)
  expect analyze(log_in("ines"), plot, "fanleaf", outcome).status() == 201
}

test "a second analysis within 720 hours clears a positive test of the season before" {
  with_server(() => {
    plot = open_office().open_labeled_nursery("ann").scion_plot
    fanleaf_at("2027-03-30T12:00:00Z", plot, "positive")
    expect label_status(1) == "withdrawn"
    (moment, status) =
      each(("2027-04-29T11:59:00Z", "valid"), ("2027-04-29T12:01:00Z", "withdrawn"))
    fanleaf_at(moment, plot, "negative")
    expect label_status(1) == status
  })
}

test "a second analysis in April doesn't clear an older positive test along with a recent one" {
  with_server(() => {
    plot = open_office().open_labeled_nursery("ann").scion_plot
    fanleaf_at("2027-03-02T12:00:00Z", plot, "positive")
    fanleaf_at("2027-03-30T12:00:00Z", plot, "positive")
    fanleaf_at("2027-04-03T12:00:00Z", plot, "negative")
    expect label_status(1) == "withdrawn"
  })
}

// ## Correcting a visit during April

test "a visit in April can replace the ended season's, and leaves the new season alone" {
  with_server(() => {
    Nursery { scion_plot: plot, scions, .. } = open_office().open_labeled_nursery("ann")
    wait_until("2027-03-31T12:00:00Z")
    expect visit(log_in("ines"), plot, vines: 0).status() == 201
    expect label_status(1) == "withdrawn"

    wait_until("2027-04-02T12:00:00Z")
    (ines, ann) = (log_in("ines"), log_in("ann"))
    corrected = visit(ines, plot, corrects: true)
    expect corrected.status() == 201 and corrected.int_at("season") == 2026
    expect corrected.text_at("at").starts_with("2027-04-02T")
    expect label_status(1) == "valid"
    findings = ann.get("/plots/{plot}/findings")
    expect findings.int_at("items.3.visit.vines") == 0
    expect findings.json_at("items.4") == corrected.body
    expect refusal(harvest(ann, plot, 1)) == "409 not_inspected"
    expect refusal(correct(ann, scions, 101)) == "409 season_over"

    expect visit(ines, plot).status() == 201
    lot = created(harvest(ann, plot, 1000))
    expect visit(ines, plot, "standard", vines: 5, corrects: true).status() == 201
    for _ in 0..2 {
      expect label_status(1) == "withdrawn"
      expect ann.get("/lots/{scions}").text_at("grade") == "standard"
      expect ann.get("/lots/{lot}").text_at("grade") == "base"
      power_loss()
      start([])
    }
  })
}

test "a visit is corrected only during April" {
  with_server(() => {
    plot = open_office().open_nursery("ann").scion_plot
    wait_until("2027-03-31T23:59:00Z")
    expect refusal(visit(log_in("ines"), plot, corrects: true)) == "409 nothing_to_correct"
    for moment in ["2027-04-01T00:00:00Z", "2027-04-30T23:59:00Z"] {
      wait_until(moment)
      expect visit(log_in("ines"), plot, corrects: true).int_at("season") == 2026
    }

    // The corrections weren't visits of 2027, so a year later there's none to correct.
    for moment in ["2027-05-01T00:00:00Z", "2028-04-02T00:00:00Z"] {
      wait_until(moment)
      expect refusal(visit(log_in("ines"), plot, corrects: true)) == "409 nothing_to_correct"
    }
  })
}

test "a corrected visit needs one to replace, and an inspector with no stake in the plot" {
  with_server(() => {
    office = open_office()
    Nursery { scion_plot: plot, batch, .. } = office.open_nursery("ann")
    expect issue(office.add_certifier("ivo", also_inspects: true), batch, 40).status() == 201
    unvisited = created(office.register("ann", "A3"))
    expect analyze(office.inspector, unvisited, "fanleaf", "negative").status() == 201
    for moment in ["2027-03-31T12:00:00Z", "2027-04-02T12:00:00Z"] {
      wait_until(moment)
      expect refusal(visit(log_in("ines"), unvisited, corrects: true)) == "409 nothing_to_correct"
      expect visit(log_in("ines"), "missing", corrects: true).status() == 404
      expect refusal(visit(log_in("ivo"), plot, corrects: true)) == "403 conflict_of_interest"
      expect refusal(visit(log_in("ann"), plot, corrects: true)) == "403 forbidden"
    }

    ines = log_in("ines")
    expect visit(ines, unvisited, corrects: false).int_at("season") == 2027
    expect refusal(visit(ines, unvisited, corrects: true)) == "409 nothing_to_correct"
  })
}

// ## An inspector's stake

fn expect_stake(inspector: TestClient, plot: Str) {
  expect refusal(analyze(inspector, plot, "fanleaf", "negative")) == "403 conflict_of_interest"
  expect refusal(visit(inspector, plot)) == "403 conflict_of_interest"
}

test "an inspector who grafted a plot's cuttings can condemn it, but can't clear it" {
  with_server(() => {
    office = open_office()
    ivo = office.add_certifier("ivo", also_inspects: true)
    expect admit(office.registrar, "ivo", true).status() == 200
    Nursery { grower: ann, scion_plot, scions, roots, .. } = office.open_nursery("ann")
    batch = created(graft(ivo, sell(ann, ivo, scions, 50), sell(ann, ivo, roots, 50), 50))
    expect survive(ivo, batch, 40).status() == 200
    expect issue(office.certifier, batch, 40).status() == 201
    expect order_retest(office.certifier, batch, scion_plot).status() == 201

    expect_stake(ivo, scion_plot)
    expect label_status(1) == "suspended"
    expect analyze(ivo, scion_plot, "fanleaf", "positive").status() == 201
    expect_stake(ivo, scion_plot)
    expect label_status(1) == "withdrawn"
    expect analyze(office.inspector, scion_plot, "fanleaf", "negative").status() == 201
    expect label_status(1) == "valid"
  })
}

test "an inspector who labeled a batch can't clear its plots, even once the labels are back" {
  with_server(() => {
    office = open_office()
    ivo = office.add_certifier("ivo", also_inspects: true)
    Nursery { grower: ann, scion_plot, root_plot, batch, .. } = office.open_nursery("ann")
    expect issue(ivo, batch, 40).status() == 201
    expect analyze(office.inspector, scion_plot, "fanleaf", "positive").status() == 201

    expect_stake(ivo, scion_plot)
    expect label_status(1) == "withdrawn"
    expect visit(ivo, office.sound_plot("ann", "ANN3")).status() == 201
    expect surrender(ann, 1).status() == 200
    expect_stake(ivo, root_plot)
  })
}

test "an order or a ruling is a lasting stake in each of the batch's plots" {
  with_server(() => {
    office = open_office()
    (ivo, jo) = (
      office.add_certifier("ivo", also_inspects: true),
      office.add_certifier("jo", also_inspects: true),
    )
    Nursery { grower: ann, scion_plot, root_plot, batch, .. } = office.open_nursery("ann")
    given = if each(true, false) {
      downgrade(ivo, batch, "standard")
    } else {
      order_retest(ivo, batch, root_plot)
    }

    expect given.status() == 201
    expect appeal(ann, batch, 1).status() == 201
    expect rule(jo, batch, 1, each("upheld", "overturned")).status() == 201
    unrelated = office.sound_plot("ann", "ANN3")
    for official in [ivo, jo] {
      for plot in [scion_plot, root_plot] { expect_stake(official, plot) }
      expect visit(official, unrelated).status() == 201
    }
  })
}

test "a purchase is a stake once it's confirmed, and earlier findings still count" {
  with_server(() => {
    office = open_office()
    ivo = office.add_certifier("ivo", also_inspects: true)
    expect admit(office.registrar, "ivo", true).status() == 200
    Nursery { grower: ann, scion_plot, scions, .. } = office.open_nursery("ann")
    purchases = List.filled_by(2, _ => created(ask_to_buy(ivo, scions, 10)))
    expect cancel(ann, purchases[0]).status() == 200
    expect visit(ivo, scion_plot, "certified").status() == 201

    bought = confirm(ann, purchases[1]).text_at("new_lot")
    expect_stake(ivo, scion_plot)
    expect ivo.get("/lots/{bought}").text_at("grade") == "certified"
  })
}
