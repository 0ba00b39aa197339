// The dates on records, the seasons that cuttings belong to, and their expiry.
import server/scenarios { day, minute, wait }
import /src/main { with_server }
import ./helpers {
  Nursery, TwoHarvests, analyze, appeal, ask_to_buy, bundle, cancel, confirm, created, deliver,
  downgrade, graft, harvest, harvest_twice, issue, label_status, log_in, next_day, open_office,
  refusal, return_to_office, rule, sell, sign_up, survive, take_back, visit, wait_until,
}

with scenarios

test "each record shows the day on which it was made" {
  with_server(() => {
    office = open_office()
    bo = office.add_buyer("bo")
    dan = office.add_certifier("dan")
    Nursery { grower: ann, scion_plot, scions, roots, .. } = office.open_nursery("ann")
    _ = next_day("at", () => visit(office.inspector, scion_plot))
    _ = next_day("at", () => analyze(office.inspector, scion_plot, "fanleaf", "negative"))
    lot = created(next_day("at", () => harvest(ann, scion_plot, 10)))
    purchase = created(next_day("at", () => ask_to_buy(bo, lot, 1)))
    _ = next_day("at", () => { bo.get("/lots/{confirm(ann, purchase).text_at("new_lot")}") })

    mixed = created(next_day("at", () => bundle(ann, [(scions, 1), (lot, 1)])))
    batch = created(next_day("at", () => graft(ann, mixed, roots, 2)))
    expect survive(ann, batch, 2).status() == 200
    _ = next_day("at", () => issue(office.certifier, batch, 2))
    sent = created(next_day("at", () => deliver(ann, 1, 2)))
    _ = next_day("returned_at", () => take_back(ann, sent))
    _ = next_day("orders.0.at", () => downgrade(office.certifier, batch, "standard"))
    _ = next_day("orders.0.appeal.at", () => appeal(ann, batch, 1))
    _ = next_day("orders.0.appeal.ruling.at", () => rule(dan, batch, 1, "upheld"))
  })
}

test "a batch that's cut in winter, grafted in spring and labeled in autumn keeps its season" {
  with_server(() => {
    winter = open_office()
    scion_plot = winter.sound_plot(sign_up("ann").name, "A1", "scion", "initial")
    root_plot = winter.sound_plot("ann", "A2", "rootstock", "initial", "SO4")
    scions = created(harvest(log_in("ann"), scion_plot, 1000))
    roots = created(harvest(log_in("ann"), root_plot, 600))

    wait(day * 60)
    grafted = graft(log_in("ann"), scions, roots, 600)
    expect grafted.text_at("at").starts_with("2027-04-30") and grafted.text_at("grade") == "initial"
    batch = created(grafted)

    // What the summer's visit finds is about next winter's cuttings, and so is their quantity.
    wait(day * 150)
    (autumn, ann) = (return_to_office(), log_in("ann"))
    expect visit(autumn.inspector, scion_plot, "standard", vines: 1).int_at("season") == 2027
    expect harvest(ann, scion_plot, 100).json_at("origins.0.limits")
      == `{"register":"initial","visit":"standard","quantity":"initial","fanleaf":"base","leafroll":"base"}`

    counted = survive(ann, batch, 400)
    for shown in [counted, ann.get("/lots/{scions}")] {
      expect shown.text_at("grade") == "initial"
      expect shown.int_at("origins.0.season") == 2026
      expect shown.text_at("origins.0.grade") == "initial"
      expect shown.json_at("origins.0.limits")
        == `{"register":"initial","visit":"initial","quantity":"initial","fanleaf":"initial","leafroll":"initial"}`
    }

    expect issue(autumn.certifier, batch, 400, "initial").text_at("at").starts_with("2027-09-27")
    expect label_status(400) == "valid"

    // A virus reaches back to earlier cuttings, and a later season's test doesn't clear them.
    expect analyze(autumn.inspector, root_plot, "fanleaf", "positive").status() == 201
    wait(day * 200)
    expect analyze(log_in("ines"), root_plot, "fanleaf", "negative").int_at("season") == 2028
    expect label_status(400) == "withdrawn"
  })
}

// ## Expiry

test "a lot shows how long its oldest cuttings keep" {
  with_server(() => {
    TwoHarvests { nursery, new_scions, .. } = harvest_twice()
    (ann, parts) = (log_in("ann"), [(nursery.scions, 1), (new_scions, 9)])
    for listed in [parts.sorted(), parts.sorted().reversed()] {
      expect bundle(ann, listed).text_at("use_by") == "2027-09-30"
    }

    lots = ann.get("/lots")
    for at, year in [2027, 2027, 2028, 2028, 2027, 2027] {
      expect lots.text_at("items.{at}.use_by") == "{year}-09-30"
      expect ann.get("/lots/{lots.text_at("items.{at}.id")}").text_at("use_by") == "{year}-09-30"
    }
  })
}

test "cuttings can be grafted, bundled and sold through 30 September, and no later" {
  with_server(() => {
    TwoHarvests { nursery, new_scions, new_roots } = harvest_twice()
    wait_until("2027-09-30T23:59:00Z")
    (office, ann) = (return_to_office(), log_in("ann"))
    bo = office.add_buyer("bo")
    mixed = created(bundle(ann, [(new_scions, 10), (nursery.scions, 10)]))
    resold = sell(bo, ann, sell(ann, bo, mixed, 5), 5)
    purchase = created(ask_to_buy(bo, nursery.scions, 5))
    batch = created(graft(ann, mixed, new_roots, 5))

    wait(minute)
    for reply in [
      graft(ann, mixed, new_roots, 5),
      graft(ann, resold, new_roots, 5),
      graft(ann, new_scions, nursery.roots, 5),
      bundle(ann, [(new_scions, 5), (nursery.scions, 5)]),
      confirm(ann, purchase),
    ] {
      expect refusal(reply) == "409 expired"
    }

    expect ann.get("/lots/{new_scions}").int_at("left") == 90
    expect graft(ann, new_scions, new_roots, 5).status() == 201
    expect survive(ann, batch, 5).status() == 200
    expect issue(office.certifier, batch, 5).text_at("status") == "valid"
  })
}

test "an expired lot keeps its grade, can be asked for, and is as hidden as any other" {
  with_server(() => {
    Nursery { scions, roots, .. } = open_office().open_nursery("ann")
    wait_until("2030-03-01T00:00:00Z")
    (office, ann) = (return_to_office(), log_in("ann"))
    Nursery { grower: bo, scions: bos_scions, roots: bos_roots, .. } = office.open_nursery("bo")
    expect refusal(graft(ann, scions, roots, 1)) == "409 expired"
    expect ann.get("/lots/{scions}").text_at("grade") == "base"
    for grower in [ann, bo] {
      expect graft(grower, scions, bos_roots, 1).status() == 404
      expect bundle(grower, [(scions, 1), (bos_scions, 1)]).status() == 404
    }

    purchase = created(ask_to_buy(bo, scions, 1))
    expect confirm(bo, purchase).status() == 403
    expect confirm(office.certifier, purchase).status() == 404
    expect cancel(bo, purchase).status() == 200
  })
}

test "a wrong kind, a mixture or a settled purchase is refused before an expired lot" {
  with_server(() => {
    office = open_office()
    bo = office.add_buyer("bo")
    Nursery { scion_plot, scions, roots, .. } = office.open_nursery("ann")
    purchase = created(ask_to_buy(bo, scions, 5))
    expect cancel(bo, purchase).status() == 200
    wait_until("2027-04-01T00:00:00Z")
    expect visit(log_in("ines"), scion_plot).status() == 201
    new_scions = created(harvest(log_in("ann"), scion_plot, 100))

    wait_until("2027-10-01T00:00:00Z")
    ann = log_in("ann")
    expect refusal(graft(ann, roots, scions, 1)) == "409 wrong_kind"
    expect refusal(bundle(ann, [(roots, 1), (scions, 1)])) == "409 mixed_material"
    expect refusal(confirm(ann, purchase)) == "409 settled"

    // Otherwise the first lot that's short or expired gives the refusal.
    expect refusal(bundle(ann, [(new_scions, 101), (scions, 1)])) == "409 not_enough_cuttings"
    expect refusal(bundle(ann, [(scions, 1), (new_scions, 101)])) == "409 expired"
  })
}
