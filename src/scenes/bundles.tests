// Mixing lots into bundles.
import json
import server/scenarios { day, wait }
import /src/main { with_server }
import ./helpers {
  Nursery, ask_to_buy, bundle, confirm, created, harvest, log_in, open_office, part, refusal, sell,
  sign_up, visit,
}

with scenarios

test "one standard cutting makes a bundle standard, however it's resold and mixed again" {
  with_server(() => {
    (office, ann) = (open_office(), sign_up("ann"))
    bo = office.add_buyer("bo")
    fine = created(harvest(ann, office.sound_plot("ann", "A1"), 1000))
    plain = created(
      harvest(ann, office.sound_plot("ann", "A2", grade: "standard", variety: "MERLOT"), 10)
    )
    mixed = bundle(ann, [(fine, 900), (plain, 1)])
    expect mixed.text_at("grade") == "standard" and mixed.int_at("count") == 901
    expect ann.get("/lots/{fine}").int_at("left") == 100

    bought = [(sell(ann, bo, fine, 100), 100), (sell(ann, bo, created(mixed), 5), 5)]
    again = bundle(bo, bought)
    expect again.text_at("grade") == "standard" and again.int_at("origins.size") == 2
  })
}

test "a bundle of one plot's harvests in two seasons has the grade of the worse one" {
  with_server(() => {
    (earlier, later) = each(("base", "certified"), ("certified", "base"))
    plot = open_office().sound_plot(sign_up("ann").name, "A1")
    expect visit(log_in("ines"), plot, earlier).status() == 201
    first = created(harvest(log_in("ann"), plot, 1000))

    wait(day * 200)
    expect visit(log_in("ines"), plot, later).status() == 201
    ann = log_in("ann")
    mixed = bundle(ann, [(first, 1), (created(harvest(ann, plot, 1000)), 1)])
    expect mixed.text_at("grade") == "certified"
    expect (mixed.int_at("origins.0.season"), mixed.text_at("origins.0.grade")) == (2026, earlier)
    expect (mixed.int_at("origins.1.season"), mixed.text_at("origins.1.grade")) == (2027, later)
  })
}

test "a lot shows its source, and its parts in the order that they were given" {
  with_server(() => {
    office = open_office()
    bo = office.add_buyer("bo")
    Nursery { grower: ann, scion_plot, scions, .. } = office.open_nursery("ann")
    harvested = ann.get("/lots/{scions}")
    expect harvested.text_at("source") == "harvest" and harvested.json_at("parts") == "[]"

    more = created(harvest(ann, scion_plot, 10))
    mixed = bundle(ann, [(more, 7), (scions, 5)])
    expect mixed.text_at("source") == "bundle"
    expect mixed.json_at("parts") == "[{part(more, 7)},{part(scions, 5)}]"

    pending = ask_to_buy(bo, created(mixed), 4)
    expect pending.body
      == json.object()
        .put("id", created(pending))
        .put("buyer", pending.text_at("buyer"))
        .put("seller", mixed.text_at("owner"))
        .put("lot", created(mixed))
        .put("count", 4)
        .put("at", pending.text_at("at"))
        .put("status", "pending")
        .finish()

    bought = bo.get("/lots/{confirm(ann, created(pending)).text_at("new_lot")}")
    expect bought.text_at("source") == "purchase"
    expect bought.json_at("parts") == "[{part(created(mixed), 4)}]"
  })
}

test "a bundle that's refused takes nothing" {
  with_server(() => {
    (office, ann, bo) = (open_office(), sign_up("ann"), sign_up("bo"))
    lot = created(harvest(ann, office.sound_plot("ann", "A1"), 10))
    same = created(harvest(ann, office.sound_plot("ann", "A2"), 10))
    syrah = created(harvest(ann, office.sound_plot("ann", "A3", variety: "Syrah"), 10))
    roots = created(harvest(ann, office.sound_plot("ann", "A4", "rootstock"), 10))
    theirs = created(harvest(bo, office.sound_plot("bo", "B1"), 10))

    expect bundle(ann, [(lot, 5)]).status() == 400
    expect bundle(ann, [(lot, 5), (lot, 5)]).status() == 400
    expect bundle(ann, [(lot, 5), (theirs, 5)]).status() == 404
    expect refusal(bundle(ann, [(lot, 5), (same, 11)])) == "409 not_enough_cuttings"
    expect refusal(bundle(ann, [(lot, 5), (syrah, 5)])) == "409 mixed_material"
    expect refusal(bundle(ann, [(lot, 5), (roots, 5)])) == "409 mixed_material"
    expect ann.get("/lots/{lot}").int_at("left") == 10
  })
}
