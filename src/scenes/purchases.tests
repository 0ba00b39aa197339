// Buying and selling cuttings, and who is admitted to buy.
import tasks
import server/scenarios { anonymous }
import /src/main { with_server }
import ./helpers {
  Nursery, admit, ask_to_buy, cancel, confirm, created, graft, harvest, log_in, open_office,
  refusal, remove_plot, sell, sign_up,
}

with scenarios

test "cuttings move, with their origins, once the seller confirms" {
  with_server(() => {
    (office, ann) = (open_office(), sign_up("ann"))
    bo = office.add_buyer("bo")
    lot = created(harvest(ann, office.sound_plot("ann", "A1"), 100))
    expect refusal(ask_to_buy(ann, lot, 60)) == "409 own_lot"
    purchase = created(ask_to_buy(bo, lot, 60))
    expect ann.get("/purchases").text_at("items.0.status") == "pending"
    expect ann.get("/lots/{lot}").int_at("left") == 100
    expect confirm(bo, purchase).status() == 403
    expect confirm(office.certifier, purchase).status() == 404
    expect sign_up("cy").get("/purchases/{purchase}").status() == 404

    bought = bo.get("/lots/{confirm(ann, purchase).text_at("new_lot")}")
    expect bought.int_at("left") == 60 and bought.text_at("origins.0.reference") == "A1"
    expect ann.get("/lots/{lot}").int_at("left") == 40
    expect bo.get("/lots/{lot}").status() == 404
    expect refusal(confirm(ann, purchase)) == "409 settled"
    expect refusal(cancel(bo, purchase)) == "409 settled"
  })
}

test "a seller can find out who the buyer is" {
  with_server(() => {
    office = open_office()
    Nursery { grower: ann, scions, .. } = office.open_nursery("ann")
    _ = created(ask_to_buy(office.add_buyer("bo"), scions, 1))
    buyer = "/members/{ann.get("/purchases").text_at("items.0.buyer")}"
    expect ann.get(buyer).text_at("name") == "bo"
    expect anonymous().get(buyer).status() == 401
    expect ann.get("/members/bo").status() == 404
  })
}

test "a seller can't confirm more than is left, and either side may cancel" {
  with_server(() => {
    (office, ann) = (open_office(), sign_up("ann"))
    bo = office.add_buyer("bo")
    lot = created(harvest(ann, office.sound_plot("ann", "A1"), 100))
    for party in [ann, bo] {
      purchase = created(ask_to_buy(bo, lot, 101))
      expect refusal(confirm(ann, purchase)) == "409 not_enough_cuttings"
      expect cancel(party, purchase).text_at("status") == "canceled"
    }

    expect bo.get("/lots").int_at("items.size") == 0
  })
}

test "of a graft and a sale that want the same cuttings, only one gets them" {
  with_server(() => {
    office = open_office()
    bo = office.add_buyer("bo")
    Nursery { grower: ann, scions, roots, .. } = office.open_nursery("ann")
    purchase = created(ask_to_buy(bo, scions, 30))
    statuses = simulate(only: [], () => tasks.map_index(2, i => {
      if i == 0 { graft(ann, scions, roots, 30).status() } else { confirm(ann, purchase).status() }
    }))

    expect statuses == [201, 409] or statuses == [409, 200]
    expect ann.get("/lots/{scions}").int_at("left") == 20
  })
}

// ## Admitting buyers

test "only a registrar admits or bars buyers" {
  with_server(() => {
    (registrar, ann, admitted) = (log_in("registrar"), sign_up("ann"), each(true, false))
    expect admit(anonymous(), "ann", admitted).status() == 401
    for name in ["ann", "nobody"] { expect admit(ann, name, admitted).status() == 403 }
    expect admit(registrar, "nobody", admitted).status() == 404
    expect registrar.put("/buyers/ann", `{}`).status() == 400
    expect admit(registrar, "ann", admitted).body == "\{\"admitted\":{admitted}}"
  })
}

test "a member declares purchases only while they're admitted" {
  with_server(() => {
    (office, bo) = (open_office(), sign_up("bo"))
    Nursery { grower: ann, scions, .. } = office.open_nursery("ann")
    for lot in [scions, "missing"] { expect refusal(ask_to_buy(bo, lot, 1)) == "403 not_admitted" }

    expect admit(office.certifier, "bo", true).status() == 403
    expect admit(office.registrar, "bo", true).status() == 200
    expect ask_to_buy(bo, "missing", 1).status() == 404
    purchases = List.filled_by(2, _ => created(ask_to_buy(bo, scions, 5)))

    // Someone who's barred can still settle their purchases, and sell.
    expect admit(office.registrar, "bo", false).status() == 200
    bought = confirm(ann, purchases[0]).text_at("new_lot")
    expect cancel(bo, purchases[1]).status() == 200
    _ = sell(bo, ann, bought, 1)
    expect bo.get("/lots/{bought}").int_at("left") == 4
    for lot in [scions, bought, "missing"] {
      expect refusal(ask_to_buy(bo, lot, 1)) == "403 not_admitted"
    }
  })
}

test "until a registrar says otherwise, a member is admitted while they own a plot or a lot" {
  with_server(() => {
    (office, cy) = (open_office(), sign_up("cy"))
    scions = office.open_nursery("ann").scions
    plot = created(office.register("cy", "C1"))
    purchase = created(ask_to_buy(cy, scions, 1))
    expect remove_plot(office.registrar, plot).status() == 204
    expect refusal(ask_to_buy(cy, scions, 1)) == "403 not_admitted"

    // A lot does as well, even one that's used up.
    ann = log_in("ann")
    _ = sell(cy, ann, confirm(ann, purchase).text_at("new_lot"), 1)
    expect ask_to_buy(cy, scions, 1).status() == 201

    expect admit(office.registrar, "cy", false).status() == 200
    _ = created(office.register("cy", "C1"))
    expect refusal(ask_to_buy(cy, scions, 1)) == "403 not_admitted"
  })
}

test "a purchase that races with a bar is either saved or refused, and none comes after it" {
  with_server(() => {
    office = open_office()
    (bo, scions) = (office.add_buyer("bo"), office.open_nursery("ann").scions)
    statuses = simulate(only: [], () => tasks.map_index(3, i => {
      if i == 0 { expect admit(office.registrar, "bo", false).status() == 200 }
      ask_to_buy(bo, scions, 1).status()
    }))

    expect statuses[0] == 403 and statuses.all(status => status is 201 | 403)
    expect bo.get("/purchases").int_at("items.size") == statuses.count(status => status == 201)
  })
}
