// Grafting a batch, and counting its survivors.
import server/scenarios
import /src/main { with_server }
import ./helpers {
  Nursery, created, deliver, graft, harvest, open_office, refusal, sign_up, survive,
}

with scenarios

test "a graft uses one cutting of each kind, and gets the lower of their grades" {
  with_server(() => {
    (office, ann) = (open_office(), sign_up("ann"))
    (scion_grade, root_grade) = each(("initial", "certified"), ("certified", "base"))
    scions = created(harvest(ann, office.sound_plot("ann", "A1", "scion", scion_grade), 100))
    roots = created(harvest(ann, office.sound_plot("ann", "A2", "rootstock", root_grade), 50))
    expect refusal(graft(ann, roots, scions, 1)) == "409 wrong_kind"
    expect refusal(graft(ann, scions, scions, 1)) == "409 wrong_kind"
    expect refusal(graft(ann, scions, roots, 51)) == "409 not_enough_cuttings"
    expect graft(office.certifier, scions, roots, 1).status() == 404

    batch = graft(ann, scions, roots, 30)
    expect batch.text_at("grade") == "certified" and batch.int_at("origins.size") == 2
    expect ann.get("/lots/{scions}").int_at("left") == 70
    expect ann.get("/lots/{roots}").int_at("left") == 20

    id = created(batch)
    expect refusal(survive(ann, id, 31)) == "409 more_than_grafted"
    expect survive(office.certifier, id, 30).status() == 404
    expect survive(ann, id, 30).int_at("survivors") == 30
    expect ann.get("/batches").int_at("items.0.survivors") == 30
    expect sign_up("bo").get("/batches/{id}").status() == 404
  })
}

test "a count of survivors that's too low is refused with no word of labels that are out" {
  with_server(() => {
    Nursery { grower: ann, batch, .. } = open_office().open_labeled_nursery("ann")
    if each(false, true) { expect deliver(ann, 1, 10).status() == 201 }
    refused = survive(ann, batch, 30)
    expect refusal(refused) == "409 fewer_than_labeled"
    expect refused.text_at("message") == "the batch has 40 labels, and each needs a surviving vine"
  })
}
