// Delivering labeled vines, taking them back and tracing their labels.
import json
import tasks
import server/scenarios { anonymous, power_loss, start }
import /src/main { with_server }
import ./helpers {
  Nursery, analyze, created, deliver, downgrade, issue, label_counts, label_status, only_page,
  open_office, order_retest, refusal, series_statuses, sign_up, surrender, survive, take_back,
  trace_body,
}

with scenarios

test "a label is delivered only once" {
  with_server(() => {
    office = open_office()
    Nursery { grower: ann, batch, .. } = office.open_labeled_nursery("ann")
    sent = deliver(ann, 11, 20, "Château Lune, Pauillac")
    (id, owner) = (created(sent), ann.get("/batches/{batch}").text_at("owner"))
    expect sent.body
      == json.object()
        .put("id", id)
        .put("owner", owner)
        .put("batch", batch)
        .put("first", 11)
        .put("last", 20)
        .put("count", 10)
        .put("customer", "Château Lune, Pauillac")
        .put("at", sent.text_at("at"))
        .put("grade", "base")
        .put("status", "valid")
        .finish()

    for reader in [ann, office.inspector] {
      expect reader.get("/deliveries/{id}").body == sent.body
    }

    expect sign_up("bo").get("/deliveries/{id}").status() == 404

    for (first, last) in [(20, 25), (13, 14), (5, 30), (1, 11), (11, 20)] {
      expect refusal(deliver(ann, first, last)) == "409 already_delivered"
    }

    for (first, last) in [(1, 10), (21, 40)] { expect deliver(ann, first, last).status() == 201 }
    expect label_counts(ann, batch) == (40, 40)
    expect refusal(surrender(ann, 1)) == "409 delivered"
    expect series_statuses(ann, batch) == ["valid"]
  })
}

test "a delivery is of the grower's own labels, from one series" {
  with_server(() => {
    (office, bo) = (open_office(), sign_up("bo"))
    Nursery { grower: ann, batch, .. } = office.open_nursery("ann")
    for count in [25, 15] { expect issue(office.certifier, batch, count).status() == 201 }
    for (first, last) in [(20, 30), (25, 26), (30, 41), (1, Int.max_value())] {
      expect refusal(deliver(ann, first, last)) == "409 not_one_series"
    }

    for first in [41, 0, Int.min_value()] { expect deliver(ann, first, 45).status() == 404 }
    for other in [bo, office.certifier] {
      for last in [5, 30] {
        expect deliver(other, 1, last).body == deliver(other, 41, 45).body
      }

      expect deliver(other, 1, 5).status() == 404
    }

    for sender in [ann, bo] {
      expect deliver(sender, 9, 8).status() == 400
      for customer in ["", " ", "é".repeat(100) + "x"] {
        expect deliver(sender, 1, 5, customer).status() == 400
      }
    }

    expect deliver(ann, 26, 26, "é".repeat(100)).int_at("count") == 1
    series = ann.get("/batches/{batch}/series")
    expect (series.int_at("items.0.delivered"), series.int_at("items.1.delivered")) == (0, 1)
    expect refusal(deliver(ann, 25, 26)) == "409 not_one_series"
  })
}

test "only valid labels are delivered, and a delivery's status follows them" {
  with_server(() => {
    office = open_office()
    Nursery { grower: ann, scion_plot, batch, .. } = office.open_labeled_nursery("ann")
    id = created(deliver(ann, 1, 10))
    expect order_retest(office.certifier, batch, scion_plot).status() == 201
    for (status, outcome) in [("suspended", "positive"), ("withdrawn", "negative")] {
      expect ann.get("/deliveries/{id}").text_at("status") == status
      expect only_page(ann, "/deliveries?status={status}") == [id]
      expect refusal(deliver(ann, 11, 20)) == "409 not_valid"
      expect refusal(deliver(ann, 10, 20)) == "409 already_delivered"
      expect analyze(office.inspector, scion_plot, "fanleaf", outcome).status() == 201
    }

    expect only_page(ann, "/deliveries?status=withdrawn").is_empty()
    expect ann.get("/deliveries/{id}").text_at("status") == "valid"
    expect deliver(ann, 11, 20).status() == 201
  })
}

test "only officials and its grower can trace a label, and the public lookup shows no delivery" {
  with_server(() => {
    (office, bo) = (open_office(), sign_up("bo"))
    Nursery { grower: ann, batch, .. } = office.open_nursery("ann")
    for count in [3, 37] { expect issue(office.certifier, batch, count).status() == 201 }
    public = anonymous().get("/labels/5").body
    id = created(deliver(ann, 5, 12))
    expect anonymous().get("/labels/5").body == public

    for reader in [ann, office.registrar, office.inspector, office.certifier] {
      expect reader.get("/labels/12/trace").body == trace_body(batch, 4, id)
      expect reader.get("/labels/13/trace").body == trace_body(batch, 4, none)
      expect reader.get("/labels/41/trace").status() == 404
    }

    hidden = bo.get("/labels/5/trace")
    expect hidden.status() == 404 and hidden.body == bo.get("/labels/999/trace").body
    expect anonymous().get("/labels/5/trace").status() == 401
  })
}

// ## Returns and surrenders

test "a delivery is returned once, by its grower, and its labels can then be delivered again" {
  with_server(() => {
    (office, bo) = (open_office(), sign_up("bo"))
    Nursery { grower: ann, batch, .. } = office.open_labeled_nursery("ann")
    first = created(deliver(ann, 1, 10))
    for other in [bo, office.certifier] { expect take_back(other, first).status() == 404 }
    returned = take_back(ann, first)
    expect returned.status() == 200 and returned.text_at("status") == "returned"
    expect refusal(take_back(ann, first)) == "409 returned"
    expect take_back(bo, first).body == take_back(bo, "missing").body
    second = created(deliver(ann, 5, 12))

    power_loss()
    start([])
    expect only_page(ann, "/deliveries") == [first, second]
    expect ann.get("/deliveries/{first}").body == returned.body
    expect label_counts(ann, batch) == (40, 8)
    expect refusal(deliver(ann, 1, 5)) == "409 already_delivered"
    for reader in [ann, office.inspector] {
      expect reader.get("/labels/5/trace").body == trace_body(batch, 1, second)
      expect reader.get("/labels/4/trace").body == trace_body(batch, 1, none)
    }
  })
}

test "a surrender hands back only the labels that aren't out" {
  with_server(() => {
    office = open_office()
    Nursery { grower: ann, batch, .. } = office.open_labeled_nursery("ann")
    id = created(deliver(ann, 1, 10))
    expect downgrade(office.certifier, batch, "standard").status() == 201
    handed_back = surrender(ann, 1)
    expect handed_back.status() == 200
    expect (handed_back.text_at("status"), handed_back.int_at("delivered")) == ("surrendered", 10)
    expect refusal(surrender(ann, 1)) == "409 surrendered"

    expect ann.get("/deliveries/{id}").text_at("status") == "withdrawn"
    expect label_status(10) == "withdrawn"
    expect label_status(11) == "surrendered"
    expect label_counts(ann, batch) == (10, 10)
    expect refusal(survive(ann, batch, 9)) == "409 fewer_than_labeled"
    expect refusal(issue(office.certifier, batch, 31, "standard")) == "409 not_enough_survivors"
    relabeled = issue(office.certifier, batch, 30, "standard")
    expect (relabeled.int_at("first"), relabeled.int_at("last")) == (41, 70)

    // The rest are surrendered as soon as they come back.
    expect take_back(ann, id).status() == 200
    expect label_status(10) == "surrendered"
    expect label_counts(ann, batch) == (30, 0)
    expect refusal(deliver(ann, 1, 10)) == "409 not_valid"
  })
}

test "a surrendered series' labels that are out go on following their batch" {
  with_server(() => {
    office = open_office()
    Nursery { grower: ann, root_plot, batch, .. } = office.open_labeled_nursery("ann")
    sent = "/deliveries/{created(deliver(ann, 11, 20))}"
    expect surrender(ann, 1).status() == 200
    expect refusal(deliver(ann, 21, 30)) == "409 not_valid"
    expect refusal(deliver(ann, 20, 30)) == "409 already_delivered"

    expect order_retest(office.certifier, batch, root_plot).status() == 201
    for (status, outcome) in [("suspended", "negative"), ("valid", "positive"), ("withdrawn", "")] {
      expect ann.get(sent).text_at("status") == status
      for number in [11, 20] { expect label_status(number) == status }
      for number in [10, 21] { expect label_status(number) == "surrendered" }
      if outcome != "" {
        expect analyze(office.inspector, root_plot, "fanleaf", outcome).status() == 201
      }
    }
  })
}

test "of two deliveries that overlap, only one is accepted, and a surrender spares what's out" {
  with_server(() => {
    Nursery { grower: ann, batch, .. } = open_office().open_labeled_nursery("ann")
    runs = [(1, 10), (10, 20)]
    (rivals, replies) = simulate(
      only: [],
      () => (
        tasks.map_index(2, i => deliver(ann, runs[i].0, runs[i].1)),
        tasks.map_index(2, i => if i == 0 { deliver(ann, 31, 40) } else { surrender(ann, 1) }),
      ),
    )

    won = if rivals[0].status() == 201 { 0 } else { 1 }
    expect refusal(rivals[1 - won]) == "409 already_delivered"
    var out = rivals[won].int_at("count")
    expect replies[1].status() == 200
    if replies[0].status() == 201 {
      expect label_status(31) == "valid"
      out += 10
    } else {
      expect refusal(replies[0]) == "409 not_valid" and label_status(31) == "surrendered"
    }

    expect label_counts(ann, batch) == (out, out)
  })
}

test "of two returns and a surrender at once, one return counts, and every label is handed back" {
  with_server(() => {
    Nursery { grower: ann, batch, .. } = open_office().open_labeled_nursery("ann")
    id = created(deliver(ann, 1, 10))
    statuses = simulate(only: [], () => tasks.map_index(3, i => {
      if i < 2 { take_back(ann, id).status() } else { surrender(ann, 1).status() }
    }))

    expect statuses == [200, 409, 200] or statuses == [409, 200, 200]
    expect label_counts(ann, batch) == (0, 0)
    expect series_statuses(ann, batch) == ["surrendered"]
  })
}
