// Paging through lists, and searching them by plot and by status.
import server/scenarios
import /src/main { with_server }
import ./helpers {
  Nursery, TwoHarvests, analyze, bundle, created, deliver, graft, harvest, harvest_twice, issue,
  listed_ids, log_in, only_page, open_office, refusal, remove_plot, sell, sign_up, survive,
  take_back,
}

with scenarios

test "a batch's series come in pages, and the last has no next" {
  with_server(() => {
    office = open_office()
    (cleo, batch) = (office.certifier, office.open_nursery("ann").batch)
    for _ in 0..12 { expect issue(cleo, batch, 1).status() == 201 }

    var from = ""
    for (first, size) in [(1, 5), (6, 5), (11, 2)] {
      page = cleo.get("/batches/{batch}/series?limit=5&from={from}")
      expect page.int_at("items.size") == size
      for at in 0..size { expect page.int_at("items.{at}.first") == first + at }
      if size == 5 { from = page.text_at("next") } else { expect not page.contains(`"next"`) }
    }
  })
}

test "every list with pages takes a limit from 1 to 200" {
  with_server(() => {
    office = open_office()
    series = "/batches/{office.open_nursery("ann").batch}/series"
    for list in [series, "/appeals", "/plots", "/lots", "/purchases", "/batches", "/deliveries"] {
      for (limit, status) in [(0, 400), (1, 200), (200, 200), (201, 400)] {
        expect (list, office.certifier.get("{list}?limit={limit}").status()) == (list, status)
      }
    }
  })
}

// ## Searching

test "a search by plot follows its cuttings through sales and bundles" {
  with_server(() => {
    (office, ann) = (open_office(), sign_up("ann"))
    (ines, bo) = (office.inspector, office.add_buyer("bo"))
    (p, q) = (office.sound_plot("ann", "P"), office.sound_plot("ann", "Q"))
    r = office.sound_plot("ann", "R", "rootstock", variety: "SO4")
    harvests = [p, q, r].map(plot => created(harvest(ann, plot, 100)))
    bought = harvests.map(lot => sell(ann, bo, lot, 50))
    mixed = created(bundle(bo, [(bought[0], 50), (bought[1], 10)]))
    batches = [mixed, bought[1]].map(scions => created(graft(bo, scions, bought[2], 20)))
    deliveries = batches.map(batch => {
      expect survive(bo, batch, 20).status() == 200
      label = issue(office.certifier, batch, 20).int_at("first")
      created(deliver(bo, label, label + 9))
    })

    expect only_page(ines, "/lots?all=true&plot={p}") == [harvests[0], bought[0], mixed]
    expect only_page(ann, "/lots?plot={p}") == [harvests[0]]
    expect only_page(bo, "/lots?plot={p}") == [bought[0], mixed]
    for (list, both) in [("/batches", batches), ("/deliveries", deliveries)] {
      expect only_page(ines, "{list}?all=true&plot={p}&limit=1") == [both[0]]
      expect only_page(ines, "{list}?all=true&plot={r}") == both
      expect only_page(bo, "{list}?plot={p}&limit=1") == [both[0]]
      expect only_page(ann, "{list}?plot={p}").is_empty()

      paged = "{list}?all=true&plot={r}&limit=1"
      first = ines.get(paged)
      expect first.int_at("items.size") == 1 and first.text_at("items.0.id") == both[0]
      expect only_page(ines, "{paged}&from={first.text_at("next")}") == [both[1]]
    }

    for list in ["/lots", "/batches", "/deliveries"] {
      expect ann.get("{list}?all=true&plot={p}").status() == 403
      expect only_page(ines, "{list}?plot={p}").is_empty()
    }
  })
}

test "a mistyped recall is refused, and doesn't look like an all-clear" {
  with_server(() => {
    (office, bo) = (open_office(), sign_up("bo"))
    Nursery { grower: ann, scion_plot: plot, .. } = office.open_labeled_nursery("ann")
    (ines, sent) = (office.inspector, created(deliver(ann, 1, 10)))
    expect only_page(ines, "/deliveries?all=true&plot={plot}") == [sent]

    (unharvested, removed) =
      (created(office.register("ann", "A3")), created(office.register("ann", "A4")))
    expect remove_plot(office.registrar, removed).status() == 204
    typed: List<Text> = [
      "ANN1",
      "{plot}%20",
      plot[..plot.size - 1],
      "",
      removed,
      "x".repeat(20_000),
    ]
    for list in ["/lots", "/batches", "/deliveries"] {
      for unknown in typed {
        expect refusal(ines.get("{list}?all=true&plot={unknown}")) == "404 unknown_plot"
        for grower in [ann, bo] {
          expect refusal(grower.get("{list}?plot={unknown}")) == "404 unknown_plot"
        }
      }

      expect only_page(bo, "{list}?plot={plot}").is_empty()
      expect only_page(ines, "{list}?all=true&plot={unharvested}").is_empty()
      expect bo.get("{list}?all=true&plot=ANN1").status() == 403
      expect bo.get("{list}?limit=0&plot=ANN1").status() == 400
    }

    expect ann.get("/deliveries?status=lost&plot=ANN1").status() == 400
  })
}

test "a search by plot covers every season, and lists a bundle of two seasons once" {
  with_server(() => {
    TwoHarvests { nursery, new_scions, new_roots } = harvest_twice()
    (ann, ines) = (log_in("ann"), log_in("ines"))
    mixed = created(bundle(ann, [(nursery.scions, 5), (new_scions, 5)]))
    batch = created(graft(ann, mixed, new_roots, 10))
    wanted = "all=true&plot={nursery.scion_plot}"
    expect only_page(ines, "/lots?{wanted}") == [nursery.scions, new_scions, mixed]
    expect only_page(ines, "/batches?{wanted}") == [nursery.batch, batch]
  })
}

test "a nursery lists its deliveries by status, alone or with a plot" {
  with_server(() => {
    office = open_office()
    Nursery { grower: ann, scion_plot, .. } = office.open_labeled_nursery("ann")
    other = office.open_nursery_for(ann, "B", "base")
    expect issue(office.certifier, other.batch, 40).status() == 201
    ids = [41, 42, 43, 1, 44, 2].map(label => created(deliver(ann, label, label)))
    expect analyze(office.inspector, scion_plot, "fanleaf", "positive").status() == 201
    expect take_back(ann, ids[5]).status() == 200

    for (by, all) in [(ann, false), (office.inspector, true)] {
      expect listed_ids(by, "/deliveries", all, "status=withdrawn") == [ids[3]]
      expect listed_ids(by, "/deliveries", all, "status=returned") == [ids[5]]
      expect listed_ids(by, "/deliveries", all, "status=valid") == ids[..3] + [ids[4]]
      expect listed_ids(by, "/deliveries", all, "status=suspended").is_empty()
      expect listed_ids(by, "/deliveries", all, "plot={scion_plot}") == [ids[3], ids[5]]
      expect listed_ids(by, "/deliveries", all, "plot={scion_plot}&status=withdrawn") == [ids[3]]
      expect listed_ids(by, "/deliveries", all, "plot={scion_plot}&status=valid").is_empty()
    }

    for unknown in ["lost", "surrendered", ""] {
      expect ann.get("/deliveries?status={unknown}").status() == 400
    }
  })
}
