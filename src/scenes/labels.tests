// Issuing, looking up and surrendering numbered labels.
import tasks
import server/scenarios { anonymous, minute, power_loss, start }
import /src/main { with_server, with_unstarted_server }
import ./helpers {
  Nursery, analyze, appoint, bundle, created, deliver, downgrade, graft, harvest, issue,
  label_status, open_office, order_retest, refusal, rule, sell, series_statuses, sign_up, surrender,
  survive, with_key,
}

with scenarios

test "labels are numbered in turn, and never outnumber the survivors" {
  with_server(() => {
    office = open_office()
    Nursery { grower: ann, scions, roots, batch, .. } = office.open_nursery("ann")
    uncounted = created(graft(ann, scions, roots, 5))
    expect refusal(issue(office.certifier, uncounted, 1)) == "409 not_enough_survivors"
    expect refusal(issue(office.certifier, batch, 1, each("initial", "certified")))
      == "409 wrong_grade"
    expect issue(office.certifier, batch, 30).int_at("last") == 30
    expect refusal(issue(office.certifier, batch, 11)) == "409 not_enough_survivors"
    expect issue(office.certifier, batch, 10).int_at("first") == 31
    expect refusal(survive(ann, batch, 39)) == "409 fewer_than_labeled"

    expect surrender(office.certifier, 31).status() == 404
    expect surrender(ann, 31).text_at("status") == "surrendered"
    expect refusal(surrender(ann, 31)) == "409 surrendered"
    expect survive(ann, batch, 39).int_at("labeled") == 30
    expect issue(office.certifier, batch, 9).int_at("first") == 41
    expect ann.get("/batches/{batch}/series").int_at("items.size") == 3

    for number in [1, 30, 41, 49] { expect label_status(number) == "valid" }
    for number in [31, 40] { expect label_status(number) == "surrendered" }
    for number in [Int.min_value(), 0, 50, Int.max_value()] {
      expect anonymous().get("/labels/{number}").status() == 404
    }
  })
}

test "a label names the varieties of the plots, after their cuttings are sold and mixed" {
  with_server(() => {
    (office, ann) = (open_office(), sign_up("ann"))
    bo = office.add_buyer("bo")
    lots = [("A1", "scion", "Syrah"), ("A2", "scion", "SYRAH"), ("A3", "rootstock", "Fercal")].map(
      ((reference, kind, variety)) => {
        plot = office.sound_plot("ann", reference, kind, "base", variety)
        bought = sell(ann, bo, created(harvest(ann, plot, 10)), 10)
        expect bo.get("/lots/{bought}").text_at("variety") == variety
        bought
      }
    )

    mixed = bundle(bo, [(lots[0], 5), (lots[1], 5)])
    expect mixed.text_at("variety") == "Syrah"
    batch = graft(bo, created(mixed), lots[2], 10)
    expect batch.text_at("scion.variety") == "Syrah"
    expect batch.text_at("rootstock.variety") == "Fercal"

    expect survive(bo, created(batch), 10).status() == 200
    issued_at = issue(office.certifier, created(batch), 10).json_at("at")
    expect anonymous().get("/labels/7").body
      == `{"number":7,"grade":"base","status":"valid","scion":"Syrah","rootstock":"Fercal","issued_at":`
        + "{issued_at}}"
  })
}

test "nobody certifies a batch that's theirs, or whose mother plot they own or inspected" {
  with_server(() => {
    office = open_office()
    bo = office.add_buyer("bo")
    Nursery { grower: ann, root_plot, scions, roots, .. } = office.open_nursery("ann")
    batch = created(graft(bo, sell(ann, bo, scions, 5), sell(ann, bo, roots, 5), 5))
    expect survive(bo, batch, 5).status() == 200
    expect refusal(issue(office.registrar, batch, 1)) == "403 forbidden"

    tester = sign_up("tess")
    expect appoint(office.registrar, "tess", true, false).status() == 200
    expect analyze(tester, root_plot, "fanleaf", "negative").status() == 201
    for client in [ann, bo, office.inspector, tester] {
      expect appoint(office.registrar, client.name, inspector: false, certifier: true).status()
        == 200
      expect refusal(issue(client, batch, 1)) == "403 conflict_of_interest"
      expect refusal(downgrade(client, batch, "unfit")) == "403 conflict_of_interest"
      expect refusal(rule(client, batch, 1, "overturned")) == "403 conflict_of_interest"
      expect refusal(order_retest(client, batch, root_plot)) == "403 conflict_of_interest"
    }

    expect issue(office.certifier, batch, 1).status() == 201
  })
}

test "a batch's list of series gives each the status that its labels have" {
  with_server(() => {
    office = open_office()
    Nursery { grower: ann, root_plot, batch, .. } = office.open_nursery("ann")
    for _ in 0..2 { expect issue(office.certifier, batch, 10).status() == 201 }
    expect surrender(ann, 1).status() == 200
    expect downgrade(office.certifier, batch, "certified").status() == 201
    expect issue(office.certifier, batch, 10, "certified").status() == 201
    expect series_statuses(ann, batch) == ["surrendered", "withdrawn", "valid"]

    expect order_retest(office.certifier, batch, root_plot).status() == 201
    expect series_statuses(ann, batch) == ["surrendered", "withdrawn", "suspended"]
    expect analyze(office.inspector, root_plot, "fanleaf", "negative").status() == 201
    expect series_statuses(ann, batch) == ["surrendered", "withdrawn", "valid"]
  })
}

test "of two certifiers and a recount at once, only one succeeds" {
  with_server(() => {
    office = open_office()
    certifiers = [office.certifier, office.add_certifier("dan")]
    Nursery { grower: ann, batch, .. } = office.open_nursery("ann")
    statuses = simulate(only: [], () => tasks.map_index(3, i => {
      if i < 2 {
        issue(certifiers[i], batch, 30).status()
      } else {
        survive(ann, batch, 29).status()
      }
    }))

    expect statuses.count(status => status == 409) == 2
    now = ann.get("/batches/{batch}")
    expect (now.int_at("labeled"), now.int_at("survivors"))
      == if statuses[2] == 200 { (0, 29) } else { (30, 40) }
  })
}

// Each run has a different fault: a crash, a power loss, a full disk or a failed sync.
test "whatever fails, issued labels are kept and a retry doesn't issue them twice" {
  set_time_limit(120s)
  with_server(() => {
    office = open_office()
    Nursery { grower: ann, batch, .. } = office.open_nursery("ann")
    replies =
      simulate(() => tasks.map_index(2, i => issue(with_key(office.certifier, i), batch, 10)))
    for reply in replies {
      if reply.end is :status(201) { expect label_status(reply.int_at("last")) == "valid" }
    }

    firsts =
      tasks.map_index(2, i => issue(with_key(office.certifier, i), batch, 10).int_at("first"))
    expect firsts.sorted() == [1, 11]
    power_loss()
    start([])
    expect ann.get("/batches/{batch}").int_at("labeled") == 20
  })
}

// ## Label numbers after a restore

fn stop() {
  scenarios.send_sigterm()
  scenarios.wait_for(minute, () => not scenarios.program_is_running())
}

fn saved_files() -> Map<Text, List<u8>> { scenarios.main_host().edit_disk(disk => disk.files) }

test "after a restore, LABELS_FROM keeps a printed label from passing for another" {
  with_server(() => {
    office = open_office()
    Nursery { grower: ann, roots, .. } = office.open_labeled_nursery("ann")
    merlot = office.open_nursery_for(ann, "M", "base").batch
    scions = created(harvest(ann, office.sound_plot("ann", "S1", variety: "Syrah"), 100))
    syrah = created(graft(ann, scions, roots, 40))
    expect survive(ann, syrah, 40).status() == 200

    stop()
    backup = saved_files()
    start([])
    expect issue(office.certifier, merlot, 40).int_at("first") == 41
    stop()
    scenarios.main_host().edit_disk(disk => { disk.files = backup })
    start(["LABELS_FROM=1001"])

    labels = issue(office.certifier, syrah, 40)
    expect (labels.int_at("first"), labels.int_at("last")) == (1001, 1040)
    expect label_status(40) == "valid"
    for skipped in [41, 1000] {
      expect anonymous().get("/labels/{skipped}").status() == 404
      expect ann.get("/labels/{skipped}/trace").status() == 404
    }

    expect deliver(ann, 41, 50).status() == 404
    expect refusal(deliver(ann, 40, 1001)) == "409 not_one_series"
    expect deliver(ann, 1001, 1010).status() == 201

    start(["LABELS_FROM=5"])
    expect issue(office.certifier, merlot, 40).int_at("first") == 1041
  })
}

// What the server is restarted with. `near` is that far from the highest label that was printed.
type Nearby = Int where -3 <= it <= 3
type LabelsFrom = lowest | near(Nearby) | far | highest
type Restarts = List<LabelsFrom> where it.size <= 5

test "each series starts at LABELS_FROM or just after the last, and skipped numbers are no labels" (
  restarts: Restarts,
) {
  with_server(() => {
    office = open_office()
    batch = office.open_nursery("ann").batch
    var printed = List<Int>()
    for restart in restarts {
      highest = printed.last() else 0
      from = match restart {
        :lowest => 1
        :near(offset) => (highest + offset).clamp(1, 1_000_000_000_000)
        :far => 1 << 32
        :highest => 1_000_000_000_000
      }

      start(["LABELS_FROM={from}"])
      first = max(from, highest + 1)
      for at in [first, first + 2] {
        expect issue(office.certifier, batch, 2).int_at("first") == at
        printed.extend([at, at + 1])
      }
    }

    for number in printed.flat_map(label => [label - 1, label, label + 1]) {
      expect anonymous().get("/labels/{number}").status()
        == if printed.has(number) { 200 } else { 404 }
    }
  })
}

test "a bad LABELS_FROM stops the start, before the data is touched" {
  with_unstarted_server(() => {
    value = each("0", "abc", "-1", "1000000000001", "1.5", "")
    before = saved_files()
    server = scenarios.start_command("PORT=8090 DATA=data LABELS_FROM={value}")
    expect server.wait_for_exit(minute) == 2
    expect server.stderr().contains("LABELS_FROM")
    expect saved_files() == before
  })
}
