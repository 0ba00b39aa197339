// Repeating a write with an idempotency key.
import tasks
import server/saved_state
import server/scenarios { Reply, wait }
import /src/main { with_limited_store, with_server }
import ./helpers {
  Nursery, Office, analyze, appoint, created, downgrade, harvest, label_status, only_page,
  open_office, order_retest, refusal, visit, with_key,
}

with scenarios

test "a repeat gets the first reply for a day, and after that is a new request" {
  with_server(() => {
    Nursery { grower: ann, scion_plot: plot, scions, roots, .. } = open_office().open_nursery("ann")
    first = harvest(with_key(ann, 1), plot, 5)
    wait(23h)
    repeated = harvest(with_key(ann, 1), plot, 5)
    expect repeated.status() == 201 and repeated.body == first.body

    wait(2h)
    second = created(harvest(with_key(ann, 1), plot, 5))
    expect only_page(ann, "/lots") == [scions, roots, created(first), second]
  })
}

test "once both of a member's duties are set to false, their repeat is refused and not done again" {
  with_server(() => {
    office = open_office()
    Nursery { grower: ann, scion_plot: plot, scions, roots, .. } = office.open_nursery("ann")
    lot = created(harvest(with_key(ann, 1), plot, 5))
    expect appoint(office.registrar, "ann", inspector: false, certifier: false).status() == 200
    expect refusal(harvest(with_key(ann, 1), plot, 5)) == "409 already_done"
    expect only_page(ann, "/lots") == [scions, roots, lot]
  })
}

test "an empty key is refused, even on a positive test" {
  with_server(() => {
    office = open_office()
    Nursery { grower: ann, scion_plot: plot, .. } = office.open_nursery("ann")

    // The test's client leaves out a header with no value, but HTTP trims this one to nothing.
    ines = office.inspector.with_header("idempotency-key", " ")
    expect refusal(analyze(ines, plot, "fanleaf", "positive")) == "400 odd_key"
    expect ann.get("/plots/{plot}/findings").int_at("items.size") == 3
  })
}

test "a repeated negative test doesn't clear the positive one that came after it" {
  with_server(() => {
    office = open_office()
    Nursery { grower: ann, scion_plot: plot, .. } = office.open_labeled_nursery("ann")
    first = analyze(with_key(office.inspector, 1), plot, "fanleaf", "negative")
    expect analyze(with_key(office.inspector, 2), plot, "fanleaf", "positive").status() == 201
    again = analyze(with_key(office.inspector, 1), plot, "fanleaf", "negative")
    expect again.status() == 201 and again.body == first.body
    expect ann.get("/plots/{plot}/findings").int_at("items.size") == 3 + 2
    expect label_status(1) == "withdrawn"
  })
}

type Act = visit | positive_test | negative_test | downgrade | retest
type Acts = List<Act> where it.size <= 8

fn Act.is_finding(self) -> Bool { self is not :downgrade | :retest }

fn Act.send(self, office: Office, nursery: Nursery, key: Int) -> Reply {
  by = with_key(if @is_finding() { office.inspector } else { office.certifier }, key)
  match self {
    :visit => visit(by, nursery.scion_plot)
    :positive_test => analyze(by, nursery.scion_plot, "fanleaf", "positive")
    :negative_test => analyze(by, nursery.scion_plot, "fanleaf", "negative")
    :downgrade => downgrade(by, nursery.batch, "standard")
    :retest => order_retest(by, nursery.batch, nursery.scion_plot)
  }
}

// The real server keeps 100,000 for each member. test/keys.py has it run out of memory first.
const few_keys = 2

test "an official's act is saved once, whether or not its key can be kept" (acts: Acts) {
  with_limited_store(saved_state.Options { max_idempotency_keys_per_caller: few_keys }, () => {
    office = open_office()
    nursery = office.open_nursery("ann")

    // Each is sent twice at once for as long as there's room for its key.
    var kept = List<(Int, Text)>()
    for at, act in acts {
      has_room = acts[..at].count(earlier => earlier.is_finding() == act.is_finding()) < few_keys
      replies = tasks.map_index(if has_room { 2 } else { 1 }, _ => act.send(office, nursery, at))
      for reply in replies {
        expect reply.status() == 201 and reply.body == replies[0].body
      }

      if has_room { kept.push((at, replies[0].body)) }
    }

    for (at, body) in kept { expect acts[at].send(office, nursery, at).body == body }
    findings = acts.count(act => act.is_finding())
    expect nursery.grower.get("/plots/{nursery.scion_plot}/findings").int_at("items.size")
      == 3 + findings
    expect nursery.grower.get("/batches/{nursery.batch}").int_at("orders.size")
      == acts.size - findings
  })
}

test "an act that only fits in one change without its key is saved" {
  with_limited_store(saved_state.Options { max_change_bytes: 4096 }, () => {
    office = open_office()
    batch = office.open_nursery("ann").batch
    var key = 0
    while downgrade(with_key(office.certifier, key), batch, "standard").status() == 201 { key += 1 }
    expect key > 0 and downgrade(office.certifier, batch, "standard").status() == 413
  })
}

test "whatever fails, a repeat of an act whose key was kept isn't done again" {
  set_time_limit(120s)
  with_server(() => {
    office = open_office()
    (nursery, acts) = (office.open_nursery("ann"), [Act.negative_test, :retest])
    for at, act in acts { expect act.send(office, nursery, at).status() == 201 }

    // The harvest is there to meet the disk's faults, since a repeat writes nothing.
    simulate(
      () => for _ in 0..2 {
        _ = tasks.map_index(3, at => if at == 0 {
          harvest(nursery.grower, nursery.scion_plot, 1)
        } else {
          acts[at - 1].send(office, nursery, at - 1)
        })
      }
    )

    expect nursery.grower.get("/plots/{nursery.scion_plot}/findings").int_at("items.size") == 3 + 1
    expect nursery.grower.get("/batches/{nursery.batch}").int_at("orders.size") == 1
  })
}
