// These tests break each rule in state/rules.stet on purpose. The routes never do, so nothing else
// would notice if a rule were weakened or removed.
import ./model/finding { Visit }
import ./model/plot { Reference }

fn tx_of(user_id: Str) -> Tx {
  role = if user_id == "registrar" { registrar_role } else { 0 }
  saved_state.fake_tx(user_id, Moment.epoch(), role)
}

// The name of the first rule that this edit breaks, or "" if it's allowed.
fn broken_by(before: State, user_id: Str, make_edit: fn(edit State)) -> Text {
  var after = copy before, tx = tx_of(user_id)
  make_edit(edit after)
  saved_state.run_rules(before, after, edit tx)
  if tx.broken_rule is some(rule) { "{rule.text()}" } else { "" }
}

test "only a registrar appoints officials" {
  duties = Duties { certifier: true }
  expect broken_by(State {}, "registrar", state => state.duties.put("ann", duties)) == ""
  expect broken_by(State {}, "ann", state => state.duties.put("ann", duties))
    == "only a registrar appoints officials"
}

fn plot_of(reference: Reference, kind: Kind) -> Plot {
  Plot { owner: "ann", reference, kind, variety: "Merlot", registered_grade: :base, vines: 10 }
}

test "only a registrar adds or removes a plot" {
  add = plot_of("A1", :scion)
  expect broken_by(State {}, "registrar", state => state.plots.put("p", add)) == ""
  expect broken_by(State {}, "ann", state => state.plots.put("p", add))
    == "only a registrar adds or removes a plot, and only without findings"
  expect broken_by(inspected(), "registrar", state => state.plots.remove("scions"))
    == "only a registrar adds or removes a plot, and only without findings"
}

fn visit_by(inspector: Str) -> Finding {
  observation: Observation = :visit(Visit { grade: :base, vines: 10 })
  Finding { inspector, at: Moment.epoch(), season: 1969, observation, remark: none }
}

// Ann has a plot of each kind, which Ines has visited. Ann, Ines, Cleo and Dan have every duty.
fn inspected() -> State {
  var state = State {}
  for id in ["ann", "ines", "cleo", "dan"] {
    state.duties.put(id, Duties { inspector: true, certifier: true })
  }

  state.plots.put("scions", Plot { ..plot_of("A1", :scion), findings: [visit_by("ines")] })
  state.plots.put("roots", Plot { ..plot_of("A2", :rootstock), findings: [visit_by("ines")] })
  state
}

fn broken_by_plot_edit(user_id: Str, make_edit: fn(edit Plot)) -> Text {
  broken_by(inspected(), user_id, state => { _ = state.plots.update("scions", make_edit) })
}

test "a plot changes only by an inspector's new finding" {
  rule = "a plot changes only by an inspector's new finding"
  expect broken_by_plot_edit("dan", plot => plot.findings.push(visit_by("dan"))) == ""
  for other in ["ann", "bo"] {
    expect broken_by_plot_edit(other, plot => plot.findings.push(visit_by(other))) == rule
  }

  expect broken_by_plot_edit("dan", plot => plot.findings.push(visit_by("ines"))) == rule
  expect broken_by_plot_edit("dan", plot => plot.findings = [visit_by("dan")]) == rule
  expect broken_by_plot_edit("registrar", plot => plot.owner = "bo") == rule
}

// Saves a harvest as a faulty route might, with no checks.
fn State.force_harvest(edit self, owner: Str, count: Count, total: Int) {
  origin = Origin { plot: "scions", season: 1969 }
  @lots.put("new", Lot {
    owner,
    kind: :scion,
    variety: "Merlot",
    source: :harvest,
    origins: [origin],
    at: Moment.epoch(),
    count,
  })

  @harvested.put(origin, total)
}

test "a harvest is the owner's, is counted, and is plausible" {
  expect broken_by(inspected(), "ann", state => state.force_harvest("ann", 1000, 1000)) == ""
  expect broken_by(inspected(), "bo", state => state.force_harvest("bo", 1, 1))
    == "a harvest is from the grower's own plot"
  expect broken_by(inspected(), "ann", state => state.force_harvest("ann", 1001, 1000))
    == "a season's total is the sum of its harvests"
  expect broken_by(inspected(), "ann", state => state.force_harvest("ann", 1001, 1001))
    == "harvests are within an inspected plot's yield"
}
