// These tests break each rule in state/rules.stet on purpose. The routes never do, so nothing else
// would notice if a rule were weakened or removed.
import ./model/plot { Kind, Reference }

fn tx_of(user_id: Str) -> Tx {
  role = if user_id == "registrar" { registrar_role } else { 0 }
  saved_state.fake_tx(user_id, Moment.epoch(), role)
}

// The name of the first rule that this edit breaks, or "" if it's allowed.
fn broken_by(before: State, user_id: Str, make_edit: fn(edit State)) -> Text {
  var after = copy before, tx = tx_of(user_id)
  make_edit(edit after)
  saved_state.run_rules(before, after, edit tx)
  if tx.broken_rule is some(rule) { "{rule.text()}" } else { "" }
}

test "only a registrar appoints officials" {
  duties = Duties { certifier: true }
  expect broken_by(State {}, "registrar", state => state.duties.put("ann", duties)) == ""
  expect broken_by(State {}, "ann", state => state.duties.put("ann", duties))
    == "only a registrar appoints officials"
}

fn plot_of(reference: Reference, kind: Kind) -> Plot {
  Plot { owner: "ann", reference, kind, variety: "Merlot", registered_grade: :base, vines: 10 }
}

test "only a registrar adds or removes a plot" {
  add = plot_of("A1", :scion)
  expect broken_by(State {}, "registrar", state => state.plots.put("p", add)) == ""
  expect broken_by(State {}, "ann", state => state.plots.put("p", add))
    == "only a registrar adds or removes a plot"
}
