// The rules that every change has to follow. Each is tested before a change is saved, and a
// `proved require` shows that no route can break it. They call as little of the code as they can.
part of state

pub State is saved_state.Stored {
  keeps_members = true

  fn rules(before: State, after: State, edit tx: Tx) {
    // A new table won't compile until it's listed here.
    State { duties, plots } = after

    is_registrar = tx.role >= registrar_role
    kept_duties = tx.keeps_rule(
      "only a registrar appoints officials",
      duties.all_changes(before.duties, (_, _, _) => is_registrar),
    )
    proved require kept_duties

    kept_plots = tx.keeps_rule(
      "only a registrar adds or removes a plot",
      plots.all_changes(
        before.plots,
        (_, was, now) => is_registrar and (was is none or now is none),
      ),
    )
    proved require kept_plots
  }
}
