// The rules that every change has to follow. Each is tested before a change is saved, and a
// `proved require` shows that no route can break it. They call as little of the code as they can.
part of state

pub State is saved_state.Stored {
  keeps_members = true

  fn rules(before: State, after: State, edit tx: Tx) {
    // A new table won't compile until it's listed here.
    State { duties } = after

    is_registrar = tx.role >= registrar_role
    kept_duties = tx.keeps_rule(
      "only a registrar appoints officials",
      duties.all_changes(before.duties, (_, _, _) => is_registrar),
    )
    proved require kept_duties
  }
}
