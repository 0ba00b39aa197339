// The rules that every change has to follow. Each is tested before a change is saved, and a
// `proved require` shows that no route can break it. They call as little of the code as they can.
part of state

pub State is saved_state.Stored {
  keeps_members = true

  fn rules(before: State, after: State, edit tx: Tx) {
    // A new table won't compile until it's listed here.
    State { duties, plots } = after

    is_registrar = tx.role >= registrar_role
    kept_duties = tx.keeps_rule(
      "only a registrar appoints officials",
      duties.all_changes(before.duties, (_, _, _) => is_registrar),
    )
    proved require kept_duties

    plots_registered = plots.all_changes(before.plots, (_, was, now) => match (was, now) {
      (none, some(plot)) | (some(plot), none) => is_registrar and plot.findings.is_empty()
      else => true
    })

    kept_plots = tx.keeps_rule(
      "only a registrar adds or removes a plot, and only without findings",
      plots_registered,
    )
    proved require kept_plots

    own_duties = before.duties.get(tx.user_id) else Duties {}
    findings_added = plots.all_changes(before.plots, (_, was, now) => match (was, now) {
      (some(earlier), some(plot)) => {
        own_duties.inspector
          and plot.owner != tx.user_id
          and plot.findings.last() is some(added)
          and added.inspector == tx.user_id
          and plot == Plot { ..earlier, findings: earlier.findings + [added] }
      }
      else => true
    })

    kept_findings =
      tx.keeps_rule("a plot changes only by an inspector's new finding", findings_added)
    proved require kept_findings
  }
}
