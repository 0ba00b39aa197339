// The rules that every change has to follow. Each is tested before a change is saved, and a
// `proved require` shows that no route can break it.
part of state

pub State is saved_state.Stored {
  keeps_members = true

  fn rules(before: State, after: State, edit tx: Tx) {
    // A new table won't compile until it's listed here.
    State { duties: _, plots: _, harvested: _, lots: _ } = after

    kept_duties =
      tx.keeps_rule("only a registrar appoints officials", registrar_appoints(before, after, tx))
    proved require kept_duties

    kept_plots = tx.keeps_rule(
      "only a registrar adds or removes a plot, and only without findings",
      registrar_keeps_plots(before, after, tx),
    )
    proved require kept_plots

    kept_findings = tx.keeps_rule(
      "a plot changes only by an inspector's new finding",
      findings_only_grow(before, after, tx),
    )
    proved require kept_findings

    kept_own_plot =
      tx.keeps_rule("a harvest is from the grower's own plot", harvests_own_plot(before, after, tx))
    proved require kept_own_plot

    kept_totals =
      tx.keeps_rule("a season's total is the sum of its harvests", harvests_add_up(before, after))
    proved require kept_totals

    kept_plausible = tx.keeps_rule(
      "harvests are within an inspected plot's yield",
      harvests_are_plausible(before, after),
    )
    proved require kept_plausible

    // A request may break this one, and gets 409.
    tx.guard_rule(
      "a grower's records are limited",
      is_within_quota(before, after, 100_000),
      message: "A grower can have 100,000 records of each sort.",
    )
  }
}

fn is_within_quota(before: State, after: State, quota: Int) -> Bool {
  State { lots, .. } = after
  lots.all_new_values(
    before.lots,
    lot => lot.owner,
    id => lots.count_by(it => it.owner, id) <= quota,
  )
}

// ## Plots

fn registrar_appoints(before: State, after: State, tx: Tx) -> Bool {
  after.duties.all_changes(before.duties, (_, _, _) => tx.role >= registrar_role)
}

fn registrar_keeps_plots(before: State, after: State, tx: Tx) -> Bool {
  after.plots.all_changes(before.plots, (_, was, now) => match (was, now) {
    (none, some(plot)) | (some(plot), none) =>
      tx.role >= registrar_role and plot.findings.is_empty()
    else => true
  })
}

fn findings_only_grow(before: State, after: State, tx: Tx) -> Bool {
  after.plots.all_changes(before.plots, (_, was, now) => match (was, now) {
    (some(earlier), some(plot)) => {
      before.duties.get(tx.user_id)?.inspector == true
        and plot.owner != tx.user_id
        and plot.findings.last() is some(added)
        and added.inspector == tx.user_id
        and plot == Plot { ..earlier, findings: earlier.findings + [added] }
    }
    else => true
  })
}

// ## Harvests

fn harvests_own_plot(before: State, after: State, tx: Tx) -> Bool {
  after.lots.all_changes(before.lots, (_, was, now) => match (was, now) {
    (none, some(lot)) if lot.source is :harvest => {
      lot.origins.size == 1
        and lot.origins[0].season == season_at(tx.now)
        and after.plots.get(lot.origins[0].plot) is some(plot)
        and plot.owner == tx.user_id
        and lot.owner == tx.user_id
        and lot.kind == plot.kind
    }
    else => true
  })
}

fn harvests_add_up(before: State, after: State) -> Bool {
  after.lots.totals_match(
    before.lots,
    key: lot => lot.origins[0],
    amount: lot => lot.harvested(),
    totals: after.harvested,
    totals_before: before.harvested,
    total: total => total,
  )
}

fn harvests_are_plausible(before: State, after: State) -> Bool {
  after.harvested.all_changes(before.harvested, (origin, _, total) => {
    after.plots.get(origin.plot)?.plausible_yield(origin.season) is some(most)
      and (total else 0) <= most
  })
}
