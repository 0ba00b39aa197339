// The rules that every change has to follow. Each is tested before a change is saved, and a
// `proved require` shows that no route can break it.
//
// `rules` lists them by subject. Their functions follow under the same headings and in the same
// order, as do their tests in src/state.tests. The log names the first rule that a change breaks.
part of state

pub State is saved_state.Stored {
  keeps_members = true

  fn rules(before: State, after: State, edit tx: Tx) {
    // A new table won't compile until it's listed here.
    State {
      duties: _,
      admissions: _,
      plots: _,
      harvested: _,
      lots: _,
      purchases: _,
      batches: _,
      series: _,
      last_label: _,
      deliveries: _,
    } = after

    // ## Dates
    // This is about every sort of record. Its proof fails if it comes after those on deliveries.

    kept_dates = tx.keeps_rule(
      "records are dated by the server's clock",
      findings_are_dated(before, after, tx)
        and records_are_dated(before, after, tx)
        and orders_are_dated(before, after, tx),
    )
    proved require kept_dates

    // ## Officials and plots

    kept_duties =
      tx.keeps_rule("only a registrar appoints officials", registrar_appoints(before, after, tx))
    proved require kept_duties

    kept_plots = tx.keeps_rule(
      "only a registrar adds or removes a plot, and only without findings",
      registrar_keeps_plots(before, after, tx),
    )
    proved require kept_plots

    kept_findings = tx.keeps_rule(
      "a plot changes only by an inspector's new finding",
      findings_only_grow(before, after, tx),
    )
    proved require kept_findings

    kept_stakes = tx.keeps_rule(
      "someone with a stake in a plot records only positive tests there",
      stakeholders_only_condemn(before, after, tx),
    )
    proved require kept_stakes

    // ## Harvests

    kept_own_plot =
      tx.keeps_rule("a harvest is from the grower's own plot", harvests_own_plot(before, after, tx))
    proved require kept_own_plot

    kept_totals =
      tx.keeps_rule("a season's total is the sum of its harvests", harvests_add_up(before, after))
    proved require kept_totals

    kept_plausible = tx.keeps_rule(
      "harvests are within an inspected plot's yield",
      harvests_are_plausible(before, after),
    )
    proved require kept_plausible

    kept_closed = tx.keeps_rule(
      "a season that's over gains no cuttings",
      past_totals_only_fall(before, after, tx),
    )
    proved require kept_closed

    // ## Changes to a lot

    kept_lots = tx.keeps_rule(
      "a lot changes only as its owner uses or corrects it",
      lots_get_used_or_corrected(before, after, tx),
    )
    proved require kept_lots

    kept_declared = tx.keeps_rule(
      "a correction is dated, and keeps the count that was first declared",
      corrections_are_recorded(before, after, tx),
    )
    proved require kept_declared

    kept_apart =
      tx.keeps_rule("a correction changes no other record", corrections_stand_alone(before, after))
    proved require kept_apart

    // ## Drawing cuttings from a lot

    kept_fresh = tx.keeps_rule("no expired cutting is used", draws_are_fresh(before, after, tx))
    proved require kept_fresh

    kept_cuttings = tx.keeps_rule(
      "no cutting appears or disappears",
      conserves(before, after, :scion) and conserves(before, after, :rootstock),
    )
    proved require kept_cuttings

    kept_lineage = tx.keeps_rule(
      "a lot has every origin of the lots that it was taken from",
      lots_keep_origins(before, after),
    )
    proved require kept_lineage

    // Otherwise a lot could hide cuttings, and their origins, from a lot that it doesn't list.
    kept_sizes =
      tx.keeps_rule("a lot is as large as its parts", lots_are_their_parts(before, after))
    proved require kept_sizes

    // Otherwise the same cuttings could be listed twice, to stand in for some from a worse lot.
    kept_draws = tx.keeps_rule(
      "a new lot or batch lists every lot that was drawn from",
      lots_list_draws(before, after) and batches_list_draws(before, after),
    )
    proved require kept_draws

    kept_varieties = tx.keeps_rule(
      "cuttings keep their plot's variety",
      lots_keep_variety(before, after) and grafts_keep_varieties(before, after),
    )
    proved require kept_varieties

    // ## Purchases

    kept_admissions =
      tx.keeps_rule("only a registrar admits or bars buyers", registrar_admits(before, after, tx))
    proved require kept_admissions

    kept_admitted = tx.keeps_rule(
      "only an admitted member declares a purchase",
      buyers_are_admitted(before, after),
    )
    proved require kept_admitted

    kept_purchases = tx.keeps_rule(
      "a purchase is declared by its buyer, and settled once",
      purchases_settle_once(before, after, tx),
    )
    proved require kept_purchases

    kept_buyers = tx.keeps_rule(
      "cuttings change hands only by a confirmed purchase, and go to its buyer",
      buyers_get_their_lots(before, after) and lots_stay_unless_sold(before, after, tx),
    )
    proved require kept_buyers

    // ## Batches

    kept_grafts = tx.keeps_rule(
      "a graft takes a cutting of each kind, and has the origins of both",
      grafts_take_both_kinds(before, after, tx),
    )
    proved require kept_grafts

    kept_batches = tx.keeps_rule(
      "a batch keeps its ingredients, and only its owner counts its survivors",
      batches_keep_ingredients(before, after, tx),
    )
    proved require kept_batches

    // ## Labels

    kept_numbers =
      tx.keeps_rule("no label's number is issued twice", numbers_are_fresh(before, after))
    proved require kept_numbers

    kept_survivors =
      tx.keeps_rule("labels never outnumber surviving vines", labels_fit_survivors(before, after))
    proved require kept_survivors

    kept_impartial = tx.keeps_rule(
      "labels are issued by an impartial certifier",
      labels_are_impartial(before, after, tx),
    )
    proved require kept_impartial

    kept_grade =
      tx.keeps_rule("a label never ranks above an ingredient", labels_are_earned(before, after))
    proved require kept_grade

    kept_obeyed =
      tx.keeps_rule("labels obey the orders that are in force", labels_obey_orders(before, after))
    proved require kept_obeyed

    kept_series = tx.keeps_rule(
      "a series changes only as its grower delivers or surrenders it",
      series_only_get_used(before, after, tx),
    )
    proved require kept_series

    // ## Deliveries

    kept_deliveries = tx.keeps_rule(
      "a delivery is declared by its labels' grower, and changes only by their return",
      deliveries_return_once(before, after, tx),
    )
    proved require kept_deliveries

    kept_valid =
      tx.keeps_rule("only valid labels are delivered", deliveries_are_valid(before, after))
    proved require kept_valid

    kept_out =
      tx.keeps_rule("the labels that are out are counted", deliveries_add_up(before, after))
    proved require kept_out

    kept_out_once = tx.keeps_rule(
      "no label is out in two deliveries at once",
      deliveries_take_free_labels(before, after),
    )
    proved require kept_out_once

    // That rule looks only at a new delivery's neighbor, which is enough if none overlapped before.
    // So each change is also proved to keep that true of the whole table, which is too slow to test
    // as it runs. The `if` leaves out the tests that break a rule on purpose.
    if not tx.skips_proof {
      proved require if before.has_no_label_out_twice() { after.has_no_label_out_twice() }
    }

    // ## Orders and appeals

    kept_orders = tx.keeps_rule(
      "an order is given, appealed and ruled on by the right people, and never removed",
      orders_follow_procedure(before, after, tx),
    )
    proved require kept_orders

    // ## Quotas

    // A request may break this one, and gets 409.
    tx.guard_rule(
      "a grower's records are limited",
      is_within_quota(before, after, 100_000),
      message: "A grower can have 100,000 records of each sort.",
    )
  }
}

// ## Dates

fn findings_are_dated(before: State, after: State, tx: Tx) -> Bool {
  after.plots.all_changes(before.plots, (_, was, now) => match now?.findings.last() {
    some(added) => {
      corrects_visit = added.observation is :visit(_)
        and added.season == season_at(tx.now) - 1
        and was is some(earlier)
        and has_visit_to_correct(earlier, tx.now)
      added.at == tx.now and (added.season == season_at(tx.now) or corrects_visit)
    }
    none => true
  })
}

// This doesn't call `season_to_correct`, so that one slip can't get past both the code and its
// rule.
fn has_visit_to_correct(plot: Plot, now: Moment) -> Bool {
  today = time.date(now)
  today.month == 4
    and plot.findings.any(
      found => found.season == today.year - 1 and found.observation is :visit(_)
    )
}

fn records_are_dated(before: State, after: State, tx: Tx) -> Bool {
  after.lots.all_changes(before.lots, (_, was, now) => is_dated(was?.at, now?.at, tx))
    and after.purchases.all_changes(
      before.purchases,
      (_, was, now) => is_dated(was?.at, now?.at, tx),
    )
    and after.batches.all_changes(before.batches, (_, was, now) => is_dated(was?.at, now?.at, tx))
    and after.series.all_changes(before.series, (_, was, now) => is_dated(was?.at, now?.at, tx))
    and after.deliveries.all_changes(before.deliveries, (_, was, now) => {
      is_dated(was?.at, now?.at, tx) and is_dated(was?.returned_at, now?.returned_at, tx)
    })
}

fn orders_are_dated(before: State, after: State, tx: Tx) -> Bool {
  after.batches.all_changes(before.batches, (_, was, now) => match (was, now) {
    (some(earlier), some(batch)) => every at in 0..batch.orders.size {
      order_is_dated(earlier.orders.get(at), batch.orders[at], tx)
    }
    else => true
  })
}

fn order_is_dated(was: Order?, now: Order, tx: Tx) -> Bool {
  is_dated(was?.at, now.at, tx)
    and is_dated(was?.appeal?.at, now.appeal?.at, tx)
    and is_dated(was?.appeal?.ruling?.at, now.appeal?.ruling?.at, tx)
}

// Something new has this change's time, and anything else keeps the time that it had.
fn is_dated(was: Moment?, now: Moment?, tx: Tx) -> Bool { now is none or now == (was else tx.now) }

// ## Officials and plots

fn registrar_appoints(before: State, after: State, tx: Tx) -> Bool {
  after.duties.all_changes(before.duties, (_, _, _) => tx.role >= registrar_role)
}

fn registrar_keeps_plots(before: State, after: State, tx: Tx) -> Bool {
  after.plots.all_changes(before.plots, (_, was, now) => match (was, now) {
    (none, some(plot)) | (some(plot), none) =>
      tx.role >= registrar_role and plot.findings.is_empty()
    else => true
  })
}

fn findings_only_grow(before: State, after: State, tx: Tx) -> Bool {
  after.plots.all_changes(before.plots, (_, was, now) => match (was, now) {
    (some(earlier), some(plot)) => {
      before.duties.get(tx.user_id)?.inspector == true
        and plot.owner != tx.user_id
        and plot.findings.last() is some(added)
        and added.inspector == tx.user_id
        and plot == Plot { ..earlier, findings: earlier.findings + [added] }
    }
    else => true
  })
}

fn stakeholders_only_condemn(before: State, after: State, tx: Tx) -> Bool {
  after.plots.all_changes(before.plots, (id, _, now) => match now?.findings.last() {
    some(added) => (added.observation is :health_test(made) and made.outcome == :positive)
      or not before.has_stake(tx.user_id, id)
    none => true
  })
}

// ## Harvests

fn harvests_own_plot(before: State, after: State, tx: Tx) -> Bool {
  after.lots.all_changes(before.lots, (_, was, now) => match (was, now) {
    (none, some(lot)) if lot.source is :harvest => {
      lot.origins.size == 1
        and lot.origins[0].season == season_at(tx.now)
        and after.plots.get(lot.origins[0].plot) is some(plot)
        and plot.owner == tx.user_id
        and lot.owner == tx.user_id
        and lot.kind == plot.kind
    }
    else => true
  })
}

fn harvests_add_up(before: State, after: State) -> Bool {
  after.lots.totals_match(
    before.lots,
    key: lot => lot.origins[0],
    amount: lot => lot.harvested(),
    totals: after.harvested,
    totals_before: before.harvested,
    total: total => total,
  )
}

// A total that a recount of the vines has left over the yield may come down by steps.
fn harvests_are_plausible(before: State, after: State) -> Bool {
  after.harvested.all_changes(before.harvested, (origin, was, total) => {
    (total else 0) < (was else 0)
      or (after.plots.get(origin.plot)?.plausible_yield(origin.season) is some(most)
        and (total else 0) <= most)
  })
}

fn past_totals_only_fall(before: State, after: State, tx: Tx) -> Bool {
  after.harvested.all_changes(before.harvested, (origin, was, total) => {
    origin.season == season_at(tx.now) or (total else 0) <= (was else 0)
  })
}

// ## Changes to a lot

fn lots_get_used_or_corrected(before: State, after: State, tx: Tx) -> Bool {
  after.lots.all_changes(before.lots, (_, was, now) => match (was, now) {
    (none, _) => true
    (some(_), none) => false
    (some(earlier), some(lot)) => {
      is_used = lot.used >= earlier.used and lot == Lot { ..earlier, used: lot.used }
      is_corrected = earlier.source is :harvest
        and lot.count != earlier.count
        and lot == Lot { ..earlier, count: lot.count, correction: lot.correction }
      earlier.owner == tx.user_id and (is_used or is_corrected)
    }
  })
}

fn corrections_are_recorded(before: State, after: State, tx: Tx) -> Bool {
  after.lots.all_changes(before.lots, (_, was, now) => match (was, now) {
    (some(earlier), some(lot)) if lot.count != earlier.count => {
      lot.correction is some(latest)
        and latest.at == tx.now
        and latest.declared == (earlier.correction?.declared else earlier.count)
    }
    else => now?.correction == was?.correction
  })
}

fn corrections_stand_alone(before: State, after: State) -> Bool {
  after.lots.all_changes(before.lots, (id, was, now) => match (was, now) {
    (some(earlier), some(lot)) if lot.count != earlier.count => {
      after.lots.all_changes(before.lots, (changed, _, _) => changed == id)
        and after.purchases.all_changes(before.purchases, (_, _, _) => false)
        and after.batches.all_changes(before.batches, (_, _, _) => false)
        and after.series.all_changes(before.series, (_, _, _) => false)
    }
    else => true
  })
}

// ## Drawing cuttings from a lot

// This doesn't call `Lot.use_by`, so that one slip can't get past both the code and its rule.
fn draws_are_fresh(before: State, after: State, tx: Tx) -> Bool {
  today = time.date(tx.now)
  oldest_season = if today.month <= 9 { today.year - 1 } else { today.year }
  after.lots.all_changes(before.lots, (_, was, now) => match was {
    some(lot) if now?.used != lot.used => lot.origins.all(origin => origin.season >= oldest_season)
    else => true
  })
}

// The stock of each kind goes up by what's harvested, and down by one for each graft.
fn conserves(before: State, after: State, kind: Kind) -> Bool {
  grafted = after.batches.total_change(before.batches, batch => batch.grafts)
  after.lots.total_change(before.lots, lot => lot.net_stock(kind)) == -grafted
}

fn lots_keep_origins(before: State, after: State) -> Bool {
  after.lots.all_changes(before.lots, (_, was, now) => match (was, now) {
    (none, some(lot)) =>
      lot.parts().all(part => was_drawn(before, after, part, lot.kind, lot.origins))
    else => true
  })
}

// Whether this change took `part` from a lot of that kind, whose origins are all among `origins`.
fn was_drawn(before: State, after: State, part: Part, kind: Kind, origins: [Origin]) -> Bool {
  before.lots.get(part.lot) is some(parent)
    and after.lots.get(part.lot) is some(drawn)
    and drawn.used - parent.used >= part.count
    and parent.kind == kind
    and parent.origins.all(origin => origins.has(origin))
}

fn lots_are_their_parts(before: State, after: State) -> Bool {
  after.lots.all_changes(before.lots, (_, was, now) => match (was, now) {
    (none, some(lot)) => lot.source.explains(lot.count)
    else => true
  })
}

fn lots_list_draws(before: State, after: State) -> Bool {
  after.lots.all_changes(before.lots, (_, was, now) => match (was, now) {
    (none, some(lot)) if lot.source is not :harvest => draws_only(before, after, lot.parts())
    else => true
  })
}

fn draws_only(before: State, after: State, parts: [Part]) -> Bool {
  after.lots.all_changes(
    before.lots,
    (id, was, _) => was is none or parts.any(part => part.lot == id),
  )
}

fn batches_list_draws(before: State, after: State) -> Bool {
  after.batches.all_changes(before.batches, (_, was, now) => match (was, now) {
    (none, some(batch)) => after.lots.all_changes(before.lots, (id, lot, _) => {
      lot is none or id == batch.scion.lot or id == batch.rootstock.lot
    })
    else => true
  })
}

fn lots_keep_variety(before: State, after: State) -> Bool {
  after.lots.all_changes(before.lots, (_, was, now) => match (was, now) {
    (none, some(lot)) => match lot.source {
      :harvest => before.plots.get(lot.origins[0].plot)?.variety == lot.variety
      :purchase(part) => before.lots.get(part.lot)?.variety == lot.variety
      :bundle(parts) => are_of_variety(before, parts, lot.variety)
    }
    else => true
  })
}

fn are_of_variety(state: State, parts: [Part], variety: Str) -> Bool {
  key = unicode.name_key(variety)
  parts.all(
    part => state.lots.get(part.lot) is some(parent) and unicode.name_key(parent.variety) == key
  )
}

fn grafts_keep_varieties(before: State, after: State) -> Bool {
  after.batches.all_changes(before.batches, (_, was, now) => match (was, now) {
    (none, some(batch)) => {
      before.lots.get(batch.scion.lot)?.variety == batch.scion.variety
        and before.lots.get(batch.rootstock.lot)?.variety == batch.rootstock.variety
    }
    else => true
  })
}

// ## Purchases

fn registrar_admits(before: State, after: State, tx: Tx) -> Bool {
  after.admissions.all_changes(before.admissions, (_, _, _) => tx.role >= registrar_role)
}

fn buyers_are_admitted(before: State, after: State) -> Bool {
  after.purchases.all_new_values(
    before.purchases,
    purchase => purchase.buyer,
    id => before.is_admitted(id),
  )
}

fn purchases_settle_once(before: State, after: State, tx: Tx) -> Bool {
  after.purchases.all_changes(before.purchases, (_, was, now) => match (was, now) {
    (_, none) => false
    (none, some(purchase)) => {
      purchase.buyer == tx.user_id
        and before.lots.get(purchase.part.lot)?.owner == purchase.seller
        and purchase.settlement is :pending
    }
    (some(earlier), some(purchase)) => {
      earlier == Purchase { ..purchase, settlement: :pending }
        and (tx.user_id == purchase.seller
          or (tx.user_id == purchase.buyer and purchase.settlement is :canceled))
    }
  })
}

fn buyers_get_their_lots(before: State, after: State) -> Bool {
  after.purchases.all_changes(before.purchases, (id, _, now) => match now {
    some(purchase) if purchase.settlement is :confirmed(lot_id) => {
      not before.lots.has(lot_id)
        and after.lots.get(lot_id) is some(lot)
        and lot.owner == purchase.buyer
        and lot.source == :purchase(purchase.part)
        and after.purchases.all_changes(before.purchases, (other_id, _, other) => {
          other_id == id or other?.settlement != purchase.settlement
        })
    }
    else => true
  })
}

fn lots_stay_unless_sold(before: State, after: State, tx: Tx) -> Bool {
  after.lots.all_changes(before.lots, (id, was, now) => match (was, now) {
    (none, some(lot)) => if lot.source is :purchase(_) {
      confirms_sale(before, after, id)
    } else {
      lot.owner == tx.user_id
    }
    else => true
  })
}

// Whether this change confirms some purchase, with that lot as what the buyer got.
fn confirms_sale(before: State, after: State, lot_id: Str) -> Bool {
  not after.purchases.all_changes(before.purchases, (_, _, now) => {
    not (now?.settlement is some(:confirmed(bought)) and bought == lot_id)
  })
}

// ## Batches

fn grafts_take_both_kinds(before: State, after: State, tx: Tx) -> Bool {
  after.batches.all_changes(before.batches, (_, was, now) => match (was, now) {
    (none, some(batch)) => {
      scions = Part { lot: batch.scion.lot, count: batch.grafts }
      rootstocks = Part { lot: batch.rootstock.lot, count: batch.grafts }
      batch.owner == tx.user_id
        and was_drawn(before, after, scions, :scion, batch.origins)
        and was_drawn(before, after, rootstocks, :rootstock, batch.origins)
    }
    else => true
  })
}

fn batches_keep_ingredients(before: State, after: State, tx: Tx) -> Bool {
  after.batches.all_changes(before.batches, (_, was, now) => match (was, now) {
    (none, _) => true
    (some(_), none) => false
    (some(earlier), some(batch)) => {
      (batch.owner, batch.scion, batch.rootstock, batch.origins, batch.grafts)
          == (earlier.owner, earlier.scion, earlier.rootstock, earlier.origins, earlier.grafts)
        and (batch.survivors == earlier.survivors or batch.owner == tx.user_id)
    }
  })
}

// ## Labels

fn numbers_are_fresh(before: State, after: State) -> Bool {
  after.last_label >= before.last_label
    and after.series.all_changes(before.series, (first, was, now) => match (was, now) {
      (none, some(series)) => {
        is_only_new_series = after.series.all_changes(
          before.series,
          (other, earlier, _) => other == first or earlier is not none,
        )
        first > before.last_label
          and after.last_label - first == series.count - 1
          and is_only_new_series
      }
      else => true
    })
}

fn labels_fit_survivors(before: State, after: State) -> Bool {
  totals_add_up = after.series.totals_match(
    before.series,
    key: series => series.batch,
    amount: series => if series.is_surrendered { series.delivered } else { series.count },
    totals: after.batches,
    totals_before: before.batches,
    total: batch => batch.labeled,
  )

  totals_add_up and after.batches.all_changes(before.batches, (_, _, now) => {
    now is some(batch) and batch.labeled <= (batch.survivors else 0)
  })
}

fn labels_are_impartial(before: State, after: State, tx: Tx) -> Bool {
  after.series.all_changes(before.series, (_, was, now) => match (was, now) {
    (none, some(series)) => {
      series.certifier == tx.user_id
        and before.batches.get(series.batch) is some(batch)
        and is_impartial_certifier(before, tx.user_id, batch)
    }
    else => true
  })
}

// This doesn't call `Plot.involves`, so that one slip can't get past both the code and its rule.
fn is_impartial_certifier(state: State, member_id: Str, batch: Batch) -> Bool {
  state.duties.get(member_id)?.certifier == true
    and batch.owner != member_id
    and batch.origins.all(origin => {
      state.plots.get(origin.plot) is some(plot)
        and plot.owner != member_id
        and plot.findings.all(found => found.inspector != member_id)
    })
}

fn labels_are_earned(before: State, after: State) -> Bool {
  after.series.all_changes(before.series, (_, was, now) => match (was, now) {
    (none, some(series)) => {
      series.grade != :unfit
        and before.batches.get(series.batch) is some(batch)
        and batch.origins.all(origin => series.grade.rank <= before.origin_grade(origin).rank)
    }
    else => true
  })
}

fn labels_obey_orders(before: State, after: State) -> Bool {
  after.series.all_changes(before.series, (_, was, now) => match (was, now) {
    (none, some(series)) =>
      before.batches.get(series.batch) is some(batch) and obeys_orders(before, series, batch)
    else => true
  })
}

fn obeys_orders(state: State, series: Series, batch: Batch) -> Bool {
  batch.orders.all(
    given => not given.stands() or match given.measure {
      :downgrade(to) => series.grade.rank <= to.rank
      :retest(retest) =>
        state.plots.get(retest.plot) is some(plot) and retest.is_done(plot.findings)
    }
  )
}

fn series_only_get_used(before: State, after: State, tx: Tx) -> Bool {
  after.series.all_changes(before.series, (_, was, now) => match (was, now) {
    (none, _) => true
    (some(_), none) => false
    (some(earlier), some(series)) => {
      (series.batch, series.count, series.grade, series.certifier, series.at)
          == (earlier.batch, earlier.count, earlier.grade, earlier.certifier, earlier.at)
        and (series.is_surrendered or not earlier.is_surrendered)
        and before.batches.get(earlier.batch)?.owner == tx.user_id
    }
  })
}

// ## Deliveries

fn deliveries_return_once(before: State, after: State, tx: Tx) -> Bool {
  after.deliveries.all_changes(before.deliveries, (_, was, now) => match (was, now) {
    (_, none) => false
    (none, some(delivery)) => {
      delivery.owner == tx.user_id
        and before.batches.get(delivery.batch)?.owner == tx.user_id
        and delivery.returned_at is none
    }
    (some(earlier), some(delivery)) =>
      earlier == Delivery { ..delivery, returned_at: none } and earlier.owner == tx.user_id
  })
}

// This doesn't call `Series.status`, so that one slip can't get past both the code and its rule.
fn deliveries_are_valid(before: State, after: State) -> Bool {
  after.deliveries.all_changes(before.deliveries, (_, was, now) => match (was, now) {
    (none, some(delivery)) => {
      before.series.get(delivery.series) is some(series)
        and series.batch == delivery.batch
        and delivery.series <= delivery.first
        and delivery.last - delivery.series < series.count
        and not series.is_surrendered
        and before.batches.get(series.batch) is some(batch)
        and batch.origins.all(origin => series.grade.rank <= before.origin_grade(origin).rank)
        and obeys_orders(before, series, batch)
    }
    else => true
  })
}

// A surrendered series still counts these against its batch's survivors.
fn deliveries_add_up(before: State, after: State) -> Bool {
  series_add_up = after.deliveries.totals_match(
    before.deliveries,
    key: delivery => delivery.series,
    amount: delivery => if delivery.returned_at is none { delivery.count() } else { 0 },
    totals: after.series,
    totals_before: before.series,
    total: series => series.delivered,
  )

  series_add_up
    and after.series.totals_match(
      before.series,
      key: series => series.batch,
      amount: series => series.delivered,
      totals: after.batches,
      totals_before: before.batches,
      total: batch => batch.delivered,
    )
}

fn deliveries_take_free_labels(before: State, after: State) -> Bool {
  after.deliveries.all_changes(before.deliveries, (_, was, now) => match (was, now) {
    (none, some(delivery)) => before.delivery_among(delivery.first, delivery.last) is none
    else => true
  })
}

// ## Orders and appeals

fn orders_follow_procedure(before: State, after: State, tx: Tx) -> Bool {
  after.batches.all_changes(before.batches, (_, was, now) => match (was, now) {
    (some(earlier), some(batch)) => batch.orders == earlier.orders
      or adds_order(before, after, tx, earlier, batch.orders)
      or advances_appeals(before, tx, earlier, batch.orders)
    (none, some(batch)) => batch.orders.is_empty()
    (_, none) => false
  })
}

fn adds_order(before: State, after: State, tx: Tx, earlier: Batch, orders: List<Order>) -> Bool {
  orders.last() is some(added)
    and orders == earlier.orders + [added]
    and added.certifier == tx.user_id
    and is_impartial_certifier(before, tx.user_id, earlier)
    and starts_in_force(after, earlier, added)
}

// A new order has no appeal, and a new retest waits for a mother plot's very next test.
fn starts_in_force(state: State, batch: Batch, added: Order) -> Bool {
  added.appeal is none and match added.measure {
    :downgrade(_) => true
    :retest(retest) => {
      batch.origins.any(origin => origin.plot == retest.plot)
        and state.plots.get(retest.plot) is some(plot)
        and retest.findings_before == plot.findings.size
    }
  }
}

fn advances_appeals(before: State, tx: Tx, earlier: Batch, orders: List<Order>) -> Bool {
  orders.size == earlier.orders.size and every at in 0..orders.size {
    orders[at] == earlier.orders[at]
      or advances_appeal(before, tx, earlier, earlier.orders[at], orders[at])
  }
}

fn advances_appeal(before: State, tx: Tx, batch: Batch, was: Order, now: Order) -> Bool {
  appeal = now.appeal else return false
  match appeal.ruling {
    none => was == Order { ..now, appeal: none }
      and tx.user_id == batch.owner
      and tx.now < was.at + appeal_period
    some(ruling) => {
      was == Order { ..now, appeal: Appeal { ..appeal, ruling: none } }
        and ruling.certifier == tx.user_id
        and was.certifier != tx.user_id
        and is_impartial_certifier(before, tx.user_id, batch)
    }
  }
}

// ## Quotas

fn is_within_quota(before: State, after: State, quota: Int) -> Bool {
  State { lots, purchases, batches, deliveries, .. } = after
  lots.all_new_values(
    before.lots,
    lot => lot.owner,
    id => lots.count_by(it => it.owner, id) <= quota,
  )
    and purchases.all_new_values(
      before.purchases,
      purchase => purchase.buyer,
      id => purchases.count_by(it => it.buyer, id) <= quota,
    )
    and batches.all_new_values(
      before.batches,
      batch => batch.owner,
      id => batches.count_by(it => it.owner, id) <= quota,
    )
    and deliveries.all_new_values(
      before.deliveries,
      delivery => delivery.owner,
      id => deliveries.count_by(it => it.owner, id) <= quota,
    )
}
