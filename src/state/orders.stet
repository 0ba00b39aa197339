// Downgrades, retests and appeals.
part of state

pub fn State.downgrade(edit self, edit tx: Tx, id: Str, to: Grade, reason: Remark) {
  // Nothing stops an impartial certifier from putting a limit on the batch's grade.
  // Whatever else holds the batch down today may be gone tomorrow.
  claim if (old @batches).row(id) is some(earlier)
      and is_impartial_certifier(old self, tx.user_id, earlier)
      and to != :initial {
    succeeds
      and @batches.row(id)?.orders
        == earlier.orders
          + [Order { certifier: tx.user_id, at: tx.now, reason, measure: :downgrade(to) }]
  }

  // The order takes effect at once.
  claim if succeeds {
    @batches.row(id) is some(batch) and order.ceiling(batch.orders).rank <= to.rank
  }

  batch = @batch_to_certify(tx, id)
  if to == :initial {
    fail error.conflict("initial is the highest grade", code: "not_lower")
  }

  @add_order(edit tx, id, batch, :downgrade(to), reason)
}

pub fn State.order_retest(
  edit self,
  edit tx: Tx,
  id: Str,
  plot: Str,
  disease: Disease,
  reason: Remark,
) {
  // Nothing stops an impartial certifier from having a mother plot retested.
  claim if (old @batches).row(id) is some(earlier)
      and is_impartial_certifier(old self, tx.user_id, earlier)
      and earlier.origins.any(origin => origin.plot == plot) {
    succeeds
  }

  // The order takes effect at once, since no test that's already on record answers it.
  claim if succeeds {
    @batches.row(id)?.orders.last() is some(given)
      and given.stands()
      and given.measure is :retest(retest)
      and (retest.plot, retest.disease) == (plot, disease)
      and @plots.row(plot) is some(tested)
      and not retest.is_done(tested.findings)
  }

  batch = @batch_to_certify(tx, id)
  if not comes_from(batch.origins, plot) {
    fail error.conflict("that isn't one of the batch's mother plots", code: "not_a_mother_plot")
  }

  retest = Retest { plot, disease, findings_before: @mother_plot(plot).findings.size }
  @add_order(edit tx, id, batch, :retest(retest), reason)
}

fn State.add_order(
  edit self,
  edit tx: Tx,
  id: Str,
  take batch: Batch,
  take measure: Measure,
  reason: Remark,
) {
  tx.allow_when_full()  // Growers can fill the store, and that mustn't keep their labels valid.
  batch.orders.push(Order { certifier: tx.user_id, at: tx.now, reason, measure })
  @batches.put(id, batch)
}

fn State.awaits_retest(self, batch: Batch) -> Bool {
  claim result == any given in batch.orders {
    given.stands()
      and given.measure is :retest(retest)
      and not (@plots.row(retest.plot) is some(plot) and retest.is_done(plot.findings))
  }

  batch.orders.any(given => {
    given.stands()
      and given.measure is :retest(retest)
      and not retest.is_done(@mother_plot(retest.plot).findings)
  })
}

// A batch's orders are numbered from 1.
fn order_index(batch: Batch, number: Int) -> Int {
  if not (1 <= number <= batch.orders.size) { fail error.not_found() }
  number - 1
}

pub fn State.appeal(edit self, tx: Tx, id: Str, number: Int, grounds: Remark) {
  var batch = @own_batch(tx, id)
  at = order_index(batch, number)
  if batch.orders[at].appeal is not none {
    fail error.conflict("an order can be appealed only once", code: "already_appealed")
  }

  if tx.now >= batch.orders[at].at + appeal_period {
    fail error.conflict("an order can be appealed for 30 days", code: "too_late")
  }

  batch.orders[at].appeal = Appeal { at: tx.now, grounds }
  @batches.put(id, batch)
}

pub fn State.rule_on_appeal(
  edit self,
  tx: Tx,
  id: Str,
  number: Int,
  verdict: Verdict,
  reason: Remark,
) {
  var batch = @batch_to_certify(tx, id)
  at = order_index(batch, number)
  if batch.orders[at].certifier == tx.user_id {
    fail error.forbidden("another certifier has to hear this appeal", code: "conflict_of_interest")
  }

  appeal = batch.orders[at].pending_appeal()
    else fail error.conflict("no appeal awaits a ruling", code: "no_appeal")

  ruling = Ruling { certifier: tx.user_id, at: tx.now, verdict, reason }
  batch.orders[at].appeal = Appeal { ..appeal, ruling }
  @batches.put(id, batch)
}

// The batches that await a ruling, starting with the one that has waited longest.
pub fn State.list_appealed<T: Owned>(
  self,
  viewer: Viewer,
  paging: Paging,
  show: fn(Text, Batch) -> T?,
) -> store.Page<T> {
  claim if succeeds { viewer.is_official }

  if not viewer.is_official { fail error.forbidden("only an official may list appeals") }
  @batches.all_by(it => it.appealed).page(paging.from, paging.limit, show)
}
