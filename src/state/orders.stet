// Downgrades and retests.
part of state

const max_orders = 100

pub fn State.downgrade(edit self, tx: Tx, id: Str, to: Grade, reason: Remark) {
  batch = @batch_to_certify(tx, id)
  batch_grade = @batch_grade(batch)
  if to.rank >= batch_grade.rank {
    fail error.conflict("the batch's grade is {batch_grade}", code: "not_lower")
  }

  @add_order(tx, id, batch, :downgrade(to), reason)
}

pub fn State.order_retest(edit self, tx: Tx, id: Str, plot: Str, disease: Disease, reason: Remark) {
  batch = @batch_to_certify(tx, id)
  if not batch.origins.any(origin => origin.plot == plot) {
    fail error.conflict("that isn't one of the batch's mother plots", code: "not_a_mother_plot")
  }

  retest = Retest { plot, disease, findings_before: @mother_plot(plot).findings.size }
  @add_order(tx, id, batch, :retest(retest), reason)
}

fn State.add_order(
  edit self,
  tx: Tx,
  id: Str,
  take batch: Batch,
  take measure: Measure,
  reason: Remark,
) {
  if batch.orders.size >= max_orders {
    fail error.conflict("a batch has at most {max_orders} orders", code: "quota")
  }

  batch.orders.push(Order { certifier: tx.user_id, at: tx.now, reason, measure })
  @batches.put(id, batch)
}

fn State.awaits_retest(self, batch: Batch) -> Bool {
  batch.orders.any(given => {
    given.measure is :retest(retest) and not retest.is_done(@mother_plot(retest.plot).findings)
  })
}
