// An inspector's stake in a plot. It's worked out from lots, series and orders, which are never
// removed and never change hands, so it lasts for good.
part of state

// What a stake is, said of every row and with no index.
spec fn is_stakeholder(state: State, member_id: Str, plot: Str) -> Bool {
  holds_lot_from(state, member_id, plot)
    or labeled_batch_from(state, member_id, plot)
    or judged_batch_from(state, member_id, plot)
}

spec fn holds_lot_from(state: State, member_id: Str, plot: Str) -> Bool {
  any id: Text {
    state.lots.row(id) is some(lot)
      and lot.owner == member_id
      and any origin in lot.origins { origin.plot == plot }
  }
}

spec fn labeled_batch_from(state: State, member_id: Str, plot: Str) -> Bool {
  any first: Int {
    state.series.row(first) is some(series)
      and series.certifier == member_id
      and state.batches.row(series.batch) is some(batch)
      and any origin in batch.origins { origin.plot == plot }
  }
}

spec fn judged_batch_from(state: State, member_id: Str, plot: Str) -> Bool {
  any id: Text {
    state.batches.row(id) is some(batch)
      and (any given in batch.orders { gave_or_ruled_on(member_id, given) })
      and any origin in batch.origins { origin.plot == plot }
  }
}

spec fn gave_or_ruled_on(member_id: Str, given: Order) -> Bool {
  given.certifier == member_id
    or (given.appeal?.ruling is some(ruling) and ruling.certifier == member_id)
}

// This reads only the member's own lots, series and orders, so nobody else can make it slow.
fn State.has_stake(self, member_id: Str, plot: Str) -> Bool {
  claim result == is_stakeholder(self, member_id, plot)

  for id in @lots.all_with_key(it => it.owner, member_id).keys() {
    if @lots.read(id, lot => comes_from(lot.origins, plot)) == true { return true }
  }

  for first in @series.all_with_key(it => it.certifier, member_id).keys() {
    series = @series.get(first) else panic("the walk has just found it")
    if @batch_comes_from(series.batch, plot) { return true }
  }

  for id in @batches.all_with_key(it => it.judge, member_id).keys() {
    if @batch_comes_from(id, plot) { return true }
  }

  false
}
