// Grafts and their survivors.
part of state

data BatchIndexes {
  owner: store.Index<Text>,
  appealed: store.Index<Moment>,
  judge: store.Index<Text>,  // whoever gave one of its orders, or ruled on one
}

BatchIndexes is store.Indexes<Text, Batch> {
  fn add_keys(edit self, _id: Text, batch: Batch) {
    claim every id: Text {
      @owner.has(id) == ((old @owner).has(id) or id == batch.owner)
    }

    claim every id: Text {
      @judge.has(id)
        == ((old @judge).has(id) or any given in batch.orders { gave_or_ruled_on(id, given) })
    }

    @owner.add(batch.owner)
    waiting_since = batch.orders.filter_map(given => given.pending_appeal()?.at).min()
    if waiting_since is some(since) { @appealed.add(since) }
    for given in batch.orders {
      @judge.add(given.certifier)
      if given.appeal?.ruling is some(ruling) { @judge.add(ruling.certifier) }
    }
  }
}

// Returns the new batch's id.
pub fn State.graft(
  edit self,
  edit tx: Tx,
  scion_lot: Str,
  rootstock_lot: Str,
  grafts: Count,
) -> Text {
  if @own_lot(tx, scion_lot).kind != :scion or @own_lot(tx, rootstock_lot).kind != :rootstock {
    fail error.conflict("a graft joins a scion to a rootstock", code: "wrong_kind")
  }

  scions = @draw(tx, Part { lot: scion_lot, count: grafts })
  rootstocks = @draw(tx, Part { lot: rootstock_lot, count: grafts })
  batch = Batch {
    owner: tx.user_id,
    scion: Ingredient { lot: scion_lot, variety: scions.variety },
    rootstock: Ingredient { lot: rootstock_lot, variety: rootstocks.variety },
    origins: merge(scions.origins, rootstocks.origins),
    at: tx.now,
    grafts,
  }

  id = tx.new_id()
  @batches.insert(id, batch)
  id
}

// A new count replaces the last one.
pub fn State.count_survivors(edit self, tx: Tx, id: Str, survivors: Tally) {
  batch = @own_batch(tx, id)
  if survivors > batch.grafts {
    fail error.conflict("only {batch.grafts} vines were grafted", code: "more_than_grafted")
  }

  if survivors < batch.labeled {
    fail error.conflict(
      "the batch has {batch.labeled} labels, and each needs a surviving vine",
      code: "fewer_than_labeled",
    )
  }

  @batches.put(id, Batch { ..batch, survivors })
}

fn State.own_batch(self, tx: Tx, id: Str) -> Batch {
  batch = error.found(@batches.get(id))
  check_owner(tx, batch.owner)
  batch
}

fn State.batch_comes_from(self, id: Str, plot: Str) -> Bool {
  claim @batches.row(id) is some(batch)
    and result == any origin in batch.origins { origin.plot == plot }

  @batches.read(id, batch => comes_from(batch.origins, plot)) else panic("a batch is never removed")
}

pub data BatchReport { batch: Batch, grade: Grade, awaits_retest: Bool, origins: List<Provenance> }

pub fn State.batch_report(self, viewer: Viewer, id: Str) -> BatchReport {
  claim if @batches.row(id) is some(stored) and (viewer.is_official or stored.owner == viewer.id) {
    succeeds
  } else {
    fails error.Error(refusal) and identical(refusal, error.not_found())
  }

  claim if succeeds {
    every origin in result.batch.origins { result.grade.rank <= @origin_grade(origin).rank }
  }

  claim if succeeds {
    @batches.row(id) == result.batch
      and result.grade == @batch_grade(result.batch)
      and result.awaits_retest == @awaits_retest(result.batch)
      and result.origins == result.batch.origins.map(origin => @provenance(origin))
  }

  batch = error.found(@batches.get(id))
  viewer.check_may_see(batch.owner)
  BatchReport {
    batch,
    grade: @batch_grade(batch),
    awaits_retest: @awaits_retest(batch),
    origins: batch.origins.map(origin => @provenance(origin)),
  }
}

pub fn State.list_batches<T: Owned>(
  self,
  viewer: Viewer,
  listing: Listing,
  search: Search,
  show: fn(Text, Batch) -> T?,
) -> store.Page<T> {
  claim succeeds == (viewer.may_list(listing) and @knows_plot_of(search))
  claim if succeeds and not viewer.is_official {
    every item in result.items {
      any id: Text {
        @batches.row(id) is some(batch)
          and batch.owner == viewer.id
          and identical(show(id, batch), some(item))
      }
    }
  }

  scope = viewer.scope(listing)
  @check_search(search)
  scope.page(@batches, it => it.owner, batch => search.finds(batch.origins), show)
}
