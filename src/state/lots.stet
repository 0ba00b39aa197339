// Lots of cuttings, which start as harvests and may be mixed into bundles.
part of state

data LotIndexes { owner: store.Index<Text> }

LotIndexes is store.Indexes<Text, Lot> {
  fn add_keys(edit self, _id: Text, lot: Lot) { @owner.add(lot.owner) }
}

// Returns the new lot's id.
pub fn State.harvest(edit self, edit tx: Tx, plot_id: Str, count: Count) -> Text {
  plot = error.found(@plots.get(plot_id))
  check_owner(tx, plot.owner)
  origin = Origin { plot: plot_id, season: season_at(tx.now) }
  so_far = @harvested.get(origin) else 0
  check_yield(plot, origin.season, so_far, count)

  id = tx.new_id()
  @lots.insert(id, Lot {
    owner: tx.user_id,
    kind: plot.kind,
    variety: plot.variety,
    source: :harvest,
    origins: [origin],
    at: tx.now,
    count,
  })

  @harvested.put(origin, so_far + count)
  id
}

// Fails unless the plot could bear `more` cuttings in the present season, on top of `so_far`.
fn check_yield(plot: Plot, season: Season, so_far: Int, more: Int) {
  most = plot.plausible_yield(season)
    else fail error.conflict("no inspector has visited the plot this season", code: "not_inspected")

  if more > most - so_far {
    fail error.conflict(
      "the plot can yield {most} cuttings this season, and {so_far} are declared",
      code: "implausible_yield",
    )
  }
}

// Gives a harvest its true count. Only a higher one has to fit the yield, since a total that's
// over may take several corrections to bring back.
pub fn State.correct_harvest(edit self, tx: Tx, id: Str, count: Count) {
  // The rules would allow any count. It's the one that was sent, and `left` moves with it.
  claim if succeeds {
    (old @lots).row(id) is some(earlier)
      and @lots.row(id) is some(corrected)
      and corrected.count == count
      and corrected.left() - earlier.left() == count - earlier.count
      and (count != earlier.count or corrected == earlier)
  }

  // No date and no finding keeps a grower from giving up cuttings that they haven't used.
  claim if (old @lots).row(id) is some(earlier)
      and earlier.owner == tx.user_id
      and earlier.source is :harvest
      and earlier.used <= count <= earlier.count {
    succeeds
  }

  lot = @own_lot(tx, id)
  if lot.source is not :harvest {
    fail error.conflict("only a harvest's count can be corrected", code: "not_a_harvest")
  }

  if count == lot.count { return }
  if count < lot.used {
    fail error.conflict(
      "{lot.used} of its cuttings are already grafted, bundled or sold",
      code: "fewer_than_used",
    )
  }

  origin = lot.origins[0]
  so_far = @harvested.get(origin) else 0
  added = count - lot.count
  if added > 0 {
    if origin.season != season_at(tx.now) {
      fail error.conflict("a harvest can't be raised once its season is over", code: "season_over")
    }

    check_yield(@mother_plot(origin.plot), origin.season, so_far, added)
  }

  correction = Correction { declared: lot.correction?.declared else lot.count, at: tx.now }
  @lots.put(id, Lot { ..lot, count, correction })
  @harvested.put(origin, so_far + added)
}

const max_origins = 50

// Mixes cuttings from the caller's lots into a new one, and returns its id.
pub fn State.bundle(edit self, edit tx: Tx, parts: Parts) -> Text {
  error.check(Set.of(parts.map(part => part.lot)).size == parts.size, "a lot is listed twice")
  first = @own_lot(tx, parts[0].lot)
  origins = @mixed_origins(tx, parts, first)
  var count = 0
  for at, part in parts {
    invariant count == parts[..at].sum(done => Int(done.count))

    // Only the listed lots are drawn from.
    invariant every id: Text {
      @lots.row(id) == (old @lots).row(id) or parts.any(listed => listed.lot == id)
    }

    invariant every id: Text {
      if (old @lots).row(id) is some(parent) {
        @lots.row(id) is some(drawn)
          and drawn.used >= parent.used
          and drawn == Lot { ..parent, used: drawn.used }
      } else {
        @lots.row(id) is none
      }
    }

    invariant every done in 0..at {
      (old @lots).row(parts[done].lot) is some(parent)
        and @lots.row(parts[done].lot) is some(drawn)
        and drawn.used - parent.used >= parts[done].count
    }

    _ = @draw(tx, part)
    count += part.count
  }

  if origins.size > max_origins or count > max_count {
    fail error.conflict(
      "a lot has at most {max_count} cuttings, from {max_origins} origins",
      code: "quota",
    )
  }

  id = tx.new_id()
  @lots.insert(id, Lot {
    ..first,
    source: :bundle(parts),
    origins,
    at: tx.now,
    count,
    used: 0,
    correction: none,
  })

  id
}

// Fails unless every part is of the same material as `first`.
fn State.mixed_origins(self, tx: Tx, parts: Parts, first: Lot) -> List<Origin> {
  claim if succeeds {
    every part in parts {
      @lots.row(part.lot) is some(parent)
        and parent.kind == first.kind
        and every origin in parent.origins { result.has(origin) }
    }
  }

  claim if succeeds { are_of_variety(self, parts, first.variety) }

  var origins = List<Origin>()
  for part in parts {
    lot = @own_lot(tx, part.lot)
    if lot.kind != first.kind or unicode.name_key(lot.variety) != unicode.name_key(first.variety) {
      fail error.conflict("a bundle has one kind and one variety", code: "mixed_material")
    }

    origins = merge(origins, lot.origins)
  }

  origins
}

fn State.own_lot(self, tx: Tx, id: Str) -> Lot {
  lot = error.found(@lots.get(id))
  check_owner(tx, lot.owner)
  lot
}

// Takes cuttings out of one of the caller's lots, and returns that lot.
fn State.draw(edit self, tx: Tx, part: Part) -> Lot {
  var lot = @own_lot(tx, part.lot)
  if time.date(tx.now) > lot.use_by() {
    fail error.conflict("a lot is past its use_by date", code: "expired")
  }

  if part.count > lot.left() {
    fail error.conflict(
      "{part.count} cuttings were asked of a lot that has {lot.left()} left",
      code: "not_enough_cuttings",
    )
  }

  lot.used += part.count
  @lots.put(part.lot, lot)
  lot
}

pub data LotReport { lot: Lot, grade: Grade, origins: List<Provenance> }

pub fn State.lot_report(self, viewer: Viewer, id: Str) -> LotReport {
  claim if @lots.row(id) is some(stored) and (viewer.is_official or stored.owner == viewer.id) {
    succeeds
  } else {
    fails error.Error(refusal) and identical(refusal, error.not_found())
  }

  claim if succeeds {
    @lots.row(id) == result.lot
      and result.grade == @lowest_grade(result.lot.origins)
      and result.origins == result.lot.origins.map(origin => @provenance(origin))
  }

  lot = error.found(@lots.get(id))
  viewer.check_may_see(lot.owner)
  LotReport {
    lot,
    grade: @lowest_grade(lot.origins),
    origins: lot.origins.map(origin => @provenance(origin)),
  }
}

pub fn State.list_lots<T: Owned>(
  self,
  viewer: Viewer,
  listing: Listing,
  search: Search,
  show: fn(Text, Lot) -> T?,
) -> store.Page<T> {
  claim succeeds == (viewer.may_list(listing) and @knows_plot_of(search))
  claim if succeeds and not viewer.is_official {
    every item in result.items {
      any id: Text {
        @lots.row(id) is some(lot)
          and lot.owner == viewer.id
          and identical(show(id, lot), some(item))
      }
    }
  }

  scope = viewer.scope(listing)
  @check_search(search)

  // With a row as large as a lot, the claim on who is shown it can't be proved of a plain `page`.
  scope.page_by_ids(@lots, it => it.owner, lot => search.finds(lot.origins), show)
}
