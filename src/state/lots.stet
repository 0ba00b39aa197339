// Lots of cuttings, and the harvests that they start from.
part of state

data LotIndexes { owner: store.Index<Text> }

LotIndexes is store.Indexes<Text, Lot> {
  fn add_keys(edit self, _id: Text, lot: Lot) { @owner.add(lot.owner) }
}

// Returns the new lot's id.
pub fn State.harvest(edit self, edit tx: Tx, plot_id: Str, count: Count) -> Text {
  plot = error.found(@plots.get(plot_id))
  check_owner(tx, plot.owner)
  origin = Origin { plot: plot_id, season: season_at(tx.now) }
  most = plot.plausible_yield(origin.season)
    else fail error.conflict("no inspector has visited the plot this season", code: "not_inspected")

  so_far = @harvested.get(origin) else 0
  if count > most - so_far {
    fail error.conflict(
      "the plot can yield {most} cuttings this season, and {so_far} are declared",
      code: "implausible_yield",
    )
  }

  id = tx.new_id()
  @lots.insert(id, Lot {
    owner: tx.user_id,
    kind: plot.kind,
    variety: plot.variety,
    source: :harvest,
    origins: [origin],
    at: tx.now,
    count,
  })

  @harvested.put(origin, so_far + count)
  id
}

// Takes cuttings out of one of the caller's lots, and returns that lot.
fn State.draw(edit self, tx: Tx, part: Part) -> Lot {
  var lot = error.found(@lots.get(part.lot))
  check_owner(tx, lot.owner)
  if part.count > lot.left() {
    fail error.conflict(
      "{part.count} cuttings were asked of a lot that has {lot.left()} left",
      code: "not_enough_cuttings",
    )
  }

  lot.used += part.count
  @lots.put(part.lot, lot)
  lot
}

pub data LotReport { lot: Lot, grade: Grade, origins: List<Provenance> }

pub fn State.lot_report(self, viewer: Viewer, id: Str) -> LotReport {
  claim if succeeds { viewer.is_official or result.lot.owner == viewer.id }

  lot = error.found(@lots.get(id))
  viewer.check_may_see(lot.owner)
  LotReport {
    lot,
    grade: @lowest_grade(lot.origins),
    origins: lot.origins.map(origin => @provenance(origin)),
  }
}

pub fn State.list_lots<T: Owned>(
  self,
  viewer: Viewer,
  listing: Listing,
  show: fn(Text, Lot) -> T?,
) -> store.Page<T> {
  if viewer.lists_all(listing) { return @lots.all().page(listing.from, listing.limit, show) }
  @lots.all_with_key(it => it.owner, viewer.id).page(listing.from, listing.limit, show)
}
