// Mother plots.
part of state

data PlotIndexes { owner: store.Index<Text>, reference: store.Index<Text> }

PlotIndexes is store.Indexes<Text, Plot> {
  fn add_keys(edit self, _id: Text, plot: Plot) {
    @owner.add(plot.owner)
    @reference.add_unique(plot.reference)
  }
}

// Returns the plot's id.
pub fn State.register_plot(edit self, edit tx: Tx, take plot: Plot) -> Text {
  check_registrar(tx)
  id = tx.new_id()
  if @plots.has_conflict(id, plot) {
    fail error.conflict("a plot already has that reference", code: "reference_taken")
  }

  @plots.insert(id, plot)
  id
}

// This undoes a mistaken registration.
pub fn State.remove_plot(edit self, tx: Tx, id: Str) {
  check_registrar(tx)
  _ = error.found(@plots.get(id))
  @plots.remove(id)
}

pub fn State.plot(self, viewer: Viewer, id: Str) -> Plot {
  claim if succeeds { viewer.is_official or result.owner == viewer.id }

  plot = error.found(@plots.get(id))
  viewer.check_may_see(plot.owner)
  plot
}

pub fn State.list_plots<T: Owned>(
  self,
  viewer: Viewer,
  listing: Listing,
  show: fn(Text, Plot) -> T?,
) -> store.Page<T> {
  if viewer.lists_all(listing) { return @plots.all().page(listing.from, listing.limit, show) }
  @plots.all_with_key(it => it.owner, viewer.id).page(listing.from, listing.limit, show)
}
