// Mother plots.
part of state

data PlotIndexes { owner: store.Index<Text>, reference: store.Index<Text> }

PlotIndexes is store.Indexes<Text, Plot> {
  fn add_keys(edit self, _id: Text, plot: Plot) {
    @owner.add(plot.owner)
    @reference.add_unique(plot.reference)
  }
}

// Returns the plot's id.
pub fn State.register_plot(edit self, edit tx: Tx, take plot: Plot) -> Text {
  check_registrar(tx)
  id = tx.new_id()
  if @plots.has_conflict(id, plot) {
    fail error.conflict("a plot already has that reference", code: "reference_taken")
  }

  @plots.insert(id, plot)
  id
}

// This undoes a mistaken registration.
pub fn State.remove_plot(edit self, tx: Tx, id: Str) {
  check_registrar(tx)
  if not error.found(@plots.get(id)).findings.is_empty() {
    fail error.conflict("a plot that has been inspected stays in the register", code: "inspected")
  }

  @plots.remove(id)
}

// Records a visit or a test in the present season.
pub fn State.record_finding(
  edit self,
  edit tx: Tx,
  id: Str,
  observation: Observation,
  remark: Remark?,
) -> Finding {
  // What an inspector finds on someone else's plot is always recorded, since refusing it could
  // leave sick vines with valid labels. If they have a stake in it, that goes for positive tests.
  claim if (old @duties).row(tx.user_id)?.inspector == true
      and (old @plots).row(id) is some(earlier)
      and earlier.owner != tx.user_id
      and ((observation is :health_test(made) and made.outcome == :positive)
        or not is_stakeholder(old self, tx.user_id, id)) {
    succeeds
      and result.observation == observation
      and @plots.row(id)?.findings == earlier.findings + [result]
  }

  claim if succeeds { result.season == season_at(tx.now) }

  plot = @plot_to_inspect(tx, id, observation)
  @add_finding(edit tx, id, plot, season_at(tx.now), observation, remark)
}

// Records a visit that replaces the last one of the season that has just ended.
pub fn State.correct_visit(
  edit self,
  edit tx: Tx,
  id: Str,
  visit: Visit,
  remark: Remark?,
) -> Finding {
  // It's recorded whenever another visit would be, if there's one to correct.
  claim if (old @duties).row(tx.user_id)?.inspector == true
      and (old @plots).row(id) is some(earlier)
      and earlier.owner != tx.user_id
      and not is_stakeholder(old self, tx.user_id, id)
      and has_visit_to_correct(earlier, tx.now) {
    succeeds
      and result.observation == :visit(visit)
      and @plots.row(id)?.findings == earlier.findings + [result]
  }

  claim if succeeds { result.season == season_at(tx.now) - 1 }

  plot = @plot_to_inspect(tx, id, :visit(visit))
  season = season_to_correct(plot, tx.now)
  @add_finding(edit tx, id, plot, season, :visit(visit), remark)
}

// Every finding starts here. Fails unless the caller may record this one.
fn State.plot_to_inspect(self, tx: Tx, id: Str, observation: Observation) -> Plot {
  if not @duties_of(tx.user_id).inspector { fail error.forbidden("only an inspector may do this") }
  plot = error.found(@plots.get(id))
  if plot.owner == tx.user_id {
    fail error.forbidden("nobody inspects their own plot", code: "conflict_of_interest")
  }

  is_positive = observation is :health_test(made) and made.outcome == :positive
  if not is_positive and @has_stake(tx.user_id, id) {
    fail error.forbidden(
      "you have a stake in this plot, and may only record a positive test",
      code: "conflict_of_interest",
    )
  }

  plot
}

fn State.add_finding(
  edit self,
  edit tx: Tx,
  id: Str,
  take plot: Plot,
  season: Season,
  observation: Observation,
  remark: Remark?,
) -> Finding {
  found = Finding { inspector: tx.user_id, at: tx.now, season, observation, remark }
  tx.allow_when_full()  // Growers can fill the store, and that mustn't keep their labels valid.
  plot.findings.push(found)
  @plots.put(id, plot)
  found
}

fn season_to_correct(plot: Plot, now: Moment) -> Season {
  if time.date(now).month != 4 {
    fail error.conflict("a visit can only be corrected during April", code: "nothing_to_correct")
  }

  ended = season_at(now) - 1
  if finding.last_visit(plot.findings, ended) is none {
    fail error.conflict("the plot had no visit last season", code: "nothing_to_correct")
  }

  ended
}

pub fn State.plot(self, viewer: Viewer, id: Str) -> Plot {
  claim if @plots.row(id) is some(stored) and (viewer.is_official or stored.owner == viewer.id) {
    succeeds
  } else {
    fails error.Error(refusal) and identical(refusal, error.not_found())
  }

  claim if succeeds { @plots.row(id) == result }

  plot = error.found(@plots.get(id))
  viewer.check_may_see(plot.owner)
  plot
}

pub fn State.list_plots<T: Owned>(
  self,
  viewer: Viewer,
  listing: Listing,
  show: fn(Text, Plot) -> T?,
) -> store.Page<T> {
  claim if succeeds and not viewer.is_official {
    every item in result.items {
      any id: Text {
        @plots.row(id) is some(plot)
          and plot.owner == viewer.id
          and identical(show(id, plot), some(item))
      }
    }
  }

  viewer.scope(listing).page(@plots, it => it.owner, _ => true, show)
}
