// Following cuttings back to their plots. Grades are worked out afresh each time, so a new finding
// reaches every lot and batch that it bears on at once.
part of state

fn State.mother_plot(self, id: Str) -> Plot {
  @plots.get(id) else panic("a plot that was harvested has a finding, and so is kept")
}

fn State.origin_grade(self, origin: Origin) -> Grade {
  // The rules call this too, so only this claim would notice if it graded the wrong evidence.
  claim @plots.row(origin.plot) is some(plot)
    and result == plot.limits(origin.season, @harvested.row(origin) else 0).grade()

  @mother_plot(origin.plot).limits(origin.season, @harvested.get(origin) else 0).grade()
}

fn State.lowest_grade(self, origins: [Origin]) -> Grade {
  claim every origin in origins { result.rank <= @origin_grade(origin).rank }
  claim origins.is_empty() or any origin in origins { result == @origin_grade(origin) }

  var lowest = Grade.initial
  for at, origin in origins {
    invariant every done in origins[..at] { lowest.rank <= @origin_grade(done).rank }
    invariant if at == 0 {
      lowest == :initial
    } else {
      any done in origins[..at] { lowest == @origin_grade(done) }
    }

    lowest = lower(lowest, @origin_grade(origin))
  }

  lowest
}

// The highest grade that the batch can claim.
fn State.batch_grade(self, batch: Batch) -> Grade {
  claim every origin in batch.origins { result.rank <= @origin_grade(origin).rank }
  claim result.rank <= order.ceiling(batch.orders).rank

  // A grower is never marked down without a cause.
  claim result == order.ceiling(batch.orders)
    or any origin in batch.origins { result == @origin_grade(origin) }

  lower(@lowest_grade(batch.origins), order.ceiling(batch.orders))
}

// What anyone who holds cuttings may know about where they came from. It leaves out how much the
// plot's owner harvested.
pub data Provenance is Json {
  plot: Text,
  reference: Text,
  kind: Kind,
  season: Int,
  grade: Grade,
  limits: Limits,
}

fn State.provenance(self, origin: Origin) -> Provenance {
  claim (result.plot, result.season) == (origin.plot, origin.season)
  claim result.grade == @origin_grade(origin)
  claim @plots.row(origin.plot) is some(plot)
    and (result.reference, result.kind) == (plot.reference, plot.kind)
    and result.limits == plot.limits(origin.season, @harvested.row(origin) else 0)

  plot = @mother_plot(origin.plot)
  limits = plot.limits(origin.season, @harvested.get(origin) else 0)
  Provenance {
    plot: origin.plot,
    reference: plot.reference,
    kind: plot.kind,
    season: origin.season,
    grade: limits.grade(),
    limits,
  }
}
