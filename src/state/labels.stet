// Numbered labels.
part of state

data SeriesIndexes { batch: store.Index<Text>, certifier: store.Index<Text> }

SeriesIndexes is store.Indexes<Int, Series> {
  fn add_keys(edit self, _first: Int, series: Series) {
    @batch.add(series.batch)
    @certifier.add(series.certifier)
  }
}

// The certifier names the grade, so that they never sign for one that changed after they looked.
// Returns the first label's number.
pub fn State.issue_labels(
  edit self,
  tx: Tx,
  id: Str,
  grade: Grade,
  count: Count,
  labels_from: Int,
) -> Int {
  claim if succeeds {
    result == max(labels_from, old @last_label + 1)
      and @series.row(result)?.count == count
      and @last_label == result + count - 1
  }

  batch = @batch_to_certify(tx, id)
  if @awaits_retest(batch) {
    fail error.conflict("the batch awaits a retest", code: "awaits_retest")
  }

  batch_grade = @batch_grade(batch)
  if batch_grade == :unfit { fail error.conflict("the batch is unfit", code: "unfit") }
  if grade != batch_grade {
    fail error.conflict("the batch's grade is {batch_grade}", code: "wrong_grade")
  }

  unlabeled = (batch.survivors else 0) - batch.labeled
  if count > unlabeled {
    fail error.conflict("{unlabeled} surviving vines have no label", code: "not_enough_survivors")
  }

  first = max(labels_from, @last_label + 1)
  @series.insert(first, Series { batch: id, count, grade, certifier: tx.user_id, at: tx.now })
  @last_label = first + count - 1
  @batches.put(id, Batch { ..batch, labeled: batch.labeled + count })
  first
}

// The grower hands back the labels that aren't out, so those vines can be labeled or counted again.
pub fn State.surrender_labels(edit self, tx: Tx, first: Int) {
  series = error.found(@series.get(first))
  batch = @own_batch(tx, series.batch)
  if series.is_surrendered {
    fail error.conflict("the series is already surrendered", code: "surrendered")
  }

  handed_back = series.count - series.delivered
  if handed_back == 0 {
    fail error.conflict("every label of the series is out", code: "delivered")
  }

  @series.put(first, Series { ..series, is_surrendered: true })
  @batches.put(series.batch, Batch { ..batch, labeled: batch.labeled - handed_back })
}

// The series that has this label, and its first label's number.
fn State.series_of(self, number: Int) -> (Int, Series) {
  first = error.found(@series.all().through(number).reversed().limit(1).keys().first())
  series = @series.get(first) else panic("the walk has just found it")
  if number - first >= series.count { fail error.not_found() }
  (first, series)
}

// What anyone may learn from a label's number. Numbers are easy to guess, so it names nobody.
pub data Label is Json {
  number: Int,
  grade: Grade,
  status: Status,
  scion: Text,
  rootstock: Text,
  issued_at: Moment,
}

pub fn State.label(self, number: Int) -> Label {
  // A label tells a buyer what its own series and batch say.
  claim if succeeds {
    any first: Int {
      @series.row(first) is some(series)
        and first <= number < first + series.count
        and @batches.row(series.batch) is some(batch)
        and (result.number, result.grade, result.issued_at) == (number, series.grade, series.at)
        and result.status
          == series.status(@batch_grade(batch), @awaits_retest(batch), @is_out(number))
        and result.scion == batch.scion.variety
        and result.rootstock == batch.rootstock.variety
    }
  }

  claim if succeeds and result.status == :valid {
    any first: Int {
      @series.row(first) is some(series)
        and first <= number < first + series.count
        and (not series.is_surrendered or @is_out(number))
        and @batches.row(series.batch) is some(batch)
        and not @awaits_retest(batch)
        and result.grade.rank <= order.ceiling(batch.orders).rank
        and every origin in batch.origins { result.grade.rank <= @origin_grade(origin).rank }
    }
  }

  // A label that's in a customer's vineyard is never said to have been handed back.
  claim if succeeds and result.status == :surrendered and @has_no_label_out_twice() {
    every id: Text { not @has_out(id, number, number) }
  }

  (_, series) = @series_of(number)
  batch = @batches.get(series.batch) else panic("a batch is never removed")
  Label {
    number,
    grade: series.grade,
    status: series.status(@batch_grade(batch), @awaits_retest(batch), @is_out(number)),
    scion: batch.scion.variety,
    rootstock: batch.rootstock.variety,
    issued_at: series.at,
  }
}

// Where a label came from, and where it went if it's out.
pub data Trace is Json { batch: Text, series: Int, delivery: Text? }

pub fn State.trace_label(self, viewer: Viewer, number: Int) -> Trace {
  claim if succeeds {
    @series.row(result.series) is some(series)
      and result.series <= number < result.series + series.count
      and result.batch == series.batch
      and @batches.row(series.batch) is some(batch)
      and (viewer.is_official or batch.owner == viewer.id)
  } else {
    fails error.Error(refusal) and identical(refusal, error.not_found())
  }

  claim if succeeds and @has_no_label_out_twice() {
    every id: Text { (result.delivery == id) == @has_out(id, number, number) }
  }

  (first, series) = @series_of(number)
  batch = @batches.get(series.batch) else panic("a batch is never removed")
  viewer.check_may_see(batch.owner)
  Trace { batch: series.batch, series: first, delivery: @delivery_among(number, number) }
}

pub data SeriesReport { first: Int, series: Series, status: Status }

pub fn State.series_report(self, viewer: Viewer, first: Int) -> SeriesReport {
  claim if succeeds {
    result.first == first
      and @series.row(first) == result.series
      and @batches.row(result.series.batch) is some(batch)
      and result.status == result.series.status(@batch_grade(batch), @awaits_retest(batch))
  }

  series = error.found(@series.get(first))
  report_on(first, series, @batch_report(viewer, series.batch))
}

pub fn State.list_series<T: Owned>(
  self,
  viewer: Viewer,
  id: Str,
  paging: Paging,
  show: fn(SeriesReport) -> T,
) -> store.Page<T> {
  claim if @batches.row(id) is some(stored) and (viewer.is_official or stored.owner == viewer.id) {
    succeeds
  } else {
    fails error.Error(refusal) and identical(refusal, error.not_found())
  }

  claim if succeeds {
    @batches.row(id) is some(batch) and every item in result.items {
      any first: Int {
        @series.row(first) is some(series)
          and series.batch == id
          and identical(item, show(SeriesReport {
            first,
            series,
            status: series.status(@batch_grade(batch), @awaits_retest(batch)),
          }))
      }
    }
  }

  report = @batch_report(viewer, id)
  reports = @series.all_with_key(it => it.batch, id).page<SeriesReport>(
    paging.from,
    paging.limit,
    (first, series) => report_on(first, series, report),
  )

  // As in `list_lots`, the claim can't be proved of a walk that calls `show` itself.
  store.Page { items: reports.items.map(show), next: reports.next }
}

fn report_on(first: Int, series: Series, report: BatchReport) -> SeriesReport {
  SeriesReport { first, series, status: series.status(report.grade, report.awaits_retest) }
}
