// Labeled vines that have gone to customers.
part of state

data DeliveryIndexes {
  owner: store.Index<Text>,
  out: store.Index<Int>,  // by its last label, until it's returned
}

DeliveryIndexes is store.Indexes<Text, Delivery> {
  fn add_keys(edit self, _id: Text, delivery: Delivery) {
    @owner.add(delivery.owner)
    if delivery.returned_at is none { @out.add(delivery.last) }
  }
}

// Returns the delivery's id.
pub fn State.deliver(edit self, edit tx: Tx, first: Int, last: Int, customer: Customer) -> Text {
  error.check(first <= last, "last is below first")
  (start, series) = @series_of(first)
  batch = @own_batch(tx, series.batch)
  if last - start >= series.count {
    fail error.conflict("a delivery's labels are all from one series", code: "not_one_series")
  }

  if @delivery_among(first, last) is not none {
    fail error.conflict("some of those labels are already out", code: "already_delivered")
  }

  if series.status(@batch_grade(batch), @awaits_retest(batch)) != :valid {
    fail error.conflict("those labels aren't valid", code: "not_valid")
  }

  delivery = Delivery {
    owner: tx.user_id,
    batch: series.batch,
    series: start,
    first,
    last,
    customer,
    at: tx.now,
  }

  id = tx.new_id()
  @deliveries.insert(id, delivery)
  @series.put(start, Series { ..series, delivered: series.delivered + delivery.count() })
  @batches.put(series.batch, Batch { ..batch, delivered: batch.delivered + delivery.count() })
  id
}

// The whole delivery came back, or was declared by mistake.
pub fn State.return_delivery(edit self, tx: Tx, id: Str) {
  delivery = error.found(@deliveries.get(id))
  check_owner(tx, delivery.owner)
  if delivery.returned_at is not none {
    fail error.conflict("the delivery is already returned", code: "returned")
  }

  series = @series.get(delivery.series) else panic("a series is never removed")
  var batch = @own_batch(tx, series.batch)
  batch.delivered -= delivery.count()
  if series.is_surrendered { batch.labeled -= delivery.count() }

  @deliveries.put(id, Delivery { ..delivery, returned_at: tx.now })
  @series.put(delivery.series, Series { ..series, delivered: series.delivered - delivery.count() })
  @batches.put(series.batch, batch)
}

// Whether that delivery has any of the labels from `first` to `last` out.
spec fn State.has_out(self, id: Str, first: Int, last: Int) -> Bool {
  @deliveries.row(id) is some(delivery)
    and delivery.returned_at is none
    and delivery.first <= last
    and first <= delivery.last
}

// Every change keeps this true (rules.stet). So does a store from before there were deliveries.
spec fn State.has_no_label_out_twice(self) -> Bool {
  every id: Text, other: Text {
    if other != id and @deliveries.row(id) is some(delivery) and delivery.returned_at is none {
      not @has_out(other, delivery.first, delivery.last)
    }
  }
}

pub proof fn a_new_register_has_no_label_out_twice() { claim State {}.has_no_label_out_twice() }

// The id of a delivery that has one of these labels out. Deliveries that are out don't overlap, so
// if any has, it's the first to end at or after `first`.
fn State.delivery_among(self, first: Int, last: Int) -> Text? {
  claim if result is some(id) { @has_out(id, first, last) }
  claim if result is none and @has_no_label_out_twice() {
    every id: Text { not @has_out(id, first, last) }
  }

  (id, next) = try @deliveries.all_by(it => it.out).from(first).limit(1).to_list().first()
  if next.first <= last { id } else { none }
}

fn State.is_out(self, number: Int) -> Bool {
  claim if @has_no_label_out_twice() {
    result == any id: Text { @has_out(id, number, number) }
  }

  @delivery_among(number, number) is not none
}

pub data DeliveryReport { id: Text, delivery: Delivery, grade: Grade, status: DeliveryStatus }

pub fn State.delivery_report(self, viewer: Viewer, id: Str) -> DeliveryReport {
  claim if @deliveries.row(id) is some(stored)
      and (viewer.is_official or stored.owner == viewer.id) {
    succeeds and result == @report_on_delivery(id, stored)
  } else {
    fails error.Error(refusal) and identical(refusal, error.not_found())
  }

  delivery = error.found(@deliveries.get(id))
  viewer.check_may_see(delivery.owner)
  @report_on_delivery(id, delivery)
}

// A status is costly to work out, so that filter thins a page instead of reading on to fill it.
pub fn State.list_deliveries<T: Owned>(
  self,
  viewer: Viewer,
  listing: Listing,
  search: Search,
  status: DeliveryStatus?,
  show: fn(DeliveryReport) -> T,
) -> store.Page<T> {
  claim succeeds == (viewer.may_list(listing) and @knows_plot_of(search))
  claim if succeeds {
    every item in result.items {
      any id: Text {
        @deliveries.row(id) is some(delivery)
          and (viewer.is_official or delivery.owner == viewer.id)
          and (status is none or status == @report_on_delivery(id, delivery).status)
          and identical(show(@report_on_delivery(id, delivery)), item)
      }
    }
  }

  scope = viewer.scope(listing)
  @check_search(search)
  scope.page_by_ids<Delivery, DeliveryIndexes, T>(
    @deliveries,
    it => it.owner,
    delivery => @finds_delivery(search, delivery),
    (id, delivery) => {
      report = @report_on_delivery(id, delivery)
      if status is none or status == report.status { show(report) } else { none }
    },
  )
}

fn State.report_on_delivery(self, id: Str, delivery: Delivery) -> DeliveryReport {
  claim (result.id, result.delivery) == (id, delivery)
  claim @series.row(delivery.series) is some(series)
    and @batches.row(series.batch) is some(batch)
    and result.grade == series.grade
    and result.status == delivery.status(series, @batch_grade(batch), @awaits_retest(batch))

  series = @series.get(delivery.series) else panic("a series is never removed")
  batch = @batches.get(series.batch) else panic("a batch is never removed")
  status = delivery.status(series, @batch_grade(batch), @awaits_retest(batch))
  DeliveryReport { id, delivery, grade: series.grade, status }
}
