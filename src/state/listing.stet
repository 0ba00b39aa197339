// Paging through lists, and searching them by plot. A list of records asks the viewer for a
// `Scope`, checks any `Search`, and then has the scope walk its table.
part of state

pub type PageSize = Int where 1 <= it <= 200

pub data Paging is http.Query { from: Text = "", limit: PageSize = 50 }

// One page of the viewer's own records, or with `all`, of everyone's.
pub data Listing is http.Query { all: Bool = false, from: Text = "", limit: PageSize = 50 }

spec fn Viewer.may_list(self, listing: Listing) -> Bool { @is_official or not listing.all }

// A listing that the viewer may have. It has just one member's records, unless `member_id` is none.
type Scope { member_id: Text?, from: Text, limit: PageSize }

fn Viewer.scope(self, listing: Listing) -> Scope {
  if listing.all and not @is_official { fail error.forbidden("only an official may list them all") }
  member_id: Text? = if listing.all { none } else { @id }
  Scope { member_id, from: listing.from, limit: listing.limit }
}

// A page of the rows that `keeps` accepts, as `show` gives them. `members` is the index that says
// whose each row is.
fn Scope.page<V: Copy + Owned, By: store.Indexes<Text, V>, T: Owned>(
  self,
  rows: store.Table<Text, V, store.InMemory, By>,
  members: pure fn(By) -> store.Index<Text>,
  keeps: fn(V) -> Bool,
  show: fn(Text, V) -> T?,
) -> store.Page<T> {
  claim every item in result.items {
    any id: Text {
      rows.row(id) is some(row)
        and (if @member_id is some(member) { rows.rows_with(members, member).has(id) })
        and identical(show(id, row), some(item))
    }
  }

  match @member_id {
    some(member) => @page_of(rows.all_with_key(members, member), keeps, show)
    none => @page_of(rows.all(), keeps, show)
  }
}

fn Scope.page_of<V: Copy + Owned, O: store.Order<Text, V, store.InMemory>, T: Owned>(
  self,
  take walk: store.Iter<Text, V, store.InMemory, O>,
  keeps: fn(V) -> Bool,
  show: fn(Text, V) -> T?,
) -> store.Page<T> {
  walk.page<T>(@from, @limit, (id, row) => if keeps(row) { show(id, row) } else { none })
}

// Like `page`, but it finds the page's ids before it shows any row, which costs a lookup for each.
// So `show` is never called past the page's end, and if it returns none, the page is just shorter.
fn Scope.page_by_ids<V: Copy + Owned, By: store.Indexes<Text, V>, T: Owned>(
  self,
  rows: store.Table<Text, V, store.InMemory, By>,
  members: pure fn(By) -> store.Index<Text>,
  keeps: fn(V) -> Bool,
  show: fn(Text, V) -> T?,
) -> store.Page<T> {
  claim every item in result.items {
    any id: Text {
      rows.row(id) is some(row)
        and (if @member_id is some(member) { rows.rows_with(members, member).has(id) })
        and identical(show(id, row), some(item))
    }
  }

  ids = @page<V, By, Text>(rows, members, keeps, (id, _) => id)
  var items = List<T>()
  for id in ids.items {
    shown = rows.read(id, row => show(id, row)) else panic("the walk has just found it")
    if take shown is some(item) { items.push(item) }
  }

  store.Page { items, next: ids.next }
}

// Keeps just the records that come from one plot. Each row is tested in turn. An index by plot
// would take half as much memory again as the rows, and a well-filled store would no longer open.
pub data Search { plot: Text? }
pub Search is http.Query { null_is_none = false }

// Every list that takes a Search claims this, since an empty list would pass for an all-clear.
spec fn State.knows_plot_of(self, search: Search) -> Bool {
  if search.plot is some(id) { @plots.row(id) is not none }
}

fn State.check_search(self, search: Search) {
  if search.plot is some(id) and not @plots.has(id) {
    fail error.new(404, "no registered plot has that id", code: "unknown_plot")
  }
}

fn Search.finds(self, origins: [Origin]) -> Bool {
  claim result == (@plot is none or any origin in origins { @plot == origin.plot })

  if @plot is some(plot) { comes_from(origins, plot) } else { true }
}

// A delivery comes from the plots that its batch does.
fn State.finds_delivery(self, search: Search, delivery: Delivery) -> Bool {
  claim if search.plot is none {
    result
  } else {
    @batches.row(delivery.batch) is some(batch) and result == search.finds(batch.origins)
  }

  if search.plot is some(plot) { @batch_comes_from(delivery.batch, plot) } else { true }
}
