// The routes for grafts and survivors.
import format
import json { Json }
import server/http { Created, Reply, Request, Response, SignedIn }
import server/verbs { Verbs }
import /src/model/batch { Batch, Ingredient }
import /src/model/grade { Grade }
import /src/model/lot { Count, Tally }
import /src/state { database, Listing, Provenance, Search, State }
import ./orders { OrderView }
import ./replies { Page }

pub fn add_routes(edit router: http.Router<Text>) {
  router.write("POST /batches", graft)
  router.write("PUT /batches/:id/survivors", count_survivors)
  router.read("GET /batches", list)
  router.read("GET /batches/:id", show)
}

pub data BatchSummary is Json {
  id: Text,
  owner: Text,
  scion: Ingredient,
  rootstock: Ingredient,
  at: Moment,
  grafts: Int,
  survivors: Tally?,
  labeled: Int,
  delivered: Int,
}

pub fn summary(id: Str, batch: Batch) -> BatchSummary {
  Batch { owner, scion, rootstock, at, grafts, survivors, labeled, delivered, .. } = batch
  BatchSummary { id, owner, scion, rootstock, at, grafts, survivors, labeled, delivered }
}

pub data BatchView is Json {
  summary: format.Flat<BatchSummary>,
  grade: Grade,
  awaits_retest: Bool,
  origins: List<Provenance>,
  orders: List<OrderView>,
}

pub fn view(state: State, caller: SignedIn<Text>, id: Str) -> BatchView {
  report = state.batch_report(state.viewer(caller), id)
  given = report.batch.orders
  BatchView {
    summary: format.Flat(summary(id, report.batch)),
    grade: report.grade,
    awaits_retest: report.awaits_retest,
    origins: report.origins,
    orders: List.filled_by(given.size, at => orders.view(at + 1, given[at])),
  }
}

data NewBatch is Json { scion_lot: Text, rootstock_lot: Text, grafts: Count }

fn graft(caller: SignedIn<Text>, request: Request, new: NewBatch) -> Response {
  database.write(request, caller, (state, tx) => {
    id = state.graft(edit tx, new.scion_lot, new.rootstock_lot, new.grafts)
    Created(view(state, caller, id)).respond()
  })
}

data Survivors is Json { count: Tally }

fn count_survivors(
  caller: SignedIn<Text>,
  request: Request,
  id: Str,
  survivors: Survivors,
) -> Response {
  database.write(request, caller, (state, tx) => {
    state.count_survivors(tx, id, survivors.count)
    http.json_of(200, view(state, caller, id))
  })
}

fn list(
  caller: SignedIn<Text>,
  request: Request,
  listing: Listing,
  search: Search,
) -> Page<BatchSummary> {
  database.read(request, state => {
    viewer = state.viewer(caller)
    replies.page(
      state.list_batches<BatchSummary>(viewer, listing, search, (id, row) => summary(id, row))
    )
  })
}

fn show(caller: SignedIn<Text>, request: Request, id: Str) -> BatchView {
  database.read(request, state => view(state, caller, id))
}
