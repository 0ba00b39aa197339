// The routes for deliveries of labeled vines.
import json { Json }
import server/http { Created, Reply, Request, Response, SignedIn }
import server/verbs { Verbs }
import /src/model/delivery { Customer, Delivery, DeliveryStatus }
import /src/model/grade { Grade }
import /src/state { database, DeliveryReport, Listing, Search, State }
import ./bodies { NoBody }
import ./replies { Page }

pub fn add_routes(edit router: http.Router<Text>) {
  router.write("POST /deliveries", deliver)
  router.write("POST /deliveries/:id/return", take_back)
  router.read("GET /deliveries", list)
  router.read("GET /deliveries/:id", show)
}

data DeliveryView is Json {
  id: Text,
  owner: Text,
  batch: Text,
  first: Int,
  last: Int,
  count: Int,
  customer: Text,
  at: Moment,
  grade: Grade,
  status: DeliveryStatus,
  returned_at: Moment?,
}

fn view(report: DeliveryReport) -> DeliveryView {
  DeliveryReport { id, delivery, grade, status } = report
  Delivery { owner, batch, first, last, customer, at, returned_at, .. } = delivery
  count = delivery.count()
  DeliveryView { id, owner, batch, first, last, count, customer, at, grade, status, returned_at }
}

fn find(state: State, caller: SignedIn<Text>, id: Str) -> DeliveryView {
  view(state.delivery_report(state.viewer(caller), id))
}

data NewDelivery is Json { first: Int, last: Int, customer: Customer }

fn deliver(caller: SignedIn<Text>, request: Request, new: NewDelivery) -> Response {
  database.write(request, caller, (state, tx) => {
    id = state.deliver(edit tx, new.first, new.last, new.customer)
    Created(find(state, caller, id)).respond()
  })
}

fn take_back(caller: SignedIn<Text>, request: Request, id: Str, _: NoBody) -> Response {
  database.write(request, caller, (state, tx) => {
    state.return_delivery(tx, id)
    http.json_of(200, find(state, caller, id))
  })
}

data StatusFilter { status: DeliveryStatus? }
StatusFilter is http.Query { null_is_none = false }

fn list(
  caller: SignedIn<Text>,
  request: Request,
  listing: Listing,
  search: Search,
  filter: StatusFilter,
) -> Page<DeliveryView> {
  database.read(request, state => {
    viewer = state.viewer(caller)
    replies.page(state.list_deliveries(viewer, listing, search, filter.status, view))
  })
}

fn show(caller: SignedIn<Text>, request: Request, id: Str) -> DeliveryView {
  database.read(request, state => find(state, caller, id))
}
