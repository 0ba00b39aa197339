// The routes for purchases.
import json { Json }
import server/http { Created, Reply, Request, Response, SignedIn }
import server/verbs { Verbs }
import /src/model/lot { Part }
import /src/model/purchase { Purchase }
import /src/state { database, Listing, State }
import ./bodies { NoBody }
import ./replies { Page }

pub fn add_routes(edit router: http.Router<Text>) {
  router.write("POST /purchases", declare)
  router.write("POST /purchases/:id/confirm", confirm)
  router.write("POST /purchases/:id/cancel", cancel)
  router.read("GET /purchases", list)
  router.read("GET /purchases/:id", show)
}

data PurchaseView is Json {
  id: Text,
  buyer: Text,
  seller: Text,
  lot: Text,
  count: Int,
  at: Moment,
  status: Text,
  new_lot: Text?,
}

fn view(id: Str, purchase: Purchase) -> PurchaseView {
  Purchase { buyer, seller, part, at, settlement } = purchase
  status = match settlement {
    :pending => "pending"
    :confirmed(_) => "confirmed"
    :canceled => "canceled"
  }

  new_lot: Text? = if settlement is :confirmed(lot_id) { lot_id } else { none }
  PurchaseView { id, buyer, seller, lot: part.lot, count: part.count, at, status, new_lot }
}

fn find(state: State, caller: SignedIn<Text>, id: Str) -> PurchaseView {
  view(id, state.purchase(state.viewer(caller), id))
}

fn declare(caller: SignedIn<Text>, request: Request, part: Part) -> Response {
  database.write(request, caller, (state, tx) => {
    id = state.declare_purchase(edit tx, part)
    Created(find(state, caller, id)).respond()
  })
}

fn confirm(caller: SignedIn<Text>, request: Request, id: Str, _: NoBody) -> Response {
  database.write(request, caller, (state, tx) => {
    state.confirm_purchase(edit tx, id)
    http.json_of(200, find(state, caller, id))
  })
}

fn cancel(caller: SignedIn<Text>, request: Request, id: Str, _: NoBody) -> Response {
  database.write(request, caller, (state, tx) => {
    state.cancel_purchase(tx, id)
    http.json_of(200, find(state, caller, id))
  })
}

fn list(caller: SignedIn<Text>, request: Request, listing: Listing) -> Page<PurchaseView> {
  database.read(request, state => {
    viewer = state.viewer(caller)
    replies.page(state.list_purchases<PurchaseView>(viewer, listing, (id, row) => view(id, row)))
  })
}

fn show(caller: SignedIn<Text>, request: Request, id: Str) -> PurchaseView {
  database.read(request, state => find(state, caller, id))
}
