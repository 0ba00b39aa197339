// The routes for a certifier's orders. Each replies with the batch, which lists them.
import json { Json }
import server/http { Created, Reply, Request, Response, SignedIn }
import server/verbs { Verbs }
import /src/model/finding { Disease, Remark }
import /src/model/grade { Grade }
import /src/model/order { Order }
import /src/state { database }
import ./batches

pub fn add_routes(edit router: http.Router<Text>) {
  router.write("POST /batches/:id/downgrades", downgrade)
  router.write("POST /batches/:id/retests", order_retest)
}

pub data RetestView is Json { plot: Text, disease: Disease }

pub data OrderView is Json {
  number: Int,
  certifier: Text,
  at: Moment,
  reason: Text,
  downgrade: Grade? = none,
  retest: RetestView? = none,
}

pub fn view(number: Int, given: Order) -> OrderView {
  Order { certifier, at, reason, measure } = given
  var shown = OrderView { number, certifier, at, reason }
  match measure {
    :downgrade(to) => shown.downgrade = to
    :retest(retest) => shown.retest = RetestView { plot: retest.plot, disease: retest.disease }
  }

  shown
}

data NewDowngrade is Json { grade: Grade, reason: Remark }

fn downgrade(caller: SignedIn<Text>, request: Request, id: Str, new: NewDowngrade) -> Response {
  database.write(request, caller, (state, tx) => {
    state.downgrade(tx, id, new.grade, new.reason)
    Created(batches.view(state, caller, id)).respond()
  })
}

data NewRetest is Json { plot: Text, disease: Disease, reason: Remark }

fn order_retest(caller: SignedIn<Text>, request: Request, id: Str, new: NewRetest) -> Response {
  database.write(request, caller, (state, tx) => {
    state.order_retest(tx, id, new.plot, new.disease, new.reason)
    Created(batches.view(state, caller, id)).respond()
  })
}
