// The routes for a certifier's orders and for appeals. A write replies with the batch, which lists
// them.
import json { Json }
import server/http { Created, Reply, Request, Response, SignedIn }
import server/verbs { Verbs }
import /src/model/finding { Disease, Remark }
import /src/model/grade { Grade }
import /src/model/order { Appeal, Order, Verdict }
import /src/state { database, Paging }
import ./batches { BatchSummary }
import ./replies { Page }
import ./urgent

pub fn add_routes(edit router: http.Router<Text>) {
  router.write("POST /batches/:id/downgrades", downgrade)
  router.write("POST /batches/:id/retests", order_retest)
  router.write("POST /batches/:id/orders/:number/appeal", appeal_against)
  router.write("POST /batches/:id/orders/:number/ruling", rule_on_appeal)
  router.read("GET /appeals", list_appealed)
}

pub data RetestView is Json { plot: Text, disease: Disease }

pub data OrderView is Json {
  number: Int,
  certifier: Text,
  at: Moment,
  reason: Text,
  downgrade: Grade? = none,
  retest: RetestView? = none,
  appeal: Appeal?,
}

pub fn view(number: Int, given: Order) -> OrderView {
  Order { certifier, at, reason, measure, appeal } = given
  var shown = OrderView { number, certifier, at, reason, appeal }
  match measure {
    :downgrade(to) => shown.downgrade = to
    :retest(retest) => shown.retest = RetestView { plot: retest.plot, disease: retest.disease }
  }

  shown
}

data NewDowngrade is Json { grade: Grade, reason: Remark }

fn downgrade(caller: SignedIn<Text>, request: Request, id: Str, new: NewDowngrade) -> Response {
  urgent.write(request, caller, (state, tx) => {
    state.downgrade(edit tx, id, new.grade, new.reason)
    Created(batches.view(state, caller, id)).respond()
  })
}

data NewRetest is Json { plot: Text, disease: Disease, reason: Remark }

fn order_retest(caller: SignedIn<Text>, request: Request, id: Str, new: NewRetest) -> Response {
  urgent.write(request, caller, (state, tx) => {
    state.order_retest(edit tx, id, new.plot, new.disease, new.reason)
    Created(batches.view(state, caller, id)).respond()
  })
}

data NewAppeal is Json { grounds: Remark }

fn appeal_against(
  caller: SignedIn<Text>,
  request: Request,
  id: Str,
  number: Int,
  new: NewAppeal,
) -> Response {
  database.write(request, caller, (state, tx) => {
    state.appeal(tx, id, number, new.grounds)
    Created(batches.view(state, caller, id)).respond()
  })
}

data NewRuling is Json { verdict: Verdict, reason: Remark }

fn rule_on_appeal(
  caller: SignedIn<Text>,
  request: Request,
  id: Str,
  number: Int,
  new: NewRuling,
) -> Response {
  database.write(request, caller, (state, tx) => {
    state.rule_on_appeal(tx, id, number, new.verdict, new.reason)
    Created(batches.view(state, caller, id)).respond()
  })
}

fn list_appealed(caller: SignedIn<Text>, request: Request, paging: Paging) -> Page<BatchSummary> {
  database.read(request, state => {
    viewer = state.viewer(caller)
    replies.page(
      state.list_appealed<BatchSummary>(viewer, paging, (id, row) => batches.summary(id, row))
    )
  })
}
