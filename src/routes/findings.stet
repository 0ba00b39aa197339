// The routes for inspectors' visits and health tests.
import json { Json }
import server/http { Created, Reply, Request, Response, SignedIn }
import server/store
import server/verbs { Verbs }
import /src/model/finding { Disease, Finding, HealthTest, Outcome, Remark, Visit }
import /src/model/grade { Grade }
import /src/model/plot { MotherVines }
import /src/state { database }
import ./replies { Page }
import ./urgent

pub fn add_routes(edit router: http.Router<Text>) {
  router.write("POST /plots/:id/visits", record_visit)
  router.write("POST /plots/:id/tests", record_test)
  router.read("GET /plots/:id/findings", list)
}

data FindingView is Json {
  inspector: Text,
  at: Moment,
  season: Int,
  visit: Visit? = none,
  health_test: HealthTest? = none,
  remark: Text?,
}

fn view(finding: Finding) -> FindingView {
  Finding { inspector, at, season, observation, remark } = finding
  match observation {
    :visit(visit) => FindingView { inspector, at, season, visit, remark }
    :health_test(health_test) => FindingView { inspector, at, season, health_test, remark }
  }
}

data NewVisit is Json { grade: Grade, vines: MotherVines, remark: Remark?, corrects: Bool = false }

fn record_visit(caller: SignedIn<Text>, request: Request, id: Str, new: NewVisit) -> Response {
  visit = Visit { grade: new.grade, vines: new.vines }
  urgent.write(request, caller, (state, tx) => {
    found = if new.corrects {
      state.correct_visit(edit tx, id, visit, new.remark)
    } else {
      state.record_finding(edit tx, id, :visit(visit), new.remark)
    }

    Created(view(found)).respond()
  })
}

data NewTest is Json { disease: Disease, outcome: Outcome, remark: Remark? }

fn record_test(caller: SignedIn<Text>, request: Request, id: Str, new: NewTest) -> Response {
  health_test = HealthTest { disease: new.disease, outcome: new.outcome }
  urgent.write(request, caller, (state, tx) => {
    found = state.record_finding(edit tx, id, :health_test(health_test), new.remark)
    Created(view(found)).respond()
  })
}

// A plot's findings all come on one page.
fn list(caller: SignedIn<Text>, request: Request, id: Str) -> Page<FindingView> {
  database.read(request, state => {
    replies.page(store.Page { items: state.plot(state.viewer(caller), id).findings.map(view) })
  })
}
