// The routes for numbered labels.
import json { Json }
import settings
import server/http { Anyone, Created, Reply, Request, Response, SignedIn }
import server/verbs { Verbs }
import /src/model/grade { Grade }
import /src/model/lot { Count }
import /src/model/series { Series, Status }
import /src/state { database, Label, Paging, SeriesReport, Trace }
import ./bodies { NoBody }
import ./replies { Page }

pub fn add_routes(edit router: http.Router<Text>) {
  router.write("POST /batches/:id/series", issue)
  router.read("GET /batches/:id/series", list)
  router.write("POST /series/:first/surrender", surrender)
  router.read("GET /labels/:number", look_up)
  router.read("GET /labels/:number/trace", trace_label)
}

data SeriesView is Json {
  first: Int,
  last: Int,
  grade: Grade,
  status: Status,
  delivered: Int,
  certifier: Text,
  at: Moment,
}

fn view(report: SeriesReport) -> SeriesView {
  SeriesReport { first, series, status } = report
  Series { count, grade, delivered, certifier, at, .. } = series
  SeriesView { first, last: first + count - 1, grade, status, delivered, certifier, at }
}

// No new series starts below `from`, which lets an operator skip numbers that a restore forgot.
pub data Numbering { from: Int }

pub fn Numbering.from_settings() -> Numbering {
  // `settings` takes an empty value for none, which after a restore would reuse printed numbers.
  if Env.get("LABELS_FROM") == "" { fail settings.invalid("LABELS_FROM", "can't be empty") }
  Numbering { from: settings.int("LABELS_FROM", 1, 1_000_000_000_000) else 1 }
}

data NewSeries is Json { grade: Grade, count: Count }

fn issue(caller: SignedIn<Text>, request: Request, id: Str, new: NewSeries) -> Response {
  labels_from = settings.Given<Numbering>.get().from
  database.write(request, caller, (state, tx) => {
    first = state.issue_labels(tx, id, new.grade, new.count, labels_from)
    Created(view(state.series_report(state.viewer(caller), first))).respond()
  })
}

fn list(caller: SignedIn<Text>, request: Request, id: Str, paging: Paging) -> Page<SeriesView> {
  database.read(request, state => {
    replies.page(state.list_series(state.viewer(caller), id, paging, view))
  })
}

// A path that isn't a number gets 404, so it's read after the body.
fn surrender(
  caller: SignedIn<Text>,
  request: Request,
  first: http.Later<Int>,
  _: NoBody,
) -> Response {
  number = first.read()
  database.write(request, caller, (state, tx) => {
    state.surrender_labels(tx, number)
    http.json_of(200, view(state.series_report(state.viewer(caller), number)))
  })
}

fn look_up(_: Anyone, request: Request, number: Int) -> Label {
  database.read(request, state => state.label(number))
}

fn trace_label(caller: SignedIn<Text>, request: Request, number: Int) -> Trace {
  database.read(request, state => state.trace_label(state.viewer(caller), number))
}
