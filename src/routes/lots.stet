// The routes for harvests, bundles and lots of cuttings.
import format
import json { Json }
import time
import server/http { Created, Reply, Request, Response, SignedIn }
import server/verbs { Verbs }
import /src/model/grade { Grade }
import /src/model/lot { Count, Lot, Part, Parts }
import /src/model/plot { Kind }
import /src/state { database, Listing, LotReport, Provenance, Search }
import ./replies { Page }

pub fn add_routes(edit router: http.Router<Text>) {
  router.write("POST /plots/:id/harvests", harvest)
  router.write("PUT /lots/:id/count", correct)
  router.write("POST /bundles", bundle)
  router.read("GET /lots", list)
  router.read("GET /lots/:id", show)
}

data LotSummary is Json {
  id: Text,
  owner: Text,
  kind: Kind,
  variety: Text,
  source: Text,
  at: Moment,
  count: Int,
  left: Int,
  use_by: time.Date,
  declared: Count?,
  corrected_at: Moment?,
}

fn summary(id: Str, lot: Lot) -> LotSummary {
  Lot { owner, kind, variety, at, count, correction, .. } = lot
  source = match lot.source {
    :harvest => "harvest"
    :purchase(_) => "purchase"
    :bundle(_) => "bundle"
  }

  LotSummary {
    id,
    owner,
    kind,
    variety,
    source,
    at,
    count,
    left: lot.left(),
    use_by: lot.use_by(),
    declared: correction?.declared,
    corrected_at: correction?.at,
  }
}

data LotView is Json {
  summary: format.Flat<LotSummary>,
  parts: List<Part>,
  grade: Grade,
  origins: List<Provenance>,
}

fn view(id: Str, report: LotReport) -> LotView {
  LotView {
    summary: format.Flat(summary(id, report.lot)),
    parts: report.lot.parts(),
    grade: report.grade,
    origins: report.origins,
  }
}

data NewHarvest is Json { count: Count }

fn harvest(caller: SignedIn<Text>, request: Request, id: Str, new: NewHarvest) -> Response {
  database.write(request, caller, (state, tx) => {
    lot_id = state.harvest(edit tx, id, new.count)
    Created(view(lot_id, state.lot_report(state.viewer(caller), lot_id))).respond()
  })
}

data TrueCount is Json { count: Count }

fn correct(caller: SignedIn<Text>, request: Request, id: Str, new: TrueCount) -> Response {
  database.write(request, caller, (state, tx) => {
    state.correct_harvest(tx, id, new.count)
    http.json_of(200, view(id, state.lot_report(state.viewer(caller), id)))
  })
}

data NewBundle is Json { parts: Parts }

fn bundle(caller: SignedIn<Text>, request: Request, new: NewBundle) -> Response {
  database.write(request, caller, (state, tx) => {
    id = state.bundle(edit tx, new.parts)
    Created(view(id, state.lot_report(state.viewer(caller), id))).respond()
  })
}

fn list(
  caller: SignedIn<Text>,
  request: Request,
  listing: Listing,
  search: Search,
) -> Page<LotSummary> {
  database.read(request, state => {
    viewer = state.viewer(caller)
    replies.page(
      state.list_lots<LotSummary>(viewer, listing, search, (id, lot) => summary(id, lot))
    )
  })
}

fn show(caller: SignedIn<Text>, request: Request, id: Str) -> LotView {
  database.read(request, state => view(id, state.lot_report(state.viewer(caller), id)))
}
