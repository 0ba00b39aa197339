// The routes for mother plots.
import error
import json { Json }
import server/http { Created, Reply, Request, Response, SignedIn, Staff }
import server/verbs { Verbs }
import /src/model/grade { Grade }
import /src/model/plot { Kind, MotherVines, Plot, Reference, Variety }
import /src/state { database, Listing }
import ./bodies { NoBody }
import ./replies { Page }

pub fn add_routes(edit router: http.Router<Text>) {
  router.write("POST /plots", register)
  router.write("DELETE /plots/:id", remove)
  router.read("GET /plots", list)
  router.read("GET /plots/:id", show)
}

data PlotView is Json {
  id: Text,
  owner: Text,
  reference: Text,
  kind: Kind,
  variety: Text,
  registered_grade: Grade,
  vines: Int,
}

fn view(id: Str, plot: Plot) -> PlotView {
  Plot { owner, reference, kind, variety, registered_grade, vines, .. } = plot
  PlotView { id, owner, reference, kind, variety, registered_grade, vines }
}

data NewPlot is Json {
  owner_name: Text,
  reference: Reference,
  kind: Kind,
  variety: Variety,
  registered_grade: Grade,
  vines: MotherVines,
}

fn register(caller: Staff<Text>, request: Request, new: NewPlot) -> Response {
  NewPlot { owner_name, reference, kind, variety, registered_grade, vines } = new
  database.write(request, caller, (state, tx) => {
    owner = error.check_field("owner_name", tx.members.any_by_name(owner_name), "isn't a member")
    plot = Plot { owner: owner.id, reference, kind, variety, registered_grade, vines }
    id = state.register_plot(edit tx, plot)
    Created(view(id, plot)).respond()
  })
}

fn remove(caller: Staff<Text>, request: Request, id: Str, _: NoBody) -> Response {
  database.write(request, caller, (state, tx) => {
    state.remove_plot(tx, id)
    http.empty(204)
  })
}

fn list(caller: SignedIn<Text>, request: Request, listing: Listing) -> Page<PlotView> {
  database.read(request, state => {
    replies.page(
      state.list_plots<PlotView>(state.viewer(caller), listing, (id, plot) => view(id, plot))
    )
  })
}

fn show(caller: SignedIn<Text>, request: Request, id: Str) -> PlotView {
  database.read(request, state => view(id, state.plot(state.viewer(caller), id)))
}
