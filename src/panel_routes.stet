// The routes for the joiner's stock of temporary panels.
import error
import json { Json }
import server/http { Request, Response, SignedIn }
import server/verbs { Verbs }
import ./access { Joiner }
import ./house { Extent, Name, Panel }
import ./refusals
import ./state { database }

pub fn add_routes(edit router: http.Router<Text>) {
  router.read("GET /panels", list)

  // allow(mass-assignment): the joiner sets every field of a panel
  router.write("PUT /panels/:id", save)
  router.write("DELETE /panels/:id", remove)
}

data PanelReply is Json { id: Text, width_mm: Extent, height_mm: Extent }
data PanelList is Json { panels: List<PanelReply> }

fn describe(id: Str, panel: Panel) -> PanelReply {
  PanelReply { id, width_mm: panel.width_mm, height_mm: panel.height_mm }
}

fn list(_: SignedIn<Text>, request: Request) -> PanelList {
  database.read(request, state => {
    PanelList { panels: state.panels.all().to_list().map(((id, panel)) => describe(id, panel)) }
  })
}

fn save(joiner: Joiner, request: Request, id: Name, panel: Panel) -> Response {
  database.write(request, joiner.caller, (state, _) => {
    if state.window_holding(id) is some(holder) {
      window = state.windows.get(holder) else panic("a window can't be removed while it's away")
      if not panel.fits(window) { fail refusals.misfit(id, holder) }
    }

    state.panels.put(id, panel)
    http.json_of(200, describe(id, panel))
  })
}

fn remove(joiner: Joiner, request: Request, id: Name) -> Response {
  database.write(request, joiner.caller, (state, _) => {
    if not state.panels.has(id) { fail error.not_found() }
    if state.window_holding(id) is some(holder) { fail refusals.panel_in_use(id, holder) }
    state.panels.remove(id)
    http.empty(204)
  })
}
