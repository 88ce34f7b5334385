// The routes for the joiner's stock of temporary panels.
import server/http { Anyone, NoLimit, Request, Response }
import server/rules
import server/verbs { Verbs }
import ./house { Name, Panel }
import ./state { database }

pub fn add_routes(edit router: http.Router<()>) { router.write("PUT /panels/:id", save) }

fn save(_: Anyone<NoLimit>, request: Request, id: Name, panel: Panel) -> Response {
  database.write(request, rules.no_caller(), (state, _) => {
    state.panels.put(id, panel)
    http.json_of(200, panel)
  })
}
