// Books a historic house's windows into a joiner's workshop. NOTES.md has the rules that must
// always hold, and README.md says what checks each of them.

import cores
import settings
import system
import server/config
import server/http
import server/saved_state
import ./access
import ./calendar_routes
import ./event_routes
import ./house_routes
import ./panel_routes
import ./plan_routes
import ./refusals
import ./repair_routes
import ./state { database }
import ./visit_routes
import ./workshop_routes

fn add_routes(edit router: http.Router<Text>) {
  // Only the health check is open to someone who hasn't signed in.
  claim before http.Router.adds(_, route, _) {
    route.entry is :credential or route.text == "GET /healthz"
  }

  // delays.tests checks every route that isn't a GET, so this leaves no write out of it.
  claim before http.Router.adds(_, route, _) {
    not (route.writes and route.text.starts_with("GET "))
  }

  panel_routes.add_routes(edit router)
  house_routes.add_routes(edit router)
  event_routes.add_routes(edit router)
  repair_routes.add_routes(edit router)
  workshop_routes.add_routes(edit router)
  visit_routes.add_routes(edit router)
  calendar_routes.add_routes(edit router)
  plan_routes.add_routes(edit router)
  router.health("/healthz", () => true)
}

// HOSTS lists the names that the server answers to, and DATA is the folder for its data.
pub fn main() {
  system.private_file_modes()  // so that this machine's other users can't read what it saves
  host = settings.host("HOST") else "127.0.0.1"
  port = settings.port("PORT") else 8080
  http_config = http.Config { max_body: 65_536 }
  tokens = access.Tokens.from_env()

  // Check the settings first, since opening the data may upgrade it, and that can't be undone.
  http_config.validate(host)
  with saved_state.Store = database.open() {
    cores.each(config.core_count(port), _ => {
      http.serve(
        host,
        port,
        http_config,
        request => access.sign_in(tokens, request),
        refusals.respond,
        add_routes,
        store: database.upkeep(),
      )
    })
  }
}
