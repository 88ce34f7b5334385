// The routes for the workshop's settings, which the joiner keeps.
import format
import json { Json }
import server/http { Request, Response, SignedIn }
import server/verbs { Verbs }
import ./access { Joiner }
import ./days { Day }
import ./state { database, State }
import ./threats { Threat }
import ./workshop { Workshop }

pub fn add_routes(edit router: http.Router<Text>) {
  router.read("GET /workshop", show_workshop)

  // allow(mass-assignment): the joiner sets every field of the workshop
  router.write("PUT /workshop", save_workshop)
}

fn show_workshop(_: SignedIn<Text>, request: Request) -> Workshop {
  database.read(request, state => state.workshop)
}

data SavedWorkshop is Json { workshop: format.Flat<Workshop>, threats: List<Threat> }

fn set_workshop(edit state: State, workshop: Workshop, today: Day) -> SavedWorkshop {
  claim state.workshop == workshop

  // Other visiting days can put off a window's return.
  claim threats.names_threats(result.threats, state, today)

  state.workshop = workshop
  SavedWorkshop { workshop: format.Flat(workshop), threats: threats.all(state, today) }
}

fn save_workshop(joiner: Joiner, request: Request, workshop: Workshop) -> Response {
  database.write(request, joiner.caller, (state, tx) => {
    http.json_of(200, set_workshop(edit state, workshop, days.of(tx.now)))
  })
}
