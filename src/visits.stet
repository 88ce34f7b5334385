// The routes for the joiner's visits to the house.
import server/http { Request, Response, SignedIn }
import server/verbs { Verbs }
import ./access { Joiner }
import ./state { database }
import ./workshop { Workshop }

pub fn add_routes(edit router: http.Router<Text>) {
  router.read("GET /workshop", show_workshop)

  // allow(mass-assignment): the joiner sets every field of the workshop
  router.write("PUT /workshop", save_workshop)
}

fn show_workshop(_: SignedIn<Text>, request: Request) -> Workshop {
  database.read(request, state => state.workshop)
}

fn save_workshop(joiner: Joiner, request: Request, workshop: Workshop) -> Response {
  database.write(request, joiner.caller, (state, _) => {
    state.workshop = workshop
    http.json_of(200, workshop)
  })
}
