// The routes for the joiner's estimates.
import error
import json { Json }
import server/http { Request, Response, SignedIn }
import server/verbs { Verbs }
import ./access { Joiner }
import ./house { Name }
import ./refusals
import ./repair { Estimate, SashEstimate, Waiting }
import ./state { database }

pub fn add_routes(edit router: http.Router<Text>) {
  router.read("GET /repairs", list)

  // allow(mass-assignment): the joiner sets every field of an estimate
  router.write("PUT /repairs/:window", enter)
  router.write("DELETE /repairs/:window", withdraw)
}

data WaitingReply is Json {
  window: Text,
  upper: SashEstimate,
  lower: SashEstimate,
  days_needed: Int,
}

data RepairList is Json { waiting: List<WaitingReply> }

fn describe_waiting(window: Str, estimate: Estimate) -> WaitingReply {
  WaitingReply {
    window,
    upper: estimate.upper,
    lower: estimate.lower,
    days_needed: estimate.days_needed(),
  }
}

fn list(_: SignedIn<Text>, request: Request) -> RepairList {
  database.read(request, state => {
    RepairList {
      waiting: state.queue().map(((window, waiting)) => describe_waiting(window, waiting.estimate)),
    }
  })
}

fn enter(joiner: Joiner, request: Request, window: Name, estimate: Estimate) -> Response {
  database.write(request, joiner.caller, (state, tx) => {
    if not state.windows.has(window) { fail error.not_found() }
    if state.away.has(window) { fail refusals.window_away(window) }

    // A corrected estimate keeps its place in the queue.
    ticket = state.waiting.get(window)?.ticket else tx.new_id()
    state.waiting.put(window, Waiting { ticket, estimate })
    http.json_of(200, describe_waiting(window, estimate))
  })
}

fn withdraw(joiner: Joiner, request: Request, window: Name) -> Response {
  database.write(request, joiner.caller, (state, _) => {
    if state.away.has(window) { fail refusals.window_away(window) }
    if not state.waiting.has(window) { fail error.not_found() }
    state.waiting.remove(window)
    http.empty(204)
  })
}
