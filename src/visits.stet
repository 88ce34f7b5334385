// The routes for the joiner's visits to the house.
import error
import format
import json { Json }
import time
import server/http { Request, Response, SignedIn }
import server/verbs { Verbs }
import ./access { Joiner }
import ./days { Day }
import ./handover
import ./house { Name }
import ./repair { Collection, Visit }
import ./state { database, State }
import ./warnings { Threat }
import ./workshop { Workshop }

pub fn add_routes(edit router: http.Router<Text>) {
  router.read("GET /workshop", show_workshop)

  // allow(mass-assignment): the joiner sets every field of the workshop
  router.write("PUT /workshop", save_workshop)
  router.read("GET /visits", list)
  router.write("POST /visits", record)
}

fn show_workshop(_: SignedIn<Text>, request: Request) -> Workshop {
  database.read(request, state => state.workshop)
}

data SavedWorkshop is Json { workshop: format.Flat<Workshop>, threats: List<Threat> }

fn set_workshop(edit state: State, workshop: Workshop, today: Day) -> SavedWorkshop {
  claim state.workshop == workshop

  // Other visiting days can put off a window's return.
  claim warnings.names_threats(result.threats, state, today)

  state.workshop = workshop
  SavedWorkshop { workshop: format.Flat(workshop), threats: warnings.all(state, today) }
}

fn save_workshop(joiner: Joiner, request: Request, workshop: Workshop) -> Response {
  database.write(request, joiner.caller, (state, tx) => {
    http.json_of(200, set_workshop(edit state, workshop, days.of(tx.now)))
  })
}

data VisitReply is Json { date: time.Date, returned: List<Name>, collected: List<Collection> }

fn describe(day: Day, visit: Visit) -> VisitReply {
  VisitReply { date: days.date(day), returned: visit.returned, collected: visit.collected }
}

data Page is http.Query { from: Text = "" }
data VisitList is Json { visits: List<VisitReply>, next: Text? }

fn list(_: SignedIn<Text>, request: Request, wanted: Page) -> VisitList {
  database.read(request, state => {
    page = state.visits.all()
      .reversed()
      .page(wanted.from, 100, ((day, _), visit) => some(describe(day, visit)))
    VisitList { visits: page.items, next: page.next }
  })
}

data SentVisit is Json { returned: List<Name> = [], collected: List<Collection> = [] }

data Recorded is Json { visit: format.Flat<VisitReply>, threats: List<Threat> }

fn save_visit(edit state: State, id: Text, visit: Visit, today: Day) -> Recorded {
  claim if succeeds { state.visits.row((today, id)) == some(visit) }

  // The threats are those that the visit leaves behind.
  claim if succeeds { warnings.names_threats(result.threats, state, today) }

  handover.carry_out(edit state, visit, today)
  state.visits.insert((today, id), visit)
  Recorded { visit: format.Flat(describe(today, visit)), threats: warnings.all(state, today) }
}

// If any part of a visit is refused, none of it is saved.
fn record(joiner: Joiner, request: Request, sent: SentVisit) -> Response {
  error.check(
    not (sent.returned.is_empty() and sent.collected.is_empty()),
    "a visit has to return or collect a window",
  )
  database.write(request, joiner.caller, (state, tx) => {
    visit = Visit { returned: sent.returned, collected: sent.collected }
    http.json_of(201, save_visit(edit state, tx.new_id(), visit, days.of(tx.now)))
  })
}
