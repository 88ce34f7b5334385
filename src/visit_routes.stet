// The routes for the joiner's visits to the house.
import error
import format
import json { Json }
import time
import server/http { Request, Response, SignedIn }
import server/verbs { Verbs }
import ./access { Joiner }
import ./days { Day, max_days_late }
import ./handover
import ./house { Name }
import ./refusals
import ./repair { Collection, Visit }
import ./state { database, State }
import ./threats { Threat }

pub fn add_routes(edit router: http.Router<Text>) {
  router.read("GET /visits", list)
  router.write("POST /visits", record)
}

data VisitReply is Json { date: time.Date, returned: List<Name>, collected: List<Collection> }

fn describe(day: Day, visit: Visit) -> VisitReply {
  VisitReply { date: days.date(day), returned: visit.returned, collected: visit.collected }
}

data Page is http.Query { from: Text = "" }
data VisitList is Json { visits: List<VisitReply>, next: Text? }

fn list(_: SignedIn<Text>, request: Request, wanted: Page) -> VisitList {
  database.read(request, state => {
    page = state.visits.all()
      .reversed()
      .page(wanted.from, 100, ((day, _), visit) => some(describe(day, visit)))
    VisitList { visits: page.items, next: page.next }
  })
}

data SentVisit {
  date: time.Date? = none,
  returned: List<Name> = [],
  collected: List<Collection> = [],
}

// A visit can't be undone, so a null isn't taken for today.
SentVisit is Json { null_is_none = false }

data Recorded is Json { visit: format.Flat<VisitReply>, threats: List<Threat> }

fn save_visit(edit state: State, id: Text, visit: Visit, day: Day, today: Day) -> Recorded {
  // The 7 is the week that users are promised. It isn't `max_days_late`, so that the proof fails
  // if that constant is ever raised by mistake.
  claim if succeeds {
    today - 7 <= day <= today and state.visits.row((day, id)) == some(visit)
  }

  // However late it's entered, it's that day on which a window has to be dry, or its work begins.
  claim if succeeds { handover.only_dry_came_back(old state, state, day) }
  claim if succeeds { handover.left_as_estimated(old state, state, day) }

  // The threats are those that the visit leaves behind.
  claim if succeeds { threats.names_threats(result.threats, state, today) }

  if day > today { fail refusals.in_the_future(day) }
  if day < today - max_days_late { fail refusals.too_long_ago(today - max_days_late) }
  handover.carry_out(edit state, visit, day, today)
  state.visits.insert((day, id), visit)
  Recorded { visit: format.Flat(describe(day, visit)), threats: threats.all(state, today) }
}

// If any part of a visit is refused, none of it is saved.
fn record(joiner: Joiner, request: Request, sent: SentVisit) -> Response {
  error.check(
    not (sent.returned.is_empty() and sent.collected.is_empty()),
    "a visit has to return or collect a window",
  )
  database.write(request, joiner.caller, (state, tx) => {
    visit = Visit { returned: sent.returned, collected: sent.collected }
    today = days.of(tx.now)
    day = sent.date?.day_number() else today
    http.json_of(201, save_visit(edit state, tx.new_id(), visit, day, today))
  })
}
