// The routes for the calendar.
import error
import json { Json }
import time
import server/http { Request, Response, SignedIn }
import server/verbs { Verbs }
import ./access { Joiner }
import ./days { Day }
import ./refusals
import ./state { database, State }
import ./warnings { Threat }

pub fn add_routes(edit router: http.Router<Text>) {
  router.read("GET /calendar", show)
  router.write("PUT /workshop/extra-visits/:date", offer)
  router.write("DELETE /workshop/extra-visits/:date", withdraw)
}

data CalendarReply is Json { extra_visits: List<time.Date> }

fn show(_: SignedIn<Text>, request: Request) -> CalendarReply {
  today = days.of(Clock.now())
  database.read(request, state => {
    extra_visits = state.calendar.coming_extra_visits(today).keys().sorted()
    CalendarReply { extra_visits: extra_visits.map(day => days.date(day)) }
  })
}

data Changed is Json { threats: List<Threat> }

fn add_extra_visit(edit state: State, day: Day, today: Day) -> Changed {
  claim if succeeds { state.calendar.visits_on(state.workshop, day) }
  claim if succeeds { warnings.names_threats(result.threats, state, today) }

  if day < today { fail refusals.in_the_past(day) }
  state.calendar.extra_visits = state.calendar.coming_extra_visits(today)
  state.calendar.extra_visits.add(day)
  Changed { threats: warnings.all(state, today) }
}

fn offer(joiner: Joiner, request: Request, date: time.Date) -> Response {
  database.write(request, joiner.caller, (state, tx) => {
    http.json_of(200, add_extra_visit(edit state, date.day_number(), days.of(tx.now)))
  })
}

fn remove_extra_visit(edit state: State, day: Day, today: Day) -> Changed {
  claim if succeeds { warnings.names_threats(result.threats, state, today) }

  coming = state.calendar.coming_extra_visits(today)
  if not coming.has(day) { fail error.not_found() }
  state.calendar.extra_visits = coming.filter(other => other != day)
  Changed { threats: warnings.all(state, today) }
}

fn withdraw(joiner: Joiner, request: Request, date: time.Date) -> Response {
  database.write(request, joiner.caller, (state, tx) => {
    http.json_of(200, remove_extra_visit(edit state, date.day_number(), days.of(tx.now)))
  })
}
