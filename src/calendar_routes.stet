// The routes for the calendar.
import error
import format
import json { Json }
import time
import server/http { Request, Response, SignedIn }
import server/verbs { Verbs }
import ./access { Joiner, Manager }
import ./closures { Closure, Closures }
import ./days { Day, Span }
import ./house { Title }
import ./refusals
import ./state { database, State }
import ./warnings { Threat }

const max_closure_days = 366

pub fn add_routes(edit router: http.Router<Text>) {
  router.read("GET /calendar", show)
  router.write("POST /house/closures", add_house_closure)
  router.write("DELETE /house/closures/:id", remove_house_closure)
  router.write("PUT /workshop/extra-visits/:date", offer)
  router.write("DELETE /workshop/extra-visits/:date", withdraw)
}

type Place = house

data ClosureReply is Json {
  id: Text,
  title: Text,
  first_day: time.Date,
  last_day: time.Date,
  closes: Place,
}

data CalendarReply is Json { closures: List<ClosureReply>, extra_visits: List<time.Date> }

fn describe(closure: Closure, closes: Place) -> ClosureReply {
  ClosureReply {
    id: closure.id,
    title: closure.title,
    first_day: days.date(closure.span.first),
    last_day: days.date(closure.span.last),
    closes,
  }
}

fn show(_: SignedIn<Text>, request: Request) -> CalendarReply {
  today = days.of(Clock.now())
  database.read(request, state => {
    closures = state.calendar.house_closures.coming(today).map(each => describe(each, :house))
    extra_visits = state.calendar.coming_extra_visits(today).keys().sorted()
    CalendarReply {
      closures: closures.sorted_by(each => (each.first_day, each.id[..])),
      extra_visits: extra_visits.map(day => days.date(day)),
    }
  })
}

data Changed is Json { threats: List<Threat> }

data SentClosure is Json { title: Title, first_day: time.Date, last_day: time.Date }
data Closed is Json { closure: format.Flat<ClosureReply>, threats: List<Threat> }

fn SentClosure.to_closure(self, id: Text, today: Day) -> Closure {
  (first, last) = (@first_day.day_number(), @last_day.day_number())
  error.check(first <= last, "first_day can't be after last_day")
  error.check(last - first < max_closure_days, "a closure can span 366 days at most")
  if first < today { fail refusals.in_the_past(first) }
  Closure { id, title: @title, span: Span { first, last } }
}

fn add_closure(edit state: State, place: Place, closure: Closure, today: Day) -> Closed {
  claim every day in closure.span.first..=closure.span.last { state.calendar.is_closed(day) }
  claim warnings.names_threats(result.threats, state, today)

  coming = state.calendar.house_closures.coming(today)
  state.calendar.house_closures = Closures { all: coming + [closure] }
  Closed { closure: format.Flat(describe(closure, place)), threats: warnings.all(state, today) }
}

fn add_house_closure(manager: Manager, request: Request, sent: SentClosure) -> Response {
  database.write(request, manager.caller, (state, tx) => {
    today = days.of(tx.now)
    http.json_of(201, add_closure(edit state, :house, sent.to_closure(tx.new_id(), today), today))
  })
}

fn remove_closure(edit state: State, id: Str, today: Day) -> Changed {
  claim if succeeds { warnings.names_threats(result.threats, state, today) }

  coming = state.calendar.house_closures.coming(today)
  if not coming.any(each => each.id == id) { fail error.not_found() }
  state.calendar.house_closures = Closures { all: coming.filter(each => each.id != id) }
  Changed { threats: warnings.all(state, today) }
}

fn remove_house_closure(manager: Manager, request: Request, id: Str) -> Response {
  database.write(request, manager.caller, (state, tx) => {
    http.json_of(200, remove_closure(edit state, id, days.of(tx.now)))
  })
}

fn add_extra_visit(edit state: State, day: Day, today: Day) -> Changed {
  claim if succeeds { state.calendar.visits_on(state.workshop, day) }
  claim if succeeds { warnings.names_threats(result.threats, state, today) }

  if day < today { fail refusals.in_the_past(day) }
  if state.calendar.is_closed(day) { fail refusals.closed(day) }
  state.calendar.extra_visits = state.calendar.coming_extra_visits(today)
  state.calendar.extra_visits.add(day)
  Changed { threats: warnings.all(state, today) }
}

fn offer(joiner: Joiner, request: Request, date: time.Date) -> Response {
  database.write(request, joiner.caller, (state, tx) => {
    http.json_of(200, add_extra_visit(edit state, date.day_number(), days.of(tx.now)))
  })
}

fn remove_extra_visit(edit state: State, day: Day, today: Day) -> Changed {
  claim if succeeds { warnings.names_threats(result.threats, state, today) }

  coming = state.calendar.coming_extra_visits(today)
  if not coming.has(day) { fail error.not_found() }
  state.calendar.extra_visits = coming.filter(other => other != day)
  Changed { threats: warnings.all(state, today) }
}

fn withdraw(joiner: Joiner, request: Request, date: time.Date) -> Response {
  database.write(request, joiner.caller, (state, tx) => {
    http.json_of(200, remove_extra_visit(edit state, date.day_number(), days.of(tx.now)))
  })
}
