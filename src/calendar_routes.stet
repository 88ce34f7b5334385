// The routes for the calendar.
import error
import format
import json { Json }
import time
import server/http { Request, Response, SignedIn }
import server/verbs { Verbs }
import ./access { Joiner, Manager }
import ./closures { Closure, Closures }
import ./days { Day, Span }
import ./house { Name, Title }
import ./refusals
import ./state { database, State }
import ./threats { Threat }

const max_closure_days = 366

pub fn add_routes(edit router: http.Router<Text>) {
  router.read("GET /calendar", show)
  router.write("POST /workshop/closures", add_workshop_closure)
  router.write("DELETE /workshop/closures/:id", remove_workshop_closure)
  router.write("POST /house/closures", add_house_closure)
  router.write("DELETE /house/closures/:id", remove_house_closure)
  router.write("PUT /workshop/extra-visits/:date", offer)
  router.write("DELETE /workshop/extra-visits/:date", withdraw)
}

type Place = workshop | house

data ClosureReply is Json {
  id: Text,
  title: Text,
  first_day: time.Date,
  last_day: time.Date,
  closes: Place,
}

data CalendarReply is Json { closures: List<ClosureReply>, extra_visits: List<time.Date> }

fn describe(closure: Closure, closes: Place) -> ClosureReply {
  ClosureReply {
    id: closure.id,
    title: closure.title,
    first_day: days.date(closure.span.first),
    last_day: days.date(closure.span.last),
    closes,
  }
}

fn show(_: SignedIn<Text>, request: Request) -> CalendarReply {
  today = days.of(Clock.now())
  database.read(request, state => {
    closures = Place.all.flat_map(
      place => closures_of(state, place).coming(today).map(each => describe(each, place))
    )
    extra_visits = state.calendar.coming_extra_visits(today).keys().sorted()
    CalendarReply {
      closures: closures.sorted_by(each => (each.first_day, each.id[..])),
      extra_visits: extra_visits.map(day => days.date(day)),
    }
  })
}

data Changed is Json { threats: List<Threat> }

data SentClosure is Json { title: Title, first_day: time.Date, last_day: time.Date }
data Closed is Json { closure: format.Flat<ClosureReply>, threats: List<Threat> }

fn SentClosure.to_closure(self, id: Text, today: Day) -> Closure {
  (first, last) = (@first_day.day_number(), @last_day.day_number())
  error.check(first <= last, "first_day can't be after last_day")
  error.check(last - first < max_closure_days, "a closure can span 366 days at most")
  if first < today { fail refusals.in_the_past(first) }
  Closure { id, title: @title, span: Span { first, last } }
}

fn closures_of(state: State, place: Place) -> read Closures {
  match place {
    :workshop => state.calendar.workshop_closures
    :house => state.calendar.house_closures
  }
}

// The same windows are away, and each keeps the work and the drying that it had left.
fn move_work(edit state: State, before: Closures, after: Closures, today: Day) {
  claim every id: Name {
    match (old state).away.row(id) {
      some(was) => state.away.row(id) is some(now) and now.is_moved_from(was, before, after, today)
      none => state.away.row(id) is none
    }
  }

  rows = state.away.all().to_list()
  for done, (window, absence) in rows {
    invariant every id: Name {
      (state.away.row(id) is none) == ((old state).away.row(id) is none)
    }

    invariant every at in 0..done {
      state.away.row(rows[at].0) is some(now)
        and now.is_moved_from(rows[at].1, before, after, today)
    }

    state.away.put(window, absence.moved(before, after, today))
  }
}

// The past week stays as it was, whatever is coming.
fn set_closures(edit state: State, place: Place, coming: List<Closure>, today: Day) {
  closed = Closures { all: coming + closures_of(state, place).past_week(today) }
  match place {
    :workshop => {
      before = replace(edit state.calendar.workshop_closures, closed)
      move_work(edit state, before, closed, today)
    }
    :house => state.calendar.house_closures = closed
  }
}

fn add_closure(edit state: State, place: Place, closure: Closure, today: Day) -> Closed {
  claim every day in closure.span.first..=closure.span.last { closures_of(state, place).cover(day) }
  claim threats.names_threats(result.threats, state, today)

  coming = closures_of(state, place).coming(today)
  set_closures(edit state, place, coming + [closure], today)
  Closed { closure: format.Flat(describe(closure, place)), threats: threats.all(state, today) }
}

fn add_workshop_closure(joiner: Joiner, request: Request, sent: SentClosure) -> Response {
  database.write(request, joiner.caller, (state, tx) => {
    today = days.of(tx.now)
    http.json_of(
      201,
      add_closure(edit state, :workshop, sent.to_closure(tx.new_id(), today), today),
    )
  })
}

fn add_house_closure(manager: Manager, request: Request, sent: SentClosure) -> Response {
  database.write(request, manager.caller, (state, tx) => {
    today = days.of(tx.now)
    http.json_of(201, add_closure(edit state, :house, sent.to_closure(tx.new_id(), today), today))
  })
}

fn remove_closure(edit state: State, place: Place, id: Str, today: Day) -> Changed {
  claim if succeeds { threats.names_threats(result.threats, state, today) }

  coming = closures_of(state, place).coming(today)
  if not coming.any(each => each.id == id) { fail error.not_found() }
  set_closures(edit state, place, coming.filter(each => each.id != id), today)
  Changed { threats: threats.all(state, today) }
}

fn remove_workshop_closure(joiner: Joiner, request: Request, id: Str) -> Response {
  database.write(request, joiner.caller, (state, tx) => {
    http.json_of(200, remove_closure(edit state, :workshop, id, days.of(tx.now)))
  })
}

fn remove_house_closure(manager: Manager, request: Request, id: Str) -> Response {
  database.write(request, manager.caller, (state, tx) => {
    http.json_of(200, remove_closure(edit state, :house, id, days.of(tx.now)))
  })
}

fn add_extra_visit(edit state: State, day: Day, today: Day) -> Changed {
  claim if succeeds { state.calendar.visits_on(state.workshop, day) }
  claim if succeeds { threats.names_threats(result.threats, state, today) }

  if day < today { fail refusals.in_the_past(day) }
  if state.calendar.is_closed(day) { fail refusals.closed(day) }
  state.calendar.forget_old_extra_visits(today)
  state.calendar.extra_visits.add(day)
  Changed { threats: threats.all(state, today) }
}

fn offer(joiner: Joiner, request: Request, date: time.Date) -> Response {
  database.write(request, joiner.caller, (state, tx) => {
    http.json_of(200, add_extra_visit(edit state, date.day_number(), days.of(tx.now)))
  })
}

fn remove_extra_visit(edit state: State, day: Day, today: Day) -> Changed {
  claim if succeeds { threats.names_threats(result.threats, state, today) }

  if not state.calendar.coming_extra_visits(today).has(day) { fail error.not_found() }
  state.calendar.forget_old_extra_visits(today)
  state.calendar.extra_visits.retain(other => other != day)
  Changed { threats: threats.all(state, today) }
}

fn withdraw(joiner: Joiner, request: Request, date: time.Date) -> Response {
  database.write(request, joiner.caller, (state, tx) => {
    http.json_of(200, remove_extra_visit(edit state, date.day_number(), days.of(tx.now)))
  })
}
