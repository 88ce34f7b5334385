// The routes for events, which the manager books.
import error
import json { Json }
import time
import server/http { Request, Response, SignedIn }
import server/verbs { Verbs }
import ./access { Manager }
import ./days { Day, Span }
import ./house { Event, Name, Rooms, Title, Views }
import ./refusals
import ./state { database, State }
import ./threats { LateWindow, names_late_windows, Outlook }

pub fn add_routes(edit router: http.Router<Text>) {
  router.read("GET /events", list)
  router.read("GET /events/:id", show)
  router.write("POST /events", book)
  router.write("PUT /events/:id", change)
  router.write("DELETE /events/:id", cancel)
}

data EventReply is Json {
  id: Text,
  title: Text,
  first_day: time.Date,
  last_day: time.Date,
  rooms: List<Name>,
  views: List<Name>,
  late_windows: List<LateWindow>,
}

data EventList is Json { events: List<EventReply> }

fn describe(outlook: Outlook, id: Str, event: Event) -> EventReply {
  claim result.id == id
  claim every state: State, today: Day {
    if outlook.is_of(state, today) { names_late_windows(result.late_windows, state, today, event) }
  }

  EventReply {
    id,
    title: event.title,
    first_day: days.date(event.span.first),
    last_day: days.date(event.span.last),
    rooms: event.rooms.keys(),
    views: event.views.keys(),
    late_windows: outlook.late_windows(event),
  }
}

fn describe_coming(state: State, today: Day) -> EventList {
  claim every listed in result.events {
    state.events.row(listed.id) is some(event)
      and names_late_windows(listed.late_windows, state, today, event)
  }

  claim every id: Text {
    if state.events.row(id) is some(event) and event.span.last >= today {
      any listed in result.events { listed.id == id }
    }
  }

  outlook = Outlook(state, today)
  EventList {
    events: state.coming_events(today).map(((id, event)) => describe(outlook, id, event)),
  }
}

fn list(_: SignedIn<Text>, request: Request) -> EventList {
  today = days.of(Clock.now())
  database.read(request, state => describe_coming(state, today))
}

fn show(_: SignedIn<Text>, request: Request, id: Str) -> EventReply {
  today = days.of(Clock.now())
  database.read(
    request,
    state => describe(Outlook(state, today), id, error.found(state.events.get(id))),
  )
}

data SentEvent is Json {
  title: Title,
  first_day: time.Date,
  last_day: time.Date,
  rooms: Rooms = Set(),
  views: Views = [],
}

// Neither list has a default here, or a change that left one out would clear it.
data ChangedEvent is Json {
  title: Title,
  first_day: time.Date,
  last_day: time.Date,
  rooms: Rooms,
  views: Views,
}

fn SentEvent.to_event(self, state: State, today: Day) -> Event {
  (first, last) = (@first_day.day_number(), @last_day.day_number())
  error.check(first <= last, "first_day can't be after last_day")
  error.check(not (@rooms.is_empty() and @views.is_empty()), "an event needs a room or a view")
  if last < today { fail refusals.event_over() }
  if state.house.first_unknown(@rooms.keys(), @views) is some(place) {
    fail refusals.unknown_place(place)
  }

  Event { title: @title, span: Span { first, last }, rooms: @rooms, views: Set.of(@views) }
}

fn book(manager: Manager, request: Request, sent: SentEvent) -> Response {
  database.write(request, manager.caller, (state, tx) => {
    today = days.of(tx.now)
    (id, event) = (tx.new_id(), sent.to_event(state, today))
    state.events.insert(id, event)
    http.json_of(201, describe(Outlook(state, today), id, event))
  })
}

fn change(manager: Manager, request: Request, id: Str, changed: ChangedEvent) -> Response {
  ChangedEvent { title, first_day, last_day, rooms, views } = changed
  sent = SentEvent { title, first_day, last_day, rooms, views }
  database.write(request, manager.caller, (state, tx) => {
    if not state.events.has(id) { fail error.not_found() }
    today = days.of(tx.now)
    event = sent.to_event(state, today)
    state.events.put(id, event)
    http.json_of(200, describe(Outlook(state, today), id, event))
  })
}

fn cancel(manager: Manager, request: Request, id: Str) -> Response {
  database.write(request, manager.caller, (state, _) => {
    if not state.events.has(id) { fail error.not_found() }
    state.events.remove(id)
    http.empty(204)
  })
}
