// The routes for the house's rooms, views and windows, which the manager keeps.
import error
import format
import json { Json }
import server/http { Request, Response, SignedIn }
import server/verbs { Verbs }
import ./access { Manager }
import ./days { Day }
import ./house { House, Name, Window }
import ./refusals
import ./state { database, State }
import ./threats { Threat }

pub fn add_routes(edit router: http.Router<Text>) {
  router.read("GET /house", show_house)

  // allow(mass-assignment): the manager sets both lists
  router.write("PUT /house", save_house)
  router.read("GET /windows", list)
  router.read("GET /windows/:id", show)

  // allow(mass-assignment): the manager sets every field of a window
  router.write("PUT /windows/:id", save)
  router.write("DELETE /windows/:id", remove)
}

fn show_house(_: SignedIn<Text>, request: Request) -> House {
  database.read(request, state => state.house)
}

fn save_house(manager: Manager, request: Request, house: House) -> Response {
  database.write(request, manager.caller, (state, tx) => {
    for (id, window) in state.windows.all().to_list() {
      if house.first_unknown([window.room], window.views) is some(place) {
        fail refusals.place_in_use(place, "the window {id}")
      }
    }

    for (id, event) in state.coming_events(days.of(tx.now)) {
      if house.first_unknown(event.rooms.keys(), event.views.keys()) is some(place) {
        fail refusals.place_in_use(place, "the event {id}")
      }
    }

    state.house = house
    http.json_of(200, house)
  })
}

data WindowReply is Json {
  id: Text,
  room: Name,
  views: List<Name>,
  width_mm: Int,
  height_mm: Int,
  fitting_panels: List<Name>,
}

data WindowList is Json { windows: List<WindowReply> }

fn describe(state: State, id: Str, window: Window) -> WindowReply {
  var fitting_panels = List<Name>()
  for row in state.panels.all() {
    if row.value().fits(window) { fitting_panels.push(row.key()) }
  }

  Window { room, views, width_mm, height_mm } = window
  WindowReply { id, room, views, width_mm, height_mm, fitting_panels }
}

fn list(_: SignedIn<Text>, request: Request) -> WindowList {
  database.read(request, state => {
    WindowList {
      windows: state.windows.all().to_list().map(((id, window)) => describe(state, id, window)),
    }
  })
}

fn show(_: SignedIn<Text>, request: Request, id: Name) -> WindowReply {
  database.read(request, state => describe(state, id, error.found(state.windows.get(id))))
}

data SavedWindow is Json { window: format.Flat<WindowReply>, threats: List<Threat> }

fn set_window(edit state: State, id: Name, window: Window, today: Day) -> SavedWindow {
  claim if succeeds { state.windows.row(id) == some(window) }

  // Another room or view can make a window that's away late for an event.
  claim if succeeds { threats.names_threats(result.threats, state, today) }

  if state.house.first_unknown([window.room], window.views) is some(place) {
    fail refusals.unknown_place(place)
  }

  if state.away.get(id) is some(absence) {
    panel = state.panels.get(absence.panel) else panic("a panel can't be removed while it's in use")
    if not panel.fits(window) { fail refusals.misfit(absence.panel, id) }
  }

  state.windows.put(id, window)
  SavedWindow {
    window: format.Flat(describe(state, id, window)),
    threats: threats.all(state, today),
  }
}

fn save(manager: Manager, request: Request, id: Name, window: Window) -> Response {
  database.write(request, manager.caller, (state, tx) => {
    http.json_of(200, set_window(edit state, id, window, days.of(tx.now)))
  })
}

fn remove(manager: Manager, request: Request, id: Name) -> Response {
  database.write(request, manager.caller, (state, _) => {
    if not state.windows.has(id) { fail error.not_found() }
    if state.away.has(id) { fail refusals.window_away(id) }
    state.windows.remove(id)
    state.waiting.remove(id)
    http.empty(204)
  })
}
