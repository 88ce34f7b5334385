// Whoever causes a threat to an event is told so. This draws writes of every kind, and doesn't
// assume which of them can cause one, so give each new route a case in `Write`.
import json { Json }
import time
import server/scenarios { Reply, day, wait }
import ./scenes {
  collect, enter_estimate, event, joiner, large_panel, manager, put_back, send_revision,
  set_up_house, small_panel, with_server,
}
import ./workshop { Weekday, Workshop }

with scenarios

type Room = ballroom | library | study
type Days = Int where 0 <= it <= 12

table Window | id: Str      | panel: Str | width_mm: Int | height_mm: Int {
  ballroom   | "ballroom-1" | "large"    | 1200          | 2300
  library    | "library-1"  | "small"    | 900           | 1500
  study      | "study-1"    | "large"    | 980           | 1650
}

type Write =
  | save_house
  | save_window(Window, room: Room, faces_lawn: Bool)
  | remove_window(Window)
  | book_event(days_ahead: Days, room: Room)
  | move_event(days_ahead: Days, room: Room)
  | cancel_event
  | save_panel(Window, is_large: Bool)
  | remove_panel(Window)
  | save_workshop(visit_day: Weekday, batch_wait_days: Days)
  | enter(Window, work_days: Days)
  | withdraw(Window)
  | revise(Window, work_days_left: Days)
  | take_out(Window)
  | bring_back(Window)

fn day_event(days_ahead: Int, places: Str) -> Text {
  date = "{time.date(Clock.now() + day * days_ahead)}"
  event(date, date, places)
}

fn room_event(days_ahead: Int, room: Room) -> Text {
  day_event(days_ahead, "\"rooms\":[\"{room.name}\"]")
}

fn soonest_event() -> Text { "/events/{manager().get("/events").text_at("events.0.id")}" }

fn Write.send(self) -> Reply {
  match self {
    :save_house =>
      manager().put("/house", `{"rooms":["study","library","ballroom"],"views":["drive","lawn"]}`)
    :save_window(window, room, faces_lawn) => {
      views: List<Text> = if faces_lawn { ["lawn"] } else { [] }
      sent = json.object()
        .put("room", room.name)
        .put("views", views)
        .put("width_mm", window.width_mm)
        .put("height_mm", window.height_mm)
      manager().put("/windows/{window.id}", sent.finish())
    }
    :remove_window(window) => manager().delete("/windows/{window.id}")
    :book_event(days_ahead, room) => manager().post("/events", room_event(days_ahead, room))
    :move_event(days_ahead, room) => manager().put(soonest_event(), room_event(days_ahead, room))
    :cancel_event => manager().delete(soonest_event())
    :save_panel(window, is_large) =>
      joiner().put("/panels/{window.panel}", if is_large { large_panel } else { small_panel })
    :remove_panel(window) => joiner().delete("/panels/{window.panel}")
    :save_workshop(visit_day, batch_wait_days) => joiner().put("/workshop", json.encode(Workshop {
      capacity: 4,
      visit_days: [visit_day],
      batch_wait_days,
    }))
    :enter(window, work_days) => enter_estimate(window.id, work_days, 0)
    :withdraw(window) => joiner().delete("/repairs/{window.id}")
    :revise(window, left) => send_revision(window.id, "\"lower\":\{\"work_days_left\":{left}}")
    :take_out(window) => collect(window.id, window.panel)
    :bring_back(window) => put_back(window.id)
  }
}

data LateWindow { window: Text }
data Threat { event: Text, late_windows: List<LateWindow> }

// The reply about an event has its own late windows, and any other has `threats`.
data Warned is Json {
  id: Text = "",
  late_windows: List<LateWindow> = [],
  threats: List<Threat> = [],
}

// Returns each event's id with each window that the reply says will miss it.
fn named_in(reply: Reply) -> Set<(Text, Text)> {
  if reply.status() == 204 { return Set() }
  Warned { id, late_windows, threats } = json.decode<Warned>(reply.body)
  all = threats + [Threat { event: id, late_windows }]
  Set.of(all.flat_map(threat => threat.late_windows.map(late => (threat.event, late.window))))
}

// Two windows left a week ago, and are due back today. The ballroom and the lawn are booked on each
// day from tomorrow, so the least delay threatens an event.
fn with_no_slack(scene: fn()) {
  with_server(() => {
    set_up_house()
    for window in Window.all { expect enter_estimate(window.id, 4, 3).status() == 200 }
    expect collect("library-1", "small").status() == 201
    expect collect("study-1", "large").status() == 201
    wait(day * 7)
    for days_ahead in 1..=12 {
      booking = day_event(days_ahead, `"rooms":["ballroom"],"views":["lawn"]`)
      expect manager().post("/events", booking).status() == 201
    }

    scene()
  })
}

test "a write's reply names every threat that it causes, and none that isn't there" (
  writes: [Write; 8],
) {
  set_time_limit(120s)
  with_no_slack(() => {
    for write in writes {
      before = named_in(manager().get("/plan"))
      reply = write.send()
      expect reply.status() is 200 | 201 | 204 | 404 | 409

      (named, after) = (named_in(reply), named_in(manager().get("/plan")))
      expect named.has_all(after.difference(before))
      expect after.has_all(named)
    }
  })
}
