// Writes of every kind, to the house in `scenes.set_up_library_off_lawn`, for tests to draw from.
import json
import time
import server/scenarios { Reply, TestClient, day, fill_in_path }
import ./scenes {
  change_panel, close_house, close_workshop, closure, collection, dated, estimate, event, joiner,
  large_panel, manager, offer_visit, small_panel, withdraw_visit, workshop_settings,
}
import ./workshop { Weekday }

pub type Room = ballroom | library | study
pub type Days = Int where 0 <= it <= 12

pub table Window | id: Str      | panel: Str | width_mm: Int | height_mm: Int {
  ballroom       | "ballroom-1" | "large"    | 1200          | 2300
  library        | "library-1"  | "small"    | 900           | 1500
  study          | "study-1"    | "large"    | 980           | 1650
}

pub type Write =
  | save_house
  | save_window(Window, room: Room, faces_lawn: Bool)
  | remove_window(Window)
  | book_event(days_ahead: Days, room: Room)
  | move_event(days_ahead: Days, room: Room)
  | cancel_event
  | save_panel(Window, is_large: Bool)
  | remove_panel(Window)
  | save_workshop(visit_day: Weekday, batch_wait_days: Days)
  | enter(Window, work_days: Days)
  | withdraw(Window)
  | revise(Window, work_days_left: Days)
  | change_panel(Window, panel_of: Window)
  | take_out(Window, days_ago: Days?)
  | bring_back(Window, days_ago: Days?)
  | close_workshop(days_ahead: Days, more_days: Days)
  | reopen_workshop
  | close_house(days_ahead: Days, more_days: Days)
  | reopen_house
  | offer_visit(days_ahead: Days)
  | withdraw_visit(days_ahead: Days)

pub fn in_days(count: Int) -> Text { "{time.date(Clock.now() + day * count)}" }

pub fn day_event(days_ahead: Int, places: Str) -> Text {
  date = in_days(days_ahead)
  event(date, date, places)
}

fn room_event(days_ahead: Int, room: Room) -> Text {
  day_event(days_ahead, "\"rooms\":[\"{room.name}\"],\"views\":[]")
}

fn soonest_event() -> Text { manager().get("/events").text_at("events.0.id") }

fn soonest_closure() -> Text {
  calendar = manager().get("/calendar")
  if calendar.int_at("closures.size") == 0 { "unknown" } else { calendar.text_at("closures.0.id") }
}

// `route` is as the server has it, and `name` fills in its parameter.
pub data Request { client: TestClient, route: Text, name: Text = "", body: Text = "" }

pub fn Request.send(self) -> Reply {
  (method, rest) = @route.cut(' ')
  pattern = rest else panic("a route has a method and a path")
  @client.call(method, fill_in_path(pattern, [@name])[0], @body)
}

fn by_manager(route: Str, name: Str = "", body: Str = "") -> Request {
  Request { client: manager(), route, name, body }
}

fn by_joiner(route: Str, name: Str = "", body: Str = "") -> Request {
  Request { client: joiner(), route, name, body }
}

fn visit(days_ago: Days?, body: Text) -> Request {
  count = days_ago else return by_joiner("POST /visits", body: body)
  by_joiner("POST /visits", body: dated(in_days(-count), body))
}

pub fn Write.request(self) -> Request {
  match self {
    :save_house => by_manager(
      "PUT /house",
      body: `{"rooms":["study","library","ballroom"],"views":["drive","lawn"]}`,
    )
    :save_window(window, room, faces_lawn) => {
      views: List<Text> = if faces_lawn { ["lawn"] } else { [] }
      sent = json.object()
        .put("room", room.name)
        .put("views", views)
        .put("width_mm", window.width_mm)
        .put("height_mm", window.height_mm)
      by_manager("PUT /windows/:id", window.id, sent.finish())
    }
    :remove_window(window) => by_manager("DELETE /windows/:id", window.id)
    :book_event(days_ahead, room) => by_manager("POST /events", body: room_event(days_ahead, room))
    :move_event(days_ahead, room) =>
      by_manager("PUT /events/:id", soonest_event(), room_event(days_ahead, room))
    :cancel_event => by_manager("DELETE /events/:id", soonest_event())
    :save_panel(window, is_large) =>
      by_joiner("PUT /panels/:id", window.panel, if is_large { large_panel } else { small_panel })
    :remove_panel(window) => by_joiner("DELETE /panels/:id", window.panel)
    :save_workshop(visit_day, batch_wait_days) =>
      by_joiner("PUT /workshop", body: workshop_settings(4, [visit_day.name], batch_wait_days))
    :enter(window, work_days) =>
      by_joiner("PUT /repairs/:window", window.id, estimate(work_days, 0))
    :withdraw(window) => by_joiner("DELETE /repairs/:window", window.id)
    :revise(window, left) => {
      sent = json.object()
        .put("reason", "Rot")
        .object("lower", json.object().put("work_days_left", left))
      by_joiner("POST /repairs/:window/revisions", window.id, sent.finish())
    }
    :change_panel(window, panel_of) => by_joiner(
      "PUT /repairs/:window/panel",
      window.id,
      json.object().put("panel", panel_of.panel).finish(),
    )
    :take_out(window, days_ago) => visit(days_ago, collection(window.id, window.panel))
    :bring_back(window, days_ago) => visit(days_ago, "\{\"returned\":[\"{window.id}\"]}")
    :close_workshop(days_ahead, more_days) => by_joiner(
      "POST /workshop/closures",
      body: closure(in_days(days_ahead), in_days(days_ahead + more_days)),
    )
    :reopen_workshop => by_joiner("DELETE /workshop/closures/:id", soonest_closure())
    :close_house(days_ahead, more_days) => by_manager(
      "POST /house/closures",
      body: closure(in_days(days_ahead), in_days(days_ahead + more_days)),
    )
    :reopen_house => by_manager("DELETE /house/closures/:id", soonest_closure())
    :offer_visit(days_ahead) => by_joiner("PUT /workshop/extra-visits/:date", in_days(days_ahead))
    :withdraw_visit(days_ahead) =>
      by_joiner("DELETE /workshop/extra-visits/:date", in_days(days_ahead))
  }
}

// Returns the body with each field left out in turn, and with each null, and then as it is.
pub fn with_fields_missing(body: Str) -> List<Text> {
  if body.is_empty() { return [""] }
  whole = json.decode<Map<Text, json.Tree>>(body)
  var bodies = List<Text>()
  for name, _ in whole {
    var sent = copy whole
    sent[name] = :null
    bodies.push(json.encode_deep(sent))
    _ = sent.swap_remove(name)
    bodies.push(json.encode_deep(sent))
  }

  bodies + [body]
}
