// What the scenes share. They run the real server on a simulated network, disk and clock, and each
// begins on Monday 2027-03-01.
import json
import server/scenarios { Reply, TestClient, as_user }
import ./main

const manager_token = "token-for-the-manager"
const joiner_token = "token-for-the-joiner"

pub fn with_server(scene: fn()) {
  scenarios.run(
    main.main,
    settings: ["MANAGER_TOKENS=mary:{manager_token}", "JOINER_TOKENS=joe:{joiner_token}"],
    scene,
  )
}

pub fn manager() -> TestClient {
  as_user("mary").with_header("authorization", "Bearer {manager_token}")
}

pub fn joiner() -> TestClient {
  as_user("joe").with_header("authorization", "Bearer {joiner_token}")
}

pub const small_panel = `{"width_mm":{"min":800,"max":1000},"height_mm":{"min":1400,"max":1700}}`
pub const large_panel = `{"width_mm":{"min":950,"max":1300},"height_mm":{"min":1600,"max":2400}}`

// Only the small panel fits the library's windows, and only the large one the ballroom's. Both fit
// the study's. The ballroom and the study can be seen from the lawn, and the library can't.
pub fn set_up_library_off_lawn() {
  house = `{"rooms":["ballroom","library","study"],"views":["lawn"]}`
  expect manager().put("/house", house).status() == 200
  expect joiner().put("/panels/small", small_panel).status() == 200
  expect joiner().put("/panels/large", large_panel).status() == 200
  for (id, window) in [
    ("ballroom-1", `{"room":"ballroom","views":["lawn"],"width_mm":1200,"height_mm":2300}`),
    ("library-1", `{"room":"library","views":[],"width_mm":900,"height_mm":1500}`),
    ("library-2", `{"room":"library","views":[],"width_mm":900,"height_mm":1500}`),
    ("study-1", `{"room":"study","views":["lawn"],"width_mm":980,"height_mm":1650}`),
  ] {
    expect manager().put("/windows/{id}", window).status() == 200
  }
}

// The panels a and b both fit all three windows. Only library-1 can be seen from the lawn.
pub fn set_up_library_on_lawn() {
  house = `{"rooms":["library","study","saloon"],"views":["lawn"]}`
  expect manager().put("/house", house).status() == 200
  for panel in ["a", "b"] {
    expect joiner().put("/panels/{panel}", small_panel).status() == 200
  }

  for (id, window) in [
    ("library-1", `{"room":"library","views":["lawn"],"width_mm":900,"height_mm":1500}`),
    ("study-1", `{"room":"study","views":[],"width_mm":900,"height_mm":1500}`),
    ("saloon-1", `{"room":"saloon","views":[],"width_mm":900,"height_mm":1500}`),
  ] {
    expect manager().put("/windows/{id}", window).status() == 200
  }
}

// In the house where library-1 faces the lawn, it's waiting with this estimate for each sash.
pub fn with_library_waiting(work_days: Int, drying_days: Int, scene: fn()) {
  with_server(() => {
    set_up_library_on_lawn()
    expect enter_for_both_sashes("library-1", work_days, drying_days).status() == 200
    scene()
  })
}

pub fn workshop_settings(capacity: Int, visit_days: List<Text>, batch_wait_days: Int) -> Text {
  json.object()
    .put("capacity", capacity)
    .put("visit_days", visit_days)
    .put("batch_wait_days", batch_wait_days)
    .finish()
}

pub fn put_workshop(capacity: Int, visit_days: List<Text>, batch_wait_days: Int) -> Reply {
  joiner().put("/workshop", workshop_settings(capacity, visit_days, batch_wait_days))
}

// Returns the code of a 409.
pub fn refusal(reply: Reply) -> Text {
  expect reply.status() == 409
  reply.text_at("error")
}

// `places` is JSON, such as `"rooms":["study"]`.
pub fn event(first_day: Str, last_day: Str, places: Str) -> Text {
  `{"title":"Wedding","first_day":"` + first_day + `","last_day":"` + last_day + `",` + places + "}"
}

pub fn book_party(date: Str = "2027-03-17") {
  expect manager().post("/events", event(date, date, `"views":["lawn"]`)).status() == 201
}

// The reply has one threat, and that's from library-1.
pub fn expect_late(reply: Reply, ready_on: Str, earliest_return: Str, would_help: Bool) {
  late = json.object()
    .put("window", "library-1")
    .put("ready_on", ready_on)
    .put("earliest_return", earliest_return)
    .put("extra_visit_would_help", would_help)
  expect reply.int_at("threats.size") == 1
  expect reply.json_at("threats.0.late_windows") == "[{late.finish()}]"
}

// Returns when the window at this position left, when each sash's work ends, and when it's ready.
pub fn away_dates(at: Int = 0) -> List<Text> {
  repairs = manager().get("/repairs")
  ["left_on", "upper.work_ends", "lower.work_ends", "ready_on"].map(
    path => repairs.text_at("away.{at}.{path}")
  )
}

// Returns an estimate for the lower sash. The upper one needs nothing.
pub fn estimate(work_days: Int, drying_days: Int) -> Text {
  upper = json.object().put("work_days", 0).put("drying_days", 0)
  lower = json.object().put("work_days", work_days).put("drying_days", drying_days)
  json.object().object("upper", upper).object("lower", lower).finish()
}

pub fn enter_estimate(window: Str, work_days: Int, drying_days: Int) -> Reply {
  joiner().put("/repairs/{window}", estimate(work_days, drying_days))
}

pub fn enter_for_both_sashes(window: Str, work_days: Int, drying_days: Int) -> Reply {
  sash = json.object().put("work_days", work_days).put("drying_days", drying_days).finish()
  joiner().put("/repairs/{window}", "\{\"upper\":{sash},\"lower\":{sash}}")
}

pub fn collection(window: Str, panel: Str) -> Text {
  `{"collected":[` + json.object().put("window", window).put("panel", panel).finish() + "]}"
}

pub fn collect(window: Str, panel: Str) -> Reply {
  joiner().post("/visits", collection(window, panel))
}

pub fn put_back(window: Str) -> Reply {
  joiner().post("/visits", `{"returned":["` + window + `"]}`)
}

// Returns the visit's JSON with this date added.
pub fn dated(date: Str, visit: Str) -> Text { `{"date":"` + date + `",` + visit[1..] }

pub fn collect_on(date: Str, window: Str, panel: Str) -> Reply {
  joiner().post("/visits", dated(date, collection(window, panel)))
}

pub fn put_back_on(date: Str, window: Str) -> Reply {
  joiner().post("/visits", dated(date, `{"returned":["` + window + `"]}`))
}

// `sashes` is JSON, such as `"lower":{"work_days_left":9}`.
pub fn send_revision(window: Str, sashes: Str) -> Reply {
  joiner().post("/repairs/{window}/revisions", `{"reason":"Hidden rot",` + sashes + "}")
}

pub fn change_panel(window: Str, panel: Str) -> Reply {
  joiner().put("/repairs/{window}/panel", json.object().put("panel", panel).finish())
}

pub fn offer_visit(date: Str) -> Reply { joiner().put("/workshop/extra-visits/{date}", "") }

pub fn withdraw_visit(date: Str) -> Reply { joiner().delete("/workshop/extra-visits/{date}") }

pub fn closure(first_day: Str, last_day: Str) -> Text {
  json.object()
    .put("title", "Holiday")
    .put("first_day", first_day)
    .put("last_day", last_day)
    .finish()
}

pub fn close_house(first_day: Str, last_day: Str) -> Reply {
  manager().post("/house/closures", closure(first_day, last_day))
}

pub fn close_workshop(first_day: Str, last_day: Str) -> Reply {
  joiner().post("/workshop/closures", closure(first_day, last_day))
}

// Has its owner remove the closure that this reply added.
pub fn reopen(closed: Reply) -> Reply {
  (place, id) = (closed.text_at("closes"), closed.text_at("id"))
  (if place == "house" { manager() } else { joiner() }).delete("/{place}/closures/{id}")
}
