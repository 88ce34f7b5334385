// Scenes that cover the whole server: who may call it, and what holds whatever is sent or fails.
import server/access_test { Customer }
import server/request_search
import server/scenarios { Reply, anonymous, as_user, day, power_loss, start, wait }
import ./scenes {
  change_panel, close_house, close_workshop, closure, collect, collection, enter_estimate, event,
  joiner, manager, offer_visit, reopen, send_revision, set_up_library_off_lawn, put_workshop,
  small_panel, with_server, withdraw_visit,
}

with scenarios

const managers_routes = [
  ("PUT", "/house"),
  ("PUT", "/windows/study-1"),
  ("DELETE", "/windows/study-1"),
  ("POST", "/events"),
  ("PUT", "/events/1"),
  ("DELETE", "/events/1"),
  ("POST", "/house/closures"),
  ("DELETE", "/house/closures/1"),
]

const joiners_routes = [
  ("PUT", "/workshop"),
  ("PUT", "/panels/small"),
  ("DELETE", "/panels/small"),
  ("PUT", "/repairs/study-1"),
  ("DELETE", "/repairs/study-1"),
  ("POST", "/repairs/study-1/revisions"),
  ("PUT", "/repairs/study-1/panel"),
  ("POST", "/visits"),
  ("POST", "/workshop/closures"),
  ("DELETE", "/workshop/closures/1"),
  ("PUT", "/workshop/extra-visits/2027-03-09"),
  ("DELETE", "/workshop/extra-visits/2027-03-09"),
]

test "neither the manager nor the joiner can do the other's job" {
  with_server(() => {
    set_up_library_off_lawn()
    for (method, path) in managers_routes {
      expect joiner().call(method, path, "\{}").status() == 403
    }

    for (method, path) in joiners_routes {
      expect manager().call(method, path, "\{}").status() == 403
    }
  })
}

test "a stranger can't read anything" {
  with_server(() => {
    set_up_library_off_lawn()
    guesser = as_user("eve").with_header("authorization", "Bearer [REDACTED]")
    for path in [
      "/house", "/windows", "/windows/study-1", "/panels", "/workshop", "/events", "/events/1",
      "/repairs", "/visits", "/plan", "/calendar",
    ] {
      expect anonymous().get(path).status() == 401 and guesser.get(path).status() == 401
    }
  })
}

// The search asks for two customers. There's only the one house, so it's set up once.
fn set_up_repairs(_name: Str) -> Customer {
  if manager().get("/windows").int_at("windows.size") == 0 {
    set_up_library_off_lawn()
    expect put_workshop(2, ["monday", "friday"], 7).status() == 200
    for window in ["library-1", "library-2", "study-1"] {
      expect enter_estimate(window, 1, 1).status() == 200
    }

    expect manager().post("/events", event("2027-03-20", "2027-03-21", `"views":["lawn"]`)).status()
      == 201
    expect collect("library-1", "small").status() == 201
    expect send_revision("library-1", `"lower":{"work_days_left":2}`).status() == 200
  }

  Customer { people: [manager(), joiner()] }
}

fn with_repairs(scene: fn()) {
  with_server(() => {
    _ = set_up_repairs("")
    scene()
  })
}

const managers_paths = "/house /windows/:id /events /events/:id /house/closures /house/closures/:id"

const joiners_paths = "/workshop /panels/:id /repairs/:window /repairs/:window/revisions /visits"
  + " /workshop/closures /workshop/closures/:id /workshop/extra-visits/:date"
  + " /repairs/:window/panel"

fn both_roles(name: Str) -> Customer {
  // The test copies these requests, since it can't think of any like them that work.
  house = `{"rooms":["ballroom","library","study"],"views":["lawn","drive"]}`
  expect manager().put("/house", house).status() == 200
  window = `{"room":"library","views":["lawn","drive"],"width_mm":900,"height_mm":1500}`
  expect manager().put("/windows/{name}", window).status() == 200
  expect manager().delete("/windows/{name}").status() == 204
  expect joiner().put("/panels/{name}", small_panel).status() == 200
  expect joiner().delete("/panels/{name}").status() == 204
  expect change_panel("library-1", "small").status() == 200
  expect offer_visit("2027-03-09").status() == 200 and withdraw_visit("2027-03-09").status() == 200
  expect reopen(close_house("2027-04-01", "2027-04-02")).status() == 200
  expect reopen(close_workshop("2027-04-01", "2027-04-02")).status() == 200
  ball = event("2027-06-01", "2027-06-01", `"rooms":["ballroom","study"],"views":[]`)
  id = manager().post("/events", ball).text_at("id")
  expect manager().put("/events/{id}", ball).status() == 200

  Customer {
    people: [manager(), joiner()],
    refused: [
      (manager(), "POST PUT PATCH DELETE /* except {managers_paths}"),
      (joiner(), "POST PUT PATCH DELETE /* except {joiners_paths}"),
    ],
  }
}

// This finds the routes by itself, so a write on a new path has to refuse both roles until the path
// is listed above.
test "each role is refused by every write that isn't its own" {
  set_time_limit(120s)
  access_test.run(with_repairs, both_roles, [:shared("/*")])
}

test "no sequence of requests breaks a rule or gets a 500" (seed: request_search.Seed) {
  set_time_limit(120s)
  request_search.run(with_server, seed, set_up_repairs)
}

fn swap_windows() -> Reply {
  swap = `{"returned":["library-1"],"collected":[{"window":"library-2","panel":"small"}]}`
  joiner().with_header("idempotency-key", "swap").post("/visits", swap)
}

test "whatever fails, a visit is saved whole or not at all, and a retry doesn't repeat it" {
  with_server(() => {
    _ = set_up_repairs("")
    wait(day * 4)
    reply = simulate(() => swap_windows())

    repairs = manager().get("/repairs")
    expect repairs.int_at("away.size") == 1
    is_saved = repairs.text_at("away.0.window") == "library-2"
    expect manager().get("/visits").int_at("visits.size") == if is_saved { 2 } else { 1 }
    if reply.end is :status(201) { expect is_saved }

    expect swap_windows().status() == 201
    expect manager().get("/visits").int_at("visits.size") == 2
  })
}

fn everything_stored() -> List<Text> {
  ["/house", "/windows", "/panels", "/workshop", "/events", "/repairs", "/visits", "/calendar"].map(
    path => manager().get(path).body
  )
}

test "a write outlasts a power cut, and isn't done again by a retry the next morning" {
  (is_managers, path, body) = each(
    (true, "/events", event("2027-06-01", "2027-06-01", `"rooms":["study"]`)),
    (false, "/repairs/library-1/revisions", `{"reason":"Rot","lower":{"work_days_left":9}}`),
    (false, "/visits", collection("study-1", "large")),
    (false, "/workshop/closures", closure("2027-03-02", "2027-03-04")),
    (true, "/house/closures", closure("2027-03-02", "2027-03-04")),
  )

  with_repairs(() => {
    sender = (if is_managers { manager() } else { joiner() }).with_header("idempotency-key", "once")
    reply = sender.post(path, body)
    expect reply.status() is 200 | 201
    confirmed = everything_stored()

    power_loss()
    start([])
    expect everything_stored() == confirmed

    wait(20h)
    expect sender.post(path, body).body == reply.body
    expect everything_stored() == confirmed
  })
}
