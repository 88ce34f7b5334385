// Scenes that cover the whole server: who may call it, and what holds whatever is sent or fails.
import server/access_test { Customer }
import server/request_search
import server/scenarios { Reply, anonymous, as_user, day, wait }
import ./scenes {
  collect, enter_estimate, event, joiner, manager, send_revision, set_up_house, with_server,
}

with scenarios

const managers_routes = [
  ("PUT", "/house"),
  ("PUT", "/windows/study-1"),
  ("DELETE", "/windows/study-1"),
  ("POST", "/events"),
  ("PUT", "/events/1"),
  ("DELETE", "/events/1"),
]

const joiners_routes = [
  ("PUT", "/workshop"),
  ("PUT", "/panels/small"),
  ("DELETE", "/panels/small"),
  ("PUT", "/repairs/study-1"),
  ("DELETE", "/repairs/study-1"),
  ("POST", "/repairs/study-1/revisions"),
  ("POST", "/visits"),
]

test "neither the manager nor the joiner can do the other's job" {
  with_server(() => {
    set_up_house()
    for (method, path) in managers_routes {
      expect joiner().call(method, path, "\{}").status() == 403
    }

    for (method, path) in joiners_routes {
      expect manager().call(method, path, "\{}").status() == 403
    }
  })
}

test "a stranger can't read anything" {
  with_server(() => {
    set_up_house()
    guesser = as_user("eve").with_header("authorization", "Bearer [REDACTED]")
    for path in [
      "/house", "/windows", "/windows/study-1", "/panels", "/workshop", "/events", "/events/1",
      "/repairs", "/visits", "/plan",
    ] {
      expect anonymous().get(path).status() == 401 and guesser.get(path).status() == 401
    }
  })
}

// The search asks for two customers. There's only the one house, so it's set up once.
fn set_up_repairs(_name: Str) -> Customer {
  if manager().get("/windows").int_at("windows.size") == 0 {
    set_up_house()
    workshop = `{"capacity":2,"visit_days":["monday","friday"],"batch_wait_days":7}`
    expect joiner().put("/workshop", workshop).status() == 200
    for window in ["library-1", "library-2", "study-1"] {
      expect enter_estimate(window, 1, 1).status() == 200
    }

    expect manager().post("/events", event("2027-03-20", "2027-03-21", `"views":["lawn"]`)).status()
      == 201
    expect collect("library-1", "small").status() == 201
    expect send_revision("library-1", `"lower":{"work_days_left":2}`).status() == 200
  }

  Customer { people: [manager(), joiner()] }
}

test "no sequence of requests breaks a rule or gets a 500" (seed: request_search.Seed) {
  set_time_limit(120s)
  request_search.run(with_server, seed, set_up_repairs)
}

fn swap_windows() -> Reply {
  swap = `{"returned":["library-1"],"collected":[{"window":"library-2","panel":"small"}]}`
  joiner().with_header("idempotency-key", "swap").post("/visits", swap)
}

test "whatever fails, a visit is saved whole or not at all, and a retry doesn't repeat it" {
  with_server(() => {
    _ = set_up_repairs("")
    wait(day * 4)
    reply = simulate(() => swap_windows())

    repairs = manager().get("/repairs")
    expect repairs.int_at("away.size") == 1
    is_saved = repairs.text_at("away.0.window") == "library-2"
    expect manager().get("/visits").int_at("visits.size") == if is_saved { 2 } else { 1 }
    if reply.end is :status(201) { expect is_saved }

    expect swap_windows().status() == 201
    expect manager().get("/visits").int_at("visits.size") == 2
  })
}
