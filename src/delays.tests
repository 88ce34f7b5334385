// Whoever causes a threat to an event is told so. This draws writes of every kind, and doesn't
// assume which of them can cause one.
import json { Json }
import server/scenarios { Reply, day, served_routes, wait }
import ./scenes {
  collect, enter_estimate, manager, set_up_library_off_lawn, put_workshop, with_server,
}
import ./writes { Request, Window, Write, day_event }

with scenarios

data LateWindow { window: Text }
data Threat { event: Text, late_windows: List<LateWindow> }

// The reply about an event has its own late windows, and any other has `threats`.
data Warned is Json {
  id: Text = "",
  late_windows: List<LateWindow> = [],
  threats: List<Threat> = [],
}

// Returns each event's id with each window that the reply says will miss it.
fn named_in(reply: Reply) -> Set<(Text, Text)> {
  if reply.status() == 204 { return Set() }
  Warned { id, late_windows, threats } = json.decode<Warned>(reply.body)
  all = threats + [Threat { event: id, late_windows }]
  Set.of(all.flat_map(threat => threat.late_windows.map(late => (threat.event, late.window))))
}

// Two windows are due back today. The ballroom and the lawn are booked on each day from tomorrow,
// so the least delay threatens an event. It's a Friday, so going back to the workshop's first
// settings is a delay too.
fn with_no_slack(scene: fn()) {
  with_server(() => {
    set_up_library_off_lawn()
    expect put_workshop(4, ["friday"], 14).status() == 200
    for window in Window.all { expect enter_estimate(window.id, 8, 3).status() == 200 }
    expect collect("library-1", "small").status() == 201
    expect collect("study-1", "large").status() == 201
    wait(day * 11)
    for days_ahead in 1..=12 {
      booking = day_event(days_ahead, `"rooms":["ballroom"],"views":["lawn"]`)
      expect manager().post("/events", booking).status() == 201
    }

    scene()
  })
}

// Sends the request, checks the threats in its reply, and returns its status.
fn send_checked(request: Request) -> Int {
  before = named_in(manager().get("/plan"))
  reply = request.send()
  (named, after) = (named_in(reply), named_in(manager().get("/plan")))
  expect named.has_all(after.difference(before))
  expect after.has_all(named)
  reply.status()
}

test "a write's reply names every threat that it causes, and none that isn't there" (
  drawn: [Write; 8],
) {
  set_time_limit(120s)
  with_no_slack(() => {
    for write in drawn {
      expect send_checked(write.request()) is 200 | 201 | 204 | 404 | 409
    }
  })
}

// Each of these is accepted, in this order.
const examples: List<Write> = [
  :save_house,
  :save_window(:study, :ballroom, true),
  :book_event(2, :study),
  :move_event(3, :study),
  :cancel_event,
  :save_panel(:library, false),
  :save_workshop(:tuesday, 0),
  :close_house(0, 1),
  :reopen_house,
  :offer_visit(1),
  :withdraw_visit(1),
  :revise(:library, 5),
  :change_panel(:library, :library),
  :close_workshop(0, 1),
  :reopen_workshop,
  :bring_back(:study, none),
  :remove_panel(:study),
  :enter(:study, 1),
  :withdraw(:study),
  :remove_window(:ballroom),
]

test "each write names the threats that it causes when there's no slack at all" {
  with_no_slack(() => { _ = send_checked(each(examples).request()) })
}

// If this fails for a new route, give it a case in `Write`, and an example above.
test "every route that writes has a case that's drawn, and that it accepts" {
  with_no_slack(() => {
    var covered = Set<Text>()
    for write in examples {
      request = write.request()
      expect send_checked(request) is 200 | 201 | 204
      covered.add(request.route)
    }

    served = served_routes().map(((method, pattern)) => "{method} {pattern}")
    expect Set.of(served.filter(route => not route.starts_with("GET "))) == covered
  })
}
