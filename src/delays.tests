// Whoever causes a threat to an event is told so. This draws writes of every kind, and doesn't
// assume which of them can cause one, so give each new route a case in `Write`.
import json { Json }
import server/scenarios { Reply, day, wait }
import ./scenes { collect, enter_estimate, manager, set_up_house, with_server }
import ./writes { Window, Write, day_event }

with scenarios

data LateWindow { window: Text }
data Threat { event: Text, late_windows: List<LateWindow> }

// The reply about an event has its own late windows, and any other has `threats`.
data Warned is Json {
  id: Text = "",
  late_windows: List<LateWindow> = [],
  threats: List<Threat> = [],
}

// Returns each event's id with each window that the reply says will miss it.
fn named_in(reply: Reply) -> Set<(Text, Text)> {
  if reply.status() == 204 { return Set() }
  Warned { id, late_windows, threats } = json.decode<Warned>(reply.body)
  all = threats + [Threat { event: id, late_windows }]
  Set.of(all.flat_map(threat => threat.late_windows.map(late => (threat.event, late.window))))
}

// Two windows left a week ago, and are due back today. The ballroom and the lawn are booked on each
// day from tomorrow, so the least delay threatens an event.
fn with_no_slack(scene: fn()) {
  with_server(() => {
    set_up_house()
    for window in Window.all { expect enter_estimate(window.id, 4, 3).status() == 200 }
    expect collect("library-1", "small").status() == 201
    expect collect("study-1", "large").status() == 201
    wait(day * 7)
    for days_ahead in 1..=12 {
      booking = day_event(days_ahead, `"rooms":["ballroom"],"views":["lawn"]`)
      expect manager().post("/events", booking).status() == 201
    }

    scene()
  })
}

test "a write's reply names every threat that it causes, and none that isn't there" (
  drawn: [Write; 8],
) {
  set_time_limit(120s)
  with_no_slack(() => {
    for write in drawn {
      before = named_in(manager().get("/plan"))
      reply = write.request().send()
      expect reply.status() is 200 | 201 | 204 | 404 | 409

      (named, after) = (named_in(reply), named_in(manager().get("/plan")))
      expect named.has_all(after.difference(before))
      expect after.has_all(named)
    }
  })
}
