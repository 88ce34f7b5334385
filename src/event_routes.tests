import server/scenarios { day, wait }
import ./scenes {
  collect, enter_estimate, event, joiner, manager, refusal, set_up_library_off_lawn,
  with_library_waiting, with_server,
}
import ./writes { Write, with_fields_missing }

with scenarios

const study = `"rooms":["study"],"views":[]`

test "events are booked, moved and canceled, and listed by date until they're over" {
  with_server(() => {
    set_up_library_off_lawn()
    late = manager().post("/events", event("2027-05-01", "2027-05-02", study)).text_at("id")
    early =
      manager().post("/events", event("2027-03-01", "2027-03-02", `"views":["lawn"]`)).text_at("id")
    expect joiner().get("/events").text_at("events.0.id") == early

    expect manager().put("/events/{late}", event("2027-06-01", "2027-06-01", study)).status() == 200
    expect joiner().get("/events/{late}").text_at("first_day") == "2027-06-01"

    wait(day)
    expect joiner().get("/events").int_at("events.size") == 2
    wait(day)
    expect joiner().get("/events").int_at("events.size") == 1
    expect manager().delete("/events/{late}").status() == 204
    expect joiner().get("/events").int_at("events.size") == 0
  })
}

test "a changed event is stored as it was sent, and holds up the windows that it now needs" {
  (places, window, panel) = each(
    (`"rooms":[],"views":["lawn"]`, "ballroom-1", "large"),
    (`"rooms":["library"],"views":[]`, "library-1", "small"),
  )
  with_server(() => {
    set_up_library_off_lawn()
    id = manager().post("/events", event("2027-05-01", "2027-05-01", study)).text_at("id")
    changed = manager().put("/events/{id}", event("2027-03-09", "2027-03-10", places))
    expect changed.body.contains(places) and joiner().get("/events/{id}").body == changed.body

    expect enter_estimate(window, 7, 7).status() == 200
    expect refusal(collect(window, panel)) == "needed_for_event"
  })
}

test "an event needs coming dates in order, and places that the house has" {
  with_server(() => {
    set_up_library_off_lawn()
    expect manager().post("/events", event("2027-05-02", "2027-05-01", study)).status() == 400
    expect manager().post("/events", event("2027-02-30", "2027-05-01", study)).status() == 400
    expect manager().post("/events", event("2027-05-01", "2027-05-01", `"rooms":[]`)).status()
      == 400
    expect refusal(manager().post("/events", event("2027-02-27", "2027-02-28", study)))
      == "event_over"
    expect refusal(
      manager().post("/events", event("2027-05-01", "2027-05-01", `"views":["study"]`))
    ) == "unknown_place"
  })
}

test "a room can't be dropped while a coming event needs it" {
  with_server(() => {
    expect manager().put("/house", `{"rooms":["study"],"views":[]}`).status() == 200
    expect manager().post("/events", event("2027-03-01", "2027-03-01", study)).status() == 201
    expect refusal(manager().put("/house", `{"rooms":[],"views":[]}`)) == "place_in_use"
    wait(day)
    expect manager().put("/house", `{"rooms":[],"views":[]}`).status() == 200
  })
}

test "a change to an event has to give both lists, so moving it can't clear one" {
  (places, missing) = each(
    (`"rooms":["saloon"]`, "views"),
    (`"rooms":["saloon"],"views":null`, "views"),
    (`"views":["lawn"]`, "rooms"),
    (`"rooms":null,"views":["lawn"]`, "rooms"),
  )

  with_library_waiting(7, 7, () => {
    booked = manager()
      .post("/events", event("2027-03-09", "2027-03-09", `"rooms":["saloon"],"views":["lawn"]`))
    path = "/events/{booked.text_at("id")}"

    refused = manager().put(path, event("2027-03-10", "2027-03-10", places))
    expect refused.status() == 400 and refused.text_at("field") == missing
    expect manager().put(path, event("2027-03-10", "2027-03-10", `"rooms":[],"views":[]`)).status()
      == 400
    expect manager().get(path).body == booked.body
    expect manager().get("/plan").text_at("visits.0.date") == "2027-03-15"

    indoors = event("2027-03-10", "2027-03-10", `"rooms":["saloon"],"views":[]`)
    expect manager().put(path, indoors).status() == 200
    expect manager().get("/plan").text_at("visits.0.date") == "2027-03-01"
  })
}

// Returns each event's id with each place that it needs, and the name of the list that has it.
fn places_needed() -> Set<(Text, Text, Text)> {
  listed = json.decode<EventList>(manager().get("/events").body).events
  Set.of(listed.flat_map(booked => {
    booked.rooms.map(room => (booked.id, "rooms", "{room}"))
      + booked.views.map(view => (booked.id, "views", "{view}"))
  }))
}

test "an event only loses a place when it's canceled, or that list is sent without it" (
  drawn: [Write; 4],
) {
  set_time_limit(120s)
  with_server(() => {
    set_up_library_off_lawn()
    for _ in drawn {
      ball = event("2027-03-01", "2027-03-01", `"rooms":["ballroom"],"views":["lawn"]`)
      expect manager().post("/events", ball).status() == 201
    }

    for write in drawn {
      whole = write.request()
      for body in with_fields_missing(whole.body) {
        before = places_needed()
        _ = writes.Request { ..whole, body }.send()
        for (id, list, place) in before.difference(places_needed()) {
          expect whole.name == id and write is :move_event(_, _) | :cancel_event
          if write is :move_event(_, _) {
            expect not json.parse(body).at(list).decode<List<Text>>().has(place)
          }
        }
      }
    }
  })
}
