import server/scenarios { day, wait }
import ./scenes {
  collect, enter_estimate, event, joiner, manager, refusal, set_up_house, with_server,
}

with scenarios

const study = `"rooms":["study"]`

test "events are booked, moved and canceled, and listed by date until they're over" {
  with_server(() => {
    set_up_house()
    late = manager().post("/events", event("2027-05-01", "2027-05-02", study)).text_at("id")
    early =
      manager().post("/events", event("2027-03-01", "2027-03-02", `"views":["lawn"]`)).text_at("id")
    expect joiner().get("/events").text_at("events.0.id") == early

    expect manager().put("/events/{late}", event("2027-06-01", "2027-06-01", study)).status() == 200
    expect joiner().get("/events/{late}").text_at("first_day") == "2027-06-01"

    wait(day)
    expect joiner().get("/events").int_at("events.size") == 2
    wait(day)
    expect joiner().get("/events").int_at("events.size") == 1
    expect manager().delete("/events/{late}").status() == 204
    expect joiner().get("/events").int_at("events.size") == 0
  })
}

test "a changed event is stored as it was sent, and holds up the windows that it now needs" {
  (places, window, panel) =
    each((`"views":["lawn"]`, "ballroom-1", "large"), (`"rooms":["library"]`, "library-1", "small"))
  with_server(() => {
    set_up_house()
    id = manager().post("/events", event("2027-05-01", "2027-05-01", study)).text_at("id")
    changed = manager().put("/events/{id}", event("2027-03-09", "2027-03-10", places))
    expect changed.body.contains(places) and joiner().get("/events/{id}").body == changed.body

    expect enter_estimate(window, 7, 7).status() == 200
    expect refusal(collect(window, panel)) == "needed_for_event"
  })
}

test "an event needs coming dates in order, and places that the house has" {
  with_server(() => {
    set_up_house()
    expect manager().post("/events", event("2027-05-02", "2027-05-01", study)).status() == 400
    expect manager().post("/events", event("2027-02-30", "2027-05-01", study)).status() == 400
    expect manager().post("/events", event("2027-05-01", "2027-05-01", `"rooms":[]`)).status()
      == 400
    expect refusal(manager().post("/events", event("2027-02-27", "2027-02-28", study)))
      == "event_over"
    expect refusal(
      manager().post("/events", event("2027-05-01", "2027-05-01", `"views":["study"]`))
    ) == "unknown_place"
  })
}

test "a room can't be dropped while a coming event needs it" {
  with_server(() => {
    expect manager().put("/house", `{"rooms":["study"],"views":[]}`).status() == 200
    expect manager().post("/events", event("2027-03-01", "2027-03-01", study)).status() == 201
    expect refusal(manager().put("/house", `{"rooms":[],"views":[]}`)) == "place_in_use"
    wait(day)
    expect manager().put("/house", `{"rooms":[],"views":[]}`).status() == 200
  })
}
