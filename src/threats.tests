import server/scenarios { day, wait }
import ./scenes {
  collect, enter_estimate, enter_for_both_sashes, event, manager, put_back, send_revision,
  set_up_library_off_lawn, set_up_library_on_lawn, put_workshop, with_server,
}

with scenarios

// Both windows leave on March 1, and are due back on Monday the 15th. Only the study's is seen from
// the lawn.
fn with_library_and_study_away(scene: fn()) {
  with_server(() => {
    set_up_library_off_lawn()
    for (window, panel) in [("library-1", "small"), ("study-1", "large")] {
      expect enter_estimate(window, 7, 7).status() == 200
      expect collect(window, panel).status() == 201
    }

    scene()
  })
}

fn book(date: Str, places: Str) -> Text {
  manager().post("/events", event(date, date, places)).text_at("id")
}

test "rot names the windows that will miss an event, and no others" {
  with_library_and_study_away(() => {
    party = book("2027-03-20", `"views":["lawn"]`)
    expect send_revision("library-1", `"lower":{"work_days_left":30}`).int_at("threats.size") == 0

    revised = send_revision("study-1", `"lower":{"work_days_left":30}`)
    expect revised.int_at("threats.size") == 1 and revised.text_at("threats.0.event") == party
    expect revised.json_at("threats.0.late_windows")
      == `[{"window":"study-1","ready_on":"2027-04-07","earliest_return":"2027-04-12","extra_visit_would_help":false}]`
    expect manager().get("/events").text_at("events.0.late_windows.0.window") == "study-1"
  })
}

test "an event that's booked too soon names every window that can't be back" {
  with_library_and_study_away(() => {
    places = `"rooms":["library"],"views":["lawn"]`
    booked = manager().post("/events", event("2027-03-15", "2027-03-15", places))
    expect booked.status() == 201 and booked.int_at("late_windows.size") == 2

    moved =
      manager().put("/events/{booked.text_at("id")}", event("2027-03-16", "2027-03-16", places))
    expect moved.int_at("late_windows.size") == 0
  })
}

test "a missed visit is a delay too, and an extra one makes up for it" {
  with_library_and_study_away(() => {
    reading = book("2027-03-18", `"rooms":["library"]`)
    wait(day * 14)
    expect manager().get("/events/{reading}").int_at("late_windows.size") == 0
    wait(day)
    expect manager().get("/events/{reading}").json_at("late_windows.0.extra_visit_would_help")
      == "true"
    expect put_back("library-1").status() == 201
    expect manager().get("/events/{reading}").int_at("late_windows.size") == 0
  })
}

test "an extra visit only helps a window that's dry by the day before the event" {
  (date, would_help) = each(("2027-03-18", "false"), ("2027-03-19", "true"))
  with_library_and_study_away(() => {
    expect send_revision("study-1", `"lower":{"drying_days":10}`).text_at("ready_on")
      == "2027-03-18"
    party = manager().get("/events/{book(date, `"views":["lawn"]`)}")
    expect party.json_at("late_windows.0.extra_visit_would_help") == would_help
  })
}

test "a window that a visit leaves behind is named at once" {
  with_library_and_study_away(() => {
    _ = book("2027-03-18", `"rooms":["library"]`)
    wait(day * 14)
    expect put_back("study-1").text_at("threats.0.late_windows.0.window") == "library-1"
  })
}

test "new visiting days, or a view that a window turns out to be in, can threaten an event too" {
  with_library_and_study_away(() => {
    _ = book("2027-03-17", `"views":["lawn"]`)
    expect manager().get("/plan").int_at("threats.size") == 0

    expect put_workshop(4, ["friday"], 0).status() == 200
    expect manager().get("/plan").json_at("threats.0.late_windows")
      == `[{"window":"study-1","ready_on":"2027-03-15","earliest_return":"2027-03-19","extra_visit_would_help":true}]`

    seen_from_lawn = `{"room":"library","views":["lawn"],"width_mm":900,"height_mm":1500}`
    expect manager().put("/windows/library-1", seen_from_lawn).status() == 200
    expect manager().get("/plan").text_at("threats.0.late_windows.0.window") == "library-1"
  })
}

test "the joiner is told when new visiting days would make a window miss an event" {
  with_library_and_study_away(() => {
    party = book("2027-03-17", `"views":["lawn"]`)
    saved = put_workshop(4, ["friday"], 0)
    expect saved.json_at("visit_days") == `["friday"]`
    expect saved.text_at("threats.0.event") == party
    expect saved.text_at("threats.0.late_windows.0.window") == "study-1"
  })
}

test "going back to the first visiting days can make a window miss an event too" {
  with_server(() => {
    set_up_library_on_lawn()
    expect put_workshop(4, ["friday"], 14).status() == 200
    expect enter_for_both_sashes("library-1", 2, 2).status() == 200
    expect collect("library-1", "a").status() == 201
    party = book("2027-03-06", `"views":["lawn"]`)
    expect manager().get("/plan").int_at("threats.size") == 0

    saved = put_workshop(4, ["monday"], 14)
    expect saved.text_at("threats.0.event") == party
    expect saved.text_at("threats.0.late_windows.0.window") == "library-1"
    expect saved.text_at("threats.0.late_windows.0.earliest_return") == "2027-03-08"
  })
}

test "the manager is told when a window that's away turns out to be needed for an event" {
  places = each(`"room":"ballroom","views":[]`, `"room":"library","views":["lawn"]`)
  with_library_and_study_away(() => {
    ball = book("2027-03-10", `"rooms":["ballroom"],"views":["lawn"]`)
    saved = manager().put("/windows/library-1", "\{{places},\"width_mm\":900,\"height_mm\":1500}")
    expect saved.text_at("id") == "library-1"
    expect saved.text_at("threats.0.event") == ball
    expect saved.text_at("threats.0.late_windows.0.window") == "library-1"
  })
}

test "an event that has begun is threatened until it's over" {
  with_library_and_study_away(() => {
    filming = manager().post("/events", event("2027-02-20", "2027-03-02", `"rooms":["study"]`))
    expect filming.json_at("late_windows.0.extra_visit_would_help") == "false"
    wait(day)
    expect manager().get("/plan").int_at("threats.size") == 1
    wait(day)
    expect manager().get("/plan").int_at("threats.size") == 0
    expect manager().get("/events/{filming.text_at("id")}").int_at("late_windows.size") == 0
  })
}
