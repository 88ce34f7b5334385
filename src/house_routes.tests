import server/scenarios
import ./scenes {
  event, joiner, manager, refusal, set_up_library_off_lawn, with_library_waiting, with_server,
}
import ./writes { Write, with_fields_missing }

with scenarios

test "a window shows the panels that fit it" {
  with_server(() => {
    set_up_library_off_lawn()
    expect joiner().get("/windows/library-1").json_at("fitting_panels") == `["small"]`
    expect joiner().get("/windows/study-1").json_at("fitting_panels") == `["large","small"]`

    expect manager().delete("/windows/study-1").status() == 204
    expect joiner().get("/windows/study-1").status() == 404
    expect joiner().get("/windows").int_at("windows.size") == 3
  })
}

test "a window's room and views have to be the house's" {
  with_server(() => {
    set_up_library_off_lawn()
    misspelled =
      manager().put("/windows/w", `{"room":"libary","views":[],"width_mm":900,"height_mm":1500}`)
    expect refusal(misspelled) == "unknown_place"
    expect misspelled.text_at("message") == "The house has no room libary."

    room_as_view = `{"room":"study","views":["library"],"width_mm":900,"height_mm":1500}`
    mixed_up = manager().put("/windows/w", room_as_view)
    expect refusal(mixed_up) == "unknown_place"
    expect mixed_up.text_at("message") == "The house has no view library."

    no_lawn = manager().put("/house", `{"rooms":["ballroom","library","study"],"views":[]}`)
    expect refusal(no_lawn) == "place_in_use"
    expect no_lawn.text_at("message") == "The view lawn is still used by the window ballroom-1."
    expect joiner().get("/house").json_at("views") == `["lawn"]`
  })
}

test "a window's views have to be given, so correcting its size can't clear them" {
  with_library_waiting(7, 7, () => {
    party = event("2027-03-10", "2027-03-10", `"views":["lawn"]`)
    expect manager().post("/events", party).status() == 201
    before = manager().get("/windows").body

    wider = `{"room":"library","width_mm":905,"height_mm":1500}`
    refused = manager().put(each("/windows/library-1", "/windows/library-2"), wider)
    expect refused.status() == 400 and refused.text_at("field") == "views"
    expect manager().get("/windows").body == before
    expect manager().get("/plan").text_at("visits.0.date") == "2027-03-15"

    expect manager().put("/windows/library-1", wider.replace("}", `,"views":[]}`)).status() == 200
    expect manager().get("/plan").text_at("visits.0.date") == "2027-03-01"
  })
}

// Returns each window's name with each view that it's in.
fn seen_in() -> Set<(Text, Text)> {
  listed = json.decode<WindowList>(manager().get("/windows").body).windows
  Set.of(listed.flat_map(window => window.views.map(view => (window.id, "{view}"))))
}

data SentViews is Json { views: List<Text>? }

test "a window only leaves a view when it's removed, or its views are sent without that one" (
  drawn: [Write; 4],
) {
  set_time_limit(120s)
  with_server(() => {
    set_up_library_off_lawn()
    for _ in drawn {
      party = event("2027-06-01", "2027-06-01", `"views":["lawn"]`)  // to be moved or canceled
      expect manager().post("/events", party).status() == 201
    }

    for write in drawn {
      whole = write.request()
      for body in with_fields_missing(whole.body) {
        before = seen_in()
        _ = writes.Request { ..whole, body }.send()
        for (window, view) in before.difference(seen_in()) {
          expect whole.name == window and write is :save_window(_, _, _) | :remove_window(_)
          if write is :save_window(_, _, _) {
            expect json.decode<SentViews>(body).views is some(sent) and not sent.has(view)
          }
        }
      }
    }
  })
}
