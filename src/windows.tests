import server/scenarios
import ./scenes {
  enter_for_both_sashes, event, joiner, manager, refusal, set_up_house, set_up_matching_windows,
  with_server,
}

with scenarios

test "a window shows the panels that fit it" {
  with_server(() => {
    set_up_house()
    expect joiner().get("/windows/library-1").json_at("fitting_panels") == `["small"]`
    expect joiner().get("/windows/study-1").json_at("fitting_panels") == `["large","small"]`

    expect manager().delete("/windows/study-1").status() == 204
    expect joiner().get("/windows/study-1").status() == 404
    expect joiner().get("/windows").int_at("windows.size") == 3
  })
}

test "a window's room and views have to be the house's" {
  with_server(() => {
    set_up_house()
    misspelled = manager().put("/windows/w", `{"room":"libary","width_mm":900,"height_mm":1500}`)
    expect refusal(misspelled) == "unknown_place"
    expect misspelled.text_at("message") == "The house has no room libary."

    room_as_view = `{"room":"study","views":["library"],"width_mm":900,"height_mm":1500}`
    mixed_up = manager().put("/windows/w", room_as_view)
    expect refusal(mixed_up) == "unknown_place"
    expect mixed_up.text_at("message") == "The house has no view library."

    no_lawn = manager().put("/house", `{"rooms":["ballroom","library","study"],"views":[]}`)
    expect refusal(no_lawn) == "place_in_use"
    expect no_lawn.text_at("message") == "The view lawn is still used by the window ballroom-1."
    expect joiner().get("/house").json_at("views") == `["lawn"]`
  })
}

test "a window's views have to be given, so correcting its size can't clear them" {
  with_server(() => {
    set_up_matching_windows()
    expect enter_for_both_sashes("library-1", 7, 7).status() == 200
    party = event("2027-03-10", "2027-03-10", `"views":["lawn"]`)
    expect manager().post("/events", party).status() == 201
    before = manager().get("/windows").body

    wider = `{"room":"library","width_mm":905,"height_mm":1500}`
    refused = manager().put(each("/windows/library-1", "/windows/library-2"), wider)
    expect refused.status() == 400 and refused.text_at("field") == "views"
    expect manager().get("/windows").body == before
    expect manager().get("/plan").text_at("visits.0.date") == "2027-03-15"

    expect manager().put("/windows/library-1", wider.replace("}", `,"views":[]}`)).status() == 200
    expect manager().get("/plan").text_at("visits.0.date") == "2027-03-01"
  })
}
