import tasks
import server/scenarios { day, wait }
import ./scenes {
  collect, enter_estimate, enter_for_both_sashes, event, joiner, large_panel, manager, put_back,
  put_workshop, refusal, set_up_library_off_lawn, with_library_waiting, with_server,
}

with scenarios

// Each window needs a week's work and a week's drying.
fn with_all_but_ballroom_waiting(scene: fn()) {
  with_server(() => {
    set_up_library_off_lawn()
    for window in ["library-1", "library-2", "study-1"] {
      expect enter_estimate(window, 7, 7).status() == 200
    }

    scene()
  })
}

test "a window only goes out with an estimate, a free panel that fits, and room in the workshop" {
  with_all_but_ballroom_waiting(() => {
    expect refusal(collect("ballroom-1", "large")) == "no_estimate"
    expect refusal(collect("library-1", "huge")) == "unknown_name"
    expect refusal(collect("library-1", "large")) == "misfit"
    expect collect("library-1", "small").status() == 201
    expect refusal(collect("library-1", "small")) == "window_away"

    wait(day * 30)  // The panel is still taken when the window is overdue.
    expect refusal(collect("library-2", "small")) == "panel_in_use"
    expect put_workshop(1, ["monday"], 0).status() == 200
    expect refusal(collect("study-1", "large")) == "workshop_full"
  })
}

test "a visit hands a panel from a dry window to the next, or saves nothing" {
  with_all_but_ballroom_waiting(() => {
    expect collect("library-1", "small").status() == 201
    wait(day * 13)
    expect put_back("library-1").text_at("message") == "library-1 isn't ready until 2027-03-15."

    wait(day)
    swap = `{"returned":["library-1"],"collected":[{"window":"library-2","panel":"small"}]}`
    expect refusal(joiner().post("/visits", swap.replace("small", "large"))) == "misfit"
    expect joiner().post("/visits", swap).status() == 201
    expect refusal(put_back("library-1")) == "not_away"

    history = manager().get("/visits")
    expect history.int_at("visits.size") == 2 and history.text_at("visits.0.date") == "2027-03-15"
  })
}

test "a visit can't use a window or a panel twice" {
  with_library_waiting(7, 7, () => {
    expect enter_for_both_sashes("study-1", 3, 4).status() == 200
    for (second, code) in [
      (`{"window":"library-1","panel":"b"}`, "window_away"),
      (`{"window":"study-1","panel":"a"}`, "panel_in_use"),
    ] {
      batch = `{"collected":[{"window":"library-1","panel":"a"},` + second + "]}"
      expect refusal(joiner().post("/visits", batch)) == code
    }

    expect manager().get("/repairs").json_at("away") == "[]"
    expect manager().get("/visits").json_at("visits") == "[]"

    expect collect("library-1", "a").status() == 201
    wait(day * 14)
    expect refusal(joiner().post("/visits", `{"returned":["library-1","library-1"]}`)) == "not_away"
    out_again = `{"returned":["library-1"],"collected":[{"window":"library-1","panel":"a"}]}`
    expect refusal(joiner().post("/visits", out_again)) == "no_estimate"
    expect manager().get("/repairs").text_at("away.0.window") == "library-1"
  })
}

test "a window can't go out unless it will be back the day before its event" {
  with_all_but_ballroom_waiting(() => {
    expect manager().post("/events", event("2027-03-15", "2027-03-15", `"views":["lawn"]`)).status()
      == 201
    expect manager()
        .post("/events", event("2027-03-16", "2027-03-16", `"rooms":["library"]`))
        .status()
      == 201
    expect refusal(collect("study-1", "large")) == "needed_for_event"
    expect collect("library-1", "small").status() == 201
  })
}

test "while a window is away, nothing can take its panel or its drying time from it" {
  with_all_but_ballroom_waiting(() => {
    expect collect("library-1", "small").status() == 201
    expect refusal(joiner().delete("/panels/small")) == "panel_in_use"
    expect refusal(joiner().put("/panels/small", large_panel)) == "misfit"
    wider = `{"room":"library","views":[],"width_mm":1001,"height_mm":1500}`
    expect refusal(manager().put("/windows/library-1", wider)) == "misfit"
    expect manager().put("/windows/library-1", wider.replace("1001", "1000")).status() == 200
    expect refusal(manager().delete("/windows/library-1")) == "window_away"
    expect refusal(joiner().delete("/repairs/library-1")) == "window_away"
    expect refusal(enter_estimate("library-1", 0, 0)) == "window_away"
  })
}

test "when two collections and a removal race for one panel, just one of them wins" {
  with_all_but_ballroom_waiting(() => {
    statuses = simulate(only: [], () => tasks.map_index(3, i => match i {
      0 => collect("library-1", "small").status()
      1 => collect("library-2", "small").status()
      else => joiner().delete("/panels/small").status()
    }))

    expect statuses.count(status => status == 409) == 2
    expect statuses.has(201) or statuses.has(204)
  })
}

test "a refused collection names the soonest event in its way" {
  with_all_but_ballroom_waiting(() => {
    library = `"rooms":["library"]`
    for booking in [
      event("2027-03-09", "2027-03-09", library),
      event("2027-03-05", "2027-03-20", library).replace("Wedding", "Filming"),
      event("2027-03-12", "2027-03-25", library),
    ] {
      expect manager().post("/events", booking).status() == 201
    }

    expect collect("library-1", "small").text_at("message")
      == "library-1 wouldn't be back until 2027-03-15, and is needed for Filming."
  })
}

test "when a collection races an event, it's refused or else the event names the window" {
  with_all_but_ballroom_waiting(() => {
    replies = simulate(only: [], () => tasks.map_index(2, i => match i {
      0 => collect("library-1", "small")
      else => manager().post("/events", event("2027-03-10", "2027-03-10", `"rooms":["library"]`))
    }))

    if replies[0].status() == 201 {
      expect replies[1].text_at("late_windows.0.window") == "library-1"
    } else {
      expect refusal(replies[0]) == "needed_for_event"
      expect replies[1].int_at("late_windows.size") == 0
    }
  })
}

test "past visits come newest first, a hundred at a time, with none left out" {
  with_all_but_ballroom_waiting(() => {
    for _ in 0..51 {
      expect enter_estimate("library-1", 0, 0).status() == 200
      expect collect("library-1", "small").status() == 201
      wait(day)
      expect put_back("library-1").status() == 201
    }

    newest = json.decode<VisitList>(manager().get("/visits").body)
    cursor = newest.next else panic("there's a second page")
    oldest = json.decode<VisitList>(manager().get("/visits?from={cursor}").body)
    expect newest.visits.size == 100 and oldest.visits.size == 2 and oldest.next is none

    history = (newest.visits + oldest.visits).reversed()
    for at, visit in history {
      expect visit.date.day_number() == history[0].date.day_number() + (at + 1) / 2
      expect visit.returned.size == at % 2
    }
  })
}
