import server/scenarios { day, wait }
import ./scenes {
  close_house, collect, enter_estimate, enter_for_both_sashes, event, joiner, manager, offer_visit,
  put_back, send_revision, set_up_library_off_lawn, set_up_library_on_lawn, put_workshop,
  small_panel, with_library_waiting, with_server,
}

with scenarios

fn current_plan() -> Plan { json.decode<Plan>(manager().get("/plan").body) }

// Returns a line for each visit, such as "2027-03-15 +library-1 -library-2/small".
fn visit_lines() -> List<Text> {
  current_plan().visits.map(visit => {
    returns = visit.returns.map(each => " +{each.window}").join("")
    collections = visit.collections.map(each => " -{each.window}/{each.panel}").join("")
    "{visit.date}{returns}{collections}"
  })
}

// Each window needs a week's work and a week's drying.
fn with_all_four_waiting(scene: fn()) {
  with_server(() => {
    set_up_library_off_lawn()
    for window in ["study-1", "ballroom-1", "library-1", "library-2"] {
      expect enter_estimate(window, 7, 7).status() == 200
    }

    scene()
  })
}

test "each visit returns one batch and collects the next" {
  with_all_four_waiting(() => {
    expect visit_lines() == [
      "2027-03-01 -study-1/small -ballroom-1/large",
      "2027-03-15 +study-1 +ballroom-1 -library-1/small",
      "2027-03-29 +library-1 -library-2/small",
      "2027-04-12 +library-2",
    ]
  })
}

test "rot moves the windows that wait for the panel, and keeps them clear of their events" {
  with_all_four_waiting(() => {
    expect collect("library-1", "small").status() == 201
    expect collect("study-1", "large").status() == 201
    expect manager()
        .post("/events", event("2027-04-03", "2027-04-03", `"rooms":["library"]`))
        .status()
      == 201
    expect visit_lines() == [
      "2027-03-15 +library-1 +study-1 -ballroom-1/large -library-2/small",
      "2027-03-29 +ballroom-1 +library-2",
    ]

    wait(day * 4)
    expect send_revision("library-1", `"lower":{"work_days_left":24}`).status() == 200
    expect visit_lines() == [
      "2027-03-15 +study-1 -ballroom-1/large",
      "2027-04-05 +library-1 +ballroom-1 -library-2/small",
      "2027-04-19 +library-2",
    ]

    expect current_plan().threats.map(threat => threat.late_windows.map(late => late.window))
      == [["library-1"]]
  })
}

test "a visit that isn't made moves to the next visiting day" {
  with_all_four_waiting(() => {
    wait(day)
    expect visit_lines()[0] == "2027-03-08 -study-1/small -ballroom-1/large"
  })
}

test "the plan says why a window has no place in it" {
  with_all_four_waiting(() => {
    expect joiner().delete("/panels/large").status() == 204
    expect manager()
        .post("/events", event("2027-03-01", "9999-12-31", `"rooms":["study"]`))
        .status()
      == 201
    expect current_plan().unplanned == [
      Unplanned { window: "study-1", reason: :no_free_dates },
      Unplanned { window: "ballroom-1", reason: :no_fitting_panel },
    ]
  })
}

test "collections are planned up to ten years ahead" {
  with_library_waiting(7, 7, () => {
    lawn = `"rooms":[],"views":["lawn"]`
    id = manager().post("/events", event("2027-03-01", "2037-02-22", lawn)).text_at("id")
    expect visit_lines() == ["2037-02-23 -library-1/a", "2037-03-09 +library-1"]

    expect manager().put("/events/{id}", event("2027-03-01", "2037-02-23", lawn)).status() == 200
    expect visit_lines().is_empty()
    expect current_plan().unplanned == [Unplanned { window: "library-1", reason: :no_free_dates }]
  })
}

test "an estimate that's withdrawn and entered again goes to the back of the queue" {
  with_server(() => {
    set_up_library_on_lawn()
    for window in ["library-1", "study-1", "saloon-1"] {
      expect enter_for_both_sashes(window, 7, 7).status() == 200
    }

    expect joiner().delete("/repairs/library-1").status() == 204
    expect enter_for_both_sashes("library-1", 7, 7).status() == 200
    repairs = manager().get("/repairs")
    expect [0, 1, 2].map(at => repairs.text_at("waiting.{at}.window"))
      == ["study-1", "saloon-1", "library-1"]
    expect visit_lines() == [
      "2027-03-01 -study-1/a -saloon-1/b",
      "2027-03-15 +study-1 +saloon-1 -library-1/a",
      "2027-03-29 +library-1",
    ]
  })
}

test "the most particular panel is used first, which leaves the versatile one free" {
  with_server(() => {
    set_up_library_off_lawn()
    expect enter_estimate("study-1", 7, 7).status() == 200
    expect visit_lines()[0] == "2027-03-01 -study-1/small"
  })
}

// library-1 is dry on March 8, and could wait until study-1 is, on the 22nd. saloon-1 needs one of
// their panels for two weeks.
fn with_exhibition(first_day: Str, last_day: Str, scene: fn()) {
  with_library_waiting(3, 4, () => {
    expect enter_for_both_sashes("study-1", 14, 7).status() == 200
    expect enter_for_both_sashes("saloon-1", 7, 7).status() == 200
    expect manager().post("/events", event(first_day, last_day, `"rooms":["saloon"]`)).status()
      == 201
    scene()
  })
}

const without_waiting: List<Text> = [
  "2027-03-01 -library-1/a -study-1/b",
  "2027-03-08 +library-1 -saloon-1/a",
  "2027-03-22 +study-1 +saloon-1",
]

test "a dry window doesn't wait if the next one needs its panel to be back before an event" {
  (first_day, last_day) =
    each(("2027-03-27", "2027-09-30"), ("2027-03-27", "2040-09-30"), ("2027-04-05", "2027-09-30"))
  with_exhibition(first_day, last_day, () => {
    expect visit_lines() == without_waiting
    expect current_plan().unplanned.is_empty()
  })
}

test "a dry window doesn't wait if the next one needs its place in the workshop either" {
  with_exhibition("2027-03-27", "2027-09-30", () => {
    expect joiner().put("/panels/c", small_panel).status() == 200
    expect put_workshop(2, ["monday"], 14).status() == 200
    expect visit_lines() == without_waiting
  })
}

test "a dry window waits if the next one can still go on the shared trip" {
  with_exhibition("2027-04-06", "2027-09-30", () => {
    expect visit_lines() == [
      "2027-03-01 -library-1/a -study-1/b",
      "2027-03-22 +library-1 +study-1 -saloon-1/a",
      "2027-04-05 +saloon-1",
    ]
  })
}

test "a dry window waits if the next one couldn't go now anyway" {
  with_exhibition("2027-03-22", "2027-09-30", () => {
    expect visit_lines() == [
      "2027-03-01 -library-1/a -study-1/b",
      "2027-03-22 +library-1 +study-1",
      "2027-10-04 -saloon-1/a",
      "2027-10-18 +saloon-1",
    ]
  })
}

// library-1 left on March 1, and it's now the 8th. saloon-1 can go today, or else in October.
fn with_last_gap(scene: fn()) {
  with_library_waiting(3, 4, () => {
    expect collect("library-1", "a").status() == 201
    wait(day * 7)
    expect enter_for_both_sashes("saloon-1", 7, 7).status() == 200
    exhibition = event("2027-03-24", "2027-09-30", `"rooms":["saloon"]`)
    expect manager().post("/events", exhibition).status() == 201
    expect visit_lines() == ["2027-03-08 +library-1 -saloon-1/a", "2027-03-22 +saloon-1"]
    scene()
  })
}

test "today's collections stay in the plan after its returns, until one is recorded" {
  with_last_gap(() => {
    expect put_back("library-1").status() == 201
    expect visit_lines() == ["2027-03-08 -saloon-1/a", "2027-03-22 +saloon-1"]
    expect manager().get("/plan").text_at("visits.0.collections.0.back_on") == "2027-03-22"

    expect collect("saloon-1", "a").status() == 201
    expect enter_for_both_sashes("study-1", 3, 4).status() == 200
    expect visit_lines()[0] == "2027-03-15 -study-1/b"
  })
}

test "today's collections are lost once the day is over, or closed" {
  with_last_gap(() => {
    expect put_back("library-1").status() == 201
    if each(true, false) {
      wait(day)
    } else {
      expect close_house("2027-03-08", "2027-03-08").status() == 201
    }

    expect visit_lines()[0] == "2027-10-04 -saloon-1/a"
  })
}

test "a return only leaves collections for today if it's a visiting day" {
  with_last_gap(() => {
    wait(day)
    expect enter_for_both_sashes("study-1", 3, 4).status() == 200
    expect put_back("library-1").status() == 201
    expect visit_lines()[0] == "2027-03-15 -study-1/a"
    expect offer_visit("2027-03-09").status() == 200
    expect visit_lines()[0] == "2027-03-09 -study-1/a"
  })
}

test "after a return, the other returns and the threats go on from tomorrow" {
  with_server(() => {
    set_up_library_on_lawn()
    for (window, panel) in [("library-1", "a"), ("study-1", "b")] {
      expect enter_for_both_sashes(window, 3, 4).status() == 200
      expect collect(window, panel).status() == 201
    }

    wait(day * 7)
    party = event("2027-03-09", "2027-03-09", `"views":["lawn"]`)
    expect manager().post("/events", party).status() == 201
    expect enter_for_both_sashes("saloon-1", 7, 7).status() == 200
    returned = put_back("study-1")
    expect returned.text_at("threats.0.late_windows.0.window") == "library-1"
    expect returned.text_at("threats.0.late_windows.0.earliest_return") == "2027-03-15"
    expect manager().get("/plan").json_at("threats") == returned.json_at("threats")
    expect visit_lines()[0] == "2027-03-08 -saloon-1/b"
    expect put_back("library-1").json_at("threats") == "[]"
  })
}
