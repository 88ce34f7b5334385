// The exact words of each refusal. late_visits.tests has those of the two about past days.
import server/scenarios { Reply, day, wait }
import ./scenes {
  close_house, collect, collect_on, enter_estimate, event, manager, offer_visit, put_back,
  send_revision, set_up_library_off_lawn, put_workshop, with_server,
}

with scenarios

fn expect_refused(reply: Reply, code: Str, message: Str) {
  expect reply.status() == 409
  expect reply.body == json.object().put("error", code).put("message", message).finish()
}

// library-1 left on March 1 with the small panel. Its upper sash has zeros, and its lower one is
// dry on the 4th. library-2 and study-1 are waiting, and need as long.
fn with_one_away_and_two_waiting(scene: fn()) {
  with_server(() => {
    set_up_library_off_lawn()
    for window in ["library-1", "library-2", "study-1"] {
      expect enter_estimate(window, 1, 2).status() == 200
    }

    expect collect("library-1", "small").status() == 201
    scene()
  })
}

test "a refusal about the house names the place" {
  with_server(() => {
    set_up_library_off_lawn()
    in_attic = manager().post("/events", event("2027-03-09", "2027-03-09", `"rooms":["attic"]`))
    expect_refused(in_attic, "unknown_place", "The house has no room attic.")
    expect_refused(
      manager().put("/house", `{"rooms":["ballroom","library"],"views":["lawn"]}`),
      "place_in_use",
      "The room study is still used by the window study-1.",
    )
  })
}

test "a refusal about a date gives the date" {
  with_one_away_and_two_waiting(() => {
    expect_refused(offer_visit("2027-02-28"), "in_the_past", "2027-02-28 is in the past.")
    tomorrow = collect_on("2027-03-02", "study-1", "large")
    expect_refused(tomorrow, "in_the_future", "2027-03-02 is in the future.")
    long_ago = collect_on("2027-02-21", "study-1", "large")
    expect_refused(long_ago, "too_long_ago", "A visit can't be dated before 2027-02-22.")
    over = manager().post("/events", event("2027-02-28", "2027-02-28", `"rooms":["study"]`))
    expect_refused(over, "event_over", "The event is already over.")
  })
}

test "a visit that the records don't allow is told what's in the way" {
  with_one_away_and_two_waiting(() => {
    for (window, panel, code, message) in [
      ("attic-1", "large", "unknown_name", "There is no window called attic-1."),
      ("study-1", "huge", "unknown_name", "There is no panel called huge."),
      ("library-1", "large", "window_away", "library-1 is away for repair."),
      ("ballroom-1", "large", "no_estimate", "ballroom-1 has no estimate."),
      ("library-2", "large", "misfit", "The panel large wouldn't fit library-2."),
      ("library-2", "small", "panel_in_use", "The panel small is in library-1."),
    ] {
      expect_refused(collect(window, panel), code, message)
    }

    expect_refused(put_back("study-1"), "not_away", "study-1 isn't away.")
    expect_refused(put_back("library-1"), "not_dry", "library-1 isn't ready until 2027-03-04.")
  })
}

test "a collection today is refused for a closed day, then a full workshop, then an event" {
  with_one_away_and_two_waiting(() => {
    // A title is never taken for one of the message's placeholders.
    booking = event("2027-03-05", "2027-03-05", `"rooms":["study"]`).replace("Wedding", `{back}`)
    expect manager().post("/events", booking).status() == 201
    expect_refused(
      collect("study-1", "large"),
      "needed_for_event",
      `study-1 wouldn't be back until 2027-03-08, and is needed for {back}.`,
    )

    expect put_workshop(1, ["monday"], 14).status() == 200
    expect_refused(collect("study-1", "large"), "workshop_full", "The workshop is full.")

    expect close_house("2027-03-01", "2027-03-01").status() == 201
    expect_refused(collect("study-1", "large"), "closed", "A closure covers 2027-03-01.")
  })
}

test "a refused revision says what to send" {
  with_one_away_and_two_waiting(() => {
    wait(day * 7)
    expect_refused(
      send_revision("library-1", `"lower":{"drying_days":1}`),
      "drying_shortened",
      "The lower sash needs at least 2 days to dry.",
    )
    expect_refused(
      send_revision("library-1", `"upper":{"work_days_left":1}`),
      "drying_needed",
      "The upper sash has no drying time, so give its drying_days too, or 0 if it needs none.",
    )
    expect_refused(
      send_revision("library-1", `"lower":{"drying_days":3}`),
      "already_dry",
      `The lower sash would already be dry. A new coat needs "work_days_left": 0 too.`,
    )
  })
}
