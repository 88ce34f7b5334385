// Visits that are entered after their day.
import tasks
import server/scenarios { Reply, day, kill, start, wait }
import ./scenes {
  away_dates, book_party, close_house, close_workshop, collect, collect_on, collection, dated,
  enter_for_both_sashes, expect_late, joiner, manager, offer_visit, put_back, put_back_on, refusal,
  reopen, send_revision, put_workshop, with_library_waiting, withdraw_visit,
}
import ./writes { in_days }

with scenarios

fn expect_recorded(reply: Reply, date: Str) {
  expect reply.status() == 201 and reply.text_at("date") == date
  expect reply.json_at("threats") == "[]"
}

fn expect_only_return_on(date: Str) {
  plan = manager().get("/plan")
  expect plan.int_at("visits.size") == 1 and plan.text_at("visits.0.date") == date
  expect plan.text_at("visits.0.returns.0.window") == "library-1"
}

test "a collection that's entered the morning after still makes its Monday" {
  with_library_waiting(7, 7, () => {
    book_party()
    wait(day)
    expect refusal(collect("library-1", "a")) == "needed_for_event"
    expect_recorded(collect_on("2027-03-01", "library-1", "a"), "2027-03-01")
    kill()
    start([])
    expect away_dates() == ["2027-03-01", "2027-03-08", "2027-03-08", "2027-03-15"]
    expect_only_return_on("2027-03-15")
  })
}

type Delay = workshop_closed | house_closed | moved_to_fridays

test "a collection is recorded and named as a threat, though a delay was entered before it" {
  (delay, ready_on, back_on) = each(
    (Delay.workshop_closed, "2027-03-16", "2027-03-22"),
    (Delay.house_closed, "2027-03-15", "2027-03-22"),
    (Delay.moved_to_fridays, "2027-03-15", "2027-03-19"),
  )

  with_library_waiting(7, 7, () => {
    book_party()
    wait(day)
    match delay {
      :workshop_closed => expect close_workshop("2027-03-03", "2027-03-03").status() == 201
      :house_closed => expect close_house("2027-03-15", "2027-03-15").status() == 201
      :moved_to_fridays => expect put_workshop(4, ["friday"], 14).status() == 200
    }

    expect refusal(collect("library-1", "a")) == "needed_for_event"
    late = collect_on("2027-03-01", "library-1", "a")
    expect late.status() == 201
    expect_late(late, ready_on, back_on, true)
    expect_late(manager().get("/plan"), ready_on, back_on, true)
  })
}

test "a collection is recorded, though its extra visit has been withdrawn since" {
  with_library_waiting(1, 1, () => {
    book_party("2027-03-06")
    expect offer_visit("2027-03-04").status() == 200
    wait(day)
    expect withdraw_visit("2027-03-04").status() == 200
    expect_late(collect_on("2027-03-01", "library-1", "a"), "2027-03-03", "2027-03-08", true)
  })
}

test "a collection that's refused for an event can be entered the next day" {
  with_library_waiting(7, 7, () => {
    book_party("2027-03-10")
    expect refusal(collect("library-1", "a")) == "needed_for_event"
    expect refusal(collect_on("2027-03-01", "library-1", "a")) == "needed_for_event"
    wait(day)
    late = collect_on("2027-03-01", "library-1", "a")
    expect late.status() == 201
    expect_late(late, "2027-03-15", "2027-03-15", false)
  })
}

test "an event that's over neither refuses a late collection nor is named" {
  with_library_waiting(7, 7, () => {
    book_party("2027-03-02")
    wait(day * 2)
    date = each("2027-03-01", "2027-03-02")
    expect_recorded(collect_on(date, "library-1", "a"), date)
  })
}

test "a collection on a closed day can be entered later, and its work waits for an open one" {
  with_library_waiting(7, 7, () => {
    expect close_workshop("2027-03-01", "2027-03-02").status() == 201
    expect refusal(collect("library-1", "a")) == "closed"
    wait(day * 3)
    expect_recorded(collect_on("2027-03-01", "library-1", "a"), "2027-03-01")
    expect away_dates() == ["2027-03-01", "2027-03-10", "2027-03-10", "2027-03-17"]
  })
}

test "a late collection can overfill the workshop, and the plan then waits for room" {
  with_library_waiting(7, 7, () => {
    expect enter_for_both_sashes("study-1", 3, 4).status() == 200
    expect collect("study-1", "b").status() == 201
    wait(day)
    expect put_workshop(1, ["monday"], 14).status() == 200
    expect refusal(collect("library-1", "a")) == "workshop_full"
    expect refusal(collect_on("2027-03-01", "library-1", "b")) == "panel_in_use"
    expect_recorded(collect_on("2027-03-01", "library-1", "a"), "2027-03-01")

    expect enter_for_both_sashes("saloon-1", 7, 7).status() == 200
    plan = manager().get("/plan")
    expect plan.text_at("visits.0.date") == "2027-03-15"
    expect plan.int_at("visits.0.returns.size") == 2
    expect plan.text_at("visits.0.collections.0.window") == "saloon-1"
  })
}

test "a late return ends a threat, and hands its panel on" {
  with_library_waiting(7, 7, () => {
    book_party()
    expect collect("library-1", "a").status() == 201
    expect enter_for_both_sashes("study-1", 3, 4).status() == 200
    wait(day * 15)
    plan = manager().get("/plan")
    expect plan.text_at("threats.0.late_windows.0.window") == "library-1"
    expect plan.text_at("threats.0.late_windows.0.earliest_return") == "2027-03-22"

    swap = `{"returned":["library-1"],"collected":[{"window":"study-1","panel":"a"}]}`
    expect_recorded(joiner().post("/visits", dated("2027-03-15", swap)), "2027-03-15")
    expect manager().get("/repairs").text_at("away.0.window") == "study-1"
    expect away_dates() == ["2027-03-15", "2027-03-18", "2027-03-18", "2027-03-22"]
  })
}

test "a late visit doesn't use up today" {
  with_library_waiting(3, 4, () => {
    wait(day * 7)
    expect_recorded(collect_on("2027-03-01", "library-1", "a"), "2027-03-01")
    expect away_dates() == ["2027-03-01", "2027-03-04", "2027-03-04", "2027-03-08"]
    expect_only_return_on("2027-03-08")
    expect_recorded(put_back("library-1"), "2027-03-08")
  })
}

test "a visit's date is today or one of the seven days before" {
  with_library_waiting(7, 7, () => {
    wait(day * 8)
    for window in ["library-1", "attic-1"] {
      for date in ["2027-03-01", "0001-01-01"] {
        expect refusal(collect_on(date, window, "a")) == "too_long_ago"
      }

      for date in ["2027-03-10", "9999-12-31"] {
        expect refusal(collect_on(date, window, "a")) == "in_the_future"
      }
    }

    for bad in [`"2027-02-30"`, `""`, `"2027-03-09T00:00:00Z"`, "20270309", "null"] {
      sent = dated("?", collection("library-1", "a")).replace(`"?"`, bad)
      refused = joiner().post("/visits", sent)
      expect refused.status() == 400 and refused.text_at("field") == "date"
    }

    expect manager().get("/repairs").text_at("waiting.0.window") == "library-1"
    expect manager().get("/visits").json_at("visits") == "[]"
    expect_recorded(collect_on("2027-03-02", "library-1", "a"), "2027-03-02")
    expect away_dates()[3] == "2027-03-16"
  })
}

test "a revision after a late collection counts from today" {
  with_library_waiting(7, 7, () => {
    wait(day * 2)
    expect collect_on("2027-03-01", "library-1", "a").status() == 201
    expect send_revision("library-1", `"upper":{"work_days_left":10}`).status() == 200
    expect away_dates() == ["2027-03-01", "2027-03-13", "2027-03-08", "2027-03-20"]
  })
}

test "a collection that was dated too early is put right by a revision, though left_on stays" {
  with_library_waiting(0, 7, () => {
    wait(day * 7)
    expect collect_on("2027-03-01", "library-1", "a").status() == 201
    expect away_dates() == ["2027-03-01", "2027-03-01", "2027-03-01", "2027-03-08"]

    from_today = `"upper":{"work_days_left":0},"lower":{"work_days_left":0}`
    expect send_revision("library-1", from_today).status() == 200
    expect away_dates() == ["2027-03-01", "2027-03-08", "2027-03-08", "2027-03-15"]
    expect refusal(put_back("library-1")) == "not_dry"
  })
}

test "a late collection goes by the estimate as it stands when it's entered" {
  with_library_waiting(7, 7, () => {
    wait(day * 2)
    expect enter_for_both_sashes("library-1", 1, 3).status() == 200
    expect_recorded(collect_on("2027-03-01", "library-1", "a"), "2027-03-01")
    expect away_dates() == ["2027-03-01", "2027-03-02", "2027-03-02", "2027-03-05"]
  })
}

test "visits are listed by date, and on one date the last entered is first" {
  with_library_waiting(7, 7, () => {
    expect enter_for_both_sashes("study-1", 3, 4).status() == 200
    wait(day * 2)
    expect_recorded(collect("study-1", "b"), "2027-03-03")
    expect_recorded(collect_on("2027-03-01", "library-1", "a"), "2027-03-01")
    expect away_dates(0)[3] == "2027-03-15" and away_dates(1)[3] == "2027-03-10"
    listed = manager().get("/visits")
    expect [0, 1].map(at => listed.text_at("visits.{at}.date")) == ["2027-03-03", "2027-03-01"]

    wait(day * 13)
    expect put_back_on("2027-03-15", "study-1").status() == 201
    expect put_back_on("2027-03-15", "library-1").status() == 201
    later = manager().get("/visits")
    expect [0, 1].map(at => later.text_at("visits.{at}.returned.0")) == ["library-1", "study-1"]
  })
}

test "a closure that began since doesn't stop a late collection" {
  with_library_waiting(7, 7, () => {
    wait(day)
    expect close_house("2027-03-02", "2027-03-05").status() == 201
    expect refusal(collect_on("2027-03-03", "library-1", "a")) == "in_the_future"
    expect refusal(collect_on("2027-03-02", "library-1", "a")) == "closed"
    expect_recorded(collect_on("2027-03-01", "library-1", "a"), "2027-03-01")
    expect away_dates()[3] == "2027-03-15"
  })
}

test "a window isn't returned on a date when it was still wet" {
  with_library_waiting(3, 4, () => {
    expect collect("library-1", "a").status() == 201
    wait(day * 9)
    expect refusal(put_back_on("2027-03-07", "library-1")) == "not_dry"

    // It can't have gone back on the 8th if it was still being worked on today.
    expect send_revision("library-1", `"upper":{"work_days_left":0}`).status() == 200
    expect refusal(put_back_on("2027-03-08", "library-1")) == "not_dry"
  })
}

// library-1 was away with panel a from March 2 to March 4, and it's now the 6th. All three windows
// are waiting.
fn after_a_repair(scene: fn()) {
  with_library_waiting(1, 1, () => {
    wait(day)
    expect collect("library-1", "a").status() == 201
    wait(day * 2)
    expect put_back("library-1").status() == 201
    wait(day * 2)
    for window in ["library-1", "study-1", "saloon-1"] {
      expect enter_for_both_sashes(window, 0, 0).status() == 200
    }

    scene()
  })
}

test "a late collection can't overlap an absence that has ended since" {
  (window, panel, code, message) = each(
    ("study-1", "a", "panel_in_use", "The panel a was in library-1 until 2027-03-04."),
    ("library-1", "b", "window_away", "library-1 was away until 2027-03-04."),
  )

  after_a_repair(() => {
    for date in ["2027-03-01", "2027-03-02", "2027-03-03"] {
      refused = collect_on(date, window, panel)
      expect refusal(refused) == code and refused.text_at("message") == message
    }

    expect manager().get("/visits").int_at("visits.size") == 2
    expect_recorded(collect_on("2027-03-04", window, panel), "2027-03-04")
  })
}

test "a batch that would overfill the workshop is refused today, and recorded for an earlier day" {
  after_a_repair(() => {
    expect put_workshop(1, ["monday"], 14).status() == 200
    expect joiner().put("/panels/c", scenes.small_panel).status() == 200
    batch = `{"collected":[{"window":"study-1","panel":"b"},{"window":"saloon-1","panel":"c"}]}`
    expect refusal(joiner().post("/visits", batch)) == "workshop_full"
    expect manager().get("/repairs").json_at("away") == "[]"
    date = each("2027-03-01", "2027-03-03", "2027-03-05")
    expect_recorded(joiner().post("/visits", dated(date, batch)), date)
  })
}

test "a late collection whose return is overdue names the threat, until that's entered too" {
  with_library_waiting(1, 1, () => {
    book_party("2027-03-06")
    expect offer_visit("2027-03-03").status() == 200
    wait(day * 3)
    late = collect_on("2027-03-01", "library-1", "a")
    expect late.text_at("threats.0.late_windows.0.earliest_return") == "2027-03-08"
    expect_recorded(put_back_on("2027-03-03", "library-1"), "2027-03-03")
  })
}

test "days that were closed stay closed, once their closure is over or removed" {
  (is_workshop, work_ends, ready_on) =
    each((true, "2027-03-10", "2027-03-17"), (false, "2027-03-08", "2027-03-15"))

  last_day = each("2027-03-03", "2027-03-20")
  with_library_waiting(7, 7, () => {
    closed = close(is_workshop, "2027-03-02", last_day)
    wait(day * 3)
    expect reopen(closed).status() == if last_day == "2027-03-03" { 404 } else { 200 }
    wait(day * 4)
    expect reopen(close(is_workshop, "2027-03-08", "2027-03-08")).status() == 200
    expect manager().get("/calendar").json_at("closures") == "[]"
    kill()
    start([])

    expect_recorded(collect_on("2027-03-01", "library-1", "a"), "2027-03-01")
    expect away_dates() == ["2027-03-01", work_ends, work_ends, ready_on]
  })
}

test "the past week's house closures and extra visits aren't shown, and change no answer" {
  with_library_waiting(7, 7, () => {
    closed = close_house("2027-03-02", "2027-03-03")
    expect offer_visit("2027-03-04").status() == 200
    wait(day * 4)
    coming = close_house("2027-03-20", "2027-03-20")
    expect offer_visit("2027-03-16").status() == 200
    kill()
    start([])

    calendar = manager().get("/calendar")
    expect calendar.int_at("closures.size") == 1
    expect calendar.text_at("closures.0.id") == coming.text_at("id")
    expect calendar.json_at("extra_visits") == `["2027-03-16"]`
    expect reopen(closed).status() == 404 and withdraw_visit("2027-03-04").status() == 404

    expect_recorded(collect_on("2027-03-02", "library-1", "a"), "2027-03-02")
    expect away_dates()[3] == "2027-03-16"
    expect_only_return_on("2027-03-16")
  })
}

fn close(is_workshop: Bool, first_day: Str, last_day: Str) -> Reply {
  if is_workshop { close_workshop(first_day, last_day) } else { close_house(first_day, last_day) }
}

test "when a late collection races the return of its panel, it's refused whichever is first" {
  with_library_waiting(1, 1, () => {
    expect collect("library-1", "a").status() == 201
    expect enter_for_both_sashes("study-1", 1, 1).status() == 200
    wait(day * 4)
    replies = simulate(only: [], () => tasks.map_index(2, i => match i {
      0 => put_back_on("2027-03-04", "library-1")
      else => collect_on("2027-03-03", "study-1", "a")
    }))

    expect replies[0].status() == 201 and refusal(replies[1]) == "panel_in_use"
  })
}

type Few = Int where 0 <= it <= 4
type DaysLate = Int where 1 <= it <= 7

// Each day, the joiner adds a closure and may remove one.
data Changes { days_ahead: Few, more_days: Few, removed: writes.Days }

test "a late collection gets the dates of one that was entered on the day" (
  work_days: writes.Days,
  drying_days: Few,
  days_late: DaysLate,
  week: [Changes; 8],
) {
  set_time_limit(120s)
  with_library_waiting(work_days, drying_days, () => {
    expect enter_for_both_sashes("study-1", work_days, drying_days).status() == 200
    expect collect("library-1", "a").status() == 201
    var closures = List<Reply>()
    for at, changes in week[..days_late + 1] {
      if at > 0 { wait(day) }
      first = changes.days_ahead
      closures.push(close_workshop(in_days(first), in_days(first + changes.more_days)))
      if closures.get(changes.removed) is some(closed) { _ = reopen(closed) }
    }

    expect_recorded(collect_on("2027-03-01", "study-1", "b"), "2027-03-01")
    expect away_dates(1) == away_dates(0)
  })
}
