import tasks
import server/scenarios { Reply, day, kill, start, wait }
import ./scenes {
  away_dates, book_party, close_house, close_workshop, collect, enter_for_both_sashes, expect_late,
  joiner, manager, offer_visit, put_back, refusal, reopen, send_revision, with_library_waiting,
  with_server, withdraw_visit,
}
import ./writes { in_days }

with scenarios

fn expect_no_threats(reply: Reply) {
  expect reply.status() == 200 and reply.json_at("threats") == "[]"
}

// Returns the first collection's date, `ready_on` and `back_on`.
fn first_trip() -> List<Text> {
  plan = manager().get("/plan")
  ["date", "collections.0.ready_on", "collections.0.back_on"].map(
    path => plan.text_at("visits.0.{path}")
  )
}

test "extra visits are listed once each, in order, until they're withdrawn or over" {
  with_server(() => {
    for date in ["2027-03-09", "2027-03-01", "2027-03-03", "2027-03-09"] {
      expect_no_threats(offer_visit(date))
    }

    expect manager().get("/calendar").json_at("extra_visits")
      == `["2027-03-01","2027-03-03","2027-03-09"]`
    expect refusal(offer_visit("2027-02-28")) == "in_the_past"
    expect_no_threats(withdraw_visit("2027-03-03"))
    expect withdraw_visit("2027-03-03").status() == 404

    wait(day)
    expect withdraw_visit("2027-03-01").status() == 404
    expect joiner().get("/calendar").json_at("extra_visits") == `["2027-03-09"]`
  })
}

test "an extra visit is planned like a usual one, and withdrawing it can threaten an event" {
  with_library_waiting(7, 7, () => {
    book_party("2027-03-18")
    wait(day)
    expect refusal(collect("library-1", "a")) == "needed_for_event"
    for date in ["2027-03-02", "2027-03-17"] { expect_no_threats(offer_visit(date)) }
    expect first_trip() == ["2027-03-02", "2027-03-16", "2027-03-17"]
    expect collect("library-1", "a").status() == 201
    expect_late(withdraw_visit("2027-03-17"), "2027-03-16", "2027-03-22", true)
  })
}

test "there can be 200 coming extra visits" {
  with_server(() => {
    for ahead in 0..200 { expect offer_visit(in_days(ahead)).status() == 200 }
    expect offer_visit(in_days(200)).status() == 409
    expect offer_visit(in_days(199)).status() == 200
    wait(day)
    expect offer_visit(in_days(200)).status() == 200
  })
}

test "closing the house holds up a window's return, and an extra visit can make up for it" {
  with_library_waiting(7, 7, () => {
    book_party()
    expect collect("library-1", "a").status() == 201
    expect_late(close_house("2027-03-15", "2027-03-15"), "2027-03-15", "2027-03-22", true)
    expect refusal(offer_visit("2027-03-15")) == "closed"
    expect_no_threats(offer_visit("2027-03-16"))
    plan = manager().get("/plan")
    expect plan.text_at("visits.0.date") == "2027-03-16"
    expect plan.text_at("visits.0.returns.0.window") == "library-1"

    second = close_house("2027-03-16", "2027-03-16")
    expect_late(second, "2027-03-15", "2027-03-22", false)
    expect refusal(offer_visit("2027-03-16")) == "closed"
    expect manager().get("/calendar").json_at("extra_visits") == `["2027-03-16"]`
    expect_no_threats(reopen(second))
    expect_late(withdraw_visit("2027-03-16"), "2027-03-15", "2027-03-22", true)
  })
}

test "on a closed day a window can be returned, but none can be collected" {
  with_library_waiting(7, 7, () => {
    for window in ["library-1", "study-1"] {
      expect enter_for_both_sashes(window, 3, 4).status() == 200
    }

    expect collect("library-1", "a").status() == 201
    expect close_house("2027-03-08", "2027-03-08").status() == 201
    wait(day * 7)
    plan = manager().get("/plan")
    expect plan.text_at("visits.0.date") == "2027-03-15"
    expect plan.text_at("visits.0.returns.0.window") == "library-1"
    expect plan.text_at("visits.0.collections.0.window") == "study-1"

    swap = `{"returned":["library-1"],"collected":[{"window":"study-1","panel":"a"}]}`
    for sent in [swap, swap.replace("library-1", "saloon-1"), swap.replace("study-1", "attic-1")] {
      expect refusal(joiner().post("/visits", sent)) == "closed"
    }

    expect manager().get("/repairs").text_at("away.0.window") == "library-1"
    expect put_back("library-1").status() == 201
  })
}

test "a closure runs forward from today or later, for 366 days at most" {
  with_server(() => {
    expect refusal(close_house("2027-02-28", "2027-03-03")) == "in_the_past"
    expect close_house("2027-03-05", "2027-03-04").status() == 400
    expect close_house("2027-03-01", "2028-03-01").status() == 400
    expect close_house("2027-03-01", "2028-02-29").status() == 201
    expect close_house("9999-12-31", "9999-12-31").status() == 201
    expect manager().get("/calendar").int_at("closures.size") == 2
  })
}

test "the plan stops work while the workshop is closed, but not drying, nor for the house" {
  (is_workshop, first_day, last_day, back_on) = each(
    (true, "2027-03-04", "2027-03-10", "2027-03-22"),
    (false, "2027-03-04", "2027-03-10", "2027-03-15"),
    (true, "2027-03-08", "2027-03-14", "2027-03-15"),
  )

  with_library_waiting(7, 7, () => {
    closed = if is_workshop {
      close_workshop(first_day, last_day)
    } else {
      close_house(first_day, last_day)
    }

    expect closed.status() == 201
    expect first_trip() == ["2027-03-01", back_on, back_on]
  })
}

test "a closure can change which sash is slower, and leaves days_needed as it was" {
  with_library_waiting(7, 7, () => {
    expect close_workshop("2027-03-04", "2027-03-10").status() == 201
    uneven = `{"upper":{"work_days":3,"drying_days":14},"lower":{"work_days":10,"drying_days":2}}`
    expect joiner().put("/repairs/library-1", uneven).int_at("days_needed") == 17
    expect first_trip() == ["2027-03-01", "2027-03-20", "2027-03-22"]
    expect collect("library-1", "a").status() == 201
    expect away_dates() == ["2027-03-01", "2027-03-04", "2027-03-18", "2027-03-20"]
  })
}

test "closures move the work on a window that's away, and a day that two cover is lost once" {
  with_library_waiting(7, 7, () => {
    book_party()
    expect collect("library-1", "a").status() == 201
    wait(day * 2)
    first = close_workshop("2027-03-05", "2027-03-06")
    expect_late(first, "2027-03-17", "2027-03-22", false)
    expect away_dates() == ["2027-03-01", "2027-03-10", "2027-03-10", "2027-03-17"]

    second = close_workshop("2027-03-06", "2027-03-07")
    expect_late(second, "2027-03-18", "2027-03-22", false)
    expect_late(reopen(first), "2027-03-17", "2027-03-22", false)
    expect_no_threats(reopen(second))
    expect away_dates() == ["2027-03-01", "2027-03-08", "2027-03-08", "2027-03-15"]
  })
}

// library-1 left on March 1, and the workshop is closed from the 3rd to the 12th. It's now the 6th.
fn during_closure(scene: fn(Reply)) {
  with_library_waiting(7, 7, () => {
    expect collect("library-1", "a").status() == 201
    closed = close_workshop("2027-03-03", "2027-03-12")
    expect away_dates() == ["2027-03-01", "2027-03-18", "2027-03-18", "2027-03-25"]
    wait(day * 5)
    kill()
    start([])
    scene(closed)
  })
}

test "reopening early doesn't give back the days that were lost" {
  during_closure(closed => {
    expect_no_threats(reopen(closed))
    expect away_dates() == ["2027-03-01", "2027-03-11", "2027-03-11", "2027-03-18"]
  })
}

test "a revision during a closure counts from the day that the workshop opens" {
  during_closure(closed => {
    expect send_revision("library-1", `"upper":{"work_days_left":8}`).text_at("ready_on")
      == "2027-03-28"
    expect_no_threats(reopen(closed))
    expect away_dates() == ["2027-03-01", "2027-03-14", "2027-03-11", "2027-03-21"]
  })
}

test "a closure from today moves work that has today left, and not work that ends today" {
  (days_on, work_ends, ready_on) = each(
    (6, "2027-03-11", "2027-03-18"),
    (7, "2027-03-08", "2027-03-15"),
    (8, "2027-03-08", "2027-03-15"),
  )
  with_library_waiting(7, 7, () => {
    expect collect("library-1", "a").status() == 201
    wait(day * days_on)
    expect close_workshop(in_days(0), in_days(2)).status() == 201
    expect away_dates() == ["2027-03-01", work_ends, work_ends, ready_on]
  })
}

test "a closure can keep a window in place for an event, until an extra visit is offered" {
  with_library_waiting(7, 7, () => {
    book_party()
    expect close_workshop("2027-03-05", "2027-03-05").status() == 201
    expect first_trip()[0] == "2027-03-22"
    expect refusal(collect("library-1", "a")) == "needed_for_event"
    expect_no_threats(offer_visit("2027-03-16"))
    expect first_trip() == ["2027-03-01", "2027-03-16", "2027-03-16"]
    expect collect("library-1", "a").status() == 201
  })
}

test "closures are listed by first day until they're over, and only their owner removes them" {
  with_server(() => {
    later = close_workshop("2027-03-02", "2027-03-09")
    sooner = close_house("2027-03-01", "2027-03-01")
    id = later.text_at("id")
    listed = `{"id":"`
      + id
      + `","title":"Holiday","first_day":"2027-03-02","last_day":"2027-03-09","closes":"workshop"`
    expect later.body == listed + `,"threats":[]}`
    expect manager().delete("/house/closures/{id}").status() == 404
    expect joiner().delete("/workshop/closures/{sooner.text_at("id")}").status() == 404
    expect joiner().get("/calendar").text_at("closures.0.closes") == "house"

    wait(day)
    expect reopen(sooner).status() == 404
    expect manager().get("/calendar").json_at("closures") == "[" + listed + "}]"
    expect refusal(offer_visit("2027-03-09")) == "closed"
    expect_no_threats(reopen(later))
    expect reopen(later).status() == 404
  })
}

test "a closure can begin on the day of a collection, and those of one day are listed as entered" {
  with_library_waiting(7, 7, () => {
    expect collect("library-1", "a").status() == 201
    first = close_workshop("2027-03-01", "2027-03-02")
    expect first.status() == 201
    expect manager().get("/visits").text_at("visits.0.collected.0.window") == "library-1"
    expect away_dates() == ["2027-03-01", "2027-03-10", "2027-03-10", "2027-03-17"]

    second = close_house("2027-03-01", "2027-03-01")
    third = close_workshop("2027-03-01", "2027-03-01")
    calendar = manager().get("/calendar")
    expect calendar.int_at("closures.size") == 3
    for at, closed in [first, second, third] {
      expect calendar.text_at("closures.{at}.id") == closed.text_at("id")
    }
  })
}

test "there can be 200 coming closures, of both kinds together" {
  with_server(() => {
    for ahead in 0..100 {
      date = in_days(ahead)
      expect close_house(date, date).status() == 201 and close_workshop(date, date).status() == 201
    }

    expect close_house(in_days(1), in_days(1)).status() == 409
    expect close_workshop(in_days(1), in_days(1)).status() == 409
    wait(day)
    for status in [201, 201, 409] {
      expect close_house(in_days(1), in_days(1)).status() == status
    }
  })
}

test "when closures race a collection, the window gets all its work whichever is first" {
  with_library_waiting(7, 7, () => {
    statuses = simulate(only: [], () => tasks.map_index(3, i => match i {
      0 => collect("library-1", "a").status()
      1 => close_workshop("2027-03-05", "2027-03-06").status()
      else => close_workshop("2027-03-06", "2027-03-07").status()
    }))

    expect statuses == [201, 201, 201]
    expect away_dates() == ["2027-03-01", "2027-03-11", "2027-03-11", "2027-03-18"]
  })
}
