import server/scenarios { day, wait }
import ./scenes {
  collect, enter_estimate, joiner, manager, put_back, refusal, send_revision,
  set_up_library_off_lawn, set_up_library_on_lawn, with_library_waiting, with_server,
}

with scenarios

test "estimates queue in the order they were entered, and a correction keeps its place" {
  with_server(() => {
    set_up_library_off_lawn()
    expect enter_estimate("study-1", 14, 7).int_at("days_needed") == 21
    expect enter_estimate("library-1", 7, 7).status() == 200
    expect enter_estimate("study-1", 10, 5).status() == 200
    expect enter_estimate("attic-1", 7, 7).status() == 404

    repairs = manager().get("/repairs")
    expect repairs.text_at("waiting.0.window") == "study-1"
    expect repairs.int_at("waiting.0.days_needed") == 15
    expect repairs.text_at("waiting.1.window") == "library-1"
  })
}

test "an estimate has to cover both sashes" {
  with_server(() => {
    set_up_library_off_lawn()
    expect joiner().put("/repairs/study-1", `{"upper":{"work_days":7,"drying_days":7}}`).status()
      == 400
  })
}

test "an estimate can be withdrawn, and goes when its window does" {
  with_server(() => {
    set_up_library_off_lawn()
    for window in ["study-1", "library-1"] { expect enter_estimate(window, 7, 7).status() == 200 }
    expect joiner().delete("/repairs/study-1").status() == 204
    expect manager().delete("/windows/library-1").status() == 204
    expect manager().get("/repairs").int_at("waiting.size") == 0
  })
}

// library-1 leaves on March 1. Its lower sash is to be worked on until the 8th, and dry on the
// 15th.
fn with_lower_sash_in_work(scene: fn()) {
  with_server(() => {
    set_up_library_off_lawn()
    expect enter_estimate("library-1", 7, 7).status() == 200
    expect collect("library-1", "small").status() == 201
    scene()
  })
}

test "rot that turns up during the drying starts it again in full" {
  with_lower_sash_in_work(() => {
    wait(day * 12)
    expect send_revision("library-1", `"lower":{"work_days_left":2}`).text_at("ready_on")
      == "2027-03-22"
    expect manager().get("/repairs").text_at("away.0.reason") == "Hidden rot"
    wait(day * 8)
    expect refusal(put_back("library-1")) == "not_dry"
    wait(day)
    expect put_back("library-1").status() == 201
  })
}

test "rot in one sash keeps the other away too" {
  with_lower_sash_in_work(() => {
    revised = send_revision("library-1", `"upper":{"work_days_left":20,"drying_days":5}`)
    expect revised.text_at("lower.dry_on") == "2027-03-15"
      and revised.text_at("ready_on") == "2027-03-26"
    wait(day * 14)
    expect refusal(put_back("library-1")) == "not_dry"
  })
}

test "work can end early, but drying can only grow" {
  with_lower_sash_in_work(() => {
    wait(day * 3)
    expect send_revision("library-1", `"lower":{"work_days_left":0}`).text_at("ready_on")
      == "2027-03-11"
    expect refusal(send_revision("library-1", `"lower":{"drying_days":6}`)) == "drying_shortened"
    wait(day * 3)
    expect send_revision("library-1", `"lower":{"drying_days":9}`).text_at("ready_on")
      == "2027-03-13"
    expect send_revision("library-1", `"lower":{"work_days_left":-1}`).status() == 400
    expect send_revision("library-1", `"lower":{}`).status() == 400
    expect refusal(send_revision("library-2", `"lower":{"drying_days":9}`)) == "not_away"
  })
}

test "work that's done on the day of collection still leaves each sash all of its drying" {
  with_server(() => {
    set_up_library_off_lawn()
    estimate = `{"upper":{"work_days":9,"drying_days":4},"lower":{"work_days":2,"drying_days":6}}`
    expect joiner().put("/repairs/library-1", estimate).status() == 200
    expect collect("library-1", "small").status() == 201
    revised =
      send_revision("library-1", `"upper":{"work_days_left":0},"lower":{"work_days_left":0}`)
    expect revised.text_at("upper.dry_on") == "2027-03-05"
    expect revised.text_at("lower.dry_on") == "2027-03-07"
    expect refusal(put_back("library-1")) == "not_dry"
  })
}

// library-1 left on March 1, and it's now the 3rd. Its upper sash looked sound and has zeros, and
// its lower one is to be dry on the 11th.
fn with_sound_upper_sash(scene: fn()) {
  with_server(() => {
    set_up_library_on_lawn()
    expect enter_estimate("library-1", 3, 7).status() == 200
    expect collect("library-1", "a").status() == 201
    wait(day * 2)
    scene()
  })
}

fn ready_after(sashes: Str) -> Text { send_revision("library-1", sashes).text_at("ready_on") }

test "more work on a sash with no drying time is refused until it's given one" {
  with_sound_upper_sash(() => {
    before = manager().get("/repairs")
    refused = send_revision("library-1", `"upper":{"work_days_left":12},"lower":{"drying_days":9}`)
    expect refusal(refused) == "drying_needed" and refused.text_at("message").contains("upper")
    expect manager().get("/repairs").body == before.body
    expect before.text_at("away.0.ready_on") == "2027-03-11"

    expect ready_after(`"upper":{"work_days_left":12,"drying_days":7}`) == "2027-03-22"
    expect ready_after(`"upper":{"work_days_left":13}`) == "2027-03-23"
  })
}

test "the joiner can say that work needs no drying, but has to say it each time" {
  with_sound_upper_sash(() => {
    expect ready_after(`"upper":{"work_days_left":0}`) == "2027-03-11"
    expect ready_after(`"upper":{"work_days_left":12,"drying_days":0}`) == "2027-03-15"
    upper = each(`{"work_days_left":13}`, `{"work_days_left":13,"drying_days":null}`)
    expect refusal(send_revision("library-1", "\"upper\":{upper}")) == "drying_needed"
  })
}

test "a refused revision names its sash, and the upper if both break a drying rule" {
  (work, less_drying) = (`{"work_days_left":12}`, `{"drying_days":1}`)
  (upper_days, upper, lower_days, lower, code, sash) = each(
    (0, work, 0, work, "drying_needed", "upper"),
    (0, work, 7, less_drying, "drying_needed", "upper"),
    (7, less_drying, 0, work, "drying_shortened", "upper"),
    (7, less_drying, 7, less_drying, "drying_shortened", "upper"),
    (7, work, 0, work, "drying_needed", "lower"),
    (7, work, 7, less_drying, "drying_shortened", "lower"),
  )

  with_server(() => {
    set_up_library_on_lawn()
    estimate = Estimate {
      upper: SashEstimate { work_days: 3, drying_days: upper_days },
      lower: SashEstimate { work_days: 3, drying_days: lower_days },
    }

    expect joiner().put("/repairs/library-1", json.encode(estimate)).status() == 200
    expect collect("library-1", "a").status() == 201
    refused = send_revision("library-1", "\"upper\":{upper},\"lower\":{lower}")
    expect refusal(refused) == code and refused.text_at("message").starts_with("The {sash} sash ")
  })
}

// library-1 left on March 1. Its work ended on the 2nd, it was dry on the 4th, and it's now the
// 8th.
fn with_dry_sashes(scene: fn()) {
  with_library_waiting(1, 2, () => {
    expect collect("library-1", "a").status() == 201
    wait(day * 7)
    scene()
  })
}

test "more drying time is refused if it would already be over" {
  with_dry_sashes(() => {
    for sash in ["upper", "lower"] {
      for drying_days in [3, 5, 6] {
        refused = send_revision("library-1", "\"{sash}\":\{\"drying_days\":{drying_days}}")
        expect refusal(refused) == "already_dry"
        expect refused.text_at("message").starts_with("The {sash} sash ")
        expect refused.text_at("message").contains(`"work_days_left": 0`)
      }
    }

    expect manager().get("/repairs").text_at("away.0.ready_on") == "2027-03-04"
    expect ready_after(`"lower":{"drying_days":2}`) == "2027-03-04"
    expect ready_after(`"lower":{"drying_days":7}`) == "2027-03-09"
  })
}

test "a new coat dries from today" {
  with_dry_sashes(() => {
    expect ready_after(`"lower":{"drying_days":5,"work_days_left":0}`) == "2027-03-13"
    expect refusal(put_back("library-1")) == "not_dry"
  })
}

test "if one sash is already dry, the other's revision isn't saved, and the upper is judged first" {
  (too_little, less, new_coat) =
    (`{"drying_days":5}`, `{"drying_days":1}`, `{"drying_days":5,"work_days_left":0}`)
  (upper, lower, code, sash) = each(
    (new_coat, too_little, "already_dry", "lower"),
    (too_little, too_little, "already_dry", "upper"),
    (too_little, less, "already_dry", "upper"),
    (less, too_little, "drying_shortened", "upper"),
  )

  with_dry_sashes(() => {
    before = manager().get("/repairs").body
    refused = send_revision("library-1", "\"upper\":{upper},\"lower\":{lower}")
    expect refusal(refused) == code and refused.text_at("message").starts_with("The {sash} sash ")
    expect manager().get("/repairs").body == before
  })
}
