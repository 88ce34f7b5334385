import server/scenarios { day, wait }
import ./scenes {
  collect, enter_estimate, joiner, manager, put_back, refusal, send_revision, set_up_house,
  with_server,
}

with scenarios

test "estimates queue in the order they were entered, and a correction keeps its place" {
  with_server(() => {
    set_up_house()
    expect enter_estimate("study-1", 14, 7).int_at("days_needed") == 21
    expect enter_estimate("library-1", 7, 7).status() == 200
    expect enter_estimate("study-1", 10, 5).status() == 200
    expect enter_estimate("attic-1", 7, 7).status() == 404

    repairs = manager().get("/repairs")
    expect repairs.text_at("waiting.0.window") == "study-1"
    expect repairs.int_at("waiting.0.days_needed") == 15
    expect repairs.text_at("waiting.1.window") == "library-1"
  })
}

test "an estimate has to cover both sashes" {
  with_server(() => {
    set_up_house()
    expect joiner().put("/repairs/study-1", `{"upper":{"work_days":7,"drying_days":7}}`).status()
      == 400
  })
}

test "an estimate can be withdrawn, and goes when its window does" {
  with_server(() => {
    set_up_house()
    for window in ["study-1", "library-1"] { expect enter_estimate(window, 7, 7).status() == 200 }
    expect joiner().delete("/repairs/study-1").status() == 204
    expect manager().delete("/windows/library-1").status() == 204
    expect manager().get("/repairs").int_at("waiting.size") == 0
  })
}

// library-1 leaves on March 1. Its lower sash is to be worked on until the 8th, and dry on the
// 15th.
fn with_window_away(scene: fn()) {
  with_server(() => {
    set_up_house()
    expect enter_estimate("library-1", 7, 7).status() == 200
    expect collect("library-1", "small").status() == 201
    scene()
  })
}

test "rot that turns up during the drying starts it again in full" {
  with_window_away(() => {
    wait(day * 12)
    expect send_revision("library-1", `"lower":{"work_days_left":2}`).text_at("ready_on")
      == "2027-03-22"
    expect manager().get("/repairs").text_at("away.0.reason") == "Hidden rot"
    wait(day * 8)
    expect refusal(put_back("library-1")) == "not_dry"
    wait(day)
    expect put_back("library-1").status() == 201
  })
}

test "rot in one sash keeps the other away too" {
  with_window_away(() => {
    revised = send_revision("library-1", `"upper":{"work_days_left":20,"drying_days":5}`)
    expect revised.text_at("lower.dry_on") == "2027-03-15"
      and revised.text_at("ready_on") == "2027-03-26"
    wait(day * 14)
    expect refusal(put_back("library-1")) == "not_dry"
  })
}

test "work can end early, but drying can only grow" {
  with_window_away(() => {
    wait(day * 3)
    expect send_revision("library-1", `"lower":{"work_days_left":0}`).text_at("ready_on")
      == "2027-03-11"
    expect refusal(send_revision("library-1", `"lower":{"drying_days":6}`)) == "drying_shortened"
    wait(day * 3)
    expect send_revision("library-1", `"lower":{"drying_days":9}`).text_at("ready_on")
      == "2027-03-13"
    expect send_revision("library-1", `"lower":{"work_days_left":-1}`).status() == 400
    expect send_revision("library-1", `"lower":{}`).status() == 400
    expect refusal(send_revision("library-2", `"lower":{"drying_days":9}`)) == "not_away"
  })
}

test "work that's done on the day of collection still leaves each sash all of its drying" {
  with_server(() => {
    set_up_house()
    estimate = `{"upper":{"work_days":9,"drying_days":4},"lower":{"work_days":2,"drying_days":6}}`
    expect joiner().put("/repairs/library-1", estimate).status() == 200
    expect collect("library-1", "small").status() == 201
    revised =
      send_revision("library-1", `"upper":{"work_days_left":0},"lower":{"work_days_left":0}`)
    expect revised.text_at("upper.dry_on") == "2027-03-05"
    expect revised.text_at("lower.dry_on") == "2027-03-07"
    expect refusal(put_back("library-1")) == "not_dry"
  })
}
