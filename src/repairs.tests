import server/scenarios
import ./scenes { enter_estimate, joiner, manager, set_up_house, with_server }

with scenarios

test "estimates queue in the order they were entered, and a correction keeps its place" {
  with_server(() => {
    set_up_house()
    expect enter_estimate("study-1", 14, 7).int_at("days_needed") == 21
    expect enter_estimate("library-1", 7, 7).status() == 200
    expect enter_estimate("study-1", 10, 5).status() == 200
    expect enter_estimate("attic-1", 7, 7).status() == 404

    repairs = manager().get("/repairs")
    expect repairs.text_at("waiting.0.window") == "study-1"
    expect repairs.int_at("waiting.0.days_needed") == 15
    expect repairs.text_at("waiting.1.window") == "library-1"
  })
}

test "an estimate has to cover both sashes" {
  with_server(() => {
    set_up_house()
    expect joiner().put("/repairs/study-1", `{"upper":{"work_days":7,"drying_days":7}}`).status()
      == 400
  })
}

test "an estimate can be withdrawn, and goes when its window does" {
  with_server(() => {
    set_up_house()
    for window in ["study-1", "library-1"] { expect enter_estimate(window, 7, 7).status() == 200 }
    expect joiner().delete("/repairs/study-1").status() == 204
    expect manager().delete("/windows/library-1").status() == 204
    expect manager().get("/repairs").int_at("waiting.size") == 0
  })
}
