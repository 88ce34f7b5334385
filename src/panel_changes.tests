// Changing the panel of a window that's away.
import tasks
import server/scenarios { Reply, day, kill, start, wait }
import ./scenes {
  change_panel, collect, collect_on, dated, enter_for_both_sashes, joiner, manager, put_back,
  put_back_on, refusal, small_panel, with_library_waiting,
}

with scenarios

// library-1 left on March 1 with this panel and this estimate for each sash. study-1 is waiting.
fn with_library_away_and_study_waiting(panel: Str, work_days: Int, drying_days: Int, scene: fn()) {
  with_library_waiting(work_days, drying_days, () => {
    expect enter_for_both_sashes("study-1", 3, 4).status() == 200
    expect collect("library-1", panel).status() == 201
    scene()
  })
}

fn expect_next_collection(date: Str, window: Str, panel: Str) {
  plan = manager().get("/plan")
  expect plan.text_at("visits.0.date") == date
  expect plan.text_at("visits.0.collections.0.window") == window
  expect plan.text_at("visits.0.collections.0.panel") == panel
}

fn expect_in_use(refused: Reply, message: Str) {
  expect refusal(refused) == "panel_in_use" and refused.text_at("message") == message
}

test "a panel that was entered wrongly is corrected, and the plan lends the other" {
  with_library_away_and_study_waiting("b", 7, 7, () => {
    expect_next_collection("2027-03-08", "study-1", "a")
    before = manager().get("/repairs").json_at("away.0")
    for _ in 0..2 {
      changed = change_panel("library-1", "a")
      expect changed.status() == 200 and changed.body == before.replace(`"b"`, `"a"`)
    }

    kill()
    start([])
    repairs = manager().get("/repairs")
    expect repairs.text_at("away.0.panel") == "a"
    expect repairs.text_at("away.0.ready_on") == "2027-03-15"
    expect_next_collection("2027-03-08", "study-1", "b")
    visits = manager().get("/visits")
    expect visits.int_at("visits.size") == 1 and visits.text_at("visits.0.collected.0.panel") == "b"

    expect collect("study-1", "b").status() == 201
    expect_in_use(change_panel("library-1", "b"), "The panel b is in study-1.")
  })
}

test "only the joiner changes a panel, for a window that's away, to a free one that fits" {
  with_library_away_and_study_waiting("b", 7, 7, () => {
    tiny = `{"width_mm":{"min":1,"max":2},"height_mm":{"min":1,"max":2}}`
    expect joiner().put("/panels/tiny", tiny).status() == 200
    expect manager().put("/repairs/library-1/panel", `{"panel":"a"}`).status() == 403
    expect joiner().put("/repairs/library-1/panel", "\{}").status() == 400
    for panel in ["a", "z"] {
      expect change_panel("attic-1", panel).status() == 404
      expect refusal(change_panel("study-1", panel)) == "not_away"
    }

    expect refusal(change_panel("library-1", "z")) == "unknown_name"
    expect refusal(change_panel("library-1", "tiny")) == "misfit"

    // It's a misfit before it's in use.
    peephole = `{"room":"study","views":[],"width_mm":1,"height_mm":1}`
    expect manager().put("/windows/study-1", peephole).status() == 200
    expect collect("study-1", "tiny").status() == 201
    expect refusal(change_panel("library-1", "tiny")) == "misfit"
    expect manager().get("/repairs").text_at("away.0.panel") == "b"
  })
}

test "a broken panel can be removed once it's been changed" {
  with_library_away_and_study_waiting("a", 7, 7, () => {
    expect change_panel("library-1", "b").status() == 200
    expect refusal(joiner().delete("/panels/b")) == "panel_in_use"
    expect joiner().delete("/panels/a").status() == 204
    expect_next_collection("2027-03-15", "study-1", "b")
  })
}

test "a late collection keeps clear of both panels that a window has had" {
  with_library_away_and_study_waiting("a", 3, 4, () => {
    wait(day * 2)
    expect change_panel("library-1", "b").status() == 200
    until_changed = "The panel a was in library-1 until 2027-03-03."
    expect_in_use(collect_on("2027-03-02", "study-1", "a"), until_changed)

    wait(day * 5)
    expect put_back("library-1").status() == 201
    kill()
    start([])
    expect_in_use(collect_on("2027-03-02", "study-1", "a"), until_changed)
    expect_in_use(
      collect_on("2027-03-07", "study-1", "b"),
      "The panel b was in library-1 until 2027-03-08.",
    )
    expect collect_on("2027-03-03", "study-1", "a").status() == 201
  })
}

test "a panel that a window had for only part of a day counts too" {
  with_library_away_and_study_waiting("a", 7, 7, () => {
    wait(day * 2)
    for panel in ["b", "a"] { expect change_panel("library-1", panel).status() == 200 }
    expect refusal(collect_on("2027-03-02", "study-1", "b")) == "panel_in_use"
    expect collect("study-1", "b").status() == 201
  })
}

test "a return that's dated before a change of panel frees both panels from its date" {
  (panel, is_one_visit) = (each("a", "b"), each(false, true))
  with_library_away_and_study_waiting("a", 1, 2, () => {
    wait(day * 7)
    expect change_panel("library-1", "b").status() == 200
    if is_one_visit {
      swap = `{"returned":["library-1"],"collected":[{"window":"study-1","panel":"?"}]}`
      expect joiner().post("/visits", dated("2027-03-05", swap.replace("?", panel))).status() == 201
    } else {
      expect put_back_on("2027-03-05", "library-1").status() == 201
      expect refusal(collect_on("2027-03-04", "study-1", panel)) == "panel_in_use"
      expect collect_on("2027-03-05", "study-1", panel).status() == 201
    }
  })
}

test "a change of panel belongs to its own absence, even if the next is dated before it" {
  with_library_away_and_study_waiting("a", 1, 0, () => {
    wait(day * 7)
    expect joiner().put("/panels/c", small_panel).status() == 200
    expect change_panel("library-1", "b").status() == 200
    expect put_back_on("2027-03-03", "library-1").status() == 201
    expect enter_for_both_sashes("library-1", 1, 0).status() == 200
    expect collect_on("2027-03-04", "library-1", "c").status() == 201
    expect put_back("library-1").status() == 201

    expect refusal(collect_on("2027-03-05", "study-1", "c")) == "panel_in_use"
    expect collect_on("2027-03-05", "study-1", each("a", "b")).status() == 201
  })
}

test "when a change, a collection and a removal race for one panel, just one of them wins" {
  with_library_away_and_study_waiting("a", 7, 7, () => {
    statuses = simulate(only: [], () => tasks.map_index(3, i => match i {
      0 => change_panel("library-1", "b").status()
      1 => collect("study-1", "b").status()
      else => joiner().delete("/panels/b").status()
    }))

    expect statuses.count(status => status == 409) == 2
    expect statuses[0] == 200 or statuses[1] == 201 or statuses[2] == 204
  })
}
