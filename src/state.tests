// These tests break each rule in `State.rules` on purpose. The routes never do, so nothing else
// would notice if a rule were weakened.
import ./access { joiner_role, manager_role }
import ./closures { Closures }
import ./repair { Collection, Estimate, Progress, SashEstimate }
import ./samples

const sash_estimate = SashEstimate { work_days: 3, drying_days: 4 }
const estimate = Estimate { upper: sash_estimate, lower: sash_estimate }

fn changed_on(day: Day, taken_out: Name, put_in: Name) -> PanelChange {
  PanelChange { day, taken_out, put_in }
}

// Returns the first rule that the edit breaks, or "ok".
//
// The window "a" is away with the panel "p". Its work ends on day 10, and it's dry on day 15. The
// window "b" is waiting, and "c" has no estimate. An event needs them all on days 18 and 19.
fn verdict(
  today: Day,
  role: Int = joiner_role,
  calendar: Calendar = Calendar {},
  make_edit: fn(edit State),
) -> Text {
  sash = Progress { work_ends: 10, drying_days: 5 }
  var before = State { calendar }
  before.windows.put("a", samples.window(2))
  before.windows.put("b", samples.window(3))
  before.windows.put("c", samples.window(3))
  before.waiting.put("b", Waiting { ticket: "1", estimate })
  before.events.put("wedding", samples.event(18, 19))
  before.visits.put((0, "1"), Visit {
    returned: [],
    collected: [Collection { window: "a", panel: "broken" }],
  })

  before.panel_changes.put(("a", 0, "1"), changed_on(1, "broken", "p"))
  before.panels.put("p", samples.panel(1, 2))
  before.panels.put("wide", samples.panel(3, 4))
  before.away.put("a", Absence { panel: "p", left: 0, upper: sash, lower: sash })

  var after = copy before, tx = saved_state.fake_tx("joe", days.date(today).start_of_day(), role)
  make_edit(edit after)
  saved_state.run_rules(before, after, edit tx)
  broken = tx.broken_rule else return "ok"
  "{broken.text()}"
}

fn revising(today: Day, change: fn(edit Absence)) -> Text {
  verdict(today, state => { _ = state.away.update("a", change) })
}

fn begun_on(today: Day) -> Absence { Absence.begin(estimate, "wide", Closures {}, today) }

fn take_out(edit state: State, window: Name, absence: Absence) {
  state.waiting.remove(window)
  state.away.put(window, absence)
}

fn collecting(today: Day, window: Name, change: fn(edit Absence)) -> Text {
  var absence = begun_on(today)
  change(edit absence)
  verdict(today, state => take_out(edit state, window, absence))
}

type ManagersEdit = add_view | add_window | remove_window | book_event | cancel_event | close_house

fn ManagersEdit.apply(self, edit state: State) {
  match self {
    :add_view => state.house.views = ["lawn"]
    :add_window => state.windows.put("d", samples.window(1))
    :remove_window => {
      state.windows.remove("b")
      state.waiting.remove("b")
    }
    :book_event => state.events.put("ball", samples.event(30, 30))
    :cancel_event => state.events.remove("wedding")
    :close_house => state.calendar.house_closures = samples.closures([(30, 30)])
  }
}

test "only the manager changes the house and its events" {
  change = each(ManagersEdit.all)
  expect verdict(1, manager_role, state => change.apply(edit state)) == "ok"
  expect verdict(1, each(0, joiner_role), state => change.apply(edit state))
    == "only the manager changes the house and its events"
}

type JoinersEdit =
  | set_capacity
  | remove_panel
  | enter
  | withdraw
  | put_back
  | record_visit
  | record_panel
  | offer_visit
  | close_workshop

fn JoinersEdit.apply(self, edit state: State) {
  match self {
    :set_capacity => state.workshop.capacity = 9
    :remove_panel => state.panels.remove("wide")
    :enter => state.waiting.put("c", Waiting { ticket: "2", estimate })
    :withdraw => state.waiting.remove("b")
    :put_back => state.away.remove("a")
    :record_visit => state.visits.put((15, "1"), Visit { returned: ["a"], collected: [] })
    :record_panel => state.panel_changes.put(("a", 0, "2"), changed_on(15, "p", "wide"))
    :offer_visit => state.calendar.extra_visits.add(16)
    :close_workshop => state.calendar.workshop_closures = samples.closures([(30, 30)])
  }
}

test "only the joiner changes the workshop and its repairs" {
  change = each(JoinersEdit.all)
  expect verdict(15, joiner_role, state => change.apply(edit state)) == "ok"
  expect verdict(15, each(0, manager_role), state => change.apply(edit state))
    == "only the joiner changes the workshop and its repairs"
}

test "every open window has a panel that fits" {
  rule = "every open window has a panel that fits"
  expect verdict(1, state => state.panels.remove("wide")) == "ok"
  expect verdict(1, state => state.panels.remove("p")) == rule
  expect verdict(1, state => state.panels.put("p", samples.panel(1, 1))) == rule
  expect verdict(1, manager_role, state => state.windows.put("a", samples.window(3))) == rule
  expect verdict(1, manager_role, state => state.windows.remove("a")) == rule
  expect revising(1, absence => absence.panel = "wide") == rule
}

test "a window only comes back once it's dry" {
  expect verdict(15, state => state.away.remove("a")) == "ok"
  expect verdict(14, state => state.away.remove("a")) == "a window only comes back once it's dry"
}

test "drying time is never shortened" {
  rule = "drying time is never shortened"
  expect revising(7, absence => absence.upper.drying_days = 6) == "ok"
  expect revising(7, absence => absence.lower.work_ends = 7) == "ok"
  expect revising(7, absence => absence.upper.drying_days = 4) == rule
  expect revising(7, absence => absence.lower.work_ends = 6) == rule
}

test "a sash that's given more drying time isn't dry yet" {
  rule = "a sash that's given more drying time isn't dry yet"
  expect revising(17, absence => absence.upper.drying_days = 8) == "ok"
  expect revising(17, absence => absence.reason = "Checked") == "ok"
  expect revising(17, absence => absence.upper.drying_days = 7) == rule
  expect revising(17, absence => absence.lower.drying_days = 6) == rule
}

test "a sash leaves with its estimate's drying time" {
  rule = "a sash leaves with its estimate's drying time"
  expect collecting(1, "b", _ => {}) == "ok"
  expect collecting(1, "c", _ => {}) == rule

  // It would be dry on the same day, until a revision said that the work was done.
  all_work = Progress { work_ends: 8, drying_days: 0 }
  expect collecting(1, "b", absence => absence.upper = all_work) == rule
  expect collecting(1, "b", absence => absence.lower = all_work) == rule
  expect collecting(1, "b", absence => absence.lower.work_ends = 0) == rule

  // Nor can a dry window be sent out again with no estimate.
  expect revising(15, absence => absence.left = 15) == rule
}

// The workshop is closed on days 8 and 9, and the work on each sash is moved to end on these days.
fn closing(upper_ends: Day, lower_ends: Day) -> Text {
  verdict(7, state => {
    state.calendar.workshop_closures = samples.closures([(8, 9)])
    _ = state.away.update("a", absence => {
      absence.upper.work_ends = upper_ends
      absence.lower.work_ends = lower_ends
    })
  })
}

test "a change of closures leaves each sash its work" {
  rule = "a change of closures leaves each sash its work"
  expect closing(12, 12) == "ok"
  expect closing(each(10, 11), 12) == rule and closing(12, 11) == rule and closing(10, 10) == rule
}

test "the calendar's past week never changes" {
  (day, expected) = each(
    (22, "ok"),
    (23, "the calendar's past week never changes"),
    (29, "the calendar's past week never changes"),
    (30, "ok"),
  )

  closed = samples.closures([(day, day)])
  (role, marked) = each(
    (joiner_role, Calendar { workshop_closures: closed }),
    (manager_role, Calendar { house_closures: closed }),
    (joiner_role, Calendar { extra_visits: Set.of([day]) }),
  )

  expect verdict(30, role, Calendar {}, state => state.calendar = marked) == expected
  expect verdict(30, role, marked, state => state.calendar = Calendar {}) == expected
}

test "a window that's away isn't waiting too" {
  rule = "a window that's away isn't waiting too"
  waiting = Waiting { ticket: "2", estimate }
  expect verdict(1, state => state.waiting.put("c", waiting)) == "ok"
  expect verdict(1, state => state.waiting.put("a", waiting)) == rule
  expect verdict(1, state => state.away.put("b", begun_on(1))) == rule
}

// Days 11 and 18 are Mondays, when the joiner comes.
test "no window leaves today if an event needs it" {
  rule = "no window leaves today if an event needs it"
  expect collecting(each(4, 20), "b", _ => {}) == "ok"
  expect collecting(each(5, 18, 19), "b", _ => {}) == rule
}

fn collecting_with_closure(first: Day, last: Day) -> Text {
  calendar = Calendar { house_closures: samples.closures([(first, last)]) }
  verdict(1, calendar: calendar, make_edit: state => take_out(edit state, "b", begun_on(1)))
}

test "no window leaves today if it's closed" {
  expect collecting_with_closure(2, 3) == "ok"
  expect collecting_with_closure(each(0, 1), 1) == "no window leaves today if it's closed"
}

// It's day 22. "b" is entered as having left on this day, with the panel "wide".
fn collecting_late(left: Day, calendar: Calendar = Calendar {}) -> Text {
  verdict(22, joiner_role, calendar, state => take_out(edit state, "b", begun_on(left)))
}

test "a late collection is in the past week, and may be over an event or on a closed day" {
  expect collecting_late(each(15, 19, 20, 22)) == "ok"
  expect collecting_late(each(14, 23)) == "a window leaves today or in the past week"

  calendar = Calendar { house_closures: samples.closures([(20, 20), (22, 22)]) }
  expect collecting_late(each(20, 21), calendar) == "ok"
  expect collecting_late(22, calendar) == "no window leaves today if it's closed"
}

// It's day 24, and this window was away from day 20 to day 22.
fn collecting_after_stay(left: Day, window: Name, panel: Name) -> Text {
  verdict(24, state => {
    state.visits.put((20, "1"), Visit { returned: [], collected: [Collection { window, panel }] })
    state.visits.put((22, "1"), Visit { returned: [window], collected: [] })
    take_out(edit state, "b", begun_on(left))
  })
}

test "a late collection fits in with the visits since" {
  expect collecting_after_stay(21, "c", "other") == "ok"
  (window, panel) = each(("b", "other"), ("c", "wide"))
  expect collecting_after_stay(22, window, panel) == "ok"
  expect collecting_after_stay(21, window, panel)
    == "a late collection fits in with the visits since"
}

// It's day 24, and "a" had the panel "wide" until this day.
fn collecting_after_change(left: Day, day: Day) -> Text {
  verdict(24, state => {
    state.panel_changes.put(("a", 0, "2"), changed_on(day, "wide", "p"))
    take_out(edit state, "b", begun_on(left))
  })
}

test "a late collection fits in with the changes of panel since" {
  expect collecting_after_change(22, 22) == "ok"
  expect collecting_after_change(21, 22) == "a late collection fits in with the visits since"
}

// It's day 7, and "a" gets the panel "q".
fn changing_panel(recorded: PanelChange?) -> Text {
  verdict(7, state => {
    state.panels.put("q", samples.panel(2, 2))
    _ = state.away.update("a", absence => absence.panel = "q")
    if recorded is some(change) { state.panel_changes.put(("a", 0, "2"), change) }
  })
}

test "each change of panel is recorded for good" {
  rule = "each change of panel is recorded for good"
  expect changing_panel(changed_on(7, "p", "q")) == "ok"
  expect changing_panel(none) == rule
  expect changing_panel(each(changed_on(6, "p", "q"), changed_on(7, "q", "p"))) == rule
  expect verdict(7, state => state.panel_changes.remove(("a", 0, "1"))) == rule
}

fn collecting_with_capacity(capacity: workshop.Capacity, left: Day) -> Text {
  verdict(2, state => {
    state.workshop.capacity = capacity
    take_out(edit state, "b", begun_on(left))
  })
}

test "no window leaves today if the workshop is full" {
  expect collecting_with_capacity(2, 2) == "ok" and collecting_with_capacity(1, 1) == "ok"
  expect collecting_with_capacity(1, 2) == "no window leaves today if the workshop is full"
}

test "a recorded visit is never changed" {
  rule = "a recorded visit is never changed"
  visit = Visit { returned: ["a"], collected: [] }
  expect verdict(1, state => state.visits.put((0, "2"), visit)) == "ok"
  expect verdict(1, state => state.visits.put((0, "1"), visit)) == rule
  expect verdict(1, state => state.visits.remove((0, "1"))) == rule
}
