// These tests break each rule in `State.rules` on purpose. The routes never do, so nothing else
// would notice if a rule were weakened.
import ./repair { Estimate }
import ./samples

const sash_estimate = SashEstimate { work_days: 3, drying_days: 4 }
const estimate = Estimate { upper: sash_estimate, lower: sash_estimate }

// The window "a" is away with the panel "p". Its work ends on day 10, and it's dry on day 15. The
// window "b" is waiting, and "c" has no estimate. An event needs them all on days 18 and 19.
fn is_allowed(today: Day, make_edit: fn(edit State)) -> Bool {
  sash = Progress { work_ends: 10, drying_days: 5 }
  var before = State {}
  before.windows.put("a", samples.window(2))
  before.windows.put("b", samples.window(3))
  before.windows.put("c", samples.window(3))
  before.waiting.put("b", Waiting { ticket: "1", estimate })
  before.events.put("wedding", samples.event(18, 19))
  before.panels.put("p", samples.panel(1, 2))
  before.panels.put("wide", samples.panel(3, 4))
  before.away.put("a", Absence { panel: "p", left: 0, upper: sash, lower: sash })

  var after = copy before, tx = saved_state.fake_tx("joe", days.date(today).start_of_day())
  make_edit(edit after)
  saved_state.run_rules(before, after, edit tx)
  tx.broken_rule is none
}

fn may_revise(today: Day, change: fn(edit Absence)) -> Bool {
  is_allowed(today, state => { _ = state.away.update("a", change) })
}

fn may_collect(today: Day, window: Name, change: fn(edit Absence)) -> Bool {
  var absence = Absence.begin(estimate, "wide", today)
  change(edit absence)
  is_allowed(today, state => state.away.put(window, absence))
}

test "every open window has a panel that fits" {
  expect is_allowed(1, state => state.panels.remove("wide"))
  expect not is_allowed(1, state => state.panels.remove("p"))
  expect not is_allowed(1, state => state.panels.put("p", samples.panel(1, 1)))
  expect not is_allowed(1, state => state.windows.put("a", samples.window(3)))
  expect not is_allowed(1, state => state.windows.remove("a"))
  expect not may_revise(1, absence => absence.panel = "wide")
}

test "a window only comes back once it's dry" {
  expect is_allowed(15, state => state.away.remove("a"))
  expect not is_allowed(14, state => state.away.remove("a"))
}

test "drying time is never shortened" {
  expect may_revise(7, absence => absence.upper.drying_days = 6)
  expect may_revise(7, absence => absence.lower.work_ends = 7)
  expect not may_revise(7, absence => absence.upper.drying_days = 4)
  expect not may_revise(7, absence => absence.lower.work_ends = 6)
}

test "a sash leaves with its estimate's drying time" {
  expect may_collect(1, "b", _ => {})
  expect not may_collect(1, "c", _ => {})

  // It would be dry on the same day, until a revision said that the work was done.
  all_work = Progress { work_ends: 8, drying_days: 0 }
  expect not may_collect(1, "b", absence => absence.upper = all_work)
  expect not may_collect(1, "b", absence => absence.lower = all_work)
  expect not may_collect(1, "b", absence => absence.lower.work_ends = 0)

  // Nor can a dry window be sent out again with no estimate.
  expect not may_revise(15, absence => absence.left = 15)
}

// Days 11 and 18 are Mondays, when the joiner comes.
test "no window leaves if an event needs it meanwhile" {
  (today, may_leave) = each((4, true), (5, false), (18, false), (19, false), (20, true))
  expect may_collect(today, "b", _ => {}) == may_leave
}

test "no window leaves for a workshop that's full" {
  (capacity, has_room) = each((1, false), (2, true))
  is_collected = is_allowed(1, state => {
    state.workshop.capacity = capacity
    state.away.put("b", Absence.begin(estimate, "wide", 1))
  })

  expect is_collected == has_room
}
