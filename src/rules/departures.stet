// When a window may leave.
import server/saved_state { Tx }
import /src/days { Day, max_days_late }
import /src/state { State }
import ./absences { all_leaving }

pub fn are_recent(before: State, after: State, today: Day, edit tx: Tx) {
  holds = all_leaving(before, after, (_, absence) => today - max_days_late <= absence.left <= today)
  kept = tx.keeps_rule("a window leaves today or in the past week", holds)
  proved require kept
}

pub fn use_up_estimates(before: State, after: State, edit tx: Tx) {
  holds = all_leaving(before, after, (id, _) => not after.waiting.has(id))
    and after.waiting.all_changes(
      before.waiting,
      (id, _, now) => now is none or not after.away.has(id),
    )
  kept = tx.keeps_rule("a window that's away isn't waiting too", holds)
  proved require kept
}

// This rule and the next two are only for today's departures. The rest have already happened.
pub fn spare_events(before: State, after: State, today: Day, edit tx: Tx) {
  holds = all_leaving(before, after, (id, absence) => {
    if absence.left != today { return true }
    back = after.calendar.next_visit(after.workshop, absence.ready())
    after.windows.get(id) is some(window) and after.first_clash(window, absence.left, back) is none
  })

  kept = tx.keeps_rule("no window leaves today if an event needs it", holds)
  proved require kept
}

pub fn avoid_closed_days(before: State, after: State, today: Day, edit tx: Tx) {
  holds = all_leaving(before, after, (_, absence) => {
    absence.left != today or not after.calendar.is_closed(today)
  })

  kept = tx.keeps_rule("no window leaves today if it's closed", holds)
  proved require kept
}

pub fn fit_in_workshop(before: State, after: State, today: Day, edit tx: Tx) {
  holds = after.away.size() <= after.workshop.capacity
    or all_leaving(before, after, (_, absence) => absence.left != today)
  kept = tx.keeps_rule("no window leaves today if the workshop is full", holds)
  proved require kept
}
