// What's recorded about the past stays true.
import server/saved_state { Tx }
import /src/calendar { Calendar }
import /src/days { Day, max_days_late }
import /src/history
import /src/repair { PanelChange }
import /src/state { State }
import ./absences { all_leaving, all_staying_away }

pub fn keep_calendar(before: State, after: State, today: Day, edit tx: Tx) {
  holds = keeps_past_week(before.calendar, after.calendar, today)
  kept = tx.keeps_rule("the calendar's past week never changes", holds)
  proved require kept
}

// The calendars agree about each past day that a visit can be dated.
fn keeps_past_week(before: Calendar, after: Calendar, today: Day) -> Bool {
  claim result == every day in today - max_days_late..today {
    after.workshop_closures.leave_open(day) == before.workshop_closures.leave_open(day)
      and after.house_closures.leave_open(day) == before.house_closures.leave_open(day)
      and after.extra_visits.has(day) == before.extra_visits.has(day)
  }

  for day in today - max_days_late..today {
    is_same = after.workshop_closures.cover(day) == before.workshop_closures.cover(day)
      and after.house_closures.cover(day) == before.house_closures.cover(day)
      and after.extra_visits.has(day) == before.extra_visits.has(day)
    if not is_same { return false }
  }

  true
}

pub fn agree_with_late_collections(before: State, after: State, today: Day, edit tx: Tx) {
  holds = all_leaving(before, after, (id, absence) => {
    history.panels_freed_after(after, absence.left, today).all(freed => {
      freed.panel != absence.panel and not (freed.by_return and freed.window == id)
    })
  })

  tx.guard_rule("a late collection fits in with the visits since", holds)
}

// Otherwise a late collection could take the old panel for nights when it was still in use.
pub fn keep_every_panel_change(before: State, after: State, today: Day, edit tx: Tx) {
  are_recorded = all_staying_away(before, after, (id, was, now) => {
    if was.panel == now.panel { return true }
    history.panel_changes(after, id, now.left).last()
      == PanelChange { day: today, taken_out: was.panel, put_in: now.panel }
  })

  are_fixed = after.panel_changes.all_old_rows(before.panel_changes, _ => false)
  tx.guard_rule("each change of panel is recorded for good", are_recorded and are_fixed)
}

pub fn keep_every_visit(before: State, after: State, edit tx: Tx) {
  holds = after.visits.all_old_rows(before.visits, _ => false)
  kept = tx.keeps_rule("a recorded visit is never changed", holds)
  proved require kept
}
