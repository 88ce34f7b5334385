// Who may change what. These aren't proved, since a proof doesn't know that `tx.role` is the
// caller's.
import server/saved_state { Tx }
import /src/access { joiner_role, manager_role }
import /src/state { State }

pub fn only_manager_changes_house(before: State, after: State, edit tx: Tx) {
  holds = tx.role == manager_role
    or (after.house == before.house
      and after.calendar.house_closures == before.calendar.house_closures
      and after.windows.all_changes(before.windows, (_, _, _) => false)
      and after.events.all_changes(before.events, (_, _, _) => false))
  tx.guard_rule("only the manager changes the house and its events", holds)
}

// The exception is that a window which the manager removes takes its estimate with it.
pub fn only_joiner_changes_workshop(before: State, after: State, edit tx: Tx) {
  holds = tx.role == joiner_role
    or (after.workshop == before.workshop
      and after.calendar.workshop_closures == before.calendar.workshop_closures
      and after.calendar.extra_visits == before.calendar.extra_visits
      and after.panels.all_changes(before.panels, (_, _, _) => false)
      and after.waiting.all_changes(
        before.waiting,
        (id, _, now) => now is none and before.windows.has(id) and not after.windows.has(id),
      )
      and after.away.all_changes(before.away, (_, _, _) => false)
      and after.visits.all_changes(before.visits, (_, _, _) => false)
      and after.panel_changes.all_changes(before.panel_changes, (_, _, _) => false))
  tx.guard_rule("only the joiner changes the workshop and its repairs", holds)
}
