// No opening is left without a panel.
import server/saved_state { Tx }
import /src/house { Name }
import /src/state { State }

// The unique index keeps one panel from being in two openings.
pub fn every_opening_is_covered(after: State, edit tx: Tx) {
  holds = after.away.all().to_list().all(((id, absence)) => panel_fits(after, absence.panel, id))
  tx.guard_rule("every open window has a panel that fits", holds)
}

fn panel_fits(state: State, panel_id: Name, window_id: Name) -> Bool {
  state.panels.get(panel_id) is some(panel)
    and state.windows.get(window_id) is some(window)
    and panel.fits(window)
}
