// When panels came out of windows, which is all that a late collection needs to know of the past.
// It's worked out from the recorded visits and changes of panel.
import ./days { Day }
import ./house { Name }
import ./repair { PanelChange }
import ./state { State }

// The panel was in the window until this day. Then the window's sashes came back, or else another
// panel took its place.
pub data FreedPanel { panel: Name, window: Name, day: Day, by_return: Bool }

spec fn has_return(freed: [FreedPanel], window: Name, back: Day) -> Bool {
  any each in freed {
    each.by_return and each.window == window and each.day == back
  }
}

// Each window that a visit returned on this day is listed as having come back then.
spec fn has_returns_of(freed: [FreedPanel], state: State, back: Day) -> Bool {
  every id: Text {
    if state.visits.row((back, id)) is some(visit) {
      every window in visit.returned { has_return(freed, window, back) }
    }
  }
}

// Returns each time that a panel has come out of a window since this day. Of the returns, the
// latest is first.
pub fn panels_freed_after(state: State, day: Day, today: Day) -> List<FreedPanel> {
  claim every each in result { day < each.day and (each.day <= today or not each.by_return) }
  claim every back in day + 1..today + 1 { has_returns_of(result, state, back) }

  var freed = List<FreedPanel>()
  for (window, absence) in state.away.all().to_list() {
    for change in panel_changes(state, window, absence.left) {
      freed.push(FreedPanel { panel: change.taken_out, window, day: change.day, by_return: false })
    }
  }

  for back in reverse day + 1..today + 1 {
    invariant every done in back..today + 1 { has_returns_of(freed, state, done) }

    freed.append(freed_from_returned(state, back))
  }

  freed.retain(each => each.day > day)
  freed
}

// Returns the panels of all the windows that came back on this day.
fn freed_from_returned(state: State, back: Day) -> List<FreedPanel> {
  claim every each in result { each.day <= back }
  claim has_returns_of(result, state, back)

  returned = returned_on(state, back)
  var freed = List<FreedPanel>()
  for done, window in returned {
    invariant every at in 0..done { has_return(freed, returned[at], back) }

    freed.append(freed_until_return(state, window, back))
  }

  freed
}

fn returned_on(state: State, day: Day) -> List<Name> {
  claim every id: Text {
    if state.visits.row((day, id)) is some(visit) {
      every window in visit.returned { result.has(window) }
    }
  }

  state.visits.all().under(day).values().flat_map(visit => visit.returned)
}

// Returns each panel that the window had in the absence that ended on `back`.
fn freed_until_return(state: State, window: Name, back: Day) -> List<FreedPanel> {
  claim every each in result { each.window == window and each.day <= back }
  claim has_return(result, window, back)

  (left, first_panel) = collection_before(state, window, back)
  changes = panel_changes(state, window, left)

  // A late return may be dated before a change, and it frees that panel from its own date.
  var freed = changes.map(change => {
    FreedPanel { panel: change.taken_out, window, day: min(change.day, back), by_return: false }
  })

  last_panel = changes.last()?.put_in else first_panel
  freed.push(FreedPanel { panel: last_panel, window, day: back, by_return: true })
  freed
}

// Returns the day that the window left, and the panel that it got. It's away at least overnight, so
// a collection on `back` itself began another absence.
fn collection_before(state: State, window: Name, back: Day) -> (Day, Name) {
  earlier = state.visits.all_by(it => it.collected).under(window).before((window, back))
  row = earlier.reversed().first() else panic("a window is collected before it's returned")
  panel = row.read(visit => visit.collected.first_where(item => item.window == window)?.panel)
    else panic("a visit is only indexed by the windows that it collects")
  (row.key().0, panel)
}

// Returns the changes during the absence that began on `left`, with the oldest first.
pub fn panel_changes(state: State, window: Name, left: Day) -> List<PanelChange> {
  state.panel_changes.all().under((window, left)).values()
}
