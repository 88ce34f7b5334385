// Which windows were away on past days, and with which panels. It's worked out from the recorded
// visits and changes of panel.
import ./days { Day }
import ./house { Name }
import ./repair { PanelChange }
import ./state { State }

// An absence that's over. `panel` is the one that it began with.
pub data Stay { window: Name, panel: Name, left: Day, back: Day }

// Each window that a visit returned on this day has one of these stays.
spec fn has_returns_of(stays: [Stay], state: State, back: Day) -> Bool {
  every id: Text {
    if state.visits.row((back, id)) is some(visit) {
      every window in visit.returned {
        any stay in stays { stay.window == window }
      }
    }
  }
}

// Returns the absences that have ended since this day, with the latest first.
pub fn ended_after(state: State, day: Day, today: Day) -> List<Stay> {
  claim every stay in result { day < stay.back <= today }
  claim every back in day + 1..today + 1 { has_returns_of(result, state, back) }

  var stays = List<Stay>()
  for back in reverse day + 1..today + 1 {
    invariant every done in back..today + 1 { has_returns_of(stays, state, done) }

    stays.append(returned_on(state, back).map(window => stay_ending(state, window, back)))
  }

  stays
}

fn returned_on(state: State, day: Day) -> List<Name> {
  claim every id: Text {
    if state.visits.row((day, id)) is some(visit) {
      every window in visit.returned { result.has(window) }
    }
  }

  state.visits.all().under(day).values().flat_map(visit => visit.returned)
}

// A window is away at least overnight, so a collection on `back` itself began another absence.
fn stay_ending(state: State, window: Name, back: Day) -> Stay {
  claim result.window == window and result.back == back

  earlier = state.visits.all_by(it => it.collected).under(window).before((window, back))
  row = earlier.reversed().first() else panic("a window is collected before it's returned")
  panel = row.read(visit => visit.collected.first_where(item => item.window == window)?.panel)
    else panic("a visit is only indexed by the windows that it collects")
  Stay { window, panel, left: row.key().0, back }
}

// Returns the changes during the absence that began on `left`, with the oldest first.
pub fn panel_changes(state: State, window: Name, left: Day) -> List<PanelChange> {
  state.panel_changes.all().under((window, left)).values()
}

pub data FreedPanel { panel: Name, window: Name, day: Day }

// Returns each time that a panel has come out of a window since this day. `stays` are the absences
// that have ended since then.
pub fn panels_freed_after(state: State, stays: [Stay], day: Day) -> List<FreedPanel> {
  var freed = List<FreedPanel>()
  for (window, absence) in state.away.all().to_list() {
    for change in panel_changes(state, window, absence.left) {
      freed.push(FreedPanel { panel: change.taken_out, window, day: change.day })
    }
  }

  for stay in stays {
    (window, changes) = (stay.window, panel_changes(state, stay.window, stay.left))

    // A late return may be dated before a change, and then it's the return that freed the panel.
    for change in changes {
      freed.push(FreedPanel { panel: change.taken_out, window, day: min(change.day, stay.back) })
    }

    freed.push(FreedPanel { panel: changes.last()?.put_in else stay.panel, window, day: stay.back })
  }

  freed.filter(each => each.day > day)
}
