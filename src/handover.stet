// Taking a window's sashes out and putting them back. Each is refused if it would break a rule,
// whether or not it's what the plan said. But a collection on an earlier day has already happened,
// so no event, closed day or full workshop can stop it.
import ./days { Day }
import ./history { FreedPanel }
import ./house { Name }
import ./refusals
import ./repair { Absence, Collection, Visit }
import ./state { State }

// The returns come first, so that their panels and their room in the workshop can go to the next
// batch. `day` is when the visit took place.
pub fn carry_out(edit state: State, visit: Visit, day: Day, today: Day) {
  claim if succeeds and (old state).is_weathertight() { state.is_weathertight() }
  claim if succeeds { only_dry_came_back(old state, state, day) }
  claim if succeeds { left_as_estimated(old state, state, day) }
  claim if succeeds and day == today { left_clear_of_events(old state, state, day) }
  claim if succeeds and day == today { left_with_room(old state, state) }

  // No window goes out before a return that's already recorded, or it would be away twice over.
  claim every back: Day, id: Text {
    if succeeds and day < back <= today and state.visits.row((back, id)) is some(later) {
      every item in visit.collected { not later.returned.has(item.window) }
    }
  }

  // If today is closed, no window goes out.
  claim every id: Name {
    if succeeds and day == today and state.calendar.is_closed(day) {
      state.away.row(id) is none or state.away.row(id) == (old state).away.row(id)
    }
  }

  claim every id: Name {
    if succeeds and state.waiting.row(id) is some(waiting) {
      (old state).waiting.row(id) == some(waiting)
    }
  }

  // It does all that the joiner recorded.
  claim every item in visit.collected {
    if succeeds { state.away.row(item.window)?.panel == item.panel }
  }

  claim every id in visit.returned {
    if succeeds {
      state.away.row(id) is none or visit.collected.any(item => item.window == id)
    }
  }

  // Sashes that have already gone are recorded whatever the events, the calendar and the workshop.
  claim if day != today {
    check_not_closed never called and check_can_be_spared never called
  }

  // A closed day is reported before anything else that's wrong with the visit.
  is_today = day == today
  if is_today and not visit.collected.is_empty() { check_not_closed(state, today) }

  for window in visit.returned { put_back(edit state, window, day) }

  freed = history.panels_freed_after(state, day, today)
  for item in visit.collected {
    // So the estimate that a window leaves with is the one that it had before the visit.
    invariant every id: Name {
      state.waiting.row(id) is none or state.waiting.row(id) == (old state).waiting.row(id)
    }

    absence = absence_for(state, item, day, freed)
    if is_today { check_can_be_spared(state, item.window, absence) }
    take_out(edit state, item.window, absence)
  }
}

// Each window that was away is still away on the same terms, unless it was dry.
pub spec fn only_dry_came_back(before: State, after: State, day: Day) -> Bool {
  every id: Name {
    if before.away.row(id) is some(was) and after.away.row(id) != some(was) {
      day >= was.ready() and (after.away.row(id) is none or after.away.row(id)?.left == day)
    }
  }
}

// Each window that has gone out left with the work and the drying of its estimate, and used it up.
pub spec fn left_as_estimated(before: State, after: State, day: Day) -> Bool {
  every id: Name {
    if after.away.row(id) is some(absence) and before.away.row(id) != some(absence) {
      before.waiting.row(id) is some(waiting)
        and absence.begins_with(waiting.estimate, before.calendar.workshop_closures, day)
        and after.waiting.row(id) is none
    }
  }
}

// No event needs a window that has gone out, until after the first visiting day on which it's dry.
pub spec fn left_clear_of_events(before: State, after: State, day: Day) -> Bool {
  every id: Name {
    if after.away.row(id) is some(absence) and before.away.row(id) != some(absence) {
      before.windows.row(id) is some(window)
        and before.spares(window, day, before.calendar.next_visit(before.workshop, absence.ready()))
    }
  }
}

// If any window has gone out, the workshop isn't overfilled.
pub spec fn left_with_room(before: State, after: State) -> Bool {
  after.away.size() <= before.workshop.capacity or every id: Name {
    after.away.row(id) is none or after.away.row(id) == before.away.row(id)
  }
}

// The window is waiting, and the panel fits it and is free.
spec fn is_waiting_with_free_panel(state: State, item: Collection) -> Bool {
  state.windows.row(item.window) is some(window)
    and state.panels.row(item.panel) is some(panel)
    and state.waiting.row(item.window) is not none
    and state.away.row(item.window) is none
    and panel.fits(window)
    and every other: Name { state.away.row(other)?.panel != item.panel }
}

// Returns the absence that the collection begins, and refuses it if the records don't allow it.
// `freed` has the panels that have come out of windows since its day.
fn absence_for(state: State, item: Collection, day: Day, freed: [FreedPanel]) -> Absence {
  claim succeeds
    == (is_waiting_with_free_panel(state, item)
      and every each in freed { not (each.by_return and each.window == item.window) }
      and every each in freed { each.panel != item.panel })
  claim if succeeds {
    state.waiting.row(item.window) is some(waiting)
      and result.panel == item.panel
      and result.begins_with(waiting.estimate, state.calendar.workshop_closures, day)
  }

  Collection { window: id, panel: panel_id } = item
  window = state.windows.get(id) else fail refusals.unknown("window", id)
  panel = state.panels.get(panel_id) else fail refusals.unknown("panel", panel_id)
  if state.away.has(id) { fail refusals.window_away(id) }
  if freed.first_where(each => each.by_return and each.window == id) is some(latest) {
    fail refusals.window_was_away(id, latest.day)
  }

  waiting = state.waiting.get(id) else fail refusals.no_estimate(id)
  if not panel.fits(window) { fail refusals.misfit(panel_id, id) }
  if state.window_holding(panel_id) is some(holder) { fail refusals.panel_in_use(panel_id, holder) }
  if freed.filter(each => each.panel == panel_id).max_by(each => each.day) is some(latest) {
    fail refusals.panel_was_in_use(panel_id, latest.window, latest.day)
  }

  Absence.begin(waiting.estimate, panel_id, state.calendar.workshop_closures, day)
}

// This and the next function make the refusals that only apply to today's collections.
fn check_not_closed(state: State, today: Day) {
  if state.calendar.is_closed(today) { fail refusals.closed(today) }
}

// The workshop has to have room for the window, and no event may need it before it could be back.
fn check_can_be_spared(state: State, id: Name, absence: Absence) {
  claim if state.windows.row(id) is some(window) {
    succeeds
      == (state.away.size() < state.workshop.capacity
        and state.spares(
          window,
          absence.left,
          state.calendar.next_visit(state.workshop, absence.ready()),
        ))
  }

  if state.away.size() >= state.workshop.capacity { fail refusals.workshop_full() }

  window = state.windows.get(id) else panic("a window has to exist to be given an absence")
  back = state.calendar.next_visit(state.workshop, absence.ready())
  if state.first_clash(window, absence.left, back) is some(event) {
    fail refusals.needed_for_event(id, event.title, back)
  }
}

fn take_out(edit state: State, id: Name, absence: Absence) {
  claim succeeds
  claim state.waiting.row(id) is none and state.waiting.differs_only_at((old state).waiting, id)
  claim state.away.row(id) == some(absence) and state.away.differs_only_at((old state).away, id)

  state.waiting.remove(id)
  state.away.insert(id, absence)
}

fn put_back(edit state: State, id: Name, day: Day) {
  claim succeeds == ((old state).away.row(id) is some(was) and day >= was.ready())
  claim if succeeds {
    state.away.row(id) is none and state.away.differs_only_at((old state).away, id)
  }

  absence = state.away.get(id) else fail refusals.not_away(id)
  if day < absence.ready() { fail refusals.not_dry(id, absence.ready()) }
  state.away.remove(id)
}
