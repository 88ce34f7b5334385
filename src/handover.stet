// Taking a window's sashes out and putting them back. Each is refused if it would break a rule,
// whether or not it's what the plan said.
import error
import ./days { Day }
import ./house { Name }
import ./refusals
import ./repair { Absence, Visit }
import ./state { State }

// The returns come first, so that their panels and their room in the workshop can go to the next
// batch.
pub fn carry_out(edit state: State, visit: Visit, today: Day) {
  claim if succeeds and (old state).is_weathertight() { state.is_weathertight() }
  claim if succeeds { only_dry_came_back(old state, state, today) }
  claim if succeeds { left_as_estimated(old state, state, today) }
  claim if succeeds { left_clear_of_events(old state, state, today) }
  claim if succeeds { left_with_room(old state, state) }

  // On a closed day, no window goes out.
  claim every id: Name {
    if succeeds and state.calendar.is_closed(today) {
      state.away.row(id) is none or state.away.row(id) == (old state).away.row(id)
    }
  }

  claim every id: Name {
    if succeeds and state.waiting.row(id) is some(waiting) {
      (old state).waiting.row(id) == some(waiting)
    }
  }

  // It does all that the joiner recorded.
  claim every item in visit.collected {
    if succeeds { state.away.row(item.window)?.panel == item.panel }
  }

  claim every id in visit.returned {
    if succeeds {
      state.away.row(id) is none or visit.collected.any(item => item.window == id)
    }
  }

  if not visit.collected.is_empty() and state.calendar.is_closed(today) {
    fail refusals.closed(today)
  }

  for window in visit.returned { put_back(edit state, window, today) }

  for item in visit.collected {
    // So the estimate that a window leaves with is the one that it had before the visit.
    invariant every id: Name {
      state.waiting.row(id) is none or state.waiting.row(id) == (old state).waiting.row(id)
    }

    collect(edit state, item.window, item.panel, today)
  }
}

// Each window that was away is still away on the same terms, unless it was dry.
pub spec fn only_dry_came_back(before: State, after: State, today: Day) -> Bool {
  every id: Name {
    if before.away.row(id) is some(was) and after.away.row(id) != some(was) {
      today >= was.ready() and (after.away.row(id) is none or after.away.row(id)?.left == today)
    }
  }
}

// Each window that has gone out left with the work and the drying of its estimate, and used it up.
pub spec fn left_as_estimated(before: State, after: State, today: Day) -> Bool {
  every id: Name {
    if after.away.row(id) is some(absence) and before.away.row(id) != some(absence) {
      before.waiting.row(id) is some(waiting)
        and absence.begins_with(waiting.estimate, before.calendar.workshop_closures, today)
        and after.waiting.row(id) is none
    }
  }
}

// No event needs a window that has gone out, until after the first visiting day on which it's dry.
pub spec fn left_clear_of_events(before: State, after: State, today: Day) -> Bool {
  every id: Name {
    if after.away.row(id) is some(absence) and before.away.row(id) != some(absence) {
      before.windows.row(id) is some(window)
        and before.spares(
          window,
          today,
          before.calendar.next_visit(before.workshop, absence.ready()),
        )
    }
  }
}

// If any window has gone out, the workshop isn't overfilled.
pub spec fn left_with_room(before: State, after: State) -> Bool {
  after.away.size() <= before.workshop.capacity or every id: Name {
    after.away.row(id) is none or after.away.row(id) == before.away.row(id)
  }
}

// Nothing stands in the way of taking this window out today with this panel.
spec fn can_leave(state: State, id: Name, panel_id: Name, today: Day) -> Bool {
  state.windows.row(id) is some(window)
    and state.panels.row(panel_id) is some(panel)
    and state.waiting.row(id) is some(waiting)
    and state.away.row(id) is none
    and panel.fits(window)
    and every other: Name { state.away.row(other)?.panel != panel_id }
    and state.away.size() < state.workshop.capacity
    and state.spares(
      window,
      today,
      state.calendar.next_visit(
        state.workshop,
        waiting.estimate.ready_on(state.calendar.workshop_closures, today),
      ),
    )
}

fn collect(edit state: State, id: Name, panel_id: Name, today: Day) {
  claim succeeds == can_leave(old state, id, panel_id, today)
  claim if succeeds and (old state).is_weathertight() { state.is_weathertight() }
  claim if succeeds { state.away.differs_only_at((old state).away, id) }
  claim if succeeds { state.waiting.differs_only_at((old state).waiting, id) }
  claim if succeeds {
    (old state).away.row(id) is none
      and (old state).waiting.row(id) is some(waiting)
      and state.waiting.row(id) is none
      and state.away.row(id) is some(absence)
      and absence.panel == panel_id
      and absence.begins_with(waiting.estimate, state.calendar.workshop_closures, today)
      and state.windows.row(id) is some(window)
      and state.spares(window, today, state.calendar.next_visit(state.workshop, absence.ready()))
      and state.away.size() <= state.workshop.capacity
  }

  window = state.windows.get(id) else fail refusals.unknown("window", id)
  panel = state.panels.get(panel_id) else fail refusals.unknown("panel", panel_id)
  if state.away.has(id) { fail refusals.window_away(id) }
  waiting = state.waiting.get(id) else fail refusals.no_estimate(id)
  if not panel.fits(window) { fail refusals.misfit(panel_id, id) }
  if state.window_holding(panel_id) is some(holder) { fail refusals.panel_in_use(panel_id, holder) }
  if state.away.size() >= state.workshop.capacity {
    fail error.conflict("The workshop is full.", code: "workshop_full")
  }

  absence = Absence.begin(waiting.estimate, panel_id, state.calendar.workshop_closures, today)
  back = state.calendar.next_visit(state.workshop, absence.ready())
  if state.first_clash(window, today, back) is some(event) {
    fail refusals.needed_for_event(id, event.title, back)
  }

  state.waiting.remove(id)
  state.away.insert(id, absence)
}

fn put_back(edit state: State, id: Name, today: Day) {
  claim succeeds == ((old state).away.row(id) is some(was) and today >= was.ready())
  claim if succeeds {
    state.away.row(id) is none and state.away.differs_only_at((old state).away, id)
  }

  absence = state.away.get(id) else fail refusals.not_away(id)
  if today < absence.ready() { fail refusals.not_dry(id, absence.ready()) }
  state.away.remove(id)
}
