// How the planner's problem stands for the stored rows, and the plan's visits for its answer.
part of plan_routes

// Each position has a stored panel, and none has the same as another.
spec fn has_panels(state: State, names: [Name], panels: [Panel]) -> Bool {
  names.size == panels.size
    and every at, name in names { state.panels.row(name) == some(panels[at]) }
    and every j in 0..names.size {
      every i in 0..j { names[i] != names[j] }
    }
}

spec fn has_windows(state: State, names: Names, windows: [Window], stages: [Stage]) -> Bool {
  names.windows.size == windows.size
    and stages.size == windows.size
    and every at, id in names.windows {
      state.windows.row(id) == some(windows[at]) and match stages[at] {
        :waiting(estimate) => state.waiting.row(id)?.estimate == estimate
        :away(panel, left, ready) => state.away.row(id) is some(absence)
          and names.panels.get(panel) == some(absence.panel)
          and left == absence.left
          and absence.is_ready_on(ready)
          and not absence.is_ready_on(ready - 1)
      }
    }
}

spec fn has_events(state: State, today: Day, events: [Event]) -> Bool {
  every id: Text {
    if state.events.row(id) is some(event) and event.span.last >= today {
      any listed in events { identical(listed, event) }
    }
  }
}

// The booking at this position has this window back on this day.
spec fn books_return(
  names: Names,
  bookings: [Booking?],
  at: Int,
  day: Day,
  each: PlannedReturn,
) -> Bool {
  bookings.get(at) is some(some(booking))
    and names.windows.get(at) == some(each.window)
    and names.panels.get(booking.panel) == some(each.panel)
    and booking.back == day
}

spec fn books_collection(
  problem: Problem,
  names: Names,
  bookings: [Booking?],
  at: Int,
  day: Day,
  each: PlannedCollection,
) -> Bool {
  bookings.get(at) is some(some(booking))
    and problem.stages.get(at) is some(:waiting(_))
    and names.windows.get(at) == some(each.window)
    and names.panels.get(booking.panel) == some(each.panel)
    and booking.out == day
    and booking.ready == each.ready_on.day_number()
    and booking.back == each.back_on.day_number()
}

// The visit does nothing that wasn't booked.
spec fn is_as_booked(
  problem: Problem,
  names: Names,
  bookings: [Booking?],
  visit: PlannedVisit,
) -> Bool {
  day = visit.date.day_number()
  every each in visit.returns {
    any at in 0..bookings.size { books_return(names, bookings, at, day, each) }
  }
    and every each in visit.collections {
      any at in 0..bookings.size { books_collection(problem, names, bookings, at, day, each) }
    }
}
