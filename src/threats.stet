// Which of the windows that are away can't be back for an event, and how replies tell of them.
import json { Json }
import time
import ./calendar { Calendar }
import ./days { Day }
import ./house { Event, Name }
import ./state { AwayWindow, State }
import ./workshop { Workshop }

pub data LateWindow is Json {
  window: Name,
  ready_on: time.Date,
  earliest_return: time.Date,
  extra_visit_would_help: Bool,  // It could be back in time on some day that isn't closed.
}

pub data Threat is Json {
  event: Text,
  title: Text,
  first_day: time.Date,
  late_windows: List<LateWindow>,
}

// The window is away, the event needs it and isn't over, and there's no visiting day on which it
// can come back, dry, by the day before.
pub spec fn will_miss(state: State, today: Day, id: Name, event: Event) -> Bool {
  state.away.row(id) is some(absence)
    and state.windows.row(id) is some(window)
    and event.needs(window)
    and event.span.last >= today
    and every day in state.first_return(today)..event.span.first {
      not (absence.is_ready_on(day) and state.calendar.visits_on(state.workshop, day))
    }
}

// These are all the windows that will miss the event, and no others.
pub spec fn names_late_windows(
  named: [LateWindow],
  state: State,
  today: Day,
  event: Event,
) -> Bool {
  every late in named { will_miss(state, today, late.window, event) } and every id: Name {
    if will_miss(state, today, id, event) {
      any late in named { late.window == id }
    }
  }
}

// These are all the stored events that a window will miss, and no others, each with its windows.
pub spec fn names_threats(named: [Threat], state: State, today: Day) -> Bool {
  every threat in named {
    state.events.row(threat.event) is some(event)
      and not threat.late_windows.is_empty()
      and names_late_windows(threat.late_windows, state, today, event)
  }
    and every id: Text, window: Name {
      if state.events.row(id) is some(event) and will_miss(state, today, window, event) {
        any threat in named { threat.event == id }
      }
    }
}

// How soon a window can be back. That takes a search of the calendar, so it's done once for all the
// events.
data Due {
  away: AwayWindow,
  earliest_return: Day,
  earliest_extra_visit: Day,  // if the joiner came on any day that isn't closed
}

// Its return is on the first visiting day on which it's dry, counting from `first_return`, which is
// the first day on which any window can still come back.
spec fn Due.is_soonest(self, calendar: Calendar, workshop: Workshop, first_return: Day) -> Bool {
  @earliest_return >= max(@away.ready, first_return)
    and calendar.visits_on(workshop, @earliest_return)
    and every day in max(@away.ready, first_return)..@earliest_return {
      not calendar.visits_on(workshop, day)
    }
}

// A window has to be back by the day before, since fitting it takes some of the day.
fn responsible(event: Event, due: [Due]) -> List<Due> {
  // A window that the event needs goes unnamed only if some visit can bring it back, dry, in time.
  claim every calendar: Calendar, workshop: Workshop, first_return: Day {
    every each in due {
      if each.is_soonest(calendar, workshop, first_return)
          and event.needs(each.away.window)
          and not result.has(each) {
        any day in first_return..event.span.first {
          day >= each.away.ready and calendar.visits_on(workshop, day)
        }
      }
    }
  }

  // No window is blamed unless the event needs it and there's no such visit.
  claim every each in result { due.has(each) and event.needs(each.away.window) }
  claim every calendar: Calendar, workshop: Workshop, first_return: Day {
    every each in result {
      if each.is_soonest(calendar, workshop, first_return) {
        every day in first_return..event.span.first {
          day < each.away.ready or not calendar.visits_on(workshop, day)
        }
      }
    }
  }

  due.filter(each => each.earliest_return >= event.span.first and event.needs(each.away.window))
}

// What's needed to judge any number of events.
pub type Outlook { due: List<Due>, today: Day }

pub spec fn Outlook.is_of(self, state: State, today: Day) -> Bool {
  every each in @due {
    state.has_away(each.away)
      and each.is_soonest(state.calendar, state.workshop, state.first_return(today))
  }
    and every id: Name {
      state.away.row(id) is none or any each in @due { each.away.id == id }
    }
    and @today == today
}

pub fn Outlook.new(state: State, today: Day) -> Outlook {
  claim result.is_of(state, today)

  first_return = state.find_first_return(today)
  due = state.away_windows().map(away => Due {
    away,
    earliest_return: state.calendar.next_visit(state.workshop, max(away.ready, first_return)),
    earliest_extra_visit: state.calendar.next_open(max(away.ready, today)),
  })

  Outlook { due, today }
}

pub fn Outlook.late_windows(self, event: Event) -> List<LateWindow> {
  claim every state: State, today: Day {
    if @is_of(state, today) { names_late_windows(result, state, today, event) }
  }

  if event.span.last < @today { return [] }
  responsible(event, @due).map(due => LateWindow {
    window: due.away.id,
    ready_on: days.date(due.away.ready),
    earliest_return: days.date(due.earliest_return),
    extra_visit_would_help: due.earliest_extra_visit < event.span.first,
  })
}

// Returns every event that's threatened, soonest first.
pub fn all(state: State, today: Day) -> List<Threat> {
  claim names_threats(result, state, today)

  outlook = Outlook(state, today)
  coming = state.coming_events(today)
  var found = List<Threat>()
  for done, (id, event) in coming {
    invariant every at in 0..done {
      every window: Name {
        if will_miss(state, today, window, coming[at].1) {
          any threat in found { threat.event == coming[at].0 }
        }
      }
    }

    late_windows = outlook.late_windows(event)
    if late_windows.is_empty() { continue }
    first_day = days.date(event.span.first)
    found.push(Threat { event: id, title: event.title, first_day, late_windows })
  }

  found
}
