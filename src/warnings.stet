// How replies tell of the events that are threatened.
import json { Json }
import time
import ./days { Day }
import ./house { Event, Name }
import ./state { State }
import ./threats { AwayWindow }
import ./workshop { Workshop }

pub data LateWindow is Json {
  window: Name,
  ready_on: time.Date,
  earliest_return: time.Date,
  extra_visit_would_help: Bool,  // It's dry in time, but the joiner has no usual day to bring it.
}

pub data Threat is Json {
  event: Text,
  title: Text,
  first_day: time.Date,
  late_windows: List<LateWindow>,
}

// What's needed to judge any number of events.
pub type Outlook { away: List<AwayWindow>, workshop: Workshop, today: Day, start: Day }

pub fn Outlook.new(state: State, today: Day) -> Outlook {
  Outlook {
    away: state.away_windows(),
    workshop: state.workshop,
    today,
    start: state.first_open_day(today),
  }
}

pub fn Outlook.late_windows(self, event: Event) -> List<LateWindow> {
  if event.span.last < @today { return [] }
  threats.responsible(event, @away, @workshop, @start).map(away => LateWindow {
    window: away.id,
    ready_on: days.date(away.ready),
    earliest_return: days.date(threats.earliest_return(away, @workshop, @start)),
    extra_visit_would_help: max(away.ready, @today) < event.span.first,
  })
}

// Returns every event that's threatened, soonest first.
pub fn all(state: State, today: Day) -> List<Threat> {
  outlook = Outlook(state, today)
  state.coming_events(today).filter_map(((id, event)) => {
    late_windows = outlook.late_windows(event)
    if late_windows.is_empty() { return none }
    Threat { event: id, title: event.title, first_day: days.date(event.span.first), late_windows }
  })
}
