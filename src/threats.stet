// Which of the windows that are away can't be back for an event.
import ./days { Day }
import ./house { Event, Name, Window }
import ./workshop { Workshop }

pub data AwayWindow { id: Name, window: Window, panel: Name, left: Day, ready: Day }

// `start` is the first day on which there can still be a visit.
pub fn earliest_return(away: AwayWindow, workshop: Workshop, start: Day) -> Day {
  workshop.next_visit(max(away.ready, start))
}

// A window has to be back by the day before, since fitting it takes some of the day.
pub fn responsible(
  event: Event,
  away: [AwayWindow],
  workshop: Workshop,
  start: Day,
) -> List<AwayWindow> {
  // A window that the event needs goes unnamed only if some visit can bring it back, dry, in time.
  claim every each in away {
    if event.needs(each.window) and not result.has(each) {
      any day in start..event.span.first { day >= each.ready and workshop.visits_on(day) }
    }
  }

  // No window is blamed unless the event needs it and there's no such visit.
  claim every each in result {
    away.has(each)
      and event.needs(each.window)
      and every day in start..event.span.first { day < each.ready or not workshop.visits_on(day) }
  }

  away.filter(
    each => earliest_return(each, workshop, start) >= event.span.first and event.needs(each.window)
  )
}
