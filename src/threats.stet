// Which of the windows that are away can't be back for an event.
import ./calendar { Calendar }
import ./days { Day }
import ./house { Event, Name, Window }
import ./workshop { Workshop }

pub data AwayWindow { id: Name, window: Window, panel: Name, left: Day, ready: Day }

// How soon a window can be back. That takes a search of the calendar, so it's done once for all the
// events.
pub data Due {
  away: AwayWindow,
  earliest_return: Day,
  earliest_extra_visit: Day,  // if the joiner came on any day that isn't closed
}

// Its return is on the first visiting day on which it's dry, counting from `first_return`, which is
// the first day on which any window can still come back.
pub spec fn Due.is_soonest(
  self,
  calendar: Calendar,
  workshop: Workshop,
  first_return: Day,
) -> Bool {
  @earliest_return >= max(@away.ready, first_return)
    and calendar.visits_on(workshop, @earliest_return)
    and every day in max(@away.ready, first_return)..@earliest_return {
      not calendar.visits_on(workshop, day)
    }
}

// A window has to be back by the day before, since fitting it takes some of the day.
pub fn responsible(event: Event, due: [Due]) -> List<Due> {
  // A window that the event needs goes unnamed only if some visit can bring it back, dry, in time.
  claim every calendar: Calendar, workshop: Workshop, first_return: Day {
    every each in due {
      if each.is_soonest(calendar, workshop, first_return)
          and event.needs(each.away.window)
          and not result.has(each) {
        any day in first_return..event.span.first {
          day >= each.away.ready and calendar.visits_on(workshop, day)
        }
      }
    }
  }

  // No window is blamed unless the event needs it and there's no such visit.
  claim every each in result { due.has(each) and event.needs(each.away.window) }
  claim every calendar: Calendar, workshop: Workshop, first_return: Day {
    every each in result {
      if each.is_soonest(calendar, workshop, first_return) {
        every day in first_return..event.span.first {
          day < each.away.ready or not calendar.visits_on(workshop, day)
        }
      }
    }
  }

  due.filter(each => each.earliest_return >= event.span.first and event.needs(each.away.window))
}
