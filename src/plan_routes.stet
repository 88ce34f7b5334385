// The route for the plan. It's worked out afresh from what's stored, so no change and no passing
// day can leave it out of date.
part proofs/plan_routes

import json { Json }
import time
import server/http { Request, Response, SignedIn }
import server/verbs { Verbs }
import ./days { Day }
import ./house { Event, Name, Panel, Window }
import ./planner { Booking, Problem, Stage }
import ./state { database, State }
import ./threats { Threat }

// Collections are planned up to ten years ahead.
const horizon_days = 3_653

pub fn add_routes(edit router: http.Router<Text>) {
  // At the largest sizes a plan takes a second or two, which is over the usual limit.
  router.with(http.Options { slow: :finish }, group => group.read("GET /plan", show))
}

data PlannedReturn { window: Name, panel: Name }
data PlannedCollection { window: Name, panel: Name, ready_on: time.Date, back_on: time.Date }

data PlannedVisit {
  date: time.Date,
  returns: List<PlannedReturn> = [],
  collections: List<PlannedCollection> = [],
}

type Obstacle = no_fitting_panel | no_free_dates
data Unplanned { window: Name, reason: Obstacle }

data Plan is Json {
  today: time.Date,
  threats: List<Threat>,
  unplanned: List<Unplanned>,
  visits: List<PlannedVisit>,
}

fn show(_: SignedIn<Text>, request: Request) -> Response {
  today = days.of(Clock.now())

  // Only the read may run past the limit, and writing out a large plan takes a while too.
  database.read(request, state => http.json_of(200, plan_for(state, today)))
}

// The planner knows windows and panels by position, and these are their names.
data Names { windows: List<Name>, panels: List<Name> }

fn problem_for(state: State, today: Day) -> (Problem, Names) {
  claim has_panels(state, result.1.panels, result.0.panels)
  claim has_windows(state, result.1, result.0.windows, result.0.stages)
  claim has_events(state, today, result.0.events)
  claim result.0.workshop == state.workshop
  claim result.0.first_return == state.first_return(today)
  claim result.0.first_collection == state.first_collection(today)
  claim identical(result.0.calendar, state.calendar)
  claim every id: Name {
    state.away.row(id) is none or any at in 0..result.1.windows.size {
      result.1.windows[at] == id and result.0.stages[at] is :away(_, _, _)
    }
  }

  claim every id: Name {
    state.waiting.row(id) is none or any at in 0..result.1.windows.size {
      result.1.windows[at] == id and result.0.stages[at] is :waiting(_)
    }
  }

  // The planner tries them in order, so the ones that fit the most openings are kept for last.
  panels = state.panels.all().to_list().sorted_by(((_, panel)) => panel.versatility())
  var names = Names { windows: [], panels: panels.map(((id, _)) => id) }
  var windows = List<Window>(), stages = List<Stage>()
  for away in state.away_windows() {
    panel = names.panels.find(away.panel) else panic("a panel can't be removed while it's in use")
    names.windows.push(away.id)
    windows.push(away.window)
    stages.push(:away(panel, away.left, away.ready))
  }

  for (id, waiting) in state.queue() {
    names.windows.push(id)
    windows.push(state.windows.get(id) else panic("an estimate is removed with its window"))
    stages.push(:waiting(waiting.estimate))
  }

  problem = Problem {
    windows,
    stages,
    panels: panels.map(((_, panel)) => panel),
    events: state.coming_events(today).map(((_, event)) => event),
    workshop: state.workshop,
    calendar: state.calendar,
    first_return: state.find_first_return(today),
    first_collection: state.find_first_collection(today),
    last_collection: today + horizon_days,
  }

  (problem, names)
}

// The window is waiting, and goes out with a stored panel that fits it. It stays for its estimate's
// open days of work and then its drying, and no stored event needs it before it's back.
spec fn is_safe_collection(state: State, date: time.Date, collection: PlannedCollection) -> Bool {
  (out, back) = (date.day_number(), collection.back_on.day_number())
  state.windows.row(collection.window) is some(window)
    and state.waiting.row(collection.window) is some(waiting)
    and state.panels.row(collection.panel) is some(panel)
    and panel.fits(window)
    and back >= collection.ready_on.day_number()
    and waiting.estimate.is_first_met_on(
      state.calendar.workshop_closures,
      out,
      collection.ready_on.day_number(),
    )
    and state.spares(window, out, back)
}

// The window is away now, and comes back dry. If that's too late for an event, the threats say so.
spec fn is_safe_return(state: State, today: Day, named: [Threat], back: Day, id: Name) -> Bool {
  state.away.row(id) is some(absence)
    and state.windows.row(id) is some(window)
    and absence.is_ready_on(back)
    and every event_id: Text {
      if state.events.row(event_id) is some(event)
          and event.needs(window)
          and event.span.last >= today
          and back >= event.span.first {
        any threat in named {
          threat.event == event_id and any late in threat.late_windows { late.window == id }
        }
      }
    }
}

spec fn returns_window(visit: PlannedVisit, id: Name) -> Bool {
  any each in visit.returns { each.window == id }
}

spec fn collects_window(visit: PlannedVisit, id: Name) -> Bool {
  any each in visit.collections { each.window == id }
}

// No other window that the visit handles has the collection's panel while the collection needs it.
spec fn leaves_panel_free(
  state: State,
  visit: PlannedVisit,
  date: time.Date,
  collection: PlannedCollection,
) -> Bool {
  (out, back, day) = (date.day_number(), collection.back_on.day_number(), visit.date.day_number())
  every each in visit.collections {
    if each.window != collection.window and each.panel == collection.panel {
      each.back_on.day_number() <= out or back <= day
    }
  }
    and every each in visit.returns {
      if state.waiting.row(each.window) is none
          and state.away.row(each.window) is some(absence)
          and absence.panel == collection.panel {
        day <= out or back <= absence.left
      }
    }
}

fn plan_for(state: State, today: Day) -> Plan {
  claim threats.names_threats(result.threats, state, today)
  claim every visit in result.visits {
    every collection in visit.collections { is_safe_collection(state, visit.date, collection) }
  }

  claim every visit in result.visits {
    state.calendar.visits_on(state.workshop, visit.date.day_number())
  }

  // So the joiner is never sent for while the workshop or the house is closed.
  claim every visit in result.visits {
    state.calendar.workshop_closures.leave_open(visit.date.day_number())
      and state.calendar.house_closures.leave_open(visit.date.day_number())
  }

  // Nothing more goes back on a day that has a recorded visit, or goes out after its collections.
  claim every visit in result.visits {
    visit.date.day_number() >= state.first_collection(today)
      and (visit.returns.is_empty() or visit.date.day_number() >= state.first_return(today))
  }

  // The other returns are of windows that the plan itself collects.
  claim every visit in result.visits {
    every each in visit.returns {
      state.waiting.row(each.window) is not none
        or is_safe_return(state, today, result.threats, visit.date.day_number(), each.window)
    }
  }

  claim every id: Name {
    state.away.row(id) is none or any visit in result.visits { returns_window(visit, id) }
  }

  // No window that's waiting is forgotten either.
  claim every id: Name {
    state.waiting.row(id) is none
      or any visit in result.visits { collects_window(visit, id) }
      or any each in result.unplanned { each.window == id }
  }

  claim every visit in result.visits {
    every collection in visit.collections {
      every other in result.visits { leaves_panel_free(state, other, visit.date, collection) }
    }
  }

  (problem, names) = problem_for(state, today)
  prove every day: Day {
    problem.visits_on(day) == state.calendar.visits_on(state.workshop, day)
  }

  bookings = planner.schedule(problem)
  prove every at, id in names.windows {
    state.away.row(id) is none or state.waiting.row(id) is not none or bookings[at] is not none
  }

  Plan {
    today: days.date(today),
    threats: threats.all(state, today),
    unplanned: unplanned_for(problem, names, bookings),
    visits: visits_for(problem, names, bookings),
  }
}

fn unplanned_for(problem: Problem, names: Names, bookings: [Booking?]) -> List<Unplanned> {
  claim every at, slot in bookings {
    slot is not none or any each in result { names.windows.get(at) == some(each.window) }
  }

  var unplanned = List<Unplanned>()
  for at, slot in bookings {
    if slot is not none { continue }
    has_panel = problem.panels.any(panel => panel.fits(problem.windows[at]))
    unplanned.push(Unplanned {
      window: names.windows[at],
      reason: if has_panel { :no_free_dates } else { :no_fitting_panel },
    })
  }

  unplanned
}

fn visits_for(problem: Problem, names: Names, bookings: [Booking?]) -> List<PlannedVisit> {
  claim every visit in result { is_as_booked(problem, names, bookings, visit) }
  claim every visit in result { visit.returns.size + visit.collections.size > 0 }
  claim every at, slot in bookings {
    slot is none or any visit in result { returns_window(visit, names.windows[at]) }
  }

  claim every at, slot in bookings {
    if slot is not none and problem.stages[at] is :waiting(_) {
      any visit in result { collects_window(visit, names.windows[at]) }
    }
  }

  var visits = Map<Day, PlannedVisit>()
  for at, slot in bookings {
    invariant every day, visit in visits {
      visit.date.day_number() == day and is_as_booked(problem, names, bookings, visit)
    }

    invariant every _, visit in visits { visit.returns.size + visit.collections.size > 0 }

    invariant every done in 0..at {
      if bookings[done] is some(booked) {
        visits.get(booked.back) is some(visit)
          and done < names.windows.size
          and returns_window(visit, names.windows[done])
      }
    }

    invariant every done in 0..at {
      if bookings[done] is some(booked) {
        done < problem.stages.size
          and (problem.stages[done] is not :waiting(_)
            or (visits.get(booked.out) is some(visit)
              and collects_window(visit, names.windows[done])))
      }
    }

    booking = slot else continue
    (window, panel) = (names.windows[at], names.panels[booking.panel])
    back_on = days.date(booking.back)
    visits.get_or_insert(booking.back, PlannedVisit { date: back_on }).returns
      .push(PlannedReturn { window, panel })
    if problem.stages[at] is :waiting(_) {
      edit visit = visits.get_or_insert(booking.out, PlannedVisit { date: days.date(booking.out) })
      visit.collections.push(PlannedCollection {
        window,
        panel,
        ready_on: days.date(booking.ready),
        back_on,
      })
    }
  }

  visits.values().sorted_by(visit => visit.date)
}
