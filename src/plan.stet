// The route for the plan. It's worked out afresh from what's stored, so no change and no passing
// day can leave it out of date.
import json { Json }
import time
import server/http { Request, SignedIn }
import server/verbs { Verbs }
import ./days { Day }
import ./house { Name, Window }
import ./planner { Problem, Stage }
import ./state { database, State }
import ./warnings { Threat }

// Collections are planned up to ten years ahead.
const horizon_days = 3_653

pub fn add_routes(edit router: http.Router<Text>) {
  // At the largest sizes a plan takes a second or two, which is over the usual limit.
  router.with(http.Options { slow: :finish }, group => group.read("GET /plan", show))
}

data Return { window: Name, panel: Name }
data Collection { window: Name, panel: Name, ready_on: time.Date, back_on: time.Date }
data Visit { date: time.Date, returns: List<Return> = [], collections: List<Collection> = [] }

type Obstacle = no_fitting_panel | no_free_dates
data Unplanned { window: Name, reason: Obstacle }

data Plan is Json {
  today: time.Date,
  threats: List<Threat>,
  unplanned: List<Unplanned>,
  visits: List<Visit>,
}

fn show(_: SignedIn<Text>, request: Request) -> Plan {
  today = days.of(Clock.now())
  database.read(request, state => plan_for(state, today))
}

// The planner knows windows and panels by position, and these are their names.
data Names { windows: List<Name>, panels: List<Name> }

fn problem_for(state: State, today: Day) -> (Problem, Names) {
  // The planner tries them in order, so the ones that fit the most openings are kept for last.
  panels = state.panels.all().to_list().sorted_by(((_, panel)) => panel.versatility())
  var names = Names { windows: [], panels: panels.map(((id, _)) => id) }
  var windows = List<Window>(), stages = List<Stage>()
  for away in state.away_windows() {
    panel = names.panels.find(away.panel) else panic("a panel can't be removed while it's in use")
    names.windows.push(away.id)
    windows.push(away.window)
    stages.push(:away(panel, away.left, away.ready))
  }

  for (id, waiting) in state.queue() {
    names.windows.push(id)
    windows.push(state.windows.get(id) else panic("an estimate is removed with its window"))
    stages.push(:waiting(waiting.estimate.days_needed()))
  }

  problem = Problem {
    windows,
    stages,
    panels: panels.map(((_, panel)) => panel),
    events: state.coming_events(today).map(((_, event)) => event),
    workshop: state.workshop,
    start: state.first_open_day(today),
    last_collection: today + horizon_days,
  }

  (problem, names)
}

fn plan_for(state: State, today: Day) -> Plan {
  (problem, names) = problem_for(state, today)
  var visits = Map<Day, Visit>(), unplanned = List<Unplanned>()
  for at, slot in planner.schedule(problem) {
    window = names.windows[at]
    booking = slot else {
      has_panel = problem.panels.any(panel => panel.fits(problem.windows[at]))
      unplanned.push(Unplanned {
        window,
        reason: if has_panel { :no_free_dates } else { :no_fitting_panel },
      })

      continue
    }

    (panel, back_on) = (names.panels[booking.panel], days.date(booking.back))
    visits.get_or_insert(booking.back, Visit { date: back_on }).returns
      .push(Return { window, panel })
    if problem.stages[at] is :waiting(_) {
      edit visit = visits.get_or_insert(booking.out, Visit { date: days.date(booking.out) })
      visit.collections.push(Collection {
        window,
        panel,
        ready_on: days.date(booking.ready),
        back_on,
      })
    }
  }

  Plan {
    today: days.date(today),
    threats: warnings.all(state, today),
    unplanned,
    visits: visits.values().sorted_by(visit => visit.date),
  }
}
