import ./closures { Closures }
import ./house { Name }
import ./repair { SashEstimate, WorkDays }
import ./samples { can_cover, event, panel, window, Width }
import ./workshop { BatchWait, Weekday }

// Day 4 is a Monday, and so are 11, 18, 25 and 32.
fn mondays(
  jobs: [(Window, Stage)],
  panels: [Panel],
  events: [Event] = [],
  wait: BatchWait = 0,
) -> Problem {
  Problem {
    windows: jobs.map(job => job.0),
    stages: jobs.map(job => job.1),
    panels,
    events,
    workshop: Workshop { capacity: 4, visit_days: [:monday], batch_wait_days: wait },
    calendar: Calendar {},
    first_return: 4,
    first_collection: 4,
    last_collection: 400,
  }
}

// Only its lower sash needs anything, and that needs no drying.
fn working(work_days: WorkDays) -> Stage {
  upper = SashEstimate { work_days: 0, drying_days: 0 }
  :waiting(Estimate { upper, lower: SashEstimate { ..upper, work_days } })
}

fn trips(problem: Problem) -> List<(Day, Day)> {
  schedule(problem).filter_map(slot => slot.map(booking => (booking.out, booking.back)))
}

test "a panel goes to the next window on the visit that frees it" {
  jobs: List<(Window, Stage)> = [
    (window(1), working(10)),
    (window(1), working(7)),
    (window(2), working(7)),
  ]
  expect trips(mondays(jobs, [panel(1, 1)])) == [(4, 18), (18, 25)]
}

test "a window that an event holds up lets the next one go first" {
  jobs: List<(Window, Stage)> = [(window(1), working(14)), (window(1, "attic"), working(7))]
  expect trips(mondays(jobs, [panel(1, 1)], [event(19, 19)])) == [(4, 18), (18, 25)]
  expect trips(mondays(jobs, [panel(1, 1)], [event(18, 18)])) == [(25, 39), (4, 11)]
}

test "a dry window waits to share a trip, unless that's too long or it's needed" {
  jobs: List<(Window, Stage)> = [(window(1), working(7)), (window(1, "attic"), working(21))]
  panels = [panel(1, 1), panel(1, 1)]
  expect trips(mondays(jobs, panels, wait: 14)) == [(4, 25), (4, 25)]
  expect trips(mondays(jobs, panels, wait: 13)) == [(4, 11), (4, 25)]
  expect trips(mondays(jobs, panels, [event(25, 25)], wait: 14)) == [(4, 11), (4, 25)]
}

test "an overdue window keeps its panel until the next visit" {
  jobs: List<(Window, Stage)> = [(window(1), :away(0, -30, -9)), (window(1), working(7))]
  tuesday = Problem { ..mondays(jobs, [panel(1, 1)]), first_return: 5, first_collection: 5 }
  expect trips(tuesday) == [(-30, 11), (11, 18)]
}

test "closing the workshop stops the work, and closing the house only stops the visits" {
  problem = mondays([(window(1), working(7))], [panel(1, 1)])
  (midweek, second_monday) = (samples.closures([(6, 6)]), samples.closures([(11, 11)]))
  expect trips(Problem { ..problem, calendar: Calendar { workshop_closures: midweek } })
    == [(4, 18)]
  expect trips(Problem { ..problem, calendar: Calendar { house_closures: midweek } }) == [(4, 11)]
  expect trips(Problem { ..problem, calendar: Calendar { house_closures: second_monday } })
    == [(4, 18)]
}

type Soon = Int where 0 <= it <= 60
type Length = Int where 1 <= it <= 25
type Few = Int where 1 <= it <= 4

type Short = Int where 0 <= it <= 13

data Drawn {
  waiting: List<(Width, Bool, [(Short, Short); 2])>,  // with each sash's work and drying
  panels: [(Width, Width, (Bool, Length)?); 4],       // Each may be in a window already.
  events: List<(Soon, Few, Bool)>,
  capacity: Few,
  visit_days: [Weekday; 2],
  wait: BatchWait,
  workshop_closures: List<(Soon, Short)>,
  house_closures: List<(Soon, Short)>,
  extra_visits: List<Soon>,
}

fn room(is_hall: Bool) -> Name {
  if is_hall { "hall" } else { "attic" }
}

fn sash_estimate(drawn: (Short, Short)) -> SashEstimate {
  SashEstimate { work_days: drawn.0, drying_days: drawn.1 }
}

fn a_few_closures(drawn: [(Soon, Short)]) -> Closures {
  samples.closures(drawn.first_items(3).map(((first, more_days)) => (first, first + more_days)))
}

// Counts off each sash's work and then its drying, a day at a time.
fn ready_day(problem: Problem, estimate: Estimate, out: Day) -> Day {
  var sashes = [estimate.upper, estimate.lower], day = out
  while day == out or sashes.any(sash => sash.work_days + sash.drying_days > 0) {
    for edit sash in sashes {
      if sash.work_days > 0 {
        if not problem.calendar.workshop_closures.cover(day) { sash.work_days -= 1 }
      } else if sash.drying_days > 0 {
        sash.drying_days -= 1
      }
    }

    day += 1
  }

  day
}

fn Drawn.problem(self) -> Problem {
  var jobs = List<(Window, Stage)>()
  for at, (width, _, holder) in @panels {
    if holder is some((is_hall, length)) {
      jobs.push((window(width, room(is_hall)), :away(at, -9, length - 5)))
    }
  }

  for (width, is_hall, sashes) in @waiting.first_items(9) {
    estimate = Estimate { upper: sash_estimate(sashes[0]), lower: sash_estimate(sashes[1]) }
    jobs.push((window(width, room(is_hall)), :waiting(estimate)))
  }

  panels = @panels.map(((one_end, other_end, _)) => panel(one_end, other_end))
  events =
    @events.map(((first, length, is_hall)) => event(first, first + length - 1, room(is_hall)))
  Problem {
    ..mondays(jobs, panels, events),
    workshop: Workshop {
      capacity: @capacity,
      visit_days: copy @visit_days[..],
      batch_wait_days: @wait,
    },
    calendar: Calendar {
      workshop_closures: a_few_closures(@workshop_closures),
      house_closures: a_few_closures(@house_closures),
      extra_visits: Set.of(@extra_visits.map(day => Int(day))),
    },
    last_collection: 2_000,
  }
}

test "every window that a panel fits is booked, and living through the plan breaks no rule" (
  drawn: Drawn,
) {
  problem = drawn.problem()
  bookings = schedule(problem)
  for at, slot in bookings {
    expect (slot is not none) == problem.panels.any(each => each.fits(problem.windows[at]))
  }

  booked = bookings.filter_map(slot => slot)
  for day in problem.first_collection..=(booked.map(booking => booking.back).max() else 0) {
    overnight = booked.filter(booking => booking.out <= day < booking.back)
    expect Set.of(overnight.map(booking => booking.panel)).size == overnight.size
    if booked.any(booking => booking.out == day) {
      expect overnight.size <= problem.workshop.capacity
    }

    if booked.any(booking => booking.out == day or booking.back == day) {
      expect problem.calendar.visits_on(problem.workshop, day)
    }
  }

  for at, slot in bookings {
    booking = slot else continue
    (opening, stage) = (problem.windows[at], problem.stages[at])
    expect problem.panels[booking.panel].fits(opening) and booking.back >= booking.ready
    soonest = problem.next_visit(max(booking.ready, problem.first_return))
    expect booking.back == soonest
      or booking.back - booking.ready <= problem.workshop.batch_wait_days
    if stage is :waiting(estimate) {
      expect booking.ready == ready_day(problem, estimate, booking.out)
    }

    for each in problem.events {
      if each.rooms.has(opening.room)
          and booking.out <= each.span.last
          and each.span.first <= booking.back {
        expect stage is :away(_, _, _) and soonest >= each.span.first
      }
    }
  }
}

test "following the plan doesn't change the rest of it" (drawn: Drawn, elapsed: Soon) {
  problem = drawn.problem()
  start = problem.first_collection + elapsed
  var windows = List<Window>(), stages = List<Stage>(), rest = List<Booking?>()
  for at, slot in schedule(problem) {
    booking = slot else continue
    if booking.back < start { continue }
    windows.push(problem.windows[at])
    stages.push(
      if booking.out < start {
        :away(booking.panel, booking.out, booking.ready)
      } else {
        problem.stages[at]
      }
    )
    rest.push(booking)
  }

  later = Problem { ..problem, windows, stages, first_return: start, first_collection: start }
  expect schedule(later) == rest
}

fn is_needed(problem: Problem, at: Int, first: Day, last: Day) -> Bool {
  problem.events.any(each => {
    each.rooms.has(problem.windows[at].room) and first <= each.span.last and each.span.first <= last
  })
}

// Returns whether the window could leave on this day, and be back before any event needs it.
fn is_free_to_go(problem: Problem, at: Int, day: Day) -> Bool {
  :waiting(estimate) = problem.stages[at] else return false
  not is_needed(problem, at, day, problem.next_visit(ready_day(problem, estimate, day)))
}

test "no window is kept waiting while a panel for it is idle, or goes to one further back" (
  drawn: Drawn,
) {
  problem = drawn.problem()
  bookings = schedule(problem)
  for at, slot in bookings {
    booking = slot else continue
    for day in problem.first_collection..booking.out {
      if not (problem.calendar.visits_on(problem.workshop, day)
          and is_free_to_go(problem, at, day)) {
        continue
      }

      overnight = bookings.filter_map(each => each).filter(each => each.out <= day < each.back)
      further_back = bookings[at + 1..].filter_map(each => each)
      for position, spare in problem.panels {
        if not spare.fits(problem.windows[at]) { continue }
        expect overnight.size >= problem.workshop.capacity
          or overnight.any(each => each.panel == position)
        expect not further_back.any(each => each.out == day and each.panel == position)
      }
    }
  }
}

// Returns the windows that would be collected on this day, if only `kept` stayed in the workshop.
fn would_go(problem: Problem, bookings: [Booking?], kept: [Booking], day: Day) -> List<Int> {
  var free = List<Panel>(), batch = List<Int>()
  for position, spare in problem.panels {
    if not kept.any(each => each.panel == position) { free.push(spare) }
  }

  for at, slot in bookings {
    has_left = slot is some(booking) and booking.out < day
    if not has_left
        and is_free_to_go(problem, at, day)
        and kept.size + batch.size < problem.workshop.capacity
        and can_cover((batch + [at]).map(each => problem.windows[each]), free) {
      batch.push(at)
    }
  }

  batch
}

test "dry windows wait for the next trip whenever they can, unless that costs a window its gap" (
  drawn: Drawn,
) {
  problem = drawn.problem()
  bookings = schedule(problem)
  booked = bookings.filter_map(slot => slot)
  for day in problem.first_collection..=(booked.map(booking => booking.back).max() else 0) {
    away = booked.filter(each => each.out < day <= each.back)
    (dry, wet) = (away.filter(each => each.ready <= day), away.filter(each => each.ready > day))
    if dry.is_empty() or not problem.calendar.visits_on(problem.workshop, day) { continue }

    trip = problem.next_visit(wet.map(each => each.ready).min() else continue)
    loses_gap =
      would_go(problem, bookings, wet, day).any(at => not is_free_to_go(problem, at, trip))
    if loses_gap { expect dry.all(each => each.back == day) }

    // The joiner isn't sent for without a reason either.
    var has_reason = loses_gap or not would_go(problem, bookings, away, day).is_empty()
    for at, slot in bookings {
      if slot is some(booking) and dry.has(booking) {
        has_reason = has_reason
          or trip - booking.ready > problem.workshop.batch_wait_days
          or is_needed(problem, at, day, trip)
      }
    }

    if not has_reason { expect dry.all(each => each.back > day) }
  }
}
