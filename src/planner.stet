// Books windows out and back. It walks through the days on which the joiner can come, and at each
// visit returns the windows that are dry and collects as many as there are panels and room for.
//
// It looks only at how things stand, so while the joiner follows the plan, the rest stays the same.
part proofs/planner

import ./calendar { Calendar }
import ./days { Day }
import ./diary { Diary }
import ./house { Event, Panel, Window }
import ./matching
import ./repair { Estimate }
import ./timetable { Timetable }
import ./workshop { Workshop }

pub type Stage = waiting(Estimate) | away(panel: Size, left: Day, ready: Day)

// The windows are in the order of the queue, and each has its stage at the same position.
pub data Problem {
  windows: List<Window>,
  stages: List<Stage>,
  panels: List<Panel>,
  events: List<Event>,
  workshop: Workshop,
  calendar: Calendar,

  // The first days on which a window can come back, and go out. They differ when today's returns
  // have been recorded, and its collections haven't.
  first_return: Day,
  first_collection: Day,
  last_collection: Day,
} where windows.size == stages.size and first_collection <= first_return <= first_collection + 1

pub spec fn Problem.visits_on(self, day: Day) -> Bool {
  opaque
  @calendar.visits_on(@workshop, day)
}

fn Problem.next_visit(self, from: Day) -> Day {
  claim result >= from and @visits_on(result)
  claim every earlier in from..result { not @visits_on(earlier) }

  @calendar.next_visit(@workshop, from)
}

// `panel` is a position in the problem's panels, which can go to another window on the day `back`.
pub data Booking { panel: Size, out: Day, ready: Day, back: Day }

// No event needs the window on any of these days.
pub spec fn is_spared(problem: Problem, window: Window, first: Day, last: Day) -> Bool {
  every event in problem.events {
    if event.needs(window) { event.span.last < first or last < event.span.first }
  }
}

// What has to be true of the booking for the window at this position.
pub spec fn is_safe(problem: Problem, at: Size, booking: Booking) -> Bool {
  if at >= problem.windows.size or booking.panel >= problem.panels.size { return false }
  window = problem.windows[at]
  booking.back >= max(booking.ready, problem.first_return)
    and problem.visits_on(booking.back)
    and match problem.stages[at] {
      :waiting(estimate) => problem.panels[booking.panel].fits(window)
        and booking.out >= problem.first_collection
        and problem.visits_on(booking.out)
        and estimate.is_first_met_on(problem.calendar.workshop_closures, booking.out, booking.ready)
        and is_spared(problem, window, booking.out, booking.back)

      // It's back for every event that any visit could bring it back for.
      :away(panel, left, ready) => booking.panel == panel
        and booking.out == left
        and booking.ready == ready
        and every event in problem.events {
          every day in problem.first_return..event.span.first {
            if event.needs(window) and day >= ready and problem.visits_on(day) {
              booking.back < event.span.first
            }
          }
        }
    }
}

pub spec fn panels_never_overlap(bookings: [Booking?]) -> Bool {
  every i in 0..bookings.size {
    every j in 0..bookings.size {
      if i != j
          and bookings[i] is some(one)
          and bookings[j] is some(other)
          and one.panel == other.panel {
        one.back <= other.out or other.back <= one.out
      }
    }
  }
}

// How many windows are in the workshop on the night after this day.
pub spec fn away_overnight(bookings: [Booking?], day: Day) -> Int {
  bookings.count(slot => slot is some(booking) and booking.out <= day < booking.back)
}

// Returns each window's booking, or none for one that can't be collected by `last_collection`.
pub fn schedule(problem: Problem) -> List<Booking?> {
  claim result.size == problem.windows.size
  claim every at, slot in result {
    if slot is some(booking) { is_safe(problem, at, booking) }
  }

  claim panels_never_overlap(result)

  // No collection overfills the workshop. It may be overfull to begin with, if its capacity was
  // lowered.
  claim every at, slot in result {
    if slot is some(booking) and problem.stages[at] is :waiting(_) {
      away_overnight(result, booking.out) <= problem.workshop.capacity
    }
  }

  // So the panels that are in use now count in that too.
  claim every at, stage in problem.stages {
    if stage is :away(_, _, _) { result[at] is not none }
  }

  diaries = problem.windows.map(window => Diary(window, problem.events))

  // A window's gap may be asked about for a shared trip that's after the last collection.
  last_asked = problem.last_collection + problem.workshop.batch_wait_days
  timetable = Timetable(problem.calendar, problem.workshop, problem.first_collection, last_asked)
  var bookings = List<Booking?>.filled(problem.windows.size, none), loans = first_loans(problem)
  var queue = first_queue(problem), day = problem.next_visit(problem.first_collection)
  while loans.any(loan => loan is not none)
      or (day <= problem.last_collection and not queue.is_empty()) {
    invariant day >= problem.first_collection and loans_are_safe(problem, loans, day)
    invariant past_is_safe(problem, loans, bookings, day)

    // The loop runs until no loans are left, so this is why every window that's away comes back.
    invariant none_forgotten(problem, loans, bookings)
    invariant never_overfilled(problem, loans, bookings, day)

    next = problem.next_visit(day + 1)
    if can_skip_returns(problem, diaries, loans, day)
        and next_batch(problem, diaries, timetable, loans, queue, day).is_empty()
        and not waiting_loses_gap(problem, diaries, timetable, loans, queue, day) {
      postpone_returns(edit loans, day, next)
    } else {
      return_batch(problem, edit loans, edit bookings, day)
      batch = next_batch(problem, diaries, timetable, loans, queue, day)

      // Every finished booking has ended, so tonight's load is just the loans, batch included.
      prove never_overfilled(problem, loans, bookings, day)
      prove away_overnight(bookings, day) == 0
      collect_batch(edit loans, edit queue, batch)
      prove batch.is_empty() or load(loans, bookings, day) <= problem.workshop.capacity
    }

    day = next
  }

  bookings
}

// A panel that's in a window. The booking's `back` may still be put off.
data Loan { window: Size, booking: Booking }

// Returns a place for each panel, with the loans of the windows that are already away.
fn first_loans(problem: Problem) -> List<Loan?> {
  claim loans_are_safe(problem, result, problem.first_collection)
  claim every slot in result {
    if slot is some(loan) { problem.stages[loan.window] is :away(_, _, _) }
  }

  claim every window, stage in problem.stages {
    if stage is :away(panel, _, _) { panel < result.size and result[panel]?.window == window }
  }

  var loans = List<Loan?>.filled(problem.panels.size, none)
  for window, stage in problem.stages {
    if stage is :away(panel, left, ready) {
      if loans[panel] is not none { panic("the store keeps a panel to one window") }
      back = problem.next_visit(max(ready, problem.first_return))
      loans[panel] = Loan { window, booking: Booking { panel, out: left, ready, back } }
    }
  }

  loans
}

// Leaves out the windows that no panel fits, so that planning needn't run on to its last day.
fn first_queue(problem: Problem) -> List<Size> {
  var queue = List<Size>()
  for at, window in problem.windows {
    if problem.stages[at] is :waiting(_) and problem.panels.any(panel => panel.fits(window)) {
      queue.push(at)
    }
  }

  queue
}

// Returns the first day after this one on which a window is due back.
fn next_trip(loans: [Loan?], day: Day) -> Day? {
  loans.filter_map(loan => loan?.booking.back).filter(back => back > day).min()
}

// Returns whether all the windows that could go back today can wait to share the next one's trip.
fn can_skip_returns(problem: Problem, diaries: [Diary], loans: [Loan?], day: Day) -> Bool {
  proved require diaries_cover(problem, diaries) and loans_are_safe(problem, loans, day)
  claim every slot in loans {
    if result and slot is some(loan) and loan.booking.back <= day {
      any trip: Day {
        trip > day
          and problem.visits_on(trip)
          and is_spared(problem, problem.windows[loan.window], day, trip)
      }
    }
  }

  later = next_trip(loans, day)
  prove if later is some(trip) { trip > day and problem.visits_on(trip) }
  loans.all(slot => {
    loan = slot else return true
    if loan.booking.back > day { return true }
    shared_trip = later else return false
    shared_trip - loan.booking.ready <= problem.workshop.batch_wait_days
      and diaries[loan.window].is_clear(day, shared_trip)
  })
}

// Returns whether a window that would be collected today, if the dry ones went back, would be
// stopped by an event on the next trip.
fn waiting_loses_gap(
  problem: Problem,
  diaries: [Diary],
  timetable: Timetable,
  loans: [Loan?],
  queue: [Size],
  day: Day,
) -> Bool {
  proved require diaries_cover(problem, diaries)
    and is_timetable_of(problem, timetable)
    and loans.size == problem.panels.size
    and day >= problem.first_collection
    and problem.visits_on(day)

  if not loans.any(slot => slot is some(loan) and loan.booking.back <= day) { return false }
  shared_trip = next_trip(loans, day) else return false
  still_wet =
    loans.map(slot => if slot is some(loan) and loan.booking.back > day { slot } else { none })
  next_batch(problem, diaries, timetable, still_wet, queue, day)
    .any(loan => not has_gap(problem, diaries, timetable, loan.window, shared_trip))
}

fn postpone_returns(edit loans: List<Loan?>, day: Day, next: Day) {
  claim loans.size == (old loans).size
  claim every night: Day { lent_by(loans, night) == lent_by(old loans, night) }
  claim every panel, slot in old loans {
    loans[panel]
      == if slot is some(loan) and loan.booking.back <= day {
        some(Loan { ..loan, booking: Booking { ..loan.booking, back: next } })
      } else {
        slot
      }
  }

  for edit slot in loans {
    if edit slot is some(loan) and loan.booking.back <= day { loan.booking.back = next }
  }
}

fn return_batch(
  problem: Problem,
  edit loans: List<Loan?>,
  edit bookings: List<Booking?>,
  day: Day,
) {
  proved require loans_are_safe(problem, loans, day)
    and past_is_safe(problem, loans, bookings, day)
    and none_forgotten(problem, loans, bookings)
  claim loans_are_safe(problem, loans, day + 1) and past_is_safe(problem, loans, bookings, day)
  claim none_forgotten(problem, loans, bookings)
  claim if never_overfilled(problem, old loans, old bookings, day) {
    never_overfilled(problem, loans, bookings, day)
  }

  for panel in 0..loans.size {
    if loans[panel] is some(loan) and loan.booking.back <= day {
      bookings[loan.window] = loan.booking
      loans[panel] = none
    }
  }
}

fn collect_batch(edit loans: List<Loan?>, edit queue: List<Size>, batch: [Loan]) {
  claim loans.size == (old loans).size
  claim every panel, slot in loans {
    slot == (old loans)[panel]
      or (slot is some(loan) and batch.has(loan) and loan.booking.panel == panel)
  }

  claim every night: Day {
    lent_by(loans, night)
      <= lent_by(old loans, night) + batch.count(loan => loan.booking.out <= night)
  }

  for done, loan in batch {
    invariant every night: Day {
      lent_by(loans, night)
        <= lent_by(old loans, night) + batch[..done].count(each => each.booking.out <= night)
    }

    loans[loan.booking.panel] = loan
    queue.retain(window => window != loan.window)
  }
}

// Returns the loans that could begin today, with the panels that are free now.
fn next_batch(
  problem: Problem,
  diaries: [Diary],
  timetable: Timetable,
  loans: [Loan?],
  queue: [Size],
  day: Day,
) -> List<Loan> {
  proved require diaries_cover(problem, diaries)
    and is_timetable_of(problem, timetable)
    and loans.size == problem.panels.size
    and day >= problem.first_collection
    and problem.visits_on(day)
  claim every loan in result {
    is_safe(problem, loan.window, loan.booking)
      and loans[loan.booking.panel] is none
      and loan.booking.out == day
      and loan.booking.back > day
  }

  claim result.is_empty()
    or loans.count(slot => slot is not none) + result.size <= problem.workshop.capacity

  is_free = loans.map(loan => loan is none)
  room = problem.workshop.capacity - is_free.count(each => not each)
  if day > problem.last_collection or room <= 0 or not is_free.has(true) { return [] }

  candidates = queue.filter(window => has_gap(problem, diaries, timetable, window, day))
  var batch = List<Loan>()
  for panel, holder in matching.assign(problem.windows, candidates, problem.panels, is_free, room) {
    window = holder else continue
    (ready, back) = dates(problem, timetable, window, day)
    batch.push(Loan { window, booking: Booking { panel, out: day, ready, back } })
  }

  batch
}

// Returns whether a window that left on this day could be back before an event needs it.
fn has_gap(
  problem: Problem,
  diaries: [Diary],
  timetable: Timetable,
  window: Size,
  out: Day,
) -> Bool {
  diaries[window].is_clear(out, dates(problem, timetable, window, out).1)
}

// Returns when a window that left on this day would be ready, and when it could be back.
fn dates(problem: Problem, timetable: Timetable, window: Size, out: Day) -> (Day, Day) {
  :waiting(estimate) = problem.stages[window] else panic("the queue has only waiting windows")
  timetable.dates(estimate, out)
}
