// Books windows out and back. It walks through the days on which the joiner can come, and at each
// visit returns the windows that are dry and collects as many as there are panels and room for.
//
// It looks only at how things stand, so while the joiner follows the plan, the rest stays the same.
import ./days { Day }
import ./diary { Diary }
import ./house { Event, Panel, Window }
import ./matching
import ./workshop { Workshop }

pub type Stage = waiting(days_needed: Int) | away(panel: Size, left: Day, ready: Day)

// The windows are in the order of the queue, and each has its stage at the same position.
pub data Problem {
  windows: List<Window>,
  stages: List<Stage>,
  panels: List<Panel>,
  events: List<Event>,
  workshop: Workshop,
  start: Day,  // the first day on which there can be a visit
  last_collection: Day,
} where windows.size == stages.size

// `panel` is a position in the problem's panels, which can go to another window on the day `back`.
pub data Booking { panel: Size, out: Day, ready: Day, back: Day }

// Returns each window's booking, or none for one that can't be collected by `last_collection`.
pub fn schedule(problem: Problem) -> List<Booking?> {
  diaries = problem.windows.map(window => Diary(window, problem.events))
  var bookings = List<Booking?>.filled(problem.windows.size, none), loans = first_loans(problem)
  var queue = first_queue(problem), day = problem.workshop.next_visit(problem.start)
  while loans.any(loan => loan is not none)
      or (day <= problem.last_collection and not queue.is_empty()) {
    next = problem.workshop.next_visit(day + 1)
    if can_skip_returns(problem, diaries, loans, day)
        and next_batch(problem, diaries, loans, queue, day).is_empty() {
      postpone_returns(edit loans, day, next)
    } else {
      return_batch(edit loans, edit bookings, day)
      for loan in next_batch(problem, diaries, loans, queue, day) {
        loans[loan.booking.panel] = loan
        queue.retain(window => window != loan.window)
      }
    }

    day = next
  }

  bookings
}

// A panel that's in a window. The booking's `back` may still be put off.
data Loan { window: Size, booking: Booking }

// Returns a place for each panel, with the loans of the windows that are already away.
fn first_loans(problem: Problem) -> List<Loan?> {
  var loans = List<Loan?>.filled(problem.panels.size, none)
  for window, stage in problem.stages {
    if stage is :away(panel, left, ready) {
      if loans[panel] is not none { panic("the store keeps a panel to one window") }
      back = problem.workshop.next_visit(max(ready, problem.start))
      loans[panel] = Loan { window, booking: Booking { panel, out: left, ready, back } }
    }
  }

  loans
}

// Leaves out the windows that no panel fits, so that planning needn't run on to its last day.
fn first_queue(problem: Problem) -> List<Size> {
  var queue = List<Size>()
  for at, window in problem.windows {
    if problem.stages[at] is :waiting(_) and problem.panels.any(panel => panel.fits(window)) {
      queue.push(at)
    }
  }

  queue
}

// Returns whether all the windows that could go back today can wait to share the next one's trip.
fn can_skip_returns(problem: Problem, diaries: [Diary], loans: [Loan?], day: Day) -> Bool {
  later = loans.filter_map(loan => loan?.booking.back).filter(back => back > day).min()
  loans.all(slot => {
    loan = slot else return true
    if loan.booking.back > day { return true }
    shared_trip = later else return false
    shared_trip - loan.booking.ready <= problem.workshop.batch_wait_days
      and diaries[loan.window].is_clear(day, shared_trip)
  })
}

fn postpone_returns(edit loans: List<Loan?>, day: Day, next: Day) {
  for edit slot in loans {
    if edit slot is some(loan) and loan.booking.back <= day { loan.booking.back = next }
  }
}

fn return_batch(edit loans: List<Loan?>, edit bookings: List<Booking?>, day: Day) {
  for panel in 0..loans.size {
    if loans[panel] is some(loan) and loan.booking.back <= day {
      bookings[loan.window] = loan.booking
      loans[panel] = none
    }
  }
}

// Returns the loans that could begin today, with the panels that are free now.
fn next_batch(
  problem: Problem,
  diaries: [Diary],
  loans: [Loan?],
  queue: [Size],
  day: Day,
) -> List<Loan> {
  is_free = loans.map(loan => loan is none)
  room = problem.workshop.capacity - is_free.count(each => not each)
  if day > problem.last_collection or room <= 0 or not is_free.has(true) { return [] }

  candidates = queue.filter(window => diaries[window].is_clear(day, dates(problem, window, day).1))
  var batch = List<Loan>()
  for panel, holder in matching.assign(problem.windows, candidates, problem.panels, is_free, room) {
    window = holder else continue
    (ready, back) = dates(problem, window, day)
    batch.push(Loan { window, booking: Booking { panel, out: day, ready, back } })
  }

  batch
}

// Returns when a window that left on this day would be ready, and when it could be back.
fn dates(problem: Problem, window: Size, out: Day) -> (Day, Day) {
  :waiting(days_needed) = problem.stages[window] else panic("the queue has only waiting windows")
  (out + days_needed, problem.workshop.next_visit(out + days_needed))
}
