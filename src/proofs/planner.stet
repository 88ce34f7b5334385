// What the planner's steps keep true between one day and the next.
part of planner

spec fn diaries_cover(problem: Problem, diaries: [Diary]) -> Bool {
  diaries.size == problem.windows.size and every at, window in problem.windows {
    every event in problem.events {
      if event.needs(window) { diaries[at].spans.has(event.span) }
    }
  }
}

spec fn is_timetable_of(problem: Problem, timetable: Timetable) -> Bool {
  identical(timetable.calendar, problem.calendar) and timetable.workshop == problem.workshop
}

// Each loan is safe as it stands, and isn't due back before `day`.
spec fn loans_are_safe(problem: Problem, loans: [Loan?], day: Day) -> Bool {
  loans.size == problem.panels.size and every panel, slot in loans {
    if slot is some(loan) {
      loan.booking.panel == panel
        and loan.booking.back >= day
        and is_safe(problem, loan.window, loan.booking)
    }
  }
}

// The finished bookings are safe, and each had ended by `day` and before its panel's present loan.
spec fn past_is_safe(problem: Problem, loans: [Loan?], bookings: [Booking?], day: Day) -> Bool {
  bookings.size == problem.windows.size
    and panels_never_overlap(bookings)
    and every window, slot in bookings {
      if slot is some(booking) {
        is_safe(problem, window, booking)
          and booking.back <= day
          and booking.panel < loans.size
          and if loans[booking.panel] is some(loan) {
            booking.back <= loan.booking.out
          } else {
            true
          }
      }
    }
}

// Each window that began away has come back, or still has its loan.
spec fn none_forgotten(problem: Problem, loans: [Loan?], bookings: [Booking?]) -> Bool {
  bookings.size == problem.stages.size and every window, stage in problem.stages {
    if stage is :away(panel, _, _) {
      bookings[window] is not none or (panel < loans.size and loans[panel]?.window == window)
    }
  }
}

// How many of the present loans had begun by this day.
spec fn lent_by(loans: [Loan?], day: Day) -> Int {
  loans.count(slot => slot is some(loan) and loan.booking.out <= day)
}

// The most windows that can turn out to have been away on the night after this day.
spec fn load(loans: [Loan?], bookings: [Booking?], day: Day) -> Int {
  lent_by(loans, day) + away_overnight(bookings, day)
}

// Each collection so far was before `day`, and left the workshop within its capacity.
spec fn never_overfilled(problem: Problem, loans: [Loan?], bookings: [Booking?], day: Day) -> Bool {
  every slot in loans {
    if slot is some(loan) and problem.stages.get(loan.window) is some(:waiting(_)) {
      loan.booking.out < day
        and load(loans, bookings, loan.booking.out) <= problem.workshop.capacity
    }
  }
    and every window, slot in bookings {
      if slot is some(booking) and problem.stages.get(window) is some(:waiting(_)) {
        booking.out < day and load(loans, bookings, booking.out) <= problem.workshop.capacity
      }
    }
}
