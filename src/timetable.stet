// When a window that left on some day would be ready and back. The planner asks that of every
// window on every day that it plans, so the answers come from tables and not from a search of the
// calendar.
import ./calendar { Calendar }
import ./days { Day }
import ./repair { Estimate, max_drying_days, max_work_days, WorkDays }
import ./workshop { Workshop }

pub type Timetable {
  pub readonly calendar: Calendar,
  pub readonly workshop: Workshop,
  first: Day,
  open_before: List<Size>,  // for each day from `first`, how many the workshop has been open
  work_ends: List<Day>,  // for each number of days of work, when it would end if begun on `first`
  visits: List<Day>,  // for each day from `first`, the next visiting day
}
  claim every at, count in @open_before {
    count == @calendar.workshop_closures.open_days(@first, @first + at)
  }
  claim every count, end in @work_ends { @calendar.workshop_closures.ends_work(@first, count, end) }
  claim every at, visit in @visits {
    visit >= @first + at and @calendar.visits_on(@workshop, visit)
  }

// The tables are for windows that leave from `first` to `last`. Other days are only slower.
pub fn Timetable.new(calendar: Calendar, workshop: Workshop, first: Day, last: Day) -> Timetable {
  claim identical(result.calendar, calendar) and result.workshop == workshop

  closed = calendar.workshop_closures
  var open_before = List<Size>(), open = 0
  for day in first..last + 1 {
    open_before.push(open)
    if not closed.cover(day) { open += 1 }
  }

  var work_ends = List<Day>(), end = first
  for _ in 0..open + max_work_days + 1 {
    work_ends.push(end)
    end = closed.next_open(end) + 1
  }

  var visits = List<Day>(), visit = calendar.next_visit(workshop, first)
  for day in first..end + max_drying_days {
    if visit < day { visit = calendar.next_visit(workshop, day) }
    visits.push(visit)
  }

  Timetable { calendar, workshop, first, open_before, work_ends, visits }
}

// Returns when a window that left on `out` would be ready, and when it could be back.
pub fn Timetable.dates(self, estimate: Estimate, out: Day) -> (Day, Day) {
  claim estimate.is_first_met_on(@calendar.workshop_closures, out, result.0)
  claim result.1 >= result.0 and @calendar.visits_on(@workshop, result.1)

  if not (0 <= out - @first < @open_before.size) {
    ready = estimate.ready_on(@calendar.workshop_closures, out)
    return (ready, @calendar.next_visit(@workshop, ready))
  }

  upper = @end_of_work(out, estimate.upper.work_days) + estimate.upper.drying_days
  lower = @end_of_work(out, estimate.lower.work_days) + estimate.lower.drying_days
  ready = max(out + 1, max(upper, lower))
  (ready, @visits[ready - @first])
}

fn Timetable.end_of_work(self, start: Day, work_days: WorkDays) -> Day {
  claim @calendar.workshop_closures.ends_work(start, work_days, result)

  if work_days == 0 { start } else { @work_ends[@open_before[start - @first] + work_days] }
}
