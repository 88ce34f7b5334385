import ./repair { SashEstimate }
import ./samples
import ./workshop { Weekday }

type Soon = Int where 0 <= it <= 600
type Length = Int where 0 <= it <= 365

fn spans(drawn: [(Soon, Length)]) -> List<(Day, Day)> {
  drawn.first_items(4).map(((first, more_days)) => (first, first + more_days))
}

test "its dates are those that a search of the calendar finds, inside its tables and out" (
  workshop_closures: List<(Soon, Length)>,
  house_closures: List<(Soon, Length)>,
  extra_visits: List<Soon>,
  visit_day: Weekday,
  estimate: Estimate,
) {
  calendar = Calendar {
    workshop_closures: samples.closures(spans(workshop_closures)),
    house_closures: samples.closures(spans(house_closures)),
    extra_visits: Set.of(extra_visits.map(day => Int(day))),
  }

  weekly = Workshop { ..workshop.usual, visit_days: [visit_day] }
  timetable = Timetable(calendar, weekly, 10, 40)
  longest = SashEstimate { work_days: max_work_days, drying_days: max_drying_days }
  for out in 8..=42 {
    for each in [estimate, Estimate { ..estimate, lower: longest }] {
      ready = each.ready_on(calendar.workshop_closures, out)
      expect timetable.dates(each, out) == (ready, calendar.next_visit(weekly, ready))
    }
  }
}
