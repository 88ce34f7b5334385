// The days that differ from the joiner's usual week.
import ./days { Day }
import ./workshop { Workshop }

// What's over is dropped as it's changed, so it stays small, and can't be asked about the past.
pub data Calendar { extra_visits: Set<Day> = Set() }

pub fn Calendar.coming_extra_visits(self, today: Day) -> Set<Day> {
  @extra_visits.filter(day => day >= today)
}

// Returns whether this is a visiting day.
pub fn Calendar.visits_on(self, workshop: Workshop, day: Day) -> Bool {
  workshop.is_usual_day(day) or @extra_visits.has(day)
}

// Returns the first day on which the joiner can come, counting `from` itself.
pub fn Calendar.next_visit(self, workshop: Workshop, from: Day) -> Day {
  claim result >= from and @visits_on(workshop, result)
  claim every earlier in from..result { not @visits_on(workshop, earlier) }

  var day = from
  while not @visits_on(workshop, day) { day += 1 }
  day
}
