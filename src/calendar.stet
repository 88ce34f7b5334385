// The days that differ from the joiner's usual week.
import ./closures { Closures }
import ./days { Day, max_days_late }
import ./workshop { Workshop }

// What's over is dropped as it's changed, so it stays small. It can only be asked about the past as
// far back as a visit can be dated.
//
// A late collection needs that week's workshop closures, to count its work. No answer depends on
// the week's house closures or extra visits. They're only kept because a rule of the store says
// that the past week never changes.
pub data Calendar {
  workshop_closures: Closures = Closures {},  // Only these stop the work.
  house_closures: Closures = Closures {},
  extra_visits: Set<Day> = Set(),
}

pub fn Calendar.coming_extra_visits(self, today: Day) -> Set<Day> {
  @extra_visits.filter(day => day >= today)
}

pub fn Calendar.forget_old_extra_visits(edit self, today: Day) {
  @extra_visits.retain(day => day >= today - max_days_late)
}

pub fn Calendar.count_coming_closures(self, today: Day) -> Int {
  @workshop_closures.all.count(each => each.span.last >= today)
    + @house_closures.all.count(each => each.span.last >= today)
}

pub fn Calendar.is_closed(self, day: Day) -> Bool {
  @workshop_closures.cover(day) or @house_closures.cover(day)
}

// Returns the first day that isn't closed, counting `from` itself.
pub fn Calendar.next_open(self, from: Day) -> Day {
  claim result >= from and not @is_closed(result)
  claim every earlier in from..result { @is_closed(earlier) }

  var day = from
  while @is_closed(day) {
    day = @house_closures.next_open(@workshop_closures.next_open(day))
  }

  day
}

// Returns whether this is a visiting day.
pub fn Calendar.visits_on(self, workshop: Workshop, day: Day) -> Bool {
  (workshop.is_usual_day(day) or @extra_visits.has(day)) and not @is_closed(day)
}

// Returns the first day on which the joiner can come, counting `from` itself.
pub fn Calendar.next_visit(self, workshop: Workshop, from: Day) -> Day {
  claim result >= from and @visits_on(workshop, result)
  claim every earlier in from..result { not @visits_on(workshop, earlier) }

  var day = from
  while not @visits_on(workshop, day) { day = @next_open(day + 1) }
  day
}
