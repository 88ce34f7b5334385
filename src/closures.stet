// The days on which one place is closed, and how work is counted around them.
part proofs/closures

import ./days { Day, max_days_late, Span }
import ./house { Title }

pub data Closure { id: Text, title: Title, span: Span }

// They may overlap, and are in no particular order.
pub data Closures { all: List<Closure> = [] }

// Returns those that aren't over.
pub fn Closures.coming(self, today: Day) -> List<Closure> {
  @all.filter(closure => closure.span.last >= today)
}

// Returns a closure for each past day that was closed, as far back as a visit can be dated. They're
// cut to one day each, so that there are only a few, and none of them reaches today.
pub fn Closures.past_week(self, today: Day) -> List<Closure> {
  claim every closure in result {
    closure.span.first == closure.span.last and @cover(closure.span.first)
  }

  claim every closure in result { closure.span.last < today }
  claim every day in today - max_days_late..today {
    @leave_open(day) or any closure in result { closure.span.first == day }
  }

  var past = List<Closure>()
  for day in today - max_days_late..today {
    closure = @all.first_where(each => each.span.overlaps(day, day)) else continue
    past.push(Closure { ..closure, span: Span { first: day, last: day } })
  }

  past
}

pub spec fn Closures.leave_open(self, day: Int) -> Bool {
  every closure in @all { day < closure.span.first or closure.span.last < day }
}

pub fn Closures.cover(self, day: Day) -> Bool {
  claim result == not @leave_open(day)

  @all.any(closure => closure.span.first <= day <= closure.span.last)
}

// Returns the first day that none of them covers, counting `from` itself. That may be centuries
// away, so it passes each closure in one step.
pub fn Closures.next_open(self, from: Day) -> Day {
  claim result >= from and not @cover(result)
  claim every earlier in from..result { @cover(earlier) }
  claim @open_days(from, result) == 0

  var day = from
  while @all.first_where(each => each.span.overlaps(day, day)) is some(closure) {
    day = closure.span.last + 1
  }

  proof none_are_open(self, from, day)
  day
}

// How many days are open, from `first` up to the day before `end`.
pub spec fn Closures.open_days(self, first: Int, end: Int) -> Int {
  claim 0 <= result <= max(end - first, 0)
  decreases max(end - first, 0)

  if end <= first { 0 } else { @open_days(first, end - 1) + Int(@leave_open(end - 1)) }
}

pub fn Closures.count_open(self, first: Day, end: Day) -> Size {
  claim result == @open_days(first, end)

  var count = 0, day = @next_open(first)
  while day < end {
    invariant day >= first and @leave_open(day) and count == @open_days(first, day)
    invariant if day > end { count == @open_days(first, end) }

    count += 1
    day = @next_open(day + 1)
  }

  count
}

// Work that began on `start` has had all its open days before `day`.
pub spec fn Closures.is_done_by(self, start: Int, work_days: Int, day: Int) -> Bool {
  day >= start and @open_days(start, day) >= work_days
}

// `end` is the day after the work's last open day, or `start` if there's no work.
pub spec fn Closures.ends_work(self, start: Int, work_days: Int, end: Int) -> Bool {
  end >= start
    and @open_days(start, end) == work_days
    and not @is_done_by(start, work_days, end - 1)
}

pub fn Closures.end_of_work(self, start: Day, work_days: Size) -> Day {
  claim @ends_work(start, work_days, result)

  var end = start
  for done in 0..work_days {
    invariant @ends_work(start, done, end)

    end = @next_open(end) + 1
  }

  end
}
