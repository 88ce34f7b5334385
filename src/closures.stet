// The days on which one place is closed.
import ./days { Day, Span }
import ./house { Title }

pub data Closure { id: Text, title: Title, span: Span }

// They may overlap, and are in no particular order.
pub data Closures { all: List<Closure> = [] }

// Returns those that aren't over.
pub fn Closures.coming(self, today: Day) -> List<Closure> {
  @all.filter(closure => closure.span.last >= today)
}

pub fn Closures.cover(self, day: Day) -> Bool {
  @all.any(closure => closure.span.first <= day <= closure.span.last)
}

// Returns the first day that none of them covers, counting `from` itself. That may be centuries
// away, so it passes each closure in one step.
pub fn Closures.next_open(self, from: Day) -> Day {
  claim result >= from and not @cover(result)
  claim every earlier in from..result { @cover(earlier) }

  var day = from
  while @all.first_where(each => each.span.overlaps(day, day)) is some(closure) {
    day = closure.span.last + 1
  }

  day
}
