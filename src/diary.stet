// The days on which one window has to be in place. The planner asks about every window on every day
// that it plans, so a question takes a binary search and not a scan of the events.
import ./days { Day, Span }
import ./house { Event, Window }

// The spans are in the order that they start, and `reach[i]` is the latest end among the first
// i + 1 of them.
pub type Diary { pub readonly spans: List<Span>, reach: List<Day> }
  claim @reach.size == @spans.size
  claim every j in 0..@spans.size {
    every i in 0..=j {
      @spans[i].first <= @spans[j].first and @spans[i].last <= @reach[j]
    }
  }

pub fn Diary.new(window: Window, events: [Event]) -> Diary {
  claim every event in events {
    if event.needs(window) { result.spans.has(event.span) }
  }

  var spans = events.filter_map(event => if event.needs(window) { some(event.span) } else { none })
  spans.sort_by(span => span.first)

  var reach = List<Day>()
  for span in spans { reach.push(max(span.last, reach.last() else span.last)) }

  Diary { spans, reach }
}

// Returns whether the window can be spared on all of these days.
pub fn Diary.is_clear(self, first: Day, last: Day) -> Bool {
  claim if result {
    every span in @spans { span.last < first or last < span.first }
  }

  started = @spans.partition_point(span => span.first <= last)
  started == 0 or @reach[started - 1] < first
}
