// Small windows, panels and events. There are so few sizes that they often compete.
import ./closures { Closure, Closures }
import ./days { Day, Span }
import ./house { Event, Extent, Name, Panel, Window }

pub type Width = Int where 1 <= it <= 4

pub fn window(width: Width, room: Name = "hall") -> Window {
  Window { room, views: [], width_mm: width, height_mm: 1 }
}

pub fn panel(one_end: Width, other_end: Width) -> Panel {
  Panel {
    width_mm: Extent { min: min(one_end, other_end), max: max(one_end, other_end) },
    height_mm: Extent { min: 1, max: 1 },
  }
}

pub fn event(first: Day, last: Day, room: Name = "hall") -> Event {
  Event { title: "Wedding", span: Span { first, last }, rooms: Set.of([room]), views: Set() }
}

// Each has its first and last days.
pub fn closures(spans: [(Day, Day)]) -> Closures {
  Closures {
    all: spans.map(((first, last)) => Closure {
      id: "",
      title: "Holiday",
      span: Span { first, last },
    }),
  }
}

// Tries every way of giving these windows a panel each.
pub fn can_cover(windows: [Window], panels: [Panel]) -> Bool {
  first = windows.first() else return true
  for at, each in panels {
    if each.fits(first) and can_cover(windows[1..], panels[..at] + panels[at + 1..]) { return true }
  }

  false
}
