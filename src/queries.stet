// What the routes and the rules ask of the tables.
part of state

// Returns the events that aren't over yet, with their ids, in the order that they start.
pub fn State.coming_events(self, today: Day) -> List<(Text, Event)> {
  claim every (id, event) in result {
    identical(@events.row(id), some(event)) and event.span.last >= today
  }

  claim every id: Text {
    if @events.row(id) is some(event) and event.span.last >= today {
      any (listed, same) in result { listed == id and identical(same, event) }
    }
  }

  @events
    .all_by(it => it.last_day)
    .from(today)
    .to_list()
    .sorted_by(((_, event)) => event.span.first)
}

// No stored event needs the window on any of these days.
pub spec fn State.spares(self, window: Window, first: Day, last: Day) -> Bool {
  every id: Text {
    if @events.row(id) is some(event) and event.needs(window) {
      event.span.last < first or last < event.span.first
    }
  }
}

// Returns the soonest event that needs the window on any of these days.
pub fn State.first_clash(self, window: Window, first: Day, last: Day) -> Event? {
  claim (result is none) == @spares(window, first, last)

  var soonest: Event? = none
  for row in @events.all_by(it => it.last_day).from(first) {
    invariant every id: Text {
      if soonest is none and @events.row(id) is some(seen) and not _rest.rows_left().has(id) {
        not (seen.span.overlaps(first, last) and seen.needs(window))
      }
    }

    // Only an event that clashes is copied, since one may name hundreds of rooms.
    if not row.read(event => event.span.overlaps(first, last) and event.needs(window)) { continue }
    clash = row.value()
    if not (soonest is some(found) and found.span.first <= clash.span.first) { soonest = clash }
  }

  soonest
}

// Returns the windows that are waiting to be collected, with the longest wait first.
pub fn State.queue(self) -> List<(Name, Waiting)> {
  claim every (id, waiting) in result { @waiting.row(id) == some(waiting) }
  claim every id: Name {
    @waiting.row(id) is none or any (listed, _) in result { listed == id }
  }

  @waiting.all().to_list().sorted_by(((_, waiting)) => waiting.ticket[..])
}

pub fn State.window_holding(self, panel: Name) -> Name? {
  (window, _) = try @away.find(it => it.panel, panel)
  window
}

pub data AwayWindow { id: Name, window: Window, panel: Name, left: Day, ready: Day }

// This is what's stored about a window that's away.
pub spec fn State.has_away(self, away: AwayWindow) -> Bool {
  @away.row(away.id) is some(absence)
    and @windows.row(away.id) == some(away.window)
    and away.panel == absence.panel
    and away.left == absence.left
    and absence.is_ready_on(away.ready)
    and not absence.is_ready_on(away.ready - 1)
}

pub fn State.away_windows(self) -> List<AwayWindow> {
  claim every each in result { @has_away(each) }
  claim every id: Name {
    @away.row(id) is none or any each in result { each.id == id }
  }

  @away.all().to_list().map(((id, absence)) => {
    window = @windows.get(id) else panic("a window can't be removed while it's away")
    AwayWindow { id, window, panel: absence.panel, left: absence.left, ready: absence.ready() }
  })
}

// The first day on which a window can still come back. Once a visit is recorded for today, the
// joiner isn't expected to bring anything else back today.
pub spec fn State.first_return(self, today: Day) -> Day {
  today + Int(@visits.count_in(:under(today)) > 0)
}

pub fn State.find_first_return(self, today: Day) -> Day {
  claim result == @first_return(today)

  if @visits.count_under(today) > 0 { today + 1 } else { today }
}

// The first day on which a window can still go out. A day's returns may be entered before its
// collections, so only a collection ends the day.
pub spec fn State.first_collection(self, today: Day) -> Day {
  has_collected = any id: Text {
    @visits.row((today, id)) is some(visit) and not visit.collected.is_empty()
  }

  today + Int(has_collected)
}

pub fn State.find_first_collection(self, today: Day) -> Day {
  claim result == @first_collection(today)

  for (key, visit) in @visits.all().under(today).to_list() {
    prove @visits.row((today, key.1)) == some(visit)
    if not visit.collected.is_empty() { return today + 1 }
  }

  today
}
