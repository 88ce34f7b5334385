// A plain model of a small house, written from SPEC.md and NOTES.md. It uses none of the server's
// code, so that a slip there can't be in both.
import json { Json }
import time

// With so few sizes and places, windows often compete for a panel and clash with an event.
pub type Width = Int where 1 <= it <= 4
pub type Room = hall | attic | study
pub type Days = Int where 0 <= it <= 12

pub data SashEstimate { work_days: Days, drying_days: Days }
pub data Estimate is Json { upper: SashEstimate, lower: SashEstimate }
pub data Opening { width: Width, room: Room, faces_lawn: Bool }

// An event with no room needs the lawn.
pub data Event { id: Text, first: Int, last: Int, room: Room? }

pub data Sash { work_ends: Int, drying_days: Int }
pub data Away { panel: Text, left: Int, sashes: [Sash; 2] }

pub fn Away.is_dry_on(self, day: Int) -> Bool {
  day > @left and @sashes.all(sash => day - sash.work_ends >= sash.drying_days)
}

// A visit, as the plan gives it.
pub data Return { window: Text, panel: Text }
pub data Collection { window: Text, panel: Text, ready_on: time.Date, back_on: time.Date }
pub data Visit { date: time.Date, returns: List<Return>, collections: List<Collection> }

pub data Model {
  today: Int,
  capacity: Int,
  weekdays: List<Int>,  // Monday is 1.
  last_visit: Int? = none,
  windows: Map<Text, Opening> = Map(),
  panels: Map<Text, (Width, Width)> = Map(),  // the least and greatest widths that each fits
  events: List<Event> = [],
  waiting: Map<Text, Estimate> = Map(),
  away: Map<Text, Away> = Map(),
}

pub fn Model.fits(self, panel: Str, window: Str) -> Bool {
  (least, greatest) = @panels[panel]
  least <= @windows[window].width <= greatest
}

pub fn Model.needs(self, event: Event, window: Str) -> Bool {
  opening = @windows[window]
  event.last >= @today
    and if event.room is some(room) { room == opening.room } else { opening.faces_lawn }
}

fn Model.can_visit(self, day: Int) -> Bool {
  day >= @today and @last_visit != day and @weekdays.has(time.Date.from_day_number(day).weekday())
}

// Returns each event's id with each window that can't be back for it.
pub fn Model.threats(self) -> Set<(Text, Text)> {
  var found = Set<(Text, Text)>()
  for event in @events {
    for window, away in @away {
      var is_in_time = false
      for day in @today..event.first {
        if @can_visit(day) and away.is_dry_on(day) { is_in_time = true }
      }

      if @needs(event, window) and not is_in_time { found.add((event.id, window)) }
    }
  }

  found
}

// Makes a visit on its day, and fails the test if that breaks a rule.
pub fn Model.make(edit self, visit: Visit) {
  day = visit.date.day_number()
  expect @can_visit(day)
  (@today, @last_visit) = (day, some(day))

  for each in visit.returns {
    expect @away.swap_remove(each.window) is some(away)
      and away.panel == each.panel
      and away.is_dry_on(day)
  }

  // A planned visit leaves no dry window behind.
  expect @away.all((_, away) => not away.is_dry_on(day))

  for each in visit.collections { @collect(each) }
}

fn Model.collect(edit self, collection: Collection) {
  Collection { window, panel, ready_on, back_on } = collection
  expect @waiting.has(window) and @fits(panel, window)
  expect @away.size < @capacity and @away.all((_, away) => away.panel != panel)
  expect @events.all(event => not @needs(event, window) or back_on.day_number() < event.first)

  Estimate { upper, lower } = @waiting.swap_remove(window) else panic("it's waiting")
  away = Away { panel, left: @today, sashes: [@begin(upper), @begin(lower)] }
  expect away.is_dry_on(ready_on.day_number()) and not away.is_dry_on(ready_on.day_number() - 1)
  @away[window] = away
}

fn Model.begin(self, estimate: SashEstimate) -> Sash {
  Sash { work_ends: @today + estimate.work_days, drying_days: estimate.drying_days }
}
