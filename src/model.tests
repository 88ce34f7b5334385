// A plain model of a small house, written from SPEC.md and NOTES.md. It uses none of the server's
// code, so that a slip there can't be in both.
import json { Json }
import time

// With so few sizes and places, windows often compete for a panel and clash with an event.
pub type Width = Int where 1 <= it <= 4
pub type Room = hall | attic | study
pub type Days = Int where 0 <= it <= 12

pub data SashEstimate { work_days: Days, drying_days: Days }
pub data Estimate is Json { upper: SashEstimate, lower: SashEstimate }
pub data Opening { width: Width, room: Room, faces_lawn: Bool }

// An event with no room needs the lawn.
pub data Event { id: Text, first: Int, last: Int, room: Room? }

// Removing one only cuts it short, so the model never has to move a sash's work.
pub data Closure { id: Text, is_workshop: Bool, first: Int, last: Int }

// Its work is counted from the day of its collection or its latest revision.
pub data Sash { since: Int, work_days: Int, drying_days: Int }
pub data Away { panel: Text, left: Int, sashes: [Sash; 2] }

// A night that a window spent in the workshop, before its return or a change of its panel.
pub data Night { after_day: Int, window: Text, panel: Text }

pub data LateWindow {
  window: Text,
  ready_on: time.Date,
  earliest_return: time.Date,
  extra_visit_would_help: Bool,
}

// A visit, as the plan gives it.
pub data Return { window: Text, panel: Text }
pub data Collection { window: Text, panel: Text, ready_on: time.Date, back_on: time.Date }
pub data Visit { date: time.Date, returns: List<Return>, collections: List<Collection> }

pub data Model {
  today: Int,
  capacity: Int,
  weekdays: List<Int>,  // Monday is 1.
  last_visit: Int? = none,
  last_collection: Int? = none,
  closures: List<Closure> = [],
  extra_visits: Set<Int> = Set(),
  windows: Map<Text, Opening> = Map(),
  panels: Map<Text, (Width, Width)> = Map(),  // the least and greatest widths that each fits
  events: List<Event> = [],
  waiting: Map<Text, Estimate> = Map(),
  away: Map<Text, Away> = Map(),
  nights: List<Night> = [],
}

pub fn Model.fits(self, panel: Str, window: Str) -> Bool {
  (least, greatest) = @panels[panel]
  least <= @windows[window].width <= greatest
}

fn Event.shows(self, opening: Opening) -> Bool {
  if @room is some(room) { room == opening.room } else { opening.faces_lawn }
}

pub fn Model.needs(self, event: Event, window: Str) -> Bool {
  event.last >= @today and event.shows(@windows[window])
}

pub fn Model.is_closed(self, day: Int) -> Bool {
  @closures.any(each => each.first <= day <= each.last)
}

fn Model.is_visiting_day(self, day: Int) -> Bool {
  is_offered = @weekdays.has(time.Date.from_day_number(day).weekday()) or @extra_visits.has(day)
  is_offered and not @is_closed(day)
}

fn Model.can_visit(self, day: Int) -> Bool {
  day >= @today and @last_visit != day and @is_visiting_day(day)
}

// Lives through the days before this one. Each goes to the sash's work, or else to its drying.
fn Model.is_finished(self, sash: Sash, day: Int) -> Bool {
  var worked = 0, dried = 0
  for each in sash.since..day {
    if worked == sash.work_days {
      dried += 1
    } else if not @closures.any(
      closure => closure.is_workshop and closure.first <= each <= closure.last
    ) {
      worked += 1
    }
  }

  day >= sash.since and worked == sash.work_days and dried >= sash.drying_days
}

fn Model.is_dry_on(self, away: Away, day: Int) -> Bool {
  day > away.left and away.sashes.all(sash => @is_finished(sash, day))
}

pub fn Model.ready_on(self, window: Str) -> time.Date {
  var day = @away[window].left
  while not @is_dry_on(@away[window], day) { day += 1 }
  time.Date.from_day_number(day)
}

// Returns what a threat to the event should say of this window.
pub fn Model.late_window(self, event: Event, window: Text) -> LateWindow {
  ready_on = @ready_on(window)
  var back = max(ready_on.day_number(), @today), would_help = false
  for day in back..event.first {
    if not @is_closed(day) { would_help = true }
  }

  while not @can_visit(back) { back += 1 }
  LateWindow {
    window,
    ready_on,
    earliest_return: time.Date.from_day_number(back),
    extra_visit_would_help: would_help,
  }
}

// Returns each event's id with each window that can't be back for it.
pub fn Model.threats(self) -> Set<(Text, Text)> {
  var found = Set<(Text, Text)>()
  for event in @events {
    for window, away in @away {
      var is_in_time = false
      for day in @today..event.first {
        if @can_visit(day) and @is_dry_on(away, day) { is_in_time = true }
      }

      if @needs(event, window) and not is_in_time { found.add((event.id, window)) }
    }
  }

  found
}

// Makes a visit on its day, and fails the test if that breaks a rule.
pub fn Model.make(edit self, visit: Visit) {
  day = visit.date.day_number()

  // After a day's returns, there can still be a visit that only collects.
  is_rest_of_day = @last_visit == day
  expect day >= @today and @is_visiting_day(day) and @last_collection != day
  expect not is_rest_of_day or visit.returns.is_empty()
  (@today, @last_visit) = (day, some(day))

  for each in visit.returns {
    expect @away[each.window].panel == each.panel
    expect @put_back(each.window, day) is none
  }

  // Any other planned visit leaves no dry window behind.
  expect is_rest_of_day or @away.all((_, away) => not @is_dry_on(away, day))

  for each in visit.collections { @collect(each) }
}

fn Model.collect(edit self, collection: Collection) {
  Collection { window, panel, ready_on, back_on } = collection
  expect @waiting.has(window) and @fits(panel, window)
  expect @away.size < @capacity and @away.all((_, away) => away.panel != panel)
  expect @events.all(event => not @needs(event, window) or back_on.day_number() < event.first)

  Estimate { upper, lower } = @waiting.swap_remove(window) else panic("it's waiting")
  away = Away { panel, left: @today, sashes: [upper.begun(@today), lower.begun(@today)] }
  expect @is_dry_on(away, ready_on.day_number()) and not @is_dry_on(away, ready_on.day_number() - 1)
  @away[window] = away
  @last_collection = @today
}

fn SashEstimate.begun(self, day: Int) -> Sash {
  Sash { since: day, work_days: @work_days, drying_days: @drying_days }
}

// Enters a visit that returns the window if it's away, and otherwise collects it with this panel.
// Returns the code that it's refused with, if it is.
pub fn Model.enter_visit(edit self, day: Int, window: Text, panel: Text) -> Text? {
  if day > @today { return "in_the_future" }
  if day < @today - 7 { return "too_long_ago" }
  refused = if @away.has(window) { @put_back(window, day) } else { @take_out(window, panel, day) }
  if refused is none and day == @today { @last_visit = day }
  refused
}

fn Model.put_back(edit self, window: Text, day: Int) -> Text? {
  if not @is_dry_on(@away[window], day) { return "not_dry" }
  away = @away.swap_remove(window) else panic("it's away")
  for after_day in away.left..day { @nights.push(Night { after_day, window, panel: away.panel }) }

  // Whatever was entered in the meantime, it has had no panel since it came back.
  for edit night in @nights {
    if night.window == window { night.after_day = min(night.after_day, day - 1) }
  }

  none
}

// Returns the code that the change is refused with, if it is.
pub fn Model.change_panel(edit self, window: Text, panel: Text) -> Text? {
  taken_out = @away.get(window)?.panel else return "not_away"
  if not @fits(panel, window) { return "misfit" }
  if @away.any((other, away) => other != window and away.panel == panel) { return "panel_in_use" }

  // However briefly it was in, no collection on an earlier day can have it.
  @nights.push(Night { after_day: @today - 1, window, panel: taken_out })
  @away[window].panel = panel
  none
}

// Returns who was in the workshop on each night from this day's to tonight.
fn Model.nights_from(self, day: Int) -> List<Night> {
  var nights = @nights.filter(night => night.after_day >= day)
  for window, away in @away {
    for after_day in max(away.left, day)..=@today {
      nights.push(Night { after_day, window, panel: away.panel })
    }
  }

  nights
}

fn Model.take_out(edit self, window: Text, panel: Text, day: Int) -> Text? {
  // An earlier day's collection has already happened, so it only has to agree with the records.
  (nights, can_be_stopped) = (@nights_from(day), day == @today)
  if can_be_stopped and @is_closed(day) { return "closed" }
  if nights.any(night => night.window == window) { return "window_away" }
  Estimate { upper, lower } = @waiting.get(window) else return "no_estimate"
  if not @fits(panel, window) { return "misfit" }
  if nights.any(night => night.panel == panel) { return "panel_in_use" }
  if can_be_stopped and @away.size >= @capacity { return "workshop_full" }

  away = Away { panel, left: day, sashes: [upper.begun(day), lower.begun(day)] }
  var back = day
  while not (@is_dry_on(away, back) and @is_visiting_day(back)) { back += 1 }
  if can_be_stopped and @events.any(each => @needs(each, window) and each.first <= back) {
    return "needed_for_event"
  }

  _ = @waiting.swap_remove(window)
  @away[window] = away
  if day == @today { @last_collection = day }
  none
}
