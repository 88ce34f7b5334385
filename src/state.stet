// The stored data, and the rules that every change to it has to pass.
part queries

import server/saved_state { Tx }
import server/store
import ./access { joiner_role, manager_role }
import ./calendar { Calendar }
import ./closures { Closures }
import ./days { Day, max_days_late }
import ./history
import ./house { Event, House, Name, Panel, Window }
import ./repair { Absence, PanelChange, Progress, SashEstimate, Visit, Waiting }
import ./threats { AwayWindow }
import ./workshop { Workshop }

pub const max_panels = 50
pub const max_windows = 1_000
pub const max_coming_events = 1_000
pub const max_coming_closures = 200
pub const max_coming_extra_visits = 200

pub type State {
  pub house: House = House { rooms: Set(), views: [] },
  pub workshop: Workshop = workshop.usual,
  pub calendar: Calendar = Calendar {},
  pub windows: store.Table<Name, Window> = store.Table(),
  pub panels: store.Table<Name, Panel> = store.Table(),
  pub events: store.Table<Text, Event, store.InMemory, EventIndexes> = store.Table(),
  pub waiting: store.Table<Name, Waiting> = store.Table(),                            // by window
  pub away: store.Table<Name, Absence, store.InMemory, AwayIndexes> = store.Table(),  // by window
  pub visits: store.Table<(Day, Text), Visit, store.InMemory, VisitIndexes> = store.Table(),

  // By window and the day that it left, which together name one absence.
  pub panel_changes: store.Table<(Name, Day, Text), PanelChange> = store.Table(),
}

pub State is store.Tables

pub const database = saved_state.Database<State>.new()

pub data EventIndexes { last_day: store.Index<Day> }

EventIndexes is store.Indexes<Text, Event> {
  fn add_keys(edit self, _id: Text, event: Event) { @last_day.add(event.span.last) }
}

pub data AwayIndexes { panel: store.Index<Name> }

AwayIndexes is store.Indexes<Name, Absence> {
  fn add_keys(edit self, _window: Name, absence: Absence) { @panel.add_unique(absence.panel) }
}

pub data VisitIndexes { collected: store.Index<(Name, Day)> }  // by window

VisitIndexes is store.Indexes<(Day, Text), Visit> {
  fn add_keys(edit self, key: (Day, Text), visit: Visit) {
    for item in visit.collected { @collected.add((item.window, key.0)) }
  }
}

fn State.panel_fits(self, panel_id: Name, window_id: Name) -> Bool {
  @panels.get(panel_id) is some(panel)
    and @windows.get(window_id) is some(window)
    and panel.fits(window)
}

// Every window that's away has a panel that fits it, and that's in no other window.
pub spec fn State.is_weathertight(self) -> Bool {
  every id: Name {
    if @away.row(id) is some(absence) {
      @panels.row(absence.panel) is some(panel)
        and @windows.row(id) is some(window)
        and panel.fits(window)
    }
  }
    and every one: Name, other: Name {
      if one != other and @away.row(one) is some(first) and @away.row(other) is some(second) {
        first.panel != second.panel
      }
    }
}

pub proof fn new_state_is_weathertight() { claim State {}.is_weathertight() }

// Saying that the work ended on some earlier day would cut the drying as surely as lowering it.
fn keeps_drying(was: Progress, now: Progress, today: Day) -> Bool {
  now.drying_days >= was.drying_days and (now.work_ends == was.work_ends or now.work_ends >= today)
}

// The joiner only asks for more drying time if a sash is wet, so it can't be over already.
fn honors_more_drying(was: Progress, now: Progress, today: Day) -> Bool {
  now.drying_days <= was.drying_days or now.dry_on() > today
}

// Days of work are no substitute for days of drying, since a revision may cut those short.
fn gets_drying(estimate: SashEstimate, sash: Progress, left: Day) -> Bool {
  sash.drying_days >= estimate.drying_days and sash.work_ends >= left
}

// The sash has as many open days of work left, now that the workshop's closures have changed.
fn keeps_work(was: Progress, before: Closures, now: Progress, after: Closures, today: Day) -> Bool {
  after.count_open(today, now.work_ends) == before.count_open(today, was.work_ends)
}

// The calendars agree about each past day that a visit can be dated.
fn keeps_past_week(before: Calendar, after: Calendar, today: Day) -> Bool {
  claim result == every day in today - max_days_late..today {
    after.workshop_closures.leave_open(day) == before.workshop_closures.leave_open(day)
      and after.house_closures.leave_open(day) == before.house_closures.leave_open(day)
      and after.extra_visits.has(day) == before.extra_visits.has(day)
  }

  for day in today - max_days_late..today {
    is_same = after.workshop_closures.cover(day) == before.workshop_closures.cover(day)
      and after.house_closures.cover(day) == before.house_closures.cover(day)
      and after.extra_visits.has(day) == before.extra_visits.has(day)
    if not is_same { return false }
  }

  true
}

// Returns the absence that a change to a window's row begins, if it does. A window that has dried
// may go out again, for a new repair.
fn departure(was: Absence?, now: Absence?) -> Absence? {
  later = try now
  earlier = was else return later
  if later.left >= earlier.ready() { later } else { none }
}

// Only these can be refused for an event, a closed day or a full workshop. The rest have happened.
fn departure_today(was: Absence?, now: Absence?, today: Day) -> Absence? {
  absence = try departure(was, now)
  if absence.left == today { absence } else { none }
}

pub State is saved_state.Stored {
  fn rules(before: State, after: State, edit tx: Tx) {
    // A new table won't compile until it's listed here. Give it a rule, or write `name: _`.
    State {
      house,
      workshop: _,
      calendar,
      windows,
      panels,
      events,
      waiting,
      away,
      visits,
      panel_changes,
    } = after

    today = days.of(tx.now)

    // These two aren't proved, since a proof doesn't know that `tx.role` is the caller's.
    by_manager = tx.role == manager_role
      or (house == before.house
        and calendar.house_closures == before.calendar.house_closures
        and windows.all_changes(before.windows, (_, _, _) => false)
        and events.all_changes(before.events, (_, _, _) => false))
    tx.guard_rule("only the manager changes the house and its events", by_manager)

    // A window that the manager removes takes its estimate with it.
    by_joiner = tx.role == joiner_role
      or (after.workshop == before.workshop
        and calendar.workshop_closures == before.calendar.workshop_closures
        and calendar.extra_visits == before.calendar.extra_visits
        and panels.all_changes(before.panels, (_, _, _) => false)
        and waiting.all_changes(
          before.waiting,
          (id, _, now) => now is none and before.windows.has(id) and not windows.has(id),
        )
        and away.all_changes(before.away, (_, _, _) => false)
        and visits.all_changes(before.visits, (_, _, _) => false)
        and panel_changes.all_changes(before.panel_changes, (_, _, _) => false))
    tx.guard_rule("only the joiner changes the workshop and its repairs", by_joiner)

    // The unique index keeps one panel from being in two openings.
    all_covered = away.all().to_list().all(((id, absence)) => after.panel_fits(absence.panel, id))
    tx.guard_rule("every open window has a panel that fits", all_covered)
    if not tx.skips_proof {
      proved require if before.is_weathertight() { after.is_weathertight() }
    }

    returned_dry = away.all_changes(before.away, (_, was, now) => {
      now is not none or not (was is some(absence) and today < absence.ready())
    })

    kept_returned_dry = tx.keeps_rule("a window only comes back once it's dry", returned_dry)
    proved require kept_returned_dry

    left_lately = away.all_changes(before.away, (_, was, now) => {
      absence = departure(was, now) else return true
      today - max_days_late <= absence.left <= today
    })

    kept_dates = tx.keeps_rule("a window leaves today or in the past week", left_lately)
    proved require kept_dates

    drying_given = away.all_changes(before.away, (id, was, now) => {
      absence = departure(was, now) else return true
      before.waiting.get(id) is some(queued)
        and gets_drying(queued.estimate.upper, absence.upper, absence.left)
        and gets_drying(queued.estimate.lower, absence.lower, absence.left)
    })

    kept_drying_given = tx.keeps_rule("a sash leaves with its estimate's drying time", drying_given)
    proved require kept_drying_given

    drying_kept = away.all_changes(before.away, (_, was, now) => match (was, now) {
      _ if departure(was, now) is not none => true
      (some(earlier), some(later)) => keeps_drying(earlier.upper, later.upper, today)
        and keeps_drying(earlier.lower, later.lower, today)
      else => true
    })

    kept_drying = tx.keeps_rule("drying time is never shortened", drying_kept)
    proved require kept_drying

    still_wet = away.all_changes(before.away, (_, was, now) => match (was, now) {
      _ if departure(was, now) is not none => true
      (some(earlier), some(later)) => honors_more_drying(earlier.upper, later.upper, today)
        and honors_more_drying(earlier.lower, later.lower, today)
      else => true
    })

    kept_wet = tx.keeps_rule("a sash that's given more drying time isn't dry yet", still_wet)
    proved require kept_wet

    (was_closed, is_closed) = (before.calendar.workshop_closures, calendar.workshop_closures)
    work_kept = is_closed == was_closed or before.away.all().to_list().all(((id, was)) => {
      away.get(id) is some(now)
        and keeps_work(was.upper, was_closed, now.upper, is_closed, today)
        and keeps_work(was.lower, was_closed, now.lower, is_closed, today)
    })

    kept_work = tx.keeps_rule("a change of closures leaves each sash its work", work_kept)
    proved require kept_work

    past_kept = keeps_past_week(before.calendar, calendar, today)
    kept_past = tx.keeps_rule("the calendar's past week never changes", past_kept)
    proved require kept_past

    estimate_used_up = away.all_changes(before.away, (id, was, now) => {
      departure(was, now) is none or not waiting.has(id)
    }) and waiting.all_changes(before.waiting, (id, _, now) => now is none or not away.has(id))

    kept_estimate_used_up =
      tx.keeps_rule("a window that's away isn't waiting too", estimate_used_up)
    proved require kept_estimate_used_up

    events_spared = away.all_changes(before.away, (id, was, now) => {
      absence = departure_today(was, now, today) else return true
      back = calendar.next_visit(after.workshop, absence.ready())
      windows.get(id) is some(window) and after.first_clash(window, absence.left, back) is none
    })

    kept_events = tx.keeps_rule("no window leaves today if an event needs it", events_spared)
    proved require kept_events

    left_when_open = away.all_changes(before.away, (_, was, now) => {
      absence = departure_today(was, now, today) else return true
      not calendar.is_closed(absence.left)
    })

    kept_closed_days = tx.keeps_rule("no window leaves today if it's closed", left_when_open)
    proved require kept_closed_days

    has_room = away.size() <= after.workshop.capacity
      or away.all_changes(before.away, (_, was, now) => departure_today(was, now, today) is none)
    kept_capacity = tx.keeps_rule("no window leaves today if the workshop is full", has_room)
    proved require kept_capacity

    fits_history = away.all_changes(before.away, (id, was, now) => {
      absence = departure(was, now) else return true
      since = history.ended_after(after, absence.left, today)
      freed = history.panels_freed_after(after, since, absence.left)
      since.all(stay => stay.window != id) and freed.all(each => each.panel != absence.panel)
    })

    tx.guard_rule("a late collection fits in with the visits since", fits_history)

    // Otherwise a late collection could take the old panel for nights when it was still in use.
    panel_noted = away.all_changes(before.away, (id, was, now) => match (was, now) {
      _ if departure(was, now) is not none => true
      (some(earlier), some(later)) if earlier.panel != later.panel => history.panel_changes(
        after, id, later.left,
      ).last() == PanelChange { day: today, taken_out: earlier.panel, put_in: later.panel }
      else => true
    })

    changes_are_fixed = panel_changes.all_old_rows(before.panel_changes, _ => false)
    tx.guard_rule("each change of panel is recorded for good", panel_noted and changes_are_fixed)

    history_is_fixed = visits.all_old_rows(before.visits, _ => false)
    kept_history = tx.keeps_rule("a recorded visit is never changed", history_is_fixed)
    proved require kept_history

    tx.guard_rule("panel quota", panels.size() <= max_panels, message: "There are too many panels.")
    tx.guard_rule(
      "window quota",
      windows.size() <= max_windows,
      message: "There are too many windows.",
    )

    few_events = events.all_changes(before.events, (_, _, saved) => saved is none)
      or events.all_by(it => it.last_day).from(today).count() <= max_coming_events
    tx.guard_rule("event quota", few_events, message: "There are too many coming events.")

    few_closures = calendar.count_coming_closures(today)
      <= max(max_coming_closures, before.calendar.count_coming_closures(today))
    tx.guard_rule("closure quota", few_closures, message: "There are too many coming closures.")

    few_extra_visits = calendar.extra_visits.count(day => day >= today) <= max_coming_extra_visits
    tx.guard_rule(
      "extra visit quota",
      few_extra_visits,
      message: "There are too many coming extra visits.",
    )
  }
}
