// The stored data, and the rules that every change to it has to pass.
part queries

import server/saved_state { Tx }
import server/store
import ./calendar { Calendar }
import ./days { Day }
import ./house { Event, House, Name, Panel, Window }
import ./repair { Absence, PanelChange, Visit, Waiting }
import ./rules/departures
import ./rules/drying
import ./rules/panels
import ./rules/quotas
import ./rules/records
import ./rules/roles
import ./workshop { Workshop }

pub type State {
  pub house: House = House { rooms: Set(), views: [] },
  pub workshop: Workshop = workshop.usual,
  pub calendar: Calendar = Calendar {},
  pub windows: store.Table<Name, Window> = store.Table(),
  pub panels: store.Table<Name, Panel> = store.Table(),
  pub events: store.Table<Text, Event, store.InMemory, EventIndexes> = store.Table(),
  pub waiting: store.Table<Name, Waiting> = store.Table(),                            // by window
  pub away: store.Table<Name, Absence, store.InMemory, AwayIndexes> = store.Table(),  // by window
  pub visits: store.Table<(Day, Text), Visit, store.InMemory, VisitIndexes> = store.Table(),

  // By window and the day that it left, which together name one absence.
  pub panel_changes: store.Table<(Name, Day, Text), PanelChange> = store.Table(),
}

pub State is store.Tables

pub const database = saved_state.Database<State>.new()

pub data EventIndexes { last_day: store.Index<Day> }

EventIndexes is store.Indexes<Text, Event> {
  fn add_keys(edit self, _id: Text, event: Event) { @last_day.add(event.span.last) }
}

pub data AwayIndexes { panel: store.Index<Name> }

AwayIndexes is store.Indexes<Name, Absence> {
  fn add_keys(edit self, _window: Name, absence: Absence) { @panel.add_unique(absence.panel) }
}

pub data VisitIndexes { collected: store.Index<(Name, Day)> }  // by window

VisitIndexes is store.Indexes<(Day, Text), Visit> {
  fn add_keys(edit self, key: (Day, Text), visit: Visit) {
    for item in visit.collected { @collected.add((item.window, key.0)) }
  }
}

// Every window that's away has a panel that fits it, and that's in no other window.
pub spec fn State.is_weathertight(self) -> Bool {
  every id: Name {
    if @away.row(id) is some(absence) {
      @panels.row(absence.panel) is some(panel)
        and @windows.row(id) is some(window)
        and panel.fits(window)
    }
  }
    and every one: Name, other: Name {
      if one != other and @away.row(one) is some(first) and @away.row(other) is some(second) {
        first.panel != second.panel
      }
    }
}

pub proof fn new_state_is_weathertight() { claim State {}.is_weathertight() }

// Each rule is a function in rules/. All are checked at each save, and those that end in
// `proved require` are proved of every route too.
pub State is saved_state.Stored {
  fn rules(before: State, after: State, edit tx: Tx) {
    // A new table won't compile until it's listed here. Decide which rules it needs.
    State {
      house: _,
      workshop: _,
      calendar: _,
      windows: _,
      panels: _,
      events: _,
      waiting: _,
      away: _,
      visits: _,
      panel_changes: _,
    } = after

    today = days.of(tx.now)

    roles.only_manager_changes_house(before, after, edit tx)
    roles.only_joiner_changes_workshop(before, after, edit tx)

    panels.every_opening_is_covered(after, edit tx)

    // This proves the rule above. It has to be here, since a function only passes on its helpers'
    // `proved require` lines to the routes if it has one of its own.
    if not tx.skips_proof {
      proved require if before.is_weathertight() { after.is_weathertight() }
    }

    drying.ends_before_return(before, after, today, edit tx)
    drying.is_as_estimated(before, after, edit tx)
    drying.is_never_shortened(before, after, today, edit tx)
    drying.is_not_over_once_raised(before, after, today, edit tx)
    drying.waits_for_work_that_closures_move(before, after, today, edit tx)

    departures.are_recent(before, after, today, edit tx)
    departures.use_up_estimates(before, after, edit tx)
    departures.spare_events(before, after, today, edit tx)
    departures.avoid_closed_days(before, after, today, edit tx)
    departures.fit_in_workshop(before, after, today, edit tx)

    records.keep_calendar(before, after, today, edit tx)
    records.agree_with_late_collections(before, after, today, edit tx)
    records.keep_every_panel_change(before, after, today, edit tx)
    records.keep_every_visit(before, after, edit tx)

    // Only the first broken rule is reported, so these come last, or a 409 could hide a bug.
    quotas.limit_panels(after, edit tx)
    quotas.limit_windows(after, edit tx)
    quotas.limit_events(before, after, today, edit tx)
    quotas.limit_closures(before, after, today, edit tx)
    quotas.limit_extra_visits(after, today, edit tx)
  }
}
