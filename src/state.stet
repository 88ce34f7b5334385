// The stored data, and the rules that every change to it has to pass.
import server/saved_state { Tx }
import server/store
import ./days { Day }
import ./house { Event, House, Name, Panel, Window }
import ./repair { Waiting }
import ./workshop { Workshop }

pub const max_panels = 50
pub const max_windows = 1_000
pub const max_coming_events = 1_000

pub type State {
  pub house: House = House { rooms: [], views: [] },
  pub workshop: Workshop = workshop.usual,
  pub windows: store.Table<Name, Window> = store.Table(),
  pub panels: store.Table<Name, Panel> = store.Table(),
  pub events: store.Table<Text, Event, store.InMemory, EventIndexes> = store.Table(),
  pub waiting: store.Table<Name, Waiting> = store.Table(),  // by window
}

pub State is store.Tables

pub const database = saved_state.Database<State>.new()

pub data EventIndexes { last_day: store.Index<Day> }

EventIndexes is store.Indexes<Text, Event> {
  fn add_keys(edit self, _id: Text, event: Event) { @last_day.add(event.span.last) }
}

// Returns the events that aren't over yet, with their ids, in the order that they start.
pub fn State.coming_events(self, today: Day) -> List<(Text, Event)> {
  @events
    .all_by(it => it.last_day)
    .from(today)
    .to_list()
    .sorted_by(((_, event)) => event.span.first)
}

// Returns the windows that are waiting to be collected, with the longest wait first.
pub fn State.queue(self) -> List<(Name, Waiting)> {
  @waiting.all().to_list().sorted_by(((_, waiting)) => waiting.ticket[..])
}

pub State is saved_state.Stored {
  fn rules(before: State, after: State, edit tx: Tx) {
    // A new table won't compile until it's listed here. Give it a rule, or write `name: _`.
    State { house: _, workshop: _, windows, panels, events, waiting: _ } = after

    tx.guard_rule("panel quota", panels.size() <= max_panels, message: "There are too many panels.")
    tx.guard_rule(
      "window quota",
      windows.size() <= max_windows,
      message: "There are too many windows.",
    )

    few_events = events.all_changes(before.events, (_, _, saved) => saved is none)
      or events.all_by(it => it.last_day).from(days.of(tx.now)).count() <= max_coming_events
    tx.guard_rule("event quota", few_events, message: "There are too many coming events.")
  }
}
