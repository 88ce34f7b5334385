// The stored data, and the rules that every change to it has to pass.
import server/saved_state { Tx }
import server/store
import ./house { House, Name, Panel, Window }

pub const max_panels = 50
pub const max_windows = 1_000

pub type State {
  pub house: House = House { rooms: [], views: [] },
  pub windows: store.Table<Name, Window> = store.Table(),
  pub panels: store.Table<Name, Panel> = store.Table(),
}

pub State is store.Tables

pub const database = saved_state.Database<State>.new()

pub State is saved_state.Stored {
  fn rules(_before: State, after: State, edit tx: Tx) {
    // A new table won't compile until it's listed here. Give it a rule, or write `name: _`.
    State { house: _, windows, panels } = after

    tx.guard_rule("panel quota", panels.size() <= max_panels, message: "There are too many panels.")
    tx.guard_rule(
      "window quota",
      windows.size() <= max_windows,
      message: "There are too many windows.",
    )
  }
}
