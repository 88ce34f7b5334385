import ./repair { Collection, Visit }

fn visit(returned: List<Name>, collected: [(Name, Name)]) -> Visit {
  Visit { returned, collected: collected.map(((window, panel)) => Collection { window, panel }) }
}

// "a" has been out twice, and "ab" once. "c" is still away. The ids aren't in the order of the
// days.
fn with_visits() -> State {
  var state = State {}
  state.visits.put((1, "4"), visit([], [("ab", "q"), ("a", "p")]))
  state.visits.put((4, "2"), visit(["a"], []))
  state.visits.put((4, "3"), visit([], [("a", "r")]))
  state.visits.put((5, "1"), visit([], [("c", "p")]))
  state.visits.put((7, "5"), visit(["a", "ab"], []))
  state
}

fn returned(window: Name, panel: Name, day: Day) -> FreedPanel {
  FreedPanel { panel, window, day, by_return: true }
}

fn changed(window: Name, panel: Name, day: Day) -> FreedPanel {
  FreedPanel { panel, window, day, by_return: false }
}

test "each return is matched with the collection before it" {
  (first, second, other) = (returned("a", "p", 4), returned("a", "r", 7), returned("ab", "q", 7))
  expect panels_freed_after(with_visits(), 3, 8) == [second, other, first]
  expect panels_freed_after(with_visits(), each(4, 6), each(7, 8)) == [second, other]
  expect panels_freed_after(with_visits(), 7, 8).is_empty()
}

test "each return is matched with the changes of panel since the day that its window left" {
  var state = with_visits()
  state.panel_changes.put(("a", 1, "6"), PanelChange { day: 2, taken_out: "p", put_in: "s" })
  state.panel_changes.put(("a", 4, "7"), PanelChange { day: 5, taken_out: "r", put_in: "t" })
  state.panel_changes.put(("ab", 1, "8"), PanelChange { day: 8, taken_out: "q", put_in: "u" })
  expect panels_freed_after(state, 2, 8) == [
    changed("a", "r", 5),
    returned("a", "t", 7),
    changed("ab", "q", 7),
    returned("ab", "u", 7),
    returned("a", "s", 4),
  ]
}
