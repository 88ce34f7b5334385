import ./repair { Collection, Visit }

fn visit(returned: List<Name>, collected: [(Name, Name)]) -> Visit {
  Visit { returned, collected: collected.map(((window, panel)) => Collection { window, panel }) }
}

// "a" has been out twice, and "ab" once. "c" is still away. The ids aren't in the order of the
// days.
fn with_visits() -> State {
  var state = State {}
  state.visits.put((1, "4"), visit([], [("ab", "q"), ("a", "p")]))
  state.visits.put((4, "2"), visit(["a"], []))
  state.visits.put((4, "3"), visit([], [("a", "r")]))
  state.visits.put((5, "1"), visit([], [("c", "p")]))
  state.visits.put((7, "5"), visit(["a", "ab"], []))
  state
}

test "each return is matched with the collection before it" {
  first = Stay { window: "a", panel: "p", left: 1, back: 4 }
  second = Stay { window: "a", panel: "r", left: 4, back: 7 }
  other = Stay { window: "ab", panel: "q", left: 1, back: 7 }
  expect ended_after(with_visits(), 3, 8) == [second, other, first]
  expect ended_after(with_visits(), each(4, 6), each(7, 8)) == [second, other]
  expect ended_after(with_visits(), 7, 8).is_empty()
}
