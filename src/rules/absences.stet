// The ways that the rules pick out the windows that a change takes out, or keeps away.
import /src/house { Name }
import /src/repair { Absence }
import /src/state { State }

// Returns the absence that a change to a window's row begins, if it does. A window that has dried
// may go out again, for a new repair.
fn departure(was: Absence?, now: Absence?) -> Absence? {
  later = try now
  earlier = was else return later
  if later.left >= earlier.ready() { later } else { none }
}

// Tests each window that the change takes out, with its new absence.
internal fn all_leaving(before: State, after: State, holds: fn(Name, Absence) -> Bool) -> Bool {
  after.away.all_changes(before.away, (id, was, now) => {
    absence = departure(was, now) else return true
    holds(id, absence)
  })
}

// Tests each window that was already away, and that the change edits but doesn't bring back. It's
// given the absence as it was, and as it is now.
internal fn all_staying_away(
  before: State,
  after: State,
  holds: fn(Name, Absence, Absence) -> Bool,
) -> Bool {
  after.away.all_changes(before.away, (id, was, now) => match (was, now) {
    (some(earlier), some(later)) if departure(was, now) is none => holds(id, earlier, later)
    else => true
  })
}
