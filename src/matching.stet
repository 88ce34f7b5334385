// Sharing out the free panels among the windows of one batch.
import ./house { Panel, Window }

// Returns, for each panel, the position in `windows` of the one that gets it. `candidates` are
// taken in order until `limit` have a panel. One is passed over only if no way of sharing the
// panels covers both it and those already taken. Where there's a choice, earlier panels are used
// first.
pub fn assign(
  windows: [Window],
  candidates: [Size],
  panels: [Panel],
  is_free: [Bool],
  limit: Int,
) -> List<Size?> {
  var holders = List<Size?>.filled(panels.size, none), untried = copy is_free, placed = 0
  for candidate in candidates {
    if placed >= limit { break }

    // The panels that a failed search tried can't help the next candidate either.
    if place(windows, panels, candidate, edit holders, edit untried) {
      placed += 1
      untried = copy is_free
    }
  }

  holders
}

// Finds the window a panel, by moving others to different panels if it has to. If it can't, it
// leaves `holders` as they were.
// allow(may-not-terminate): each level uses up one of the untried panels
fn place(
  windows: [Window],
  panels: [Panel],
  window: Size,
  edit holders: List<Size?>,
  edit untried: List<Bool>,
) -> Bool {
  for at, panel in panels {
    if untried[at] and holders[at] is none and panel.fits(windows[window]) {
      holders[at] = window
      return true
    }
  }

  for at, panel in panels {
    if untried[at] and holders[at] is some(holder) and panel.fits(windows[window]) {
      untried[at] = false
      if place(windows, panels, holder, edit holders, edit untried) {
        holders[at] = window
        return true
      }
    }
  }

  false
}
