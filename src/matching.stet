// Sharing out the free panels among the windows of one batch.
import ./house { Panel, Window }

// Returns, for each panel, the position in `windows` of the one that gets it. `candidates` are
// taken in order until `limit` have a panel. One is passed over only if no way of sharing the
// panels covers both it and those already taken. Where there's a choice, earlier panels are used
// first.
pub fn assign(
  windows: [Window],
  candidates: [Size],
  panels: [Panel],
  is_free: [Bool],
  limit: Int,
) -> List<Size?> {
  claim is_sound(windows, candidates, panels, is_free, result)
  claim result.count(holder => holder is not none) <= max(limit, 0)

  var holders = List<Size?>.filled(panels.size, none), untried = copy is_free, placed = 0
  for candidate in candidates {
    invariant untried.size == is_free.size and every at, is_untried in untried {
      if is_untried { is_free[at] }
    }

    if placed >= limit { break }

    // The panels that a failed search tried can't help the next candidate either.
    if place(windows, panels, candidate, edit holders, edit untried) {
      placed += 1
      untried = copy is_free
    }
  }

  holders
}

// Only free panels are given out, and each goes to a candidate that it fits.
pub spec fn is_sound(
  windows: [Window],
  candidates: [Size],
  panels: [Panel],
  is_free: [Bool],
  holders: [Size?],
) -> Bool {
  holders.size == panels.size and every at, holder in holders {
    if holder is some(window) {
      is_free.get(at) == true
        and candidates.has(window)
        and window < windows.size
        and panels[at].fits(windows[window])
    }
  }
}

// Finds the window a panel, by moving others to different panels if it has to. If it can't, it
// leaves `holders` as they were.
// allow(may-not-terminate): each level uses up one of the untried panels
fn place(
  windows: [Window],
  panels: [Panel],
  window: Size,
  edit holders: List<Size?>,
  edit untried: List<Bool>,
) -> Bool {
  claim holders.size == (old holders).size and untried.size == (old untried).size
  claim holders.count(holder => holder is not none)
    == (old holders).count(holder => holder is not none) + Int(result)
  claim every at, is_untried in untried {
    if is_untried { (old untried)[at] }
  }

  claim every at, holder in holders {
    holder == (old holders)[at]
      or (holder is some(placed)
        and (old untried).get(at) == true
        and (placed == window or (old holders).has(holder))
        and placed < windows.size
        and at < panels.size
        and panels[at].fits(windows[placed]))
  }

  for at, panel in panels {
    if untried[at] and holders[at] is none and panel.fits(windows[window]) {
      holders[at] = window
      return true
    }
  }

  for at, panel in panels {
    if untried[at] and holders[at] is some(holder) and panel.fits(windows[window]) {
      untried[at] = false
      if place(windows, panels, holder, edit holders, edit untried) {
        holders[at] = window
        return true
      }
    }
  }

  false
}
