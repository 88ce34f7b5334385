// A window's repair. It has one record for both sashes, so they can't be in different places.
part proofs/repair

import json { Json }
import ./closures { Closures }
import ./days { Day }
import ./house { Name, Title }

pub const max_work_days = 365
pub const max_drying_days = 120

// Work only counts the days when the workshop is open, and drying counts every date. In this
// module, `closed` is the workshop's closures.
pub type WorkDays = Int where 0 <= it <= max_work_days
pub type DryingDays = Int where 0 <= it <= max_drying_days

pub data SashEstimate { work_days: WorkDays, drying_days: DryingDays }

// A sash that needs nothing has zeros, and still travels with the other.
pub data Estimate is Json { upper: SashEstimate, lower: SashEstimate }

// Returns how long the window has to be away, which is until its slower sash is dry, and at least
// overnight. That's if the workshop doesn't close.
pub fn Estimate.days_needed(self) -> Int {
  claim result >= 1
  claim result >= @upper.work_days + @upper.drying_days
  claim result >= @lower.work_days + @lower.drying_days

  max(1, max(@upper.work_days + @upper.drying_days, @lower.work_days + @lower.drying_days))
}

// If the window left on `out`, each sash has had its work and then its drying by `day`.
pub spec fn Estimate.is_met_by(self, closed: Closures, out: Int, day: Int) -> Bool {
  day > out
    and closed.is_done_by(out, @upper.work_days, day - @upper.drying_days)
    and closed.is_done_by(out, @lower.work_days, day - @lower.drying_days)
}

pub spec fn Estimate.is_first_met_on(self, closed: Closures, out: Int, day: Int) -> Bool {
  opaque
  @is_met_by(closed, out, day) and not @is_met_by(closed, out, day - 1)
}

// Returns the first day on which a window that left on `out` could go back.
pub fn Estimate.ready_on(self, closed: Closures, out: Day) -> Day {
  claim @is_first_met_on(closed, out, result)

  upper = closed.end_of_work(out, @upper.work_days) + @upper.drying_days
  lower = closed.end_of_work(out, @lower.work_days) + @lower.drying_days
  max(out + 1, max(upper, lower))
}

// A window that's waiting to be collected. The queue is in the order of `ticket`.
pub data Waiting { ticket: Text, estimate: Estimate }

// A sash in the workshop. Its drying is counted from the day that the work on it ends.
pub data Progress { work_ends: Day, drying_days: DryingDays }

pub fn Progress.dry_on(self) -> Day { @work_ends + @drying_days }

// Returns the sash as it stands once the workshop's closures have changed from `before` to `after`.
fn Progress.moved(self, before: Closures, after: Closures, today: Day) -> Progress {
  claim result.is_moved_from(self, before, after, today)

  if @work_ends <= today { return self }
  Progress { ..self, work_ends: after.end_of_work(today, before.count_open(today, @work_ends)) }
}

// It has all the drying that it had, and as many open days of work, counting today.
pub spec fn Progress.is_moved_from(
  self,
  was: Progress,
  before: Closures,
  after: Closures,
  today: Day,
) -> Bool {
  @drying_days == was.drying_days
    and if was.work_ends <= today {
      @work_ends == was.work_ends
    } else {
      after.ends_work(today, before.open_days(today, was.work_ends), @work_ends)
    }
}

// What the joiner has learned about a sash since it was collected. What's left out stays as it was.
pub data Revision { work_days_left: WorkDays? = none, drying_days: DryingDays? = none }

pub type DryingError = shortened | needed | already_dry

// More work is counted from today, and the drying starts again after it, so days that the sash has
// already spent drying don't count.
pub fn Progress.revised(self, revision: Revision, closed: Closures, today: Day) -> Progress {
  claim match revision.drying_days {
    some(asked) => if asked < @drying_days {
      fails DryingError.shortened
    } else if asked > @drying_days
        and revision.work_days_left is none
        and @work_ends + asked <= today {
      fails DryingError.already_dry
    } else {
      succeeds
    }
    none => if @drying_days == 0 and revision.work_days_left is some(left) and left > 0 {
      fails DryingError.needed
    } else {
      succeeds
    }
  }

  // After any more work, the sash gets at least all the drying that it was ever given.
  claim if succeeds {
    result.work_ends + result.drying_days
      >= @drying_days + match revision.work_days_left {
        some(left) => today + left
        none => @work_ends
      }
  }

  drying_days = revision.drying_days else @drying_days
  if drying_days < @drying_days { fail DryingError.shortened }

  // A sash that looked sound has no drying time, which says nothing of what a repair will need.
  has_work_left = revision.work_days_left is some(days) and days > 0
  if has_work_left and @drying_days == 0 and revision.drying_days is none {
    fail DryingError.needed
  }

  work_ends = if revision.work_days_left is some(left) {
    closed.end_of_work(today, left)
  } else {
    @work_ends
  }

  // Drying that would be over already is probably meant for a new coat, which would go back wet.
  sash = Progress { work_ends, drying_days }
  if drying_days > @drying_days and sash.dry_on() <= today { fail DryingError.already_dry }
  sash
}

// A window whose sashes are in the workshop. It has a panel until they're back, however long
// that takes.
pub data Absence {
  panel: Name,
  left: Day,
  upper: Progress,
  lower: Progress,
  reason: Title? = none,  // for the latest revision
}

// The sashes left on this day, each with its own work and drying. Those are kept apart, since a
// revision may cut the work short.
pub spec fn Absence.begins_with(self, estimate: Estimate, closed: Closures, day: Day) -> Bool {
  @left == day
    and closed.ends_work(day, estimate.upper.work_days, @upper.work_ends)
    and @upper.drying_days == estimate.upper.drying_days
    and closed.ends_work(day, estimate.lower.work_days, @lower.work_ends)
    and @lower.drying_days == estimate.lower.drying_days
}

pub fn Absence.begin(estimate: Estimate, panel: Name, closed: Closures, day: Day) -> Absence {
  claim result.panel == panel and result.begins_with(estimate, closed, day)

  // The planner counts on this.
  claim result.is_ready_on(estimate.ready_on(closed, day))
    and not result.is_ready_on(estimate.ready_on(closed, day) - 1)

  Estimate { upper, lower } = estimate
  Absence {
    panel,
    left: day,
    upper: Progress {
      work_ends: closed.end_of_work(day, upper.work_days),
      drying_days: upper.drying_days,
    },
    lower: Progress {
      work_ends: closed.end_of_work(day, lower.work_days),
      drying_days: lower.drying_days,
    },
  }
}

// Both sashes have had all their work and drying, and have been away overnight.
pub spec fn Absence.is_ready_on(self, day: Day) -> Bool {
  day > @left
    and day >= @upper.work_ends + @upper.drying_days
    and day >= @lower.work_ends + @lower.drying_days
}

// Returns the first day on which the window may go back.
pub fn Absence.ready(self) -> Day {
  claim @is_ready_on(result) and not @is_ready_on(result - 1)

  max(@left + 1, max(@upper.dry_on(), @lower.dry_on()))
}

pub spec fn Absence.is_moved_from(
  self,
  was: Absence,
  before: Closures,
  after: Closures,
  today: Day,
) -> Bool {
  @panel == was.panel
    and @left == was.left
    and @upper.is_moved_from(was.upper, before, after, today)
    and @lower.is_moved_from(was.lower, before, after, today)
}

pub fn Absence.moved(self, before: Closures, after: Closures, today: Day) -> Absence {
  claim result.is_moved_from(self, before, after, today)

  Absence {
    ..self,
    upper: @upper.moved(before, after, today),
    lower: @lower.moved(before, after, today),
  }
}

pub data Collection { window: Name, panel: Name }

// A visit that has taken place.
pub data Visit { returned: List<Name>, collected: List<Collection> }

// A window that was away got another panel. The one that came out was free again on that day.
pub data PanelChange { day: Day, taken_out: Name, put_in: Name }
