// A window's repair. It has one record for both sashes, so they can't be in different places.
import json { Json }
import ./days { Day }
import ./house { Name, Title }

// These are calendar days.
pub type WorkDays = Int where 0 <= it <= 365
pub type DryingDays = Int where 0 <= it <= 120

pub data SashEstimate { work_days: WorkDays, drying_days: DryingDays }

// A sash that needs nothing has zeros, and still travels with the other.
pub data Estimate is Json { upper: SashEstimate, lower: SashEstimate }

// Returns how long the window has to be away, which is until its slower sash is dry, and at least
// overnight.
pub fn Estimate.days_needed(self) -> Int {
  claim result >= 1
  claim result >= @upper.work_days + @upper.drying_days
  claim result >= @lower.work_days + @lower.drying_days

  max(1, max(@upper.work_days + @upper.drying_days, @lower.work_days + @lower.drying_days))
}

// A window that's waiting to be collected. The queue is in the order of `ticket`.
pub data Waiting { ticket: Text, estimate: Estimate }

// A sash in the workshop. Its drying is counted from the day that the work on it ends.
pub data Progress { work_ends: Day, drying_days: DryingDays }

pub fn Progress.dry_on(self) -> Day { @work_ends + @drying_days }

// What the joiner has learned about a sash since it was collected. What's left out stays as it was.
pub data Revision { work_days_left: WorkDays? = none, drying_days: DryingDays? = none }

pub type DryingError = shortened | needed

// More work is counted from today, and the drying starts again after it, so days that the sash has
// already spent drying don't count.
pub fn Progress.revised(self, revision: Revision, today: Day) -> Progress {
  claim match revision.drying_days {
    some(asked) => if asked < @drying_days { fails DryingError.shortened } else { succeeds }
    none => if @drying_days == 0 and revision.work_days_left is some(left) and left > 0 {
      fails DryingError.needed
    } else {
      succeeds
    }
  }

  // After any more work, the sash gets at least all the drying that it was ever given.
  claim if succeeds {
    result.work_ends + result.drying_days
      >= @drying_days + match revision.work_days_left {
        some(left) => today + left
        none => @work_ends
      }
  }

  drying_days = revision.drying_days else @drying_days
  if drying_days < @drying_days { fail DryingError.shortened }

  // A sash that looked sound has no drying time, which says nothing of what a repair will need.
  has_work_left = revision.work_days_left is some(days) and days > 0
  if has_work_left and @drying_days == 0 and revision.drying_days is none {
    fail DryingError.needed
  }

  work_ends = if revision.work_days_left is some(left) { today + left } else { @work_ends }
  Progress { work_ends, drying_days }
}

// A window whose sashes are in the workshop. It keeps its panel until they're back, however long
// that takes.
pub data Absence {
  panel: Name,
  left: Day,
  upper: Progress,
  lower: Progress,
  reason: Title? = none,  // for the latest revision
}

// The sashes left today, each with its own work and drying. Those are kept apart, since a revision
// may cut the work short.
pub spec fn Absence.begins_with(self, estimate: Estimate, today: Day) -> Bool {
  @left == today
    and @upper.work_ends == today + estimate.upper.work_days
    and @upper.drying_days == estimate.upper.drying_days
    and @lower.work_ends == today + estimate.lower.work_days
    and @lower.drying_days == estimate.lower.drying_days
}

pub fn Absence.begin(estimate: Estimate, panel: Name, today: Day) -> Absence {
  claim result.panel == panel and result.begins_with(estimate, today)

  // The planner counts on this.
  claim result.is_ready_on(today + estimate.days_needed())
    and not result.is_ready_on(today + estimate.days_needed() - 1)

  Estimate { upper, lower } = estimate
  Absence {
    panel,
    left: today,
    upper: Progress { work_ends: today + upper.work_days, drying_days: upper.drying_days },
    lower: Progress { work_ends: today + lower.work_days, drying_days: lower.drying_days },
  }
}

// Both sashes have had all their work and drying, and have been away overnight.
pub spec fn Absence.is_ready_on(self, day: Day) -> Bool {
  day > @left
    and day >= @upper.work_ends + @upper.drying_days
    and day >= @lower.work_ends + @lower.drying_days
}

// Returns the first day on which the window may go back.
pub fn Absence.ready(self) -> Day {
  claim @is_ready_on(result) and not @is_ready_on(result - 1)

  max(@left + 1, max(@upper.dry_on(), @lower.dry_on()))
}

pub data Collection { window: Name, panel: Name }

// A visit that has taken place.
pub data Visit { returned: List<Name>, collected: List<Collection> }
