// A window's repair. It has one record for both sashes, so they can't be in different places.
import json { Json }

// These are calendar days.
pub type WorkDays = Int where 0 <= it <= 365
pub type DryingDays = Int where 0 <= it <= 120

pub data SashEstimate { work_days: WorkDays, drying_days: DryingDays }

// A sash that needs nothing has zeros, and still travels with the other.
pub data Estimate is Json { upper: SashEstimate, lower: SashEstimate }

// Returns how long the window has to be away, which is until its slower sash is dry, and at least
// overnight.
pub fn Estimate.days_needed(self) -> Int {
  max(1, max(@upper.work_days + @upper.drying_days, @lower.work_days + @lower.drying_days))
}

// A window that's waiting to be collected. The queue is in the order of `ticket`.
pub data Waiting { ticket: Text, estimate: Estimate }
