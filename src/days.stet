// Days, as the numbers that the rules count with. Requests and replies have dates.
import time

// Days since 1970-01-01, in UTC.
pub type Day = Int

// How long after its day a visit may still be entered.
pub const max_days_late = 7

pub fn of(moment: Moment) -> Day { time.date(moment).day_number() }

pub fn date(day: Day) -> time.Date {
  claim result.day_number() == day

  time.Date.from_day_number(day)
}

// It includes both of its ends.
pub data Span { first: Day, last: Day } where first <= last

pub fn Span.overlaps(self, first: Day, last: Day) -> Bool { @first <= last and first <= @last }
