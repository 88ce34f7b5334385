// How much the joiner can take on, and when they can come to the house.
import json { Json }
import ./days { Day }

pub type Weekday = monday | tuesday | wednesday | thursday | friday | saturday | sunday

fn weekday(day: Day) -> Weekday {
  match day.floor_mod(7) {
    0 => :thursday  // as 1970-01-01 was
    1 => :friday
    2 => :saturday
    3 => :sunday
    4 => :monday
    5 => :tuesday
    else => :wednesday
  }
}

pub type Capacity = Int where 1 <= it <= 50
pub type VisitDays = List<Weekday> where 1 <= it.size <= 7, "must have 1 to 7 weekdays"
pub type BatchWait = Int where 0 <= it <= 60

pub data Workshop is Json {
  capacity: Capacity,  // how many windows can be away at once
  visit_days: VisitDays,
  batch_wait_days: BatchWait,  // how long a dry window may wait to share a trip with a later one
}

pub const usual = Workshop { capacity: 4, visit_days: [:monday], batch_wait_days: 14 }

pub fn Workshop.is_usual_day(self, day: Day) -> Bool { @visit_days.has(weekday(day)) }
