// Facts about counting open days.
part of closures

pub proof fn open_days_add_up(closed: Closures, first: Int, middle: Int, end: Int) {
  about closed.open_days(first, middle), closed.open_days(first, end)
  claim if first <= middle <= end {
    closed.open_days(first, end) == closed.open_days(first, middle) + closed.open_days(middle, end)
  }

  decreases max(end - middle, 0)

  if end > middle { open_days_add_up(closed, first, middle, end - 1) }
}

proof fn none_are_open(closed: Closures, first: Day, end: Day) {
  require every day in first..end { closed.cover(day) }
  claim closed.open_days(first, end) == 0
  decreases max(end - first, 0)

  if end > first { none_are_open(closed, first, end - 1) }
}

pub proof fn same_days_count_alike(one: Closures, other: Closures, first: Int, end: Int) {
  require every day in first..end { one.leave_open(day) == other.leave_open(day) }
  claim one.open_days(first, end) == other.open_days(first, end)
  decreases max(end - first, 0)

  if end > first { same_days_count_alike(one, other, first, end - 1) }
}
