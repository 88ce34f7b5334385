// Why a collection gets the same dates, however late it's entered.
part of repair

// A sash's work began on `left`, and the closures are changed on `today`, but not for the days in
// between. Then moving its work gives the same end as counting it afresh from `left`.
pub proof fn moving_work_is_counting_afresh(
  work_days: Int,
  was: Progress,
  now: Progress,
  before: Closures,
  after: Closures,
  left: Day,
  today: Day,
) {
  require left <= today and before.ends_work(left, work_days, was.work_ends)
  require every day in left..today { before.leave_open(day) == after.leave_open(day) }
  require now.is_moved_from(was, before, after, today)
  claim after.ends_work(left, work_days, now.work_ends)

  if was.work_ends > today { closures.same_days_count_alike(before, after, left, today) }
}
