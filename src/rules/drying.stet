// Each sash gets all its work and all its drying.
import server/saved_state { Tx }
import /src/closures { Closures }
import /src/days { Day }
import /src/repair { Progress, SashEstimate }
import /src/state { State }
import ./absences { all_leaving, all_staying_away }

pub fn ends_before_return(before: State, after: State, today: Day, edit tx: Tx) {
  holds = after.away.all_changes(before.away, (_, was, now) => {
    now is not none or not (was is some(absence) and today < absence.ready())
  })

  kept = tx.keeps_rule("a window only comes back once it's dry", holds)
  proved require kept
}

pub fn is_as_estimated(before: State, after: State, edit tx: Tx) {
  holds = all_leaving(before, after, (id, absence) => {
    before.waiting.get(id) is some(queued)
      and gets_drying(queued.estimate.upper, absence.upper, absence.left)
      and gets_drying(queued.estimate.lower, absence.lower, absence.left)
  })

  kept = tx.keeps_rule("a sash leaves with its estimate's drying time", holds)
  proved require kept
}

// Days of work are no substitute for days of drying, since a revision may cut those short.
fn gets_drying(estimate: SashEstimate, sash: Progress, left: Day) -> Bool {
  sash.drying_days >= estimate.drying_days and sash.work_ends >= left
}

pub fn is_never_shortened(before: State, after: State, today: Day, edit tx: Tx) {
  holds = all_staying_away(before, after, (_, was, now) => {
    keeps_drying(was.upper, now.upper, today) and keeps_drying(was.lower, now.lower, today)
  })

  kept = tx.keeps_rule("drying time is never shortened", holds)
  proved require kept
}

// Saying that the work ended on some earlier day would cut the drying as surely as lowering it.
fn keeps_drying(was: Progress, now: Progress, today: Day) -> Bool {
  now.drying_days >= was.drying_days and (now.work_ends == was.work_ends or now.work_ends >= today)
}

pub fn is_not_over_once_raised(before: State, after: State, today: Day, edit tx: Tx) {
  holds = all_staying_away(before, after, (_, was, now) => {
    honors_more_drying(was.upper, now.upper, today)
      and honors_more_drying(was.lower, now.lower, today)
  })

  kept = tx.keeps_rule("a sash that's given more drying time isn't dry yet", holds)
  proved require kept
}

// The joiner only asks for more drying time if a sash is wet, so it can't be over already.
fn honors_more_drying(was: Progress, now: Progress, today: Day) -> Bool {
  now.drying_days <= was.drying_days or now.dry_on() > today
}

// Otherwise a closed day would be taken for work, and the work that it put off for drying.
pub fn waits_for_work_that_closures_move(before: State, after: State, today: Day, edit tx: Tx) {
  (was_closed, is_closed) = (before.calendar.workshop_closures, after.calendar.workshop_closures)
  holds = is_closed == was_closed or before.away.all().to_list().all(((id, was)) => {
    after.away.get(id) is some(now)
      and keeps_work(was.upper, was_closed, now.upper, is_closed, today)
      and keeps_work(was.lower, was_closed, now.lower, is_closed, today)
  })

  kept = tx.keeps_rule("a change of closures leaves each sash its work", holds)
  proved require kept
}

// The sash has as many open days of work left, now that the workshop's closures have changed.
fn keeps_work(was: Progress, before: Closures, now: Progress, after: Closures, today: Day) -> Bool {
  after.count_open(today, now.work_ends) == before.count_open(today, was.work_ends)
}
