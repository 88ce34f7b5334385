import ./samples

fn estimate(upper: (WorkDays, DryingDays), lower: (WorkDays, DryingDays)) -> Estimate {
  Estimate {
    upper: SashEstimate { work_days: upper.0, drying_days: upper.1 },
    lower: SashEstimate { work_days: lower.0, drying_days: lower.1 },
  }
}

test "a window is away until its slower sash is dry" {
  expect estimate((10, 2), (3, 7)).days_needed() == 12
  expect estimate((10, 2), (3, 14)).days_needed() == 17
  expect estimate((0, 0), (0, 0)).days_needed() == 1
}

test "work stops while the workshop is closed, and paint goes on drying" {
  closed = samples.closures([(4, 8), (7, 10)])
  expect [0, 3, 4].map(work_days => closed.end_of_work(1, work_days)) == [1, 4, 12]
  expect [0, 1].map(work_days => closed.end_of_work(5, work_days)) == [5, 12]

  // The closure changes which sash is slower.
  expect estimate((3, 14), (10, 2)).ready_on(Closures {}, 1) == 18
  expect estimate((3, 14), (10, 2)).ready_on(closed, 1) == 20
  expect estimate((3, 14), (0, 0)).ready_on(closed, 1) == 18
}
