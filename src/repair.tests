fn estimate(upper: (WorkDays, DryingDays), lower: (WorkDays, DryingDays)) -> Estimate {
  Estimate {
    upper: SashEstimate { work_days: upper.0, drying_days: upper.1 },
    lower: SashEstimate { work_days: lower.0, drying_days: lower.1 },
  }
}

test "a window is away until its slower sash is dry" {
  expect estimate((10, 2), (3, 7)).days_needed() == 12
  expect estimate((10, 2), (3, 14)).days_needed() == 17
  expect estimate((0, 0), (0, 0)).days_needed() == 1
}
