import time

test "weekdays agree with the calendar" (date: time.Date) {
  expect Int(weekday(date.day_number())) + 1 == date.weekday()
}

test "the next visit is on the day itself if the joiner comes then" {
  workshop = Workshop { ..usual, visit_days: [:friday, :monday] }
  monday = 20_878  // 2027-03-01
  expect [0, 1, 4, 5].map(ahead => workshop.next_visit(monday + ahead) - monday) == [0, 4, 4, 7]
}
