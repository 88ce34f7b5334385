import time

test "weekdays agree with the calendar" (date: time.Date) {
  expect Int(weekday(date.day_number())) + 1 == date.weekday()
}
