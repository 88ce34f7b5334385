import ./samples

type Soon = Int where 0 <= it <= 20

test "a diary agrees with looking at every day" (
  booked: List<(Soon, Soon, Bool)>,
  first: Soon,
  length: Soon,
) {
  events = booked.map(
    ((start, extra, is_here)) => samples.event(
      start,
      start + extra,
      if is_here { "hall" } else { "attic" },
    )
  )

  var is_clear = true
  for day in first..=first + length {
    if booked.any(((start, extra, is_here)) => is_here and start <= day <= start + extra) {
      is_clear = false
    }
  }

  expect Diary(samples.window(1), events).is_clear(first, first + length) == is_clear
}

test "a short event doesn't hide a long one that began before it" {
  diary = Diary(samples.window(1), [samples.event(5, 6), samples.event(1, 30)])
  expect not diary.is_clear(30, 40) and diary.is_clear(31, 40)
}
