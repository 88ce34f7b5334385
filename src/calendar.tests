import ./samples

const monday = 20_878  // 2027-03-01

fn next_visits(calendar: Calendar, days_ahead: [Int]) -> List<Int> {
  twice_a_week = Workshop { ..workshop.usual, visit_days: [:friday, :monday] }
  days_ahead.map(ahead => calendar.next_visit(twice_a_week, monday + ahead) - monday)
}

test "the next visit is on the day itself if the joiner comes then" {
  expect next_visits(Calendar {}, [0, 1, 4, 5]) == [0, 4, 4, 7]
  expect next_visits(Calendar { extra_visits: Set.of([monday + 2]) }, [0, 1, 2, 3]) == [0, 2, 2, 4]
}

test "a closed day isn't a visiting day, whether it's usual or extra" {
  calendar = Calendar {
    house_closures: samples.closures([(monday + 3, monday + 7), (monday, monday + 4)]),
    extra_visits: Set.of([monday + 2, monday + 9]),
  }

  expect next_visits(calendar, [0, 8, 10]) == [9, 9, 11]
}

test "the past week's closed days are kept once each, and no others" {
  closed = samples.closures([(9, 30), (1, 4), (9, 9), (10, 12), (6, 6)])
  expect closed.past_week(10).map(each => (each.span.first, each.span.last))
    == [(3, 3), (4, 4), (6, 6), (9, 9)]
}
