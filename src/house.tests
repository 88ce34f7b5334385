test "a panel fits an opening only if both its width and its height are in range" {
  panel = Panel {
    width_mm: Extent { min: 800, max: 1000 },
    height_mm: Extent { min: 1400, max: 1700 },
  }

  (width_mm, is_width_right) =
    each((799, false), (800, true), (1000, true), (1001, false), (1500, false))
  (height_mm, is_height_right) =
    each((900, false), (1399, false), (1400, true), (1700, true), (1701, false))
  expect panel.fits(Window { room: "hall", views: [], width_mm, height_mm })
    == (is_width_right and is_height_right)
}

test "an event needs the windows of its rooms and those in its views" {
  event = Event {
    title: "Wedding",
    span: Span { first: 1, last: 1 },
    rooms: Set.of<Name>(["hall"]),
    views: Set.of<Name>(["lawn"]),
  }

  window = Window { room: "study", views: [], width_mm: 900, height_mm: 1500 }
  expect not event.needs(window)
  expect event.needs(Window { ..window, room: "hall" })
  expect event.needs(Window { ..window, views: ["drive", "lawn"] })
  expect not event.needs(Window { ..window, room: "lawn", views: ["hall"] })
}
