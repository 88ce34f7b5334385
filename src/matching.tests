import ./samples { can_cover, panel, window, Width }

test "a window gives up its panel to one that has no other" {
  panels = [panel(1, 2), panel(2, 3)]
  expect assign([window(2)], [0], panels, [true, true], 9) == [some(0), none]
  expect assign([window(2), window(1)], [0, 1], panels, [true, true], 9) == [some(1), some(0)]
}

type Limit = Int where 0 <= it <= 6

test "it takes the same windows as trying every way would" (
  widths: [Width; 7],
  stock: [(Width, Width, Bool); 6],
  limit: Limit,
) {
  windows = widths.map(width => window(width))
  panels = stock.map(((one_end, other_end, _)) => panel(one_end, other_end))
  is_free = stock.map(each => each.2)
  free_panels =
    stock.filter(each => each.2).map(((one_end, other_end, _)) => panel(one_end, other_end))

  var expected = List<Size>()
  for at, each in windows {
    if expected.size < limit
        and can_cover(expected.map(taken => windows[taken]) + [each], free_panels) {
      expected.push(at)
    }
  }

  holders = assign(windows, [0, 1, 2, 3, 4, 5, 6], panels, is_free, limit)
  expect holders.filter_map(holder => holder).sorted() == expected
  for at, holder in holders {
    if holder is some(taken) { expect is_free[at] and panels[at].fits(windows[taken]) }
  }
}
