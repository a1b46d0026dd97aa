// Laying out one page. The hour marks are tested in marks.tests, the idle limit in limits.tests,
// and several pages in pages.tests.
import ./model
import ./readings { edges, expect_edges }
import ./samples { Plan, SmallGap, column, columns_of, entry, extreme_columns, magnified }

// ## The shortest page

test "simultaneous entries share their room, and successive ones add up" {
  left = column([entry(9h, 10h, 40), entry(10h, 11h, 10)])
  right = column([entry(9h, 10h, 15), entry(10h, 11h, 30)])
  expect min_height([left]) == 50
  expect min_height([left, right]) == 70
}

test "different times are a gap apart, even in different columns" {
  columns = [column([entry(9h, 10h, 40)]), column([entry(9h + 1m, 10h + 1m, 40)])]
  expect min_height(columns) == 41
  expect min_height(columns, Spacing { min_gap: 6 }) == 46
  expect min_height(columns, Spacing { min_gap: 30 }) == 90
}

expect min_height([]) == 0
expect min_height([column([entry(9h, 9h, 5)])]) fails :no_duration(_)

test "the shortest page is the plain model's" (plan: Plan, min_gap: SmallGap) {
  columns = columns_of(plan)
  expect min_height(columns, Spacing { min_gap }) == model.shortest_page(columns, min_gap)
}

test "the shortest page may be the tallest there is, or taller" {
  tallest = 0xffff_ffff
  just_fits = [column([entry(9h, 10h, tallest - 1), entry(10h, 11h, 1)])]
  expect min_height(just_fits) == tallest
  expect lay_out(just_fits, tallest).rectangles[0].map(box => box.height) == [tallest - 1, 1]

  spacing = Spacing { min_gap: tallest }
  expect min_height(just_fits, spacing) == 2 * tallest
  expect lay_out(just_fits, tallest, spacing) fails TooShort { needed: 0x1_ffff_fffe, .. }
}

// ## Refusals

test "a page that's one unit too short is refused, with the chain that needs more" {
  columns = [column([entry(9h, 9h + 5m, 60), entry(9h + 5m, 11h + 5m, 20)])]
  expect lay_out(columns, 80).rectangles[0].map(rectangle => rectangle.height) == [60, 20]
  expect lay_out(columns, 79) fails TooShort {
    page_height: 79,
    needed: 80,
    chain: [Link { height: 60, .. }, Link { height: 20, .. }],
  }
}

test "the first bad entry is reported, even if the page is too short as well" {
  good = column([entry(9h, 10h, 50)])
  backward = column([entry(9h, 10h, 50), entry(12h, 11h, 50)])
  doubled = column([entry(9h, 10h, 50), entry(9h, 10h, 50)])
  expect lay_out([good, good, backward, doubled], 0) fails BadEntry.no_duration(EntryId {
    column: 2,
    index: 1,
  })

  expect lay_out([good, good, doubled, backward], 0) fails BadEntry.overlap(
    EntryId { column: 2, index: 0 },
    EntryId { column: 2, index: 1 },
  )
}

// ## Rectangles

test "rectangles follow the order of the entries, and the widths of the columns" {
  columns = [
    Column { entries: [entry(10h, 11h, 10), entry(9h, 10h, 10)], width: 80 },
    Column { entries: [], width: 20 },
    Column { entries: [entry(9h + 30m, 11h, 10)], width: 50 },
  ]

  expect lay_out(columns, 200, Spacing { column_gap: 5 }).rectangles == [
    [
      Rectangle { x: 0, y: 100, width: 80, height: 100 },
      Rectangle { x: 0, y: 0, width: 80, height: 100 },
    ],
    [],
    [Rectangle { x: 110, y: 50, width: 50, height: 150 }],
  ]
}

test "by default, columns are one unit wide and touch" {
  talk = column([entry(9h, 10h, 0)])
  expect lay_out([talk, talk, talk], 1).rectangles.map(boxes => (boxes[0].x, boxes[0].width))
    == [(0, 1), (1, 1), (2, 1)]
}

test "columns may have no width, or the greatest there is" {
  narrowest = Column { entries: [entry(9h, 10h, 0)], width: 0 }
  narrow = lay_out([narrowest, narrowest], 1, Spacing { column_gap: 3 })
  expect narrow.rectangles.map(boxes => boxes[0].x) == [0, 3]

  widest = Column { ..narrowest, width: 0xffff_ffff }
  wide = lay_out([widest, widest, widest], 1, Spacing { column_gap: 0xffff_ffff })
  expect wide.rectangles[2][0].x == 17_179_869_180
}

test "a timetable with no entries fits on any page" {
  layout = lay_out([column([])], each(0, 100))
  expect layout.rectangles == [[]] and layout.squeezed.is_empty() and layout.hour_marks().is_empty()
}

test "a layout keeps the rules" (plan: Plan, min_gap: SmallGap, spare: u8) {
  columns = columns_of(plan)
  page_height = model.shortest_page(columns, min_gap) + spare
  layout = lay_out(columns, page_height, Spacing { min_gap })
  var points = List<(Duration, Int)>()
  for c, track in columns {
    for i, talk in track.entries {
      rectangle = layout.rectangles[c][i]
      expect rectangle.height >= talk.height
      points.push((talk.start, rectangle.y))
      points.push((talk.end, rectangle.y + rectangle.height))
    }
  }

  for (time, y) in points {
    for (other_time, other_y) in points {
      if time == other_time { expect y == other_y }
      if time < other_time { expect other_y - y >= min_gap }
    }
  }

  if not points.is_empty() {
    expect points.map(point => point.1).min() == 0
      and points.map(point => point.1).max() == page_height
  }
}

test "any page that's tall enough is filled exactly" (
  tracks: List<List<(Duration, u32)>>,
  spare: u32,
) {
  columns = extreme_columns(tracks, height_divisor: 64)
  [first, .., last] = model.times_in(columns) else return
  page_height = Length.of(min_height(columns) + spare / 2) else return
  layout = lay_out(columns, page_height)
  expect layout.position_of(first) == Position(0)
  expect layout.position_of(last) == Position(page_height)
}

// ## Spare room

test "the room that min_gap takes comes evenly out of the other stretches" {
  day = [column([entry(9h, 9h + 1m, 0), entry(9h + 1m, 10h + 1m, 0), entry(10h + 1m, 11h + 1m, 0)])]
  layout = lay_out(day, 120, Spacing { min_gap: 20 })
  expect layout.rectangles[0].map(rectangle => rectangle.height) == [20, 50, 50]
}

test "a taller page can make an entry shorter" {
  columns = [
    column([entry(9h, 9h + 5m, 40), entry(9h + 5m, 10h + 5m, 60)]),
    column([entry(10h, 10h + 5m, 20)]),
    column([entry(10h, 11h + 30m, 60)]),
  ]

  expect edges(lay_out(columns, 101))[2] == (41, 100)
  expect edges(lay_out(columns, 151))[2..] == [(80, 100), (80, 151)]
}

test "a proportional scale is used whenever it fits" (plan: Plan, per_minute: SmallGap) {
  var columns = columns_of(plan)
  for edit track in columns {
    for edit talk in track.entries {
      talk.height = min(talk.height, (talk.end - talk.start) / 1m * per_minute)
    }
  }

  [first, .., last] = model.times_in(columns) else return
  layout = lay_out(columns, (last - first) / 1m * per_minute)
  expect layout.squeezed.is_empty()
  for minute in 0..=(last - first) / 1m {
    expect layout.position_of(first + 1m * minute) == Position(minute * per_minute)
  }
}

test "the layout is the plain model's, rounded" (plan: Plan, min_gap: SmallGap, spare: u8) {
  set_time_limit(120s)
  columns = columns_of(plan)
  page_height = model.shortest_page(columns, min_gap) + spare
  layout = lay_out(columns, page_height, Spacing { min_gap })
  exact = model.fairest_positions(columns, min_gap, page_height)
  expect_edges(layout, columns, exact, 0.5001)

  // The units don't matter. Here the page can be billions tall, where floats add up to 0.05 to the
  // rounding, and the timetable lasts for microseconds or for millennia.
  unit = 2_000_000
  for step in [1us, 1_000_000h] {
    huge = magnified(plan, step, unit)
    huge_layout = lay_out(huge, page_height * unit, Spacing { min_gap: min_gap * unit })
    expect_edges(huge_layout, huge, exact.map(y => y * F64(unit)), 0.55)
  }
}

// ## Squeezed stretches

test "a break is reported as squeezed until it has its share of the page" {
  day = [column([entry(9h, 10h, 100), entry(13h, 14h, 100)])]
  expect lay_out(day, 230).squeezed == [Stretch { start: 10h, end: 13h, top: 100, bottom: 130 }]
  expect lay_out(day, 497).squeezed == [Stretch { start: 10h, end: 13h, top: 100, bottom: 397 }]
  expect lay_out(day, each(499, 500, 501, 502, 503)).squeezed.is_empty()
}

test "rounding doesn't squeeze a break on a proportional scale" {
  // There's a unit for each second, and both ends of the break are a hair short of a half.
  day = [column([entry(0s, 45253.499999s, 0), entry(77196.499999s, 100_000s, 0)])]
  layout = lay_out(day, 100_000)
  expect layout.squeezed.is_empty()
  expect layout.rectangles[0].map(box => (box.y, box.y + box.height))
    == [(0, 45_253), (77_196, 100_000)]
}

test "a break isn't idle while another column is busy" {
  day = [column([entry(9h, 10h, 100), entry(13h, 14h, 100)]), column([entry(9h, 12h, 0)])]
  expect lay_out(day, 230).squeezed == [Stretch { start: 12h, end: 13h, top: 120, bottom: 130 }]
}

test "the squeezed stretches are the idle ones that lack their share" (plan: Plan, spare: u8) {
  columns = columns_of(plan)
  times = model.times_in(columns)
  page_height = model.shortest_page(columns, 1) + spare
  layout = lay_out(columns, page_height)
  var expected = List<Stretch>()
  for at in 1..times.size {
    (start, end) = (times[at - 1], times[at])
    top = layout.position_of(start)?.whole else panic("no top")
    bottom = layout.position_of(end)?.whole else panic("no bottom")
    is_busy = columns.any(track => track.entries.any(talk => talk.start < end and start < talk.end))
    share = (end - start) * page_height / (times[times.size - 1] - times[0])
    if not is_busy and bottom - top < share { expected.push(Stretch { start, end, top, bottom }) }
  }

  expect layout.squeezed == expected
}

// ## Times and positions

test "the time at a position is rounded up to a microsecond" {
  layout = lay_out([column([entry(-1s, 0s, 0), entry(0s, 1s, 0)])], 6)
  expect List.filled_by(7, y => layout.time_at(Position(y))?.micros() else panic("no time"))
    == [-1_000_000, -666_666, -333_333, 0, 333_334, 666_667, 1_000_000]
  expect layout.time_at(each(Position(-1), Position(7))) is none
}
