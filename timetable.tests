import ./model
import ./samples { Plan, SmallGap, column, columns_of, entry }

test "simultaneous entries share their room, and successive ones add up" {
  left = column([entry(9h, 10h, 40), entry(10h, 11h, 10)])
  right = column([entry(9h, 10h, 15), entry(10h, 11h, 30)])
  expect min_height([left]) == 50
  expect min_height([left, right]) == 70
}

test "different times are a gap apart, even in different columns" {
  columns = [column([entry(9h, 10h, 40)]), column([entry(9h + 1m, 10h + 1m, 40)])]
  expect min_height(columns) == 41
  expect min_height(columns, Spacing { min_gap: 6 }) == 46
  expect min_height(columns, Spacing { min_gap: 30 }) == 90
}

expect min_height([]) == 0
expect min_height([column([entry(9h, 9h, 5)])]) fails :no_duration(_)

test "the shortest page is the plain model's" (plan: Plan, min_gap: SmallGap) {
  columns = columns_of(plan)
  expect min_height(columns, Spacing { min_gap }) == model.shortest_page(columns, min_gap)
}

test "rectangles follow the order of the entries, and the widths of the columns" {
  columns = [
    Column { entries: [entry(10h, 11h, 10), entry(9h, 10h, 10)], width: 80 },
    Column { entries: [], width: 20 },
    Column { entries: [entry(9h + 30m, 11h, 10)], width: 50 },
  ]

  expect lay_out(columns, 200, Spacing { column_gap: 5 }).rectangles == [
    [
      Rectangle { x: 0, y: 100, width: 80, height: 100 },
      Rectangle { x: 0, y: 0, width: 80, height: 100 },
    ],
    [],
    [Rectangle { x: 110, y: 50, width: 50, height: 150 }],
  ]
}

test "by default, columns are one unit wide and touch" {
  talk = column([entry(9h, 10h, 0)])
  expect lay_out([talk, talk, talk], 1).rectangles.map(boxes => (boxes[0].x, boxes[0].width))
    == [(0, 1), (1, 1), (2, 1)]
}

test "a page that's one unit too short is refused, with the chain that needs more" {
  columns = [column([entry(9h, 9h + 5m, 60), entry(9h + 5m, 11h + 5m, 20)])]
  expect lay_out(columns, 80).rectangles[0].map(rectangle => rectangle.height) == [60, 20]
  expect lay_out(columns, 79) fails TooShort {
    page_height: 79,
    needed: 80,
    chain: [Link { height: 60, .. }, Link { height: 20, .. }],
  }
}

test "the first bad entry is reported, even if the page is too short as well" {
  good = column([entry(9h, 10h, 50)])
  backward = column([entry(9h, 10h, 50), entry(12h, 11h, 50)])
  doubled = column([entry(9h, 10h, 50), entry(9h, 10h, 50)])
  expect lay_out([good, good, backward, doubled], 0) fails BadEntry.no_duration(EntryId {
    column: 2,
    index: 1,
  })

  expect lay_out([good, good, doubled, backward], 0) fails BadEntry.overlap(
    EntryId { column: 2, index: 0 },
    EntryId { column: 2, index: 1 },
  )
}

test "a timetable with no entries fits on any page" {
  layout = lay_out([column([])], each(0, 100))
  expect layout.rectangles == [[]] and layout.squeezed.is_empty() and layout.hour_marks().is_empty()
}

test "a layout keeps the rules" (plan: Plan, min_gap: SmallGap, spare: u8) {
  columns = columns_of(plan)
  page_height = model.shortest_page(columns, min_gap) + spare
  layout = lay_out(columns, page_height, Spacing { min_gap })
  var edges = List<(Duration, Int)>()
  for c, track in columns {
    for i, talk in track.entries {
      rectangle = layout.rectangles[c][i]
      expect rectangle.height >= talk.height
      edges.push((talk.start, rectangle.y))
      edges.push((talk.end, rectangle.y + rectangle.height))
    }
  }

  for (time, y) in edges {
    for (other_time, other_y) in edges {
      if time == other_time { expect y == other_y }
      if time < other_time { expect other_y - y >= min_gap }
    }
  }

  if not edges.is_empty() {
    expect edges.map(edge => edge.1).min() == 0 and edges.map(edge => edge.1).max() == page_height
  }
}

test "the room that min_gap takes comes evenly out of the other stretches" {
  day = [column([entry(9h, 9h + 1m, 0), entry(9h + 1m, 10h + 1m, 0), entry(10h + 1m, 11h + 1m, 0)])]
  layout = lay_out(day, 120, Spacing { min_gap: 20 })
  expect layout.rectangles[0].map(rectangle => rectangle.height) == [20, 50, 50]
}

// Expects each start and end to be within `error` of its place in `exact`.
fn expect_edges(layout: Layout, columns: [Column], exact: [F64], error: F64) {
  times = model.times_in(columns)
  y = Map.of_pairs(List.filled_by(times.size, at => (times[at], exact[at])))
  for c, track in columns {
    for i, talk in track.entries {
      rectangle = layout.rectangles[c][i]
      expect (F64(rectangle.y) - y[talk.start]).abs() <= error
      expect (F64(rectangle.y + rectangle.height) - y[talk.end]).abs() <= error
    }
  }
}

test "the layout is the plain model's, rounded" (plan: Plan, min_gap: SmallGap, spare: u8) {
  set_time_limit(120s)
  columns = columns_of(plan)
  page_height = model.shortest_page(columns, min_gap) + spare
  layout = lay_out(columns, page_height, Spacing { min_gap })
  exact = model.fairest_positions(columns, min_gap, page_height)
  expect_edges(layout, columns, exact, 0.5001)

  // The units don't matter. Here the page can be billions tall, where floats add up to 0.05 to the
  // rounding, and the timetable lasts for microseconds or for millennia.
  unit = 2_000_000
  for step in [1us, 1_000_000h] {
    var huge = columns_of(plan, step)
    for edit track in huge {
      for edit talk in track.entries { talk.height *= unit }
    }

    huge_layout = lay_out(huge, page_height * unit, Spacing { min_gap: min_gap * unit })
    expect_edges(huge_layout, huge, exact.map(y => y * F64(unit)), 0.55)
  }
}

test "a proportional scale is used whenever it fits" (plan: Plan, per_minute: SmallGap) {
  var columns = columns_of(plan)
  for edit track in columns {
    for edit talk in track.entries {
      talk.height = min(talk.height, (talk.end - talk.start) / 1m * per_minute)
    }
  }

  [first, .., last] = model.times_in(columns) else return
  layout = lay_out(columns, (last - first) / 1m * per_minute)
  expect layout.squeezed.is_empty()
  for minute in 0..=(last - first) / 1m {
    expect layout.position_of(first + 1m * minute) == Position(minute * per_minute)
  }
}

// Here the lengths and times are as extreme as their types allow.
test "any page that's tall enough is filled exactly" (
  tracks: List<List<(Duration, u32)>>,
  spare: u32,
) {
  columns = tracks.map(track => {
    var points = track.sorted()
    points.dedup_by(point => point.0)
    pairs = List.filled_by(points.size / 2, at => (points[2 * at], points[2 * at + 1]))
    column(pairs.map(((from, to)) => entry(from.0, to.0, from.1 / 64)))
  })

  [first, .., last] = model.times_in(columns) else return
  page_height = Length.of(min_height(columns) + spare / 2) else return
  layout = lay_out(columns, page_height)
  expect layout.position_of(first) == Position(0)
  expect layout.position_of(last) == Position(page_height)
}

test "a break is reported as squeezed until it has its share of the page" {
  day = [column([entry(9h, 10h, 100), entry(13h, 14h, 100)])]
  expect lay_out(day, 230).squeezed == [Stretch { start: 10h, end: 13h, top: 100, bottom: 130 }]
  expect lay_out(day, 497).squeezed == [Stretch { start: 10h, end: 13h, top: 100, bottom: 397 }]
  expect lay_out(day, each(499, 500, 501, 502, 503)).squeezed.is_empty()
}

test "rounding doesn't squeeze a break on a proportional scale" {
  // There's a unit for each second, and both ends of the break are a hair short of a half.
  day = [column([entry(0s, 45253.499999s, 0), entry(77196.499999s, 100_000s, 0)])]
  layout = lay_out(day, 100_000)
  expect layout.squeezed.is_empty()
  expect layout.rectangles[0].map(box => (box.y, box.y + box.height))
    == [(0, 45_253), (77_196, 100_000)]
}

test "a break isn't idle while another column is busy" {
  day = [column([entry(9h, 10h, 100), entry(13h, 14h, 100)]), column([entry(9h, 12h, 0)])]
  expect lay_out(day, 230).squeezed == [Stretch { start: 12h, end: 13h, top: 120, bottom: 130 }]
}

test "the squeezed stretches are the idle ones that lack their share" (plan: Plan, spare: u8) {
  columns = columns_of(plan)
  times = model.times_in(columns)
  page_height = model.shortest_page(columns, 1) + spare
  layout = lay_out(columns, page_height)
  var expected = List<Stretch>()
  for at in 1..times.size {
    (start, end) = (times[at - 1], times[at])
    top = layout.position_of(start)?.whole else panic("no top")
    bottom = layout.position_of(end)?.whole else panic("no bottom")
    is_busy = columns.any(track => track.entries.any(talk => talk.start < end and start < talk.end))
    share = (end - start) * page_height / (times[times.size - 1] - times[0])
    if not is_busy and bottom - top < share { expected.push(Stretch { start, end, top, bottom }) }
  }

  expect layout.squeezed == expected
}

fn marked_hours(layout: Layout, min_spacing: Length) -> List<Int> {
  layout.hour_marks(min_spacing).map(mark => mark.time / 1h)
}

test "every hour is marked unless a spacing is given, even if they share a row" {
  layout = lay_out([column([entry(9h, 13h, 0)])], 2)
  expect layout.hour_marks().map(mark => mark.position.whole) == [0, 0, 1, 1, 2]
  expect marked_hours(layout, 1) == [9, 11, 13]
  expect marked_hours(layout, 2) == [9, 13]
  expect marked_hours(layout, each(3, 0xffff_ffff)) == [9]
}

test "an hour at which an entry starts is marked rather than one at which nothing does" {
  // The hours are 10 apart, so 11:00 has just enough room below 9:00, but would crowd out 12:00.
  layout = lay_out([column([entry(9h, 9h + 30m, 0), entry(12h, 14h + 30m, 0)])], 55)
  expect marked_hours(layout, 20) == [9, 12, 14]
}

test "hour labels don't collide when they're drawn at their exact positions" {
  // The hours are 11.375 apart, so labels that are 12 tall only fit on every other one. That goes
  // for 11:00 and 12:00 too, although 22.75 and 34.125 are in rows that are 12 apart.
  expect marked_hours(lay_out([column([entry(9h, 17h, 0)])], 91), 12) == [9, 11, 13, 15, 17]

  // 22:00 is only about half a unit above 23:00, at which the entry ends.
  expect marked_hours(lay_out([column([entry(9h + 30m, 23h, 0)])], 7), 1)
    == [10, 12, 14, 16, 18, 20, 23]
}

type LabelHeight = Int where 0 <= it <= 40

test "the hour marks are the plain model's" (plan: Plan, spare: u8, min_spacing: LabelHeight) {
  for step in [5m, 30m, 1h] {
    columns = columns_of(plan, step)
    layout = lay_out(columns, model.shortest_page(columns, 1) + spare)
    [first, .., last] = model.times_in(columns) else return
    var hours = List<(Duration, F64)>()
    for hour in first / 1h..=last / 1h {
      if layout.position_of(1h * hour) is some(position) {
        hours.push((1h * hour, position.to_float()))
      }
    }

    marks = layout.hour_marks(min_spacing)
    expect marks.map(mark => mark.time) == model.marked_hours(columns, hours, min_spacing)
    expect marks.all(mark => layout.position_of(mark.time) == mark.position)
  }
}

test "the time at a position is rounded up to a microsecond" {
  layout = lay_out([column([entry(-1s, 0s, 0), entry(0s, 1s, 0)])], 6)
  expect List.filled_by(7, y => layout.time_at(Position(y))?.micros() else panic("no time"))
    == [-1_000_000, -666_666, -333_333, 0, 333_334, 666_667, 1_000_000]
  expect layout.time_at(each(Position(-1), Position(7))) is none
}

test "the shortest page may be the tallest there is, or taller" {
  tallest = 0xffff_ffff
  just_fits = [column([entry(9h, 10h, tallest - 1), entry(10h, 11h, 1)])]
  expect min_height(just_fits) == tallest
  expect lay_out(just_fits, tallest).rectangles[0].map(box => box.height) == [tallest - 1, 1]

  spacing = Spacing { min_gap: tallest }
  expect min_height(just_fits, spacing) == 2 * tallest
  expect lay_out(just_fits, tallest, spacing) fails TooShort { needed: 0x1_ffff_fffe, .. }
}
