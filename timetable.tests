import ./model
import ./readings { edges, expect_edges }
import ./samples {
  Plan, SmallGap, SmallLimit, column, columns_of, entry, extreme_columns, limited, magnified,
  two_days,
}

test "simultaneous entries share their room, and successive ones add up" {
  left = column([entry(9h, 10h, 40), entry(10h, 11h, 10)])
  right = column([entry(9h, 10h, 15), entry(10h, 11h, 30)])
  expect min_height([left]) == 50
  expect min_height([left, right]) == 70
}

test "different times are a gap apart, even in different columns" {
  columns = [column([entry(9h, 10h, 40)]), column([entry(9h + 1m, 10h + 1m, 40)])]
  expect min_height(columns) == 41
  expect min_height(columns, Spacing { min_gap: 6 }) == 46
  expect min_height(columns, Spacing { min_gap: 30 }) == 90
}

expect min_height([]) == 0
expect min_height([column([entry(9h, 9h, 5)])]) fails :no_duration(_)

test "the shortest page is the plain model's" (plan: Plan, min_gap: SmallGap) {
  columns = columns_of(plan)
  expect min_height(columns, Spacing { min_gap }) == model.shortest_page(columns, min_gap)
}

test "rectangles follow the order of the entries, and the widths of the columns" {
  columns = [
    Column { entries: [entry(10h, 11h, 10), entry(9h, 10h, 10)], width: 80 },
    Column { entries: [], width: 20 },
    Column { entries: [entry(9h + 30m, 11h, 10)], width: 50 },
  ]

  expect lay_out(columns, 200, Spacing { column_gap: 5 }).rectangles == [
    [
      Rectangle { x: 0, y: 100, width: 80, height: 100 },
      Rectangle { x: 0, y: 0, width: 80, height: 100 },
    ],
    [],
    [Rectangle { x: 110, y: 50, width: 50, height: 150 }],
  ]
}

test "by default, columns are one unit wide and touch" {
  talk = column([entry(9h, 10h, 0)])
  expect lay_out([talk, talk, talk], 1).rectangles.map(boxes => (boxes[0].x, boxes[0].width))
    == [(0, 1), (1, 1), (2, 1)]
}

test "a page that's one unit too short is refused, with the chain that needs more" {
  columns = [column([entry(9h, 9h + 5m, 60), entry(9h + 5m, 11h + 5m, 20)])]
  expect lay_out(columns, 80).rectangles[0].map(rectangle => rectangle.height) == [60, 20]
  expect lay_out(columns, 79) fails TooShort {
    page_height: 79,
    needed: 80,
    chain: [Link { height: 60, .. }, Link { height: 20, .. }],
  }
}

test "the first bad entry is reported, even if the page is too short as well" {
  good = column([entry(9h, 10h, 50)])
  backward = column([entry(9h, 10h, 50), entry(12h, 11h, 50)])
  doubled = column([entry(9h, 10h, 50), entry(9h, 10h, 50)])
  expect lay_out([good, good, backward, doubled], 0) fails BadEntry.no_duration(EntryId {
    column: 2,
    index: 1,
  })

  expect lay_out([good, good, doubled, backward], 0) fails BadEntry.overlap(
    EntryId { column: 2, index: 0 },
    EntryId { column: 2, index: 1 },
  )
}

test "a timetable with no entries fits on any page" {
  layout = lay_out([column([])], each(0, 100))
  expect layout.rectangles == [[]] and layout.squeezed.is_empty() and layout.hour_marks().is_empty()
}

test "a layout keeps the rules" (plan: Plan, min_gap: SmallGap, spare: u8) {
  columns = columns_of(plan)
  page_height = model.shortest_page(columns, min_gap) + spare
  layout = lay_out(columns, page_height, Spacing { min_gap })
  var points = List<(Duration, Int)>()
  for c, track in columns {
    for i, talk in track.entries {
      rectangle = layout.rectangles[c][i]
      expect rectangle.height >= talk.height
      points.push((talk.start, rectangle.y))
      points.push((talk.end, rectangle.y + rectangle.height))
    }
  }

  for (time, y) in points {
    for (other_time, other_y) in points {
      if time == other_time { expect y == other_y }
      if time < other_time { expect other_y - y >= min_gap }
    }
  }

  if not points.is_empty() {
    expect points.map(point => point.1).min() == 0
      and points.map(point => point.1).max() == page_height
  }
}

test "the room that min_gap takes comes evenly out of the other stretches" {
  day = [column([entry(9h, 9h + 1m, 0), entry(9h + 1m, 10h + 1m, 0), entry(10h + 1m, 11h + 1m, 0)])]
  layout = lay_out(day, 120, Spacing { min_gap: 20 })
  expect layout.rectangles[0].map(rectangle => rectangle.height) == [20, 50, 50]
}

test "the layout is the plain model's, rounded" (plan: Plan, min_gap: SmallGap, spare: u8) {
  set_time_limit(120s)
  columns = columns_of(plan)
  page_height = model.shortest_page(columns, min_gap) + spare
  layout = lay_out(columns, page_height, Spacing { min_gap })
  exact = model.fairest_positions(columns, min_gap, page_height)
  expect_edges(layout, columns, exact, 0.5001)

  // The units don't matter. Here the page can be billions tall, where floats add up to 0.05 to the
  // rounding, and the timetable lasts for microseconds or for millennia.
  unit = 2_000_000
  for step in [1us, 1_000_000h] {
    huge = magnified(plan, step, unit)
    huge_layout = lay_out(huge, page_height * unit, Spacing { min_gap: min_gap * unit })
    expect_edges(huge_layout, huge, exact.map(y => y * F64(unit)), 0.55)
  }
}

test "a proportional scale is used whenever it fits" (plan: Plan, per_minute: SmallGap) {
  var columns = columns_of(plan)
  for edit track in columns {
    for edit talk in track.entries {
      talk.height = min(talk.height, (talk.end - talk.start) / 1m * per_minute)
    }
  }

  [first, .., last] = model.times_in(columns) else return
  layout = lay_out(columns, (last - first) / 1m * per_minute)
  expect layout.squeezed.is_empty()
  for minute in 0..=(last - first) / 1m {
    expect layout.position_of(first + 1m * minute) == Position(minute * per_minute)
  }
}

test "any page that's tall enough is filled exactly" (
  tracks: List<List<(Duration, u32)>>,
  spare: u32,
) {
  columns = extreme_columns(tracks, height_divisor: 64)
  [first, .., last] = model.times_in(columns) else return
  page_height = Length.of(min_height(columns) + spare / 2) else return
  layout = lay_out(columns, page_height)
  expect layout.position_of(first) == Position(0)
  expect layout.position_of(last) == Position(page_height)
}

test "a break is reported as squeezed until it has its share of the page" {
  day = [column([entry(9h, 10h, 100), entry(13h, 14h, 100)])]
  expect lay_out(day, 230).squeezed == [Stretch { start: 10h, end: 13h, top: 100, bottom: 130 }]
  expect lay_out(day, 497).squeezed == [Stretch { start: 10h, end: 13h, top: 100, bottom: 397 }]
  expect lay_out(day, each(499, 500, 501, 502, 503)).squeezed.is_empty()
}

test "rounding doesn't squeeze a break on a proportional scale" {
  // There's a unit for each second, and both ends of the break are a hair short of a half.
  day = [column([entry(0s, 45253.499999s, 0), entry(77196.499999s, 100_000s, 0)])]
  layout = lay_out(day, 100_000)
  expect layout.squeezed.is_empty()
  expect layout.rectangles[0].map(box => (box.y, box.y + box.height))
    == [(0, 45_253), (77_196, 100_000)]
}

test "a break isn't idle while another column is busy" {
  day = [column([entry(9h, 10h, 100), entry(13h, 14h, 100)]), column([entry(9h, 12h, 0)])]
  expect lay_out(day, 230).squeezed == [Stretch { start: 12h, end: 13h, top: 120, bottom: 130 }]
}

test "the squeezed stretches are the idle ones that lack their share" (plan: Plan, spare: u8) {
  columns = columns_of(plan)
  times = model.times_in(columns)
  page_height = model.shortest_page(columns, 1) + spare
  layout = lay_out(columns, page_height)
  var expected = List<Stretch>()
  for at in 1..times.size {
    (start, end) = (times[at - 1], times[at])
    top = layout.position_of(start)?.whole else panic("no top")
    bottom = layout.position_of(end)?.whole else panic("no bottom")
    is_busy = columns.any(track => track.entries.any(talk => talk.start < end and start < talk.end))
    share = (end - start) * page_height / (times[times.size - 1] - times[0])
    if not is_busy and bottom - top < share { expected.push(Stretch { start, end, top, bottom }) }
  }

  expect layout.squeezed == expected
}

test "the time at a position is rounded up to a microsecond" {
  layout = lay_out([column([entry(-1s, 0s, 0), entry(0s, 1s, 0)])], 6)
  expect List.filled_by(7, y => layout.time_at(Position(y))?.micros() else panic("no time"))
    == [-1_000_000, -666_666, -333_333, 0, 333_334, 666_667, 1_000_000]
  expect layout.time_at(each(Position(-1), Position(7))) is none
}

test "the shortest page may be the tallest there is, or taller" {
  tallest = 0xffff_ffff
  just_fits = [column([entry(9h, 10h, tallest - 1), entry(10h, 11h, 1)])]
  expect min_height(just_fits) == tallest
  expect lay_out(just_fits, tallest).rectangles[0].map(box => box.height) == [tallest - 1, 1]

  spacing = Spacing { min_gap: tallest }
  expect min_height(just_fits, spacing) == 2 * tallest
  expect lay_out(just_fits, tallest, spacing) fails TooShort { needed: 0x1_ffff_fffe, .. }
}

test "a night stops at the idle limit, and the marks and mappings follow" {
  expect edges(lay_out(two_days(), 300)) == [(0, 30), (270, 300)]

  layout = lay_out(two_days(), 300, limited(20))
  expect edges(layout) == [(0, 140), (160, 300)]
  expect layout.squeezed == [Stretch { start: 10h, end: 33h, top: 140, bottom: 160 }]
  expect layout.position_of(21h + 30m) == Position(150)
  expect layout.time_at(Position(150)) == 21h + 30m
  expect layout.hour_marks(14).map(mark => (mark.time, mark.position))
    == [(9h, Position(0)), (10h, Position(140)), (33h, Position(160)), (34h, Position(300))]
}

test "the idle limit comes before proportion" {
  day = [column([entry(9h, 10h, 60), entry(12h, 14h, 20)])]
  tight = lay_out(day, 300, limited(30))
  expect edges(tight) == [(0, 90), (120, 300)]
  expect tight.squeezed == [Stretch { start: 10h, end: 12h, top: 90, bottom: 120 }]

  loose = lay_out(day, 300, limited(each(120, 500, 0xffff_ffff)))
  expect edges(loose) == [(0, 60), (180, 300)] and loose.squeezed.is_empty()
}

test "the room that the limit frees goes to the most squeezed" {
  days = [column([entry(9h, 9h + 5m, 60), entry(9h + 5m, 10h + 5m, 20), entry(33h, 35h, 20)])]
  expect edges(lay_out(days, 260, limited(20))) == [(0, 60), (60, 120), (140, 260)]
}

test "each idle stretch is limited on its own" {
  days = [column([9h, 10h + 15m, 12h + 15m, 33h].map(start => entry(start, start + 1h, 20)))]
  layout = lay_out(days, 420, limited(40))
  expect edges(layout) == [(0, 80), (100, 180), (220, 300), (340, 420)]
  expect layout.squeezed == [Stretch { start: 13h + 15m, end: 33h, top: 300, bottom: 340 }]
}

test "time that's idle in only one column isn't limited" {
  day = [column([entry(9h, 10h, 20), entry(12h, 13h, 20)]), column([entry(10h, 12h, 20)])]
  layout = lay_out(day, 200, limited(10))
  expect edges(layout) == [(0, 50), (150, 200), (50, 150)] and layout == lay_out(day, 200)
}

test "the idle limit changes nothing on a tight page" {
  spacing = each(Spacing {}, limited(20))
  expect min_height(two_days(), spacing) == 61
  expect edges(lay_out(two_days(), 70, spacing)) == [(0, 30), (40, 70)]
  expect lay_out(two_days(), 60, spacing) fails TooShort {
    page_height: 60,
    needed: 61,
    chain: [
      Link { start: 9h, end: 10h, height: 30, entry: some(EntryId { column: 0, index: 0 }) },
      Link { start: 10h, end: 33h, height: 1, entry: none },
      Link { start: 33h, end: 34h, height: 30, entry: some(EntryId { column: 0, index: 1 }) },
    ],
  }
}

test "an idle stretch keeps min_gap under a smaller limit" {
  expect edges(lay_out(two_days(), 301, limited(0))) == [(0, 150), (151, 301)]
  expect edges(lay_out(two_days(), 61, limited(0))) == [(0, 30), (31, 61)]

  spacing = Spacing { min_gap: 4, idle_limit: each(0, 3, 4) }
  expect min_height(two_days(), spacing) == 64
  expect edges(lay_out(two_days(), 300, spacing)) == [(0, 148), (152, 300)]
}

test "a stretch that's rounded down to the limit hasn't passed it" {
  // The break's share is 20.4. Holding it at 20 would move the first entry's end from 20.4 to 20.5.
  day = [column([entry(9h, 10h, 0), entry(10h, 11h, 0), entry(12h, 14h, 0)])]
  expect edges(lay_out(day, 102, each(Spacing {}, limited(20)))) == [(0, 20), (20, 41), (61, 102)]
}

test "no entries need no limit" {
  expect lay_out([column([])], each(0, 100), limited(0)).rectangles == [[]]
}

fn Layout.tallest_idle(self, columns: [Column]) -> Int {
  times = model.times_in(columns)
  var tallest = 0
  for at in 1..times.size {
    top = @position_of(times[at - 1])?.whole else panic("no top")
    bottom = @position_of(times[at])?.whole else panic("no bottom")
    if model.is_idle(columns, times[at - 1], times[at]) { tallest = max(tallest, bottom - top) }
  }

  tallest
}

// If the limit isn't passed without it, it has to change nothing. Otherwise each start and end has
// to be within `error` of its place in `exact`.
fn expect_limited(columns: [Column], page_height: Int, spacing: Spacing, exact: [F64], error: F64) {
  most = max(spacing.idle_limit else panic("no limit"), spacing.min_gap)
  layout = lay_out(columns, page_height, spacing)
  unlimited = lay_out(columns, page_height, Spacing { min_gap: spacing.min_gap })
  expect layout.tallest_idle(columns) <= most
  if unlimited.tallest_idle(columns) <= most {
    expect layout == unlimited
  } else {
    expect_edges(layout, columns, exact, error)
  }
}

test "the layout with an idle limit is the plain model's, rounded" (
  plan: Plan,
  min_gap: SmallGap,
  idle_limit: SmallLimit,
  spare: u8,
) {
  set_time_limit(120s)
  columns = columns_of(plan)
  page_height = model.shortest_page(columns, min_gap) + 2 * Int(spare)
  exact = model.fairest_positions(columns, min_gap, page_height, idle_limit)
  expect_limited(columns, page_height, Spacing { min_gap, idle_limit }, exact, 0.5001)

  unit = 2_000_000
  spacing = Spacing { min_gap: min_gap * unit, idle_limit: idle_limit * unit }
  for step in [1us, 1_000_000h] {
    huge = magnified(plan, step, unit)
    expect_limited(huge, page_height * unit, spacing, exact.map(y => y * F64(unit)), 0.55)
  }
}

test "any idle limit is kept on any page that's tall enough without it" (
  tracks: List<List<(Duration, u32)>>,
  spare: u32,
  idle_limit: Length,
) {
  columns = extreme_columns(tracks, height_divisor: 64)
  [_, .., last] = model.times_in(columns) else return
  page_height = Length.of(min_height(columns) + spare / 2) else return
  layout = lay_out(columns, page_height, limited(idle_limit))
  expect layout.tallest_idle(columns) <= max(idle_limit, 1)
  expect layout.position_of(last) == Position(page_height)
}

test "a taller page can make an entry shorter" {
  columns = [
    column([entry(9h, 9h + 5m, 40), entry(9h + 5m, 10h + 5m, 60)]),
    column([entry(10h, 10h + 5m, 20)]),
    column([entry(10h, 11h + 30m, 60)]),
  ]

  expect edges(lay_out(columns, 101))[2] == (41, 100)
  expect edges(lay_out(columns, 151))[2..] == [(80, 100), (80, 151)]
}

test "an overnight entry leaves its night unlimited, until it's split by day" {
  whole = lay_out(two_days() + [column([entry(9h, 34h, 20)])], 300, limited(20))
  expect edges(whole) == [(0, 30), (270, 300), (0, 300)] and whole.squeezed.is_empty()

  by_day = column([entry(9h, 10h, 20), entry(33h, 34h, 20)])
  split = lay_out(two_days() + [by_day], 300, limited(20))
  expect edges(split) == [(0, 140), (160, 300), (0, 140), (160, 300)]
  expect split.squeezed == [Stretch { start: 10h, end: 33h, top: 140, bottom: 160 }]
}

test "columns may have no width, or the greatest there is" {
  narrowest = Column { entries: [entry(9h, 10h, 0)], width: 0 }
  narrow = lay_out([narrowest, narrowest], 1, Spacing { column_gap: 3 })
  expect narrow.rectangles.map(boxes => boxes[0].x) == [0, 3]

  widest = Column { ..narrowest, width: 0xffff_ffff }
  wide = lay_out([widest, widest, widest], 1, Spacing { column_gap: 0xffff_ffff })
  expect wide.rectangles[2][0].x == 17_179_869_180
}
