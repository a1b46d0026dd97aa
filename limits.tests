// The idle limit on one page, first through `lay_out` and then step by step.
import ./model
import ./readings { edges, expect_edges }
import ./samples {
  Plan, SmallGap, SmallLimit, column, columns_of, entry, extreme_columns, limited, magnified,
  two_days,
}
import ./timetable {
  EntryId, Layout, Link, Position, Spacing, Stretch, TooShort, lay_out, min_height,
}

// ## Examples

test "a night stops at the idle limit, and the marks and mappings follow" {
  expect edges(lay_out(two_days(), 300)) == [(0, 30), (270, 300)]

  layout = lay_out(two_days(), 300, limited(20))
  expect edges(layout) == [(0, 140), (160, 300)]
  expect layout.squeezed == [Stretch { start: 10h, end: 33h, top: 140, bottom: 160 }]
  expect layout.position_of(21h + 30m) == Position(150)
  expect layout.time_at(Position(150)) == 21h + 30m
  expect layout.hour_marks(14).map(mark => (mark.time, mark.position))
    == [(9h, Position(0)), (10h, Position(140)), (33h, Position(160)), (34h, Position(300))]
}

test "the idle limit comes before proportion" {
  day = [column([entry(9h, 10h, 60), entry(12h, 14h, 20)])]
  tight = lay_out(day, 300, limited(30))
  expect edges(tight) == [(0, 90), (120, 300)]
  expect tight.squeezed == [Stretch { start: 10h, end: 12h, top: 90, bottom: 120 }]

  loose = lay_out(day, 300, limited(each(120, 500, 0xffff_ffff)))
  expect edges(loose) == [(0, 60), (180, 300)] and loose.squeezed.is_empty()
}

test "the room that the limit frees goes to the most squeezed" {
  days = [column([entry(9h, 9h + 5m, 60), entry(9h + 5m, 10h + 5m, 20), entry(33h, 35h, 20)])]
  expect edges(lay_out(days, 260, limited(20))) == [(0, 60), (60, 120), (140, 260)]
}

test "each idle stretch is limited on its own" {
  days = [column([9h, 10h + 15m, 12h + 15m, 33h].map(start => entry(start, start + 1h, 20)))]
  layout = lay_out(days, 420, limited(40))
  expect edges(layout) == [(0, 80), (100, 180), (220, 300), (340, 420)]
  expect layout.squeezed == [Stretch { start: 13h + 15m, end: 33h, top: 300, bottom: 340 }]
}

test "time that's idle in only one column isn't limited" {
  day = [column([entry(9h, 10h, 20), entry(12h, 13h, 20)]), column([entry(10h, 12h, 20)])]
  layout = lay_out(day, 200, limited(10))
  expect edges(layout) == [(0, 50), (150, 200), (50, 150)] and layout == lay_out(day, 200)
}

test "an overnight entry leaves its night unlimited, until it's split by day" {
  whole = lay_out(two_days() + [column([entry(9h, 34h, 20)])], 300, limited(20))
  expect edges(whole) == [(0, 30), (270, 300), (0, 300)] and whole.squeezed.is_empty()

  by_day = column([entry(9h, 10h, 20), entry(33h, 34h, 20)])
  split = lay_out(two_days() + [by_day], 300, limited(20))
  expect edges(split) == [(0, 140), (160, 300), (0, 140), (160, 300)]
  expect split.squeezed == [Stretch { start: 10h, end: 33h, top: 140, bottom: 160 }]
}

test "the idle limit changes nothing on a tight page" {
  spacing = each(Spacing {}, limited(20))
  expect min_height(two_days(), spacing) == 61
  expect edges(lay_out(two_days(), 70, spacing)) == [(0, 30), (40, 70)]
  expect lay_out(two_days(), 60, spacing) fails TooShort {
    page_height: 60,
    needed: 61,
    chain: [
      Link { start: 9h, end: 10h, height: 30, entry: some(EntryId { column: 0, index: 0 }) },
      Link { start: 10h, end: 33h, height: 1, entry: none },
      Link { start: 33h, end: 34h, height: 30, entry: some(EntryId { column: 0, index: 1 }) },
    ],
  }
}

test "an idle stretch keeps min_gap under a smaller limit" {
  expect edges(lay_out(two_days(), 301, limited(0))) == [(0, 150), (151, 301)]
  expect edges(lay_out(two_days(), 61, limited(0))) == [(0, 30), (31, 61)]

  spacing = Spacing { min_gap: 4, idle_limit: each(0, 3, 4) }
  expect min_height(two_days(), spacing) == 64
  expect edges(lay_out(two_days(), 300, spacing)) == [(0, 148), (152, 300)]
}

test "a stretch that's rounded down to the limit hasn't passed it" {
  // The break's share is 20.4. Holding it at 20 would move the first entry's end from 20.4 to 20.5.
  day = [column([entry(9h, 10h, 0), entry(10h, 11h, 0), entry(12h, 14h, 0)])]
  expect edges(lay_out(day, 102, each(Spacing {}, limited(20)))) == [(0, 20), (20, 41), (61, 102)]
}

test "no entries need no limit" {
  expect lay_out([column([])], each(0, 100), limited(0)).rectangles == [[]]
}

// ## Generated timetables

fn tallest_idle(layout: Layout, columns: [Column]) -> Int {
  times = model.times_in(columns)
  var tallest = 0
  for at in 1..times.size {
    top = layout.position_of(times[at - 1])?.whole else panic("no top")
    bottom = layout.position_of(times[at])?.whole else panic("no bottom")
    if model.is_idle(columns, times[at - 1], times[at]) { tallest = max(tallest, bottom - top) }
  }

  tallest
}

// If the limit isn't passed without it, it has to change nothing. Otherwise each start and end has
// to be within `error` of its place in `exact`.
fn expect_limited(columns: [Column], page_height: Int, spacing: Spacing, exact: [F64], error: F64) {
  most = max(spacing.idle_limit else panic("no limit"), spacing.min_gap)
  layout = lay_out(columns, page_height, spacing)
  unlimited = lay_out(columns, page_height, Spacing { min_gap: spacing.min_gap })
  expect tallest_idle(layout, columns) <= most
  if tallest_idle(unlimited, columns) <= most {
    expect layout == unlimited
  } else {
    expect_edges(layout, columns, exact, error)
  }
}

test "the layout with an idle limit is the plain model's, rounded" (
  plan: Plan,
  min_gap: SmallGap,
  idle_limit: SmallLimit,
  spare: u8,
) {
  set_time_limit(120s)
  columns = columns_of(plan)
  page_height = model.shortest_page(columns, min_gap) + 2 * Int(spare)
  exact = model.fairest_positions(columns, min_gap, page_height, idle_limit)
  expect_limited(columns, page_height, Spacing { min_gap, idle_limit }, exact, 0.5001)

  unit = 2_000_000
  spacing = Spacing { min_gap: min_gap * unit, idle_limit: idle_limit * unit }
  for step in [1us, 1_000_000h] {
    huge = magnified(plan, step, unit)
    expect_limited(huge, page_height * unit, spacing, exact.map(y => y * F64(unit)), 0.55)
  }
}

test "any idle limit is kept on any page that's tall enough without it" (
  tracks: List<List<(Duration, u32)>>,
  spare: u32,
  idle_limit: Length,
) {
  columns = extreme_columns(tracks, height_divisor: 64)
  [_, .., last] = model.times_in(columns) else return
  page_height = Length.of(min_height(columns) + spare / 2) else return
  layout = lay_out(columns, page_height, limited(idle_limit))
  expect tallest_idle(layout, columns) <= max(idle_limit, 1)
  expect layout.position_of(last) == Position(page_height)
}

// ## The steps

fn reached_in(columns: [Column], limit: Length, page_height: Length) -> List<Size> {
  grid = Grid(columns, 1)
  reached(grid, idle.find(grid), limit, page_height).keys().sorted()
}

test "as the page grows, the night reaches the limit, then lunch, and then the coffee break" {
  days = [column([9h, 10h + 15m, 12h + 15m, 33h].map(start => entry(start, start + 1h, 20)))]
  expect reached_in(days, 40, 122) == []
  expect reached_in(days, 40, each(124, 249)) == [5]
  expect reached_in(days, 40, each(250, 759)) == [3, 5]
  expect reached_in(days, 40, each(760, 0xffff_ffff)) == [1, 3, 5]
}

test "a tall entry leaves less room for an idle stretch to reach the limit" {
  day = [column([entry(9h, 10h, 0), entry(11h, 12h, 0)]), column([entry(9h, 10h, 100)])]
  expect reached_in(day, 10, 119) == []
  expect reached_in(day, 10, 120) == [1]
}

expect reached_in([column([entry(9h, 10h, 0)])], 1, 100) == []
expect reached_in([], 1, 100) == []

test "what's over the limit goes to the entries below" {
  idle_after = [false, true, false, true, false]
  expect trim([0, 30, 51, 90, 109, 200], idle_after, 20) == [0, 30, 50, 90, 109, 200]
}

test "holding the stretches that reach the limit gives the plain model's positions, rounded" (
  plan: Plan,
  min_gap: SmallGap,
  above_gap: SmallLimit,
  spare: u8,
) {
  set_time_limit(120s)
  columns = columns_of(plan)
  grid = Grid(columns, min_gap)
  limit = min_gap + above_gap
  page_height = model.shortest_page(columns, min_gap) + 2 * Int(spare)
  wished = proportion.wishes(grid, page_height, reached(grid, idle.find(grid), limit, page_height))
  exact = model.fairest_positions(columns, min_gap, page_height, limit)
  expect wished.size == exact.size
  for at, y in exact { expect (F64(wished[at]) - y).abs() <= 0.5001 }
}
