import ./entries { Column }
import ./model
import ./samples { Plan, SmallGap, SmallLimit, column, columns_of, entry }

fn reached_in(columns: [Column], limit: Length, page_height: Length) -> List<Size> {
  grid = Grid(columns, 1)
  reached(grid, idle.find(grid), limit, page_height).keys().sorted()
}

test "as the page grows, the night reaches the limit, then lunch, and then the coffee break" {
  days = [column([9h, 10h + 15m, 12h + 15m, 33h].map(start => entry(start, start + 1h, 20)))]
  expect reached_in(days, 40, 122) == []
  expect reached_in(days, 40, each(124, 249)) == [5]
  expect reached_in(days, 40, each(250, 759)) == [3, 5]
  expect reached_in(days, 40, each(760, 0xffff_ffff)) == [1, 3, 5]
}

test "a tall entry leaves less room for an idle stretch to reach the limit" {
  day = [column([entry(9h, 10h, 0), entry(11h, 12h, 0)]), column([entry(9h, 10h, 100)])]
  expect reached_in(day, 10, 119) == []
  expect reached_in(day, 10, 120) == [1]
}

expect reached_in([column([entry(9h, 10h, 0)])], 1, 100) == []
expect reached_in([], 1, 100) == []

test "what's over the limit goes to the entries below" {
  is_idle = [false, true, false, true, false]
  expect trim([0, 30, 51, 90, 109, 200], is_idle, 20) == [0, 30, 50, 90, 109, 200]
}

test "holding the stretches that reach the limit gives the plain model's positions, rounded" (
  plan: Plan,
  min_gap: SmallGap,
  above_gap: SmallLimit,
  spare: u8,
) {
  set_time_limit(120s)
  columns = columns_of(plan)
  grid = Grid(columns, min_gap)
  limit = min_gap + above_gap
  page_height = model.shortest_page(columns, min_gap) + 2 * Int(spare)
  wished = proportion.wishes(grid, page_height, reached(grid, idle.find(grid), limit, page_height))
  exact = model.fairest_positions(columns, min_gap, page_height, limit)
  expect wished.size == exact.size
  for at, y in exact { expect (F64(wished[at]) - y).abs() <= 0.5001 }
}
