import ./entries { Column }
import ./model
import ./samples { Plan, SmallGap, column, columns_of, entry }

fn wishes_for(columns: [Column], page_height: Int) -> List<Int> {
  wishes(Grid(columns, 1), page_height)
}

test "spare room goes to the long lunch, until it has the short talk's scale" {
  day = [column([entry(9h, 9h + 5m, 60), entry(9h + 5m, 11h + 5m, 20)])]
  expect wishes_for(day, 80) == [0, 60, 80]
  expect wishes_for(day, 500) == [0, 60, 500]
  expect wishes_for(day, 1500) == [0, 60, 1500]
  expect wishes_for(day, 3000) == [0, 120, 3000]
}

test "a tall entry's height is spread evenly over the times within it" {
  tall = column([entry(9h, 10h, 120), entry(10h, 20h, 0)])
  short = column([entry(9h + 15m, 9h + 55m, 0)])
  expect wishes_for([tall, short], 220) == [0, 30, 110, 120, 220]
}

test "within a tall entry, a stretch that needs more gets it, and the others share the rest" {
  tall = column([entry(9h, 10h, 120), entry(10h, 20h, 0)])
  short = column([entry(9h + 10m, 9h + 20m, 70)])
  expect wishes_for([tall, short], 220) == [0, 10, 80, 120, 220]
}

test "a held stretch keeps its height, and the others share the rest" {
  grid = Grid([column([entry(9h, 10h, 0), entry(11h, 12h, 0), entry(33h, 35h, 0)])], 1)
  expect wishes(grid, 120, Map.of_pairs([(3, 20)])) == [0, 20, 40, 60, 80, 120]
  expect wishes(grid, 120, Map.of_pairs([(1, 20), (3, 20)])) == [0, 20, 40, 60, 80, 120]
  expect wishes(grid, 440, Map.of_pairs([(1, 20), (3, 20)])) == [0, 100, 120, 220, 240, 440]
}

test "rounding doesn't pile up at one end" {
  hours = column(List.filled_by(4, at => entry(1h * at, 1h * (at + 1), 0)))
  expect wishes_for([hours], 10) == [0, 3, 5, 8, 10]
}

test "the wishes are the plain model's, rounded" (plan: Plan, min_gap: SmallGap, spare: u8) {
  set_time_limit(120s)
  columns = columns_of(plan)
  page_height = model.shortest_page(columns, min_gap) + spare
  wished = wishes(Grid(columns, min_gap), page_height)
  exact = model.fairest_positions(columns, min_gap, page_height)
  expect wished.size == exact.size
  for at, y in exact { expect (F64(wished[at]) - y).abs() <= 0.5001 }
}
