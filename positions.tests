import ./samples { column, entry }

test "even wild wishes are settled so that they fill the page" {
  grid = Grid([column([entry(9h, 10h, 30), entry(10h, 11h, 20)])], 1)
  expect settle(grid, highest(grid), 100, [10, 60, 90]) == [0, 60, 100]
  expect settle(grid, highest(grid), 100, [500, 500, -7]) == [0, 80, 100]
  expect settle(grid, highest(grid), 100, [-7, -7, 500]) == [0, 30, 100]
}
