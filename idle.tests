import ./samples { column, entry }

test "a stretch is only idle if it's idle in every column" {
  talks = column([entry(9h, 10h, 0), entry(13h, 14h, 0)])
  expect find(Grid([talks], 1)) == [false, true, false]
  expect find(Grid([talks, column([entry(9h, 12h, 0)])], 1)) == [false, false, true, false]
  expect find(Grid([talks, column([entry(8h, 15h, 0)])], 1)) == [false, false, false, false, false]
}

expect find(Grid([], 1)).is_empty()
