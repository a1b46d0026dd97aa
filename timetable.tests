import ./model
import ./samples { Plan, column, columns_of, entry }

type SmallGap = Int where 1 <= it <= 8

test "simultaneous entries share their room, and successive ones add up" {
  left = column([entry(9h, 10h, 40), entry(10h, 11h, 10)])
  right = column([entry(9h, 10h, 15), entry(10h, 11h, 30)])
  expect min_height([left]) == 50
  expect min_height([left, right]) == 70
}

test "different times are a gap apart, even in different columns" {
  columns = [column([entry(9h, 10h, 40)]), column([entry(9h + 1m, 10h + 1m, 40)])]
  expect min_height(columns) == 41
  expect min_height(columns, Spacing { min_gap: 6 }) == 46
  expect min_height(columns, Spacing { min_gap: 30 }) == 90
}

expect min_height([]) == 0
expect min_height([column([entry(9h, 9h, 5)])]) fails :no_duration(_)

test "the shortest page is the plain model's" (plan: Plan, min_gap: SmallGap) {
  columns = columns_of(plan)
  expect min_height(columns, Spacing { min_gap }) == model.shortest_page(columns, min_gap)
}
