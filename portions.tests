import ./samples { column, entry }

fn contents_of(columns: [Column], breaks: [Duration]) -> List<List<Column>> {
  cut(columns, breaks).map(portion => portion.contents(columns))
}

test "an entry is cut at each break inside it, and every piece has its full height" {
  expect contents_of([column([entry(9h, 11h, 70)])], [10h + 15m, 9h + 30m]) == [
    [column([entry(9h, 9h + 30m, 70)])],
    [column([entry(9h + 30m, 10h + 15m, 70)])],
    [column([entry(10h + 15m, 11h, 70)])],
  ]
}

test "a portion keeps every column and its width, and the caller's order of entries" {
  columns = [
    Column { entries: [entry(12h, 13h, 1), entry(10h, 11h, 2), entry(9h, 10h, 3)], width: 80 },
    Column { entries: [entry(11h, 12h, 4)], width: 20 },
  ]

  expect cut(columns, [11h]).map(portion => portion.indexes) == [[[1, 2], []], [[0], [0]]]
  expect contents_of(columns, [11h])[0] == [
    Column { entries: [entry(10h, 11h, 2), entry(9h, 10h, 3)], width: 80 },
    Column { entries: [], width: 20 },
  ]
}

test "repeated breaks, and those with nothing between them, add no portions" {
  expect contents_of([column([entry(9h, 10h, 1), entry(33h, 34h, 2)])], [48h, 24h, 9h, 24h, 20h])
    == [[column([entry(9h, 10h, 1)])], [column([entry(33h, 34h, 2)])]]
  expect cut([column([])], [9h]).is_empty()
}

test "an entry may run from the earliest time there is to the latest" (time: Duration) {
  expect -latest <= time <= latest
  always = [column([entry(-latest, latest, 1)])]
  expect contents_of(always, [latest, -latest]) == [always]
}
