test "columns share their times, and each entry and gap becomes a need" {
  grid = Grid(
    [
      Column { entries: [Entry { start: 10h, end: 12h, height: 30 }] },
      Column { entries: [Entry { start: 9h, end: 10h, height: 50 }] },
    ],
    2,
  )

  expect grid.times == [9h, 10h, 12h]
  expect grid.needs == [
    Need { from: 0, to: 1, height: 2, entry: none },
    Need { from: 0, to: 1, height: 50, entry: EntryId { column: 1, index: 0 } },
    Need { from: 1, to: 2, height: 2, entry: none },
    Need { from: 1, to: 2, height: 30, entry: EntryId { column: 0, index: 0 } },
  ]
}

test "no entries make an empty grid" {
  grid = Grid([Column { entries: [] }], 1)
  expect grid.times.is_empty() and grid.needs.is_empty()
}
