fn entry(start: Duration, end: Duration) -> Entry { Entry { start, end, height: 10 } }

test "entries may touch, come in any order, and share time with other columns" {
  check_columns([
    Column { entries: [entry(10h, 11h), entry(9h, 10h)] },
    Column { entries: [] },
    Column { entries: [entry(9h, 11h)] },
  ])
}

test "an entry has to end after it starts" {
  columns = [Column { entries: [entry(8h, 9h), entry(10h, each(10h, 9h))] }]
  expect check_columns(columns) fails :no_duration(EntryId { column: 0, index: 1 })
}

test "an overlap names both entries, the earlier one first" {
  columns = [
    Column { entries: [] },
    Column { entries: [entry(10h, 11h), entry(14h, 15h), entry(9h, each(10h + 1us, 11h, 12h))] },
  ]

  expect check_columns(columns) fails :overlap(
    EntryId { column: 1, index: 2 },
    EntryId { column: 1, index: 0 },
  )
}

expect "{BadEntry.no_duration(EntryId { column: 1, index: 2 })}"
  == "entry 2 of column 1 doesn't end after it starts"

expect "{BadEntry.overlap(EntryId { column: 0, index: 3 }, EntryId { column: 0, index: 1 })}"
  == "entry 3 of column 0 overlaps entry 1 of column 0"
