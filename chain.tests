import ./samples { column, entry, id }

fn chain_for(columns: [Column], min_gap: Int) -> List<Link> {
  grid = Grid(columns, min_gap)
  longest(grid, positions.highest(grid))
}

test "a chain crosses columns and idle time, and leaves out what has room to spare" {
  left = column([entry(9h, 10h, 40), entry(10h, 11h, 10), entry(12h, 13h, 20)])
  right = column([entry(9h, 10h, 15), entry(10h, 11h, 30)])
  expect chain_for([left, right], 3) == [
    Link { start: 9h, end: 10h, height: 40, entry: id(0, 0) },
    Link { start: 10h, end: 11h, height: 30, entry: id(1, 1) },
    Link { start: 11h, end: 12h, height: 3, entry: none },
    Link { start: 12h, end: 13h, height: 20, entry: id(0, 2) },
  ]
}

test "an entry is named rather than a gap of the same height" {
  expect chain_for([column([entry(9h, 10h, 3)])], 3).map(link => link.entry) == [some(id(0, 0))]
}

test "the message lists the chain" {
  chain = chain_for([column([entry(9h, 10h, 40), entry(11h, 12h, 20)])], 3)
  expect "{TooShort { page_height: 50, needed: 63, chain }}"
    == "the page's height is 50, but 63 is needed for "
      + "entry 0 of column 0 (40), a gap (3), entry 1 of column 0 (20)"
}
