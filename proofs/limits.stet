// Why trimming an idle stretch takes no room from an entry or a gap, and leaves the page filled.

part of limits

// Whether these are positions for the grid's times, which meet its needs and fill the page.
pub spec fn is_placing(placed: [Int], grid: Grid, page_height: Int) -> Bool {
  placed.size == grid.times.size
    and meets(placed, grid.needs)
    and (every position in placed { 0 <= position <= page_height })
    and (placed.size <= 1 or fills(placed, page_height))
}

// Whether each stretch that no entry spans is within the limit.
pub spec fn unspanned_are_within(placed: [Int], grid: Grid, limit: Int) -> Bool {
  every at in 0..placed.size - 1 {
    is_spanned(at, grid.needs) or placed[at + 1] - placed[at] <= limit
  }
}

// Whether each gap is within the limit, and there's an entry at the end to take up what's left.
pub spec fn can_be_kept(grid: Grid, limit: Int) -> Bool {
  (every need in grid.needs {
    need.entry is not none or (need.to == need.from + 1 and need.height <= limit)
  }) and (grid.times.size <= 1 or is_spanned(grid.times.size - 2, grid.needs))
}

// A limit as small as the gap can be kept, and so any greater one can too.
pub proof fn limit_can_be_kept(grid: Grid, columns: [Column], min_gap: Int) {
  require lists_times(grid.times, columns) and has_needs_for(columns, grid)
  require every need in grid.needs { is_called_for(need, grid.times, columns, min_gap) }
  claim can_be_kept(grid, min_gap)
}

// An entry starts or ends at each time, so only neighbors can have nothing between them.
pub proof fn grid_and_columns_agree(
  placed: [Int],
  grid: Grid,
  columns: [Column],
  min_gap: Int,
  limit: Int,
) {
  require lists_times(grid.times, columns) and has_needs_for(columns, grid)
  require every need in grid.needs { is_called_for(need, grid.times, columns, min_gap) }
  require placed.size == grid.times.size
  claim unspanned_are_within(placed, grid, limit)
    == idle_time_is_within(placed, grid.times, columns, limit)

  idle.unspanned_is_idle(grid, columns, min_gap)
  prove every j in 0..grid.times.size {
    every i in 0..j - 1 {
      is_boundary(grid.times[i + 1], columns)
        and not idle.is_idle(grid.times[i], grid.times[j], columns)
    }
  }
}

// Whether the idle stretches among the first `count` have been trimmed, and nothing else has moved.
spec fn is_trimmed(
  trimmed: [Int],
  placed: [Int],
  idle_after: [Bool],
  limit: Int,
  count: Int,
) -> Bool {
  trimmed.size == placed.size and every at, position in trimmed {
    if 0 < at <= count and idle_after.get(at - 1) == true {
      position == min(placed[at], trimmed[at - 1] + limit)
    } else {
      position == placed[at]
    }
  }
}

proof fn trimming_keeps_needs(
  trimmed: [Int],
  placed: [Int],
  idle_after: [Bool],
  grid: Grid,
  page_height: Int,
  limit: Length,
) {
  require flags_unspanned(idle_after, grid) and can_be_kept(grid, limit)
  require is_placing(placed, grid, page_height)
  require is_trimmed(trimmed, placed, idle_after, limit, idle_after.size)
  claim is_placing(trimmed, grid, page_height) and unspanned_are_within(trimmed, grid, limit)
}
