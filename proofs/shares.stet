// Why rounding a proportional scale takes no room from an entry, a gap or an idle stretch.

part of shares

// Whether each need's share of the page is at least its height.
pub spec fn covers_needs(grid: Grid, page_height: Int) -> Bool {
  every need in grid.needs {
    need.height * span(grid.times)
      <= page_height * (grid.times[need.to].micros() - grid.times[need.from].micros())
  }
}

pub proof fn fit_covers_needs(grid: Grid, columns: [Column], page_height: Int, min_gap: Int) {
  require every need in grid.needs { is_called_for(need, grid.times, columns, min_gap) }
  claim if would_fit(grid.times, columns, page_height, min_gap) { covers_needs(grid, page_height) }
}

pub proof fn rounding_keeps_needs(placed: [Int], grid: Grid, page_height: Length) {
  require grid.times.size > 1 and covers_needs(grid, page_height)
  require are_proportional(placed, grid.times, page_height)
  claim meets(placed, grid.needs)
  claim fills(placed, page_height) and every position in placed { 0 <= position <= page_height }
}

pub proof fn rounding_keeps_limit(
  placed: [Int],
  grid: Grid,
  columns: [Column],
  page_height: Length,
  limit: Length,
) {
  claim if are_proportional(placed, grid.times, page_height)
      and idle_shares_are_within(grid.times, columns, page_height, limit) {
    limits.idle_time_is_within(placed, grid.times, columns, limit)
  }
}

pub proof fn none_is_squeezed(found: [Stretch], columns: [Column], scale: Axis, page_height: Int) {
  require squeezed.lists_squeezed(found, columns, scale) and fills(scale.positions, page_height)
  claim if are_proportional(scale.positions, scale.times, page_height) { found.size == 0 }
}
