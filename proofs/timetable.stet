// The steps of `lay_out` only see the grid. This ties what they give to the caller's entries.

part of timetable

// Whether these positions are within any idle limit, and are the unlimited ones if those were.
spec fn is_limited_from(placed: [Int], unlimited: [Int], grid: Grid, spacing: Spacing) -> Bool {
  limit = spacing.idle_limit else return placed == unlimited
  most = max(limit, spacing.min_gap)
  limits.unspanned_are_within(placed, grid, most)
    and if limits.unspanned_are_within(unlimited, grid, most) { placed == unlimited }
}

proof fn layout_suits_columns(
  layout: Layout,
  unlimited: [Int],
  grid: Grid,
  columns: [Column],
  page_height: Length,
  spacing: Spacing,
) {
  spec scale = layout.axis
  spec min_gap = spacing.min_gap

  // What `Grid.new` gives.
  require lists_times(grid.times, columns) and has_needs_for(columns, grid)
  require every need in grid.needs { is_called_for(need, grid.times, columns, min_gap) }
  require every to in 1..grid.times.size {
    grid.needs.has(Need { from: to - 1, to, height: min_gap, entry: none })
  }

  // What `place_times`, `limit_idle_time` and `squeezed.find` give.
  require unlimited.size == grid.times.size
  require if unlimited.size > 1 and shares.covers_needs(grid, page_height) {
    shares.are_proportional(unlimited, grid.times, page_height)
  }

  require scale.times == grid.times and limits.is_placing(scale.positions, grid, page_height)
  require is_limited_from(scale.positions, unlimited, grid, spacing)
  require squeezed.lists_unspanned(layout.squeezed, grid, scale, grid.times.size - 1)

  claim layout.keeps_gaps(columns, min_gap) and layout.reports_squeezed(columns)
  claim layout.keeps_idle_limit(columns, spacing)
  claim layout.is_proportional_if_that_fits(columns, page_height, spacing)
  claim if spacing.allows_idle_heights(unlimited, grid.times, columns) {
    scale.positions == unlimited
  }

  shares.fit_covers_needs(grid, columns, page_height, min_gap)
  if spacing.idle_limit is some(limit) {
    most = max(limit, min_gap)
    shares.rounding_keeps_limit(unlimited, grid, columns, page_height, most)
    limits.grid_and_columns_agree(unlimited, grid, columns, min_gap, most)
    limits.grid_and_columns_agree(scale.positions, grid, columns, min_gap, most)
  }

  positions.needs_keep_gaps(grid, scale.positions, min_gap)
  squeezed.find_suits_columns(layout.squeezed, grid, scale, columns, min_gap)
  shares.none_is_squeezed(layout.squeezed, columns, scale, page_height)
}
