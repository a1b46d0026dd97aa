// `find` only sees the grid's needs. This ties what it finds to the caller's entries.

part of squeezed

pub proof fn find_suits_columns(
  found: [Stretch],
  grid: Grid,
  scale: Axis,
  columns: [Column],
  min_gap: Int,
) {
  require scale.times == grid.times and lists_unspanned(found, grid, scale, grid.times.size - 1)
  require has_needs_for(columns, grid)
  require every need in grid.needs { is_called_for(need, grid.times, columns, min_gap) }
  claim lists_squeezed(found, columns, scale)

  idle.unspanned_is_idle(grid, columns, min_gap)
}

// Whether these are the stretches, of the first `count`, that no entry spans and that lack their
// share.
pub spec fn lists_unspanned(found: [Stretch], grid: Grid, scale: Axis, count: Int) -> Bool {
  (count <= 0 or count < scale.times.size)
    and are_in_order(found)
    and (every stretch in found {
      any at in 0..count { stretch == scale.stretch(at) }
    })
    and every at in 0..count {
      found.has(scale.stretch(at))
        == (not is_spanned(at, grid.needs) and lacks_share(scale.stretch(at), scale))
    }
}
