// `find` only sees the grid's needs. This ties what it finds to the caller's entries.

part of squeezed

pub proof fn unspanned_is_idle(
  found: [Stretch],
  grid: Grid,
  scale: Axis,
  columns: [Column],
  min_gap: Int,
) {
  require scale.times == grid.times and lists_unspanned(found, grid, scale, grid.times.size - 1)
  require has_needs_for(columns, grid)
  require every need in grid.needs { is_called_for(need, grid.times, columns, min_gap) }
  claim lists_squeezed(found, columns, scale)

  prove every at in 0..grid.times.size - 1 {
    is_spanned(at, grid.needs) == not is_idle(scale.stretch(at), columns)
  }
}

// Whether these are the stretches, of the first `count`, that no entry spans and that lack their
// share.
spec fn lists_unspanned(found: [Stretch], grid: Grid, scale: Axis, count: Int) -> Bool {
  (count <= 0 or count < scale.times.size)
    and is_in_order(found)
    and (every stretch in found {
      any at in 0..count { stretch == scale.stretch(at) }
    })
    and every at in 0..count {
      found.has(scale.stretch(at))
        == (not is_spanned(at, grid.needs) and lacks_share(scale.stretch(at), scale))
    }
}

// Whether some entry's need spans the stretch that starts at this index.
spec fn is_spanned(at: Int, needs: [Need]) -> Bool {
  any need in needs { need.entry is not none and need.from <= at < need.to }
}

spec fn are_latest_ends(ends: [Int], needs: [Need]) -> Bool {
  (every need in needs {
    need.entry is none or (need.from < ends.size and need.to <= ends[need.from])
  })
    and every from, to in ends {
      to == 0 or any need in needs {
        need.entry is not none and need.from == from and need.to == to
      }
    }
}
