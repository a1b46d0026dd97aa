// `find` only sees the grid's needs. This ties what it finds to the caller's entries.

part of idle

pub proof fn unspanned_is_idle(grid: Grid, columns: [Column], min_gap: Int) {
  require has_needs_for(columns, grid)
  require every need in grid.needs { is_called_for(need, grid.times, columns, min_gap) }
  claim every at in 0..grid.times.size - 1 {
    is_spanned(at, grid.needs) == not is_idle(grid.times[at], grid.times[at + 1], columns)
  }
}

// Whether there's a flag for each stretch, which is true just if no entry spans it.
pub spec fn flags_unspanned(idle_after: [Bool], grid: Grid) -> Bool {
  idle_after.size == max(grid.times.size - 1, 0)
    and every at, flag in idle_after { flag == not is_spanned(at, grid.needs) }
}

// Whether some entry's need spans the stretch that starts at this index. A stretch that's
// *unspanned* is an idle one, as the grid sees it.
pub spec fn is_spanned(at: Int, needs: [Need]) -> Bool {
  any need in needs { need.entry is not none and need.from <= at < need.to }
}

spec fn are_latest_ends(ends: [Int], needs: [Need]) -> Bool {
  (every need in needs {
    need.entry is none or (need.from < ends.size and need.to <= ends[need.from])
  })
    and every from, to in ends {
      to == 0 or any need in needs {
        need.entry is not none and need.from == from and need.to == to
      }
    }
}
