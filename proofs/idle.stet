// `find` only sees the grid's needs. This ties what it finds to the caller's entries.

part of idle

pub proof fn unspanned_is_idle(grid: Grid, columns: [Column], min_gap: Int) {
  require has_needs_for(columns, grid)
  require every need in grid.needs { is_called_for(need, grid.times, columns, min_gap) }
  claim every at in 0..grid.times.size - 1 {
    is_spanned(at, grid.needs) == not is_idle(grid.times[at], grid.times[at + 1], columns)
  }
}

// Whether there's a mark for each stretch, which says that no entry spans it.
pub spec fn marks_unspanned(marks: [Bool], grid: Grid) -> Bool {
  marks.size == max(grid.times.size - 1, 0)
    and every at, mark in marks { mark == not is_spanned(at, grid.needs) }
}

// Whether some entry's need spans the stretch that starts at this index.
pub spec fn is_spanned(at: Int, needs: [Need]) -> Bool {
  any need in needs { need.entry is not none and need.from <= at < need.to }
}

spec fn are_latest_ends(ends: [Int], needs: [Need]) -> Bool {
  (every need in needs {
    need.entry is none or (need.from < ends.size and need.to <= ends[need.from])
  })
    and every from, to in ends {
      to == 0 or any need in needs {
        need.entry is not none and need.from == from and need.to == to
      }
    }
}
