// Finds the stretches in which no column has an entry.
//
// Code only learns this from `find`, and calls its list `idle_after`. Claims say it with `is_idle`,
// which goes by the caller's entries.

part proofs/idle

import ./entries { Column }
import ./grid { Grid, Need, has_needs_for, is_called_for }

// Returns, for each time but the last, whether it's idle from then until the next.
pub fn find(grid: Grid) -> List<Bool> {
  claim flags_unspanned(result, grid)

  // For each time, the index of the latest end of the entries that start then.
  var latest_ends = List.filled(grid.times.size, 0)
  for at, need in grid.needs {
    invariant latest_ends.size == grid.times.size and are_latest_ends(latest_ends, grid.needs[..at])

    if need.entry is not none {
      latest_ends[need.from] = max(latest_ends[need.from], need.to)
    }
  }

  var idle_after = List<Bool>(), busy_until = 0
  for at in 0..grid.times.size - 1 {
    invariant every from in 0..at { latest_ends[from] <= busy_until }
    invariant busy_until == 0 or any from in 0..at { latest_ends[from] == busy_until }

    busy_until = max(busy_until, latest_ends[at])

    // An entry spans this stretch just if one that has started by now ends later.
    prove (busy_until > at) == is_spanned(at, grid.needs)
    idle_after.push(busy_until <= at)
  }

  idle_after
}

// Whether no entry has any of the time between these two.
pub spec fn is_idle(start: Duration, end: Duration, columns: [Column]) -> Bool {
  every column in columns {
    every entry in column.entries { entry.end <= start or end <= entry.start }
  }
}
