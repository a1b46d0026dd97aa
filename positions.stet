// Finds positions for a grid's times that meet all of its needs.

import ./grid { Gap, Grid, Need, is_rising }

// Returns each time's position when everything is as close to the top of the page as it can be.
pub fn highest(grid: Grid) -> List<Int> {
  claim is_highest(result, grid)

  var positions = List.filled(grid.times.size, 0)
  for at, need in grid.needs {
    // No later need ends at an earlier one's `from`, so a need that has been met stays met.
    invariant positions.size == grid.times.size and meets(positions, grid.needs[..at])
    invariant every to, position in positions {
      position == 0 or is_held_down(to, positions, grid.needs[..at])
    }

    positions[need.to] = max(positions[need.to], positions[need.from] + need.height)
  }

  positions
}

// Returns positions that fill the page and meet every need, whatever was wished for. Wishes that
// already do so are granted.
pub fn settle(grid: Grid, highest: [Int], page_height: Int, wishes: [Int]) -> List<Int> {
  proved require is_highest(highest, grid) and extent(highest) <= page_height
  require wishes.size == highest.size
  claim result.size == grid.times.size and meets(result, grid.needs)
  claim every position in result { 0 <= position <= page_height }
  claim if result.size > 1 { fills(result, page_height) }
  spec is_fair = meets(wishes, grid.needs)
    and fills(wishes, page_height)
    and every at, wish in wishes { highest[at] <= wish <= page_height }
  claim if is_fair { result == wishes }

  var positions = List.filled_by(wishes.size, at => min(max(wishes[at], highest[at]), page_height))
  if positions.size > 1 {
    positions[0] = 0
    positions[positions.size - 1] = page_height
  }

  proof needs_keep_order(grid, highest)
  for need in reverse grid.needs {
    // `highest` meets every need, so no need can pull a position above it, or off the page.
    invariant every i in 0..positions.size { highest[i] <= positions[i] <= page_height }

    // Nothing can pull the first time above 0, and no need starts at the last.
    invariant if positions.size > 1 { fills(positions, page_height) }

    positions[need.from] = min(positions[need.from], positions[need.to] - need.height)
  }

  positions
}

// The distance from the first position, which is 0, to the last.
pub fn extent(positions: [Int]) -> Int { positions.last() else 0 }

pub spec fn meets(positions: [Int], needs: [Need]) -> Bool {
  every need in needs {
    need.from < need.to < positions.size
      and positions[need.from] + need.height <= positions[need.to]
  }
}

pub spec fn fills(positions: [Int], page_height: Int) -> Bool {
  positions.size == 0 or (positions[0] == 0 and positions[positions.size - 1] == page_height)
}

pub spec fn is_highest(positions: [Int], grid: Grid) -> Bool {
  positions.size == grid.times.size
    and meets(positions, grid.needs)
    and (every position in positions { position >= 0 })
    and (positions.size == 0 or positions[0] == 0)
    and every to in 1..positions.size { is_held_down(to, positions, grid.needs) }
}

// Whether some need keeps the time at index `to` from being any higher.
pub spec fn is_held_down(to: Int, positions: [Int], needs: [Need]) -> Bool {
  any need in needs {
    need.to == to
      and need.from < to < positions.size
      and positions[need.from] + need.height == positions[to]
  }
}

// Since neighboring times have a gap between them, meeting the needs puts later times lower.
pub proof fn needs_keep_order(grid: Grid, positions: [Int]) {
  require positions.size == grid.times.size and meets(positions, grid.needs)
  claim is_rising(positions)
}

pub proof fn needs_keep_gaps(grid: Grid, positions: [Int], min_gap: Gap) {
  require positions.size == grid.times.size and meets(positions, grid.needs)
  require every to in 1..grid.times.size {
    grid.needs.has(Need { from: to - 1, to, height: min_gap, entry: none })
  }

  claim every j, below in positions {
    every i in 0..j { below - positions[i] >= min_gap }
  }
}
