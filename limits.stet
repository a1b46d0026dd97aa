// Keeps idle stretches within the caller's limit.
//
// No entry crosses an idle stretch, so every chain of needs down the page passes through all of
// them. They therefore grow at one scale, and the longest are the first to reach the limit.

import ./entries { Length }
import ./grid { Grid }
import ./idle
import ./positions
import ./proportion

// Returns the positions that the times would have with no limit, unless an idle stretch passes it
// there. In that case the spare room is spent again. The limit can't be less than the grid's gap.
pub fn apply(
  grid: Grid,
  highest: [Int],
  page_height: Length,
  limit: Length,
  take unlimited: List<Int>,
) -> List<Int> {
  is_idle = idle.find(grid)
  if not is_passed(unlimited, is_idle, limit) { return unlimited }

  wishes = proportion.wishes(grid, page_height, reached(grid, is_idle, limit, page_height))
  trim(positions.settle(grid, highest, page_height, wishes), is_idle, limit)
}

fn is_passed(placed: [Int], is_idle: [Bool], limit: Length) -> Bool {
  for at in 0..is_idle.size {
    if is_idle[at] and placed[at + 1] - placed[at] > limit { return true }
  }

  false
}

// Floats can round the two ends of a stretch different ways. This gives whatever is over the limit
// to the entries that start below it.
fn trim(take placed: List<Int>, is_idle: [Bool], limit: Length) -> List<Int> {
  var trimmed = placed
  for at in 0..is_idle.size {
    if is_idle[at] { trimmed[at + 1] = min(trimmed[at + 1], trimmed[at] + limit) }
  }

  trimmed
}

// Returns the height of each idle stretch that reaches the limit by the time that the page is full,
// under the index of its start.
fn reached(grid: Grid, is_idle: [Bool], limit: Length, page_height: Length) -> Map<Size, Length> {
  var stretches = List.filled_by(is_idle.size, at => at).filter(at => is_idle[at])
  stretches.sort_by_int(at => micros_of(grid, at))
  first = stretches.partition_point(at => {
    not fits_at_scale(grid, is_idle, limit, micros_of(grid, at), page_height)
  })

  Map.of(stretches[first..], at => (at, limit))
}

// Whether everything fits on the page, at the scale at which `micros` is as tall as the limit. Like
// `positions.highest`, this puts each time as high as it can go. Every length is multiplied by
// `micros`, which keeps it whole.
fn fits_at_scale(
  grid: Grid,
  is_idle: [Bool],
  limit: Length,
  micros: Int,
  page_height: Length,
) -> Bool {
  var depths = List.filled(grid.times.size, i128(0))
  for need in grid.needs {
    var height = i128(need.height) * micros
    if need.entry is none {
      own = micros_of(grid, need.from)
      height = max(height, i128(limit) * if is_idle[need.from] { min(own, micros) } else { own })
    }

    depths[need.to] = max(depths[need.to], depths[need.from] + height)
  }

  depths[depths.size - 1] <= i128(page_height) * micros
}

fn micros_of(grid: Grid, at: Size) -> Int { grid.times[at + 1].micros() - grid.times[at].micros() }
