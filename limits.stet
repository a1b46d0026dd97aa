// Keeps idle stretches within the caller's limit.
//
// No entry crosses an idle stretch, so every chain of needs down the page passes through all of
// them. They therefore grow at one scale, and the longest are the first to reach the limit.

import ./entries { Length }
import ./grid { Grid }

// Returns the height of each idle stretch that reaches the limit by the time that the page is full,
// under the index of its start. The limit can't be less than the grid's gap.
pub fn reached(
  grid: Grid,
  is_idle: [Bool],
  limit: Length,
  page_height: Length,
) -> Map<Size, Length> {
  var stretches = List.filled_by(is_idle.size, at => at).filter(at => is_idle[at])
  stretches.sort_by_int(at => micros_of(grid, at))
  first = stretches.partition_point(at => {
    not fits_at_scale(grid, is_idle, limit, micros_of(grid, at), page_height)
  })

  Map.of(stretches[first..], at => (at, limit))
}

// Whether everything fits on the page, at the scale at which `micros` is as tall as the limit. Like
// `positions.highest`, this puts each time as high as it can go. Every length is multiplied by
// `micros`, which keeps it whole.
fn fits_at_scale(
  grid: Grid,
  is_idle: [Bool],
  limit: Length,
  micros: Int,
  page_height: Length,
) -> Bool {
  var positions = List.filled(grid.times.size, i128(0))
  for need in grid.needs {
    var height = i128(need.height) * micros
    if need.entry is none {
      own = micros_of(grid, need.from)
      height = max(height, i128(limit) * if is_idle[need.from] { min(own, micros) } else { own })
    }

    positions[need.to] = max(positions[need.to], positions[need.from] + height)
  }

  positions[positions.size - 1] <= i128(page_height) * micros
}

fn micros_of(grid: Grid, at: Size) -> Int { grid.times[at + 1].micros() - grid.times[at].micros() }
