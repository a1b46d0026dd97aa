// Finds the idle stretches that have less than their share of the page.

import ./axis { Axis, Stretch }
import ./grid { Grid }

// The axis has to have the grid's times.
pub fn find(grid: Grid, scale: Axis) -> List<Stretch> {
  require scale.times.size == grid.times.size

  // For each time, the index of the latest end of the entries that start then.
  var latest_ends = List.filled(grid.times.size, 0)
  for need in grid.needs {
    if need.entry is not none {
      latest_ends[need.from] = max(latest_ends[need.from], need.to)
    }
  }

  var found = List<Stretch>(), busy_until = 0
  for at in 0..grid.times.size - 1 {
    busy_until = max(busy_until, latest_ends[at])
    if busy_until <= at and is_squeezed(scale.stretch(at), scale) { found.push(scale.stretch(at)) }
  }

  found
}

// A stretch has to be a whole unit short of its share, since rounding alone can take less than
// that.
fn is_squeezed(stretch: Stretch, scale: Axis) -> Bool {
  last = scale.times.size - 1
  axis_micros = i128(scale.times[last].micros() - scale.times[0].micros())
  axis_height = scale.positions[last] - scale.positions[0]
  micros = i128(stretch.end.micros() - stretch.start.micros())
  (stretch.bottom - stretch.top + 1) * axis_micros <= axis_height * micros
}
