// Finds the idle stretches that have less than their share of the page.

part proofs/squeezed

import ./axis { Axis, Stretch, are_in_order }
import ./entries { Column }
import ./grid { Grid, has_needs_for, is_called_for }
import ./idle { is_idle, is_spanned }

// The axis has to have the grid's times.
pub fn find(grid: Grid, scale: Axis) -> List<Stretch> {
  require scale.times.size == grid.times.size
  claim lists_unspanned(result, grid, scale, grid.times.size - 1)

  var found = List<Stretch>()
  idle_after = idle.find(grid)
  for at in 0..idle_after.size {
    invariant lists_unspanned(found, grid, scale, at)

    if idle_after[at] and is_squeezed(scale.stretch(at), scale) { found.push(scale.stretch(at)) }
  }

  found
}

// A stretch has to be a whole unit short of its share, since rounding alone can take less than
// that.
fn is_squeezed(stretch: Stretch, scale: Axis) -> Bool {
  claim result == lacks_share(stretch, scale)

  last = scale.times.size - 1
  axis_micros = i128(scale.times[last].micros() - scale.times[0].micros())
  axis_height = scale.positions[last] - scale.positions[0]
  micros = i128(stretch.end.micros() - stretch.start.micros())
  (stretch.bottom - stretch.top + 1) * axis_micros <= axis_height * micros
}

// Whether these are just the stretches between neighboring times that are idle in every column and
// lack their share, from the top down.
pub spec fn lists_squeezed(found: [Stretch], columns: [Column], scale: Axis) -> Bool {
  are_in_order(found)
    and (every stretch in found {
      any at in 0..scale.times.size - 1 { stretch == scale.stretch(at) }
    })
    and every at in 0..scale.times.size - 1 {
      found.has(scale.stretch(at))
        == (is_idle(scale.times[at], scale.times[at + 1], columns)
          and lacks_share(scale.stretch(at), scale))
    }
}

// Whether one more unit would still give a stretch no more of the axis's height than it has of the
// axis's time.
spec fn lacks_share(stretch: Stretch, scale: Axis) -> Bool {
  first = scale.times.first() else return false
  last = scale.times.last() else return false
  height = scale.positions[scale.positions.size - 1] - scale.positions[0]
  (stretch.bottom + 1 - stretch.top) * (last.micros() - first.micros())
    <= height * (stretch.end.micros() - stretch.start.micros())
}
