// Keeps idle stretches within the caller's limit.
//
// No entry crosses an idle stretch, so every chain of needs down the page passes through all of
// them. They therefore grow at one scale, and the longest are the first to reach the limit.

part proofs/limits

import ./entries { Column, Length }
import ./grid { Grid, has_needs_for, is_boundary, is_called_for, lists_times }
import ./idle { is_spanned, flags_unspanned }
import ./positions { extent, fills, is_highest, meets }
import ./proportion

// Returns the positions that the times would have with no limit, unless an idle stretch passes it
// there. In that case the spare room is spent again. The limit can't be less than the grid's gap.
pub fn apply(
  grid: Grid,
  highest: [Int],
  page_height: Length,
  limit: Length,
  take unlimited: List<Int>,
) -> List<Int> {
  proved require is_highest(highest, grid) and extent(highest) <= page_height
  proved require can_be_kept(grid, limit) and is_placing(unlimited, grid, page_height)
  claim is_placing(result, grid, page_height) and unspanned_are_within(result, grid, limit)
  claim if unspanned_are_within(unlimited, grid, limit) { result == unlimited }

  idle_after = idle.find(grid)
  if not is_passed(unlimited, idle_after, limit) { return unlimited }

  wishes = proportion.wishes(grid, page_height, reached(grid, idle_after, limit, page_height))
  settled = positions.settle(grid, highest, page_height, wishes)
  trimmed = trim(settled, idle_after, limit)
  proof trimming_keeps_needs(trimmed, settled, idle_after, grid, page_height, limit)
  trimmed
}

fn is_passed(placed: [Int], idle_after: [Bool], limit: Length) -> Bool {
  require idle_after.size == max(placed.size - 1, 0)
  claim result
    == any at in 0..idle_after.size { idle_after[at] and placed[at + 1] - placed[at] > limit }

  for at in 0..idle_after.size {
    if idle_after[at] and placed[at + 1] - placed[at] > limit { return true }
  }

  false
}

// Floats can round the two ends of a stretch different ways. This gives whatever is over the limit
// to the entries that start below it.
fn trim(placed: [Int], idle_after: [Bool], limit: Length) -> List<Int> {
  require idle_after.size == max(placed.size - 1, 0)
  claim is_trimmed(result, placed, idle_after, limit, idle_after.size)

  var trimmed = copy placed
  for at in 0..idle_after.size {
    if idle_after[at] { trimmed[at + 1] = min(trimmed[at + 1], trimmed[at] + limit) }
  }

  trimmed
}

// Returns the height of each idle stretch that reaches the limit by the time that the page is full,
// under the index of its start.
fn reached(
  grid: Grid,
  idle_after: [Bool],
  limit: Length,
  page_height: Length,
) -> Map<Size, Length> {
  var stretches = List.filled_by(idle_after.size, at => at).filter(at => idle_after[at])
  stretches.sort_by_int(at => micros_of(grid, at))
  first = stretches.partition_point(at => {
    not fits_at_scale(grid, idle_after, limit, micros_of(grid, at), page_height)
  })

  Map.of(stretches[first..], at => (at, limit))
}

// Whether everything fits on the page, at the scale at which `micros` is as tall as the limit. Like
// `positions.highest`, this puts each time as high as it can go. Every length is multiplied by
// `micros`, which keeps it whole.
fn fits_at_scale(
  grid: Grid,
  idle_after: [Bool],
  limit: Length,
  micros: Int,
  page_height: Length,
) -> Bool {
  var depths = List.filled(grid.times.size, i128(0))
  for need in grid.needs {
    var height = i128(need.height) * micros
    if need.entry is none {
      own = micros_of(grid, need.from)
      height = max(height, i128(limit) * if idle_after[need.from] { min(own, micros) } else { own })
    }

    depths[need.to] = max(depths[need.to], depths[need.from] + height)
  }

  depths[depths.size - 1] <= i128(page_height) * micros
}

fn micros_of(grid: Grid, at: Size) -> Int { grid.times[at + 1].micros() - grid.times[at].micros() }

// Whether any two times that have no entry between them, in any column, are within the limit.
pub spec fn idle_time_is_within(
  placed: [Int],
  times: [Duration],
  columns: [Column],
  limit: Int,
) -> Bool {
  placed.size == times.size and every j in 0..times.size {
    every i in 0..j {
      if idle.is_idle(times[i], times[j], columns) { placed[j] - placed[i] <= limit }
    }
  }
}
