// The proportional scale, on which each stretch has the same share of the page as of the time.

part proofs/shares

import ./axis { Axis, Stretch }
import ./entries { Column, Length }
import ./grid { Grid, is_called_for }
import ./idle { is_idle }
import ./limits
import ./positions { fills, meets }
import ./squeezed

// Returns each time's position on a proportional scale, or none if that doesn't meet every need.
// This is exact, since floats can round the two ends of a stretch different ways.
pub fn place(grid: Grid, page_height: Length) -> List<Int>? {
  claim (result is not none) == (grid.times.size > 1 and covers_needs(grid, page_height))
  claim if result is some(placed) { are_proportional(placed, grid.times, page_height) }

  [first, .., last] = grid.times else return none
  total = last.micros() - first.micros()
  for need in grid.needs {
    micros = grid.times[need.to].micros() - grid.times[need.from].micros()
    if i128(need.height) * total > i128(page_height) * micros { return none }
  }

  grid.times.map(
    time => page_height.mul_div(time.micros() - first.micros(), total, :half_up) else never
  )
}

// Whether a proportional scale would give every entry its height, and keep every gap.
pub spec fn would_fit(
  times: [Duration],
  columns: [Column],
  page_height: Int,
  min_gap: Int,
) -> Bool {
  (every column in columns {
    every entry in column.entries {
      entry.height * span(times) <= page_height * (entry.end.micros() - entry.start.micros())
    }
  })
    and every at in 1..times.size {
      min_gap * span(times) <= page_height * (times[at].micros() - times[at - 1].micros())
    }
}

// Whether a proportional scale would take no idle stretch past the limit.
pub spec fn idle_shares_are_within(
  times: [Duration],
  columns: [Column],
  page_height: Int,
  limit: Int,
) -> Bool {
  every j in 0..times.size {
    every i in 0..j {
      if is_idle(times[i], times[j], columns) {
        page_height * (times[j].micros() - times[i].micros()) <= limit * span(times)
      }
    }
  }
}

// Whether each time is as far down the page as it is through the timetable, to the nearest unit.
pub spec fn are_proportional(positions: [Int], times: [Duration], page_height: Int) -> Bool {
  positions.size == times.size and every at, time in times {
    is_nearest(positions[at], page_height * (time.micros() - times[0].micros()), span(times))
  }
}

// Whether this is `amount / divisor` to the nearest whole number, with a half rounded up.
spec fn is_nearest(rounded: Int, amount: Int, divisor: Int) -> Bool {
  -divisor < 2 * (rounded * divisor - amount) <= divisor
}

// The microseconds from the first time to the last.
spec fn span(times: [Duration]) -> Int {
  if times.size == 0 { 0 } else { times[times.size - 1].micros() - times[0].micros() }
}
