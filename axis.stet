// The time axis that all the columns share.

import ./grid { index_of, is_rising }

// Each time at which an entry starts or ends, and its position.
pub type Axis { pub readonly times: List<Duration>, pub readonly positions: List<Int> }
  claim @times.size == @positions.size and is_rising(@times) and is_rising(@positions)
  claim every position in @positions { 0 <= position <= 0xffff_ffff }

pub fn Axis.new(take times: List<Duration>, take positions: List<Int>) -> Axis {
  proved require times.size == positions.size and is_rising(times) and is_rising(positions)
  proved require every position in positions { 0 <= position <= 0xffff_ffff }

  Axis { times, positions }
}

// Returns the position of a time at which an entry starts or ends.
pub fn Axis.boundary_position(self, time: Duration) -> Int {
  claim every at in 0..@times.size { @times[at] != time or result == @positions[at] }

  @positions[index_of(@times, time)]
}

pub spec fn Axis.has_point(self, time: Duration, y: Int) -> Bool {
  any at in 0..@times.size { @times[at] == time and @positions[at] == y }
}
