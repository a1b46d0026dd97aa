// The time axis that all the columns share.

import ./entries { Length }
import ./grid { index_of, is_rising }

// No stretch has this many microseconds, so however squeezed it is, each has its own Position.
const parts_per_unit = 1 << 62

// A distance from the top of the page, with a fraction that's fine enough to tell any two times
// apart. An F64's isn't. The greater of two is the lower on the page.
pub type Position { pub readonly whole: Int, parts: Int } where 0 <= parts < parts_per_unit

Position is Equal
Position is Ordered

pub fn Position.new(y: Int) -> Position { Position { whole: y, parts: 0 } }

pub fn Position.to_float(self) -> F64 { F64(@whole) + F64(@parts) / F64(parts_per_unit) }

internal fn Position.lowered_by(self, distance: Length) -> Position {
  Position { whole: @whole + distance, parts: @parts }
}

// The time between two neighboring points of an axis, which passes at a steady rate.
pub data Stretch { start: Duration, end: Duration, top: Length, bottom: Length }
  where start < end and top < bottom

fn Stretch.position_of(self, time: Duration) -> Position {
  require @start <= time <= @end
  claim @puts(time, result)
  claim if @start < time < @end { Position(@top) < result < Position(@bottom) }

  micros = i128(@end.micros() - @start.micros())
  area = i128(time.micros() - @start.micros()) * (@bottom - @top)
  Position { whole: @top + Int(area / micros), parts: Int(area % micros * parts_per_unit / micros) }
}

fn Stretch.time_at(self, position: Position) -> Duration {
  require @top <= position.whole < @bottom
  claim @start <= result <= @end
  claim every time: Duration {
    if @puts(time, position) { result == time }
  }

  claim every time: Duration { (time >= result) == @reaches(time, position) }

  micros = i128(@end.micros() - @start.micros())
  area = micros * (position.whole - @top) + divide_up(micros * position.parts, parts_per_unit)
  elapsed = divide_up(area, @bottom - @top)
  prove 0 <= elapsed <= micros
  Duration.checked_from_micros(@start.micros() + Int(elapsed)) else never
}

fn divide_up(amount: i128, divisor: i128) -> i128 {
  require amount >= 0 and divisor > 0
  claim (result - 1) * divisor < amount <= result * divisor

  amount / divisor + if amount % divisor == 0 { 0 } else { 1 }
}

// Each time at which an entry starts or ends, and its position.
pub type Axis { pub readonly times: List<Duration>, pub readonly positions: List<Int> }
  claim @times.size == @positions.size and is_rising(@times) and is_rising(@positions)
  claim every position in @positions { 0 <= position <= 0xffff_ffff }

pub fn Axis.new(take times: List<Duration>, take positions: List<Int>) -> Axis {
  proved require times.size == positions.size and is_rising(times) and is_rising(positions)
  proved require every position in positions { 0 <= position <= 0xffff_ffff }

  Axis { times, positions }
}

// Returns the position of a time at which an entry starts or ends.
pub fn Axis.boundary_position(self, time: Duration) -> Int {
  claim every at in 0..@times.size { @times[at] != time or result == @positions[at] }

  @positions[index_of(@times, time)]
}

// Returns the stretch that starts at `times[at]`.
pub fn Axis.stretch(self, at: Size) -> Stretch {
  require at + 1 < @times.size

  Stretch {
    start: @times[at],
    end: @times[at + 1],
    top: @positions[at],
    bottom: @positions[at + 1],
  }
}

pub fn Axis.position_of(self, time: Duration) -> Position? {
  claim never panics
  claim (result is not none) == (@times.size > 0 and @times[0] <= time <= @times[@times.size - 1])
  claim every at in 0..@times.size { @times[at] != time or result == Position(@positions[at]) }
  claim if result is some(position) { @is_steady(time, position) }

  next = @times.partition_point(other => other <= time)
  if next == 0 { return none }
  if @times[next - 1] == time { return Position(@positions[next - 1]) }
  if next == @times.size { return none }
  @stretch(next - 1).position_of(time)
}

// Returns the earliest time that isn't above this position.
pub fn Axis.time_at(self, position: Position) -> Duration? {
  claim never panics
  claim (result is not none)
    == (@times.size > 0
      and Position(@positions[0]) <= position <= Position(@positions[@times.size - 1]))
  claim if result is some(time) { @times[0] <= time <= @times[@times.size - 1] }

  next = @positions.partition_point(y => y <= position.whole)
  if next == 0 { return none }
  if Position(@positions[next - 1]) == position { return @times[next - 1] }
  if next == @times.size { return none }
  @stretch(next - 1).time_at(position)
}

pub proof fn Axis.keeps_order(self, earlier: Duration, later: Duration) {
  require earlier < later
  claim if @position_of(earlier) is some(above) and @position_of(later) is some(below) {
    above < below
  }

  next = @times.partition_point(other => other <= earlier)
  if 0 < next < @times.size and later < @times[next] {
    @stretch(next - 1).keeps_order(earlier, later)
  }
}

proof fn Stretch.keeps_order(self, earlier: Duration, later: Duration) {
  require @start <= earlier < later <= @end
  claim @position_of(earlier) < @position_of(later)

  height = @bottom - @top
  micros = @end.micros() - @start.micros()
  above = (earlier.micros() - @start.micros()) * height
  below = (later.micros() - @start.micros()) * height
  quotients_differ(
    above * parts_per_unit,
    below * parts_per_unit,
    micros,
    @position_of(earlier).in_parts() - @top * parts_per_unit,
    @position_of(later).in_parts() - @top * parts_per_unit,
  )
}

// `time_at` parts the times that are above a position from those that aren't.
pub proof fn Axis.rounds_up(self, position: Position, time: Duration) {
  claim if @time_at(position) is some(found) and @position_of(time) is some(place) {
    (time >= found) == (place >= position)
  }

  next = @positions.partition_point(y => y <= position.whole)
  if 0 < next < @times.size and @times[next - 1] <= time <= @times[next] {
    @stretch(next - 1).rounds_up(position, time)
  }
}

proof fn Stretch.rounds_up(self, position: Position, time: Duration) {
  require @top <= position.whole < @bottom and @start <= time <= @end
  claim (time >= @time_at(position)) == (@position_of(time) >= position)

  micros = @end.micros() - @start.micros()
  exact = (time.micros() - @start.micros()) * (@bottom - @top) * parts_per_unit
  quotient_reaches(
    exact,
    micros,
    @position_of(time).in_parts() - @top * parts_per_unit,
    position.in_parts() - @top * parts_per_unit,
  )
}

// Rounding a quotient down doesn't take it below a whole number.
proof fn quotient_reaches(amount: Int, divisor: Int, quotient: Int, target: Int) {
  require divisor > 0 and quotient * divisor <= amount < (quotient + 1) * divisor
  claim (quotient >= target) == (target * divisor <= amount)
}

// Numbers that are at least a divisor apart have different quotients.
proof fn quotients_differ(small: Int, large: Int, divisor: Int, of_small: Int, of_large: Int) {
  require divisor > 0 and large - small >= divisor
  require of_small * divisor <= small and large < (of_large + 1) * divisor
  claim of_small < of_large
}

spec fn Position.in_parts(self) -> Int { @whole * parts_per_unit + @parts }

// Whether this position is at least `distance` units above the other, counting their fractions.
pub spec fn Position.is_above_by(self, other: Position, distance: Int) -> Bool {
  other.in_parts() - @in_parts() >= distance * parts_per_unit
}

// Whether a time is as far down the stretch as it is through it, rounded down to a whole part.
spec fn Stretch.puts(self, time: Duration, position: Position) -> Bool {
  micros = @end.micros() - @start.micros()
  depth = position.in_parts() - @top * parts_per_unit
  exact = (time.micros() - @start.micros()) * (@bottom - @top) * parts_per_unit
  depth * micros <= exact < (depth + 1) * micros
}

// Whether a time is at least as far through the stretch as a position is down it.
spec fn Stretch.reaches(self, time: Duration, position: Position) -> Bool {
  depth = position.in_parts() - @top * parts_per_unit
  depth * (@end.micros() - @start.micros())
    <= (time.micros() - @start.micros()) * (@bottom - @top) * parts_per_unit
}

// Whether a position is right for a time that passes steadily between the points on either side.
pub spec fn Axis.is_steady(self, time: Duration, position: Position) -> Bool {
  every at in 0..@times.size - 1 {
    if @times[at] <= time < @times[at + 1] { @stretch(at).puts(time, position) }
  }
}

pub spec fn Axis.has_point(self, time: Duration, y: Int) -> Bool {
  any at in 0..@times.size { @times[at] == time and @positions[at] == y }
}

// Whether these stretches start and end at points of the axis, and run from the top down.
pub spec fn Axis.has_stretches(self, stretches: [Stretch]) -> Bool {
  are_in_order(stretches) and every stretch in stretches {
    @has_point(stretch.start, stretch.top) and @has_point(stretch.end, stretch.bottom)
  }
}

// Whether each stretch ends by the time that any later one starts.
pub spec fn are_in_order(stretches: [Stretch]) -> Bool {
  every j in 0..stretches.size {
    every i in 0..j { stretches[i].end <= stretches[j].start }
  }
}
