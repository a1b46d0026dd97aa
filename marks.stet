// Chooses the hours to mark on the axis.

part proofs/marks

import ./axis { Axis, Position, Stretch }
import ./entries { Length, latest }

const micros_per_hour = 3_600_000_000

pub data HourMark { time: Duration, position: Position }

// Everything that the choice of marks goes by.
type Search {
  scale: read Axis,
  // The claims speak of all the squeezed stretches, but the code only looks at the long ones.
  squeezed: [Stretch],
  long: List<Stretch>,
  // The position of each entry's start.
  tops: read Set<Int>,
  min_spacing: Length,
}
  claim @scale.has_stretches(@long) and are_the_long_ones(@long, @squeezed)

// Where there isn't room for every hour, the boundary hours are placed first, which are those at
// which an entry starts or ends. An hour that could be read as the time at one end of a lunch or a
// night is left out, unless an entry starts then. `tops` has the position of each start.
pub fn hour_marks(
  scale: Axis,
  squeezed: [Stretch],
  tops: Set<Int>,
  min_spacing: Length,
) -> List<HourMark> {
  proved require scale.has_stretches(squeezed)
  claim never panics
  claim terminates
  claim are_hours(result, scale) and are_apart(result, min_spacing)
  claim do_not_mislead(result, scale, squeezed, tops, min_spacing)
  claim account_for_boundary_hours(result, scale, squeezed, tops, min_spacing)
    and account_for_every_hour(result, scale, squeezed, min_spacing)

  proof positions_keep_order(scale)
  long = squeezed.filter(stretch => stretch.end - stretch.start >= 1h)
  search = Search { scale, squeezed, long, tops, min_spacing }
  boundary_marks = search.boundary_marks()
  var marks = List<HourMark>()
  for at, boundary_mark in boundary_marks {
    invariant search.is_right_so_far(marks)
    invariant if at == 0 { marks.size == 0 } else { marks.last() == boundary_marks[at - 1] }

    while search.mark_between(marks.last(), boundary_mark) is some(mark) {
      decreases time_left(marks)
      invariant search.is_right_so_far(marks)
      invariant every i in 0..at { marks.has(boundary_marks[i]) }

      // This is why the boundary's mark can be added without a test.
      invariant every each in marks { is_clear_of(each, boundary_mark, min_spacing) }

      marks.push(mark)
    }

    marks.push(boundary_mark)
  }

  while search.mark_between(marks.last(), none) is some(mark) {
    decreases time_left(marks)
    invariant search.is_right_so_far(marks)
    invariant every boundary_mark in boundary_marks { marks.has(boundary_mark) }

    marks.push(mark)
  }

  marks
}

fn Search.boundary_marks(self) -> List<HourMark> {
  claim never panics
  claim are_hours(result, @scale) and are_apart(result, @min_spacing)
  claim every mark in result { @scale.times.has(mark.time) }
  claim do_not_mislead(result, @scale, @squeezed, @tops, @min_spacing)
  claim account_for_boundary_hours(result, @scale, @squeezed, @tops, @min_spacing)

  var marks = List<HourMark>()
  for at, time in @scale.times {
    invariant every each in marks { at > 0 and each.time <= @scale.times[at - 1] }

    if time.micros() % micros_per_hour != 0 { continue }
    mark = HourMark { time, position: Position(@scale.positions[at]) }
    if marks.last() is some(previous) and not @has_room(previous, mark) { continue }
    if @misleading_until(mark.position) is none or @has_start_at(at) { marks.push(mark) }
  }

  marks
}

// Whether an entry starts at `scale.times[at]`. No two of those times share a position, so that's
// the same as whether an entry's top is there. It wouldn't be for an hour between them, which can
// have the same whole position as a start. This is `inline` so that the lookup is too.
inline fn Search.has_start_at(self, at: Size) -> Bool { @tops.has(@scale.positions[at]) }

// Returns the first hour that has room between two marks, and wouldn't mislead. It jumps over the
// ones that would, and looks no further than the following mark, so that each long stretch is only
// passed once.
fn Search.mark_between(self, previous: HourMark?, following: HourMark?) -> HourMark? {
  proved require if previous is some(above) { is_on_the_hour(above, @scale) }
  claim never panics
  claim if result is some(mark) {
    is_on_the_hour(mark, @scale)
      and is_between(mark, previous, following, @min_spacing)
      and not is_misleading(mark.time, @scale, @squeezed, @min_spacing)
  }

  claim every hour: Duration {
    if @could_mark(hour, previous, following) { result is some(mark) and mark.time <= hour }
  }

  proof positions_keep_order(@scale)
  var mark = try @next_mark(previous)
  loop {
    decreases latest.micros() - mark.time.micros()
    invariant is_on_the_hour(mark, @scale) and is_between(mark, previous, none, @min_spacing)
    invariant every hour: Duration {
      if @could_mark(hour, previous, following) { mark.time <= hour }
    }

    if following is some(below) and not (mark.time < below.time and @has_room(mark, below)) {
      return none
    }

    limit = @misleading_until(mark.position) else return mark
    proof rounds_up_for_every_time(@scale, limit)
    mark = try first_hour_from(@scale, (try @scale.time_at(limit)).micros())
  }
}

// Returns none unless a label here could be read as the time at one end of a long stretch. If it
// could, returns the position to jump to, since any label between here and there could too.
fn Search.misleading_until(self, position: Position) -> Position? {
  claim (result is not none) == any stretch in @long { is_beside(position, stretch, @min_spacing) }
  claim if result is some(limit) {
    position < limit and any stretch in @long {
      limit <= Position(stretch.bottom) and every other: Position {
        if position <= other < limit { is_beside(other, stretch, @min_spacing) }
      }
    }
  }

  // Only the first stretch that ends below here matters, since the rest end further down.
  stretch = try @long.get(@long.partition_point(each => each.bottom <= position.whole))
  (top, bottom) = (Position(stretch.top), Position(stretch.bottom))
  if position > Position(stretch.bottom - @min_spacing) { return bottom }
  if top < position < top.lowered_by(@min_spacing) { top.lowered_by(@min_spacing) } else { none }
}

// Returns the first hour that's far enough below the previous mark. It jumps there, so the hours
// that are left out cost nothing.
fn Search.next_mark(self, previous: HourMark?) -> HourMark? {
  claim if result is some(next) { is_on_the_hour(next, @scale) }
  claim if result is some(next) and previous is some(mark) { is_clear_of(mark, next, @min_spacing) }
  claim every hour: Duration {
    if @could_follow(previous, hour) { result is some(next) and next.time <= hour }
  }

  earliest = if previous is some(mark) {
    limit = mark.position.lowered_by(@min_spacing)
    proof rounds_up_for_every_time(@scale, limit)
    clear = try @scale.time_at(limit)
    max(clear.micros(), mark.time.micros() + 1)
  } else {
    (try @scale.times.first()).micros()
  }

  first_hour_from(@scale, earliest)
}

fn Search.has_room(self, above: HourMark, below: HourMark) -> Bool {
  below.position >= above.position.lowered_by(@min_spacing)
}

fn first_hour_from(scale: Axis, micros: Int) -> HourMark? {
  time = try Duration.checked_from_micros(micros.ceil_div(micros_per_hour) * micros_per_hour)
  HourMark { time, position: try scale.position_of(time) }
}

// Whether each mark is for a whole hour, and is at that hour's position.
pub spec fn are_hours(marks: [HourMark], scale: Axis) -> Bool {
  every mark in marks { is_on_the_hour(mark, scale) }
}

// Whether the marks run from the top down, and no two are closer than the spacing.
pub spec fn are_apart(marks: [HourMark], min_spacing: Int) -> Bool {
  every j in 0..marks.size {
    every i in 0..j { is_clear_of(marks[i], marks[j], min_spacing) }
  }
}

// Whether a label for this time could be read as the time at one end of a long stretch. It could if
// it's less than the spacing above the stretch's end, or is inside the stretch and less than that
// below its start.
pub spec fn is_misleading(
  time: Duration,
  scale: Axis,
  squeezed: [Stretch],
  min_spacing: Int,
) -> Bool {
  position = scale.position_of(time) else return false
  any stretch in squeezed {
    is_long(stretch) and is_beside(position, stretch, min_spacing)
  }
}

// Whether a squeezed stretch is long. The code has its own test, which is checked against this.
spec fn is_long(stretch: Stretch) -> Bool { stretch.end - stretch.start >= 1h }

spec fn is_beside(position: Position, stretch: Stretch, min_spacing: Int) -> Bool {
  (top, bottom) = (Position(stretch.top), Position(stretch.bottom))
  is_near_end = position < bottom and not position.is_above_by(bottom, min_spacing)
  is_near_start = top < position < bottom and not top.is_above_by(position, min_spacing)
  is_near_end or is_near_start
}

// Whether the only marks that could mislead are for hours at which an entry starts.
spec fn do_not_mislead(
  marks: [HourMark],
  scale: Axis,
  squeezed: [Stretch],
  tops: Set<Int>,
  min_spacing: Int,
) -> Bool {
  every mark in marks {
    not is_misleading(mark.time, scale, squeezed, min_spacing)
      or (scale.times.has(mark.time) and tops.has(mark.position.whole))
  }
}

// Whether each hour at which an entry starts or ends is marked, unless an earlier such hour's mark
// is too close, or it would mislead and no entry starts then.
spec fn account_for_boundary_hours(
  marks: [HourMark],
  scale: Axis,
  squeezed: [Stretch],
  tops: Set<Int>,
  min_spacing: Int,
) -> Bool {
  every at, time in scale.times {
    is_marked_or_crowded_out_by_boundary(time, marks, scale, min_spacing)
      or (is_misleading(time, scale, squeezed, min_spacing) and not tops.has(scale.positions[at]))
  }
}

// Whether each hour on the axis is marked, unless it would mislead, or a mark is too close that's
// earlier, or is at a start or an end.
pub spec fn account_for_every_hour(
  marks: [HourMark],
  scale: Axis,
  squeezed: [Stretch],
  min_spacing: Int,
) -> Bool {
  every time: Duration {
    is_marked_or_crowded_out(time, marks, scale, min_spacing)
      or is_misleading(time, scale, squeezed, min_spacing)
  }
}

spec fn is_hour(time: Duration) -> Bool { time.micros() % 1h.micros() == 0 }

spec fn is_on_the_hour(mark: HourMark, scale: Axis) -> Bool {
  is_hour(mark.time) and scale.position_of(mark.time) == mark.position
}

spec fn is_clear_of(above: HourMark, below: HourMark, min_spacing: Int) -> Bool {
  above.time < below.time and above.position.is_above_by(below.position, min_spacing)
}

// Whether an hour has its own mark, or is too close to an earlier boundary hour's. This holds of
// any time that isn't a whole hour.
pub spec fn is_marked_or_crowded_out_by_boundary(
  time: Duration,
  marks: [HourMark],
  scale: Axis,
  min_spacing: Int,
) -> Bool {
  not is_hour(time) or any mark in marks {
    stands_for(mark, time, scale, min_spacing) and mark.time <= time and scale.times.has(mark.time)
  }
}

// Whether an hour has its own mark, or is too close to one that has priority. This holds of any
// time that isn't a whole hour on the axis.
spec fn is_marked_or_crowded_out(
  time: Duration,
  marks: [HourMark],
  scale: Axis,
  min_spacing: Int,
) -> Bool {
  not is_hour(time) or scale.position_of(time) is none or any mark in marks {
    stands_for(mark, time, scale, min_spacing) and (mark.time <= time or scale.times.has(mark.time))
  }
}

// Whether the mark is for this hour, or leaves it no room.
spec fn stands_for(mark: HourMark, hour: Duration, scale: Axis, min_spacing: Int) -> Bool {
  position = scale.position_of(hour) else return false
  is_clear = position.is_above_by(mark.position, min_spacing)
    or mark.position.is_above_by(position, min_spacing)
  mark.time == hour or not is_clear
}
