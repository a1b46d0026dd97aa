// Chooses the hours to mark on the axis.

part proofs/marks

import ./axis { Axis, Position, Stretch }
import ./entries { Length }

const micros_per_hour = 3_600_000_000

pub data HourMark { time: Duration, position: Position }

// Where there isn't room for every hour, those at which an entry starts or ends are placed first.
// Otherwise 7:00 in a squeezed night could crowd out the 9:00 at which the day begins.
pub fn hour_marks(scale: Axis, min_spacing: Length) -> List<HourMark> {
  claim are_hours(result, scale) and are_apart(result, min_spacing)
  claim has_boundary_hours(result, scale, min_spacing)
    and has_other_hours(result, scale, min_spacing)

  proof positions_keep_order(scale)
  var marks = List<HourMark>()
  anchors = boundary_marks(scale, min_spacing)
  for at, anchor in anchors {
    invariant are_hours(marks, scale) and are_apart(marks, min_spacing)
    invariant if at == 0 { marks.size == 0 } else { marks.last() == anchors[at - 1] }
    invariant is_done_so_far(marks, scale, min_spacing)

    while next_mark(scale, marks.last(), min_spacing) is some(mark)
        and mark.time < anchor.time
        and has_room(mark, anchor, min_spacing) {
      decreases time_left(marks)
      invariant are_hours(marks, scale) and are_apart(marks, min_spacing)
      invariant every i in 0..at { marks.has(anchors[i]) }
      invariant is_done_so_far(marks, scale, min_spacing)

      // This is why the anchor can be added without a test.
      invariant every each in marks { is_clear_of(each, anchor, min_spacing) }

      marks.push(mark)
    }

    marks.push(anchor)
  }

  while next_mark(scale, marks.last(), min_spacing) is some(mark) {
    decreases time_left(marks)
    invariant are_hours(marks, scale) and are_apart(marks, min_spacing)
    invariant every anchor in anchors { marks.has(anchor) }
    invariant is_done_so_far(marks, scale, min_spacing)

    marks.push(mark)
  }

  marks
}

fn boundary_marks(scale: Axis, min_spacing: Length) -> List<HourMark> {
  claim are_hours(result, scale) and are_apart(result, min_spacing)
  claim every mark in result { scale.times.has(mark.time) }
  claim has_boundary_hours(result, scale, min_spacing)

  var marks = List<HourMark>()
  for at, time in scale.times {
    invariant every each in marks { at > 0 and each.time <= scale.times[at - 1] }

    if time.micros() % micros_per_hour != 0 { continue }
    mark = HourMark { time, position: Position(scale.positions[at]) }
    if marks.last() is some(previous) and not has_room(previous, mark, min_spacing) { continue }
    marks.push(mark)
  }

  marks
}

// Returns the first hour that's far enough below the previous mark. It jumps there, so the hours
// that are left out cost nothing.
fn next_mark(scale: Axis, previous: HourMark?, min_spacing: Length) -> HourMark? {
  claim if result is some(next) { is_on_the_hour(next, scale) }
  claim if result is some(next) and previous is some(mark) { is_clear_of(mark, next, min_spacing) }
  claim every hour: Duration {
    if could_follow(previous, hour, scale, min_spacing) {
      result is some(next) and next.time <= hour
    }
  }

  earliest = if previous is some(mark) {
    limit = mark.position.lowered_by(min_spacing)
    proof rounds_up_for_every_time(scale, limit)
    clear = try scale.time_at(limit)
    max(clear.micros(), mark.time.micros() + 1)
  } else {
    (try scale.times.first()).micros()
  }

  time = try Duration.checked_from_micros(earliest.ceil_div(micros_per_hour) * micros_per_hour)
  HourMark { time, position: try scale.position_of(time) }
}

fn has_room(above: HourMark, below: HourMark, min_spacing: Length) -> Bool {
  below.position >= above.position.lowered_by(min_spacing)
}

// Whether each mark is for a whole hour, and is at that hour's position.
pub spec fn are_hours(marks: [HourMark], scale: Axis) -> Bool {
  every mark in marks { is_on_the_hour(mark, scale) }
}

// Whether the marks run from the top down, and no two are closer than the spacing.
pub spec fn are_apart(marks: [HourMark], min_spacing: Int) -> Bool {
  every j in 0..marks.size {
    every i in 0..j { is_clear_of(marks[i], marks[j], min_spacing) }
  }
}

// Whether a label for this time could be read as the time at one end of a long stretch, which is a
// squeezed one of an hour or more. It could if it's less than the spacing above the stretch's end,
// or is inside the stretch and less than that below its start.
pub spec fn is_misleading(
  time: Duration,
  scale: Axis,
  squeezed: [Stretch],
  min_spacing: Int,
) -> Bool {
  position = scale.position_of(time) else return false
  any stretch in squeezed {
    (top, bottom) = (Position(stretch.top), Position(stretch.bottom))
    is_near_end = position < bottom and not position.is_above_by(bottom, min_spacing)
    is_near_start = top < position < bottom and not top.is_above_by(position, min_spacing)
    stretch.end - stretch.start >= 1h and (is_near_end or is_near_start)
  }
}

// Whether each hour at which an entry starts or ends is marked, unless an earlier such hour's mark
// is too close.
pub spec fn has_boundary_hours(marks: [HourMark], scale: Axis, min_spacing: Int) -> Bool {
  every time in scale.times { is_settled_by_boundary(time, marks, scale, min_spacing) }
}

// Whether each hour on the axis is marked, unless a mark is too close that's earlier, or is at a
// start or an end.
pub spec fn has_other_hours(marks: [HourMark], scale: Axis, min_spacing: Int) -> Bool {
  every time: Duration { is_settled(time, marks, scale, min_spacing) }
}

spec fn is_hour(time: Duration) -> Bool { time.micros() % 1h.micros() == 0 }

spec fn is_on_the_hour(mark: HourMark, scale: Axis) -> Bool {
  is_hour(mark.time) and scale.position_of(mark.time) == mark.position
}

spec fn is_clear_of(above: HourMark, below: HourMark, min_spacing: Int) -> Bool {
  above.time < below.time and above.position.is_above_by(below.position, min_spacing)
}

spec fn is_settled_by_boundary(
  time: Duration,
  marks: [HourMark],
  scale: Axis,
  min_spacing: Int,
) -> Bool {
  not is_hour(time) or any mark in marks {
    stands_for(mark, time, scale, min_spacing) and mark.time <= time and scale.times.has(mark.time)
  }
}

spec fn is_settled(time: Duration, marks: [HourMark], scale: Axis, min_spacing: Int) -> Bool {
  not is_hour(time) or scale.position_of(time) is none or any mark in marks {
    stands_for(mark, time, scale, min_spacing) and (mark.time <= time or scale.times.has(mark.time))
  }
}

// Whether the mark is for this hour, or leaves it no room.
spec fn stands_for(mark: HourMark, hour: Duration, scale: Axis, min_spacing: Int) -> Bool {
  position = scale.position_of(hour) else return false
  is_clear = position.is_above_by(mark.position, min_spacing)
    or mark.position.is_above_by(position, min_spacing)
  mark.time == hour or not is_clear
}
