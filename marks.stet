// Chooses the hours to mark on the axis.

import ./axis { Axis, Position }
import ./entries { Length }

const micros_per_hour = 3_600_000_000

pub data HourMark { time: Duration, position: Position }

// Where there isn't room for every hour, those at which an entry starts or ends are placed first.
// Otherwise 7:00 in a squeezed night could crowd out the 9:00 at which the day begins.
pub fn hour_marks(scale: Axis, min_spacing: Length) -> List<HourMark> {
  claim are_hours(result, scale) and are_apart(result, min_spacing)

  var marks = List<HourMark>()
  anchors = boundary_marks(scale, min_spacing)
  for at, anchor in anchors {
    invariant are_hours(marks, scale) and are_apart(marks, min_spacing)
    invariant if at == 0 { marks.size == 0 } else { marks.last() == anchors[at - 1] }

    while next_mark(scale, marks.last(), min_spacing) is some(mark)
        and mark.time < anchor.time
        and has_room(mark, anchor, min_spacing) {
      invariant are_hours(marks, scale) and are_apart(marks, min_spacing)
      invariant every each in marks { is_clear_of(each, anchor, min_spacing) }

      marks.push(mark)
    }

    marks.push(anchor)
  }

  while next_mark(scale, marks.last(), min_spacing) is some(mark) {
    invariant are_hours(marks, scale) and are_apart(marks, min_spacing)

    marks.push(mark)
  }

  marks
}

fn boundary_marks(scale: Axis, min_spacing: Length) -> List<HourMark> {
  claim are_hours(result, scale) and are_apart(result, min_spacing)

  var marks = List<HourMark>()
  for at, time in scale.times {
    invariant are_hours(marks, scale) and are_apart(marks, min_spacing)
    invariant every each in marks { at > 0 and each.time <= scale.times[at - 1] }

    if time.micros() % micros_per_hour != 0 { continue }
    mark = HourMark { time, position: Position(scale.positions[at]) }
    if marks.last() is some(previous) and not has_room(previous, mark, min_spacing) { continue }
    marks.push(mark)
  }

  marks
}

// Returns the first hour that's far enough below the previous mark. It jumps there, so the hours
// that are left out cost nothing.
fn next_mark(scale: Axis, previous: HourMark?, min_spacing: Length) -> HourMark? {
  claim if result is some(next) {
    is_hour(next.time) and scale.position_of(next.time) == next.position
  }

  claim if result is some(next) and previous is some(mark) { is_clear_of(mark, next, min_spacing) }

  earliest = if previous is some(mark) {
    clear = try scale.time_at(Position(mark.position.whole + min_spacing))
    max(clear.micros(), mark.time.micros() + 1)
  } else {
    (try scale.times.first()).micros()
  }

  time = try Duration.checked_from_micros(earliest.ceil_div(micros_per_hour) * micros_per_hour)
  proof if previous is some(mark) {
    scale.rounds_up(Position(mark.position.whole + min_spacing), time)
  }

  HourMark { time, position: try scale.position_of(time) }
}

fn has_room(above: HourMark, below: HourMark, min_spacing: Length) -> Bool {
  below.position.whole - above.position.whole >= min_spacing
}

pub spec fn is_hour(time: Duration) -> Bool { time.micros() % 1h.micros() == 0 }

// Whether each mark is for a whole hour, and is at that hour's position.
pub spec fn are_hours(marks: [HourMark], scale: Axis) -> Bool {
  every mark in marks {
    is_hour(mark.time) and scale.position_of(mark.time) == mark.position
  }
}

// Whether the marks run from the top down, and no two are closer than the spacing.
pub spec fn are_apart(marks: [HourMark], min_spacing: Int) -> Bool {
  every j in 0..marks.size {
    every i in 0..j { is_clear_of(marks[i], marks[j], min_spacing) }
  }
}

spec fn is_clear_of(above: HourMark, below: HourMark, min_spacing: Int) -> Bool {
  above.time < below.time and above.position.whole + min_spacing <= below.position.whole
}
