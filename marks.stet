// Chooses the hours to mark on the axis.

import ./axis { Axis, Position }
import ./entries { Length }

const micros_per_hour = 3_600_000_000

pub data HourMark { time: Duration, position: Position }

// Where there isn't room for every hour, those at which an entry starts or ends are placed first.
// Otherwise 7:00 in a squeezed night could crowd out the 9:00 at which the day begins.
pub fn hour_marks(scale: Axis, min_spacing: Length) -> List<HourMark> {
  var marks = List<HourMark>()
  for anchor in boundary_marks(scale, min_spacing) {
    while next_mark(scale, marks.last(), min_spacing) is some(mark)
        and mark.time < anchor.time
        and has_room(mark, anchor, min_spacing) {
      marks.push(mark)
    }

    marks.push(anchor)
  }

  while next_mark(scale, marks.last(), min_spacing) is some(mark) { marks.push(mark) }
  marks
}

fn boundary_marks(scale: Axis, min_spacing: Length) -> List<HourMark> {
  var marks = List<HourMark>()
  for at, time in scale.times {
    if time.micros() % micros_per_hour != 0 { continue }
    mark = HourMark { time, position: Position(scale.positions[at]) }
    if marks.last() is some(previous) and not has_room(previous, mark, min_spacing) { continue }
    marks.push(mark)
  }

  marks
}

// Returns the first hour that's far enough below the previous mark. It jumps there, so the hours
// that are left out cost nothing.
fn next_mark(scale: Axis, previous: HourMark?, min_spacing: Length) -> HourMark? {
  earliest = if previous is some(mark) {
    clear = try scale.time_at(Position(mark.position.whole + min_spacing))
    max(clear.micros(), mark.time.micros() + 1)
  } else {
    (try scale.times.first()).micros()
  }

  time = try Duration.checked_from_micros(earliest.ceil_div(micros_per_hour) * micros_per_hour)
  HourMark { time, position: try scale.position_of(time) }
}

fn has_room(above: HourMark, below: HourMark, min_spacing: Length) -> Bool {
  below.position.whole - above.position.whole >= min_spacing
}
