// What the proofs about hour marks need along the way.

part of marks

// Whether every hour down to the last mark has been dealt with.
spec fn is_done_so_far(marks: [HourMark], scale: Axis, min_spacing: Int) -> Bool {
  last = marks.last() else return true
  every time: Duration {
    time > last.time or is_settled(time, marks, scale, min_spacing)
  }
}

// Each mark is later than the one before it, and a Duration is within 2^60 microseconds of 0.
spec fn time_left(marks: [HourMark]) -> Int {
  last = marks.last() else return 1 << 62
  (1 << 60) - last.time.micros()
}

// Whether this is an hour on the axis that has room below the previous mark.
spec fn could_follow(previous: HourMark?, time: Duration, scale: Axis, min_spacing: Int) -> Bool {
  position = scale.position_of(time) else return false
  mark = previous else return is_hour(time)
  is_hour(time)
    and is_on_the_hour(mark, scale)
    and is_clear_of(mark, HourMark { time, position }, min_spacing)
}

proof fn positions_keep_order(scale: Axis) {
  claim every earlier: Duration {
    every later: Duration {
      if earlier < later
          and scale.position_of(earlier) is some(above)
          and scale.position_of(later) is some(below) {
        above.is_above_by(below, 0)
      }
    }
  } by {
    scale.keeps_order(earlier, later)
  }
}

proof fn rounds_up_for_every_time(scale: Axis, position: Position) {
  claim every time: Duration {
    if scale.time_at(position) is some(found) and scale.position_of(time) is some(place) {
      (time >= found) == (place >= position)
    }
  } by {
    scale.rounds_up(position, time)
  }
}
