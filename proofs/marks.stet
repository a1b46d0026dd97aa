// What the proofs about hour marks need along the way.

part of marks

// Whether the marks keep the rules, and every hour down to the last of them is accounted for.
spec fn Search.is_right_so_far(self, marks: [HourMark]) -> Bool {
  last = marks.last() else return true
  are_hours(marks, @scale)
    and are_apart(marks, @min_spacing)
    and do_not_mislead(marks, @scale, @squeezed, @tops, @min_spacing)
    and every time: Duration {
      time > last.time
        or is_marked_or_crowded_out(time, marks, @scale, @min_spacing)
        or is_misleading(time, @scale, @squeezed, @min_spacing)
    }
}

// Each mark is later than the one before it, so this falls with every one that's added.
spec fn time_left(marks: [HourMark]) -> Int {
  last = marks.last() else return 2 * latest.micros() + 1
  latest.micros() - last.time.micros()
}

// Whether this is an hour on the axis that has room below the previous mark.
spec fn Search.could_follow(self, previous: HourMark?, time: Duration) -> Bool {
  position = @scale.position_of(time) else return false
  mark = previous else return is_hour(time)
  is_hour(time)
    and is_on_the_hour(mark, @scale)
    and is_clear_of(mark, HourMark { time, position }, @min_spacing)
}

// Whether this is an hour on the axis that has room between two marks, and wouldn't mislead.
spec fn Search.could_mark(self, time: Duration, previous: HourMark?, following: HourMark?) -> Bool {
  position = @scale.position_of(time) else return false
  @could_follow(previous, time)
    and is_between(HourMark { time, position }, none, following, @min_spacing)
    and not is_misleading(time, @scale, @squeezed, @min_spacing)
}

spec fn is_between(
  mark: HourMark,
  previous: HourMark?,
  following: HourMark?,
  min_spacing: Int,
) -> Bool {
  (if previous is some(above) { is_clear_of(above, mark, min_spacing) })
    and if following is some(below) { is_clear_of(mark, below, min_spacing) }
}

spec fn are_the_long_ones(long: [Stretch], squeezed: [Stretch]) -> Bool {
  (every stretch in long { is_long(stretch) and squeezed.has(stretch) })
    and every stretch in squeezed { not is_long(stretch) or long.has(stretch) }
}

proof fn positions_keep_order(scale: Axis) {
  claim every earlier: Duration {
    every later: Duration {
      if earlier < later
          and scale.position_of(earlier) is some(above)
          and scale.position_of(later) is some(below) {
        above.is_above_by(below, 0)
      }
    }
  } by {
    scale.keeps_order(earlier, later)
  }
}

proof fn rounds_up_for_every_time(scale: Axis, position: Position) {
  claim every time: Duration {
    if scale.time_at(position) is some(found) and scale.position_of(time) is some(place) {
      (time >= found) == (place >= position)
    }
  } by {
    scale.rounds_up(position, time)
  }
}
