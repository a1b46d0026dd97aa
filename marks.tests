import ./model { collide }
import ./readings { hours_and_rows }

test "every whole hour on the axis is marked, before midnight too" {
  scale = Axis([-90m, 0s, 2h], [0, 90, 100])
  expect hours_and_rows(hour_marks(scale, [], Set(), 0)) == [(-1, 30), (0, 90), (1, 95), (2, 100)]
}

test "an axis may have no whole hour" {
  expect hour_marks(each(Axis([], []), Axis([9h + 1us, 10h - 1us], [0, 50])), [], Set(), 0)
    .is_empty()
}

test "a squeezed night doesn't crowd out the hour at which the day begins" {
  scale = Axis([16h, 17h, 33h, 34h], [0, 50, 82, 132])
  expect hours_and_rows(hour_marks(scale, [], Set(), 10))
    == [(16, 0), (17, 50), (22, 60), (27, 70), (33, 82), (34, 132)]
}

test "the work depends on the marks that fit, and not on the hours" {
  expect hour_marks(Axis([-latest, latest], [0, 1000]), [], Set(), 100).size == 10
}

test "the hours at either end of a long stretch are jumped over too" {
  scale = Axis([-latest, latest], [0, 1050])
  expect hour_marks(scale, [scale.stretch(0)], Set(), 100).map(mark => mark.position.whole)
    == [100, 200, 300, 400, 500, 600, 700, 800, 900]
}

type Spacing = Int where 0 <= it <= 30

test "an hour is left out only if a mark is too close to it" (
  steps: List<(u8, u8)>,
  min_spacing: Spacing,
) {
  var times: List<Duration> = [-2h], positions: List<Int> = [0]
  for at, (quarters, height) in steps {
    times.push(times[at] + 15m * (1 + quarters % 20))
    positions.push(positions[at] + 1 + height % 40)
  }

  scale = Axis(times, positions)
  marks = hour_marks(scale, [], Set(), min_spacing)
  for mark in marks {
    expect mark.time == 1h * (mark.time / 1h) and scale.position_of(mark.time) == mark.position
  }

  for at in 1..marks.size {
    expect marks[at - 1].time < marks[at].time and marks[at - 1].position < marks[at].position
    expect marks[at].position.whole - marks[at - 1].position.whole >= min_spacing
    expect not collide(
      marks[at - 1].position.to_float(),
      marks[at].position.to_float(),
      min_spacing,
    )
  }

  for hour in -2..=times[steps.size] / 1h {
    position = scale.position_of(1h * hour) else continue
    expect marks.any(
      mark => mark.time == 1h * hour
        or collide(mark.position.to_float(), position.to_float(), min_spacing)
    )
  }
}
