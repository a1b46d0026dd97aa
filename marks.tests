// The hour marks, both on an axis that's made by hand and through `lay_out`.
import ./model { collide }
import ./readings { hours_and_rows }
import ./samples { Plan, SmallLimit, column, columns_of, entry, limited }
import ./timetable { Layout, Spacing, lay_out }

type LabelHeight = Int where 0 <= it <= 40

fn marked_hours(layout: Layout, min_spacing: Length) -> List<Int> {
  layout.hour_marks(min_spacing).map(mark => mark.time / 1h)
}

// ## Spacing and priority

test "every whole hour on the axis is marked, before midnight too" {
  scale = Axis([-90m, 0s, 2h], [0, 90, 100])
  expect hours_and_rows(hour_marks(scale, [], Set(), 0)) == [(-1, 30), (0, 90), (1, 95), (2, 100)]
}

test "an axis may have no whole hour" {
  expect hour_marks(each(Axis([], []), Axis([9h + 1us, 10h - 1us], [0, 50])), [], Set(), 0)
    .is_empty()
}

test "every hour is marked unless a spacing is given, even if they share a row" {
  layout = lay_out([column([entry(9h, 13h, 0)])], 2)
  expect layout.hour_marks().map(mark => mark.position.whole) == [0, 0, 1, 1, 2]
  expect marked_hours(layout, 1) == [9, 11, 13]
  expect marked_hours(layout, 2) == [9, 13]
  expect marked_hours(layout, each(3, 0xffff_ffff)) == [9]
}

test "an hour at which an entry starts is marked rather than one at which nothing does" {
  // The hours are 10 apart, so 11:00 has just enough room below 9:00, but would crowd out 12:00.
  layout = lay_out([column([entry(9h, 9h + 30m, 0), entry(12h, 14h + 30m, 0)])], 55)
  expect marked_hours(layout, 20) == [9, 12, 14]
}

test "hour labels don't collide when they're drawn at their exact positions" {
  // The hours are 11.375 apart, so labels that are 12 tall only fit on every other one. That goes
  // for 11:00 and 12:00 too, although 22.75 and 34.125 are in rows that are 12 apart.
  expect marked_hours(lay_out([column([entry(9h, 17h, 0)])], 91), 12) == [9, 11, 13, 15, 17]

  // 22:00 is only about half a unit above 23:00, at which the entry ends.
  expect marked_hours(lay_out([column([entry(9h + 30m, 23h, 0)])], 7), 1)
    == [10, 12, 14, 16, 18, 20, 23]
}

test "a night's hours don't crowd out the day's first, whether or not the night is squeezed" {
  scale = Axis([16h, 17h, 33h, 34h], [0, 50, 82, 132])
  squeezed = if each(false, true) { [scale.stretch(1)] } else { List<Stretch>() }
  expect hours_and_rows(hour_marks(scale, squeezed, Set(), 10))
    == [(16, 0), (17, 50), (22, 60), (27, 70), (33, 82), (34, 132)]
}

test "with no long stretch, an hour is left out only if a mark is too close to it" (
  steps: List<(u8, u8)>,
  min_spacing: LabelHeight,
) {
  var times: List<Duration> = [-2h], positions: List<Int> = [0]
  for at, (quarters, height) in steps {
    times.push(times[at] + 15m * (1 + quarters % 20))
    positions.push(positions[at] + 1 + height % 40)
  }

  scale = Axis(times, positions)
  marks = hour_marks(scale, [], Set(), min_spacing)
  for mark in marks {
    expect mark.time == 1h * (mark.time / 1h) and scale.position_of(mark.time) == mark.position
  }

  for at in 1..marks.size {
    expect marks[at - 1].time < marks[at].time and marks[at - 1].position < marks[at].position
    expect marks[at].position.whole - marks[at - 1].position.whole >= min_spacing
    expect not collide(
      marks[at - 1].position.to_float(),
      marks[at].position.to_float(),
      min_spacing,
    )
  }

  for hour in -2..=times[steps.size] / 1h {
    position = scale.position_of(1h * hour) else continue
    expect marks.any(
      mark => mark.time == 1h * hour
        or collide(mark.position.to_float(), position.to_float(), min_spacing)
    )
  }
}

// ## Long stretches

test "the afternoon isn't labeled with the morning's last hour" {
  layout = lay_out([column([entry(11h, 12h, 40), entry(13h, 14h, 40)])], 81)
  expect hours_and_rows(layout.hour_marks(14)) == [(11, 0), (13, 41), (14, 81)]
}

test "an hour of the night labels neither the evening's end nor the morning's first talk" {
  days = [column([entry(9h + 30m, 17h + 30m, 100), entry(33h + 30m, 41h + 30m, 100)])]
  layout = lay_out(days, 400, limited(20))
  expect marked_hours(layout, 14)
    == [10, 11, 12, 13, 14, 15, 16, 17, 34, 35, 36, 37, 38, 39, 40, 41]
  expect hours_and_rows(layout.hour_marks(14))[7..9] == [(17, 178), (34, 221)]
}

test "an hour before the night is left out if it's just above the morning's first talk" {
  rooms = [
    column([entry(16h, 17h, 40), entry(33h + 30m, 34h + 30m, 40)]),
    column([entry(16h, 17h + 15m, 40)]),
  ]

  layout = lay_out(rooms, 82)
  expect layout.rectangles[0][1].y == 42
  expect hours_and_rows(layout.hour_marks(14)) == [(16, 0), (34, 62)]
}

test "exactly the spacing is far enough from either end of a long stretch" {
  layout = lay_out([column([entry(16h, 17h, 30), entry(33h, 34h, 30)])], 132, limited(32))
  expect layout.squeezed == [Stretch { start: 17h, end: 33h, top: 50, bottom: 82 }]
  expect hours_and_rows(layout.hour_marks(16)) == [(16, 0), (17, 50), (25, 66), (33, 82), (34, 132)]
  expect hours_and_rows(layout.hour_marks(each(17, 32))) == [(16, 0), (17, 50), (33, 82), (34, 132)]
  expect marked_hours(layout, 33) == [16, 33, 34]
  expect marked_hours(layout, 0) == List.filled_by(19, at => 16 + at)
}

test "a changeover isn't long, even if it's squeezed" {
  layout = lay_out([column([entry(10h + 5m, 10h + 55m, 40), entry(11h + 5m, 11h + 55m, 40)])], 81)
  expect layout.squeezed.size == 1 and hours_and_rows(layout.hour_marks(14)) == [(11, 40)]
}

test "a stretch that's a microsecond short of an hour isn't long" {
  layout = lay_out([column([entry(11h, 12h, 40), entry(13h - 1us, 14h, 40)])], 81)
  expect hours_and_rows(layout.hour_marks(14)) == [(11, 0), (12, 40), (14, 81)]
}

test "a lunch that has its share isn't long" {
  layout = lay_out([column([entry(11h, 12h + 30m, 20), entry(14h, 15h, 20)])], 96)
  expect hours_and_rows(layout.hour_marks(14)) == [(11, 0), (12, 24), (13, 48), (14, 72), (15, 96)]
}

test "an hour at which an entry starts may be marked just above a long stretch's end" {
  layout = lay_out([column([9h, 33h, 57h].map(start => entry(start, start + 1h, 10)))], 32)
  expect hours_and_rows(layout.hour_marks(14)) == [(9, 0), (57, 22)]
}

test "a page has no marks if its only hours are beside a long stretch" {
  layout = lay_out([column([entry(11h + 30m, 12h, 40), entry(13h + 15m, 13h + 45m, 40)])], 81)
  expect layout.hour_marks(14).is_empty()
  expect hours_and_rows(layout.hour_marks(0)) == [(12, 40), (13, 40)]
}

// ## Hours that are left out cost no time

test "the work depends on the marks that fit, and not on the hours" {
  expect hour_marks(Axis([-latest, latest], [0, 1000]), [], Set(), 100).size == 10
}

test "the hours at either end of a long stretch are jumped over too" {
  scale = Axis([-latest, latest], [0, 1050])
  expect hour_marks(scale, [scale.stretch(0)], Set(), 100).map(mark => mark.position.whole)
    == [100, 200, 300, 400, 500, 600, 700, 800, 900]
}

test "the hours of a mistaken year are skipped at once" {
  later = 17_756_520h
  days = [column([entry(9h, 10h, 30), entry(later + 9h, later + 10h, 30)])]
  expect hours_and_rows(lay_out(days, 300, limited(20)).hour_marks(14))
    == [(9, 0), (10, 140), (17_756_529, 160), (17_756_530, 300)]
}

// ## All the rules together

test "the hour marks are the plain model's" (
  plan: Plan,
  spare: u8,
  idle_limit: SmallLimit,
  min_spacing: LabelHeight,
) {
  spacing = each(Spacing {}, limited(idle_limit))
  for step in [5m, 30m, 1h] {
    columns = columns_of(plan, step)
    layout = lay_out(columns, model.shortest_page(columns, 1) + spare, spacing)
    [first, .., last] = model.times_in(columns) else return
    var hours = List<(Duration, F64)>()
    for hour in first / 1h..=last / 1h {
      if layout.position_of(1h * hour) is some(position) {
        hours.push((1h * hour, position.to_float()))
      }
    }

    marks = layout.hour_marks(min_spacing)
    expect marks.map(mark => mark.time)
      == model.marked_hours(columns, layout.squeezed, hours, min_spacing)
    expect marks.all(mark => layout.position_of(mark.time) == mark.position)
  }
}
