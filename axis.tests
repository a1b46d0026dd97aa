import ./entries { latest }

fn morning() -> Axis { Axis([9h, 9h + 5m, 11h + 5m], [0, 60, 100]) }

test "time passes steadily within each stretch" {
  expect morning().position_of(9h) == Position(0)
  expect morning().position_of(9h + 1m) == Position(12)
  expect morning().position_of(10h + 5m) == Position(80)
  expect morning().position_of(11h + 5m) == Position(100)
  expect morning().position_of(9h + 6m + 30s).map(position => position.to_float()) == 60.5
}

test "a position gives its time" {
  expect morning().time_at(Position(0)) == 9h
  expect morning().time_at(Position(12)) == 9h + 1m
  expect morning().time_at(Position(80)) == 10h + 5m
  expect morning().time_at(Position(100)) == 11h + 5m
}

test "nothing is mapped beyond either end, or on an empty axis" {
  expect morning().position_of(each(9h - 1us, 11h + 5m + 1us)) is none
  expect morning().time_at(each(Position(-1), Position { whole: 100, parts: 1 })) is none
  expect Axis([], []).position_of(0s) is none and Axis([], []).time_at(Position(0)) is none
}

test "microseconds stay apart in the longest stretch, however short or tall it is" {
  widest = Axis([-latest, latest], [0, each(1, 0xffff_ffff)])
  time = each(-latest, 0s, latest - 1us)
  above = widest.position_of(time) else panic("no position")
  below = widest.position_of(time + 1us) else panic("no position")
  expect above < below
  expect widest.time_at(above) == time and widest.time_at(below) == time + 1us
}
