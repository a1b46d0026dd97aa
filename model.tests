// A slow, plain version of the rules, which calls none of the package's code.
import ./entries { Column }

pub fn times_in(columns: [Column]) -> List<Duration> {
  var times = List<Duration>()
  for column in columns {
    for entry in column.entries {
      times.push_unique(entry.start)
      times.push_unique(entry.end)
    }
  }

  times.sorted()
}

// Moves times down, a unit at a time, until no rule is broken.
pub fn shortest_page(columns: [Column], min_gap: Int) -> Int {
  times = times_in(columns)
  var y = Map.of(times, time => (time, 0))
  for at, time in times {
    while at > 0 and y[time] - y[times[at - 1]] < min_gap { y[time] += 1 }
    for column in columns {
      for entry in column.entries {
        while entry.end == time and y[time] - y[entry.start] < entry.height { y[time] += 1 }
      }
    }
  }

  y.values().max() else 0
}
