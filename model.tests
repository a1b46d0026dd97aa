// A slow, plain version of the rules, which calls none of the package's code.
import ./axis { Stretch }
import ./entries { Column }

pub fn times_in(columns: [Column]) -> List<Duration> {
  var times = List<Duration>()
  for column in columns {
    for entry in column.entries {
      times.push_unique(entry.start)
      times.push_unique(entry.end)
    }
  }

  times.sorted()
}

// Moves times down, a unit at a time, until no rule is broken.
pub fn shortest_page(columns: [Column], min_gap: Int) -> Int {
  times = times_in(columns)
  var y = Map.of(times, time => (time, 0))
  for at, time in times {
    while at > 0 and y[time] - y[times[at - 1]] < min_gap { y[time] += 1 }
    for column in columns {
      for entry in column.entries {
        while entry.end == time and y[time] - y[entry.start] < entry.height { y[time] += 1 }
      }
    }
  }

  y.values().max() else 0
}

pub fn is_idle(columns: [Column], start: Duration, end: Duration) -> Bool {
  not columns.any(column => column.entries.any(entry => entry.start < end and start < entry.end))
}

// Says that `y[to] - y[from] >= distance`.
data Rule { from: Int, to: Int, distance: F64 }

// Returns the exact positions at which the smallest scale of any stretch is as large as it can be,
// then the next smallest, and so on. Spare room takes no idle stretch past the limit.
pub fn fairest_positions(
  columns: [Column],
  min_gap: Int,
  page_height: Int,
  idle_limit: Int? = none,
) -> List<F64> {
  times = times_in(columns)
  if times.is_empty() { return [] }

  last = times.size - 1
  var rules: List<Rule> = [Rule { from: last, to: 0, distance: -F64(page_height) }]
  for at in 0..last {
    rules.push(Rule { from: at, to: at + 1, distance: F64(min_gap) })
    if idle_limit is some(limit) and is_idle(columns, times[at], times[at + 1]) {
      // The gap isn't spare room. The hair more keeps floats from setting these two rules at odds.
      rules.push(Rule { from: at + 1, to: at, distance: -F64(max(limit, min_gap)) - 1e-10 })
    }
  }

  for column in columns {
    for entry in column.entries {
      from = times.find(entry.start) else panic("no start")
      to = times.find(entry.end) else panic("no end")
      rules.push(Rule { from, to, distance: F64(entry.height) })
    }
  }

  hours = List.filled_by(last, at => (times[at + 1] - times[at]).float_seconds() / 3600.0)
  var open = List.filled_by(last, at => at)
  while not open.is_empty() {
    var fits = 0.0, too_large = F64(page_height) * 100.0
    for _ in 0..55 {
      scale = (fits + too_large) / 2.0
      trial = rules + open.map(at => stretch_rule(at, hours[at] * scale))
      if solve(trial, times.size) is none { too_large = scale } else { fits = scale }
    }

    // A stretch is finished if it can't grow without taking another below that scale.
    all_at_scale = rules + open.map(at => stretch_rule(at, hours[at] * fits))
    finished = open.filter(at => {
      solve(all_at_scale + [stretch_rule(at, hours[at] * fits + 1e-6)], times.size) is none
    })

    for at in finished { rules.push(stretch_rule(at, hours[at] * fits - 1e-10)) }
    open.retain(at => not finished.has(at))
  }

  solve(rules, times.size) else panic("the page is too short")
}

fn stretch_rule(at: Int, distance: F64) -> Rule { Rule { from: at, to: at + 1, distance } }

// Moves positions down until they keep the rules. If the first has to move, they never will. Nor
// will they if they're still moving after a pass for each position, as when a stretch has to be a
// little over its limit.
fn solve(rules: [Rule], count: Int) -> List<F64>? {
  var y = List.filled(count, 0.0)
  for _ in 0..=count {
    var has_moved = false
    for rule in rules {
      if y[rule.from] + rule.distance > y[rule.to] {
        y[rule.to] = y[rule.from] + rule.distance
        has_moved = true
      }
    }

    if y[0] > 0.0 { return none }
    if not has_moved { return y }
  }

  none
}

// Returns the hours to mark, out of all the hours and their positions. Each in turn is kept unless
// it's too close to one that has been, and those at which an entry starts or ends go first. Beside
// the end of a long stretch, or inside its start, only an hour at which an entry starts gets a
// turn.
pub fn marked_hours(
  columns: [Column],
  squeezed: [Stretch],
  hours: [(Duration, F64)],
  spacing: Int,
) -> List<Duration> {
  long = squeezed.filter(stretch => stretch.end - stretch.start >= 1h)
  remaining = hours.filter(((hour, y)) => {
    columns.any(column => column.entries.any(entry => entry.start == hour))
      or not long.any(stretch => {
        (hour < stretch.end and collide(y, F64(stretch.bottom), spacing))
          or (stretch.start < hour < stretch.end and collide(y, F64(stretch.top), spacing))
      })
  })

  times = times_in(columns)
  var kept = List<(Duration, F64)>()
  for is_boundary in [true, false] {
    for (hour, y) in remaining {
      if times.has(hour) == is_boundary and kept.all(other => not collide(other.1, y, spacing)) {
        kept.push((hour, y))
      }
    }
  }

  kept.map(mark => mark.0).sorted()
}

// Whether labels of this height would overlap. The tests' positions are simple fractions, so any
// real overlap is far larger than what's allowed here for floats' errors.
pub fn collide(a: F64, b: F64, height: Int) -> Bool { (a - b).abs() < F64(height) - 1e-9 }

// Returns what's left of the entries between two times, each with its full height.
pub fn between(columns: [Column], from: Duration, to: Duration) -> List<Column> {
  columns.map(column => {
    var entries = column.entries.filter(entry => entry.start < to and from < entry.end)
    for edit entry in entries {
      if entry.start < from { entry.start = from }
      if entry.end > to { entry.end = to }
    }

    Column { entries, width: column.width }
  })
}

// One way to break the start of a timetable, with each page's first start and last end.
data Breaking { pages: List<(Duration, Duration)>, cuts: Int, fullest: Int }

// Tries every way to break a timetable that has no named breaks, and returns the best one's pages.
pub fn best_pages(columns: [Column], min_gap: Int, page_height: Int) -> List<(Duration, Duration)> {
  times = times_in(columns)

  // `ways[at]` lists every way whose last break is at `times[at]`.
  var ways: List<List<Breaking>> = [[Breaking { pages: [], cuts: 0, fullest: 0 }]]
  for time in times.filter(time => time != times[0]) {
    cuts = columns.sum(column => column.entries.count(entry => entry.start < time < entry.end))
    var found = List<Breaking>()
    for from, earlier in ways {
      contents = between(columns, times[from], time)
      [first, .., last] = times_in(contents) else continue
      needed = shortest_page(contents, min_gap)
      if needed > page_height { continue }
      found.append(earlier.map(way => Breaking {
        pages: way.pages + [(first, last)],
        cuts: way.cuts + cuts,
        fullest: max(way.fullest, needed),
      }))
    }

    ways.push(found)
  }

  best = ways[ways.size - 1].min_by(way => {
    (way.cuts, way.pages.size, way.fullest, way.pages.map(page => -page.1))
  })

  best?.pages else panic("the page is too short")
}

// Returns each page's first start and last end. Each part between named breaks is broken alone.
pub fn pages(
  columns: [Column],
  min_gap: Int,
  page_height: Int,
  named: [Duration],
) -> List<(Duration, Duration)> {
  [first, .., last] = times_in(columns) else return []
  var found = List<(Duration, Duration)>(), from = first
  for to in (named + [last]).sorted() {
    if to <= from { continue }
    found.append(best_pages(between(columns, from, to), min_gap, page_height))
    from = to
  }

  found
}
