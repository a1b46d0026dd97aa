// Chooses where to break a timetable into pages.
//
// Taking time off either end of a page never makes it need more height. So a page that starts at a
// given time fits if it ends at or before some later one, which is called its reach.

import ./grid { Grid }
import ./idle

// What the search needs to know about one of the grid's times.
data Boundary {
  // How many entries a break here would cut.
  cuts: Int = 0,
  // The greatest height of the entries and the gap that start here.
  tallest: Int = 0,
}

// Less is better, and cuts count before pages.
data Cost { cuts: Int, pages: Int }

Cost is Ordered

// The best way to break everything before some time, whose last page starts at the index `from`.
data Way { cost: Cost, from: Size }

// Returns the times at which to break, from first to last. They give the fewest cuts, then the
// fewest pages, then the least height for the fullest page, and then they're as late as they can
// be. The page has to be tall enough for each of the grid's needs alone.
pub fn choose(grid: Grid, page_height: Int) -> List<Duration> {
  tallest = grid.needs.map(need => need.height).max() else return []
  boundaries = boundaries_of(grid)
  idle_after = idle.find(grid)
  last = boundaries.size - 1
  var ways = best_ways(grid, boundaries, idle_after, page_height)
  if ways[last].cost.pages == 1 { return [] }

  // The pages are evened out by finding the shortest page on which the cost is no greater.
  var too_short = tallest - 1, enough = page_height
  while enough - too_short > 1 {
    height = (too_short + enough) / 2
    trial = best_ways(grid, boundaries, idle_after, height)
    if trial[last].cost == ways[last].cost {
      ways = trial
      enough = height
    } else {
      too_short = height
    }
  }

  // This makes the last break as late as it can be, then the one before, and so on. Starting with
  // the first would give the same, since if two ways are both best, so is taking the later of their
  // first breaks, the later of their second, and so on.
  var times = List<Duration>(), at = ways[last].from
  while at > 0 {
    times.push(grid.times[at])
    at = ways[at].from
  }

  times.reversed()
}

fn boundaries_of(grid: Grid) -> List<Boundary> {
  var boundaries = List.filled(grid.times.size, Boundary {})
  for need in grid.needs {
    boundaries[need.from].tallest = max(boundaries[need.from].tallest, need.height)

    // An entry is cut by a break at any time between its start and its end. This notes where the
    // count changes, and the next loop adds up the changes.
    if need.entry is not none {
      boundaries[need.from + 1].cuts += 1
      boundaries[need.to].cuts -= 1
    }
  }

  for at in 1..boundaries.size { boundaries[at].cuts += boundaries[at - 1].cuts }
  boundaries
}

// Returns, for each time, the cheapest way to get to a break there. Of those that tie, it's the one
// whose last page starts latest.
fn best_ways(
  grid: Grid,
  boundaries: [Boundary],
  idle_after: [Bool],
  page_height: Int,
) -> List<Way> {
  var ways: List<Way> = [Way { cost: Cost { cuts: 0, pages: 0 }, from: 0 }]

  // These are the times at which the last page could start. Each is later and costs more than the
  // one before, so the first is the best until its page is full, and only its reach is worked out.
  var starts = Deque<Size>.of([0])
  var reach = reach_of(0, grid, boundaries, page_height)
  for at in 1..boundaries.size {
    while reach < at {
      starts.pop_front()

      // Idle time at a break is on no page. It's never followed by more, as each time has an entry.
      first = if idle_after[starts[0]] { starts[0] + 1 } else { starts[0] }
      reach = reach_of(first, grid, boundaries, page_height)
    }

    before = ways[starts[0]].cost
    cost = Cost { cuts: before.cuts + boundaries[at].cuts, pages: before.pages + 1 }
    ways.push(Way { cost, from: starts[0] })
    while starts.last() is some(start) and ways[start].cost >= cost { starts.pop_back() }
    starts.push_back(at)
  }

  ways
}

// Returns the index of the latest time at which a page can end, if it starts at `first`.
// Like `positions.highest`, this puts each time as high as it can go.
fn reach_of(first: Size, grid: Grid, boundaries: [Boundary], page_height: Int) -> Size {
  var positions: List<Int> = [0]
  var next = grid.needs.partition_point(need => need.to <= first)
  for at in first..boundaries.size - 1 {
    // What starts here needs its full height, even if the page then ends before it does.
    if positions[at - first] + boundaries[at].tallest > page_height { return at }

    var position = 0
    while grid.needs.get(next) is some(need) and need.to == at + 1 {
      position = max(position, positions[max(need.from, first) - first] + need.height)
      next += 1
    }

    positions.push(position)
  }

  boundaries.size - 1
}
