// Explains why a page is too short.

import ./entries { Column, EntryId }
import ./grid { Gap, Grid, Listed, Need, entry_at, is_boundary }
import ./positions { extent, is_held_down, is_highest }

// A span of time that needs some height, for an entry's text or, with no entry, for a gap.
pub data Link { start: Duration, end: Duration, height: Int, entry: EntryId? }

Link is Shown {
  fn text(self) -> Text {
    if @entry is some(id) { "{id} ({@height})" } else { "a gap ({@height})" }
  }
}

// Each link of the chain starts when the one before it ends, so their heights add up, to `needed`.
// That's the height of the shortest page that would do.
pub data TooShort { page_height: Int, needed: Int, chain: List<Link> }

TooShort is Shown {
  fn text(self) -> Text {
    links = @chain.map(link => "{link}").join(", ")
    "the page's height is {@page_height}, but {@needed} is needed for {links}"
  }
}

// Returns a chain that takes up the whole of the shortest page.
pub fn longest(grid: Grid, highest: [Int]) -> List<Link> {
  proved require is_highest(highest, grid)
  claim is_joined(result) and result.sum(link => link.height) == extent(highest)
  claim if grid.times.size > 1 {
    result.size > 0
      and result[0].start == grid.times[0]
      and result[result.size - 1].end == grid.times[grid.times.size - 1]
  }

  claim every link in result {
    any need in grid.needs { is_link_for(link, need, grid.times) }
  }

  var chain = List<Link>()
  if highest.is_empty() { return chain }

  // This walks up from the last time, along needs that have no room to spare.
  var to = highest.size - 1
  for at, need in reverse grid.needs {
    invariant 0 <= to < highest.size and (to == 0 or is_held_down(to, highest, grid.needs[..at]))
    invariant chain.sum(link => link.height) + highest[to] == extent(highest)
    invariant if chain.last() is some(link) { link.start == grid.times[to] }
    invariant if chain.first() is some(link) {
      link.end == grid.times[grid.times.size - 1]
    } else {
      to == highest.size - 1
    }

    if need.to == to and highest[need.from] + need.height == highest[to] {
      chain.push(Link {
        start: grid.times[need.from],
        end: grid.times[to],
        height: need.height,
        entry: need.entry,
      })

      to = need.from
    }
  }

  chain.reversed()
}

// Returns the link that needs the most height, which no break can lessen, or none if there are no
// entries. That's the first of the tallest entries, unless the first gap is taller still.
pub fn tallest_link(columns: [Column], min_gap: Gap) -> Link? {
  proved require every column in columns {
    every entry in column.entries { entry.start < entry.end }
  }

  claim (result is none) == every column in columns { column.entries.size == 0 }
  claim if result is some(link) {
    is_required(link, columns, min_gap) and is_tallest(link, columns, min_gap)
  }

  listed = grid.list_entries(columns)
  [first, second, ..] = grid.distinct_times(listed) else return none
  Listed { id, entry } = listed.max_by(item => item.entry.height) else never
  if min_gap > entry.height {
    return Link { start: first, end: second, height: min_gap, entry: none }
  }

  Link { start: entry.start, end: entry.end, height: entry.height, entry: id }
}

pub spec fn is_link_for(link: Link, need: Need, times: [Duration]) -> Bool {
  times.get(need.from) == link.start
    and times.get(need.to) == link.end
    and link.height == need.height
    and link.entry == need.entry
}

pub spec fn is_joined(chain: [Link]) -> Bool {
  every i in 1..chain.size { chain[i - 1].end == chain[i].start }
}

// Whether no entry starts before the chain does, or ends after it.
pub spec fn spans(chain: [Link], columns: [Column]) -> Bool {
  chain.size > 0 and every column in columns {
    every entry in column.entries {
      chain[0].start <= entry.start and entry.end <= chain[chain.size - 1].end
    }
  }
}

// Whether a link is one of these entries, or the gap between two of their times.
pub spec fn is_required(link: Link, columns: [Column], min_gap: Int) -> Bool {
  id = link.entry
    else return link.start < link.end
      and link.height == min_gap
      and is_boundary(link.start, columns)
      and is_boundary(link.end, columns)

  entry_at(columns, id) is some(entry)
    and link.start == entry.start
    and link.end == entry.end
    and link.height == entry.height
}

// Whether no entry is taller than the link, and nor is the gap.
pub spec fn is_tallest(link: Link, columns: [Column], min_gap: Int) -> Bool {
  min_gap <= link.height and every column in columns {
    every entry in column.entries { entry.height <= link.height }
  }
}

// Whether the failure shows that these columns can't fit on its page.
pub spec fn TooShort.is_justified(self, columns: [Column], min_gap: Int) -> Bool {
  is_joined(@chain)
    and (every link in @chain { is_required(link, columns, min_gap) })
    and @chain.sum(link => link.height) == @needed
    and @needed > @page_height
}
