// Lays out columns of timed entries on one time axis, which stretches where short entries need room
// for their text, and is squeezed where nothing happens.

pub module

part lemmas, pages, proofs/pages, proofs/timetable

import ./axis { Axis }
import ./breaks
import ./chain
import ./entries { is_well_formed }
import ./grid { Grid, Need, has_needs_for, is_called_for, is_rising, lists_times }
import ./limits
import ./marks
import ./portions { Portion }
import ./positions { extent, is_highest, meets }
import ./proportion
import ./shares
import ./squeezed

pub type Length = entries.Length
pub type Entry = entries.Entry
pub type Column = entries.Column
pub type EntryId = entries.EntryId
pub type BadEntry = entries.BadEntry
pub type Gap = grid.Gap
pub type Position = axis.Position
pub type Stretch = axis.Stretch
pub type HourMark = marks.HourMark
pub type Link = chain.Link
pub type TooShort = chain.TooShort

pub data Spacing {
  // The least distance between two different start or end times, in any columns.
  min_gap: Gap = 1,
  // The distance from each column's right edge to the next one's left.
  column_gap: Length = 0,
  // The height at which a stretch with no entry in any column stops getting spare room. It still
  // gets `min_gap`, even if this is less.
  idle_limit: Length? = none,
}

// The page's top left corner is at 0, 0, and `y` grows downward.
pub data Rectangle { x: Int, y: Int, width: Int, height: Int }

pub type Layout {
  // `rectangles[c][i]` is where `columns[c].entries[i]` goes.
  pub readonly rectangles: List<List<Rectangle>>,
  // The stretches, from the top down, in which no column has an entry and that have less room than
  // a proportional scale would give them.
  pub readonly squeezed: List<Stretch>,
  axis: Axis,
}
  claim @axis.has_stretches(@squeezed)

// Places the entries on a page, with the first start at its top and the last end at its bottom.
pub fn lay_out(columns: [Column], page_height: Length, spacing: Spacing = Spacing {}) -> Layout
    fails BadEntry | TooShort {
  claim (fails BadEntry) == any column in columns { not is_well_formed(column.entries) }
  claim if fails BadEntry(problem) { problem.is_justified(columns) }
  claim if fails TooShort(refusal) {
    refusal.page_height == page_height and refusal.is_justified(columns, spacing.min_gap)
  }

  claim if fails TooShort(refusal) { chain.spans(refusal.chain, columns) }
  claim if not (fails BadEntry) { succeeds == (page_height >= min_height(columns, spacing)) }
  claim if fails TooShort(refusal) { refusal.needed == min_height(columns, spacing) }
  claim if succeeds { result.places(columns, page_height) }
  claim if succeeds {
    are_side_by_side(result.rectangles, columns, spacing.column_gap)
  }

  claim if succeeds { result.fills(columns, page_height) }
  claim if succeeds { result.keeps_gaps(columns, spacing.min_gap) }
  claim if succeeds { result.reports_squeezed(columns) }
  claim if succeeds { result.keeps_idle_limit(columns, spacing) }
  claim if succeeds {
    result.is_proportional_if_that_fits(columns, page_height, spacing)
  }

  // If no idle stretch would pass the limit, every time is where it would be without one.
  claim if succeeds {
    grid = Grid(columns, spacing.min_gap)
    unlimited = place_times(grid, positions.highest(grid), page_height)
    result.axis.times == grid.times
      and if spacing.allows_idle_heights(unlimited, grid.times, columns) {
        result.axis.positions == unlimited
      }
  }

  entries.check_columns(columns)
  grid = Grid(columns, spacing.min_gap)
  highest = positions.highest(grid)
  needed = extent(highest)
  if needed > page_height {
    fail TooShort { page_height, needed, chain: chain.longest(grid, highest) }
  }

  placed = place_times(grid, highest, page_height)
  spec unlimited = placed
  proof limits.limit_can_be_kept(grid, columns, spacing.min_gap)
  scale = Axis(grid.times, limit_idle_time(placed, grid, highest, page_height, spacing))
  layout = Layout {
    rectangles: place_columns(columns, spacing.column_gap, scale),
    squeezed: squeezed.find(grid, scale),
    axis: scale,
  }

  proof layout_suits_columns(layout, unlimited, grid, columns, page_height, spacing)
  layout
}

// Returns where a time is on the page, or none if it's before the first start or after the last
// end.
pub fn Layout.position_of(self, time: Duration) -> Position? {
  claim never panics
  claim if result is some(position) { @axis.is_steady(time, position) }

  @axis.position_of(time)
}

// Returns the time at a position, rounded up to a microsecond, or none if it's off the axis.
pub fn Layout.time_at(self, position: Position) -> Duration? {
  claim never panics

  @axis.time_at(position)
}

// Returns the whole hours on the axis, from the top down. To keep labels from colliding, pass their
// height as `min_spacing`, and the hours that would be closer than that to another mark are left
// out. So are those that could be read as the time at one end of a squeezed lunch or night.
pub fn Layout.hour_marks(self, min_spacing: Length = 0) -> List<HourMark> {
  claim never panics
  claim terminates
  claim marks.are_hours(result, @axis) and marks.are_apart(result, min_spacing)
  claim every mark in result {
    @has_start_at(mark.time) or not marks.is_misleading(mark.time, @axis, @squeezed, min_spacing)
  }

  claim marks.account_for_every_hour(result, @axis, @squeezed, min_spacing)

  // An hour at which an entry starts or ends only gives way to an earlier such hour, or to the rule
  // for long stretches if no entry starts then.
  claim every time in @axis.times {
    marks.is_marked_or_crowded_out_by_boundary(time, result, @axis, min_spacing)
      or (marks.is_misleading(time, @axis, @squeezed, min_spacing) and not @has_start_at(time))
  }

  marks.hour_marks(@axis, @squeezed, @tops(), min_spacing)
}

// Returns the positions at which entries start.
fn Layout.tops(self) -> Set<Int> {
  claim every y: Int {
    result.has(y) == any boxes in @rectangles {
      any box in boxes { box.y == y }
    }
  }

  // This is why the hour marks can ask about a position, where their rule asks about a time.
  claim every at, time in @axis.times { result.has(@axis.positions[at]) == @has_start_at(time) }

  var tops = Set<Int>()
  for boxes in @rectangles {
    for box in boxes { tops.add(box.y) }
  }

  tops
}

// Returns a position for each of the grid's times, on a scale that's as proportional as it can be.
fn place_times(grid: Grid, highest: [Int], page_height: Length) -> List<Int> {
  proved require is_highest(highest, grid) and extent(highest) <= page_height
  claim result.size == grid.times.size and meets(result, grid.needs)
  claim every position in result { 0 <= position <= page_height }
  claim if result.size > 1 { positions.fills(result, page_height) }
  claim if result.size > 1 and shares.covers_needs(grid, page_height) {
    shares.are_proportional(result, grid.times, page_height)
  }

  if shares.place(grid, page_height) is some(placed) {
    // These don't have to be settled, since rounding never takes a share below a whole height.
    proof shares.rounding_keeps_needs(placed, grid, page_height)
    return placed
  }

  positions.settle(grid, highest, page_height, proportion.wishes(grid, page_height))
}

// Returns the positions that keep the idle limit, given those that the times would have without it.
fn limit_idle_time(
  take unlimited: List<Int>,
  grid: Grid,
  highest: [Int],
  page_height: Length,
  spacing: Spacing,
) -> List<Int> {
  proved require is_highest(highest, grid) and extent(highest) <= page_height
  proved require limits.can_be_kept(grid, spacing.min_gap)
  proved require limits.is_placing(unlimited, grid, page_height)
  claim limits.is_placing(result, grid, page_height) and is_rising(result)
  claim is_limited_from(result, unlimited, grid, spacing)

  limit = spacing.idle_limit else return unlimited

  // The gap is needed room and not spare room, so a smaller limit acts as the gap.
  limits.apply(grid, highest, page_height, max(limit, spacing.min_gap), unlimited)
}

fn place_columns(columns: [Column], column_gap: Length, scale: Axis) -> List<List<Rectangle>> {
  claim result.size == columns.size
  claim every c, column in columns { follows_axis(result[c], column.entries, scale) }
  claim are_side_by_side(result, columns, column_gap)

  var rectangles = List<List<Rectangle>>(), x = 0
  for at, column in columns {
    // `x` is a running total of the widths and gaps so far.
    invariant x == left_edge(columns, at, column_gap)
    invariant rectangles.size == at and every c in 0..at {
      every box in rectangles[c] {
        box.x == left_edge(columns, c, column_gap) and box.width == columns[c].width
      }
    }

    rectangles.push(column.entries.map(entry => {
      y = scale.boundary_position(entry.start)
      Rectangle { x, y, width: column.width, height: scale.boundary_position(entry.end) - y }
    }))

    x += column.width + column_gap
  }

  rectangles
}

// Returns the height of the shortest page that these columns fit on. If it's too large to be a
// Length, no page will do.
pub fn min_height(columns: [Column], spacing: Spacing = Spacing {}) -> Int fails BadEntry {
  claim fails == any column in columns { not is_well_formed(column.entries) }
  claim if fails BadEntry(problem) { problem.is_justified(columns) }
  claim if succeeds { result >= 0 }

  entries.check_columns(columns)
  extent(positions.highest(Grid(columns, spacing.min_gap)))
}

// Whether every entry has a rectangle on the page, which is tall enough, and whose top and bottom
// are the positions of its start and end.
pub spec fn Layout.places(self, columns: [Column], page_height: Int) -> Bool {
  @rectangles.size == columns.size and every c, column in columns {
    @rectangles[c].size == column.entries.size and every i, entry in column.entries {
      top = @rectangles[c][i].y
      bottom = top + @rectangles[c][i].height
      bottom - top >= entry.height
        and 0 <= top
        and bottom <= page_height
        and @axis.has_point(entry.start, top)
        and @axis.has_point(entry.end, bottom)
    }
  }
}

// Whether some rectangle's top is at this time.
pub spec fn Layout.has_start_at(self, time: Duration) -> Bool {
  any boxes in @rectangles {
    any box in boxes { @axis.has_point(time, box.y) }
  }
}

// Whether each rectangle is as wide as its column, and starts at that column's left edge.
pub spec fn are_side_by_side(
  rectangles: [List<Rectangle>],
  columns: [Column],
  column_gap: Int,
) -> Bool {
  rectangles.size == columns.size and every c, column in columns {
    every box in rectangles[c] {
      box.x == left_edge(columns, c, column_gap) and box.width == column.width
    }
  }
}

// The room that's taken by the columns before this one, and by the gap after each.
pub spec fn left_edge(columns: [Column], c: Int, column_gap: Int) -> Int {
  require 0 <= c <= columns.size

  columns[..c].sum(column => column.width + column_gap)
}

// Whether the axis runs from the first start, at the page's top, to the last end, at its bottom.
pub spec fn Layout.fills(self, columns: [Column], page_height: Int) -> Bool {
  lists_times(@axis.times, columns) and positions.fills(@axis.positions, page_height)
}

// Whether any two different start or end times are at least this far apart.
pub spec fn Layout.keeps_gaps(self, columns: [Column], min_gap: Int) -> Bool {
  lists_times(@axis.times, columns) and every j, below in @axis.positions {
    every i in 0..j { below - @axis.positions[i] >= min_gap }
  }
}

pub spec fn Layout.reports_squeezed(self, columns: [Column]) -> Bool {
  squeezed.lists_squeezed(@squeezed, columns, @axis)
}

// Whether each idle stretch is within the limit, if there is one, or else has no spare room at all.
pub spec fn Layout.keeps_idle_limit(self, columns: [Column], spacing: Spacing) -> Bool {
  spacing.allows_idle_heights(@axis.positions, @axis.times, columns)
}

// The same, for positions that aren't in a layout.
spec fn Spacing.allows_idle_heights(
  self,
  placed: [Int],
  times: [Duration],
  columns: [Column],
) -> Bool {
  limit = @idle_limit else return true
  limits.idle_time_is_within(placed, times, columns, max(limit, @min_gap))
}

// Whether the scale is proportional, with nothing squeezed, unless that would leave too little
// room, or take an idle stretch past the limit.
pub spec fn Layout.is_proportional_if_that_fits(
  self,
  columns: [Column],
  page_height: Int,
  spacing: Spacing,
) -> Bool {
  not shares.would_fit(@axis.times, columns, page_height, spacing.min_gap)
    or (spacing.idle_limit is some(limit)
      and not shares.idle_shares_are_within(
        @axis.times,
        columns,
        page_height,
        max(limit, spacing.min_gap),
      ))
    or (shares.are_proportional(@axis.positions, @axis.times, page_height) and @squeezed.size == 0)
}

spec fn follows_axis(rectangles: [Rectangle], listed: [Entry], scale: Axis) -> Bool {
  rectangles.size == listed.size and every i, entry in listed {
    every at, time in scale.times {
      (time != entry.start or rectangles[i].y == scale.positions[at])
        and (time != entry.end or rectangles[i].y + rectangles[i].height == scale.positions[at])
    }
  }
}
