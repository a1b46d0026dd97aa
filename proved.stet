// The promises to callers that follow from several claims or calls, grouped as in README.md.
//
// What one call promises is claimed at the top of its function, in timetable.stet or pages.stet. A
// `require` here is usually one of those claims. Four more promises are in lemmas.stet, which says
// why. This file is only here for its proofs, and the package's users can't import it.
import ./chain { Link, TooShort, is_joined }
import ./entries { Column, Length, is_well_formed }
import ./grid { is_boundary }
import ./idle { is_idle }
import ./timetable {
  Layout, Page, Position, Spacing, min_height, are_in_order, are_side_by_side, later_is_lower,
  leave_nothing_out, left_edge, locate, time_at_rounds_up,
}

// ## The layout

// The rectangles agree with the mapping, so equal times are level in every column.
pub proof fn edges_are_on_the_axis(
  layout: Layout,
  columns: [Column],
  page_height: Int,
  c: Size,
  i: Size,
) {
  require layout.places(columns, page_height) and c < columns.size and i < columns[c].entries.size

  spec entry = columns[c].entries[i]
  spec rectangle = layout.rectangles[c][i]
  claim layout.position_of(entry.start) == Position(rectangle.y)
  claim layout.position_of(entry.end) == Position(rectangle.y + rectangle.height)
}

// Different start and end times are at least the gap apart.
pub proof fn gaps_are_kept(
  layout: Layout,
  columns: [Column],
  min_gap: Int,
  earlier: Duration,
  later: Duration,
) {
  require layout.keeps_gaps(columns, min_gap)
  require is_boundary(earlier, columns) and is_boundary(later, columns) and earlier < later
  claim layout.position_of(earlier) is some(above)
    and layout.position_of(later) is some(below)
    and below.whole - above.whole >= min_gap
}

// The first start is at the page's top, the last end is at its bottom, and just the times between
// them have positions.
pub proof fn page_is_filled(
  layout: Layout,
  columns: [Column],
  page_height: Int,
  first: Duration,
  last: Duration,
) {
  require layout.fills(columns, page_height)
  require is_boundary(first, columns) and is_boundary(last, columns)
  require every time: Duration {
    if is_boundary(time, columns) { first <= time <= last }
  }

  claim layout.position_of(first) == Position(0)
  claim layout.position_of(last) == Position(page_height)
  claim every time: Duration {
    (layout.position_of(time) is not none) == (first <= time <= last)
  }

  claim every y: Position {
    (layout.time_at(y) is not none) == (Position(0) <= y <= Position(page_height))
  }
}

// No entry covers another in its own column.
pub proof fn nothing_is_covered(layout: Layout, columns: [Column], page_height: Int, c: Size) {
  require layout.places(columns, page_height)
    and c < columns.size
    and is_well_formed(columns[c].entries)
  claim every i, a in layout.rectangles[c] {
    every j, b in layout.rectangles[c] { i == j or a.y + a.height <= b.y or b.y + b.height <= a.y }
  }
}

// No entry covers one in another column, or even comes within the gap between columns.
pub proof fn columns_stay_apart(
  layout: Layout,
  columns: [Column],
  column_gap: Length,
  left: Size,
  right: Size,
) {
  require are_side_by_side(layout.rectangles, columns, column_gap) and left < right < columns.size
  claim every a in layout.rectangles[left] {
    every b in layout.rectangles[right] { 0 <= a.x and a.x + a.width + column_gap <= b.x }
  }
}

// ## Times and positions
// See also `later_is_lower` and `time_at_rounds_up`, in lemmas.stet.

// Going from a time to its position and back gives the same time.
pub proof fn time_comes_back(layout: Layout, time: Duration) {
  claim if layout.position_of(time) is some(position) { layout.time_at(position) == time }
}

// Going down the page never gives an earlier time.
pub proof fn lower_is_never_earlier(layout: Layout, above: Position, below: Position) {
  require above <= below
  claim if layout.time_at(above) is some(first) and layout.time_at(below) is some(second) {
    first <= second
  }

  if layout.time_at(below) is some(second) {
    time_at_rounds_up(layout, below, second)
    time_at_rounds_up(layout, above, second)
  }
}

// ## Hour marks

// Labels that are drawn at the marks' `whole` parts don't collide either.
pub proof fn whole_parts_stay_apart(layout: Layout, min_spacing: Length) {
  spec marks = layout.hour_marks(min_spacing)
  claim every j, below in marks {
    every i in 0..j {
      below.position.whole - marks[i].position.whole >= min_spacing
    }
  }
}

// A talk that follows a squeezed lunch or night has no label just above it, unless that's for an
// hour at which one of the caller's entries starts. This says what's long in its own words, so that
// a slip in the hour marks' specs can't change it.
pub proof fn no_earlier_hour_labels_a_talk(
  layout: Layout,
  columns: [Column],
  page_height: Int,
  min_spacing: Length,
  c: Size,
  i: Size,
) {
  require layout.places(columns, page_height) and layout.reports_squeezed(columns)
  require c < columns.size and i < columns[c].entries.size

  spec talk = columns[c].entries[i]

  require any idle in layout.squeezed { idle.end == talk.start and idle.end - idle.start >= 1h }

  claim every mark in layout.hour_marks(min_spacing) {
    mark.time >= talk.start
      or mark.position.is_above_by(Position(layout.rectangles[c][i].y), min_spacing)
      or any column in columns {
        any entry in column.entries { entry.start == mark.time }
      }
  }
}

// ## Refusals of one page

// When a page is called too short, no other way of placing the times could have fitted on it.
pub proof fn nothing_else_fits(
  refusal: TooShort,
  columns: [Column],
  min_gap: Int,
  place: Map<Duration, Int>,
) {
  require refusal.is_justified(columns, min_gap) and refusal.page_height >= 0
  require leaves_room(place, columns, min_gap)
  claim refusal.chain.first() is some(first)
    and refusal.chain.last() is some(last)
    and place.has(first.start)
    and place.has(last.end)
    and distance(place, first.start, last.end) > refusal.page_height

  heights_add_up(refusal.chain, place)
}

// Whether a position for each start and end gives every entry its height, and keeps every gap.
pub spec fn leaves_room(place: Map<Duration, Int>, columns: [Column], min_gap: Int) -> Bool {
  (every column in columns {
    every entry in column.entries {
      place.has(entry.start)
        and place.has(entry.end)
        and distance(place, entry.start, entry.end) >= entry.height
    }
  })
    and every earlier, _ in place {
      every later, _ in place {
        earlier >= later or distance(place, earlier, later) >= min_gap
      }
    }
}

pub spec fn distance(place: Map<Duration, Int>, start: Duration, end: Duration) -> Int {
  (place.get(end) else 0) - (place.get(start) else 0)
}

proof fn heights_add_up(chain: [Link], place: Map<Duration, Int>) {
  require chain.size > 0 and is_joined(chain)
  require every link in chain { distance(place, link.start, link.end) >= link.height }
  claim distance(place, chain[0].start, chain[chain.size - 1].end) >= chain.sum(link => link.height)

  if chain.size > 1 { heights_add_up(chain[..chain.size - 1], place) }
}

// ## Several pages

// Either a piece ends its entry, or it says that it continues and the next page takes it up there.
pub proof fn rest_is_on_next_page(pages: [Page], columns: [Column], at: Size, c: Size, k: Size) {
  require are_in_order(pages) and leave_nothing_out(pages, columns)
  require every page in pages { page.shows(columns) }
  require at < pages.size and c < columns.size and k < pages[at].pieces[c].size

  spec piece = pages[at].pieces[c][k]
  claim if piece.continues_onto_next {
    at + 1 < pages.size and any next in pages[at + 1].pieces[c] {
      next.entry == piece.entry and next.start == piece.end and next.continues_from_previous
    }
  } else {
    piece.end == columns[c].entries[piece.entry.index].end
  }

  // Some page has the moment at which this piece stops, and no other page fits in before that one.
  prove if piece.continues_onto_next {
    any page in pages { page.has_moment(c, piece.entry.index, piece.end) }
  }
}

// Either a piece starts its entry, or it says that it continues from the page before, which left
// off there.
pub proof fn start_is_on_previous_page(
  pages: [Page],
  columns: [Column],
  at: Size,
  c: Size,
  k: Size,
) {
  require are_in_order(pages) and leave_nothing_out(pages, columns)
  require every page in pages { page.shows(columns) }
  require at < pages.size and c < columns.size and k < pages[at].pieces[c].size

  spec piece = pages[at].pieces[c][k]
  claim if piece.continues_from_previous {
    at > 0 and any previous in pages[at - 1].pieces[c] {
      previous.entry == piece.entry and previous.end == piece.start and previous.continues_onto_next
    }
  } else {
    piece.start == columns[c].entries[piece.entry.index].start
  }

  prove if piece.continues_from_previous {
    any page in pages { page.has_moment(c, piece.entry.index, piece.start - 1us) }
  }
}

// A page has one piece of an entry at most, and pieces on different pages share no time.
pub proof fn nothing_is_shown_twice(pages: [Page], columns: [Column], p: Size, q: Size, c: Size) {
  require are_in_order(pages) and every page in pages { page.shows(columns) }
  require p <= q < pages.size and c < columns.size
  claim every i, a in pages[p].pieces[c] {
    every j, b in pages[q].pieces[c] {
      if p == q { i == j or a.entry != b.entry } else { a.end <= b.start }
    }
  }
}

// A piece's rectangle agrees with its page's mapping, so equal times are level in every column.
pub proof fn pieces_are_on_the_axis(
  page: Page,
  columns: [Column],
  page_height: Int,
  column_gap: Int,
  c: Size,
) {
  require page.places(columns, page_height, column_gap) and c < columns.size
  claim page.layout.position_of(page.start) == Position(0)
  claim page.layout.position_of(page.end) == Position(page_height)
  claim every piece in page.pieces[c] {
    page.layout.position_of(piece.start) == Position(piece.rectangle.y)
      and page.layout.position_of(piece.end) == Position(piece.rectangle.y + piece.rectangle.height)
  }
}

// A later time is lower on the same page, or is on a later page.
pub proof fn later_is_further_on(pages: [Page], earlier: Duration, later: Duration) {
  require are_in_order(pages) and earlier < later
  claim if locate(pages, earlier) is some(first) and locate(pages, later) is some(second) {
    first.page < second.page or (first.page == second.page and first.position < second.position)
  }

  if locate(pages, earlier) is some(first) {
    later_is_lower(pages[first.page].layout, earlier, later)
  }
}

// Going from a time to its page and position and back gives the same time.
pub proof fn located_time_comes_back(pages: [Page], time: Duration) {
  claim if locate(pages, time) is some(found) {
    pages[found.page].layout.time_at(found.position) == time
  }
}

// ## The idle limit
// See also `unpassed_limit_moves_nothing` and `limit_moves_no_break`, in lemmas.stet.

// The idle limit holds between the rectangles that are drawn, whichever columns they're in.
pub proof fn idle_time_is_limited(
  layout: Layout,
  columns: [Column],
  page_height: Int,
  spacing: Spacing,
  limit: Length,
) {
  require layout.places(columns, page_height) and layout.keeps_idle_limit(columns, spacing)
  require spacing.idle_limit == limit
  claim every c, upper in columns {
    every i, earlier in upper.entries {
      every d, lower in columns {
        every j, later in lower.entries {
          above = layout.rectangles[c][i]
          if earlier.end < later.start and is_idle(earlier.end, later.start, columns) {
            layout.rectangles[d][j].y - (above.y + above.height) <= max(limit, spacing.min_gap)
          }
        }
      }
    }
  }
}

// `lay_out` succeeds on just the pages of this height or more, so a limit never stops it fitting.
pub proof fn limit_needs_no_height(columns: [Column], spacing: Spacing, idle_limit: Length?) {
  require every column in columns { is_well_formed(column.entries) }
  claim min_height(columns, Spacing { ..spacing, idle_limit }) == min_height(columns, spacing)
}
