// The promises to callers that their own proofs can cite.
//
// Others of this kind are in proved.stet. These are part of `timetable` because callers can't
// import that file, and because their proofs need private things: a layout's axis, or how the pages
// were divided.

part of timetable

// ## Times and positions

// A time that's later, even by a microsecond, is lower on the page.
pub proof fn later_is_lower(layout: Layout, earlier: Duration, later: Duration) {
  require earlier < later
  claim if layout.position_of(earlier) is some(above) and layout.position_of(later) is some(below) {
    above < below
  }

  layout.axis.keeps_order(earlier, later)
}

// The time at a position is the earliest that isn't above it.
pub proof fn time_at_rounds_up(layout: Layout, position: Position, time: Duration) {
  claim if layout.time_at(position) is some(found) { layout.position_of(found) is not none }
  claim if layout.time_at(position) is some(found) and layout.position_of(time) is some(place) {
    (time >= found) == (place >= position)
  }

  layout.axis.rounds_up(position, time)
}

// ## The idle limit

// If the layout with no limit already keeps this one, setting it leaves every time where it was.
pub proof fn unpassed_limit_moves_nothing(
  columns: [Column],
  page_height: Length,
  spacing: Spacing,
) {
  spec no_limit = Spacing { ..spacing, idle_limit: none }
  claim if lay_out(columns, page_height, no_limit) returns unlimited {
    if lay_out(columns, page_height, spacing) returns limited {
      if unlimited.keeps_idle_limit(columns, spacing) { limited.axis == unlimited.axis }
    }
  }
}

// Whatever the limit is, there are as many pages, and they start and end at the same times.
pub proof fn limit_moves_no_break(
  columns: [Column],
  page_height: Length,
  spacing: Spacing,
  named_breaks: [Duration],
  idle_limit: Length?,
) {
  spec other = Spacing { ..spacing, idle_limit }
  claim if lay_out_pages(columns, page_height, spacing, named_breaks) returns pages {
    if lay_out_pages(columns, page_height, other, named_breaks) returns limited {
      have_same_times(pages, limited)
    }
  }

  if lay_out_pages(columns, page_height, spacing, named_breaks) returns pages {
    if lay_out_pages(columns, page_height, other, named_breaks) returns limited {
      portions_decide_times(
        pages,
        limited,
        divide(columns, page_height, spacing.min_gap, named_breaks),
        columns,
      )
    }
  }
}

pub spec fn have_same_times(pages: [Page], others: [Page]) -> Bool {
  others.size == pages.size and every at, page in pages {
    others[at].start == page.start and others[at].end == page.end
  }
}
