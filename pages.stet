// Runs a timetable over several pages.
//
// A *portion* is all that lies between two breaks, in every column. It's a *part* if both are named
// breaks, and is one page's contents once the other breaks have been chosen. A *piece* is as much
// of one entry as is on one page.

part of timetable

// As much of an entry as is on one page, which is all of it unless it runs across a break.
pub data Piece {
  entry: EntryId,
  start: Duration,
  end: Duration,
  continues_from_previous: Bool,
  continues_onto_next: Bool,
  rectangle: Rectangle,
}

pub type Page {
  // The first start, which is at the page's top, and the last end, which is at its bottom.
  pub readonly start: Duration,
  pub readonly end: Duration,
  // `pieces[c]` is what the page shows of `columns[c]`, in the order of that column's entries.
  pub readonly pieces: List<List<Piece>>,
  // The layout of just those pieces, with the page's hour marks, squeezed stretches and mappings.
  pub readonly layout: Layout,
}
  claim @start < @end and @layout.runs_between(@start, @end)

// Places the entries on a list of pages. There's a break at each of `named_breaks`, which may be in
// any order, and others are added where they cut the fewest entries.
pub fn lay_out_pages(
  columns: [Column],
  page_height: Length,
  spacing: Spacing = Spacing {},
  named_breaks: [Duration] = [],
) -> List<Page> fails BadEntry | TooShort {
  claim (fails BadEntry) == any column in columns { not is_well_formed(column.entries) }
  claim if fails BadEntry(problem) { problem.is_justified(columns) }
  claim if not (fails BadEntry) {
    succeeds == every column in columns {
      every entry in column.entries { max(entry.height, spacing.min_gap) <= page_height }
    }
  }

  claim if fails TooShort(refusal) {
    refusal.page_height == page_height
      and refusal.is_justified(columns, spacing.min_gap)
      and refusal.chain.size == 1
      and chain.is_tallest(refusal.chain[0], columns, spacing.min_gap)
  }

  claim if succeeds { are_in_order(result) and leave_nothing_out(result, columns) }
  claim if succeeds {
    every page in result { page.shows(columns) }
  }

  claim if succeeds {
    every page in result { page.places(columns, page_height, spacing.column_gap) }
  }

  claim if succeeds {
    every page in result { page.layout.keeps_idle_limit(columns, spacing) }
  }

  claim if succeeds {
    every page in result {
      every time in named_breaks { time <= page.start or page.end <= time }
    }
  }

  // Each page shows just what `divide` gave it, which is why an idle limit can't move a break.
  claim if succeeds {
    are_one_per_portion(
      result,
      divide(columns, page_height, spacing.min_gap, named_breaks),
      columns,
    )
  }

  entries.check_columns(columns)
  if chain.tallest_link(columns, spacing.min_gap) is some(link) and link.height > page_height {
    fail TooShort { page_height, needed: link.height, chain: [link] }
  }

  divide(columns, page_height, spacing.min_gap, named_breaks)
    .map(portion => lay_out_page(portion, columns, page_height, spacing))
}

// Returns what goes on each page. This isn't given the idle limit, which mustn't move a break.
fn divide(
  columns: [Column],
  page_height: Length,
  min_gap: Gap,
  named_breaks: [Duration],
) -> List<Portion> {
  proved require every column in columns { is_well_formed(column.entries) }

  // The first cut is at the named breaks, and gives the parts, each of which is broken on its own.
  chosen = portions.cut(columns, named_breaks).flat_map(part => {
    breaks.choose(Grid(part.contents(columns), min_gap), page_height)
  })

  // The second is at every break, and gives a portion for each page. It starts from the whole
  // timetable again, so that each portion's indexes are those of the caller's entries.
  portions.cut(columns, named_breaks + chosen)
}

fn lay_out_page(
  portion: Portion,
  columns: [Column],
  page_height: Length,
  spacing: Spacing,
) -> Page {
  proved require portion.is_cut_from(columns)
  claim portion.from <= result.start and result.end <= portion.to
  claim result.shows(columns) and result.places(columns, page_height, spacing.column_gap)
  claim result.has_all_between(portion.from, portion.to, columns)
  claim result.layout.keeps_idle_limit(columns, spacing)

  contents = portion.contents(columns)
  layout = lay_out(contents, page_height, spacing) catch e {
    panic("the breaks left a page that can't be laid out: {e}")
  }

  pieces = List.filled_by(columns.size, column => {
    List.filled_by(portion.indexes[column].size, at => {
      index = portion.indexes[column][at]
      whole = columns[column].entries[index]
      shown = portion.clip(whole)
      Piece {
        entry: EntryId { column, index },
        start: shown.start,
        end: shown.end,
        continues_from_previous: whole.start < shown.start,
        continues_onto_next: shown.end < whole.end,
        rectangle: layout.rectangles[column][at],
      }
    })
  })

  times = layout.axis.times
  page = Page { start: times[0], end: times[times.size - 1], pieces, layout }
  proof page_shows_portion(page, portion, columns, contents)
  proof page_places_pieces(page, portion, columns, contents, page_height, spacing.column_gap)
  proof page_keeps_idle_limit(page, portion, columns, contents, spacing)
  page
}

// A place on `pages[page]`.
pub data Location { page: Size, position: Position }

// Returns where a time is in the list that `lay_out_pages` gave, or none if it's on no page. A time
// that ends one page and starts the next is on the later one.
pub fn locate(pages: [Page], time: Duration) -> Location? {
  claim never panics
  claim if result is some(found) {
    found.page < pages.size and pages[found.page].layout.position_of(time) == found.position
  }

  // It's on the last page that has it, if any does.
  claim if are_in_order(pages) {
    every at, page in pages {
      if page.start <= time <= page.end { result is some(found) and found.page >= at }
    }
  }

  claim if result is some(found) { pages[found.page].start <= time <= pages[found.page].end }

  page = try Size.of(pages.partition_point(each => each.start <= time) - 1)
  Location { page, position: try pages[page].layout.position_of(time) }
}

// Whether each page ends by the time that any later one starts.
pub spec fn are_in_order(pages: [Page]) -> Bool {
  every j in 0..pages.size {
    every i in 0..j { pages[i].end <= pages[j].start }
  }
}

// Whether each moment of each entry is in one of its pieces.
pub spec fn leave_nothing_out(pages: [Page], columns: [Column]) -> Bool {
  every c, column in columns {
    every i, entry in column.entries {
      every time: Duration {
        if entry.start <= time < entry.end {
          any page in pages { page.has_moment(c, i, time) }
        }
      }
    }
  }
}

pub spec fn Page.has_moment(self, c: Int, index: Int, time: Duration) -> Bool {
  0 <= c < @pieces.size and any piece in @pieces[c] {
    piece.entry.index == index and piece.start <= time < piece.end
  }
}

// Whether the page starts and ends with a piece, and each piece is of a different entry.
pub spec fn Page.shows(self, columns: [Column]) -> Bool {
  @pieces.size == columns.size
    and (any pieces in @pieces {
      any piece in pieces { piece.start == @start }
    })
    and (any pieces in @pieces {
      any piece in pieces { piece.end == @end }
    })
    and every c, pieces in @pieces {
      every k, piece in pieces {
        piece.entry.column == c
          and piece.entry.index < columns[c].entries.size
          and piece.is_of(columns[c].entries[piece.entry.index], @start, @end)
          and every j in 0..k { pieces[j].entry.index < piece.entry.index }
      }
    }
}

// Whether the piece is all that an entry has between two times, and says where it was cut.
spec fn Piece.is_of(self, entry: Entry, from: Duration, to: Duration) -> Bool {
  @start < @end
    and @start == max(entry.start, from)
    and @end == min(entry.end, to)
    and @continues_from_previous == (entry.start < from)
    and @continues_onto_next == (to < entry.end)
}

// Whether the page is filled, and each piece has its column's place and its entry's height, with
// its top and bottom at the positions of its start and end.
pub spec fn Page.places(self, columns: [Column], page_height: Int, column_gap: Int) -> Bool {
  @layout.axis.has_point(@start, 0)
    and @layout.axis.has_point(@end, page_height)
    and @pieces.size == columns.size
    and every c, column in columns {
      every piece in @pieces[c] {
        box = piece.rectangle
        box.x == left_edge(columns, c, column_gap)
          and box.width == column.width
          and column.entries.get(piece.entry.index) is some(entry)
          and box.height >= entry.height
          and 0 <= box.y
          and box.y + box.height <= page_height
          and @layout.axis.has_point(piece.start, box.y)
          and @layout.axis.has_point(piece.end, box.y + box.height)
      }
    }
}

spec fn Layout.runs_between(self, start: Duration, end: Duration) -> Bool {
  @axis.times.first() == start and @axis.times.last() == end
}
