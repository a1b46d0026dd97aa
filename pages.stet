// Runs a timetable over several pages.

part of timetable

// As much of an entry as is on one page, which is all of it unless it runs across a break.
pub data Piece {
  entry: EntryId,
  start: Duration,
  end: Duration,
  continues_from_previous: Bool,
  continues_onto_next: Bool,
  rectangle: Rectangle,
}

pub type Page {
  // The first start, which is at the page's top, and the last end, which is at its bottom.
  pub readonly start: Duration,
  pub readonly end: Duration,
  // `pieces[c]` is what the page shows of `columns[c]`, in the order of that column's entries.
  pub readonly pieces: List<List<Piece>>,
  // The layout of just those pieces, with the page's hour marks, squeezed stretches and mappings.
  pub readonly layout: Layout,
}

// Places the entries on a list of pages. There's a break at each of `named_breaks`, which may be in
// any order, and others are added where they cut the fewest entries.
pub fn lay_out_pages(
  columns: [Column],
  page_height: Length,
  spacing: Spacing = Spacing {},
  named_breaks: [Duration] = [],
) -> List<Page> fails BadEntry | TooShort {
  entries.check_columns(columns)
  if chain.tallest_link(columns, spacing.min_gap) is some(link) and link.height > page_height {
    fail TooShort { page_height, needed: link.height, chain: [link] }
  }

  chosen = portions.cut(columns, named_breaks).flat_map(portion => {
    breaks.choose(Grid(portion.contents(columns), spacing.min_gap), page_height)
  })

  portions.cut(columns, named_breaks + chosen)
    .map(portion => { lay_out_page(portion, columns, page_height, spacing) })
}

fn lay_out_page(
  portion: Portion,
  columns: [Column],
  page_height: Length,
  spacing: Spacing,
) -> Page {
  layout = lay_out(portion.contents(columns), page_height, spacing) catch e {
    panic("the breaks left a page that can't be laid out: {e}")
  }

  pieces = List.filled_by(columns.size, column => {
    List.filled_by(portion.indexes[column].size, at => {
      index = portion.indexes[column][at]
      whole = columns[column].entries[index]
      shown = portion.piece_of(whole)
      Piece {
        entry: EntryId { column, index },
        start: shown.start,
        end: shown.end,
        continues_from_previous: whole.start < shown.start,
        continues_onto_next: shown.end < whole.end,
        rectangle: layout.rectangles[column][at],
      }
    })
  })

  times = layout.axis.times
  Page { start: times[0], end: times[times.size - 1], pieces, layout }
}

// A place on `pages[page]`.
pub data Location { page: Size, position: Position }

// Returns where a time is in the list that `lay_out_pages` gave, or none if it's on no page. A time
// that ends one page and starts the next is on the later one.
pub fn locate(pages: [Page], time: Duration) -> Location? {
  page = try Size.of(pages.partition_point(each => each.start <= time) - 1)
  Location { page, position: try pages[page].layout.position_of(time) }
}
