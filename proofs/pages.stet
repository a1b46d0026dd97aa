// `lay_out` only sees a portion's contents. This ties what it gives to the caller's entries.

part of timetable

// Whether the page has a piece for each of the portion's entries, with its rectangle in the layout.
spec fn Page.is_made_from(self, portion: Portion, columns: [Column], contents: [Column]) -> Bool {
  portion.is_cut_from(columns)
    and contents.size == columns.size
    and @pieces.size == columns.size
    and @layout.rectangles.size == columns.size
    and every c, column in columns {
      contents[c].width == column.width
        and contents[c].entries.size == portion.indexes[c].size
        and @pieces[c].size == portion.indexes[c].size
        and @layout.rectangles[c].size == portion.indexes[c].size
        and every k, piece in @pieces[c] {
          whole = column.entries[portion.indexes[c][k]]
          piece.entry.column == c
            and piece.entry.index == portion.indexes[c][k]
            and piece.is_of(whole, portion.from, portion.to)
            and piece.start == contents[c].entries[k].start
            and piece.end == contents[c].entries[k].end
            and whole.height == contents[c].entries[k].height
            and piece.rectangle == @layout.rectangles[c][k]
        }
    }
}

proof fn page_shows_portion(page: Page, portion: Portion, columns: [Column], contents: [Column]) {
  require page.is_made_from(portion, columns, contents)
  require lists_times(page.layout.axis.times, contents)
  claim portion.from <= page.start and page.end <= portion.to
  claim page.shows(columns)
  claim page.has_all_between(portion.from, portion.to, columns)
}

proof fn page_places_pieces(
  page: Page,
  portion: Portion,
  columns: [Column],
  contents: [Column],
  page_height: Int,
  column_gap: Int,
) {
  require page.is_made_from(portion, columns, contents)
  require page.layout.places(contents, page_height) and page.layout.fills(contents, page_height)
  require are_side_by_side(page.layout.rectangles, contents, column_gap)
  claim page.places(columns, page_height, column_gap)

  prove every c in 0..columns.size {
    left_edge(contents, c, column_gap) == left_edge(columns, c, column_gap)
  }
}

// Time that no entry has is time that no piece has.
proof fn page_keeps_idle_limit(
  page: Page,
  portion: Portion,
  columns: [Column],
  contents: [Column],
  spacing: Spacing,
) {
  require page.is_made_from(portion, columns, contents)
  require page.layout.keeps_idle_limit(contents, spacing)
  claim page.layout.keeps_idle_limit(columns, spacing)
}

// Whether the page has each moment of each entry that's between two times.
spec fn Page.has_all_between(self, from: Duration, to: Duration, columns: [Column]) -> Bool {
  every c, column in columns {
    every i, entry in column.entries {
      every time: Duration {
        if entry.start <= time < entry.end and from <= time < to { @has_moment(c, i, time) }
      }
    }
  }
}

// Whether there's a page for each portion, in order, which shows just that portion.
spec fn are_one_per_portion(pages: [Page], divided: [Portion], columns: [Column]) -> Bool {
  pages.size == divided.size and every at, page in pages { page.shows_just(divided[at], columns) }
}

// Whether the page shows all of the portion, and nothing outside it.
spec fn Page.shows_just(self, portion: Portion, columns: [Column]) -> Bool {
  portion.from <= @start
    and @end <= portion.to
    and @shows(columns)
    and @has_all_between(portion.from, portion.to, columns)
}

proof fn portions_decide_times(
  pages: [Page],
  others: [Page],
  divided: [Portion],
  columns: [Column],
) {
  require are_one_per_portion(pages, divided, columns)
    and are_one_per_portion(others, divided, columns)
  claim have_same_times(pages, others)

  prove every at, page in pages {
    others[at].start == page.start and others[at].end == page.end
  } by {
    page_is_within(page, others[at], divided[at], columns)
    page_is_within(others[at], page, divided[at], columns)
  }
}

// The other page has this one's first moment and its last.
proof fn page_is_within(page: Page, other: Page, portion: Portion, columns: [Column]) {
  require page.shows_just(portion, columns) and other.shows_just(portion, columns)
  claim other.start <= page.start and page.end <= other.end

  prove every c, pieces in page.pieces {
    every piece in pieces {
      other.has_moment(c, piece.entry.index, piece.start)
        and other.has_moment(c, piece.entry.index, piece.end - 1us)
    }
  }
}
