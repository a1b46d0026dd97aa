import random
import ./model
import ./readings { hours_and_rows }
import ./samples { Plan, column, columns_of, entry, extreme_columns, id, short_day, talks }

fn spans(pages: [Page]) -> List<(Duration, Duration)> { pages.map(page => (page.start, page.end)) }

fn Page.all_pieces(self) -> List<Piece> { @pieces.flat_map(pieces => pieces) }

// The top and bottom of each piece.
fn Page.edges(self) -> List<(Int, Int)> {
  @all_pieces().map(piece => (piece.rectangle.y, piece.rectangle.y + piece.rectangle.height))
}

// Each piece's entry and times, and whether it continues from the page before and onto the next.
fn Page.shown(self) -> List<(EntryId, Duration, Duration, Bool, Bool)> {
  @all_pieces().map(piece => {
    (piece.entry, piece.start, piece.end, piece.continues_from_previous, piece.continues_onto_next)
  })
}

fn has_cuts(pages: [Page]) -> Bool {
  pages.any(page => {
    page.all_pieces().any(piece => piece.continues_from_previous or piece.continues_onto_next)
  })
}

fn has_cuts_at_end(page: Page) -> Bool { page.all_pieces().any(piece => piece.continues_onto_next) }

// Follows each entry from the first page that shows it until it ends.
fn expect_nothing_lost(pages: [Page], columns: [Column]) {
  var followed = 0
  for c, track in columns {
    for i, talk in track.entries {
      var time = talk.start
      var at = pages.find_where(page => page.pieces[c].any(piece => piece.entry == id(c, i)))
        else panic("an entry is lost")
      while time < talk.end {
        piece = pages[at].pieces[c].first_where(piece => piece.entry == id(c, i))
          else panic("a piece is lost")
        expect time == piece.start < piece.end <= talk.end and piece.rectangle.height >= talk.height
        expect piece.continues_from_previous == (time != talk.start)
        expect piece.continues_onto_next == (piece.end != talk.end)
        time = piece.end
        at += 1
        followed += 1
      }
    }
  }

  expect followed == pages.sum(page => page.all_pieces().size)
}

// A short day, with everything else that `lay_out_pages` takes.
data Job { columns: List<Column>, page_height: Length, spacing: Spacing, named: List<Duration> }

fn jobs(seed: u32) -> List<Job> {
  var rng = random.new(seed)
  List.filled_by(5, _ => Job {
    columns: short_day(edit rng),
    page_height: 6 + rng.below(20),
    spacing: Spacing { min_gap: 1 + rng.below(3), column_gap: rng.below(3) },
    named: List.filled_by(rng.below(4), _ => 30m * (rng.below(30) - 3)),
  })
}

fn Job.pages(self) -> List<Page> { lay_out_pages(@columns, @page_height, @spacing, @named) }

// ## Where pages break

test "a timetable that fits has one page, the same as the one-page layout" {
  columns = [column([entry(9h, 10h, 60), entry(12h, 14h, 20)])]
  pages = lay_out_pages(columns, 300)
  expect spans(pages) == [(9h, 14h)] and pages[0].edges() == [(0, 60), (180, 300)]
  expect pages[0].layout == lay_out(columns, 300)
}

test "no entries make no pages, however short the page is" {
  expect lay_out_pages([], each(0, 300)).is_empty()
  expect lay_out_pages([column([])], each(0, 300), named_breaks: [9h]).is_empty()
}

test "pages are even, and in a tie the first ends later" {
  pages = lay_out_pages([talks(4, 40)], 120)
  expect spans(pages) == [(9h, 11h), (11h, 13h)]
  expect pages.all(page => page.edges() == [(0, 60), (60, 120)])
  expect spans(lay_out_pages([talks(3, 40)], 100)) == [(9h, 11h), (11h, 12h)]
}

test "a page is added rather than an entry cut, and the columns keep their places" {
  columns = [
    Column { ..talks(4, 50), width: 200 },
    Column { entries: [entry(10h, 12h, 30)], width: 200 },
  ]

  pages = lay_out_pages(columns, 100, Spacing { column_gap: 8 })
  expect spans(pages) == [(9h, 10h), (10h, 12h), (12h, 13h)] and not has_cuts(pages)
  expect pages.map(page => page.pieces[1].map(piece => piece.rectangle))
    == [[], [Rectangle { x: 208, y: 0, width: 200, height: 100 }], []]
}

test "named breaks give each day a page, and the night is on neither" {
  columns = [column([entry(9h, 10h, 30), entry(33h, 34h, 30)])]
  expect lay_out_pages(columns, 100).map(page => page.edges()) == [[(0, 30), (70, 100)]]

  pages = lay_out_pages(columns, 100, named_breaks: [48h, 24h, 9h, 24h, 20h])
  expect spans(pages) == [(9h, 10h), (33h, 34h)]
  expect pages.all(page => page.layout.squeezed.is_empty())
}

test "a few minutes past a named break can take a whole page" {
  columns = [column([entry(9h, 17h, 100), entry(20h, 24h + 5m, 40)])]
  at_midnight = lay_out_pages(columns, 400, named_breaks: [24h])
  expect spans(at_midnight) == [(9h, 24h), (24h, 24h + 5m)]
  expect at_midnight.map(page => page.edges()) == [[(0, 213), (293, 400)], [(0, 400)]]

  at_four = lay_out_pages(columns, 400, named_breaks: [28h])
  expect at_four.map(page => page.edges()) == [[(0, 212), (292, 400)]]
}

test "each part is evened out by itself, however full another part is" {
  columns = [talks(4, 40), column([entry(33h, 34h, 120)])]
  expect spans(lay_out_pages(columns, 120, named_breaks: [24h]))
    == [(9h, 11h), (11h, 13h), (33h, 34h)]
  expect spans(lay_out_pages(columns, 120)) == [(9h, 12h), (12h, 13h), (33h, 34h)]
}

test "the pages are the plain model's, each laid out as it would be alone" (seed: u32) {
  set_time_limit(120s)
  for job in jobs(seed) {
    pages = job.pages()
    expect spans(pages) == model.pages(job.columns, job.spacing.min_gap, job.page_height, job.named)
    for page in pages {
      alone =
        lay_out(model.between(job.columns, page.start, page.end), job.page_height, job.spacing)
      expect page.layout == alone
      expect page.pieces.map(pieces => pieces.map(piece => piece.rectangle)) == alone.rectangles
    }
  }
}

// ## Cuts and pieces

test "staggered rooms are cut, and each piece names its entry" {
  columns = [
    column([entry(10h, 11h, 60), entry(9h, 10h, 60)]),
    column([entry(9h + 30m, 10h + 30m, 60)]),
  ]

  pages = lay_out_pages(columns, 100)
  expect spans(pages) == [(9h, 10h), (10h, 11h)]
  expect pages.map(page => page.edges()) == [[(0, 100), (40, 100)], [(0, 100), (0, 60)]]
  expect pages.map(page => page.shown()) == [
    [(id(0, 1), 9h, 10h, false, false), (id(1, 0), 9h + 30m, 10h, false, true)],
    [(id(0, 0), 10h, 11h, false, false), (id(1, 0), 10h, 10h + 30m, true, false)],
  ]
}

test "named breaks inside an entry cut it" {
  pages = lay_out_pages([column([entry(9h, 11h, 70)])], 100, named_breaks: [9h + 30m, 10h + 15m])
  expect pages.all(page => page.edges() == [(0, 100)])
  expect pages.map(page => page.shown()) == [
    [(id(0, 0), 9h, 9h + 30m, false, true)],
    [(id(0, 0), 9h + 30m, 10h + 15m, true, true)],
    [(id(0, 0), 10h + 15m, 11h, true, false)],
  ]
}

test "a page of 1 holds one stretch, so even an entry that needs no height is cut" {
  columns = [column([entry(9h, 10h, 0), entry(11h, 12h, 0)]), column([entry(9h + 30m, 10h, 0)])]
  pages = lay_out_pages(columns, 1)
  expect spans(pages) == [(9h, 9h + 30m), (9h + 30m, 10h), (11h, 12h)]
  expect pages.map(page => page.shown()) == [
    [(id(0, 0), 9h, 9h + 30m, false, true)],
    [(id(0, 0), 9h + 30m, 10h, true, false), (id(1, 0), 9h + 30m, 10h, false, false)],
    [(id(0, 1), 11h, 12h, false, false)],
  ]

  expect pages.map(page => page.edges()) == [[(0, 1)], [(0, 1), (0, 1)], [(0, 1)]]
  expect lay_out_pages(columns, 0) fails TooShort {
    page_height: 0,
    needed: 1,
    chain: [Link { start: 9h, end: 9h + 30m, height: 1, entry: none }],
  }
}

test "nothing is lost or shown twice" (seed: u32) {
  for job in jobs(seed) { expect_nothing_lost(job.pages(), job.columns) }
}

test "any page that holds the tallest entry and the gap will do" (
  tracks: List<List<(Duration, u32)>>,
  min_gap: Gap,
  page_height: Length,
  named: List<Duration>,
) {
  columns = extreme_columns(tracks)
  tallest = columns.flat_map(track => track.entries.map(talk => talk.height)).max() else 0
  pages =
    lay_out_pages(columns, max(page_height, max(tallest, min_gap)), Spacing { min_gap }, named)
  expect_nothing_lost(pages, columns)
}

test "no entry is cut, except at a named break, if they could all be kept whole" (
  plan: Plan,
  named: List<i8>,
  spare: u8,
) {
  columns = columns_of(plan)
  named_breaks = named.map(minutes => 1m * minutes)

  // They can be kept whole on a page that holds all that's between any two neighboring free breaks.
  free = model.times_in(columns).filter(time => {
    columns.all(track => not track.entries.any(talk => talk.start < time < talk.end))
  })

  times = (free + named_breaks).sorted()
  var page_height = 0
  for at in 1..times.size {
    if times[at - 1] == times[at] { continue }
    page_height = max(page_height, min_height(model.between(columns, times[at - 1], times[at])))
  }

  for page in lay_out_pages(columns, page_height + each(0, spare), named_breaks: named_breaks) {
    expect not has_cuts_at_end(page) or named_breaks.has(page.end)
  }
}

// ## Refusals

test "a page is only too short for one entry, or for the gap" {
  columns = [column([entry(9h, 10h, 60), entry(10h, 11h, 120)]), column([entry(9h, 10h, 120)])]
  expect lay_out_pages(columns, 100, Spacing { min_gap: each(1, 120) }) fails TooShort {
    page_height: 100,
    needed: 120,
    chain: [
      Link { start: 10h, end: 11h, height: 120, entry: some(EntryId { column: 0, index: 1 }) },
    ],
  }

  expect spans(lay_out_pages(columns, 120)) == [(9h, 10h), (10h, 11h)]
  expect lay_out_pages(columns, 120, Spacing { min_gap: 130 }, [
    each(8h, 9h + 30m),
  ]) fails TooShort {
    page_height: 120,
    needed: 130,
    chain: [Link { start: 9h, end: 10h, height: 130, entry: none }],
  }
}

test "of the tallest entries in a column, the one that's listed first is named" {
  expect lay_out_pages([column([entry(10h, 11h, 9), entry(9h, 10h, 9)])], 8) fails TooShort {
    chain: [Link { entry: some(EntryId { column: 0, index: 0 }), .. }],
    ..,
  }
}

test "a bad entry is refused before a short page, even if a break would part it from the other" {
  columns = [column([entry(9h, 10h, 500), entry(9h + 30m, 11h, 20)])]
  expect lay_out_pages(columns, 100, named_breaks: [9h + 30m]) fails BadEntry.overlap(
    EntryId { column: 0, index: 0 },
    EntryId { column: 0, index: 1 },
  )
}

// ## Locating a time

test "a time that two pages share is found on the later one" {
  pages = lay_out_pages([talks(4, 40)], 120)
  expect locate(pages, 11h) == Location { page: 1, position: Position(0) }
  expect locate(pages, 10h + 30m) == Location { page: 0, position: Position(90) }
  expect pages[0].layout.time_at(Position(120)) == 11h
}

test "a time that's on no page isn't found" {
  columns = [column([entry(9h, 10h, 30), entry(33h, 34h, 30)])]
  pages = lay_out_pages(columns, 100, named_breaks: [48h, 24h, 9h, 24h, 20h])
  expect locate(pages, 10h) == Location { page: 0, position: Position(100) }
  expect locate(pages, each(9h - 1us, 10h + 1us, 22h, 33h - 1us, 34h + 1us)) is none
  expect locate([], 9h) is none
}

test "a time inside a piece is found between whole units" {
  pages = lay_out_pages([column([entry(9h, 11h, 70)])], 100, named_breaks: [9h + 30m, 10h + 15m])
  found = locate(pages, 10h) else panic("10:00 is on no page")
  expect found.page == 1 and (found.position.to_float() - 200.0 / 3.0).abs() < 1e-9
}

test "later times are found further on, and each comes back from where it's found" (seed: u32) {
  for job in jobs(seed) {
    pages = job.pages()
    var previous: Location? = none
    for time in List.filled_by(27, at => 30m * (at - 1)).flat_map(t => [t - 1us, t, t + 1us]) {
      found = locate(pages, time)
      expect found?.page == pages.find_last_where(page => page.start <= time <= page.end)
      here = found else continue
      expect pages[here.page].layout.time_at(here.position) == time
      if previous is some(last) {
        expect (last.page, last.position) < (here.page, here.position)
      }

      previous = here
    }
  }
}

// ## The idle limit

test "the idle limit applies on each page, and leaves the breaks where they were" {
  columns = [column([entry(9h, 10h, 40), entry(12h, 13h, 40), entry(33h, 34h, 40)])]
  unlimited = lay_out_pages(columns, 100)
  expect spans(unlimited) == [(9h, 13h), (33h, 34h)]
  expect unlimited.map(page => page.edges()) == [[(0, 40), (60, 100)], [(0, 100)]]

  pages = lay_out_pages(columns, 100, Spacing { idle_limit: 10 })
  expect spans(pages) == [(9h, 13h), (33h, 34h)]
  expect pages.map(page => page.edges()) == [[(0, 45), (55, 100)], [(0, 100)]]
  expect locate(pages, 10h + 36m) == Location { page: 0, position: Position(48) }
}

test "an idle limit doesn't change a refusal of several pages" {
  columns = [column([entry(9h, 10h, 40), entry(33h, 34h, 40)])]
  spacing = Spacing { min_gap: 50, idle_limit: each(0, 10, 500) }
  expect lay_out_pages(columns, 49, spacing) fails TooShort {
    page_height: 49,
    needed: 50,
    chain: [Link { start: 9h, end: 10h, height: 50, entry: none }],
  }
}

test "an idle limit moves no break, and each page is laid out as it would be alone" (seed: u32) {
  idle_limit: Length = each(0, 2, 5)
  for job in jobs(seed) {
    spacing = Spacing { ..job.spacing, idle_limit }
    pages = Job { ..job, spacing }.pages()
    expect pages.map(page => page.shown()) == job.pages().map(page => page.shown())
    for page in pages {
      contents = model.between(job.columns, page.start, page.end)
      expect page.layout == lay_out(contents, job.page_height, spacing)
    }
  }
}

// ## Hour marks

test "each page's hour marks go by its own long stretches" {
  pages = lay_out_pages([column([11h, 13h, 33h].map(start => entry(start, start + 1h, 40)))], 81)
  marked = pages.map(page => hours_and_rows(page.layout.hour_marks(14)))
  expect marked == [[(11, 0), (13, 41), (14, 81)], [(33, 0), (34, 81)]]
}

test "for the hour marks, a piece starts at the break that cut it" {
  columns = [column([entry(16h, 17h + 30m, 10), entry(33h + 30m, 34h + 30m, 40)])]
  page = lay_out_pages(columns, 51, named_breaks: [17h])[1]
  expect page.edges() == [(0, 10), (11, 51)]
  expect page.layout.hour_marks(14).map(mark => mark.time) == [17h, 34h]
}

test "a page with no whole hour has no marks" {
  short_talks = List.filled_by(10, at => entry(10h + 5m * (at + 1), 10h + 5m * (at + 2), 60))
  pages = lay_out_pages([column(short_talks)], 300)
  expect spans(pages) == [(10h + 5m, 10h + 30m), (10h + 30m, 10h + 55m)]
  min_spacing = each(0, 14)
  expect pages.all(page => page.layout.hour_marks(min_spacing).is_empty())
}

test "a cut, a gap, an idle limit and the hour marks work together" {
  columns = [column([entry(9h, 10h, 30), entry(14h, 18h, 30)]), column([entry(15h, 16h, 30)])]
  pages = lay_out_pages(columns, 205, Spacing { min_gap: 5, idle_limit: 2 }, [17h])
  expect pages[0].edges() == [(0, 50), (55, 205), (105, 155)]
  expect pages[0].layout.squeezed == [Stretch { start: 10h, end: 14h, top: 50, bottom: 55 }]

  marked = pages.map(page => hours_and_rows(page.layout.hour_marks(14)))
  expect marked == [[(9, 0), (14, 55), (15, 105), (16, 155), (17, 205)], [(17, 0), (18, 205)]]
  expect locate(pages, 12h) is some(noon) and noon.page == 0 and noon.position.to_float() == 52.5
  expect locate(pages, 17h) == Location { page: 1, position: Position(0) }
}
