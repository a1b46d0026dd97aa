// Lays out far more than a real program has, checks the result, and logs how long it took.
import random
import timetable { Column, Entry, Position, Spacing, lay_out, lay_out_pages, locate, min_height }

// The times fall on arbitrary seconds, so hardly any are shared between columns.
fn random_columns(count: Size, entries_each: Size) -> List<Column> {
  var rng = random.new(1)
  List.filled_by(count, _ => {
    var end = 0s
    entries = List.filled_by(entries_each, _ => {
      start = end + 1s * rng.below(600)
      end = start + 5m + 1s * rng.below(3300)
      Entry { start, end, height: 20 + rng.below(80) }
    })

    Column { entries }
  })
}

// Staggered like bricks and ever taller, these are decided one at a time, which is slow.
fn brick_columns(entries_each: Size) -> List<Column> {
  List.filled_by(2, column => {
    entries = List.filled_by(entries_each, at => {
      start = 1h * at + 30m * column
      Entry { start, end: start + 1h, height: 100 + at - 9 * column }
    })

    Column { entries }
  })
}

// One column's entries last a second longer than the other's, so they drift apart. On a page with
// very little to spare, that's the slowest case that's known.
fn drifting_columns(entries_each: Size) -> List<Column> {
  [1h, 1h + 1s].map(length => {
    entries = List.filled_by(entries_each, at => {
      Entry { start: length * at, end: length * (at + 1), height: 100 }
    })

    Column { entries }
  })
}

fn even_column(count: Size) -> Column {
  entries = List.filled_by(count, at => Entry { start: 5m * at, end: 5m * (at + 1), height: 1 })
  Column { entries }
}

// Each break is a second longer than the last, so they reach an idle limit one at a time.
fn spread_column(count: Size) -> Column {
  entries = List.filled_by(count, at => {
    start = 2h * at + 1s * (at * (at - 1) / 2)
    Entry { start, end: start + 1h, height: 20 }
  })

  Column { entries }
}

fn check_layout(name: Str, columns: [Column], page_height: Int, spacing: Spacing = Spacing {}) {
  began = Clock.monotonic()
  layout = lay_out(columns, page_height, spacing)
  Log.line("{name}, on a page of {page_height}: {Clock.monotonic() - began}")
  for c, column in columns {
    for i, entry in column.entries {
      rectangle = layout.rectangles[c][i]
      is_right = rectangle.height >= entry.height
        and layout.time_at(Position(rectangle.y)) == entry.start
        and layout.time_at(Position(rectangle.y + rectangle.height)) == entry.end
      if not is_right { panic("entry {i} of column {c} is misplaced") }
    }
  }

  if layout.hour_marks(12).is_empty() { panic("there are no hour marks") }
}

// The model is too slow for this size, but a scale that's proportional can be checked directly.
fn check_proportional(count: Size, page_height: Int) {
  for at, rectangle in lay_out([even_column(count)], page_height).rectangles[0] {
    exact = F64(at * page_height) / F64(count)
    if (F64(rectangle.y) - exact).abs() > 0.5 { panic("entry {at} is out of proportion") }
  }
}

// A last entry that needs more than its share leaves the others to be placed in floats, whose
// errors would add up most over many stretches on the tallest page.
fn check_even_shares(count: Size, page_height: Int) {
  tall = Entry { start: 5m * count, end: 5m * (count + 1), height: 1_000_000 }
  layout = lay_out([even_column(count), Column { entries: [tall] }], page_height)
  for at, rectangle in layout.rectangles[0] {
    exact = F64(at * (page_height - tall.height)) / F64(count)
    if (F64(rectangle.y) - exact).abs() > 0.6 { panic("entry {at} doesn't have an even share") }
  }
}

// At a unit for each second, the entries and the shortest quarter of the breaks are on that scale,
// and the other breaks are at the limit. This page is just as tall as that.
fn check_idle_limit(count: Size) {
  column = spread_column(count)
  idle_limit = 3600 + count / 4
  breaks = List.filled_by(count - 1, at => min(3600 + at, idle_limit))
  page_height = 3600 * count + breaks.sum()
  began = Clock.monotonic()
  boxes = lay_out([column], page_height, Spacing { idle_limit }).rectangles[0]
  Log.line("{count} entries with limited breaks: {Clock.monotonic() - began}")
  for at, height in breaks {
    if boxes[at].height != 3600 or boxes[at + 1].y - boxes[at].y != 3600 + height {
      panic("entry {at} or the break after it has the wrong height")
    }
  }
}

// Every hour but the last is just above the end of a long stretch, so a search for the next one
// that isn't mustn't run to the bottom of the page after each mark.
fn check_hour_marks(count: Size) {
  entries =
    List.filled_by(count, day => Entry { start: 24h * day, end: 24h * day + 1h, height: 10 })
  layout = lay_out([Column { entries }], 11 * count - 1)
  began = Clock.monotonic()
  marks = layout.hour_marks(14)
  elapsed = Clock.monotonic() - began
  Log.line("hour marks for {count} squeezed days: {elapsed}")
  expected = List.filled_by(count / 2, at => 48h * at) + [entries[count - 1].end]
  if marks.map(mark => mark.time) != expected { panic("the wrong hours are marked") }
  if elapsed > 10s { panic("the hours that were left out took time") }
}

// Returns the number of pages.
fn check_pages(name: Str, columns: [Column], page_height: Int, named: [Duration] = []) -> Size {
  began = Clock.monotonic()
  pages = lay_out_pages(columns, page_height, named_breaks: named)
  Log.line("{name}, on {pages.size} pages of {page_height}: {Clock.monotonic() - began}")

  // Each entry's pieces have to take it from its start to its end.
  var shown_until = columns.map(column => column.entries.map(entry => entry.start))
  for at, page in pages {
    for piece in page.pieces.flat_map(pieces => pieces) {
      (c, i) = (piece.entry.column, piece.entry.index)
      is_right = piece.start == shown_until[c][i]
        and piece.rectangle.height >= columns[c].entries[i].height
        and locate(pages, piece.start) is some(top)
        and top.page == at
        and top.position == Position(piece.rectangle.y)
      if not is_right { panic("entry {i} of column {c} is misplaced on page {at}") }
      shown_until[c][i] = piece.end
    }
  }

  if shown_until != columns.map(column => column.entries.map(entry => entry.end)) {
    panic("an entry isn't shown to its end")
  }

  pages.size
}

fn check_large_pages(scattered: [Column]) {
  _ = check_pages("10,000 random entries", random_columns(4, 2500), 780)
  _ = check_pages("100,000 random entries", scattered, 780)
  _ = check_pages("100,000 random entries", scattered, 780, List.filled_by(300, day => 24h * day))
  _ = check_pages("100,000 random entries", scattered, min_height(scattered) / 3)
  _ = check_pages("10,000 entries in 100 columns", random_columns(100, 100), 780)
  if check_pages("100,000 even entries", [even_column(100_000)], 40_000) != 3 {
    panic("100,000 units didn't take three pages of 40,000")
  }
}

fn main() {
  scattered = random_columns(10, 10_000)
  check_layout("100,000 random entries", scattered, min_height(scattered))
  check_layout("100,000 random entries", scattered, 2 * min_height(scattered))
  bricks = brick_columns(2500)
  check_layout("5,000 staggered entries", bricks, min_height(bricks))
  drifting = drifting_columns(2500)
  check_layout("5,000 drifting entries", drifting, min_height(drifting) + 1)
  check_proportional(100_000, 0xffff_ffff)
  check_even_shares(100_000, 0xffff_ffff)
  check_idle_limit(100_000)
  check_hour_marks(100_000)
  pair = random_columns(2, 50_000)
  check_layout("100,000 random entries, limited", pair, 2 * min_height(pair), Spacing {
    idle_limit: 2,
  })

  check_large_pages(scattered)
}
