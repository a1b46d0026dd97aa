// Draws a conference program in the terminal, where the unit of length is a character. Its argument
// is the page's height in rows.
import timetable { Column, Entry, Layout, Rectangle, Spacing, TooShort, lay_out }

const default_height = 32
const column_width = 26
const column_gap = 1
const margin = 7

data Session { start: Duration, end: Duration, title: Text }

fn session(start: Duration, minutes: Int, title: Str) -> Session {
  Session { start, end: start + 1m * minutes, title }
}

fn rooms() -> List<List<Session>> {
  [
    [
      session(9h, 60, "Keynote: Time flies"),
      session(10h, 5, "Five things I wish I had known before I wrote a calendar"),
      session(10h + 5m, 5, "Leap seconds: a love story in one act"),
      session(10h + 10m, 50, "Questions"),
      session(11h, 120, "Lunch"),
      session(18h, 120, "Dinner"),
    ],
    [
      session(10h, 60, "Workshop: Build your own sundial"),
      session(12h + 30m, 30, "Reading the sundial on a cloudy day"),
      session(19h, 60, "Stargazing"),
    ],
  ]
}

fn wrap(title: Str) -> List<Text> {
  var lines = List<Text>()
  for word in title.words() {
    if edit lines.last() is some(line) and line.size + 1 + word.size <= column_width - 4 {
      line.add(" {word}")
    } else {
      lines.push(word)
    }
  }

  lines
}

// A session needs a row for each line of its title, and one for the border above them.
fn measure(room: [Session]) -> Column {
  entries =
    room.map(each => Entry { start: each.start, end: each.end, height: wrap(each.title).size + 1 })
  Column { entries, width: column_width }
}

type Canvas { rows: List<List<u8>> }

fn Canvas.write(edit self, x: Int, y: Int, text: Str) {
  for at, byte in text.bytes { @rows[y][x + at] = byte }
}

fn Canvas.draw_box(edit self, box: Rectangle, lines: [Text]) {
  for y in box.y..=box.y + box.height {
    is_border = y == box.y or y == box.y + box.height
    row = if is_border { "+{"-".repeat(box.width - 2)}+" } else { "|{" ".repeat(box.width - 2)}|" }
    @write(margin + box.x, y, row)
  }

  for at, line in lines { @write(margin + box.x + 2, box.y + 1 + at, line) }
}

fn draw(program: [List<Session>], layout: Layout, page_height: Int) -> Canvas {
  width = program.size * (column_width + column_gap) - column_gap

  // The last border is on the page's bottom edge, which takes one more row.
  var canvas = Canvas { rows: List.filled(page_height + 1, List.filled(margin + width, u8(' '))) }
  for stretch in layout.squeezed {
    for y in stretch.top + 1..stretch.bottom { canvas.write(margin, y, "~".repeat(width)) }
  }

  for mark in layout.hour_marks(min_spacing: 2) {
    canvas.write(0, mark.position.whole, "{(mark.time / 1h).zero_pad(2)}:00")
  }

  for column, room in program {
    for index, each in room {
      canvas.draw_box(layout.rectangles[column][index], wrap(each.title))
    }
  }

  canvas
}

fn explain(program: [List<Session>], refusal: TooShort) {
  Console.print("{refusal.page_height} rows are too few. These need {refusal.needed}:")
  for link in refusal.chain {
    name = if link.entry is some(id) { program[id.column][id.index].title } else { "(a gap)" }
    Console.print("  {link.height}  {name}")
  }
}

fn show(page_height: u16) -> u8 {
  program = rooms()
  columns = program.map(room => measure(room))
  layout = lay_out(columns, page_height, Spacing { column_gap }) catch TooShort(refusal) {
    explain(program, refusal)
    return 1
  }

  for row in draw(program, layout, page_height).rows { Console.print(row.trim_end().utf8_lossy()) }
  0
}

fn main() -> u8 {
  match Env.args() {
    [] => show(default_height)
    [rows] if rows.to_int() is some(count) and u16.of(count) is some(page_height) =>
      show(page_height)
    else => {
      Log.line("the only argument is the page's height, from 0 to 65535 rows")
      2
    }
  }
}
