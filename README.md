# timetable
Lays out columns of timed entries on one shared time axis. The axis stretches where a short entry
needs room for its text, and is squeezed where nothing happens. Simultaneous moments stay level.

    09:00  +------------------------+
           | Keynote: Time flies    |
    10:00  +------------------------+ +------------------------+
           | Five things I wish I   | | Workshop: Build your   |
           | had known before I     | | own sundial            |
           | wrote a calendar       | |                        |
           +------------------------+ |                        |
           | Leap seconds: a love   | |                        |

That's the top of what demo/main.stet draws. Try it with 32 rows, and with too few:

    stet build demo/main.stet -o tmp/demo
    tmp/demo 32
    tmp/demo 15

## Using it
Add this folder to your project with `stet add DIR local/timetable`. You measure the text and do
the drawing, and the package says where everything goes.

```stet
import local/timetable { Column, Entry, Position, TooShort, lay_out }

fn main() {
  talk = Entry { start: 9h, end: 9h + 5m, height: 60 }
  lunch = Entry { start: 12h, end: 14h, height: 20 }
  workshop = Entry { start: 9h, end: 10h, height: 40 }
  columns = [Column { entries: [talk, lunch], width: 200 }, Column { entries: [workshop], width: 200 }]

  layout = lay_out(columns, 355) catch TooShort(refusal) {
    Console.print("{refusal}")  // This lists the entries and gaps that don't fit.
    return
  }

  Console.print("{layout.rectangles[0].map(box => box.height)}")  // [60, 120]
  Console.print("{layout.hour_marks().map(mark => mark.position.whole)}")  // [0, 115, 175, 235, 295, 355]
  Console.print("{layout.squeezed.map(idle => (idle.top, idle.bottom))}")  // [(115, 235)]
  if layout.position_of(13h) is some(now) { Console.print("{now.to_float()}") }  // 295
  if layout.time_at(Position(12)) is some(time) { Console.print("{time - 9h}") }  // 60s
}
```

A time is a `Duration` since a local midnight of your choice, so 9:00 on the second day is `33h`. A
length is a whole number, from 0 to 2^32 - 1, of any unit. Round your measured heights up, and
include any padding in them.

| Call | What it gives |
|-|-|
| `lay_out(columns, page_height, spacing)` | A `Layout` that fills the page. |
| `min_height(columns, spacing)` | The height of the shortest page that would do. |
| `layout.rectangles[c][i]` | The `x`, `y`, `width` and `height` of `columns[c].entries[i]`. |
| `layout.squeezed` | Each stretch that's idle in every column and has less than its proportional share, as `start`, `end`, `top` and `bottom`. |
| `layout.hour_marks(min_spacing)` | Each whole hour's `time` and `position`. Pass your labels' height to leave out those that would collide. |
| `layout.position_of(time)` | A `Position`, or none off the axis. Read its `whole` or `to_float()`, or compare it with `<`. |
| `layout.time_at(Position(y))` | The time there, or none off the axis. |

`spacing` can be left out. `Spacing { min_gap: 4, column_gap: 8 }` keeps different start and end
times at least 4 apart (1 by default), and columns 8 apart (0 by default). A column's `width` is 1
unless you give one.

`lay_out` fails in two ways:
- `BadEntry` names an entry that doesn't end after it starts, or two that overlap in one column.
- `TooShort` has the height that's `needed`, and a `chain` of entries and gaps, each starting when
  the last one ends, that adds up to it.

Spare room goes to the stretch with the least room per minute, then to the next, and so on. If a
proportional scale fits, that's the result, to the nearest unit.

100,000 random entries take about 0.2 s. At worst the time grows with the square of their number:
5,000 that were arranged to be slow take 0.05 s.

## What's proved
For any input on which `lay_out` returns:
- Every entry gets at least its measured height, and lies between the page's top and bottom.
- A rectangle's top and bottom are the positions of its start and end, so equal times are level in
  every column. No entry covers another in its column.
- A later time has a lower `Position`, even by a microsecond, and `time_at` turns a time's position
  back into that time. (`whole` and `to_float()` are rounded, so they can tie.)
- A `TooShort` chain is unbroken, is made of your entries and of gaps between their times, and adds
  up to more than the page. No other placing of the times could have fitted.
- `BadEntry` is the answer exactly when an entry doesn't end after it starts, or two in a column
  overlap.

## What's only tested
- How spare room is spent, and `min_height`. Both are compared with a slow, plain model.
- That the axis fills the page, and keeps `min_gap` between start and end times.
- Hour marks, squeezed stretches, `x` and `width`, and which entries a `BadEntry` names.
- That `lay_out` finishes without a panic. Its indexes and sums are checked at run time.
