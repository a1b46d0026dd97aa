# timetable
This package lays out a timetable, such as a conference program, on a page of a given height. You
give it columns of timed entries, and the height that each entry's text needs. It gives you a
rectangle for each entry, and the hours to label. You measure the text and do the drawing.

All the columns share one time axis, so simultaneous moments stay level. The axis stretches where a
short entry needs room for its text, and is squeezed where nothing happens. A long timetable can run
over [several pages](#several-pages).

    09:00  +------------------------+
           | Keynote: Time flies    |
    10:00  +------------------------+ +------------------------+
           | Five things I wish I   | | Workshop: Build your   |
           | had known before I     | | own sundial            |
           | wrote a calendar       | |                        |
           +------------------------+ |                        |
           | Leap seconds: a love   | |                        |

That's the top of what demo/main.stet draws. Try it with 32 rows, and with too few:

    stet build demo/main.stet -o tmp/demo
    tmp/demo 32
    tmp/demo 15

## Laying out a page
Add this folder to your project with `stet add DIR local/timetable`. This program lays out two rooms
on a page that's 355 tall, with a five-minute talk that needs more room than its length would give.

```stet
import local/timetable { Column, Entry, TooShort, lay_out }

fn main() {
  talk = Entry { start: 9h, end: 9h + 5m, height: 60 }
  lunch = Entry { start: 12h, end: 14h, height: 20 }
  workshop = Entry { start: 9h, end: 10h, height: 40 }
  hall = Column { entries: [talk, lunch], width: 200 }
  studio = Column { entries: [workshop], width: 150 }
  titles = [["Talk", "Lunch"], ["Workshop"]]

  layout = lay_out([hall, studio], 355) catch TooShort(refusal) {
    Console.print("{refusal}")  // This lists the entries and gaps that don't fit.
    return
  }

  for c, boxes in layout.rectangles {
    for i, box in boxes {
      Console.print("{titles[c][i]} is at ({box.x}, {box.y}), {box.width} by {box.height}")
    }
  }

  for mark in layout.hour_marks(min_spacing: 14) {
    Console.print("{mark.time / 1h}:00 is at {mark.position.whole}")
  }
}
```

    Talk is at (0, 0), 200 by 60
    Lunch is at (0, 235), 200 by 120
    Workshop is at (200, 0), 150 by 115
    9:00 is at 0
    10:00 is at 115
    11:00 is at 175
    12:00 is at 235
    13:00 is at 295
    14:00 is at 355

### What you give
A time is a `Duration` since a local midnight of your choice, so 9:00 on the second day is `33h`. A
length is a whole number, from 0 to 2^32 - 1, of any unit. Round your measured heights up, and
include any padding in them. A column's entries may be in any order, and its `width` is 1 unless you
give one.

`lay_out(columns, page_height, spacing)` also takes a spacing, which can be left out.
`Spacing { min_gap: 4, column_gap: 8 }` keeps different start and end times at least 4 apart (1 by
default), and columns 8 apart (0 by default). The spacing can also
[limit idle stretches](#limiting-idle-stretches).

### What you get
The `Layout` fills the page, with the first start at its top and the last end at its bottom.
- `layout.rectangles[c][i]` has the `x`, `y`, `width` and `height` of `columns[c].entries[i]`.
- `layout.squeezed` lists each stretch that's idle in every column, and is at least a unit short of
  its proportional share of the page. Each has a `start`, an `end`, a `top` and a `bottom`.
- `layout.hour_marks(min_spacing)` gives the `time` and `position` of each whole hour that you
  should [label](#labeling-the-hours).
- `layout.position_of(time)` gives a time's `Position`, or none if it's off the axis. Read its
  `whole` or `to_float()`, or compare it with `<`.
- `layout.time_at(Position(y))` gives the time there, rounded up to a microsecond, or none if it's
  off the axis. Round a pointer's `y` to a whole unit first.

Once every entry has its height, spare room goes to the stretch with the least room per minute, then
to the next, and so on. If a proportional scale fits, and keeps any idle limit, that's the result,
rounded to whole units.

A taller page can make an entry shorter, because the room that it shared with its neighbors is
divided differently. It still gets its measured height.

### When it fails
`lay_out` fails in two ways, and looks for them in this order:
- `BadEntry` names an entry that doesn't end after it starts, or two that overlap in one column.
  Those aren't put side by side, since they'd be narrower than you measured them.
- `TooShort` has the height that's `needed`, and a `chain` of entries and gaps, each starting when
  the last one ends, that adds up to it. Where an entry ties with a gap, the chain names the entry.

`min_height(columns, spacing)` gives the height of the shortest page that would do. If that's over
2^32 - 1, no page will.

## Labeling the hours
Give `hour_marks` your labels' height as its `min_spacing`. With no spacing, it lists every hour.

A label beside a squeezed lunch or night can be read as the wrong time, as when 12:00 is a unit
above a talk that starts at 13:00. So call a stretch *long* if it's in `squeezed` and lasts an hour
or more. An hour at which no entry starts is left out if either of these holds:
- It's above the end of a long stretch, by less than the spacing. It may be inside the stretch, at
  its start or before it.
- It's strictly inside a long stretch, and below that stretch's start by less than the spacing.

Such an hour crowds out no other. Each of the rest is marked unless it's closer than the spacing to
a mark that has priority. Hours at which an entry starts or ends have priority over the others, and
otherwise the earlier hour does.

Distances go by exact positions, and exactly the spacing is far enough. Each of several pages goes
by its own stretches and pieces, so a piece that continues from the page before counts as starting
at the top.

A page can have no hour mark at all. Ten back-to-back five-minute talks from 10:05, each 60 tall,
make two pages of 300, and neither has a whole hour. A page's only hours can also be left out by the
rule above. So label each page's first and last times too, which are `page.start` and `page.end`, or
for `lay_out`, your first start and last end. The marks leave no room for those labels, so skip any
mark that would collide with one.

## Limiting idle stretches
A night between two days would take most of a tall page's spare room. Give the spacing an
`idle_limit`, and that room goes to the rest instead.

```stet
import local/timetable { Column, Entry, Spacing, lay_out }

fn main() {
  keynote = Entry { start: 9h, end: 10h, height: 30 }
  farewell = Entry { start: 33h, end: 34h, height: 30 }
  columns = [Column { entries: [keynote, farewell] }]

  unlimited = lay_out(columns, 300)
  Console.print("{unlimited.rectangles[0].map(box => box.height)}")  // [30, 30]

  layout = lay_out(columns, 300, Spacing { idle_limit: 20 })
  Console.print("{layout.rectangles[0].map(box => box.height)}")  // [140, 140]
  Console.print("{layout.squeezed.map(idle => (idle.top, idle.bottom))}")  // [(140, 160)]
}
```

An idle stretch runs from one start or end time to the next, with no entry in any column. Each stops
growing when it reaches the limit, whether it's a night or a coffee break, and even if a
proportional scale would fit. If none would have passed the limit, the layout is the same as without
it.

One entry that runs overnight, such as an exhibition, leaves that night unlimited, because the night
is then not idle. Split such an entry by day.

Any length will do. An idle stretch still gets `min_gap`, so with a limit of 0 and the default gap,
a night is 1 tall.

The limit works on one page, and on each of several. It doesn't change `min_height`, the refusals or
where pages break.

## Several pages
`lay_out_pages` takes the same columns, page height and spacing, and returns a list of pages. Here
two staggered rooms need more than a page of 100, and the second day is given a page of its own.

```stet
import local/timetable { Column, Entry, lay_out_pages, locate }

fn main() {
  keynote = Entry { start: 9h, end: 10h, height: 60 }
  panel = Entry { start: 10h, end: 11h, height: 60 }
  farewell = Entry { start: 33h, end: 34h, height: 20 }
  workshop = Entry { start: 9h + 30m, end: 10h + 30m, height: 60 }
  columns = [Column { entries: [keynote, panel, farewell] }, Column { entries: [workshop] }]
  titles = [["Keynote", "Panel", "Farewell"], ["Workshop"]]

  pages = lay_out_pages(columns, 100, named_breaks: [24h])
  for page in pages {
    Console.print("From hour {page.start / 1h} to {page.end / 1h}")
    for pieces in page.pieces {
      for piece in pieces {
        title = titles[piece.entry.column][piece.entry.index]
        note = if piece.continues_from_previous { " (continued)" } else { "" }
        box = piece.rectangle
        Console.print("  {box.y} to {box.y + box.height}: {title}{note}")
      }
    }
  }

  if locate(pages, 10h + 30m) is some(now) {
    Console.print("10:30 is on pages[{now.page}], at {now.position.whole}")
  }
}
```

    From hour 9 to 10
      0 to 100: Keynote
      40 to 100: Workshop
    From hour 10 to 11
      0 to 100: Panel
      0 to 60: Workshop (continued)
    From hour 33 to 34
      0 to 100: Farewell
    10:30 is on pages[1], at 60

`lay_out_pages(columns, page_height, spacing, named_breaks)` never gives an empty `Page`, and its
last two arguments can be left out.
- `page.start` and `page.end` are the page's first start and last end, which are at its top and
  bottom. Idle time at a break is on no page.
- `page.pieces[c]` lists what the page shows of `columns[c]`, in your order. Each `Piece` has its
  `rectangle`, your `entry`'s `column` and `index`, its own `start` and `end`,
  `continues_from_previous` and `continues_onto_next`.
- `page.layout` is the `Layout` that those pieces would have alone. Use it for the page's
  `squeezed`, `hour_marks`, `position_of` and `time_at`. Its `rectangles` are numbered as `pieces`
  are, and not as your entries.
- `locate(pages, time)` gives the index of a time's `page` and its `position` there, or none if it's
  on no page. A time that ends one page and starts the next is on the later one.

An entry that runs across a break is cut there. Every piece gets the full measured height, so you
can repeat the text in each.

Named breaks may be in any order, and divide the timetable into parts. A part that doesn't fit is
broken at entries' starts and ends, in the way that has:
1. the fewest cuts, counting an entry once for each break that it crosses;
2. then the fewest pages;
3. then the least height needed by the part's fullest page;
4. then the latest end to the first page, then to the second, and so on.

A few minutes past a named break can take a whole page, as when a party ends at five past midnight.
So break at a quiet hour, such as 4:00.

`BadEntry` comes first, as it does for `lay_out`. A page is only `TooShort` if it's shorter than an
entry or than `min_gap`. The `chain` is then one link: the first of the tallest entries, or if
`min_gap` is greater still, the gap between the first two start or end times.

## Time and memory
Ordinary timetables are quick. 100,000 random entries take about 0.2 s on one page. On pages of 780,
10,000 random entries in four columns take about 0.02 s, and a million take 2 s. But any call can
run out of memory, and these cases are costly, so take care with input that comes from outside.
- **A page can be slow.** At worst the time grows with the square of the entries. 5,000 that were
  arranged to be slow take 0.3 s, and 40,000 take 20 s.
- **An idle limit can make a layout a thousand times slower or more.** When the limit is passed, the
  spare room is spent a second time, which can meet that worst case even if the first time was
  quick. Two columns of 20,000 back-to-back entries that slowly drift apart, and one more after a
  night, take 0.01 s on a very tight page with no limit, and 9 s with a limit of 0. If both times
  are slow, they add up to twice the worst case without a limit.
- **Without a `min_spacing`, `hour_marks` lists every hour,** however short the page is. That takes
  200 MB for a thousand years, and one entry with a mistaken year is enough. So pass a spacing if
  the times come from outside.
- **Pieces can grow with the square of the entries,** and so can time and memory, since an entry has
  a piece on each page that it crosses. 3,000 nested entries, each 780 tall and in its own column,
  make 9 million pieces on pages of 780, and take about 3 s and 2.8 GB.
- **Every page lists every column,** so those 3,000 entries still take 0.9 GB if they come one after
  another and none is cut.

## What's proved
These hold for any input, whenever the call gives an answer or a refusal. The first four groups are
about `lay_out`, and what's proved of `lay_out_pages` is in the last two. The claims are in
timetable.stet, pages.stet, lemmas.stet and proved.stet.

**The layout**
- Every entry gets at least its measured height, and lies between the page's top and bottom.
- A rectangle's top and bottom are the positions of its start and end, so equal times are level in
  every column. Different start and end times are at least `min_gap` apart.
- The first start is at the page's top, and the last end is at its bottom.
- A rectangle has its column's width, and its `x` is the sum of the widths and gaps to its left. No
  entry covers another, in its own column or any other.
- `squeezed` lists, from the top down, just the idle stretches that are at least a unit short of
  their proportional share.
- If a proportional scale would give every entry its height, and keep `min_gap` and any idle limit,
  each start and end is at its place on that scale, to the nearest unit, and nothing is squeezed.

**Times and positions**
- If there's an entry, every time from the first start to the last end has a position, and every
  position from the page's top to its bottom has a time. No others do.
- Between neighboring start and end times, time passes at a steady rate.
- A time that's later, even by a microsecond, is lower on the page, so its `Position` is greater.
  (`whole` and `to_float()` are rounded, so they can tie.)
- `time_at` gives the earliest time that's at or below the position. So it turns a time's position
  back into that time, and going down the page never gives an earlier time.

**Hour marks**
- Each mark is at a whole hour's position. They run from the top down, and are at least
  `min_spacing` apart. So are their positions' `whole` parts.
- No mark is closer than that above the first talk after a long stretch, or strictly inside a long
  stretch and closer than that to its start, unless an entry starts at its hour.
- An hour is only left out by that rule, or if it's closer than `min_spacing` to a mark that has
  priority.
- `hour_marks` always finishes. It can't panic, and nor can `position_of` or `time_at`.

**Refusals of one page**
- `BadEntry` is the answer of `lay_out` and of `min_height` exactly when an entry doesn't end after
  it starts, or two in a column overlap. The entries that it names have that fault.
- Otherwise `lay_out` succeeds on a page of `min_height` or more, and fails with `TooShort` on any
  shorter one. Its `needed` is `min_height`.
- A `TooShort` chain runs unbroken from the first start to the last end, is made of your entries and
  of gaps between their times, and adds up to `needed`. No other placing of the times could have
  fitted.

**Several pages**
- Nothing is lost or shown twice. An entry's pieces cover exactly its time, in order, on consecutive
  pages, and each says truly whether it continues from the page before and onto the next.
- Every piece gets at least its entry's measured height, lies between the page's top and bottom, and
  has its column's `x` and width. Its top and bottom are the positions of its start and end.
- Each page starts with a piece at its top and ends with one at its bottom, so none is empty. No
  page runs across a named break.
- `locate` finds every time that's on a page, and no other, and can't panic. A time that two pages
  share is found on the later one.
- A later time is lower on the same page, or is on a later page. That page's `time_at` turns its
  position back into the time.
- `BadEntry` is the answer exactly when it is for `lay_out`, and the entries that it names have that
  fault.
- Otherwise, if there are entries, `TooShort` is the answer exactly when the page is shorter than
  the tallest of them or than `min_gap`. Its `needed` is the greater of those two, and its chain is
  one entry or gap of that height.

**The idle limit**
- No idle stretch is taller than the limit, or than `min_gap` if that's greater, on one page or on
  any of several. All of the above holds with a limit too.
- A limit doesn't change `min_height`, or which page heights are refused. Nor does it change the
  number of pages, or the times at which they start and end.
- In `lay_out`, a limit that no idle stretch would have passed moves nothing.

## What's only tested
**One page**
- `lay_out` and `min_height` always give an answer or a refusal, and never panic or hang.
- Spare room is spent as described when a proportional scale doesn't fit or passes the idle limit,
  and the right idle stretches grow as far as the limit. That's worked out in floats, and the proofs
  above hold whatever it proposes. Layouts of up to 24 entries are compared with a slow, plain
  model, and two of 100,000 with known answers. Each edge has to be within half a unit of its exact
  place, or 0.6 on a page that's billions tall.
- The hours that `hour_marks` leaves out cost no time.

**Several pages**
- `lay_out_pages` always gives an answer or a refusal, and never panics or hangs.
- The chosen breaks leave pages that fit. That's also checked on every call, since `lay_out_pages`
  would panic rather than return a page that's too full.
- The best breaks are chosen, so no entry is cut if all could have been kept whole. Timetables with
  up to 13 start and end times are compared with a model that tries every way to break them.
- Each page is just what `lay_out` gives for its pieces. So a page's `min_gap`, its proportions and
  its `squeezed` are only tested too.

**Details**
- The tests check which bad entry is named when there are several, that a chain names an entry
  rather than a gap that ties with it, and which entry or gap is named for several pages. They also
  check that an idle limit doesn't change what's named.
- They check `to_float()`, the default sizes, and the wording of failures.
