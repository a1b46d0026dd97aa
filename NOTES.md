# Notes

## Open questions
- Does a piece that continues from the page before count as an entry that starts at the page's top?
  For the hour marks it does, since each page is laid out as its pieces would be on their own. So
  with a break at 17:00 and a piece of 17:00–17:30 that's 10 tall, 17:00 keeps its label although
  it's only 11 above the next morning's first talk, as it would for a whole entry.

## Rules that must always hold
Where there are several pages, 1 to 4, 6, 10, 12 and 13 hold on each.

1. Things that happen at the same time are level, in every column.
2. A later time is always lower on the same page, or on a later page.
3. My text always fits: every entry, and every piece of one, gets at least its measured height.
4. Nothing runs off the page, and no entry covers another.
5. I'm only told that the page is too short when nothing could fit, and then I'm shown a chain of
   my entries and gaps that adds up to more than the page.
6. Spare room goes to the most squeezed time first, but for idle stretches that have reached my
   idle limit. If a proportional scale fits, and keeps that limit, I get it.
7. Going from a time to its page and position and back gives me the same time.
8. Nothing is lost or shown twice: an entry's pieces cover exactly its time, in order, on
   consecutive pages.
9. No entry is cut, except at a break that I named, if they could all have been kept whole.
10. Spare room never makes an idle stretch taller than my limit, not even by rounding.
11. Setting a limit never turns a timetable that fits into one that doesn't, and never moves a page
    break.
12. No label is closer than my spacing above the first talk after a long stretch, unless an entry
    starts at its hour. A stretch is long if it's reported as squeezed and lasts an hour or more.
13. Labels never collide, and an hour is only left out by README.md's rule for long stretches, or
    for a mark that has priority.
14. Hours that are left out cost no time.

## Other rules
- Entries that overlap within a column are refused, and two of them are named. Putting them side by
  side would make them narrower, and their measured heights would then be wrong.
- An entry that takes no time is refused. Its top and bottom would have to be level, so it couldn't
  get its height.
- A "gap" is the least distance between two different start or end times, which is `min_gap`.
  Back-to-back entries touch. A caller who wants space between them adds it to the measured heights.
- "Closer to proportional" means that the stretch with the least room per minute gets as much as it
  can, then the next does, and so on. Idle time counts like any other until it reaches the idle
  limit, so with no limit, a night between two days on one page takes its share of the spare room.
- Only time that's idle in every column is reported as squeezed. A long entry with little room
  isn't.
- There's no limit on the hour marks. With no `min_spacing`, every hour is listed, so one entry with
  a mistaken year can make millions.
- The owner accepts that laying out a page can take quadratic time, that a needed height can be more
  than the largest page, and that a pointer's position has to be rounded to a whole unit. So too
  that a taller page can make an entry shorter, that one overnight entry leaves its night unlimited,
  and that a few minutes past a named break can take a whole page.
- The axis runs from the first start to the last end, with no margin, and isn't extended to a whole
  hour.
- Between neighboring start and end times, time passes at a steady rate. `time_at` rounds up to a
  microsecond.
- Hours count from the caller's midnight, and may be negative. Time zones and clock changes are the
  caller's job.
- The hour marks' spacing is measured between exact positions, so an hour can be left out although
  its `whole` part alone would have had room.
- An idle stretch counts as squeezed only if it's at least a whole unit short of its share, so
  rounding never makes it one.
- For one page, a chain runs from the first time to the last. Where an entry and a gap tie, it names
  the entry.
- A bad entry is reported before a short page, and only the first that's found.
- With no entries, any page will do, and there are no marks and no mapped times. An empty column
  still takes its width.

### The idle limit
- An idle stretch runs from one start or end time to the next, with no entry in any column. The
  limit applies to each on its own. The room that it would have had goes to the rest, so the page is
  still filled.
- Any length is a limit, even 0. One that's less than `min_gap` acts as `min_gap`, since the gap is
  needed room and not spare room, and a later time has to be lower.
- If no idle stretch would have passed the limit, the layout is the same as without it. That goes by
  the whole units of that layout, so a stretch whose 20.3 was rounded to 20 hasn't passed 20.
- A stretch at the limit is squeezed by the same test as any other, against its share of the whole
  page.

### Several pages
- A break falls at one time in every column: an entry's start or end, or a time that the caller
  names. Named breaks may come in any order. Repeats, and any that would only make an empty page,
  add nothing.
- Each page is laid out as its contents would be on their own, so idle time at a break is on no
  page. Every column keeps its place and width, and lists its pieces in the caller's order.
- An entry that runs across a break is cut there, and every piece gets the full measured height.
- Named breaks divide the timetable into parts, and each is broken on its own. Of the ways in which
  every page fits, the one that's taken has the fewest cuts (an entry counts once for each break
  that it crosses), then the fewest pages, then the least height needed by the part's fullest page,
  and then the latest end to the first page, to the second, and so on.
- A time that ends one page and starts the next belongs to the later one. A time on no page has no
  answer.
- A page is too short only if it's shorter than an entry's measured height or than `min_gap`, and
  the greatest of those is needed. The chain is one link: the tallest entry (in a tie, the lowest
  column, then the lowest index), or if `min_gap` is greater still, the gap between the first two
  start or end times. A named break isn't one of those times.
- No entries means no pages, even if the page is shorter than `min_gap`.
