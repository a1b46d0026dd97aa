# Notes

## Open questions
SPEC.md leaves these open. Each has the answer that the package gives today.

- **May entries overlap within a column?** No, they're refused, and two of them are named. Putting
  them side by side would make them narrower, and their measured heights would then be wrong.
- **May an entry take no time?** No, it's refused. Its top and bottom would have to be level, so it
  couldn't get its height.
- **What are the "gaps"?** The least distance between two different start or end times, which is
  `min_gap`. Back-to-back entries touch, since one ends at the time that the other starts. A caller
  who wants space between them adds it to the measured heights.
- **What is "closer to proportional"?** The stretch with the least room per minute gets as much as
  it can, then the next does, and so on. Idle time counts like any other, so a night between two
  days takes its share of the spare room.
- **Is a long entry with little room a "squeezed stretch"?** No. Only time that's idle in every
  column is reported.
- **Should there be a limit on the hour marks?** There's none. With no `min_spacing`, every hour is
  listed, so one entry with a mistaken year can make millions. A default spacing of 1 would limit
  them to the page's height, but would drop hours that share a unit.

## Rules that must always hold
1. Things that happen at the same time are level, in every column.
2. A later time is always lower on the page.
3. My text always fits: every entry gets at least its measured height.
4. Nothing runs off the page, and no entry covers another.
5. I'm only told that the page is too short when nothing could fit, and then I'm shown a chain of
   my entries and gaps that adds up to more than the page.
6. Spare room goes to the most squeezed time first. If a proportional scale fits, I get it.
7. Going from a time to its position and back gives me the same time.

## Other rules
- The axis runs from the first start to the last end, with no margin, and isn't extended to a whole
  hour.
- Between neighboring start and end times, time passes at a steady rate. `time_at` rounds up to a
  microsecond.
- Hours count from the caller's midnight, and may be negative. Time zones and clock changes are the
  caller's job.
- When not every hour mark fits, hours at which an entry starts or ends are kept first, and
  otherwise the earlier hour is. Their spacing is measured between their exact positions, so an hour
  can be left out although its `whole` part alone would have had room.
- An idle stretch counts as squeezed only if it's at least a whole unit short of its share, so
  rounding never makes it one.
- A chain runs from the first time to the last. Where an entry and a gap tie, it names the entry.
- A bad entry is reported before a short page, and only the first that's found.
- With no entries, any page will do, and there are no marks and no mapped times. An empty column
  still takes its width.
