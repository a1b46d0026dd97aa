# Notes

## Open questions
There are none.

## Rules that must always hold
Where there are several pages, 1 to 4, 6, 11 and 12 hold on each.

1. Things that happen at the same time are level, in every column.
2. A later time is always lower on the same page, or on a later page.
3. My text always fits: every entry, and every piece of one, gets at least its measured height.
4. Nothing runs off the page, and no entry covers another.
5. I'm only told that the page is too short when nothing could fit, and then I'm shown a chain of
   my entries and gaps that adds up to more than the page.
6. Spare room goes to the most squeezed time first, but never makes an idle stretch taller than my
   idle limit, not even by rounding. If a proportional scale fits, and keeps that limit, I get it.
7. Going from a time to its page and position and back gives me the same time.
8. Nothing is lost or shown twice: an entry's pieces cover exactly its time, in order, on
   consecutive pages.
9. No entry is cut, except at a break that I named, if they could all have been kept whole.
10. Setting an idle limit never turns a timetable that fits into one that doesn't, and never moves a
    page break.
11. No hour's label is closer than my spacing to another. Nor is one closer than that above the
    first talk after a long stretch, unless an entry starts at its hour. A stretch is long if it's
    reported as squeezed and lasts an hour or more.
12. An hour is only left out by README.md's rule for long stretches, or for a mark that has
    priority, and then it costs no time.

## Other rules
These are the ones that neither SPEC.md nor README.md gives.

- Times may be negative. Time zones and clock changes are the caller's job.
- Back-to-back entries touch, whatever `min_gap` is. A caller who wants space between them adds it
  to the measured heights.
- Of several bad entries, only the first that's found is reported.
- With no entries, any page height will do, even one below `min_gap`. There are then no marks and no
  mapped times, and `lay_out_pages` gives no pages.
- An empty column still takes its width.
- Whether an idle stretch would have passed the limit goes by the whole units of the layout without
  it, so a stretch whose 20.3 was rounded to 20 hasn't passed 20.
- A stretch at the idle limit is squeezed by the same test as any other, against its share of the
  whole page.
- A break falls at one time in every column. Named breaks that repeat, or that would only make an
  empty page, add nothing.
- When several pages are refused, the "first" of the tallest entries is the one in the lowest
  column, and then at the lowest index. If a gap is named instead, it's between entries' own times,
  and never ends at a named break.
