# Reviews

## 2027-01-09, at b2d9e29
No bug was found.

### What was tried
All of it went through a caller in another project, and was checked by models that were written for
this review.
- 48,000 random timetables on one page, against a model in exact fractions. About 6,000 passed their
  idle limit. They had many ties, stretches from a microsecond to a thousand years, limits from 0
  up, and pages from the shortest to the tallest. No edge was more than 0.55 from its exact place,
  `squeezed` was always right, and a limit that wasn't passed changed nothing.
- 10,000 timetables on several pages, with up to 46 start and end times, named breaks and limits.
  The breaks were the best by README.md's four rules, and each page's layout was just what `lay_out`
  gives for its pieces.
- Timetables of up to 40,000 entries, turned upside down, and with every length multiplied up to the
  tallest page. The answers agreed to within rounding.
- Timings of eleven shapes of timetable, tight and roomy, with and without a limit and pages.
- No entries, bad entries, the earliest and latest times, the greatest lengths, README.md's three
  examples, and the demo at every height up to 300.

### For the owner to decide
Each of these keeps the rules in NOTES.md, but could hurt a user.

1. **A small idle limit takes away the label at which a day begins.** One column: 9:00–17:00 (100),
   33:00–34:00 (30), 34:00–41:00 (100). Page 400, limit 0, `hour_marks(14)`. 17:00 is marked at 197.
   The second day starts at 198, and its 9:00 (33:00) has no mark, so its first talk seems to start
   at 17:00. A limit of 13 loses that mark too, and 14 keeps it. The rule is that the earlier hour
   wins, but the ticket's tight booklet will meet this whenever its days end and begin on the hour.
   Should the hour that starts a day win instead?
2. **A limit below `min_gap` is passed without warning.** 9:00–10:00 (30) and 33:00–34:00 (30), on
   page 300 with `min_gap` 12 and limit 5, leave a night of 12. That isn't spare room, and README.md
   says so, but the ticket says that any length will do.
3. **A limit can cost far more than README.md's "two or three times as long".** Two columns of
   20,000 back-to-back entries start together, each entry 100 tall. One column's last an hour, and
   the other's 0.1 s more. After 12 idle hours, the first has one more such entry. On a page of
   2,000,103, one more than is needed, that takes 0.01 s with no limit and 9 s with a limit of 0.
   It's the quadratic case that has been accepted, so perhaps only the sentence needs to change.
4. **An idle limit hides a mistaken year, but not its hour marks.** Two entries 2,027 years apart,
   with a limit of 20, look like two days on a page of 300. `hour_marks()` then lists 17,756,513
   marks, in 400 MB, where `hour_marks(14)` lists 4. NOTES.md allows this.
5. **Nested entries that are as tall as the page take gigabytes.** 3,000 of them, each 780 tall and
   in its own column, make 5,999 pages of 780, in 2.5 s and 2.8 GB. The pieces grow with the square
   of the entries, so README.md's "up to 5 s" for 10,000 only holds for shorter ones. No real
   program is likely to have this shape, but one from outside could.
