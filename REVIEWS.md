# Reviews

## 2027-01-09, at b2d9e29
No bug was found.

### What was tried
All of it went through a caller in another project, and was checked by models that were written for
this review.
- 48,000 random timetables on one page, against a model in exact fractions. About 6,000 passed their
  idle limit. They had many ties, stretches from a microsecond to a thousand years, limits from 0
  up, and pages from the shortest to the tallest. No edge was more than 0.55 from its exact place,
  `squeezed` was always right, and a limit that wasn't passed changed nothing.
- 10,000 timetables on several pages, with up to 46 start and end times, named breaks and limits.
  The breaks were the best by README.md's four rules, and each page's layout was just what `lay_out`
  gives for its pieces.
- Timetables of up to 40,000 entries, turned upside down, and with every length multiplied up to the
  tallest page. The answers agreed to within rounding.
- Timings of eleven shapes of timetable, tight and roomy, with and without a limit and pages.
- No entries, bad entries, the earliest and latest times, the greatest lengths, README.md's three
  examples, and the demo at every height up to 300.

### For the owner to decide
Each of these keeps the rules in NOTES.md, but could hurt a user.

1. **A small idle limit takes away the label at which a day begins.** One column: 9:00–17:00 (100),
   33:00–34:00 (30), 34:00–41:00 (100). Page 400, limit 0, `hour_marks(14)`. 17:00 is marked at 197.
   The second day starts at 198, and its 9:00 (33:00) has no mark, so its first talk seems to start
   at 17:00. A limit of 13 loses that mark too, and 14 keeps it. The rule is that the earlier hour
   wins, but the ticket's tight booklet will meet this whenever its days end and begin on the hour.
   Should the hour that starts a day win instead?
2. **A limit below `min_gap` is passed without warning.** 9:00–10:00 (30) and 33:00–34:00 (30), on
   page 300 with `min_gap` 12 and limit 5, leave a night of 12. That isn't spare room, and README.md
   says so, but the ticket says that any length will do.
3. **A limit can cost far more than README.md's "two or three times as long".** Two columns of
   20,000 back-to-back entries start together, each entry 100 tall. One column's last an hour, and
   the other's 0.1 s more. After 12 idle hours, the first has one more such entry. On a page of
   2,000,103, one more than is needed, that takes 0.01 s with no limit and 9 s with a limit of 0.
   It's the quadratic case that has been accepted, so perhaps only the sentence needs to change.
4. **An idle limit hides a mistaken year, but not its hour marks.** Two entries 2,027 years apart,
   with a limit of 20, look like two days on a page of 300. `hour_marks()` then lists 17,756,513
   marks, in 400 MB, where `hour_marks(14)` lists 4. NOTES.md allows this.
5. **Nested entries that are as tall as the page take gigabytes.** 3,000 of them, each 780 tall and
   in its own column, make 5,999 pages of 780, in 2.5 s and 2.8 GB. The pieces grow with the square
   of the entries, so README.md's "up to 5 s" for 10,000 only holds for shorter ones. No real
   program is likely to have this shape, but one from outside could.

## 2027-01-09, at 29b014b
No bug was found. This review looked where the one above didn't, whose five questions still stand.

### What was tried
It went through a caller in another project, and new models.
- 4,800 conference programs of up to 538 entries on one page, against a model in exact fractions.
  No edge was more than 0.5 from its exact place, or 0.55 on a page that's many millions tall. Errors
  didn't add up on 90 tight pages of nearly 2^32. The worst anywhere was 0.62, with a million entries
  on the tallest page.
- Timetables of up to 170,000 entries built from a known answer, with tall entries nested up to 14
  deep and many crossing ones that just fit. Every edge was exact.
- 3,600 long programs on several pages, with up to 652 start and end times and 121 pages, some with
  equal heights, an all-day entry or named breaks. The breaks always matched a model's.
- 14,500 programs with one thing changed. Moving them by days or centuries, multiplying their times,
  shuffling entries and columns, and repeating every column moved no edge at all.
- 2,000 timetables in native, JavaScript and WebAssembly builds of the caller, whose answers were
  the same to the byte. `stet release --scripts` passes on a copy of the package.
- Timings of a year's television on 20 channels, of 300 to 10,000 staggered columns, and of 740,000
  named breaks. None took over 2 s.
- What a refusal names in a tie or among several faults, and the demo's largest and bad arguments.

### For the owner to decide
Each of these keeps the rules in NOTES.md, but could hurt a user.

1. **An hour of a limited night can label the next day's first talk.** One column: 9:30–17:30 (100),
   33:30–41:30 (100). Page 400, limit 20, `hour_marks(14)`. The second day starts at 210. The night's
   8:00 (32:00) is marked at 208 and crowds out 10:00, so a 9:30 talk seems to start at 8:00, and the
   next label is 11:00. Unlike item 1 above, the limit is larger than the labels, and no entry starts
   on the hour, so letting a day's first hour win wouldn't help. Should hours in idle time give way
   to the others, or go unmarked in a squeezed stretch?
2. **A page can have no hour mark at all.** Ten back-to-back five-minute talks from 10:05, each 60
   tall, make two pages of 300: 10:05–10:30 and 10:30–10:55. Neither has a mark, so a caller who
   draws only the marks shows no time on them. That happened on 35 of 2,463 pages of 400, for random
   programs with four to eight rooms. README.md could tell callers to label `page.start` too.
3. **One entry that runs overnight turns the idle limit off.** Add a second column with 9:00–34:00
   (20), such as an exhibition, to the ticket's case 1. With a limit of 20, the night takes 240 of
   the 300 again. The ticket asks for this, but the caller then has to split such an entry by day.
4. **A taller page can make an entry shorter.** First column: 9:00–9:05 (40), 9:05–10:05 (60).
   Second: 10:00–10:05 (20). Third: 10:00–11:30 (60). The second column's entry is 59 tall on a page
   of 101, and 20 on a page of 151. That's the right answer by rule 6, and its text still fits, but a
   box shrinks as the reader enlarges the window.
5. **A few minutes past a named break can take a whole page.** One column: 9:00–17:00 (100),
   20:00–24:05 (40). With pages of 400 and a break at 24:00, the second page is just the last five
   minutes of the party, 400 tall. A break at each midnight will meet this, where one at 4:00 won't.

## The owner's decisions, 2027-01-09
Item 1 of each review led to the rule for long stretches in README.md. Items 3 and 5 of the first
review, and item 2 of the second, are now warnings there. On the other five, the program stays as it
is.
