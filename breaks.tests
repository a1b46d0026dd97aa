import random
import ./entries { Column }
import ./model
import ./portions
import ./samples { column, entry, short_day, talks }

fn breaks_for(columns: [Column], page_height: Int) -> List<Duration> {
  choose(Grid(columns, 1), page_height)
}

test "a timetable that fits isn't broken" {
  expect breaks_for([talks(4, 40)], each(160, 0xffff_ffff)).is_empty()
}

test "a timetable with no entries has no breaks" {
  expect breaks_for([column([])], each(0, 100)).is_empty()
}

test "pages are kept even, and otherwise end as late as they can" {
  expect breaks_for([talks(4, 40)], 120) == [11h]
  expect breaks_for([talks(3, 40)], 100) == [11h]
  expect breaks_for([talks(7, 40)], 120) == [12h, 15h]
}

test "a page more is better than a cut" {
  expect breaks_for([talks(4, 50), column([entry(10h, 12h, 30)])], 100) == [10h, 12h]
}

test "an entry counts once for each break that cuts it" {
  // Sparing the short entry would take two breaks, and each would cut both long ones.
  long = column([entry(9h, 13h, 0)])
  expect breaks_for([talks(4, 50), column([entry(10h, 12h, 0)]), long, long], 100) == [11h]
}

test "idle time at a break takes no room on either page" {
  day = [column([entry(9h, 10h, 50), entry(11h, 12h, 50), entry(13h, 14h, 50)])]
  expect choose(Grid(day, 50), 50) == [10h, 12h]
}

test "the breaks are the best of all the ways to break" (seed: u32) {
  set_time_limit(120s)
  var rng = random.new(seed)
  for _ in 0..5 {
    columns = short_day(edit rng)
    min_gap = 1 + rng.below(3)
    page_height = 6 + rng.below(20)
    pages = portions.cut(columns, choose(Grid(columns, min_gap), page_height)).map(portion => {
      times = model.times_in(portion.contents(columns))
      (times[0], times[times.size - 1])
    })

    expect pages == model.best_pages(columns, min_gap, page_height)
  }
}
