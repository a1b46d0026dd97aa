// Timetables for tests.
import random
import ./entries { Column, Entry, EntryId, Length }
import ./timetable { Spacing }

pub fn entry(start: Duration, end: Duration, height: Int) -> Entry { Entry { start, end, height } }

pub fn column(entries: [Entry]) -> Column { Column { entries } }

pub fn id(column: Size, index: Size) -> EntryId { EntryId { column, index } }

pub fn limited(idle_limit: Length) -> Spacing { Spacing { idle_limit } }

// Back-to-back talks of an hour each, from 9:00.
pub fn talks(count: Size, height: Int) -> Column {
  column(List.filled_by(count, at => entry(9h + 1h * at, 10h + 1h * at, height)))
}

pub fn two_days() -> List<Column> { [column([entry(9h, 10h, 30), entry(33h, 34h, 30)])] }

// A generated entry, which follows the one before it after a wait. The numbers are small, so that
// columns often share times and needs often tie.
pub data Slot { wait: Wait, length: Steps, height: Height }

pub type SmallGap = Int where 1 <= it <= 8
pub type SmallLimit = Int where 0 <= it <= 40

type Wait = Int where 0 <= it <= 4
type Steps = Int where 1 <= it <= 9
type Height = Int where 0 <= it <= 60

pub type Plan = List<Track> where it.size <= 4
type Track = List<Slot> where it.size <= 6

// Every other column is listed backward, as entries may come in any order.
pub fn columns_of(plan: Plan, step: Duration = 5m) -> List<Column> {
  var columns = List<Column>()
  for at, slots in plan {
    var entries = List<Entry>(), end = step * -12
    for slot in slots {
      start = end + step * slot.wait * slot.wait
      end = start + step * slot.length
      entries.push(entry(start, end, slot.height))
    }

    if at % 2 == 1 { entries.reverse() }
    columns.push(column(entries))
  }

  columns
}

// Returns a plan's columns, with every height multiplied by `unit`.
pub fn magnified(plan: Plan, step: Duration, unit: Int) -> List<Column> {
  var columns = columns_of(plan, step)
  for edit track in columns {
    for edit talk in track.entries { talk.height *= unit }
  }

  columns
}

// Here the lengths and times are as extreme as their types allow. Divide the heights if many have
// to fit on one page.
pub fn extreme_columns(tracks: [List<(Duration, u32)>], height_divisor: u32 = 1) -> List<Column> {
  tracks.map(track => {
    var points = track.sorted()
    points.dedup_by(point => point.0)
    pairs = List.filled_by(points.size / 2, at => (points[2 * at], points[2 * at + 1]))
    column(pairs.map(((from, to)) => entry(from.0, to.0, from.1 / height_divisor)))
  })
}

// Returns a busy timetable within the first 12 hours, which has few enough times to try every way
// of breaking it. Its heights are at most 6, so that those ways often tie.
pub fn short_day(edit rng: random.Rng) -> List<Column> {
  List.filled_by(1 + rng.below(4), _ => {
    var entries = List<Entry>(), start = 1h * rng.below(3)
    longest = 1 + rng.below(5)
    while start < 12h {
      end = min(start + 1h * (1 + rng.below(longest)), 12h)
      if rng.below(4) > 0 { entries.push(entry(start, end, rng.below(7))) }
      start = end
    }

    rng.shuffle(edit entries)
    Column { entries, width: rng.below(100) }
  })
}
