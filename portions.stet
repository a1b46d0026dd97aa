// Cuts a timetable at its breaks.

import ./entries { Column, Entry, latest }
import ./grid { is_rising }

// What lies between two neighboring breaks. That's a part or a page, depending on which breaks the
// timetable was cut at.
pub data Portion {
  from: Duration,
  to: Duration,
  // For each column, the indexes of the entries that have some of this time, in the caller's order.
  indexes: List<List<Size>>,
}

// Returns the portions that aren't empty, from first to last. The breaks may be in any order.
pub fn cut(columns: [Column], breaks: [Duration]) -> List<Portion> {
  claim every portion in result { portion.is_cut_from(columns) }
  claim are_in_order(result) and cover(result, columns)
  claim every portion in result {
    every time in breaks { time <= portion.from or portion.to <= time }
  }

  var bounds = copy breaks
  bounds.extend([-latest, latest])
  bounds.sort()
  bounds.dedup()

  by_column = columns.map(column => indexes_between(bounds, column.entries))
  var found = List<Portion>()
  for at in 0..bounds.size - 1 {
    invariant every portion in found { portion.is_cut_from(columns) and portion.to <= bounds[at] }
    invariant every time: Duration {
      if time < bounds[at] and is_busy(time, columns) { has_time(found, time) }
    }

    indexes = by_column.map(lists => lists[at])
    if indexes.any(list => not list.is_empty()) {
      found.push(Portion { from: bounds[at], to: bounds[at + 1], indexes })
    }
  }

  found
}

// Returns a list for each bound but the last, of the entries with time between it and the next.
fn indexes_between(bounds: [Duration], entries: [Entry]) -> List<List<Size>> {
  proved require is_rising(bounds) and bounds.size > 1
  proved require bounds[0] == -latest and bounds[bounds.size - 1] == latest
  claim result.size == bounds.size - 1
  claim every at, list in result { lists_between(list, entries, bounds[at], bounds[at + 1]) }

  var lists = List.filled(bounds.size - 1, List<Size>())
  for index, entry in entries {
    // Each list is right for the entries so far.
    invariant every at, list in lists {
      lists_between(list, entries[..index], bounds[at], bounds[at + 1])
    }

    first = bounds.partition_point(bound => bound <= entry.start) - 1
    end = bounds.partition_point(bound => bound < entry.end)
    for at in first..end { lists[at].push(index) }
  }

  lists
}

// Returns the portion as a timetable of its own, given the columns that it was cut from.
pub fn Portion.contents(self, columns: [Column]) -> List<Column> {
  List.filled_by(columns.size, c => Column {
    entries: @indexes[c].map(index => @clip(columns[c].entries[index])),
    width: columns[c].width,
  })
}

// Returns the entry with its times kept within the portion. It keeps its full height, since its
// text is repeated on each page.
pub fn Portion.clip(self, entry: Entry) -> Entry {
  Entry { start: max(entry.start, @from), end: min(entry.end, @to), height: entry.height }
}

// Whether the portion has just the entries that share some of its time, and at least one.
pub spec fn Portion.is_cut_from(self, columns: [Column]) -> Bool {
  @from < @to
    and @indexes.size == columns.size
    and (every c, column in columns { lists_between(@indexes[c], column.entries, @from, @to) })
    and any list in @indexes { list.size > 0 }
}

spec fn lists_between(indexes: [Size], entries: [Entry], from: Duration, to: Duration) -> Bool {
  is_rising(indexes)
    and (every index in indexes {
      index < entries.size and entries[index].start < to and from < entries[index].end
    })
    and every index, entry in entries {
      if entry.start < to and from < entry.end { indexes.has(index) }
    }
}

pub spec fn are_in_order(portions: [Portion]) -> Bool {
  every j in 0..portions.size {
    every i in 0..j { portions[i].to <= portions[j].from }
  }
}

// Whether each moment of each entry is in some portion.
pub spec fn cover(portions: [Portion], columns: [Column]) -> Bool {
  every time: Duration {
    if is_busy(time, columns) { has_time(portions, time) }
  }
}

spec fn is_busy(time: Duration, columns: [Column]) -> Bool {
  any column in columns {
    any entry in column.entries { entry.start <= time < entry.end }
  }
}

spec fn has_time(portions: [Portion], time: Duration) -> Bool {
  any portion in portions { portion.from <= time < portion.to }
}
