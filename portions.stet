// Cuts a timetable at its breaks.

import ./entries { Column, Entry }

// No time is later than this, or earlier than its negative.
const latest: Duration = 1us * (1 << 60)

// What lies between two neighboring breaks.
pub data Portion {
  from: Duration,
  to: Duration,
  // For each column, the indexes of the entries that have some of this time, in the caller's order.
  indexes: List<List<Size>>,
}

// Returns the portions that aren't empty, from first to last. The breaks may be in any order.
pub fn cut(columns: [Column], breaks: [Duration]) -> List<Portion> {
  var bounds = copy breaks
  bounds.extend([-latest, latest])
  bounds.sort()
  bounds.dedup()

  by_column = columns.map(column => indexes_between(bounds, column.entries))
  var found = List<Portion>()
  for at in 0..bounds.size - 1 {
    indexes = by_column.map(lists => lists[at])
    if indexes.any(list => not list.is_empty()) {
      found.push(Portion { from: bounds[at], to: bounds[at + 1], indexes })
    }
  }

  found
}

// Returns a list for each bound but the last, of the entries with time between it and the next.
fn indexes_between(bounds: [Duration], entries: [Entry]) -> List<List<Size>> {
  var lists = List.filled(bounds.size - 1, List<Size>())
  for index, entry in entries {
    first = bounds.partition_point(bound => bound <= entry.start) - 1
    end = bounds.partition_point(bound => bound < entry.end)
    for at in first..end { lists[at].push(index) }
  }

  lists
}

// Returns the portion as a timetable of its own, given the columns that it was cut from.
pub fn Portion.contents(self, columns: [Column]) -> List<Column> {
  List.filled_by(columns.size, c => Column {
    entries: @indexes[c].map(index => @piece_of(columns[c].entries[index])),
    width: columns[c].width,
  })
}

// Each piece repeats its entry's text, so it needs the full height.
pub fn Portion.piece_of(self, entry: Entry) -> Entry {
  Entry { start: max(entry.start, @from), end: min(entry.end, @to), height: entry.height }
}
