// Turns the entries into minimum distances between their times. Every column shares one list of
// times, which is what keeps simultaneous moments level.

import ./entries { Column, Entry, EntryId, Length }

// The least distance between two different times. It's never 0, so a later time is always lower.
pub type Gap = Int where 1 <= it <= 0xffff_ffff

// The time at index `to` has to be at least `height` below the one at `from`. That's either for an
// entry's text, or if there's no entry, for the gap between two neighboring times.
pub data Need { from: Size, to: Size, height: Length, entry: EntryId? }

pub type Grid {
  // Each time at which an entry starts or ends.
  pub readonly times: List<Duration>,
  // These are sorted by `to`, so one pass in either direction follows every chain of them.
  pub readonly needs: List<Need>,
}
  claim is_rising(@times)
  claim every need in @needs { need.from < need.to < @times.size }
  claim every j in 0..@needs.size {
    every i in 0..j { @needs[i].to <= @needs[j].to }
  }
  claim every to in 1..@times.size {
    any need in @needs { need.from == to - 1 and need.to == to and need.height >= 1 }
  }

pub fn Grid.new(columns: [Column], min_gap: Gap) -> Grid {
  proved require every column in columns {
    every entry in column.entries { entry.start < entry.end }
  }

  claim lists_times(result.times, columns)
  claim every need in result.needs { is_called_for(need, result.times, columns, min_gap) }
  claim every to in 1..result.times.size { result.needs.has(gap_need(to, min_gap)) }
  claim has_needs_for(columns, result)

  listed = list_entries(columns)
  times = distinct_times(listed)

  // The gaps go first, so that where an entry ties with one, a chain names the entry.
  var needs = List.filled_by(max(times.size - 1, 0), from => gap_need(from + 1, min_gap))
  needs.append(listed.map(item => entry_need(item, times)))
  prove every to in 1..times.size { needs[to - 1] == gap_need(to, min_gap) }
  needs.sort_by_int(need => need.to)
  Grid { times, needs }
}

pub data Listed { id: EntryId, entry: Entry }

// Lists the entries by column, and then by index.
pub fn list_entries(columns: [Column]) -> List<Listed> {
  claim every item in result { entry_at(columns, item.id) == item.entry }
  claim every column in columns { lists_all(result, column.entries) }

  var listed = List<Listed>()
  for column in 0..columns.size {
    listed.append(List.filled_by(columns[column].entries.size, index => {
      Listed { id: EntryId { column, index }, entry: columns[column].entries[index] }
    }))
  }

  listed
}

fn entry_need(item: Listed, times: [Duration]) -> Need {
  Need {
    from: index_of(times, item.entry.start),
    to: index_of(times, item.entry.end),
    height: item.entry.height,
    entry: item.id,
  }
}

fn gap_need(to: Size, min_gap: Gap) -> Need {
  require to >= 1

  Need { from: to - 1, to, height: min_gap, entry: none }
}

pub fn distinct_times(listed: [Listed]) -> List<Duration> {
  claim is_rising(result)
  claim every item in listed { result.has(item.entry.start) and result.has(item.entry.end) }
  claim every time in result {
    any item in listed { item.entry.start == time or item.entry.end == time }
  }

  var times = listed.map(item => item.entry.start) + listed.map(item => item.entry.end)
  times.sort()
  times.dedup()
  times
}

pub fn index_of(times: [Duration], time: Duration) -> Size {
  claim if is_rising(times) and times.has(time) { result < times.size and times[result] == time }

  times.partition_point(other => other < time)
}

pub spec fn is_rising<T: Exact + Ordered>(values: [T]) -> Bool {
  every j in 0..values.size {
    every i in 0..j { values[i] < values[j] }
  }
}

// Whether some entry starts or ends at this time.
pub spec fn is_boundary(time: Duration, columns: [Column]) -> Bool {
  any column in columns {
    any entry in column.entries { entry.start == time or entry.end == time }
  }
}

// Whether these are all the start and end times, and no others.
pub spec fn lists_times(times: [Duration], columns: [Column]) -> Bool {
  (every time in times { is_boundary(time, columns) }) and every column in columns {
    every entry in column.entries { times.has(entry.start) and times.has(entry.end) }
  }
}

// Whether a need is just what its entry or its gap asks for.
pub spec fn is_called_for(need: Need, times: [Duration], columns: [Column], min_gap: Int) -> Bool {
  id = need.entry else return need.to == need.from + 1 and need.height == min_gap
  entry = entry_at(columns, id) else return false
  times.get(need.from) == entry.start
    and times.get(need.to) == entry.end
    and need.height == entry.height
}

// Whether each entry has a need, for its height between its times.
pub spec fn has_needs_for(columns: [Column], grid: Grid) -> Bool {
  every column in columns {
    every entry in column.entries {
      any need in grid.needs {
        grid.times[need.from] == entry.start
          and grid.times[need.to] == entry.end
          and need.height == entry.height
          and need.entry is not none
      }
    }
  }
}

pub spec fn entry_at(columns: [Column], id: EntryId) -> Entry? {
  (try columns.get(id.column)).entries.get(id.index)
}

spec fn lists_all(listed: [Listed], entries: [Entry]) -> Bool {
  every entry in entries {
    any item in listed { item.entry == entry }
  }
}
