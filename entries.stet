// What the caller gives, and the checks that it has to pass before it can be laid out.

// A distance on the page, in whole units of the caller's choice, such as pixels or terminal rows.
// The limit keeps sums of lengths exact, and leaves an F64 room for small fractions of a unit.
pub type Length = Int where 0 <= it <= 0xffff_ffff

// No time is later than this, or earlier than its negative.
pub const latest: Duration = 1us * (1 << 60)

// Times count from a midnight of the caller's choice, so half past nine is `9h + 30m`.
pub data Entry { start: Duration, end: Duration, height: Length }

// The entries may be in any order.
pub data Column { entries: List<Entry>, width: Length = 1 }

// Names the entry `columns[column].entries[index]`.
pub data EntryId { column: Size, index: Size }

EntryId is Shown {
  fn text(self) -> Text { "entry {@index} of column {@column}" }
}

pub type BadEntry =
  // Its top couldn't be above its bottom, as it doesn't end after it starts.
  | no_duration(EntryId)
  // These two share a column and some time, so one would cover the other.
  | overlap(EntryId, EntryId)

BadEntry is Shown {
  fn text(self) -> Text {
    match self {
      :no_duration(id) => "{id} doesn't end after it starts"
      :overlap(first, second) => "{first} overlaps {second}"
    }
  }
}

// Whether each entry takes some time, and no two share any.
pub spec fn is_well_formed(entries: [Entry]) -> Bool {
  (every entry in entries { entry.start < entry.end }) and every i, a in entries {
    every j, b in entries { i == j or a.end <= b.start or b.end <= a.start }
  }
}

// Whether the entries that are named exist, and have the fault that's named.
pub spec fn BadEntry.is_justified(self, columns: [Column]) -> Bool {
  any at, column in columns { @is_in(at, column.entries) }
}

spec fn BadEntry.is_in(self, column: Int, entries: [Entry]) -> Bool {
  match self {
    :no_duration(id) =>
      id.column == column and entries.get(id.index) is some(entry) and entry.end <= entry.start
    :overlap(first, second) => first.column == column
      and second.column == column
      and first.index != second.index
      and entries.get(first.index) is some(a)
      and entries.get(second.index) is some(b)
      and a.start <= b.start < min(a.end, b.end)
  }
}

pub fn check_columns(columns: [Column]) fails BadEntry {
  claim succeeds == every column in columns { is_well_formed(column.entries) }
  claim if fails BadEntry(problem) { problem.is_justified(columns) }

  for at, column in columns { check_column(at, column.entries) }
}

fn check_column(column: Size, entries: [Entry]) fails BadEntry {
  claim succeeds == is_well_formed(entries)
  claim if fails BadEntry(problem) { problem.is_in(column, entries) }

  if entries.find_where(entry => entry.end <= entry.start) is some(index) {
    fail :no_duration(EntryId { column, index })
  }

  var order = List.filled_by(entries.size, index => index)
  order.sort_by(index => entries[index].start)
  for at in 1..order.size {
    earlier = order[at - 1]
    later = order[at]
    if entries[later].start < entries[earlier].end {
      fail :overlap(EntryId { column, index: earlier }, EntryId { column, index: later })
    }
  }
}
