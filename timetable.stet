// Lays out columns of timed entries on one time axis, which stretches where short entries need room
// for their text, and is squeezed where nothing happens.

pub module

import ./entries
import ./grid { Grid }
import ./positions

pub type Length = entries.Length
pub type Entry = entries.Entry
pub type Column = entries.Column
pub type EntryId = entries.EntryId
pub type BadEntry = entries.BadEntry
pub type Gap = grid.Gap

pub data Spacing {
  // The least distance between two different start or end times, in any columns.
  min_gap: Gap = 1,
}

// Returns the height of the shortest page that these columns fit on.
pub fn min_height(columns: [Column], spacing: Spacing = Spacing {}) -> Int fails BadEntry {
  entries.check_columns(columns)
  positions.extent(positions.highest(Grid(columns, spacing.min_gap)))
}
