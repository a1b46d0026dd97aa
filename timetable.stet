// Lays out columns of timed entries on one time axis, which stretches where short entries need room
// for their text, and is squeezed where nothing happens.

pub module

import ./entries

pub type Length = entries.Length
pub type Entry = entries.Entry
pub type Column = entries.Column
pub type EntryId = entries.EntryId
pub type BadEntry = entries.BadEntry
