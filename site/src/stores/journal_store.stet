// Reads and writes the journal, which has every market's game under one key.
import storage
import ../rules/journal { Journal }

const key = "pineapple-journal"

// Before a slot replaces a text that it couldn't read in full, it puts a copy aside.
live slot =
  storage.slot(key, Journal(), from_text: Journal.read, area: :unsent, shows_notice: false)

// The first release saved in :local, where a crash can lose a minute of play. Its games come along
// with the first move that's made here. They may be out of date after that, so they never stand in
// for damaged ones.
live first_release = storage.slot(key, Journal(), from_text: Journal.read)
live has_moved_in = @slot.found is not none or @slot.is_unreadable

pub live is_unreadable = if @has_moved_in {
  @slot.is_unreadable
} else {
  @first_release.is_unreadable
}

// This is right as the page opens. After that, call `read`.
pub fn last_heard() -> Journal {
  if @has_moved_in { @slot.value } else { @first_release.value }
}

// Returns none if there's no telling what's saved.
pub fn read() -> Journal? {
  @slot.read_again()
  @first_release.read_again()

  // From a refused write to the next good one, a slot holds what was refused, and not what's saved.
  if @slot.has_failed {
    return Journal.read(Storage.get(:unsent, key) else return @first_release.value)
  }

  last_heard()
}

// Returns false if storage refused it.
pub fn write(changed: Journal) -> Bool {
  @slot.set(changed)
  not @slot.has_failed
}
