// The rule by which a job's slots are chosen. It leaves just one answer, however that's found.

import ./booking { Slot }

// `shared` counts the ticks of the backup that other backups already hold.
pub data Placement { primary: Slot, backup: Slot, shared: Int }

// A job gets the earliest primary that can be given a backup, on the first processor that has one.
// It's only refused if there's no such pair. `can_book` says whether a primary and a backup fit,
// and `shared_in` counts the ticks of a slot that are already held.
pub spec fn is_choice(
  found: Placement?,
  can_book: fn(Slot, Slot) -> Bool,
  shared_in: fn(Slot) -> Int,
) -> Bool {
  (found is not some(it) or has_best_backup(it, can_book, shared_in)) and every primary: Slot {
    every backup: Slot {
      if can_book(primary, backup) {
        found is some(chosen) and is_no_later(chosen.primary, primary)
      }
    }
  }
}

pub spec fn is_no_later(a: Slot, b: Slot) -> Bool {
  a.start < b.start or (a.start == b.start and a.processor <= b.processor)
}

// Each other processor offers its latest slot. The one that shares the most wins, then the latest,
// and then the first processor's.
pub spec fn has_best_backup(
  found: Placement,
  can_book: fn(Slot, Slot) -> Bool,
  shared_in: fn(Slot) -> Int,
) -> Bool {
  is_offered(found.primary, found.backup, can_book)
    and found.shared == shared_in(found.backup)
    and every other: Slot {
      if is_offered(found.primary, other, can_book) { found.is_as_good_as(other, shared_in(other)) }
    }
}

pub spec fn is_offered(primary: Slot, backup: Slot, can_book: fn(Slot, Slot) -> Bool) -> Bool {
  can_book(primary, backup) and every other: Slot {
    if can_book(primary, other) and other.processor == backup.processor {
      other.start <= backup.start
    }
  }
}

pub spec fn Placement.is_as_good_as(self, other: Slot, shared: Int) -> Bool {
  if @shared != shared { return @shared > shared }
  if @backup.start != other.start {
    @backup.start > other.start
  } else {
    @backup.processor <= other.processor
  }
}
