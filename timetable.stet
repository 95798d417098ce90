// Every processor's reservations, in the most compact banks that can hold them.

import ./bank { Bank, new_banks }
import ./booking { Job, Processor, Slot, is_safe_pair }
import ./far_search { Shortcuts }
import ./offsets { Long, Offset, Short }
import ./page { Holder }
import ./placement { Backups, Placement }
import ./ticks { Length, Tick }
import ./timeline { Displaced }

pub type Timetable =
  | few(List<Bank<Short, 4, 8>>)
  | many(List<Bank<Short, 16, 16>>)
  | long(List<Bank<Long, 4, 4>>)

pub fn Timetable.new(processors: Size) -> Timetable {
  // A holder is stored like an offset, and there's one for each processor.
  if processors > Short.last().int() { return Timetable.new_long(processors) }
  if processors <= 4 { :few(new_banks(processors)) } else { :many(new_banks(processors)) }
}

// Returns an empty timetable that suits any jobs.
pub fn Timetable.new_long(processors: Size) -> Timetable { :long(new_banks(processors)) }

// Returns whether a job of this length should be added to this timetable, and not to a long one.
pub inline fn Timetable.suits(self, length: Length) -> Bool {
  match self {
    :few(banks) => length <= Short.longest and not banks[0].timeline.is_sparse()
    :many(banks) => length <= Short.longest and not banks[0].timeline.is_sparse()
    :long(_) => true
  }
}

pub simd fn Timetable.place(
  self,
  edit shortcuts: [Shortcuts],
  backups: Backups,
  job: Job,
  now: Tick,
) -> Placement? {
  claim if result is some(found) {
    is_safe_pair(job, found.primary, found.backup) and found.primary.start >= now
  }

  match self {
    :few(banks) => placement.place(banks, edit shortcuts, backups, job, now)
    :many(banks) => placement.place(banks, edit shortcuts, backups, job, now)
    :long(banks) => placement.place(banks, edit shortcuts, backups, job, now)
  }
}

pub inline fn Timetable.reserve(
  edit self,
  edit shortcuts: [Shortcuts],
  slot: Slot,
  holder: Holder,
) {
  edit known = shortcuts[slot.processor]
  match edit self {
    :few(banks) => bank.reserve(edit banks, edit known, slot, holder)
    :many(banks) => bank.reserve(edit banks, edit known, slot, holder)
    :long(banks) => bank.reserve(edit banks, edit known, slot, holder)
  }
}

// Gives back a slot that this holder reserved. What's before `now` no longer matters, and may stay.
pub inline fn Timetable.release(
  edit self,
  edit shortcuts: [Shortcuts],
  slot: Slot,
  holder: Holder,
  now: Tick,
) {
  edit known = shortcuts[slot.processor]
  match edit self {
    :few(banks) => bank.release(edit banks, edit known, slot, holder, now)
    :many(banks) => bank.release(edit banks, edit known, slot, holder, now)
    :long(banks) => bank.release(edit banks, edit known, slot, holder, now)
  }
}

// Empties and closes a processor, and gives the backups of its jobs their time outright. Returns
// the other backups that those overlap, which the caller has to release.
pub fn Timetable.kill(
  edit self,
  edit shortcuts: [Shortcuts],
  processor: Processor,
) -> Set<Displaced> {
  shortcuts.fill(Shortcuts.new())
  match edit self {
    :few(banks) => bank.kill(edit banks, processor)
    :many(banks) => bank.kill(edit banks, processor)
    :long(banks) => bank.kill(edit banks, processor)
  }
}

pub fn Timetable.repair(edit self, processor: Processor) {
  match edit self {
    :few(banks) => bank.repair(edit banks, processor)
    :many(banks) => bank.repair(edit banks, processor)
    :long(banks) => bank.repair(edit banks, processor)
  }
}

pub fn Timetable.forget_until(edit self, edit shortcuts: [Shortcuts], time: Tick) {
  for edit known in shortcuts { known.forget_until(time) }
  match edit self {
    :few(banks) => bank.forget_until(edit banks, time)
    :many(banks) => bank.forget_until(edit banks, time)
    :long(banks) => bank.forget_until(edit banks, time)
  }
}
