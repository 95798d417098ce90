// Why sharing is safe. This file is only here for its proofs, so users can't import it.

import ./booking { Booking, Processor, Slot }

fn overlap(a: Slot, b: Slot) -> Bool {
  a.processor == b.processor and a.start < b.end and b.start < a.end
}

// The rule that admission has to keep between any two protected jobs. That it does is only tested.
pub fn can_coexist(a: Booking, b: Booking) -> Bool {
  not overlap(a.primary, b.primary)
    and not overlap(a.primary, b.backup)
    and not overlap(a.backup, b.primary)
    and (a.primary.processor != b.primary.processor or not overlap(a.backup, b.backup))
}

// Whichever processor dies, a protected job is left with a whole slot elsewhere, in time.
pub proof fn survives_any_failure(booked: Booking, dead: Processor) {
  require booked.status == :protected
  claim booked.after_failure(dead) is some(after)
    and after.id == booked.id
    and after.running_slot().processor != dead
    and after.running_slot().start >= booked.primary.start
    and after.running_slot().end == after.running_slot().start + booked.job.length
    and after.running_slot().end <= booked.job.deadline
}

// Whichever processor dies, two jobs that keep the rule don't end up needing the same time.
pub proof fn one_failure_never_needs_both(a: Booking, b: Booking, dead: Processor) {
  require a.status == :protected, b.status == :protected, can_coexist(a, b)
  claim a.after_failure(dead) is some(first)
    and b.after_failure(dead) is some(second)
    and not overlap(first.running_slot(), second.running_slot())
}
