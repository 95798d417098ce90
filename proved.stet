// Why sharing is safe. This file is only here for its proofs, so users can't import it.

import ./booking { Booking, Processor, can_coexist, overlap }

// Whichever processor dies, a protected job is left with a whole slot elsewhere, in time.
pub proof fn survives_any_failure(booked: Booking, dead: Processor, is_displaced: Bool) {
  require booked.status == :protected
  claim booked.after_failure(dead, is_displaced) is some(after)
    and after.id == booked.id
    and after.running_slot().processor != dead
    and after.running_slot().start >= booked.primary.start
    and after.running_slot().end == after.running_slot().start + booked.job.length
    and after.running_slot().end <= booked.job.deadline
}

// A job with one slot left keeps it, unless that slot's own processor dies.
pub proof fn last_slot_is_kept(booked: Booking, dead: Processor, is_displaced: Bool) {
  require booked.status != :protected, booked.running_slot().processor != dead
  claim booked.after_failure(dead, is_displaced) == booked
}

// Whichever processor dies, two jobs that keep the overlap rule still do, and so don't end up
// needing the same time. That goes for jobs with one slot or two, and so for any number of
// failures.
pub proof fn one_failure_never_needs_both(
  a: Booking,
  b: Booking,
  dead: Processor,
  is_a_displaced: Bool,
  is_b_displaced: Bool,
) {
  require can_coexist(a, b)
  require is_a_displaced or not b.displaces(a, dead), is_b_displaced or not a.displaces(b, dead)
  claim if a.after_failure(dead, is_a_displaced) is some(first)
      and b.after_failure(dead, is_b_displaced) is some(second) {
    can_coexist(first, second) and not overlap(first.running_slot(), second.running_slot())
  }
}
