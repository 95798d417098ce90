// Short ways to write a worked case.

import backupslots { Booking, Job, Scheduler, Slot }

pub fn slot(processor: Size, start: Int, end: Int) -> Slot { Slot { processor, start, end } }

pub fn ids(bookings: [Booking]) -> List<Int> { bookings.map(it => it.id) }

// Returns each job's id, primary and backup. They all have to be protected.
pub fn slots(bookings: [Booking]) -> List<(Int, Slot, Slot)> {
  expect bookings.all(it => it.status == :protected)
  bookings.map(it => (it.id, it.primary, it.backup))
}

// It takes up the whole of its window: ticks 0 to 5 for its primary, and 5 to 10 for its backup.
pub const tight = Job { length: 5, deadline: 10 }

// Job n's primary is on processor n. Job 0's backup is on 1, and jobs 1 and 2 share theirs on 0.
pub fn three_tight_jobs() -> Scheduler {
  var scheduler = Scheduler.new(3)
  for _ in 0..3 { _ = scheduler.admit(tight) }
  scheduler
}
