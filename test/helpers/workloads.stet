// Jobs that more than one test, script or benchmark offers.

import backupslots { Booking, Job, Scheduler }
import random

// Returns a number of any magnitude, up to this many bits.
pub fn any_scale(edit rng: random.Rng, bits: Int) -> Int { 1 << rng.below(bits + 1) }

// Admits a job for every tenth tick from `start` on. Each is due `window` ticks after it's ready.
pub fn admit_backlog(
  edit scheduler: Scheduler,
  count: Size,
  start: Int = 0,
  window: Int = 10,
) -> ignorable List<Booking> {
  List.filled_by(count, i => {
    ready = start + 10 * i
    scheduler.admit(Job { ready, length: 2, deadline: ready + window })
  })
}

// Admits short jobs that all share one wide window. Returns its end.
pub fn admit_in_one_window(edit scheduler: Scheduler, count: Size) -> Int {
  deadline = 100 * count
  for i in 0..count { _ = scheduler.admit(Job { length: 1 + i % 7, deadline }) }

  deadline
}

pub data LongJobTimes { short_jobs: Duration, long_jobs: Duration }

// Admits short jobs far ahead, and then runs long jobs, four in each round. They all have the same
// deadline, so the long jobs' backups lie over the short ones'.
pub fn time_long_jobs_over_short_ones(
  edit scheduler: Scheduler,
  short_count: Int,
  rounds: Int,
) -> LongJobTimes {
  (start, deadline) = (Clock.monotonic(), 1 << 50)
  for i in 0..short_count {
    _ = scheduler.admit(Job { ready: (1 << 49) + 10 * i, length: 2, deadline })
  }

  admitted = Clock.monotonic()
  for _ in 0..rounds {
    for _ in 0..4 { _ = scheduler.admit(Job { length: 100_000, deadline }) }
    scheduler.advance_to(scheduler.now + 100_000)
  }

  LongJobTimes { short_jobs: admitted - start, long_jobs: Clock.monotonic() - admitted }
}
