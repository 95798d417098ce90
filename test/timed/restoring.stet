// Checks that restoring takes at most about twice as long as the offers and the failure before it.

import backupslots { Booking, Job, Scheduler }
import random
import ../helpers/checks { add_to_checksum, check }

data Outcome { accepted: Int, unprotected: Int, restored: List<Booking>, left: Int, percent: Int }

// Offers the jobs, and then fails processor 0, repairs it and restores.
fn time_restoring(processors: Size, jobs: [Job]) -> Outcome {
  var scheduler = Scheduler.new(processors)
  start = Clock.monotonic()
  for job in jobs {
    _ = scheduler.admit(job) catch _ {}
  }

  scheduler.fail_processor(0)
  (failed, unprotected) = (Clock.monotonic(), scheduler.unprotected_count)
  scheduler.repair(0)
  restored = scheduler.restore()
  Outcome {
    percent: (Clock.monotonic() - failed).micros() * 100 / (failed - start).micros(),
    accepted: scheduler.totals.accepted,
    unprotected,
    restored,
    left: scheduler.unprotected_count,
  }
}

// Other programs may slow any one run, so it has three tries.
fn check_time(processors: Size, jobs: [Job], title: Str) -> ignorable Outcome {
  for _ in 0..3 {
    outcome = time_restoring(processors, jobs)
    if outcome.percent <= 250 { return outcome }
    Log.line("restoring took {outcome.percent}% of the time before it")
  }

  panic("broken: restoring is quick on {processors} processors, with {title}")
}

fn checksum_of(bookings: [Booking]) -> Int {
  var checksum = 0
  for booking in bookings { checksum = add_to_checksum(checksum, booking) }
  checksum
}

// The primaries fill the first third of the time, so many backups have to be found among them.
fn ready_at_once() {
  jobs = List.filled_by(200_000, i => {
    Job { length: 1 + i % 100, deadline: 300 + (7919 * i) % 833_333 }
  })

  outcome = check_time(48, jobs, "jobs that are ready at once")
  check(outcome.accepted == 176_388 and outcome.unprotected == 171_460, "the failure's counts")
  check(outcome.restored.size == 169_505 and outcome.left == 1955, "restoring's counts")

  // This comes from the version before restoring was made quicker.
  check(checksum_of(outcome.restored) == 4274874748261840422, "the jobs get the same slots")
}

// The jobs would fill from a quarter to all of the time. They're ready at once or throughout, their
// windows are of any width, and their ticks may be fine enough to need wide pages.
fn any_backlog(seed: u32) {
  var rng = random.new(seed)
  (processors, count) = ([2, 4, 9, 16, 24, 36, 48][rng.below(7)], 50_000)
  longest = [10, 100, 100, 100_000][rng.below(4)]
  horizon = count * longest * (2 + rng.below(7)) / (4 * processors)
  is_ready_at_once = rng.below(2) == 0
  (notice, slack) = if is_ready_at_once { (1, horizon) } else { (horizon, horizon >> rng.below(9)) }
  jobs = List.filled_by(count, _ => {
    (ready, length) = (rng.below(notice), 1 + rng.below(longest))
    Job { ready, length, deadline: ready + 2 * length + rng.below(slack) }
  })

  check_time(processors, jobs, "the seed {seed}")
}

// Two jobs in five are refused, so most holes among the primaries fill up with backups.
fn overloaded() {
  jobs = List.filled_by(300_000, i => {
    Job { length: 1 + i % 100, deadline: 300 + (7919 * i) % 625_000 }
  })

  check_time(24, jobs, "too many jobs")
}

pub fn run() {
  ready_at_once()
  overloaded()
  for seed in 0..30 { any_backlog(u32(seed)) }
}
