// Runs millions of jobs through schedulers, and checks that memory follows those that are waiting.

import backupslots { Booking, Job, Scheduler }
import bytes

fn check(holds: Bool, rule: Str) {
  if not holds { panic("broken: {rule}") }
}

fn size_of(scheduler: Scheduler) -> Int {
  bytes.memory_size(scheduler) else panic("a scheduler can be measured")
}

// Admits a job for every tenth tick.
fn admit_row(edit scheduler: Scheduler, start: Int, count: Size) -> List<Booking> {
  List.filled_by(count, i => {
    scheduler.admit(Job { ready: start + 10 * i, length: 2, deadline: start + 10 * i + 10 })
  })
}

fn cancelling_beside_a_backlog() {
  var scheduler = Scheduler.new(16)
  backlog = admit_row(edit scheduler, 0, 100_000)
  alone = size_of(scheduler)
  for round in 0..300 {
    unwanted = admit_row(edit scheduler, 1_000_000 + 100_000 * round, 10_000)
    check(scheduler.cancel(unwanted.map(it => it.id)) == unwanted, "each request lists its jobs")
    check(size_of(scheduler) <= 3 * alone, "cancelled jobs don't pile up")
  }

  check(scheduler.bookings() == backlog, "the backlog keeps its slots")
  check(scheduler.totals.cancelled == 3_000_000, "the others count as cancelled")
}

fn finishing_beside_a_backlog() {
  var scheduler = Scheduler.new(16)
  backlog = admit_row(edit scheduler, 1_000_000_000_000_000, 100_000)
  alone = size_of(scheduler)
  for count in 1..=1_000_000 {
    now = scheduler.now
    _ = scheduler.admit(Job { ready: now, length: 2, deadline: now + 1_000_000_000_000 })
    scheduler.advance_to(now + 10_000)
    if count % 5000 == 0 {
      check(size_of(scheduler) <= 3 * alone, "finished jobs don't pile up")
    }
  }

  check(scheduler.bookings() == backlog, "the backlog keeps its slots")
  check(scheduler.totals.finished_on_primary == 1_000_000, "the others finish on their primaries")
}

fn main() {
  cancelling_beside_a_backlog()
  finishing_beside_a_backlog()
}
