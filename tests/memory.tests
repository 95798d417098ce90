// Checks that a scheduler's memory follows the jobs that are waiting in it.

import backupslots { Job, Scheduler }
import bytes

fn size_of(scheduler: Scheduler) -> Int {
  bytes.memory_size(scheduler) else panic("a scheduler can be measured")
}

test "jobs that finish long before their deadlines leave no memory behind" {
  var scheduler = Scheduler.new(4)
  for _ in 0..20_000 {
    _ = scheduler.admit(Job { length: 50, deadline: scheduler.now + 1_000_000_000_000 })
    scheduler.advance_to(scheduler.now + 60_000)
  }

  expect scheduler.bookings().is_empty()
  expect size_of(scheduler) < 500_000
}
