// Worked cases of restoring. The scheduler is used just as another program would use it.

import backupslots { Booking, Job, Scheduler, Slot, Totals }

fn slot(processor: Size, start: Int, end: Int) -> Slot { Slot { processor, start, end } }

// Returns each job's id, primary and backup. They all have to be protected.
fn slots(bookings: [Booking]) -> List<(Int, Slot, Slot)> {
  expect bookings.all(it => it.status == :protected)
  bookings.map(it => (it.id, it.primary, it.backup))
}

test "a job gets a new primary once a second processor is working" {
  var scheduler = Scheduler.new(2)
  booked = scheduler.admit(Job { ready: 10, length: 5, deadline: 30 })
  expect slots([booked]) == [(0, slot(0, 10, 15), slot(1, 25, 30))]

  scheduler.fail_processor(0)
  expect scheduler.restore().is_empty()
  expect scheduler.admit(Job { length: 1, deadline: 100 }) fails :too_few_processors

  scheduler.advance_to(12)
  scheduler.repair(0)
  expect slots(scheduler.restore()) == [(0, slot(0, 12, 17), slot(1, 25, 30))]
  expect scheduler.fail_processor(1).unprotected.map(it => it.id) == [0]
  expect scheduler.advance_to(30).map(it => it.running_slot()) == [slot(0, 12, 17)]
  expect scheduler.totals
    == Totals { accepted: 1, finished_on_primary: 1, restorations: 1, backup_ticks: 5 }
}

test "a lost job stays lost" {
  var scheduler = Scheduler.new(2)
  _ = scheduler.admit(Job { ready: 10, length: 5, deadline: 30 })
  for processor in 0..2 { scheduler.fail_processor(processor) }
  for processor in 0..2 { scheduler.repair(processor) }
  expect scheduler.restore().is_empty() and scheduler.bookings().is_empty()
}
