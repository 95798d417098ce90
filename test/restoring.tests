// Worked cases of restoring. The scheduler is used just as another program would use it.

import backupslots { Backups, Job, Scheduler, Totals }
import ./helpers/cases { ids, slot, slots, three_tight_jobs }

test "a job gets a new primary once a second processor is working" {
  var scheduler = Scheduler.new(2)
  booked = scheduler.admit(Job { ready: 10, length: 5, deadline: 30 })
  expect slots([booked]) == [(0, slot(0, 10, 15), slot(1, 25, 30))]

  scheduler.fail_processor(0)
  expect scheduler.restore().is_empty()
  expect scheduler.admit(Job { length: 1, deadline: 100 }) fails :too_few_processors

  scheduler.advance_to(12)
  scheduler.repair(0)
  expect slots(scheduler.restore()) == [(0, slot(0, 12, 17), slot(1, 25, 30))]
  expect scheduler.fail_processor(1).unprotected.map(it => it.id) == [0]
  expect scheduler.advance_to(30).map(it => it.running_slot()) == [slot(0, 12, 17)]
  expect scheduler.totals
    == Totals { accepted: 1, finished_on_primary: 1, restorations: 1, backup_ticks: 5 }
}

test "running jobs get new backups, and one that finds no room is tried again" {
  var scheduler = three_tight_jobs()
  expect slots(scheduler.bookings()) == [
    (0, slot(0, 0, 5), slot(1, 5, 10)),
    (1, slot(1, 0, 5), slot(0, 5, 10)),
    (2, slot(2, 0, 5), slot(0, 5, 10)),
  ]

  scheduler.advance_to(2)
  [stranded] = scheduler.fail_processor(1).activated else panic("one job was on processor 1")
  expect scheduler.unprotected_count == 3
  expect slots(scheduler.restore()) == [(0, slot(0, 0, 5), slot(2, 5, 10))]
  expect scheduler.unprotected_count == 2

  scheduler.repair(1)
  expect slots(scheduler.restore()) == [(2, slot(2, 0, 5), slot(1, 5, 10))]
  expect scheduler.bookings()[1] == stranded and stranded.running_slot() == slot(0, 5, 10)
  expect scheduler.restore().is_empty()
  expect scheduler.totals
    == Totals { accepted: 3, restorations: 2, backup_ticks: 25, saved_ticks: 5 }

  expect scheduler.fail_processor(2).lost.is_empty()
  expect scheduler.advance_to(10).map(it => (it.id, it.status == :backup_only))
    == [(0, false), (1, true), (2, true)]
}

test "a kept slot that becomes a backup in the first round is shared in the second" {
  var scheduler = three_tight_jobs()
  admitted = scheduler.bookings()
  scheduler.fail_processor(1)
  scheduler.repair(1)
  expect scheduler.restore() == admitted
  expect scheduler.totals
    == Totals { accepted: 3, restorations: 3, backup_ticks: 25, saved_ticks: 10 }
}

// Three jobs are booked while processor 2 is dead, and then processor 1 dies.
fn down_to_one_processor() -> Scheduler {
  var scheduler = Scheduler.new(3)
  scheduler.fail_processor(2)
  for _ in 0..3 { _ = scheduler.admit(Job { length: 5, deadline: 30 }) }
  expect slots(scheduler.bookings()) == [
    (0, slot(0, 0, 5), slot(1, 25, 30)),
    (1, slot(1, 0, 5), slot(0, 25, 30)),
    (2, slot(0, 5, 10), slot(1, 20, 25)),
  ]

  scheduler.fail_processor(1)
  scheduler
}

test "the earlier job gets the room" {
  var scheduler = down_to_one_processor()
  scheduler.repair(2)
  expect slots(scheduler.restore()) == [
    (0, slot(0, 0, 5), slot(2, 25, 30)),
    (1, slot(2, 0, 5), slot(0, 25, 30)),
    (2, slot(0, 5, 10), slot(2, 20, 25)),
  ]

  expect scheduler.totals == Totals { accepted: 3, restorations: 3, backup_ticks: 25 }
}

test "a primary becomes a backup" {
  var scheduler = down_to_one_processor()
  for processor in 1..=2 { scheduler.repair(processor) }
  restored = scheduler.restore()
  expect slots(restored) == [
    (0, slot(0, 0, 5), slot(1, 25, 30)),
    (1, slot(1, 0, 5), slot(0, 25, 30)),
    (2, slot(2, 0, 5), slot(0, 5, 10)),
  ]

  expect scheduler.advance_to(5) == restored
  expect scheduler.totals
    == Totals { accepted: 3, finished_on_primary: 3, restorations: 3, backup_ticks: 20 }
}

test "a running backup becomes a primary" {
  var scheduler = Scheduler.new(2)
  booked = slots(List.filled_by(4, _ => scheduler.admit(Job { length: 5, deadline: 20 })))
  expect booked[0] == (0, slot(0, 0, 5), slot(1, 15, 20))
  expect booked[2] == (2, slot(0, 5, 10), slot(1, 10, 15))

  stranded = scheduler.fail_processor(0).activated[0]
  expect scheduler.advance_to(11).map(it => it.id) == [1, 3]
  scheduler.repair(0)
  expect slots(scheduler.restore()) == [(2, slot(1, 10, 15), slot(0, 15, 20))]
  expect scheduler.bookings()[0] == stranded and stranded.id == 0

  scheduler.advance_to(20)
  expect scheduler.totals == Totals {
    accepted: 4,
    finished_on_primary: 3,
    finished_on_backup: 1,
    restorations: 1,
    backup_ticks: 25,
  }
}

test "where backups are kept separate, a kept slot isn't shared" {
  backups: Backups = each(:shared, :separate)
  var scheduler = Scheduler.new(3, backups)
  job = Job { length: 5, deadline: 10 }
  for _ in 0..2 { _ = scheduler.admit(job) }
  scheduler.fail_processor(1)
  scheduler.repair(1)
  expect slots(scheduler.restore())
    == [(0, slot(0, 0, 5), slot(1, 5, 10)), (1, slot(1, 0, 5), slot(0, 5, 10))]

  if backups == :shared {
    expect scheduler.admit(job).backup == slot(0, 5, 10)
  } else {
    expect scheduler.admit(job) fails :no_room
  }
}

test "a lost job stays lost" {
  var scheduler = Scheduler.new(2)
  _ = scheduler.admit(Job { ready: 10, length: 5, deadline: 30 })
  for processor in 0..2 { scheduler.fail_processor(processor) }
  for processor in 0..2 { scheduler.repair(processor) }
  expect scheduler.restore().is_empty() and scheduler.bookings().is_empty()
}

test "restoring can change which job two further failures lose" {
  restores = each(false, true)
  var scheduler = three_tight_jobs()
  scheduler.fail_processor(1)
  scheduler.repair(1)
  if restores {
    expect ids(scheduler.restore()) == [0, 1, 2]
    expect scheduler.fail_processor(2).lost.is_empty()
    expect ids(scheduler.fail_processor(1).lost) == [1]
    expect ids(scheduler.advance_to(10)) == [0, 2]
  } else {
    expect ids(scheduler.fail_processor(2).lost) == [2]
    expect scheduler.fail_processor(1).lost.is_empty()
    expect ids(scheduler.advance_to(10)) == [0, 1]
  }
}

test "restoring goes by admission, and not by urgency" {
  var scheduler = Scheduler.new(2)
  _ = scheduler.admit(Job { length: 10, deadline: 1000 })
  _ = scheduler.admit(Job { length: 5, deadline: 15 })
  scheduler.advance_to(2)
  scheduler.fail_processor(0)
  scheduler.repair(0)
  expect slots(scheduler.restore()) == [(0, slot(0, 2, 12), slot(1, 990, 1000))]

  urgent = scheduler.bookings()[1]
  expect urgent.status == :primary_only and urgent.primary == slot(1, 0, 5)
  expect ids(scheduler.fail_processor(1).lost) == [1]
}

test "a job with no real deadline waits for the end of time, until it's restored" {
  last = Int.max_value()
  var scheduler = Scheduler.new(2)
  _ = scheduler.admit(Job { length: 5, deadline: last })
  scheduler.fail_processor(0)
  kept = slot(1, last - 5, last)
  expect scheduler.bookings().map(it => (it.status, it.running_slot())) == [(:backup_only, kept)]
  expect scheduler.restore().is_empty()

  scheduler.advance_to(1000)
  scheduler.repair(0)
  expect slots(scheduler.restore()) == [(0, slot(0, 1000, 1005), kept)]
  expect ids(scheduler.advance_to(1005)) == [0] and scheduler.totals.finished_on_primary == 1
}
