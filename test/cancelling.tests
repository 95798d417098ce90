// Worked cases of cancelling. The scheduler is used just as another program would use it.

import backupslots { Backups, Impact, Job, Scheduler, Totals }
import ./helpers/cases { ids, slot, tight }
import ./helpers/workloads { admit_backlog }

test "the very next job is given a cancelled job's room" {
  backups: Backups = each(:shared, :separate)
  var scheduler = Scheduler.new(2, backups)
  booked = List.filled_by(2, _ => scheduler.admit(tight))
  expect booked[0].primary == slot(0, 0, 5) and booked[0].backup == slot(1, 5, 10)
  expect scheduler.admit(tight) fails :no_room

  expect scheduler.cancel([0]) == [booked[0]]
  again = scheduler.admit(tight)
  expect (again.id, again.primary, again.backup) == (2, booked[0].primary, booked[0].backup)
  expect ids(scheduler.advance_to(10)) == [1, 2]
  expect scheduler.totals
    == Totals { accepted: 3, finished_on_primary: 2, cancelled: 1, backup_ticks: 15 }
}

test "a job can be cancelled on the tick that it starts, and no later" {
  var scheduler = Scheduler.new(2)
  booked = List.filled_by(2, _ => scheduler.admit(Job { ready: 3, length: 5, deadline: 20 }))
  expect booked.map(it => it.primary) == [slot(0, 3, 8), slot(1, 3, 8)]

  scheduler.advance_to(3)
  expect scheduler.cancel([0]) == [booked[0]]
  scheduler.advance_to(4)
  expect scheduler.cancel([1]).is_empty()
  expect scheduler.advance_to(8) == [booked[1]]
}

test "ids may repeat or come in any order, and those of no waiting job are passed over" {
  var scheduler = Scheduler.new(2)
  admit_backlog(edit scheduler, 4)
  expect ids(scheduler.advance_to(5)) == [0]

  expect ids(scheduler.cancel([3, 1, 3, 0, 99, -1])) == [1, 3]
  expect scheduler.cancel([1]).is_empty() and scheduler.cancel([]).is_empty()
  expect scheduler.cancel([Int.min_value(), Int.max_value()]).is_empty()
  expect scheduler.totals.cancelled == 2

  impact = scheduler.fail_processor(0)
  expect impact == Impact { activated: scheduler.bookings() } and ids(impact.activated) == [2]
}

// At tick 2, job 0 has only its backup, and job 1 is running its primary with no backup.
fn one_slot_each() -> Scheduler {
  var scheduler = Scheduler.new(2)
  for _ in 0..2 { _ = scheduler.admit(Job { length: 5, deadline: 20 }) }
  scheduler.advance_to(2)
  scheduler.fail_processor(0)
  expect scheduler.bookings().map(it => (it.status, it.running_slot()))
    == [(:backup_only, slot(1, 15, 20)), (:primary_only, slot(1, 0, 5))]

  scheduler
}

test "a job whose primary was cut short can be cancelled, and no longer counts as unprotected" {
  var scheduler = one_slot_each()
  before = scheduler.bookings()
  expect scheduler.cancel([0, 1]) == [before[0]] and scheduler.unprotected_count == 1
  expect scheduler.advance_to(20) == [before[1]]
}

test "a job that's running its backup is left to finish" {
  var scheduler = one_slot_each()
  scheduler.advance_to(16)
  expect scheduler.cancel([0]).is_empty() and ids(scheduler.advance_to(20)) == [0]
}

test "a lost job is passed over" {
  var scheduler = one_slot_each()
  expect ids(scheduler.fail_processor(1).lost) == [0, 1]
  expect scheduler.cancel([0, 1]).is_empty() and scheduler.totals.cancelled == 0
}

test "an id that was passed over isn't remembered" {
  var scheduler = Scheduler.new(2)
  expect scheduler.cancel([0]).is_empty()
  _ = scheduler.admit(tight)
  scheduler.advance_to(1)
  expect scheduler.cancel([0]).is_empty()
  scheduler.fail_processor(0)
  expect ids(scheduler.advance_to(10)) == [0]
}

test "a job that was too late to cancel can be cancelled once its processor has failed" {
  var scheduler = Scheduler.new(2)
  _ = scheduler.admit(Job { length: 5, deadline: 20 })
  scheduler.advance_to(1)
  expect scheduler.cancel([0]).is_empty()

  scheduler.fail_processor(0)
  expect scheduler.cancel([0]).map(it => (it.id, it.status, it.running_slot()))
    == [(0, :backup_only, slot(1, 15, 20))]
  expect scheduler.advance_to(20).is_empty()
  expect scheduler.totals.cancelled == 1 and scheduler.unprotected_count == 0
}

test "cancelling makes room for restoring, but doesn't restore" {
  var scheduler = Scheduler.new(2)
  _ = scheduler.admit(tight)
  scheduler.fail_processor(1)
  scheduler.repair(1)
  unwanted = scheduler.admit(Job { length: 10, deadline: 30 })
  expect unwanted.primary == slot(1, 0, 10) and unwanted.backup == slot(0, 20, 30)
  expect scheduler.restore().is_empty()

  expect scheduler.cancel([1]) == [unwanted]
  expect scheduler.bookings().map(it => (it.id, it.status)) == [(0, :primary_only)]
  expect scheduler.restore().map(it => (it.id, it.primary, it.backup))
    == [(0, slot(0, 0, 5), slot(1, 5, 10))]
}

test "a backup keeps the time that it shared with a cancelled job's" {
  var scheduler = Scheduler.new(3)
  booked = List.filled_by(3, _ => scheduler.admit(tight))
  expect booked[1].backup == slot(0, 5, 10) and booked[2].backup == slot(0, 5, 10)

  scheduler.cancel([1])
  expect scheduler.admit(Job { ready: 5, length: 5, deadline: 15 }).primary == slot(2, 5, 10)
  expect ids(scheduler.fail_processor(2).activated) == [2, 3]
  expect scheduler.totals.saved_ticks == 5
}
