// Worked cases of admission. The scheduler is used just as another program would use it.

import backupslots { Backups, Job, Scheduler }
import ./helpers/cases { ids, slot, slots, tight }

test "slots don't move for an urgent job" {
  var scheduler = Scheduler.new(2)
  for _ in 0..2 {
    _ = scheduler.admit(Job { length: 100, deadline: 1_000_000 })
  }

  urgent = Job { length: 5, deadline: 100 }
  for id in 0..2 {
    expect scheduler.admit(urgent) fails :no_room
    expect ids(scheduler.cancel([id])) == [id]
  }

  expect slots([scheduler.admit(urgent)]) == [(2, slot(0, 0, 5), slot(1, 95, 100))]
}

test "the one processor of ten that has room for a backup is found" {
  backups: Backups = each(:shared, :separate)
  var scheduler = Scheduler.new(10, backups)
  for _ in 0..10 {
    _ = scheduler.admit(Job { ready: 5, length: 5, deadline: 100 })
  }

  scheduler.cancel([0])

  accepted = if backups == :shared { 9 } else { 1 }
  for processor in 1..=accepted {
    expect slots([scheduler.admit(tight)])
      == [(9 + processor, slot(processor, 0, 5), slot(0, 5, 10))]
  }

  for _ in accepted..10 { expect scheduler.admit(tight) fails :no_room }
}

test "the later of two wholly shared backups wins, even on a distant processor" {
  var scheduler = Scheduler.new(20)
  for processor in 3..=17 { scheduler.fail_processor(processor) }
  for deadline in [30, 25, 35] { _ = scheduler.admit(Job { ready: 15, length: 5, deadline }) }
  expect scheduler.admit(Job { ready: 5, length: 5, deadline: 15 }).backup == slot(1, 10, 15)

  job = Job { ready: 5, length: 5, deadline: 20 }
  expect scheduler.admit(job).backup == slot(18, 15, 20)
  expect slots([scheduler.admit(job)]) == [(5, slot(2, 5, 10), slot(18, 15, 20))]
}

test "with every processor dead, jobs are refused until two are repaired" {
  var scheduler = Scheduler.new(2)
  for processor in 0..2 { scheduler.fail_processor(processor) }
  expect scheduler.admit(Job { length: 5, deadline: 9 }) fails :too_tight
  for processor in 0..2 {
    expect scheduler.admit(tight) fails :too_few_processors
    scheduler.repair(processor)
  }

  expect slots([scheduler.admit(tight)]) == [(0, slot(0, 0, 5), slot(1, 5, 10))]
}
