import ./budget { sweep_interval }
import ./far_search { has_primary_tree }
import ./test/helpers/cases { ids, slot, three_tight_jobs, tight }
import ./timeline { rows_allocated }

test "a primary goes as early as it can, and its backup as late, on another processor" {
  var scheduler = Scheduler.new(2)
  booked = scheduler.admit(Job { ready: 3, length: 4, deadline: 20 })
  expect booked.primary == slot(0, 3, 7) and booked.backup == slot(1, 16, 20)
  expect scheduler.bookings() == [booked]
}

test "backups share time when their primaries are on different processors" {
  var scheduler = Scheduler.new(3)
  booked = List.filled_by(3, _ => scheduler.admit(tight))
  expect booked.map(it => it.primary.processor) == [0, 1, 2]
  expect booked.map(it => it.backup) == [slot(1, 5, 10), slot(0, 5, 10), slot(0, 5, 10)]
}

test "backups of one processor's jobs never share time" {
  var scheduler = Scheduler.new(2)
  first = scheduler.admit(Job { length: 2, deadline: 20 })
  second = scheduler.admit(Job { ready: 2, length: 2, deadline: 20 })
  expect first.primary.processor == second.primary.processor
  expect first.backup == slot(1, 18, 20) and second.backup == slot(1, 16, 18)
}

test "another primary is tried when the first can't be given a backup" {
  var scheduler = Scheduler.new(2)
  expect scheduler.admit(Job { ready: 3, length: 2, deadline: 10 }).backup == slot(1, 8, 10)
  expect scheduler.admit(Job { ready: 4, length: 3, deadline: 30 }).primary == slot(1, 4, 7)

  // Both processors are free from 0 to 3, but only processor 0 has room for a backup after that.
  booked = scheduler.admit(Job { length: 3, deadline: 10 })
  expect booked.primary == slot(1, 0, 3) and booked.backup == slot(0, 7, 10)
}

test "a job that only just fits is still accepted" {
  var scheduler = Scheduler.new(3)
  first = scheduler.admit(Job { length: 10, deadline: 20 })
  expect first.primary == slot(0, 0, 10) and first.backup == slot(1, 10, 20)
  second = scheduler.admit(Job { ready: 5, length: 10, deadline: 30 })
  expect second.primary == slot(2, 5, 15) and second.backup == slot(0, 20, 30)

  // A primary from 0 to 5 on processor 1 could have no backup.
  booked = scheduler.admit(tight)
  expect booked.primary == slot(2, 0, 5) and booked.backup == slot(1, 5, 10)
}

test "a refused job changes nothing" {
  var scheduler = Scheduler.new(2)
  for _ in 0..2 { _ = scheduler.admit(tight) }
  before = copy scheduler
  expect scheduler.admit(tight) fails :no_room
  expect scheduler.admit(Job { ready: 20, length: 5, deadline: 29 }) fails :too_tight
  expect scheduler.admit(Job { ready: 40, length: 1, deadline: 30 }) fails :too_tight
  claim identical(scheduler, before)
  expect scheduler.bookings() == before.bookings()
}

// Every fifth tick is free, so a job of two ticks is only refused after a long search.
fn crowded() -> Scheduler {
  var scheduler = Scheduler.new(2)
  for ready in 0..5000 by 5 {
    for _ in 0..2 {
      _ = scheduler.admit(Job { ready, length: 2, deadline: ready + 4 })
    }
  }

  scheduler
}

test "refusals that build gap trees change no later answer" {
  var asked = crowded()
  var untouched = copy asked
  for _ in 0..10 {
    expect asked.admit(Job { length: 2, deadline: 5000 }) fails :no_room
  }

  expect asked.shortcuts.all(has_primary_tree) and not untouched.shortcuts.any(has_primary_tree)
  expect asked.processor_count() == 2

  for time in 0..4000 by 7 {
    expect asked.advance_to(time) == untouched.advance_to(time)
    job = Job { length: 1 + time % 3, deadline: 20_000 }
    expect asked.admit(job) == untouched.admit(job)
  }

  expect asked.fail_processor(0) == untouched.fail_processor(0)
  expect asked.bookings() == untouched.bookings() and asked.totals == untouched.totals
}

test "gap trees follow a few cancellations and are dropped by many, which changes no answer" {
  var asked = crowded(), untouched = crowded()
  wide = Job { length: 2, deadline: 5000 }
  for _ in 0..10 { expect asked.admit(wide) fails :no_room }

  count = each(20, 500)
  unwanted = List.filled_by(count, i => 1999 - 3 * i)
  expect asked.cancel(unwanted) == untouched.cancel(unwanted)
  expect asked.shortcuts.map(has_primary_tree) == [count == 20, count == 20]
  for _ in 0..10 { expect asked.admit(wide) == untouched.admit(wide) }
}

test "times as large as an Int don't overflow" {
  last = Int.max_value()
  var scheduler = Scheduler.new(2)
  expect scheduler.admit(Job { length: last, deadline: last }) fails :too_tight
  expect scheduler.admit(Job { ready: last, length: last, deadline: 0 }) fails :too_tight
  huge = Job { ready: 1, length: last / 2, deadline: last }
  for _ in 0..2 { expect scheduler.admit(huge).backup.end == last }
  expect scheduler.admit(huge) fails :no_room
}

test "there can be more processors than a short offset can number" {
  var scheduler = Scheduler.new(40_000)
  for processor in 0..3 {
    expect scheduler.admit(tight).primary == slot(processor, 0, 5)
  }

  expect ids(scheduler.fail_processor(1).activated) == [1]
}

test "a long job moves the reservations to wide pages, and dead processors stay dead" {
  var scheduler = three_tight_jobs()
  scheduler.fail_processor(0)
  booked = scheduler.admit(Job { length: 1_000_000, deadline: 3_000_000 })
  expect scheduler.timetable is :long(_)
  expect booked.primary == slot(2, 5, 1_000_005) and booked.backup.processor == 1
}

test "a success releases its backup on the tick that it ends" {
  var scheduler = Scheduler.new(2)
  booked = List.filled_by(2, _ => scheduler.admit(tight))
  late = Job { ready: 5, length: 2, deadline: 10 }
  expect scheduler.advance_to(4).is_empty()
  expect scheduler.admit(late) fails :no_room
  expect scheduler.advance_to(5) == booked
  expect scheduler.admit(late).primary == slot(0, 5, 7)
}

test "jobs finish in the order that they end, and none starts in the past" {
  var scheduler = Scheduler.new(2)
  scheduler.advance_to(100)
  long = scheduler.admit(Job { length: 9, deadline: 200 })
  short = scheduler.admit(Job { length: 2, deadline: 200 })
  expect long.primary.start == 100 and short.primary.start == 100
  expect scheduler.advance_to(150) == [short, long] and scheduler.bookings().is_empty()
  expect scheduler.admit(Job { length: 1, deadline: 151 }) fails :too_tight
}

test "a long run leaves nothing behind in the timetable" {
  var scheduler = Scheduler.new(3)
  for time in 0..=100_000 by 10 {
    _ = scheduler.admit(Job { ready: time + 1, length: 3, deadline: time + 30 })
    scheduler.advance_to(time + 10)
  }

  :few([bank]) = scheduler.timetable else panic("three processors need one small bank")
  expect rows_allocated(bank.timeline) < 4 * sweep_interval
}

test "a rewrite keeps the waiting jobs' time, the dead processors and the narrow pages" {
  var scheduler = Scheduler.new(3)
  scheduler.fail_processor(0)
  distant = Job { ready: 1 << 30, length: 5, deadline: (1 << 30) + 10 }
  waiting = List.filled_by(2, _ => scheduler.admit(distant))

  // Each of these leaves an empty page behind.
  var rewrites = 0
  for index in 1..5000 {
    _ = scheduler.admit(Job { length: 1, deadline: index * 10_000 })
    before = scheduler.timetable.allocated_bytes()
    scheduler.advance_to(index)
    rewrites += Int(scheduler.timetable.allocated_bytes() < before)
  }

  expect rewrites > 0 and scheduler.timetable is :few(_)
  expect scheduler.admit(distant) fails :no_room
  expect scheduler.advance_to(distant.deadline) == waiting
}

test "every job finishes in time, whichever processor dies and whenever it does" {
  var scheduler = three_tight_jobs()
  (time, processor) = (each(0..=6), each(0..3))
  var finished = scheduler.advance_to(time)
  expect scheduler.fail_processor(processor).lost.is_empty()
  finished.append(scheduler.advance_to(10))
  expect ids(finished).sorted() == [0, 1, 2]

  // A primary that ends on the tick of the failure has already succeeded.
  on_backup = finished.filter(it => it.status == :backup_only)
  expect on_backup.size == Int(time < 5) and on_backup.all(it => it.id == processor)
}

test "a failure reports the backups that it calls on and the ones that it takes away" {
  var scheduler = three_tight_jobs()
  impact = scheduler.fail_processor(1)

  // Job 0's backup was on the dead processor, and job 2's time now belongs to job 1.
  expect ids(impact.activated) == [1] and ids(impact.unprotected) == [0, 2]
  expect scheduler.fail_processor(1) == Impact {}
  expect scheduler.bookings().map(it => it.status) == [:primary_only, :backup_only, :primary_only]
}

test "a backup that's going to run can't be shared" {
  var scheduler = Scheduler.new(3)
  _ = scheduler.admit(tight)
  scheduler.fail_processor(0)
  expect scheduler.admit(tight).backup == slot(2, 5, 10)
  expect scheduler.admit(tight) fails :no_room
}

test "a second failure reports the jobs that it loses" {
  var scheduler = three_tight_jobs()
  scheduler.fail_processor(1)
  expect ids(scheduler.fail_processor(0).lost) == [0, 1]
  expect ids(scheduler.advance_to(10)) == [2]
}

test "a job is counted as unprotected from when it loses a slot until it ends or is lost" {
  var scheduler = three_tight_jobs()
  expect scheduler.unprotected_count == 0
  scheduler.fail_processor(1)
  scheduler.repair(1)
  expect scheduler.unprotected_count == 3
  expect ids(scheduler.fail_processor(2).lost) == [2] and scheduler.unprotected_count == 2
  expect ids(scheduler.advance_to(5)) == [0] and scheduler.unprotected_count == 1
  expect ids(scheduler.advance_to(10)) == [1] and scheduler.unprotected_count == 0
}

test "one processor takes no new jobs until another is repaired" {
  var scheduler = Scheduler.new(2)
  _ = scheduler.admit(tight)
  scheduler.fail_processor(0)
  later = Job { ready: 10, length: 5, deadline: 20 }
  expect scheduler.admit(later) fails :too_few_processors

  scheduler.repair(0)
  expect scheduler.is_working(0) and scheduler.admit(later).primary == slot(0, 10, 15)
  expect ids(scheduler.advance_to(20)) == [0, 1]
}

test "repairing a working processor leaves its reservations alone" {
  var scheduler = three_tight_jobs()
  scheduler.repair(each(0..3))
  untouched = three_tight_jobs()
  claim identical(scheduler, untouched)
}

test "the totals say how jobs ended and what sharing saved" {
  var scheduler = three_tight_jobs()
  scheduler.fail_processor(1)
  scheduler.fail_processor(2)
  scheduler.advance_to(10)
  expect scheduler.totals == Totals {
    accepted: 3,
    finished_on_primary: 1,
    finished_on_backup: 1,
    lost: 1,
    backup_ticks: 15,
    saved_ticks: 5,
  }
}

test "separate backups save nothing, and fewer jobs fit" {
  job = Job { length: 5, deadline: 15 }
  var sharing = Scheduler.new(4), separate = Scheduler.new(4, :separate)
  for _ in 0..12 {
    _ = sharing.admit(job) catch _ {}
    _ = separate.admit(job) catch _ {}
  }

  // Eight backups share three slots.
  expect sharing.totals.accepted == 8 and sharing.totals.saved_ticks == (8 - 3) * 5

  // Four backups fill the last slot of every processor, which leaves none for a fifth job.
  expect separate.totals.accepted == 4 and separate.totals.saved_ticks == 0
}
