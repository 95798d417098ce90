// Runs schedules of a million jobs, whose gap lists are far deeper than any in the other tests.

import backupslots { Booking, Job, Scheduler }
import random
import ./helpers/checks { check }

const job_count = 1_000_000

fn check_all_ran(scheduler: Scheduler, take finished: List<Booking>) {
  check(finished.size == scheduler.totals.accepted, "every accepted job finishes")
  finished.sort_by(it => (it.running_slot().processor, it.running_slot().start))
  for index, booking in finished {
    ran = booking.running_slot()
    check(booking.job.ready <= ran.start and ran.end <= booking.job.deadline, "it runs in time")
    if index > 0 {
      before = finished[index - 1].running_slot()
      check(before.processor != ran.processor or before.end <= ran.start, "it runs alone")
    }
  }
}

// Half the jobs arrive at the start, and half once the clock has run for a while.
fn random_backlog() {
  var rng = random.new(7), scheduler = Scheduler.new(4), finished = List<Booking>()
  horizon = job_count * 20
  for index in 0..job_count {
    if index == job_count / 2 { finished.append(scheduler.advance_to(horizon / 10)) }
    ready = rng.below(horizon)
    job = Job { ready, length: 10 + rng.below(91), deadline: ready + rng.below(5000) }
    _ = scheduler.admit(job) catch _ {}
  }

  finished.append(scheduler.advance_to(horizon / 3))
  scheduler.fail_processor(1)
  finished.append(scheduler.advance_to(Int.max_value()))
  check(scheduler.totals.accepted > job_count / 2, "most jobs are accepted")
  check(scheduler.totals.finished_on_backup > job_count / 20, "many backups run")
  check_all_ran(scheduler, finished)
}

// Primaries, backups and one-tick gaps alternate on both processors. A search that looked at each
// would take hours to refuse the wide jobs.
fn crowded_timeline() {
  var scheduler = Scheduler.new(2)
  horizon = job_count / 2 * 5
  for ready in 0..horizon by 5 {
    for _ in 0..2 {
      _ = scheduler.admit(Job { ready, length: 2, deadline: ready + 4 })
    }
  }

  for _ in 0..job_count {
    _ = scheduler.admit(Job { length: 2, deadline: horizon }) catch _ {}
  }

  check(scheduler.totals.accepted == job_count, "nothing more fits")
  finished = scheduler.advance_to(horizon)
  check_all_ran(scheduler, finished)
}

fn main() {
  random_backlog()
  crowded_timeline()
}
