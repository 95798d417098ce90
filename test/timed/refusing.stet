// Offers jobs that don't fit to crowded schedules, and checks that they're refused quickly.

import backupslots { Job, Scheduler, Slot }
import random
import ../helpers/checks { check, refusal_of }

fn is_refused(edit scheduler: Scheduler, job: Job) -> Bool {
  refusal_of(edit scheduler, job) == :no_room
}

// Each processor has room for a primary before tick 100, and none has room for a backup.
fn many_short_jobs() {
  var scheduler = Scheduler.new(64)
  for ready in 100..3000 by 2 {
    for _ in 0..64 {
      _ = scheduler.admit(Job { ready, length: 1, deadline: ready + 2 })
    }
  }

  start = Clock.monotonic()
  for _ in 0..10_000 {
    check(is_refused(edit scheduler, Job { length: 100, deadline: 3000 }), "there's no room")
    check(Clock.monotonic() - start <= 5s, "refusing is quick")
  }

  check(is_refused(edit scheduler, Job { length: 100, deadline: 3098 }), "there's still no room")
  booked = scheduler.admit(Job { length: 100, deadline: 3099 })
  check(booked.id == 92_800, "every short job was accepted")
  check(booked.primary == Slot { processor: 0, start: 0, end: 100 }, "its primary")
  check(booked.backup == Slot { processor: 2, start: 2999, end: 3099 }, "its backup")
}

// Cancels a processor's short jobs to make room for a long backup, and then fills that room with
// the backups of every other processor's jobs.
fn add_full_hole(edit scheduler: Scheduler, hole: Slot) {
  inside = scheduler.bookings().filter(it => {
    it.primary.processor == hole.processor and hole.start <= it.primary.start < hole.end
  })

  scheduler.cancel(inside.map(it => it.id))
  for _ in 0..scheduler.processor_count() {
    _ = scheduler.admit(Job { length: hole.end - hole.start, deadline: hole.end })
  }
}

// The processors have room for a primary, and the rest of the job's window is crowded with short
// jobs, but for a few holes. Each refusal may cost a few searches, and not one for each processor.
fn any_crowd(seed: u32) {
  var rng = random.new(seed)
  (processors, may_share) = (32 + rng.below(33), rng.below(4) > 0)
  var scheduler = Scheduler.new(processors, if may_share { :shared } else { :separate })
  short = [1, 3, 10, 10_000][rng.below(4)]
  length = 2 * short * (10 + rng.below(50))
  job = Job { ready: 9 * length, length, deadline: (15 + rng.below(26)) * length }

  start = Clock.monotonic()
  for ready in 10 * length..job.deadline by 2 * short {
    for _ in 0..processors {
      _ = scheduler.admit(Job { ready, length: short, deadline: ready + 2 * short }) catch _ {}
    }
  }

  thousand_admissions = (Clock.monotonic() - start) * 1000 / scheduler.totals.accepted
  for _ in 0..if may_share { rng.below(4) } else { 0 } {
    from = length * (10 + rng.below(job.deadline / length - 10))
    hole = Slot { processor: 2 + rng.below(processors - 2), start: from, end: from + length }
    add_full_hole(edit scheduler, hole)
  }

  while not is_refused(edit scheduler, job) {}

  // The least time leaves out building the trees, and any other program's turn.
  var least = 1h
  for _ in 0..200 {
    before = Clock.monotonic()
    check(is_refused(edit scheduler, job), "there's still no room")
    least = min(least, Clock.monotonic() - before)
  }

  check(
    least < thousand_admissions,
    "a refusal is quicker than 1,000 admissions, with the seed {seed}",
  )
}

pub fn run() {
  many_short_jobs()
  for seed in 0..30 { any_crowd(u32(seed)) }
}
