// Offers jobs that don't fit to crowded schedules, and checks that they're refused quickly.

import backupslots { Job, Scheduler, Slot }

fn check(holds: Bool, rule: Str) {
  if not holds { panic("broken: {rule}") }
}

fn is_refused(edit scheduler: Scheduler, job: Job) -> Bool {
  _ = scheduler.admit(job) catch refusal { return refusal == :no_room }
  false
}

// Each processor has room for a primary before tick 100, and none has room for a backup.
fn many_short_jobs() {
  var scheduler = Scheduler.new(64)
  for ready in 100..3000 by 2 {
    for _ in 0..64 {
      _ = scheduler.admit(Job { ready, length: 1, deadline: ready + 2 })
    }
  }

  start = Clock.monotonic()
  for _ in 0..10_000 {
    check(is_refused(edit scheduler, Job { length: 100, deadline: 3000 }), "there's no room")
    check(Clock.monotonic() - start <= 5s, "refusing is quick")
  }

  check(is_refused(edit scheduler, Job { length: 100, deadline: 3098 }), "there's still no room")
  booked = scheduler.admit(Job { length: 100, deadline: 3099 })
  check(booked.id == 92_800, "every short job was accepted")
  check(booked.primary == Slot { processor: 0, start: 0, end: 100 }, "its primary")
  check(booked.backup == Slot { processor: 2, start: 2999, end: 3099 }, "its backup")
}

fn main() { many_short_jobs() }
