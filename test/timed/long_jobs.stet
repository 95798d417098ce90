// Checks the cost that README.md gives for a long job whose backup lies over many short ones.

import backupslots { Job, Scheduler, Totals }

fn check(holds: Bool, rule: Str) {
  if not holds { panic("broken: {rule}") }
}

pub fn run() {
  var scheduler = Scheduler.new(4)
  start = Clock.monotonic()
  for i in 0..100_000 {
    _ = scheduler.admit(Job { ready: (1 << 49) + 10 * i, length: 2, deadline: 1 << 50 })
  }

  admitted = Clock.monotonic()
  for _ in 0..1000 {
    for _ in 0..4 {
      _ = scheduler.admit(Job { length: 100_000, deadline: 1 << 50 })
    }

    scheduler.advance_to(scheduler.now + 100_000)
  }

  // A long job takes under 1% of the time to admit the short ones. This allows for a busy machine.
  check((Clock.monotonic() - admitted) / 4000 < (admitted - start) / 30, "it costs no more")

  expected = Totals {
    accepted: 104_000,
    finished_on_primary: 4000,
    backup_ticks: 400_200_000,
    saved_ticks: 266_668_000,
  }

  check(scheduler.totals == expected, "the totals")
}
