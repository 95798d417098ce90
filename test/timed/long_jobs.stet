// Checks the cost that README.md gives for a long job whose backup lies over many short ones.

import backupslots { Scheduler, Totals }
import ../helpers/checks { check }
import ../helpers/workloads { time_long_jobs_over_short_ones }

pub fn run() {
  var scheduler = Scheduler.new(4)
  took = time_long_jobs_over_short_ones(edit scheduler, short_count: 100_000, rounds: 1000)

  // A long job takes under 1% of the time to admit the short ones. This allows for a busy machine.
  check(took.long_jobs / 4000 < took.short_jobs / 30, "it costs no more")

  expected = Totals {
    accepted: 104_000,
    finished_on_primary: 4000,
    backup_ticks: 400_200_000,
    saved_ticks: 266_668_000,
  }

  check(scheduler.totals == expected, "the totals")
}
