// Times the scheduler on random jobs, and shows how many more fit when backups share.

import backupslots { Backups, Job, Scheduler }
import random

const job_count = 1_000_000

// Jobs arrive fast enough for their primaries alone to fill this much of all the processors.
const load_percent = 90

// Jobs are 10 to 100 ticks long, and are due 3 to 8 lengths after they're ready. They arrive
// `notice` ticks before that.
fn stream(processors: Size, notice: Int, backups: Backups) {
  var rng = random.new(1), scheduler = Scheduler.new(processors, backups)
  var work = 0
  start = Clock.monotonic()
  for _ in 0..job_count {
    work += rng.below(111)
    scheduler.advance_to(work * 100 / (load_percent * processors))
    length = 10 + rng.below(91)
    ready = scheduler.now + notice
    job = Job { ready, length, deadline: ready + 3 * length + rng.below(5 * length + 1) }
    _ = scheduler.admit(job) catch _ {}
  }

  took = Clock.monotonic() - start
  report("{processors} processors, notice {notice}, {backups.name}", scheduler, took)
}

// Books every job before the clock starts, which leaves long lists of short gaps to search.
fn backlog(processors: Size) {
  var rng = random.new(1), scheduler = Scheduler.new(processors)
  horizon = job_count * 100 / processors
  start = Clock.monotonic()
  for _ in 0..job_count {
    ready = rng.below(horizon)
    job = Job { ready, length: 10 + rng.below(91), deadline: ready + rng.below(horizon / 100) }
    _ = scheduler.admit(job) catch _ {}
  }

  booked = Clock.monotonic()
  report("{processors} processors, backlog", scheduler, booked - start)
  impact = scheduler.fail_processor(0)
  failed = Clock.monotonic()
  scheduler.advance_to(Int.max_value())
  Console.print(
    "  a failure calls on {impact.activated.size} backups in {(failed - booked).ms()} ms,"
      + " and the rest of the run takes {(Clock.monotonic() - failed).ms()} ms"
  )
}

fn report(title: Str, scheduler: Scheduler, took: Duration) {
  totals = scheduler.totals
  accepted = F64(totals.accepted) * 100.0 / F64(job_count)
  Console.print(
    "{title.pad_end(38)} {took.micros() * 1000 / job_count} ns a job,"
      + " {accepted.to_fixed(1)}% accepted,"
      + " {totals.saved_ticks * 100 / totals.backup_ticks}% of backup time saved"
  )
}

fn main() {
  for processors in [2, 4, 16, 64] {
    for notice in [0, 1000] {
      for backups in Backups.all { stream(processors, notice, backups) }
    }
  }

  for processors in [4, 16] { backlog(processors) }
}
