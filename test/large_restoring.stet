// Restores long backlogs, and checks that it doesn't take far longer than booking them.

import backupslots { Scheduler, Slot }
import ./helpers/checks { check, check_time }
import ./helpers/workloads { admit_backlog, admit_in_one_window }

const job_count = 100_000

fn long_backlog() {
  var scheduler = Scheduler.new(2)
  start = Clock.monotonic()
  admit_backlog(edit scheduler, job_count)
  admitted = Clock.monotonic()
  scheduler.fail_processor(0)
  check(scheduler.unprotected_count == job_count, "every job has one slot")
  scheduler.repair(0)
  restored = scheduler.restore()
  check(restored.size == job_count, "every job is restored")
  for i, booking in restored {
    check(booking.id == i, "they're in the order of admission")
    check(booking.primary == Slot { processor: 0, start: 10 * i, end: 10 * i + 2 }, "its primary")
    check(
      booking.backup == Slot { processor: 1, start: 10 * i + 8, end: 10 * i + 10 },
      "its backup",
    )
  }

  for _ in 0..job_count {
    check(scheduler.restore().is_empty() and scheduler.unprotected_count == 0, "none is left")
  }

  scheduler.fail_processor(1)
  scheduler.advance_to(10 * job_count)
  check(scheduler.totals.finished_on_primary == job_count, "every job finishes on its primary")
  check_time(start, admitted, "restoring is quick")
}

// All the jobs share one window, so each search has to pass the slots of the jobs before it.
fn one_window(processors: Size) {
  var scheduler = Scheduler.new(processors)
  start = Clock.monotonic()
  _ = admit_in_one_window(edit scheduler, job_count)
  admitted = Clock.monotonic()
  for processor in 0..2 {
    check(scheduler.fail_processor(processor).lost.is_empty(), "a restored job survives a failure")
    scheduler.repair(processor)
    scheduler.restore()
    check(scheduler.unprotected_count == 0, "there's room for every job")
  }

  check_time(start, admitted, "restoring is quick")
}

fn main() {
  long_backlog()
  for processors in [2, 4, 16] { one_window(processors) }
}
