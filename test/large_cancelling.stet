// Cancels parts of long backlogs, and checks that it doesn't take far longer than booking them.

import backupslots { Job, Scheduler }

const job_count = 100_000

// A case takes a few times as long as admitting its jobs. If each id read the whole backlog, that
// would be thousands of times. Comparing the two keeps the check fair on a slow machine.
const allowed_ratio = 40

fn check(holds: Bool, rule: Str) {
  if not holds { panic("broken: {rule}") }
}

fn check_time(start: MonotonicTime, admitted: MonotonicTime) {
  check(Clock.monotonic() - admitted < (admitted - start) * allowed_ratio, "cancelling is quick")
}

fn ids_by(stride: Int) -> List<Int> { List.filled_by(job_count / stride, i => stride * i) }

fn long_backlog() {
  var scheduler = Scheduler.new(2)
  start = Clock.monotonic()
  booked = List.filled_by(job_count, i => {
    scheduler.admit(Job { ready: 10 * i, length: 2, deadline: 10 * i + 10 })
  })

  admitted = Clock.monotonic()
  cancelled = scheduler.cancel(ids_by(2))
  check(cancelled == booked.filter(it => it.id % 2 == 0), "the even jobs are listed, in order")
  for i, was in cancelled {
    again = scheduler.admit(was.job)
    check(again.id == job_count + i, "ids aren't used again")
    check(again.primary == was.primary and again.backup == was.backup, "it has the same slots")
  }

  check(scheduler.advance_to(10 * job_count).size == job_count, "every other job finishes")
  check_time(start, admitted)
}

// All the jobs share one window, so the searches have built trees. Those follow each release if
// the ids are a long stride apart, and are dropped otherwise. The ids come newest first.
fn one_window(processors: Size, stride: Int) {
  var scheduler = Scheduler.new(processors)
  start = Clock.monotonic()
  for i in 0..job_count {
    _ = scheduler.admit(Job { length: 1 + i % 7, deadline: 100 * job_count })
  }

  admitted = Clock.monotonic()
  cancelled = scheduler.cancel(ids_by(stride).reversed())
  check(cancelled.map(it => it.id) == ids_by(stride), "those jobs are listed, in order")
  for was in cancelled { _ = scheduler.admit(was.job) }
  check(scheduler.fail_processor(0).lost.is_empty(), "the others survive a failure")
  check(scheduler.advance_to(100 * job_count).size == job_count, "every other job finishes")
  check_time(start, admitted)
}

fn main() {
  long_backlog()
  for processors in [2, 4, 16] {
    for stride in [2, 25] { one_window(processors, stride) }
  }
}
