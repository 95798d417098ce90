// Cancels parts of long backlogs, and checks that it doesn't take far longer than booking them.

import backupslots { Scheduler }
import ./helpers/checks { check, check_time }
import ./helpers/workloads { admit_backlog, admit_in_one_window }

const job_count = 100_000

fn ids_by(stride: Int) -> List<Int> { List.filled_by(job_count / stride, i => stride * i) }

fn long_backlog() {
  var scheduler = Scheduler.new(2)
  start = Clock.monotonic()
  booked = admit_backlog(edit scheduler, job_count)
  admitted = Clock.monotonic()
  cancelled = scheduler.cancel(ids_by(2))
  check(cancelled == booked.filter(it => it.id % 2 == 0), "the even jobs are listed, in order")
  for i, was in cancelled {
    again = scheduler.admit(was.job)
    check(again.id == job_count + i, "ids aren't used again")
    check(again.primary == was.primary and again.backup == was.backup, "it has the same slots")
  }

  check(scheduler.advance_to(10 * job_count).size == job_count, "every other job finishes")
  check_time(start, admitted, "cancelling is quick")
}

// All the jobs share one window, so the searches have built trees. Those follow each release if
// the ids are a long stride apart, and are dropped otherwise. The ids come newest first.
fn one_window(processors: Size, stride: Int) {
  var scheduler = Scheduler.new(processors)
  start = Clock.monotonic()
  deadline = admit_in_one_window(edit scheduler, job_count)
  admitted = Clock.monotonic()
  cancelled = scheduler.cancel(ids_by(stride).reversed())
  check(cancelled.map(it => it.id) == ids_by(stride), "those jobs are listed, in order")
  for was in cancelled { _ = scheduler.admit(was.job) }
  check(scheduler.fail_processor(0).lost.is_empty(), "the others survive a failure")
  check(scheduler.advance_to(deadline).size == job_count, "every other job finishes")
  check_time(start, admitted, "cancelling is quick")
}

fn main() {
  long_backlog()
  for processors in [2, 4, 16] {
    for stride in [2, 25] { one_window(processors, stride) }
  }
}
