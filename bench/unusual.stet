// Times inputs that look nothing like a busy site's, so that tuning for one doesn't hurt the rest.

import backupslots { Job, Scheduler }
import random

const job_count = 200_000

fn report(title: Str, count: Int, work: fn() -> Int) {
  start = Clock.monotonic()
  answer = work()
  took = (Clock.monotonic() - start).micros() * 1000 / count
  Console.print("{title.pad_end(48)} {took} ns each (answer {answer})")
}

// Books jobs before the clock starts and then runs them all. Returns a checksum.
fn book_and_run(processors: Size, count: Int, job_for: fn(edit random.Rng) -> Job) -> Int {
  var rng = random.new(1), scheduler = Scheduler.new(processors), checksum = 0
  for _ in 0..count {
    _ = scheduler.admit(job_for(edit rng)) catch _ {}
  }

  for done in scheduler.advance_to(Int.max_value()) {
    checksum = checksum *% 31 +% done.id +% done.primary.start +% done.backup.start
  }

  checksum % 1000
}

fn short_job(edit rng: random.Rng, horizon: Int, scale: Int) -> Job {
  ready = rng.below(horizon)
  length = 10 * scale + rng.below(90 * scale)
  Job { ready, length, deadline: ready + 3 * length + rng.below(5 * length) }
}

fn tiny() -> Int {
  var saved = 0
  for _ in 0..job_count {
    var scheduler = Scheduler.new(3)
    for _ in 0..4 {
      _ = scheduler.admit(Job { length: 5, deadline: 10 }) catch _ {}
    }

    scheduler.fail_processor(1)
    scheduler.advance_to(10)
    saved += Int(scheduler.totals.saved_ticks)
  }

  saved
}

fn time_jobs(title: Str, processors: Size, job_for: fn(edit random.Rng) -> Job) {
  count = if processors > 16 { job_count / 10 } else { job_count }
  report("{processors} processors, {title}", count, () => book_and_run(processors, count, job_for))
}

fn main() {
  report("a new scheduler, four jobs and a failure", job_count, tiny)
  for processors in [4, 16, 100] {
    time_jobs("all in one window", processors, (edit rng) => {
      Job { length: 10 + rng.below(91), deadline: 100_000_000 }
    })

    time_jobs("far apart", processors, (edit rng) => short_job(edit rng, 1 << 60, 1))
    time_jobs("far too many", processors, (edit rng) => short_job(edit rng, 10_000, 1))
    time_jobs("a minute long, in nanoseconds", processors, (edit rng) => {
      short_job(edit rng, (1 << 54) / processors, 1 << 30)
    })

    time_jobs("of every length", processors, (edit rng) => {
      short_job(edit rng, 1 << 30, 1 << rng.below(20))
    })
  }
}
