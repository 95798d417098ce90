// Times the slowest calls that are known, for the figures in README.md.

import backupslots { Job, Scheduler }
import ../test/helpers/workloads { time_long_jobs_over_short_ones }

// The backups of a million jobs fill the end of their window on every processor, so each processor
// has room for a primary before them, and then finds its own backups in the way everywhere.
fn refusals_among_backups(unit: Int, length: Int) {
  (processors, depth, deadline) = (64, 250, 1_000_000 * unit)
  var scheduler = Scheduler.new(processors)
  for _ in 0..processors * (processors - 1) * depth {
    _ = scheduler.admit(Job { length: unit, deadline })
  }

  // Cancelling many jobs drops the trees, so the refusals have to build them again.
  unwanted = List.filled_by(100_000, i => {
    ready = deadline + 2 * i * unit
    scheduler.admit(Job { ready, length: unit, deadline: ready + 2 * unit }).id
  })

  scheduler.cancel(unwanted)
  job = Job { ready: deadline - (depth + length) * unit, length: length * unit, deadline }
  var times = List<Duration>()
  while times.size < 200 {
    start = Clock.monotonic()
    _ = scheduler.admit(job) catch _ {
      times.push(Clock.monotonic() - start)
      continue
    }
  }

  times.sort()
  Console.print(
    "refusing {job.length} ticks among a million backups of {unit}:"
      + " usually {times[100].micros()} us, and at worst {times[199].ms()} ms"
  )
}

fn long_jobs_over_short_ones(short_count: Int) {
  var scheduler = Scheduler.new(4)
  took = time_long_jobs_over_short_ones(edit scheduler, short_count, rounds: 25_000).long_jobs
  Console.print("100,000 long jobs over {short_count} short ones: {took.ms()} ms")
}

fn main() {
  for unit in [1, 10_000] {
    for length in [2, 10, 100] { refusals_among_backups(unit, length) }
  }

  for short_count in [0, 1000, 10_000, 100_000] { long_jobs_over_short_ones(short_count) }
}
