// Checks that a scheduler's memory follows the jobs that are waiting in it.

import backupslots { Job, Scheduler }
import random
import ./helpers/checks { memory_of }
import ./helpers/workloads { admit_backlog, any_scale }

test "jobs that finish long before their deadlines leave no memory behind" {
  var scheduler = Scheduler.new(4)
  for _ in 0..20_000 {
    _ = scheduler.admit(Job { length: 50, deadline: scheduler.now + 1_000_000_000_000 })
    scheduler.advance_to(scheduler.now + 60_000)
  }

  expect scheduler.bookings().is_empty()
  expect memory_of(scheduler) < 500_000
}

// A kind of steady work. Jobs are up to `longest` ticks long, are ready within `notice` ticks, and
// are due up to `slack` ticks later than they have to be.
data Stream { processors: Size, longest: Int, notice: Int, slack: Int }

fn random_stream(edit rng: random.Rng) -> Stream {
  Stream {
    processors: [2, 3, 4, 7, 16, 20][rng.below(6)],
    longest: any_scale(edit rng, 20),
    notice: any_scale(edit rng, 40),
    slack: any_scale(edit rng, 50),
  }
}

fn Stream.random_job(self, edit rng: random.Rng, now: Int) -> Job {
  (ready, length) = (now + rng.below(@notice), 1 + rng.below(@longest))
  Job { ready, length, deadline: ready + 2 * length + rng.below(@slack) }
}

// In each round, ten jobs arrive and then end: most succeed, but some run their backups and some
// are lost. Returns the most memory that the scheduler had between rounds.
fn Stream.run(self, edit scheduler: Scheduler, edit rng: random.Rng, rounds: Int) -> Int {
  var peak = 0
  for _ in 0..rounds {
    for _ in 0..10 {
      _ = scheduler.admit(@random_job(edit rng, scheduler.now)) catch _ {}
    }

    if rng.below(200) == 0 {
      dead = 1 + rng.below(@processors)
      for processor in 0..dead { scheduler.fail_processor(processor) }
      for processor in 0..dead { scheduler.repair(processor) }
    }

    scheduler.advance_to(scheduler.bookings().map(it => it.running_slot().end).max() else continue)
    peak = max(peak, memory_of(scheduler))
  }

  peak
}

test "a long run of any steady work needs no more memory than a short one" (seed: u32) {
  set_time_limit(120s)
  var rng = random.new(seed)
  stream = random_stream(edit rng)
  var scheduler = Scheduler.new(stream.processors)
  short = stream.run(edit scheduler, edit rng, 60)
  expect stream.run(edit scheduler, edit rng, 600) < 2 * short + 500_000
}

test "a thousand backups that share one slot take little memory" {
  var scheduler = Scheduler.new(1000)
  for _ in 0..1000 { _ = scheduler.admit(Job { length: 5, deadline: 10 }) }
  expect memory_of(scheduler) < 2_000_000
}

// A backup is stored in each page that it spans, and a long one may span a few dozen.
test "a burst of like jobs takes a bounded amount of memory for each" (seed: u32) {
  set_time_limit(120s)
  var rng = random.new(seed)
  processors = 2 + rng.below(1000)
  (start, length, jitter) =
    (any_scale(edit rng, 40), any_scale(edit rng, 14), any_scale(edit rng, 12))
  due = start + jitter + 2 * length + any_scale(edit rng, 40)
  var scheduler = Scheduler.new(processors)
  for _ in 0..processors {
    job = Job { ready: start + rng.below(jitter), length, deadline: due + rng.below(jitter) }
    _ = scheduler.admit(job) catch _ {}
  }

  expect memory_of(scheduler) < 100_000 + 12_000 * scheduler.totals.accepted
}

// Books short jobs at random times before `horizon`, and returns the memory for each.
fn size_per_scattered_job(edit scheduler: Scheduler, edit rng: random.Rng, horizon: Int) -> Int {
  for _ in 0..3000 {
    ready = rng.below(horizon)
    _ = scheduler.admit(Job { ready, length: 5, deadline: ready + 30 }) catch _ {}
  }

  memory_of(scheduler) / scheduler.totals.accepted
}

test "scattered jobs take little memory while the first sixteen processors are dead" {
  var scheduler = Scheduler.new(32), rng = random.new(1)
  for processor in 0..16 { scheduler.fail_processor(processor) }
  expect size_per_scattered_job(edit scheduler, edit rng, 1 << 60) < 500
}

test "scattered jobs take little memory, whichever processors are working" (seed: u32) {
  set_time_limit(120s)
  var rng = random.new(seed)
  var scheduler = Scheduler.new(2 + rng.below(60))

  // Just a run of two or more processors is left.
  first = rng.below(scheduler.processor_count() - 1)
  last = first + 1 + rng.below(scheduler.processor_count() - first - 1)
  for processor in 0..scheduler.processor_count() {
    if not first <= processor <= last { scheduler.fail_processor(processor) }
  }

  // Each of a job's slots may have a narrow page to itself, which is allowed about 1,000 bytes.
  expect size_per_scattered_job(edit scheduler, edit rng, any_scale(edit rng, 50) << 12) < 2000
}

test "a job that's restored again and again leaves no memory behind" {
  var scheduler = Scheduler.new(2)
  _ = scheduler.admit(Job { length: 8000, deadline: 1_000_000_000_000 })

  // Each primary is cut short, and the next is booked further on. No job ever ends.
  for _ in 0..3000 {
    scheduler.advance_to(scheduler.now + 7999)
    scheduler.fail_processor(0)
    scheduler.repair(0)
    expect scheduler.restore().size == 1
  }

  expect memory_of(scheduler) < 100_000
}

test "cancelled jobs leave no memory behind, though the clock never moves" (seed: u32) {
  set_time_limit(120s)
  var rng = random.new(seed)
  stream = random_stream(edit rng)
  var scheduler = Scheduler.new(stream.processors), peaks = [0, 0]

  // The first job is kept throughout. Each round's jobs are later than those of the round before.
  kept = scheduler.admit(stream.random_job(edit rng, 0))
  for round in 0..660 {
    var ids = List<Int>()
    for _ in 0..10 {
      job = stream.random_job(edit rng, round * 100_000)
      ids.push((scheduler.admit(job) catch _ { continue }).id)
    }

    expect scheduler.cancel(ids).size == ids.size
    peaks[Int(round >= 60)] = max(peaks[Int(round >= 60)], memory_of(scheduler))
  }

  expect peaks[1] < 2 * peaks[0] + 500_000 and scheduler.bookings() == [kept]
}

test "a backlog that's cancelled leaves no more memory than one that finishes" {
  var booked = Scheduler.new(each(2, 16))
  ids = admit_backlog(edit booked, 20_000, window: each(10, 1 << 40)).map(it => it.id)
  var finished = copy booked, unwanted = copy booked
  finished.advance_to(200_000)
  unwanted.cancel(ids)
  expect memory_of(unwanted) <= memory_of(finished)
}
