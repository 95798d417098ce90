// Runs millions of jobs through schedulers, and checks that memory follows those that are waiting.

import backupslots { Booking, Job, Scheduler, Slot }
import random
import ./helpers/checks { check, memory_of }
import ./helpers/workloads { admit_backlog, any_scale }

fn cancelling_beside_a_backlog() {
  var scheduler = Scheduler.new(16)
  backlog = admit_backlog(edit scheduler, 100_000)
  alone = memory_of(scheduler)
  for round in 0..300 {
    unwanted = admit_backlog(edit scheduler, 10_000, start: 1_000_000 + 100_000 * round)
    check(scheduler.cancel(unwanted.map(it => it.id)) == unwanted, "each request lists its jobs")
    check(memory_of(scheduler) <= 3 * alone, "cancelled jobs don't pile up")
  }

  check(scheduler.bookings() == backlog, "the backlog keeps its slots")
  check(scheduler.totals.cancelled == 3_000_000, "the others count as cancelled")
}

fn finishing_beside_a_backlog() {
  var scheduler = Scheduler.new(16)
  backlog = admit_backlog(edit scheduler, 100_000, start: 1_000_000_000_000_000)
  alone = memory_of(scheduler)
  for count in 1..=1_000_000 {
    now = scheduler.now
    _ = scheduler.admit(Job { ready: now, length: 2, deadline: now + 1_000_000_000_000 })
    scheduler.advance_to(now + 10_000)
    if count % 5000 == 0 {
      check(memory_of(scheduler) <= 3 * alone, "finished jobs don't pile up")
    }
  }

  check(scheduler.bookings() == backlog, "the backlog keeps its slots")
  check(scheduler.totals.finished_on_primary == 1_000_000, "the others finish on their primaries")
}

fn emptied() {
  var cancelled = Scheduler.new(2)
  admit_backlog(edit cancelled, 1_000_000)
  var finished = copy cancelled

  cancelled.cancel(List.filled_by(999_999, id => id))
  check(memory_of(cancelled) < 1_000_000, "one job takes under a megabyte")
  [last] = cancelled.bookings() else panic("just the last job is listed")
  check(last.id == 999_999, "it's the last job")
  check(last.primary == Slot { processor: 0, start: 9_999_990, end: 9_999_992 }, "its primary")
  check(last.backup == Slot { processor: 1, start: 9_999_998, end: 10_000_000 }, "its backup")

  check(finished.advance_to(10_000_000).size == 1_000_000, "every job finishes")
  check(memory_of(finished) < 1_000_000, "an emptied scheduler takes under a megabyte")
}

fn running_out() {
  var scheduler = Scheduler.new(16)
  admit_backlog(edit scheduler, 200_000)
  per_job = memory_of(scheduler) / 200_000
  for left in reverse 0..200_000 by 100 {
    scheduler.advance_to(10 * (200_000 - left))
    check(memory_of(scheduler) < 20 * per_job * left + 1_000_000, "memory is given back in steps")
  }
}

// Jobs that are ready `step` ticks apart, in order or not, and have `slack` ticks to spare.
data Batch { count: Size, step: Int, longest: Int, slack: Int, is_in_order: Bool }

fn random_batch(edit rng: random.Rng, count: Size) -> Batch {
  step = any_scale(edit rng, [5, 15, 36][rng.below(3)])
  longest = min(any_scale(edit rng, 16), 2 * step)
  slack = if rng.below(3) == 0 { 1 << 52 } else { longest * any_scale(edit rng, 4) }
  Batch { count, step, longest, slack, is_in_order: rng.below(2) == 0 }
}

// Offers the jobs from this time on, and returns those that are accepted.
fn Batch.offer(self, edit scheduler: Scheduler, start: Int) -> List<Booking> {
  var rng = random.new(1), accepted = List<Booking>()
  for i in 0..@count {
    ready = start + @step * if @is_in_order { i } else { rng.below(@count) }
    length = 1 + rng.below(@longest)
    job = Job { ready, length, deadline: ready + 2 * length + @slack }
    accepted.push(scheduler.admit(job) catch _ { continue })
  }

  accepted
}

// Cancels the jobs or lets them finish. Returns whether they finished bit by bit.
fn remove(edit scheduler: Scheduler, edit rng: random.Rng, jobs: [Booking]) -> Bool {
  (cancels, calls) = (rng.below(2) == 0, [1, 3, 20][rng.below(3)])
  if cancels {
    for part in jobs.chunks(1 + jobs.size / calls) { scheduler.cancel(part.map(it => it.id)) }
  } else {
    for ends in jobs.map(it => it.primary.end).sorted().chunks(1 + jobs.size / calls / calls) {
      scheduler.advance_to(ends[ends.size - 1])
    }
  }

  not cancels and calls > 1
}

// Returns the memory that these jobs take by themselves, on narrow pages or on wide ones.
fn size_alone(processors: Size, batch: Batch, start: Int) -> Int {
  var narrow = Scheduler.new(processors), wide = Scheduler.new(processors)
  wide.cancel([wide.admit(Job { length: 10_000, deadline: 20_000 }).id])
  _ = batch.offer(edit narrow, start)
  _ = batch.offer(edit wide, start)
  max(memory_of(narrow), memory_of(wide))
}

// By themselves scattered jobs move to wide pages, but among others they may stay on narrow ones.
fn Batch.extra_among_others(self) -> Int {
  if @step >= 1 << 20 { 1000 * @count } else { 0 }
}

// The backlog and the other jobs are each of any kind, and either may have come first.
fn any_jobs_beside_any_backlog(seed: u32) {
  var rng = random.new(seed)
  (processors, far_ahead) = ([2, 4, 7, 16, 40][rng.below(5)], 1 << 60)
  backlog = random_batch(edit rng, 10_000)
  others = random_batch(edit rng, 1000 * any_scale(edit rng, 4))
  var needed = size_alone(processors, backlog, far_ahead), scheduler = Scheduler.new(processors)
  needed_by_others = size_alone(processors, others, 0) + others.extra_among_others()
  var passing = if rng.below(2) == 0 { others.offer(edit scheduler, 0) } else { [] }
  if not passing.is_empty() { needed += backlog.extra_among_others() }

  _ = backlog.offer(edit scheduler, far_ahead)
  var left = 0
  for round in 1..=60_000 / others.count {
    // Jobs that finish bit by bit may leave their room for the next, but it mustn't pile up.
    if remove(edit scheduler, edit rng, passing) { left = needed_by_others }
    allowed = 3 * (needed + left) + 1_000_000
    check(memory_of(scheduler) <= allowed, "memory follows the backlog, with the seed {seed}")
    passing = others.offer(edit scheduler, round << 53)
  }
}

// A backlog of any kind is cancelled or finishes, all but for a few jobs. Then those leave too.
fn any_backlog_is_emptied(seed: u32) {
  var rng = random.new(seed)
  var scheduler = Scheduler.new([2, 4, 7, 16, 64][rng.below(5)])
  jobs = random_batch(edit rng, 60_000).offer(edit scheduler, 0).sorted_by(it => it.primary.end)
  var done = 0
  for left in [250, 20, 0] {
    end = max(jobs.size - left, 0)
    _ = remove(edit scheduler, edit rng, jobs[done..end])
    done = end
    allowed = 500_000 + 10_000 * left
    check(memory_of(scheduler) < allowed, "a few jobs take little memory, with the seed {seed}")
  }
}

fn main() {
  cancelling_beside_a_backlog()
  finishing_beside_a_backlog()
  emptied()
  running_out()
  for seed in 0..50 { any_jobs_beside_any_backlog(u32(seed)) }
  for seed in 0..15 { any_backlog_is_emptied(u32(seed)) }
}
