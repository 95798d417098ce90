// Runs the scheduler through long random histories. Its answers are compared with two models', and
// what ran is checked without a model.

import backupslots { Booking, Job, Refusal, Scheduler }
import random
import ./helpers/checks { refusal_of }
import ./helpers/mixes { Mix, Step, later, mixes, small_mix }
import ./plain { Plain, PlainJob, overlap }
import ./sweep

fn ids_by_age(scheduler: Scheduler, ages: [Int]) -> List<Int> {
  ages.map(age => scheduler.totals.accepted - age)
}

fn as_plain(booking: Booking) -> PlainJob {
  PlainJob {
    id: booking.id,
    primary: if booking.status == :backup_only { none } else { booking.primary },
    backup: if booking.status == :primary_only { none } else { booking.backup },
  }
}

fn kill_in_both(edit scheduler: Scheduler, edit plain: Plain, processor: Size) {
  before = copy plain.jobs
  plain.kill(processor)
  impact = scheduler.fail_processor(processor)
  changed = plain.jobs.filter(job => not before.has(job))
  expect impact.activated.map(as_plain) == changed.filter(job => job.primary is none)
  expect impact.unprotected.map(as_plain) == changed.filter(job => job.backup is none)
  expect impact.lost.map(as_plain)
    == before.filter(job => { not plain.jobs.any(kept => kept.id == job.id) })
}

// The models keep their jobs alike, but each has its own way to find slots and to pass time.
type Model = every_tick | sweep

fn Model.admit(self, edit plain: Plain, job: Job) -> Refusal? {
  match self {
    :every_tick => plain.admit(job)
    :sweep => sweep.admit(edit plain, job)
  }
}

fn Model.restore(self, edit plain: Plain) -> List<PlainJob> {
  match self {
    :every_tick => plain.restore()
    :sweep => sweep.restore(edit plain)
  }
}

fn Model.advance_to(self, edit plain: Plain, time: Int) -> List<PlainJob> {
  match self {
    :every_tick => {
      var finished = List<PlainJob>()
      while plain.now < time { finished.append(plain.tick()) }
      finished
    }
    :sweep => sweep.advance_to(edit plain, time)
  }
}

fn Model.admit_in_both(self, edit scheduler: Scheduler, edit plain: Plain, job: Job) {
  expected = @admit(edit plain, job)
  booked = scheduler.admit(job) catch refusal {
    expect refusal == expected
    return
  }

  expect expected is none and as_plain(booked) == plain.jobs.last()
}

// Takes a step in the scheduler and in the model, and compares their answers and their jobs.
fn Model.compare_step(self, edit scheduler: Scheduler, edit plain: Plain, step: Step) {
  match step {
    :arrive(job) => @admit_in_both(edit scheduler, edit plain, job)
    :wait(ticks) => {
      time = later(plain.now, ticks)
      expect scheduler.advance_to(time).map(as_plain) == @advance_to(edit plain, time)
    }
    :kill(processor) => kill_in_both(edit scheduler, edit plain, processor)
    :repair(processor) => {
      plain.is_working[processor] = true
      scheduler.repair(processor)
    }
    :restore => expect scheduler.restore().map(as_plain) == @restore(edit plain)
    :cancel(ages) => {
      ids = ids_by_age(scheduler, ages)
      expect scheduler.cancel(ids).map(as_plain) == plain.cancel(ids)
    }
  }

  expect scheduler.bookings().map(as_plain) == plain.jobs and scheduler.totals == plain.totals
  expect scheduler.unprotected_count == plain.jobs.count(it => it.has_one_slot())
}

fn Model.compare(self, mix: Mix, may_share: Bool, edit rng: random.Rng, steps: Int) {
  var scheduler = Scheduler.new(mix.processors, if may_share { :shared } else { :separate })
  var plain = Plain { is_working: List.filled(mix.processors, true), may_share, now: mix.start }
  scheduler.advance_to(mix.start)
  for _ in 0..steps {
    @compare_step(edit scheduler, edit plain, mix.random_step(edit rng, plain.now))
  }

  // Only a sweep can get to the end of time.
  if self == :sweep {
    @compare_step(edit scheduler, edit plain, :wait(Int.max_value()))
  }
}

test "it does just what the plain scheduler does" (seed: u32, may_share: Bool) {
  set_time_limit(120s)
  var rng = random.new(seed)
  mix = small_mix(2 + rng.below(4)).each_variant()
  Model.every_tick.compare(mix, may_share, edit rng, 120)
}

fn compare_with_sweep(mix: Mix, seed: u32, steps: Int) {
  var rng = random.new(seed)
  may_share = rng.below(4) > 0
  Model.sweep.compare(mix, may_share, edit rng, steps)
}

test "it agrees with a sweep on a long history of each kind" {
  set_time_limit(120s)
  mix = each(mixes).each_variant()
  compare_with_sweep(mix, 1, 1500)
}

test "it agrees with a sweep on histories of any kind" (seed: u32) {
  set_time_limit(120s)
  mix = mixes[seed % mixes.size].each_variant()
  compare_with_sweep(mix, seed, 200)
}

// Restores, and checks that jobs only gain slots. Returns the jobs that were restored.
fn checked_restore(edit scheduler: Scheduler) -> List<Booking> {
  before = scheduler.bookings()
  restored = scheduler.restore()
  after = scheduler.bookings()
  expect after.map(it => (it.id, it.job)) == before.map(it => (it.id, it.job))

  var changed = List<Booking>()
  for at, booking in after {
    if booking == before[at] { continue }
    kept = before[at].running_slot()
    expect before[at].status != :protected and booking.status == :protected
    expect kept == booking.primary or kept == booking.backup
    expect booking.running_slot().end <= kept.end
    changed.push(booking)
  }

  // Nothing is left that a second request could do.
  expect restored == changed and scheduler.restore().is_empty()
  restored
}

// Cancels, and checks that only jobs that were named and aren't running are gone, and that the
// others are as they were. Returns the ids of those that are gone.
fn checked_cancel(edit scheduler: Scheduler, ids: [Int]) -> List<Int> {
  before = scheduler.bookings()
  cancelled = scheduler.cancel(ids)
  expect (scheduler.bookings() + cancelled).sorted_by(it => it.id) == before
  expect cancelled.all(it => ids.has(it.id) and it.running_slot().start >= scheduler.now)
  cancelled.map(it => it.id)
}

// Checks that a job that lives through at most one failure runs alone, in full and on time, unless
// it's cancelled, and that every job ends in just one way. The count of failures starts again when
// a job is restored. This looks only at what ran, and knows nothing of how slots are chosen or
// shared. Returns the jobs that finished.
fn check_what_ran(mix: Mix, edit rng: random.Rng, steps: Int) -> List<Booking> {
  var scheduler = Scheduler.new(mix.processors), jobs = List<Job>(), finished = List<Booking>()
  var failures_seen = List<Int>(), lost = List<Int>(), cancelled = List<Int>()

  // Each is a processor, when it died, and when it was repaired if it has been.
  var outages = List<(Size, Int, Int?)>()

  for _ in 0..steps {
    match mix.random_step(edit rng, scheduler.now) {
      :arrive(job) => if refusal_of(edit scheduler, job) is none {
        jobs.push(Job { ..job, ready: max(job.ready, scheduler.now) })
        failures_seen.push(0)
      }
      :wait(ticks) => finished.append(scheduler.advance_to(later(scheduler.now, ticks)))
      :kill(processor) => if scheduler.is_working(processor) {
        for booking in scheduler.bookings() { failures_seen[booking.id] += 1 }
        outages.push((processor, scheduler.now, none))
        lost.append(scheduler.fail_processor(processor).lost.map(it => it.id))
      }
      :repair(processor) => {
        scheduler.repair(processor)
        for edit outage in outages {
          if outage.0 == processor and outage.2 is none { outage.2 = scheduler.now }
        }
      }
      :restore => for booking in checked_restore(edit scheduler) { failures_seen[booking.id] = 0 }
      :cancel(ages) => {
        ids = ids_by_age(scheduler, ages)
        cancelled.append(checked_cancel(edit scheduler, ids))
      }
    }
  }

  finished.append(scheduler.advance_to(Int.max_value()))
  expect lost.all(id => failures_seen[id] >= 2)
  expect (finished.map(it => it.id) + lost + cancelled).sorted()
    == List.filled_by(jobs.size, id => id)

  for index, booking in finished {
    (job, ran) = (jobs[booking.id], booking.running_slot())
    expect job.ready <= ran.start and ran.end == ran.start + job.length and ran.end <= job.deadline
    expect not finished[..index].any(other => overlap(other.running_slot(), ran))
    expect outages.all(((processor, died, repaired)) => {
      processor != ran.processor or ran.end <= died or (repaired is some(at) and at <= ran.start)
    })
  }

  finished
}

test "a job that lives through at most one failure runs alone, in full and on time" (seed: u32) {
  set_time_limit(120s)
  var rng = random.new(seed)
  mix = small_mix(2 + rng.below(7)).each_variant()
  _ = check_what_ran(mix, edit rng, 200)
}

test "jobs run alone and on time in histories of any kind" (seed: u32) {
  set_time_limit(120s)
  var rng = random.new(seed)
  mix = mixes[seed % mixes.size].each_variant()
  _ = check_what_ran(mix, edit rng, 400)
}

test "jobs run alone and on time across banks, on narrow pages and wide ones" {
  set_time_limit(120s)

  // A bank has at most 16 processors, and a job of over 8,000 ticks needs wide pages.
  (longest, is_wide) = each((8000, false), (8100, true), (1 << 40, true))

  // It takes extra arrivals to fill the first bank, and extra failures to call on enough backups.
  // Only about one of those in 1,500 steps spills into the second bank, so it needs a long run.
  mix = Mix { processors: 20, longest, notice: 4 * longest, pace: :crowded }.each_variant()
  var rng = random.new(1)
  finished = check_what_ran(mix, edit rng, 10_000)
  expect finished.any(it => it.job.length > 8000) == is_wide

  on_backup = finished.filter(it => it.status == :backup_only)
  expect on_backup.any(it => it.primary.processor < 16 and it.backup.processor >= 16)
  expect on_backup.any(it => it.primary.processor >= 16 and it.backup.processor < 16)
}
