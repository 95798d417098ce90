// Runs the scheduler through long histories of arrivals, failures and repairs.

import backupslots { Booking, Job, Refusal, Scheduler }
import random
import ./plain { Plain, PlainJob, overlap }

type Step = arrive(Job) | wait(Int) | kill(Size) | repair(Size)

// Generated lists are too short to fill a schedule, so histories are drawn from a seed. Some jobs
// were ready in the past, and some can't meet their deadlines.
fn random_step(edit rng: random.Rng, now: Int, processors: Size) -> Step {
  match rng.below(40) {
    0 => :kill(rng.below(processors))
    1..=4 => :repair(rng.below(processors))
    5..=12 => :wait(rng.below(5))
    else => {
      ready = max(now - 2 + rng.below(12), 0)
      :arrive(Job { ready, length: 1 + rng.below(5), deadline: ready + rng.below(24) })
    }
  }
}

fn as_plain(booking: Booking) -> PlainJob {
  PlainJob {
    id: booking.id,
    primary: if booking.status == :backup_only { none } else { booking.primary },
    backup: if booking.status == :primary_only { none } else { booking.backup },
  }
}

fn refusal_of(edit scheduler: Scheduler, job: Job) -> Refusal? {
  _ = scheduler.admit(job) catch refusal { return refusal }
  none
}

test "it does just what the plain scheduler does" (seed: u32, may_share: Bool) {
  set_time_limit(120s)
  var rng = random.new(seed)
  processors = 2 + rng.below(4)
  var scheduler = Scheduler.new(processors, if may_share { :shared } else { :separate })
  var plain = Plain { is_working: List.filled(processors, true), may_share }

  for _ in 0..120 {
    match random_step(edit rng, plain.now, processors) {
      :arrive(job) => expect refusal_of(edit scheduler, job) == plain.admit(job)
      :wait(ticks) => {
        var finished = List<PlainJob>()
        for _ in 0..ticks { finished.append(plain.tick()) }
        expect scheduler.advance_to(plain.now).map(as_plain) == finished
      }
      :kill(processor) => {
        before = copy plain.jobs
        plain.kill(processor)
        impact = scheduler.fail_processor(processor)
        changed = plain.jobs.filter(job => not before.has(job))
        expect impact.activated.map(as_plain) == changed.filter(job => job.primary is none)
        expect impact.unprotected.map(as_plain) == changed.filter(job => job.backup is none)
        expect impact.lost.map(as_plain)
          == before.filter(job => { not plain.jobs.any(kept => kept.id == job.id) })
      }
      :repair(processor) => {
        plain.is_working[processor] = true
        scheduler.repair(processor)
      }
    }

    expect scheduler.bookings().map(as_plain) == plain.jobs and scheduler.totals == plain.totals
  }
}

// This looks only at what ran, and knows nothing of how slots are chosen or shared.
test "a job that lives through at most one failure runs alone, in full and on time" (seed: u32) {
  set_time_limit(120s)
  var rng = random.new(seed)
  processors = 2 + rng.below(5)
  var scheduler = Scheduler.new(processors), jobs = List<Job>(), finished = List<Booking>()
  var failures_seen = List<Int>(), lost = List<Int>()

  // Each is a processor, when it died, and when it was repaired if it has been.
  var outages = List<(Size, Int, Int?)>()

  for _ in 0..200 {
    match random_step(edit rng, scheduler.now, processors) {
      :arrive(job) => if refusal_of(edit scheduler, job) is none {
        jobs.push(Job { ..job, ready: max(job.ready, scheduler.now) })
        failures_seen.push(0)
      }
      :wait(ticks) => finished.append(scheduler.advance_to(scheduler.now + ticks))
      :kill(processor) => if scheduler.is_working(processor) {
        for booking in scheduler.bookings() { failures_seen[booking.id] += 1 }
        outages.push((processor, scheduler.now, none))
        lost.append(scheduler.fail_processor(processor).lost.map(it => it.id))
      }
      :repair(processor) => {
        scheduler.repair(processor)
        for edit outage in outages {
          if outage.0 == processor and outage.2 is none { outage.2 = scheduler.now }
        }
      }
    }
  }

  finished.append(scheduler.advance_to(Int.max_value()))
  expect lost.all(id => failures_seen[id] >= 2)
  expect (finished.map(it => it.id) + lost).sorted() == List.filled_by(jobs.size, id => id)

  for index, booking in finished {
    (job, ran) = (jobs[booking.id], booking.running_slot())
    expect job.ready <= ran.start and ran.end == ran.start + job.length and ran.end <= job.deadline
    expect not finished[..index].any(other => overlap(other.running_slot(), ran))
    expect outages.all(((processor, died, repaired)) => {
      processor != ran.processor or ran.end <= died or (repaired is some(at) and at <= ran.start)
    })
  }
}
