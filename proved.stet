// What's true of any sequence of calls, and why sharing is safe. This file is only here for its
// proofs, so users can't import it.

import ./backupslots {
  Backups, ProcessorCount, Refusal, Scheduler, lookalikes_choose_alike, lookalikes_count_alike,
  lookalikes_displace_alike, lookalikes_restore_alike,
}
import ./booking {
  Booking, Job, Processor, can_coexist, is_in_admission_order, is_in_finishing_order, overlap,
}
import ./ticks { Tick }

pub type Call =
  | admit(Job)
  | advance_to(Tick)
  | fail_processor(Processor)
  | repair(Processor)
  | restore
  | cancel(List<Int>)

// An accepted job finishes by its deadline, whichever processor dies and whenever it does. The
// scheduler may have had any history, and `earlier` and `later` may be any calls but failures and
// requests to cancel that very job.
pub fn finishes_despite_one_failure(
  edit scheduler: Scheduler,
  job: Job,
  earlier: [Call],
  dead: Processor,
  later: [Call],
) -> Bool fails Refusal {
  proved require has_no_failure(earlier) and has_no_failure(later)
  proved require not asks_to_cancel(earlier, scheduler.totals.accepted)
  proved require not asks_to_cancel(later, scheduler.totals.accepted)
  claim if succeeds { result }

  booked = scheduler.admit(job)
  booked.job == job and protected_job_finishes(edit scheduler, booked, earlier, dead, later)
}

// So does any job that's restored, despite one further failure. `which` picks it from the answer.
pub fn restored_job_finishes_despite_one_failure(
  edit scheduler: Scheduler,
  which: Int,
  earlier: [Call],
  dead: Processor,
  later: [Call],
) -> Bool {
  proved require has_no_failure(earlier) and has_no_failure(later)
  claim result

  restored = scheduler.restore()
  booked = restored.get(which) else return true
  if asks_to_cancel(earlier, booked.id) or asks_to_cancel(later, booked.id) { return true }
  protected_job_finishes(edit scheduler, booked, earlier, dead, later)
}

fn protected_job_finishes(
  edit scheduler: Scheduler,
  booked: Booking,
  earlier: [Call],
  dead: Processor,
  later: [Call],
) -> Bool {
  proved require scheduler.booking(booked.id) == booked and booked.status == :protected
  proved require has_no_failure(earlier) and has_no_failure(later)
  proved require not asks_to_cancel(earlier, booked.id) and not asks_to_cancel(later, booked.id)
  claim result

  job = booked.job
  var latest = booked
  if finishes_during(edit scheduler, edit latest, earlier) {
    return latest == booked and booked.primary.end <= job.deadline
  }

  impact = scheduler.fail_processor(dead)
  spec kept = scheduler.booking(booked.id) else booked
  waiting = scheduler.bookings()
  prove waiting.has(kept)
  left = waiting.first_where(it => it.id == booked.id) else return false
  slot = left.running_slot()
  if slot.processor == dead or slot.end > job.deadline or impact.lost.has(booked) { return false }

  // If it has to run its backup, that's still to come.
  if slot != booked.primary and (slot != booked.backup or slot.start < scheduler.now) {
    return false
  }

  left.job == job and finishes_in_time(edit scheduler, left, later)
}

// Without a failure, a job is reported as finished by its deadline. It may be restored meanwhile,
// but then it ends no later than it would have.
fn finishes_in_time(edit scheduler: Scheduler, booked: Booking, calls: [Call]) -> Bool {
  proved require scheduler.booking(booked.id) == booked and has_no_failure(calls)
  proved require not asks_to_cancel(calls, booked.id)
  claim result

  var latest = copy booked
  has_finished = finishes_during(edit scheduler, edit latest, calls)
    or scheduler.advance_to(booked.job.deadline).has(latest)
  has_finished and latest.id == booked.id and latest.running_slot().end <= booked.running_slot().end
}

pub spec fn has_no_failure(calls: [Call]) -> Bool {
  every call in calls { call is not :fail_processor(_) }
}

pub fn asks_to_cancel(calls: [Call], id: Int) -> Bool {
  calls.any(call => call is :cancel(ids) and ids.has(id))
}

// Makes the calls until the job is reported as finished, and returns whether it was. The booking
// only changes if the job is reported as restored.
fn finishes_during(edit scheduler: Scheduler, edit booked: Booking, calls: [Call]) -> Bool {
  proved require scheduler.booking(booked.id) == booked and has_no_failure(calls)
  proved require not asks_to_cancel(calls, booked.id)
  claim result or scheduler.booking(booked.id) == booked
  claim booked == old booked or booked.restores(old booked)

  for call in calls {
    invariant scheduler.booking(booked.id) == booked

    match call {
      :admit(job) => _ = scheduler.admit(job) catch _ {}
      :advance_to(time) => if scheduler.advance_to(time).has(booked) { return true }
      :fail_processor(processor) => scheduler.fail_processor(processor)
      :repair(processor) => scheduler.repair(processor)
      :restore => {
        (id, restored) = (booked.id, scheduler.restore())
        spec kept = scheduler.booking(id) else booked
        prove kept == booked or restored.has(kept)
        if restored.first_where(it => it.id == id) is some(changed) { booked = changed }
      }
      :cancel(ids) => {
        // A job that isn't named is left alone.
        prove not ids.has(booked.id)
        scheduler.cancel(ids)
        prove scheduler.booking(booked.id) == booked
      }
    }
  }

  false
}

// No later call reports or lists a job that was cancelled, so it never finishes either. `which`
// picks it from the answer.
pub fn cancelled_job_is_never_seen_again(
  edit scheduler: Scheduler,
  ids: [Int],
  which: Int,
  later: [Call],
) -> Bool {
  claim result

  cancelled = scheduler.cancel(ids)
  id = (cancelled.get(which) else return true).id
  for call in later {
    invariant scheduler.booking(id) is none and 0 <= id < scheduler.totals.accepted

    if news_of(edit scheduler, call, id) != :nothing { return false }
  }

  not lists(scheduler.bookings(), id)
}

// After any history, an accepted job is either still listed, or has been reported by just one call
// as finished, lost or cancelled. No other id has been either.
pub fn job_ends_just_once(
  processors: ProcessorCount,
  backups: Backups,
  calls: [Call],
  id: Int,
) -> Bool {
  claim result

  var scheduler = Scheduler.new(processors, backups), endings = 0
  for call in calls {
    invariant endings + Int(scheduler.booking(id) is not none)
      == Int(0 <= id < scheduler.totals.accepted)

    endings += Int(news_of(edit scheduler, call, id) == :ended)
  }

  waiting = scheduler.bookings()
  prove if scheduler.booking(id) is some(booked) { waiting.has(booked) }
  endings + Int(lists(waiting, id)) == Int(0 <= id < scheduler.totals.accepted)
}

// What a call's answer says of a job: that it has new slots or fewer, or else that it has finished,
// is lost or is cancelled.
type News = nothing | changed | ended

// Makes a call, and returns what its answer says of the job with this id.
fn news_of(edit scheduler: Scheduler, call: Call, id: Int) -> News {
  spec was_waiting = (old scheduler).booking(id) is not none
  claim (result == :ended) == (was_waiting and scheduler.booking(id) is none)
  claim result != :changed or scheduler.booking(id) is not none
  claim scheduler.totals.accepted >= old scheduler.totals.accepted
  claim (not was_waiting and scheduler.booking(id) is not none)
    == (old scheduler.totals.accepted <= id < scheduler.totals.accepted)

  match call {
    :admit(job) => if admission(edit scheduler, job) is :booked(it) and it.id == id {
      return :changed
    }
    :advance_to(time) => if lists(scheduler.advance_to(time), id) { return :ended }
    :fail_processor(processor) => {
      impact = scheduler.fail_processor(processor)
      prove impact.describes(id, (old scheduler).booking(id), scheduler.booking(id))
      prove if (old scheduler).booking(id) is some(was) {
        impact.lost.has(was) == (scheduler.booking(id) is none)
      }

      if lists(impact.lost, id) { return :ended }
      if lists(impact.activated, id) or lists(impact.unprotected, id) { return :changed }
    }
    :repair(processor) => scheduler.repair(processor)
    :restore => if lists(scheduler.restore(), id) { return :changed }
    :cancel(ids) => if lists(scheduler.cancel(ids), id) { return :ended }
  }

  :nothing
}

fn lists(bookings: [Booking], id: Int) -> Bool { bookings.any(it => it.id == id) }

// After a refusal, every call gets the answer that it would have if the job had never been offered.
pub fn refusal_changes_no_answer(scheduler: Scheduler, job: Job, later: [Call]) -> Bool {
  claim result

  var asked = copy scheduler, untouched = copy scheduler
  if admission(edit asked, job) is :booked(_) { return true }
  for call in later {
    // The refusal only changed the shortcuts, and no call can tell.
    invariant asked.looks_like(untouched)

    if not answer_alike(edit asked, edit untouched, call) { return false }
  }

  proof lookalikes_count_alike(asked, untouched)
  are_same(asked.bookings(), untouched.bookings())
    and asked.totals == untouched.totals
    and asked.unprotected_count == untouched.unprotected_count
    and asked.processor_count() == untouched.processor_count()
    and asked.now == untouched.now
    and every it in 0..asked.processor_count() { asked.is_working(it) == untouched.is_working(it) }
}

type Admission = booked(Booking) | refused(Refusal)

inline fn admission(edit scheduler: Scheduler, job: Job) -> Admission {
  :booked(scheduler.admit(job) catch refusal { return :refused(refusal) })
}

// Makes a call of two schedulers, and returns whether they gave the same answer.
fn answer_alike(edit a: Scheduler, edit b: Scheduler, call: Call) -> Bool {
  proved require a.looks_like(b)
  claim result and a.looks_like(b)

  match call {
    :admit(job) => {
      proof lookalikes_choose_alike(a, b, job)
      admission(edit a, job) == admission(edit b, job)
    }
    :advance_to(time) => are_same(a.advance_to(time), b.advance_to(time))
    :fail_processor(processor) => {
      proof lookalikes_displace_alike(a, b, processor)
      (first, second) = (a.fail_processor(processor), b.fail_processor(processor))
      prove every id: Int { a.booking(id) == b.booking(id) }
      prove every it: Booking {
        first.activated.has(it) == second.activated.has(it)
          and first.unprotected.has(it) == second.unprotected.has(it)
          and first.lost.has(it) == second.lost.has(it)
      } by {
        prove first.describes(it.id, (old a).booking(it.id), a.booking(it.id))
        prove second.describes(it.id, (old a).booking(it.id), a.booking(it.id))
      }

      are_same(first.activated, second.activated)
        and are_same(first.unprotected, second.unprotected)
        and are_same(first.lost, second.lost)
    }
    :repair(processor) => {
      a.repair(processor)
      b.repair(processor)
      true
    }
    :restore => {
      (first, second) = (a.restore(), b.restore())
      proof lookalikes_restore_alike(old a, old b, a, b)
      are_same(first, second)
    }
    :cancel(ids) => are_same(a.cancel(ids), b.cancel(ids))
  }
}

fn are_same(a: [Booking], b: [Booking]) -> Bool {
  proved require are_sorted_alike(a, b)
  claim result and a == b

  proof sorted_alike_are_equal(a, b, min(a.size, b.size))
  a == b
}

spec fn are_sorted_alike(a: [Booking], b: [Booking]) -> Bool {
  (every it: Booking { a.has(it) == b.has(it) })
    and ((is_in_admission_order(a) and is_in_admission_order(b))
      or (is_in_finishing_order(a) and is_in_finishing_order(b)))
}

proof fn sorted_alike_are_equal(a: [Booking], b: [Booking], count: Int) {
  require are_sorted_alike(a, b), 0 <= count <= min(a.size, b.size)
  decreases count
  claim every at in 0..=count { a.get(at) == b.get(at) }

  if count > 0 { sorted_alike_are_equal(a, b, count - 1) }
}

// Whichever processor dies, a protected job is left with a whole slot elsewhere, in time.
pub proof fn survives_any_failure(booked: Booking, dead: Processor, is_displaced: Bool) {
  require booked.status == :protected
  claim booked.after_failure(dead, is_displaced) is some(after)
    and after.id == booked.id
    and after.running_slot().processor != dead
    and after.running_slot().start >= booked.primary.start
    and after.running_slot().end == after.running_slot().start + booked.job.length
    and after.running_slot().end <= booked.job.deadline
}

// A protected job gives up just the slot that the failure took, if it took one, and nothing moves.
pub proof fn loses_only_what_was_taken(booked: Booking, dead: Processor, is_displaced: Bool) {
  require booked.status == :protected
  claim booked.after_failure(dead, is_displaced) is some(after)
    and (after.job, after.primary, after.backup) == (booked.job, booked.primary, booked.backup)
    and (after.status == :backup_only) == (booked.primary.processor == dead)
    and (after.status != :primary_only or booked.backup.processor == dead or is_displaced)
}

// A job with one slot left keeps it, unless that slot's own processor dies.
pub proof fn last_slot_is_kept(booked: Booking, dead: Processor, is_displaced: Bool) {
  require booked.status != :protected, booked.running_slot().processor != dead
  claim booked.after_failure(dead, is_displaced) == booked
}

// Whichever processor dies, two jobs that keep the overlap rule still do, and so don't end up
// needing the same time. That goes for jobs with one slot or two, and so for any number of
// failures.
pub proof fn one_failure_never_needs_both(
  a: Booking,
  b: Booking,
  dead: Processor,
  is_a_displaced: Bool,
  is_b_displaced: Bool,
) {
  require can_coexist(a, b)
  require is_a_displaced or not b.displaces(a, dead), is_b_displaced or not a.displaces(b, dead)
  claim if a.after_failure(dead, is_a_displaced) is some(first)
      and b.after_failure(dead, is_b_displaced) is some(second) {
    can_coexist(first, second) and not overlap(first.running_slot(), second.running_slot())
  }
}
