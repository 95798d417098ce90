// A scheduler whose jobs meet their deadlines even if a processor dies.
//
// Each job gets a primary slot, and a later backup slot on another processor. Backups share time
// when their primaries are on different processors, since one failure can't need both.

pub module

part proofs/backupslots, proofs/counting, proofs/restore_call

import ./agenda { Agenda }
import ./booking { can_coexist, is_safe_pair, is_unprotected, share_backups }
import ./budget { Budget, Usage }
import ./choice { Placement, is_choice }
import ./failure { Failure }
import ./ticks
import ./far_search { Shortcuts }
import ./free_time { Ticks, all_ticks, count_held }
import ./page { Held, Purpose, backups_of, outright }
import ./placement { running }
import ./restore_rounds { are_from, are_in_step }
import ./restore_rule {
  Schedule, restoring_has_one_outcome, restoring_only_adds_slots, round_begins, round_skips,
}
import ./timetable { Timetable, shortcuts_stay_right }

pub type Tick = ticks.Tick
pub type Length = ticks.Length
pub type Processor = booking.Processor
pub type Job = booking.Job
pub type Slot = booking.Slot
pub type Status = booking.Status
pub type Booking = booking.Booking
pub type Backups = placement.Backups
pub type Impact = failure.Impact

// A backup needs a second processor.
pub type ProcessorCount = Size where it >= 2

// Why a job wasn't accepted.
pub type Refusal = too_tight | too_few_processors | no_room

Refusal is Shown {
  fn text(self) -> Text {
    match self {
      :too_tight => "there isn't time to run the job twice before its deadline"
      :too_few_processors => "fewer than two processors are working"
      :no_room => "no primary and backup fit around the other reservations"
    }
  }
}

// Counts since the scheduler was made. Ticks are summed over all processors, so they can pass an
// Int's limit.
pub data Totals {
  accepted: Int = 0,
  finished_on_primary: Int = 0,
  finished_on_backup: Int = 0,
  lost: Int = 0,
  cancelled: Int = 0,
  restorations: Int = 0,  // A job counts each time that it's restored.
  backup_ticks: i128 = 0,  // The length of all the backups that were booked.
  saved_ticks: i128 = 0,  // The part of that which other backups already held, and so cost nothing.
}

fn Totals.waiting(self) -> Int {
  @accepted - @finished_on_primary - @finished_on_backup - @lost - @cancelled
}

spec fn Totals.admissions(self) -> (Int, i128, i128) { (@accepted, @backup_ticks, @saved_ticks) }

spec fn Totals.endings(self) -> (Int, Int, Int, Int) {
  (@finished_on_primary, @finished_on_backup, @lost, @cancelled)
}

pub type Scheduler {
  pub readonly now: Tick = 0,
  pub readonly totals: Totals = Totals {},
  pub readonly unprotected_count: Int = 0,  // The waiting or running jobs that have only one slot.
  backups: Backups,
  timetable: Timetable,
  shortcuts: List<Shortcuts>,  // For each processor, what earlier searches have learned.
  dead: Set<Processor> = Set(),
  pending: Agenda,
  budget: Budget = Budget.new(),
}
  claim @pending.clock == @now and @totals.accepted >= 0
  // No job is still waiting once its slot is over, so none is at its deadline.
  claim every id: Int {
    if @pending.get(id) is some(booked) {
      0 <= id < @totals.accepted and @now < booked.running_slot().end
    }
  }
  claim @unprotected_count == count_jobs(:unprotected, @pending, @totals.accepted)
  // Each accepted job is counted just once: as waiting or running, finished, lost or cancelled.
  claim @totals.accepted
    == count_jobs(:waiting, @pending, @totals.accepted)
      + @totals.finished_on_primary
      + @totals.finished_on_backup
      + @totals.lost
      + @totals.cancelled
  // Every two jobs keep the overlap rule, so no processor is asked to run two at once.
  claim every id: Int {
    every other: Int {
      if id != other and @pending.get(id) is some(a) and @pending.get(other) is some(b) {
        can_coexist(a, b) and (@backups == :shared or not share_backups(a, b))
      }
    }
  }
  // No job has a slot on a dead processor.
  claim every id: Int {
    if @pending.get(id) is some(booked) {
      @timetable.is_open(booked.running_slot().processor)
        and (booked.status != :protected or @timetable.is_open(booked.backup.processor))
    }
  }
  claim every it: Processor {
    @timetable.is_open(it) == (it < @shortcuts.size and not @dead.has(it))
  }
  claim every it in @dead { it < @shortcuts.size }
  // The time that's reserved is just what those jobs hold, so a success frees its backup at once.
  claim is_timetable_of(@timetable, @pending, @backups)
  claim every id: Int {
    if @pending.get(id) is some(booked) { @timetable.has_no_rival(running(booked)) }
  }
  // Every job fits again when the timetable is rewritten in the same form.
  claim every id: Int {
    if @pending.get(id) is some(booked) { @timetable.can_hold(booked.job.length) }
  }
  // Each tree has just the free time that the timetable does.
  claim @timetable.is_followed_by(@shortcuts, @now)
  claim every method {
    @processor_count() == (old self).processor_count() and @backups == old @backups
  }
  claim every method except [advance_to] { @now == old @now }
  claim every method except [fail_processor, repair] { identical(@dead, old @dead) }

// From now on, the timetable has the reservations of these jobs and no others.
spec fn is_timetable_of(timetable: Timetable, jobs: Agenda, backups: Backups) -> Bool {
  every time: Tick {
    every it: Held {
      time < jobs.clock
        or timetable.holds(time, it) == (it.span.has(time) and is_booked(jobs, backups, it))
    }
  }
}

spec fn is_booked(jobs: Agenda, backups: Backups, held: Held) -> Bool {
  any id: Int {
    jobs.get(id) is some(booked) and backups.reserves(booked, held)
  }
}

// All the jobs that are waiting or running, or just those that have only one slot.
spec type Kind = waiting | unprotected

spec fn Kind.has(self, job: Booking?) -> Bool {
  if self == :waiting { job is not none } else { is_unprotected(job) }
}

// Counts the jobs of a kind, by looking at every id that has been given out.
spec fn count_jobs(kind: Kind, jobs: Agenda, accepted: Int) -> Int {
  opaque
  range_list(0, accepted).count(id => kind.has(jobs.get(id)))
}

// The job with this id, if it's waiting or running.
pub spec fn Scheduler.booking(self, id: Int) -> Booking? { @pending.get(id) }

// If one job in this many is cancelled at once, keeping the trees up to date could cost several
// times as much as a failure. So they're dropped, as they are by a failure.
const mass_cancellation_ratio = 16

// Returns a scheduler at tick 0, whose processors are all idle.
pub fn Scheduler.new(processors: ProcessorCount, backups: Backups = :shared) -> Scheduler {
  claim result.now == 0 and result.processor_count() == processors and result.dead.is_empty()
  claim result.backups == backups and every id: Int { result.booking(id) is none }
  claim result.totals.admissions() == (0, 0, 0) and result.totals.endings() == (0, 0, 0, 0)
  claim result.totals.restorations == 0

  Scheduler {
    backups,
    timetable: Timetable.new(processors),
    shortcuts: List.filled(processors, Shortcuts.new()),
    pending: Agenda.new(),
  }
}

// The job could be given these slots now.
pub spec fn Scheduler.can_book(self, job: Job, primary: Slot, backup: Slot) -> Bool {
  opaque

  claim if result {
    is_safe_pair(job, primary, backup)
      and primary.start >= @now
      and @is_up(primary)
      and @is_up(backup)
  }

  is_safe_pair(job, primary, backup)
    and primary.start >= @now
    and @is_up(primary)
    and @is_up(backup)
    and every id: Int {
      if @booking(id) is some(other) {
        new = Booking.new(@totals.accepted, job, primary, backup)
        can_coexist(new, other) and (@backups == :shared or not share_backups(new, other))
      }
    }
}

spec fn Scheduler.is_up(self, slot: Slot) -> Bool {
  slot.processor < @processor_count() and not @dead.has(slot.processor)
}

// Counts the ticks of a slot that jobs already hold.
pub spec fn Scheduler.shared_in(self, slot: Slot) -> Int {
  count_held(@free_ticks(slot.processor), slot.start, slot.end)
}

// This is where the rule in choice.stet puts the job, or none if it refuses it.
internal spec fn Scheduler.would_choose(self, job: Job, found: Placement?) -> Bool {
  opaque

  claim if result and found is some(it) {
    @can_book(job, it.primary, it.backup) and it.shared == @shared_in(it.backup)
  }

  is_choice(found, (primary, backup) => @can_book(job, primary, backup), slot => @shared_in(slot))
}

// Books a primary and a backup for a job that arrives now, or fails and changes nothing but the
// shortcuts, which no answer depends on.
pub fn Scheduler.admit(edit self, job: Job) -> Booking fails Refusal {
  claim (fails :too_tight) == (max(job.ready, old @now) + 2 * job.length > job.deadline)
  claim (fails :too_few_processors)
    == (not fails :too_tight and @processor_count() - @dead.size < 2)
  claim if fails {
    identical(Scheduler { ..self, shortcuts: old @shortcuts }, old self)
      and @processor_count() == (old self).processor_count()
  }

  claim if succeeds {
    result.job == job and result.status == :protected and result.primary.start >= old @now
  }

  // The answer depends only on the jobs that are booked and the processors that are working. In
  // particular, a job is only refused if nothing fits.
  claim if fails { (old self).would_choose(job, none) }
  claim if succeeds {
    (old self).would_choose(job, Placement {
      primary: result.primary,
      backup: result.backup,
      shared: (old self).shared_in(result.backup),
    })
  }

  // An accepted job gets the next id, and no other job changes.
  claim if succeeds {
    result.id == old @totals.accepted and every id: Int {
      @booking(id) == if id == result.id { result } else { (old self).booking(id) }
    }
  }

  claim if succeeds {
    @totals.accepted == old @totals.accepted + 1
      and @totals.backup_ticks == old @totals.backup_ticks + job.length
      and @totals.saved_ticks == old @totals.saved_ticks + (old self).shared_in(result.backup)
      and @totals.endings() == (old @totals).endings()
      and @totals.restorations == old @totals.restorations
  }

  found = @choose(job)
  if not @timetable.suits(job.length) { @rewrite(widen: true) }

  booked = Booking.new(@totals.accepted, job, found.primary, found.backup)
  @book(booked)
  @totals.backup_ticks += job.length
  @totals.saved_ticks += found.shared
  booked
}

inline fn Scheduler.choose(edit self, job: Job) -> Placement fails Refusal {
  claim identical(Scheduler { ..self, shortcuts: old @shortcuts }, old self)
  claim (fails :too_tight) == (max(job.ready, @now) + 2 * job.length > job.deadline)
  claim (fails :too_few_processors)
    == (not fails :too_tight and @processor_count() - @dead.size < 2)
  claim if succeeds {
    (old self).would_choose(job, result)
  } else {
    (old self).would_choose(job, none)
  }

  proof quick_refusals_are_right(self, job)
  if (job.deadline - max(job.ready, @now)) / 2 < job.length { fail :too_tight }
  if @processor_count() - @dead.size < 2 { fail :too_few_processors }

  // The searches rely on the overlap rule, so this is where it keeps itself true.
  prove @timetable.is_tidy(@now)
  found = @timetable.place(edit @shortcuts, @backups, job, @now)
  proof timetable_chooses_by_the_rule(old self, job, found)
  found else fail :no_room
}

inline fn Scheduler.book(edit self, booked: Booking) {
  proved require booked.id == @totals.accepted and booked.status == :protected
  proved require @can_book(booked.job, booked.primary, booked.backup)
    and @timetable.can_hold(booked.job.length)
  claim @totals == Totals { ..old @totals, accepted: old @totals.accepted + 1 }
  claim every id: Int {
    @booking(id) == if id == booked.id { booked } else { (old self).booking(id) }
  }

  proof room_is_the_same(self, booked)
  proof free_time_keeps_the_rule(self, booked)
  @timetable.book(edit @shortcuts, @backups, booked)
  @pending.add(booked)
  proof admission_keeps_count(old @pending, @pending, @totals.accepted)
  @totals.accepted += 1
}

// Writes the timetable afresh from the jobs. With `widen`, it takes the form that suits any jobs,
// and keeps that from then on.
fn Scheduler.rewrite(edit self, widen: Bool = false) {
  claim (@timetable is :long(_) or not widen) and identical(@pending, old @pending)

  is_long = widen or @timetable is :long(_)
  var timetable = if is_long {
    Timetable.new_long(@processor_count())
  } else {
    Timetable.new(@processor_count())
  }

  for processor in 0..@processor_count() {
    invariant (timetable is :long(_) or not is_long) and timetable.is_empty()

    // The processors so far are open just if they were before.
    invariant every it: Processor {
      timetable.is_open(it)
        == if it < processor { @timetable.is_open(it) } else { it < @processor_count() }
    }

    timetable.set_open(processor, @is_working(processor))
  }

  // The old pages are freed before the new ones are written.
  @timetable = timetable
  @shortcuts.fill(Shortcuts.new())
  bookings = @pending.bookings()
  for done, booked in bookings {
    invariant @timetable.is_followed_by(@shortcuts, @now)

    // It has the same processors, and the reservations of the jobs so far.
    invariant (@timetable is :long(_) or not is_long)
      and every it: Processor { @timetable.is_open(it) == (old @timetable).is_open(it) }
    invariant every time: Tick {
      every it: Held {
        @timetable.holds(time, it)
          == (it.span.has(time) and any at in 0..done { @backups.reserves(bookings[at], it) })
      }
    }

    proof reservations_are_apart(old self, booked)
    @timetable.book(edit @shortcuts, @backups, booked)
  }

  prove every it: Held {
    is_booked(@pending, @backups, it) == any booked in bookings { @backups.reserves(booked, it) }
  }

  @budget.note_rewritten(Usage.measure(@timetable, @totals.waiting()))
}

// Frees the memory of jobs that have ended.
fn Scheduler.sweep(edit self) {
  claim @totals == old @totals and every id: Int { @booking(id) == (old self).booking(id) }

  @pending.shrink()
  proof same_jobs_count_alike(old @pending, @pending, @totals.accepted)
  @timetable.forget_until(edit @shortcuts, @now)
  @budget.note_swept()

  // That only frees the past for reuse, and a released slot can leave an empty page far ahead.
  if not @budget.needs_measuring(@timetable, @totals.waiting()) { return }
  usage = Usage.measure(@timetable, @totals.waiting())
  if @budget.needs_rewrite(usage) { @rewrite() } else { @budget.note_measured(usage) }
}

// Runs the processors until `time`, which can't be in the past. Returns the jobs that finished, in
// the order that they did. A job that succeeds releases its backup.
pub fn Scheduler.advance_to(edit self, time: Tick) -> ignorable List<Booking> {
  require time >= @now
  claim @now == time and booking.is_in_finishing_order(result)

  // Just the jobs whose slots are over are reported, and the others stay as they were.
  claim every done: Booking {
    result.has(done) == ((old self).booking(done.id) == done and done.running_slot().end <= time)
  }

  claim every id: Int {
    @booking(id)
      == if (old self).booking(id) is some(kept) and kept.running_slot().end > time {
        kept
      } else {
        none
      }
  }

  claim @totals.finished_on_backup
    == old @totals.finished_on_backup + result.count(it => it.status == :backup_only)
  claim @totals.finished_on_primary
    == old @totals.finished_on_primary + result.count(it => it.status != :backup_only)
  claim @totals.lost == old @totals.lost and @totals.admissions() == (old @totals).admissions()
  claim @totals.restorations == old @totals.restorations
    and @totals.cancelled == old @totals.cancelled

  finished = @pending.finish_until(time)
  @now = time
  proof shortcuts_stay_right(@timetable, @shortcuts, old @now, time)
  for at, done in finished {
    invariant @timetable.is_followed_by(@shortcuts, time) and @timetable.is_within(old @timetable)
    invariant @timetable.is_like(old @timetable) and @totals.accepted == old @totals.accepted
    invariant @totals.finished_on_backup
      == old @totals.finished_on_backup + finished[..at].count(it => it.status == :backup_only)
    invariant @totals.finished_on_primary
      == old @totals.finished_on_primary + finished[..at].count(it => it.status != :backup_only)
    invariant @unprotected_count
      == old @unprotected_count - finished[..at].count(it => it.status != :protected)
    invariant every later: Tick {
      every it: Held {
        later < time
          or @timetable.holds(later, it)
            == ((old @timetable).holds(later, it)
              and not any i in 0..at { @backups.reserves(finished[i], it) })
      }
    }

    if done.status == :protected and done.backup.end > time {
      @timetable.release(edit @shortcuts, @backups.spare(done), time)
    }

    @totals.finished_on_backup += Int(done.status == :backup_only)
    @totals.finished_on_primary += Int(done.status != :backup_only)
    @unprotected_count -= Int(done.status != :protected)
  }

  proof removal_frees_reservations(old self, @pending, finished)
  proof removal_lowers_count(old self, @pending, finished)
  @budget.note_ended(finished.size)
  if @budget.needs_sweep(@timetable, @totals.waiting()) { @sweep() }
  finished
}

// Kills a processor now, along with whatever it was running. It stays dead until it's repaired, and
// killing it again does nothing.
pub fn Scheduler.fail_processor(edit self, processor: Processor) -> ignorable Impact {
  require processor < @processor_count()

  // The failure rule is applied to every job, and each that it changes is reported.
  claim every id: Int {
    if (old self).is_working(processor) and (old self).booking(id) is some(booked) {
      @booking(id) == booked.after_failure(processor, (old self).is_displaced(booked, processor))
    } else {
      @booking(id) == (old self).booking(id)
    }
  }

  claim every id: Int { result.describes(id, (old self).booking(id), @booking(id)) }
  claim result.is_in_order()
  claim @totals == Totals { ..old @totals, lost: old @totals.lost + result.lost.size }
  claim every it: Processor { @dead.has(it) == (it == processor or (old @dead).has(it)) }

  if not @is_working(processor) { return Impact {} }
  @dead.add(processor)
  @shortcuts.fill(Shortcuts.new())
  death = Failure { processor, backups: @backups, displaced: @timetable.kill(processor) }
  spec (killed, applied) = (@timetable, death)
  impact = @pending.apply(death)
  for at, booked in impact.unprotected {
    invariant @timetable.is_followed_by(@shortcuts, @now) and @timetable.is_within(killed)
    invariant @timetable.is_like(killed)
    invariant every time: Tick {
      every it: Held {
        time < @now
          or @timetable.holds(time, it)
            == (killed.holds(time, it)
              and not any i in 0..at { @backups.spare(impact.unprotected[i]) == it })
      }
    }

    if booked.backup.processor != processor {
      @timetable.release(edit @shortcuts, @backups.spare(booked), @now)
    }
  }

  proof failure_follows_the_rule(old self, applied, @pending)
  proof failure_keeps_jobs_apart(old self, processor, @pending)
  proof failure_changes_reservations(old self, processor, @pending, impact)
  proof failure_leaves_no_rival(old self, processor, @pending, @timetable)
  proof failure_changes_count(old self, processor, @pending, impact)
  proof failure_keeps_lengths(old self, processor, @pending)
  @totals.lost += impact.lost.size
  @unprotected_count += impact.activated.size + impact.unprotected.size - impact.lost.size
  @budget.note_ended(impact.lost.size)
  impact
}

// When this processor dies, another job needs some of the time of this job's backup.
pub spec fn Scheduler.is_displaced(self, booked: Booking, dead: Processor) -> Bool {
  opaque
  any id: Int {
    @booking(id) is some(other) and other.displaces(booked, dead)
  }
}

// Brings a dead processor back, with nothing booked on it. It does nothing to one that's working.
pub fn Scheduler.repair(edit self, processor: Processor) {
  require processor < @processor_count()
  claim every it: Processor { @dead.has(it) == (it != processor and (old @dead).has(it)) }
  claim identical(@pending, old @pending) and @totals == old @totals

  if @is_working(processor) { return }
  _ = @dead.swap_remove(processor)
  @timetable.set_open(processor, true)
}

// The jobs, and all else that the rule for restoring looks at.
internal spec fn Scheduler.schedule(self) -> Schedule {
  opaque

  claim result.now == @now and result.backups == @backups and result.accepted == @totals.accepted
  claim result.backup_ticks == @totals.backup_ticks and result.saved_ticks == @totals.saved_ticks
  claim every it: Processor {
    result.working.has(it) == (it < @processor_count() and not @dead.has(it))
  }

  claim every id: Int { result.jobs.get(id) == @booking(id) }

  Schedule {
    now: @now,
    backups: @backups,
    working: working_below(@dead, @processor_count()),
    accepted: @totals.accepted,
    jobs: jobs_below(@pending, @totals.accepted),
    backup_ticks: @totals.backup_ticks,
    saved_ticks: @totals.saved_ticks,
  }
}

// Gives a second slot to each job that has only one, where there's room. Every job keeps the slots
// that it has. Returns the jobs that were restored, as they now are, in the order of admission.
pub fn Scheduler.restore(edit self) -> ignorable List<Booking> {
  // The jobs' slots and the totals of backup time are just what the rule in restore_rule.stet
  // gives.
  claim (old self).schedule().is_restored_to(@schedule())

  // A job only changes by gaining a second slot, and then it's reported. The slot that it kept may
  // now be a shared backup, so two further failures can lose a job that would have survived them.
  claim every id: Int {
    @booking(id) == (old self).booking(id)
      or ((old self).booking(id) is some(was)
        and @booking(id) is some(booked)
        and booked.restores(was))
  }

  claim every booked: Booking {
    result.has(booked)
      == (@booking(booked.id) == booked and (old self).booking(booked.id) != booked)
  }

  claim booking.is_in_admission_order(result)

  // A job still has one slot only if no second one fits before or after it.
  claim @schedule().is_full(:primary_before) and @schedule().is_full(:backup_after)

  claim @totals.restorations == old @totals.restorations + result.size
    and @totals.accepted == old @totals.accepted
    and @totals.endings() == (old @totals).endings()

  proof schedule_is_in_step(self)
  if @unprotected_count == 0 {
    proof nothing_to_restore(self)
    return []
  }

  var jobs = @pending.remove_where(it => it.status != :protected)
  spec (removed, protected) = (jobs, @pending)
  var schedule: ProofOnly<Schedule> = proof_only((old self).schedule())
  proof removed_are_from_schedule(old self, protected, removed)
  added = restore_rounds.restore(
    edit @timetable,
    edit @shortcuts,
    @backups,
    @now,
    edit jobs,
    edit schedule,
  )
  for at, booked in jobs {
    invariant @pending.clock == @now and is_refilled(@pending, protected, jobs, at)

    @pending.add(booked)
  }

  proof agenda_has_the_schedule(old self, protected, removed, jobs, schedule, @pending)
  proof in_step_is_valid(@timetable, schedule, @pending)
  spec all = jobs
  jobs.retain(it => it.status == :protected)
  proof restored_are_listed(all, jobs)
  @totals.restorations += jobs.size
  @totals.backup_ticks += added.ticks
  @totals.saved_ticks += added.saved
  @unprotected_count -= jobs.size
  @budget.note_restored(jobs.size)
  prove schedule.is_like(@schedule())
  proof restoring_only_adds_slots((old self).schedule(), @schedule())
  jobs
}

// Removes the jobs that have these ids, and frees their time. A job that's under way is left to
// finish, and an id that no waiting job has is passed over. Returns the jobs that were cancelled,
// as they were just before, in the order of admission.
pub fn Scheduler.cancel(edit self, ids: [Int]) -> ignorable List<Booking> {
  // Just the jobs that are named and haven't started are reported, and the others stay as they
  // were.
  claim every booked: Booking {
    result.has(booked)
      == ((old self).booking(booked.id) == booked
        and ids.has(booked.id)
        and booked.running_slot().start >= @now)
  }

  claim every id: Int {
    @booking(id)
      == if (old self).booking(id) is some(kept) and not result.has(kept) { kept } else { none }
  }

  claim booking.is_in_admission_order(result)
  claim @totals == Totals { ..old @totals, cancelled: old @totals.cancelled + result.size }

  (named, now) = (Set.of(ids), @now)
  cancelled = @pending.remove_where(it => named.has(it.id) and not it.is_under_way(now))
  if cancelled.size > @totals.waiting() / mass_cancellation_ratio {
    @shortcuts.fill(Shortcuts.new())
  }

  for at, booked in cancelled {
    invariant @timetable.is_followed_by(@shortcuts, now) and @timetable.is_within(old @timetable)
    invariant @timetable.is_like(old @timetable)
    invariant every time: Tick {
      every it: Held {
        time < now
          or @timetable.holds(time, it)
            == ((old @timetable).holds(time, it)
              and not any i in 0..at { @backups.reserves(cancelled[i], it) })
      }
    }

    @timetable.release(edit @shortcuts, running(booked), now)
    if booked.status == :protected {
      @timetable.release(edit @shortcuts, @backups.spare(booked), now)
    }
  }

  proof removal_frees_reservations(old self, @pending, cancelled)
  proof removal_lowers_count(old self, @pending, cancelled)
  @totals.cancelled += cancelled.size
  @unprotected_count -= cancelled.count(it => it.status != :protected)
  @budget.note_cancelled(cancelled.size)
  if @budget.needs_sweep(@timetable, @totals.waiting()) { @sweep() }
  cancelled
}

pub fn Scheduler.processor_count(self) -> Size { @shortcuts.size }

pub fn Scheduler.is_working(self, processor: Processor) -> Bool {
  require processor < @processor_count()

  not @dead.has(processor)
}

// Returns the jobs that are waiting or running, in the order of admission.
pub fn Scheduler.bookings(self) -> List<Booking> {
  claim every booked: Booking { result.has(booked) == (@booking(booked.id) == booked) }
  claim booking.is_in_admission_order(result)

  @pending.bookings()
}
