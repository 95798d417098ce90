// A scheduler whose jobs meet their deadlines even if a processor dies.
//
// Each job gets a primary slot, and a later backup slot on another processor. Backups share time
// when their primaries are on different processors, since one failure can't need both.

pub module

import ./agenda { Agenda }
import ./booking
import ./calendar { Calendar }
import ./gaps
import ./placement { place }

pub type Tick = gaps.Tick
pub type Length = gaps.Length
pub type Processor = calendar.Processor
pub type Job = booking.Job
pub type Slot = booking.Slot
pub type Status = booking.Status
pub type Booking = booking.Booking
pub type Backups = placement.Backups

// A backup needs a second processor.
pub type ProcessorCount = Size where it >= 2

// Why a job wasn't accepted.
pub type Refusal = too_tight | too_few_processors | no_room

Refusal is Shown {
  fn text(self) -> Text {
    match self {
      :too_tight => "there isn't time to run the job twice before its deadline"
      :too_few_processors => "fewer than two processors are working"
      :no_room => "no primary and backup fit around the other reservations"
    }
  }
}

// What a failure did to the jobs that were waiting or running. Each list is in order of admission.
pub data Impact {
  activated: List<Booking> = [],    // These lost their primaries, and will run their backups.
  unprotected: List<Booking> = [],  // These lost their backups, and will run their primaries.
  lost: List<Booking> = [],         // These had lost their other slot to an earlier failure.
}

// Counts since the scheduler was made. Ticks are summed over all processors, so they can pass an
// Int's limit.
pub data Totals {
  accepted: Int = 0,
  finished_on_primary: Int = 0,
  finished_on_backup: Int = 0,
  lost: Int = 0,
  backup_ticks: i128 = 0,  // The length of all the backups that were booked.
  saved_ticks: i128 = 0,  // The part of that which other backups already held, and so cost nothing.
}

pub type Scheduler {
  pub readonly now: Tick = 0,
  pub readonly totals: Totals = Totals {},
  backups: Backups,
  calendars: List<Calendar>,
  dead: Set<Processor> = Set(),
  pending: Agenda,
}

// Returns a scheduler at tick 0, whose processors are all idle.
pub fn Scheduler.new(processors: ProcessorCount, backups: Backups = :shared) -> Scheduler {
  Scheduler {
    backups,
    calendars: List.filled_by(processors, owner => Calendar.new(owner, processors)),
    pending: Agenda.new(),
  }
}

// Books a primary and a backup for a job that arrives now, or fails and changes nothing.
pub fn Scheduler.admit(edit self, job: Job) -> Booking fails Refusal {
  claim (fails :too_tight) == (max(job.ready, old @now) + 2 * job.length > job.deadline)
  claim if fails { identical(self, old self) }
  claim if succeeds {
    result.job == job and result.status == :protected and result.primary.start >= old @now
  }

  if (job.deadline - max(job.ready, @now)) / 2 < job.length { fail :too_tight }
  if @processor_count() - @dead.size < 2 { fail :too_few_processors }
  found = place(@calendars, @backups, job, @now) else fail :no_room

  booked = Booking.new(@totals.accepted, job, found.primary, found.backup)
  @calendars[found.primary.processor].reserve_outright(found.primary.span())
  @calendars[found.backup.processor].reserve_backup(found.primary.processor, found.backup.span())
  @pending.add(booked)

  @totals.accepted += 1
  @totals.backup_ticks += job.length
  @totals.saved_ticks += found.shared
  booked
}

// Runs the processors until `time`, which can't be in the past. Returns the jobs that finished, in
// the order that they did. A job that succeeds releases its backup.
pub fn Scheduler.advance_to(edit self, time: Tick) -> ignorable List<Booking> {
  require time >= @now

  @now = time
  finished = @pending.finish_until(time)
  for done in finished {
    if done.status == :protected {
      @calendars[done.backup.processor].release_backup(done.primary.processor, done.backup.span())
    }

    ran = done.running_slot()
    @calendars[ran.processor].forget_until(ran.end)
    if done.status == :backup_only {
      @totals.finished_on_backup += 1
    } else {
      @totals.finished_on_primary += 1
    }
  }

  finished
}

// Kills a processor now, along with whatever it was running. It stays dead until it's repaired, and
// killing it again does nothing.
pub fn Scheduler.fail_processor(edit self, processor: Processor) -> ignorable Impact {
  require processor < @processor_count()

  @dead.add(processor)
  var impact = Impact {}, survivors = List<Booking>()
  for before in @bookings() {
    after = before.after_failure(processor) else {
      impact.lost.push(before)
      continue
    }

    if after.status != before.status {
      if after.status == :backup_only {
        impact.activated.push(after)
      } else {
        impact.unprotected.push(after)
      }
    }

    survivors.push(after)
  }

  impact.unprotected.append(@rebook(survivors))
  impact.unprotected.sort_by_int(it => it.id)
  @totals.lost += impact.lost.size
  impact
}

// Writes the calendars afresh, with every slot where it was. A backup that's going to run now takes
// its time outright, so the ones that shared it are given up. Returns their jobs.
fn Scheduler.rebook(edit self, take survivors: List<Booking>) -> List<Booking> {
  count = @processor_count()
  @calendars = List.filled_by(count, owner => {
    if @dead.has(owner) { Calendar.closed(owner, count) } else { Calendar.new(owner, count) }
  })

  // The order doesn't change the result, but going forward in time keeps the work in the cache.
  survivors.sort_by_int(it => it.running_slot().start)
  for survivor in survivors {
    slot = survivor.running_slot()
    @calendars[slot.processor].reserve_outright(slot.span())
  }

  var displaced = List<Booking>()
  @pending.revise(_ => none)
  survivors.sort_by_int(it => it.backup.start)
  for survivor in survivors {
    var kept = survivor
    if kept.status == :protected {
      edit spare = @calendars[kept.backup.processor]
      if spare.has_room_for_backup(kept.primary.processor, kept.backup.span()) {
        spare.reserve_backup(kept.primary.processor, kept.backup.span())
      } else {
        kept = kept.without_backup()
        displaced.push(kept)
      }
    }

    @pending.add(kept)
  }

  displaced
}

// Brings a dead processor back, with nothing booked on it. It does nothing to one that's working.
pub fn Scheduler.repair(edit self, processor: Processor) {
  require processor < @processor_count()

  if @is_working(processor) { return }
  _ = @dead.swap_remove(processor)
  @calendars[processor] = Calendar.new(processor, @processor_count())
}

pub fn Scheduler.processor_count(self) -> Size { @calendars.size }

pub fn Scheduler.is_working(self, processor: Processor) -> Bool {
  require processor < @processor_count()

  not @dead.has(processor)
}

// Returns the jobs that are waiting or running, in the order of admission.
pub fn Scheduler.bookings(self) -> List<Booking> { @pending.bookings() }
