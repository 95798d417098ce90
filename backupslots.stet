// A scheduler whose jobs meet their deadlines even if a processor dies.
//
// Each job gets a primary slot, and a later backup slot on another processor. Backups share time
// when their primaries are on different processors, since one failure can't need both.

pub module

import ./agenda { Agenda }
import ./booking
import ./ticks
import ./far_search { Shortcuts }
import ./packed { Batch }
import ./page { outright }
import ./placement
import ./timeline { Displaced }
import ./timetable { Timetable }

pub type Tick = ticks.Tick
pub type Length = ticks.Length
pub type Processor = booking.Processor
pub type Job = booking.Job
pub type Slot = booking.Slot
pub type Status = booking.Status
pub type Booking = booking.Booking
pub type Backups = placement.Backups

// A backup needs a second processor.
pub type ProcessorCount = Size where it >= 2

// Why a job wasn't accepted.
pub type Refusal = too_tight | too_few_processors | no_room

Refusal is Shown {
  fn text(self) -> Text {
    match self {
      :too_tight => "there isn't time to run the job twice before its deadline"
      :too_few_processors => "fewer than two processors are working"
      :no_room => "no primary and backup fit around the other reservations"
    }
  }
}

// What a failure did to the jobs that were waiting or running. Each list is in order of admission.
pub data Impact {
  activated: List<Booking> = [],    // These lost their primaries, and will run their backups.
  unprotected: List<Booking> = [],  // These lost their backups, and will run their primaries.
  lost: List<Booking> = [],         // These had lost their other slot to an earlier failure.
}

// Counts since the scheduler was made. Ticks are summed over all processors, so they can pass an
// Int's limit.
pub data Totals {
  accepted: Int = 0,
  finished_on_primary: Int = 0,
  finished_on_backup: Int = 0,
  lost: Int = 0,
  backup_ticks: i128 = 0,  // The length of all the backups that were booked.
  saved_ticks: i128 = 0,  // The part of that which other backups already held, and so cost nothing.
}

pub type Scheduler {
  pub readonly now: Tick = 0,
  pub readonly totals: Totals = Totals {},
  backups: Backups,
  timetable: Timetable,
  shortcuts: List<Shortcuts>,  // For each processor, what earlier searches have learned.
  dead: Set<Processor> = Set(),
  pending: Agenda,
  ended_since_sweep: Int = 0,
}

// The past is dropped from the timetable each time that this many jobs have ended.
const sweep_interval = 256

// Returns a scheduler at tick 0, whose processors are all idle.
pub fn Scheduler.new(processors: ProcessorCount, backups: Backups = :shared) -> Scheduler {
  Scheduler {
    backups,
    timetable: Timetable.new(processors),
    shortcuts: List.filled(processors, Shortcuts.new()),
    pending: Agenda.new(),
  }
}

// Books a primary and a backup for a job that arrives now, or fails and changes nothing but
// the shortcuts.
pub fn Scheduler.admit(edit self, job: Job) -> Booking fails Refusal {
  claim (fails :too_tight) == (max(job.ready, old @now) + 2 * job.length > job.deadline)
  claim if fails {
    identical(Scheduler { ..self, shortcuts: old @shortcuts }, old self)
  }

  claim if succeeds {
    result.job == job and result.status == :protected and result.primary.start >= old @now
  }

  if (job.deadline - max(job.ready, @now)) / 2 < job.length { fail :too_tight }
  if @processor_count() - @dead.size < 2 { fail :too_few_processors }
  found = @timetable.place(edit @shortcuts, @backups, job, @now) else fail :no_room
  if not @timetable.suits(job.length) { @widen() }

  booked = Booking.new(@totals.accepted, job, found.primary, found.backup)
  @reserve(booked)
  @pending.add(booked)

  @totals.accepted += 1
  @totals.backup_ticks += job.length
  @totals.saved_ticks += found.shared
  booked
}

simd fn Scheduler.reserve(edit self, booked: Booking) {
  @timetable.reserve(edit @shortcuts, booked.running_slot(), outright)
  if booked.status == :protected {
    @timetable.reserve(edit @shortcuts, booked.backup, @backups.holder(booked.primary.processor))
  }
}

// Writes the timetable afresh in the form that suits any jobs. This happens at most once.
fn Scheduler.widen(edit self) {
  @timetable = Timetable.new_long(@processor_count())
  @shortcuts.fill(Shortcuts.new())
  for processor in @dead { _ = @timetable.kill(edit @shortcuts, processor) }
  for booked in @bookings() { @reserve(booked) }
}

// Runs the processors until `time`, which can't be in the past. Returns the jobs that finished, in
// the order that they did. A job that succeeds releases its backup.
pub fn Scheduler.advance_to(edit self, time: Tick) -> ignorable List<Booking> {
  require time >= @now

  @now = time
  finished = @pending.finish_until(time)
  for done in finished {
    if done.status == :protected and done.backup.end > time {
      holder = @backups.holder(done.primary.processor)
      @timetable.release(edit @shortcuts, done.backup, holder, time)
    }

    @totals.finished_on_backup += Int(done.status == :backup_only)
    @totals.finished_on_primary += Int(done.status != :backup_only)
  }

  @ended_since_sweep += finished.size
  if @ended_since_sweep >= sweep_interval {
    @timetable.forget_until(edit @shortcuts, time)
    @ended_since_sweep = 0
  }

  finished
}

// Kills a processor now, along with whatever it was running. It stays dead until it's repaired, and
// killing it again does nothing.
pub fn Scheduler.fail_processor(edit self, processor: Processor) -> ignorable Impact {
  require processor < @processor_count()

  if not @is_working(processor) { return Impact {} }
  @dead.add(processor)
  displaced = @timetable.kill(edit @shortcuts, processor)

  var activated = Batch.new(), unprotected = Batch.new(), lost = Batch.new()
  @pending.revise(before => {
    // A backup that's going to run now has its time outright, so those that shared it are given up.
    holder = @backups.holder(before.primary.processor)
    Slot { processor: host, start, .. } = before.backup
    is_displaced =
      before.status == :protected and displaced.has(Displaced { processor: host, start, holder })
    if is_displaced {
      @timetable.release(edit @shortcuts, before.backup, holder, @now)
    }

    after = before.after_failure(processor, is_displaced) else {
      lost.push(before)
      return none
    }

    if after.status != before.status {
      if after.status == :backup_only { activated.push(after) } else { unprotected.push(after) }
    }

    after
  })

  impact = Impact {
    activated: activated.into_list(),
    unprotected: unprotected.into_list(),
    lost: lost.into_list(),
  }

  @totals.lost += impact.lost.size
  @ended_since_sweep += impact.lost.size
  impact
}

// Brings a dead processor back, with nothing booked on it. It does nothing to one that's working.
pub fn Scheduler.repair(edit self, processor: Processor) {
  require processor < @processor_count()

  if @is_working(processor) { return }
  _ = @dead.swap_remove(processor)
  @timetable.repair(processor)
}

pub fn Scheduler.processor_count(self) -> Size { @shortcuts.size }

pub fn Scheduler.is_working(self, processor: Processor) -> Bool {
  require processor < @processor_count()

  not @dead.has(processor)
}

// Returns the jobs that are waiting or running, in the order of admission.
pub fn Scheduler.bookings(self) -> List<Booking> { @pending.bookings() }
