// A scheduler whose jobs meet their deadlines even if a processor dies.
//
// Each job gets a primary slot, and a later backup slot on another processor. Backups share time
// when their primaries are on different processors, since one failure can't need both.

pub module

import ./booking
import ./calendar { Calendar }
import ./gaps
import ./placement { place }

pub type Tick = gaps.Tick
pub type Length = gaps.Length
pub type Processor = calendar.Processor
pub type Job = booking.Job
pub type Slot = booking.Slot
pub type Booking = booking.Booking

// A backup needs a second processor.
pub type ProcessorCount = Size where it >= 2

// Why a job wasn't accepted.
pub type Refusal = too_tight | no_room

Refusal is Shown {
  fn text(self) -> Text {
    match self {
      :too_tight => "there isn't time to run the job twice before its deadline"
      :no_room => "no primary and backup fit around the other reservations"
    }
  }
}

pub type Scheduler {
  pub readonly now: Tick = 0,
  calendars: List<Calendar>,
  pending: Heap<Booking>,
  next_id: Int = 0,
}

// Returns a scheduler at tick 0, whose processors are all idle.
pub fn Scheduler.new(processors: ProcessorCount) -> Scheduler {
  Scheduler {
    calendars: List.filled_by(processors, owner => Calendar.new(owner, processors)),
    pending: Heap(),
  }
}

// Books a primary and a backup for a job that arrives now, or fails and changes nothing.
pub fn Scheduler.admit(edit self, job: Job) -> Booking fails Refusal {
  if (job.deadline - max(job.ready, @now)) / 2 < job.length { fail :too_tight }
  found = place(@calendars, job, @now) else fail :no_room

  booked = Booking.new(@next_id, job, found.primary, found.backup)
  @next_id += 1
  @calendars[found.primary.processor].reserve_outright(found.primary.span())
  @calendars[found.backup.processor].reserve_backup(found.primary.processor, found.backup.span())
  @pending.push(booked, ends_first)
  booked
}

// Runs the processors until `time`, which can't be in the past. Returns the jobs that finished, in
// the order that they did. A job that succeeds releases its backup.
pub fn Scheduler.advance_to(edit self, time: Tick) -> ignorable List<Booking> {
  require time >= @now

  @now = time
  var finished = List<Booking>()
  while @pop_finished() is some(done) {
    @calendars[done.backup.processor].release_backup(done.primary.processor, done.backup.span())
    @calendars[done.primary.processor].forget_until(done.primary.end)
    finished.push(done)
  }

  finished
}

fn Scheduler.pop_finished(edit self) -> Booking? {
  first = try @pending.peek()
  if first.primary.end <= @now { @pending.pop(ends_first) } else { none }
}

// Returns the jobs that are waiting or running, in the order of admission.
pub fn Scheduler.bookings(self) -> List<Booking> { @pending.unordered().sorted_by(it => it.id) }

fn ends_first(a: Booking, b: Booking) -> Bool { (a.primary.end, a.id) < (b.primary.end, b.id) }
