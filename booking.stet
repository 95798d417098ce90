// Jobs, and the pair of slots that each one is given.

import ./ticks { Length, Span, Tick }

// Processors are numbered from 0.
pub type Processor = Size

// Work that takes `length` ticks without a break, can't start before `ready`, and has to end at or
// before `deadline`.
pub data Job { ready: Tick = 0, length: Length, deadline: Tick }

// A processor's time from `start` up to, but not including, `end`.
pub data Slot { processor: Processor, start: Tick, end: Tick }

Slot is Shown {
  fn text(self) -> Text { "{@start}..{@end} on processor {@processor}" }
}

internal fn Slot.span(self) -> Span { Span { start: @start, end: @end } }

internal spec fn Job.can_run_in(self, slot: Slot) -> Bool {
  @ready <= slot.start and slot.end == slot.start + @length and slot.end <= @deadline
}

// Which of its two slots a job still holds.
pub type Status = protected | primary_only | backup_only

// A job that was accepted. Ids count up from 0, in the order of admission.
pub type Booking {
  pub readonly id: Int,
  pub readonly job: Job,
  pub readonly primary: Slot,
  pub readonly backup: Slot,
  pub readonly status: Status = :protected,
}
  claim is_safe_pair(@job, @primary, @backup)

// Either slot is enough to do the job in time, no one failure can take both, and the backup isn't
// due until it's known whether the primary succeeded.
pub spec fn is_safe_pair(job: Job, primary: Slot, backup: Slot) -> Bool {
  primary.processor != backup.processor
    and primary.end == primary.start + job.length
    and backup.end == backup.start + job.length
    and job.ready <= primary.start
    and primary.end <= backup.start
    and backup.end <= job.deadline
}

pub Booking is Equal

internal fn Booking.new(
  id: Int,
  job: Job,
  primary: Slot,
  backup: Slot,
  status: Status = :protected,
) -> Booking {
  proved require is_safe_pair(job, primary, backup)

  Booking { id, job, primary, backup, status }
}

// Returns the slot that the job runs in, unless another failure comes first.
pub fn Booking.running_slot(self) -> Slot {
  claim result == match @status {
    :protected | :primary_only => @primary
    :backup_only => @backup
  }

  if @status == :backup_only { @backup } else { @primary }
}

// Returns whether the slot that the job is due to run in started before now.
internal fn Booking.is_under_way(self, now: Tick) -> Bool { @running_slot().start < now }

// There's such a job, and it has only one slot.
pub spec fn is_unprotected(job: Booking?) -> Bool {
  job is some(booked) and booked.status != :protected
}

// No id comes twice, either.
pub spec fn is_in_admission_order(bookings: [Booking]) -> Bool {
  every j in 0..bookings.size {
    every i in 0..j { bookings[i].id < bookings[j].id }
  }
}

// They're in the order of ending, and then of admission.
pub spec fn is_in_finishing_order(bookings: [Booking]) -> Bool {
  every j in 0..bookings.size {
    every i in 0..j { bookings[i].finishes_before(bookings[j]) }
  }
}

internal spec fn Booking.finishes_before(self, other: Booking) -> Bool {
  (end, other_end) = (@running_slot().end, other.running_slot().end)
  end < other_end or (end == other_end and @id < other.id)
}

pub spec fn overlap(a: Slot, b: Slot) -> Bool {
  a.processor == b.processor and a.start < b.end and b.start < a.end
}

// The overlap rule. Of the slots that two jobs still hold, only backups that aren't yet needed can
// share time, and only if their primaries are on different processors.
pub spec fn can_coexist(a: Booking, b: Booking) -> Bool {
  (has_spare_a, has_spare_b) = (a.status == :protected, b.status == :protected)
  could_need_both = has_spare_a and has_spare_b and a.primary.processor == b.primary.processor
  not overlap(a.running_slot(), b.running_slot())
    and not (has_spare_a and overlap(a.backup, b.running_slot()))
    and not (has_spare_b and overlap(a.running_slot(), b.backup))
    and not (could_need_both and overlap(a.backup, b.backup))
}

pub spec fn share_backups(a: Booking, b: Booking) -> Bool {
  a.status == :protected and b.status == :protected and overlap(a.backup, b.backup)
}

// This is the same job as one that had a single slot. It still has that slot and now has a second,
// and it's due to finish no later.
pub spec fn Booking.restores(self, earlier: Booking) -> Bool {
  kept = earlier.running_slot()
  @id == earlier.id
    and @job == earlier.job
    and earlier.status != :protected
    and @status == :protected
    and (@primary == kept or @backup == kept)
    and @primary.end <= kept.end
}

// When this processor dies, the job needs time that the other's backup shares.
pub spec fn Booking.displaces(self, other: Booking, dead: Processor) -> Bool {
  @status == :protected and @primary.processor == dead and overlap(@backup, other.backup)
}

// The failure rule. Returns what's left of the booking when a processor dies, or none if nothing
// is. `is_displaced` says whether another job now needs some of its backup's time.
internal fn Booking.after_failure(self, dead: Processor, is_displaced: Bool) -> Booking? {
  match @status {
    :protected if @primary.processor == dead => Booking { ..self, status: :backup_only }
    :protected if @backup.processor == dead or is_displaced => Booking {
      ..self,
      status: :primary_only,
    }
    _ if @running_slot().processor == dead => none
    else => self
  }
}
