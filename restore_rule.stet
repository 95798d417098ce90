// The rule for restoring, in terms of the jobs alone. Nothing here is compiled.

part proofs/restore_rule

import ./booking {
  Booking, Processor, Slot, can_coexist, is_safe_pair, is_unprotected, share_backups,
}
import ./choice { Placement, is_choice }
import ./free_time { Ticks, all_ticks, count_held }
import ./page { Held }
import ./placement { Backups, Round }

// All that restoring depends on, and all that it changes apart from counts of jobs.
pub spec data Schedule {
  now: Int,
  backups: Backups,
  working: SpecSet<Processor>,
  accepted: Int,
  jobs: SpecMap<Int, Booking>,  // Those that are waiting or running, by their ids.
  backup_ticks: Int,
  saved_ticks: Int,
}

// Restoring is one round of new primaries, and then one of new backups.
pub spec fn Schedule.is_restored_to(self, after: Schedule) -> Bool {
  opaque
  any between: Schedule {
    any last: Schedule { @has_rounds(between, last) and last.is_like(after) }
  }
}

pub spec fn Schedule.has_rounds(self, between: Schedule, last: Schedule) -> Bool {
  @gives_turns(:primary_before, @accepted, between)
    and between.gives_turns(:backup_after, @accepted, last)
}

// The first `count` ids have their turns in order, and each sees what the earlier ones booked.
pub spec fn Schedule.gives_turns(self, round: Round, count: Int, after: Schedule) -> Bool {
  opaque

  any it: Steps { @has_steps(round, count, it.schedules, after) }
}

pub spec data Steps { schedules: List<Schedule> }

// `steps` has the schedule before each turn, and then after the last.
pub spec fn Schedule.has_steps(
  self,
  round: Round,
  count: Int,
  steps: [Schedule],
  after: Schedule,
) -> Bool {
  0 <= count < steps.size
    and identical(steps[0], self)
    and identical(steps[count], after)
    and every id in 0..count { steps[id].gives_turn(round, id, steps[id + 1]) }
}

// A turn only does anything for a job that has one slot.
pub spec fn Schedule.gives_turn(self, round: Round, id: Int, after: Schedule) -> Bool {
  opaque
  if @jobs.get(id) is some(booked) and booked.status != :protected {
    any found: Placement? {
      @would_give(round, booked, found) and @with_slots(round, booked, found).is_like(after)
    }
  } else {
    @is_like(after)
  }
}

// Admission's rule chooses among the pairs that include the kept slot. In the first round, that
// comes to the earliest primary on the first processor, and in the second to the best backup.
pub spec fn Schedule.would_give(self, round: Round, booked: Booking, found: Placement?) -> Bool {
  opaque

  claim if result and found is some(it) { @can_give(round, booked, it.primary, it.backup) }

  is_choice(
    found,
    (primary, backup) => @can_give(round, booked, primary, backup),
    slot => if round == :backup_after { @shared_in(slot) } else { 0 },
  )
}

// The job could have these slots. One is its own, and the other is on the side that the round says.
pub spec fn Schedule.can_give(
  self,
  round: Round,
  booked: Booking,
  primary: Slot,
  backup: Slot,
) -> Bool {
  (kept, new) = if round == :primary_before { (backup, primary) } else { (primary, backup) }
  is_safe_pair(booked.job, primary, backup)
    and kept == booked.running_slot()
    and new.start >= @now
    and @working.has(new.processor)
    and @has_room_for(Booking.new(booked.id, booked.job, primary, backup))
}

// The booking keeps the overlap rule with every other job.
pub spec fn Schedule.has_room_for(self, booked: Booking) -> Bool {
  opaque
  every id: Int {
    if id != booked.id and @jobs.get(id) is some(other) {
      can_coexist(booked, other) and (@backups == :shared or not share_backups(booked, other))
    }
  }
}

// Returns the schedule once the job has the slots that were found, if any were.
pub spec fn Schedule.with_slots(
  self,
  round: Round,
  booked: Booking,
  found: Placement?,
) -> Schedule {
  Placement { primary, backup, shared } = found else return self
  if not is_safe_pair(booked.job, primary, backup) { return self }
  jobs = @jobs.with_entry(booked.id, Booking.new(booked.id, booked.job, primary, backup))
  if round == :primary_before { return Schedule { ..self, jobs } }
  Schedule {
    ..self,
    jobs,
    backup_ticks: @backup_ticks + booked.job.length,
    saved_ticks: @saved_ticks + shared,
  }
}

// Counts the ticks of a slot that jobs already hold.
pub spec fn Schedule.shared_in(self, slot: Slot) -> Int {
  opaque
  count_held(@free_ticks(slot.processor), slot.start, slot.end)
}

pub spec fn Schedule.free_ticks(self, processor: Processor) -> Ticks {
  opaque

  claim every time: Int {
    result.has(time) == (0 <= time < Int.max_value() and not @is_held(processor, time))
  }

  all_ticks().filter(time => not @is_held(processor, time))
}

pub spec fn Schedule.is_held(self, processor: Processor, time: Int) -> Bool {
  any it: Held { @reserves(it) and it.lane == processor and it.span.has(time) }
}

pub spec fn Schedule.reserves(self, held: Held) -> Bool {
  any id: Int {
    @jobs.get(id) is some(booked) and @backups.reserves(booked, held)
  }
}

// The two are the same, though their maps may be in different orders.
pub spec fn Schedule.is_like(self, other: Schedule) -> Bool {
  @has_same_setting(other)
    and @backup_ticks == other.backup_ticks
    and @saved_ticks == other.saved_ticks
    and every id: Int { @jobs.get(id) == other.jobs.get(id) }
}

pub spec fn Schedule.has_same_setting(self, other: Schedule) -> Bool {
  @now == other.now
    and @backups == other.backups
    and @accepted == other.accepted
    and every it: Processor { @working.has(it) == other.working.has(it) }
}

// The jobs keep the rules that a scheduler's do.
pub spec fn Schedule.is_sound(self) -> Bool {
  @accepted >= 0 and every id: Int {
    if @jobs.get(id) is some(booked) {
      booked.id == id
        and 0 <= id < @accepted
        and @now < booked.running_slot().end
        and @working.has(booked.running_slot().processor)
        and (booked.status != :protected or @working.has(booked.backup.processor))
        and @has_room_for(booked)
    }
  }
}

// No second slot fits on this round's side of any job that has only one.
pub spec fn Schedule.is_full(self, round: Round) -> Bool { @is_full_below(round, @accepted) }

pub spec fn Schedule.is_full_below(self, round: Round, count: Int) -> Bool {
  every id: Int {
    if id < count and @jobs.get(id) is some(booked) and booked.status != :protected {
      every primary: Slot {
        every backup: Slot { not @can_give(round, booked, primary, backup) }
      }
    }
  }
}
