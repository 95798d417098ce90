// Why each turn follows the rule in restore_rule.stet, and keeps the timetable in step with the
// jobs.

part of restore_rounds

spec fn has_had_rounds(first: Schedule, count: Int, schedule: Schedule) -> Bool {
  match count {
    0 => identical(schedule, first)
    1 => first.gives_turns(:primary_before, first.accepted, schedule)
    else => any between: Schedule { first.has_rounds(between, schedule) }
  }
}

// The ids that have had their turns once the first `done` of these jobs have.
spec fn turns_before(jobs: [Booking], done: Int) -> Int {
  if 0 < done <= jobs.size { jobs[done - 1].id + 1 } else { 0 }
}

proof fn others_are_passed_over(
  first: Schedule,
  round: Round,
  jobs: [Booking],
  done: Int,
  schedule: Schedule,
) {
  next = if 0 <= done < jobs.size { jobs[done].id } else { schedule.accepted }

  require 0 <= done <= jobs.size, schedule.is_sound(), are_from(jobs, schedule)
  require first.gives_turns(round, turns_before(jobs, done), schedule)

  claim first.gives_turns(round, next, schedule)

  round_skips(first, round, turns_before(jobs, done), next, schedule)
}

proof fn list_follows_turn(
  listed: [Booking],
  before: Schedule,
  round: Round,
  at: Int,
  jobs: [Booking],
  after: Schedule,
) {
  require 0 <= at < listed.size,
    jobs.size == listed.size,
    before.is_sound(),
    are_from(listed, before)
  require every i in 0..jobs.size {
    jobs[i].id == listed[i].id and (i == at or jobs[i] == listed[i])
  }

  require before.gives_turn(round, listed[at].id, after), after.jobs.get(jobs[at].id) == jobs[at]
  claim are_from(jobs, after)
}

// No two jobs' reservations are in each other's way.
proof fn reservations_are_apart(schedule: Schedule, booked: Booking) {
  backups = schedule.backups

  claim schedule.has_room_for(booked) == every id: Int {
    if id != booked.id and schedule.jobs.get(id) is some(other) {
      are_apart(backups, booked, other)
    }
  }
}

spec fn clash(a: Held, b: Held) -> Bool { a.excludes(b) and a.span.overlaps(b.span) }

spec fn is_clear_of(backups: Backups, held: Held, other: Booking) -> Bool {
  not clash(held, running(other))
    and (other.status != :protected or not clash(held, backups.spare(other)))
}

spec fn are_apart(backups: Backups, booked: Booking, other: Booking) -> Bool {
  is_clear_of(backups, running(booked), other)
    and (booked.status != :protected or is_clear_of(backups, backups.spare(booked), other))
}

proof fn timetable_is_tidy(timetable: Timetable, schedule: Schedule, now: Tick) {
  require are_in_step(timetable, schedule), now == schedule.now
  claim timetable.is_tidy(now)

  prove every id: Int {
    if schedule.jobs.get(id) is some(booked) and booked.status == :protected {
      timetable.has_no_rival(schedule.backups.spare(booked))
    }
  } by {
    if schedule.jobs.get(id) is some(booked) { reservations_are_apart(schedule, booked) }
  }
}

// Time that's to come is free just if it's clear of every job.
proof fn free_is_clear(timetable: Timetable, schedule: Schedule, held: Held) {
  require are_in_step(timetable, schedule), schedule.now <= held.span.start < held.span.end
  claim timetable.is_free_for(held) == every id: Int {
    if schedule.jobs.get(id) is some(other) { is_clear_of(schedule.backups, held, other) }
  }

  prove every it: Held {
    if schedule.reserves(it) and it.span.start < it.span.end and clash(held, it) {
      not timetable.is_free_for(held)
    }
  }
}

// A search may use just the slots that could be reserved.
proof fn usable_is_free(
  timetable: Timetable,
  schedule: Schedule,
  purpose: Purpose,
  slot: Slot,
  held: Held,
) {
  require are_in_step(timetable, schedule)
  require held.lane == slot.processor, held.span == slot.span(), slot.start >= schedule.now
  require if purpose is :backup(own) {
    held.holder == own and (own != outright or schedule.backups == :separate)
  } else {
    held.holder == outright
  }

  claim timetable.can_use(purpose, slot)
    == (timetable.is_open(slot.processor) and timetable.is_free_for(held))
}

// The reservation for the slot that a restored job gains in this round.
spec fn gained(backups: Backups, round: Round, restored: Booking) -> Held {
  if round == :primary_before { running(restored) } else { backups.spare(restored) }
}

proof fn room_is_the_same(
  timetable: Timetable,
  schedule: Schedule,
  now: Tick,
  round: Round,
  booked: Booking,
  new: Booking,
) {
  (backups, kept) = (schedule.backups, booked.running_slot())

  require are_in_step(timetable, schedule), now == schedule.now
  require schedule.jobs.get(booked.id) == booked, new.restores(booked)
  require if round == :primary_before {
    new.backup == kept and new.primary.start >= now
  } else {
    new.primary == kept
  }

  claim schedule.can_give(round, booked, new.primary, new.backup)
    == timetable.can_add(backups, booked.job, now, kept, round, new.primary, new.backup)

  // Only the new slot has to be looked at, since the kept one is already clear of the others.
  if round == :primary_before {
    usable_is_free(timetable, schedule, :primary, new.primary, running(new))
  } else {
    spare = backups.spare(new)
    usable_is_free(timetable, schedule, :backup(spare.holder), new.backup, spare)
  }

  free_is_clear(timetable, schedule, gained(backups, round, new))
  reservations_are_apart(schedule, booked)
  reservations_are_apart(schedule, new)
}

proof fn sharing_is_the_same(timetable: Timetable, schedule: Schedule, slot: Slot) {
  require are_in_step(timetable, schedule), slot.start >= schedule.now
  claim schedule.shared_in(slot) == timetable.shared_in(slot)
}

// The timetable stands for the jobs, so what's chosen by one is what's chosen by the other.
proof fn timetable_gives_by_the_rule(
  timetable: Timetable,
  schedule: Schedule,
  now: Tick,
  round: Round,
  booked: Booking,
  found: Placement?,
) {
  (backups, job, kept) = (schedule.backups, booked.job, booked.running_slot())

  require are_in_step(timetable, schedule), now == schedule.now
  require schedule.jobs.get(booked.id) == booked, booked.status != :protected
  require is_choice(
    found,
    (primary, backup) => timetable.can_add(backups, job, now, kept, round, primary, backup),
    slot => if round == :backup_after { timetable.shared_in(slot) } else { 0 },
  )

  claim schedule.would_give(round, booked, found)

  prove every primary: Slot {
    every backup: Slot {
      schedule.can_give(round, booked, primary, backup)
        == timetable.can_add(backups, job, now, kept, round, primary, backup)
    }
  } by {
    if is_safe_pair(job, primary, backup)
        and if round == :primary_before {
          backup == kept and primary.start >= now
        } else {
          primary == kept
        } {
      room_is_the_same(
        timetable,
        schedule,
        now,
        round,
        booked,
        Booking.new(booked.id, job, primary, backup),
      )
    }
  }

  prove every slot: Slot {
    slot.start < now or schedule.shared_in(slot) == timetable.shared_in(slot)
  } by {
    sharing_is_the_same(timetable, schedule, slot)
  }
}

// Nothing but the job's own kept slot is in the way of its new reservations.
proof fn new_slots_are_free(
  timetable: Timetable,
  schedule: Schedule,
  round: Round,
  booked: Booking,
  restored: Booking,
) {
  spare = schedule.backups.spare(restored)

  require are_in_step(timetable, schedule),
    schedule.jobs.get(booked.id) == booked,
    restored.restores(booked)
  require schedule.can_give(round, booked, restored.primary, restored.backup)

  claim timetable.is_free_for(gained(schedule.backups, round, restored))
  claim every time: Tick {
    every it: Held {
      if spare.span.has(time) and timetable.holds(time, it) and it.excludes(spare) {
        it == running(booked)
      }
    }
  }

  reservations_are_apart(schedule, restored)
  free_is_clear(timetable, schedule, gained(schedule.backups, round, restored))
}

proof fn turn_keeps_step(
  earlier: Timetable,
  before: Schedule,
  booked: Booking,
  restored: Booking,
  timetable: Timetable,
  after: Schedule,
) {
  backups = before.backups

  require are_in_step(earlier, before),
    before.jobs.get(booked.id) == booked,
    restored.restores(booked)
  require running(restored) == running(booked) or restored.primary.start >= before.now
  require after.is_sound(), after.has_same_setting(before), timetable.is_like(earlier)
  require every id: Int {
    after.jobs.get(id) == if id == booked.id { restored } else { before.jobs.get(id) }
  }

  require every time: Tick {
    every it: Held {
      if time < before.now {
        earlier.holds(time, it) or not timetable.holds(time, it)
      } else {
        timetable.holds(time, it)
          == ((earlier.holds(time, it) and it != running(booked))
            or (backups.reserves(restored, it) and it.span.has(time)))
      }
    }
  }

  claim are_in_step(timetable, after)

  reservations_are_apart(before, booked)
  prove every it: Held {
    after.reserves(it)
      == ((before.reserves(it) and it != running(booked)) or backups.reserves(restored, it))
  }

  prove every time: Tick {
    every it: Held {
      time < before.now or timetable.holds(time, it) == (it.span.has(time) and after.reserves(it))
    }
  }

  prove every id: Int {
    if after.jobs.get(id) is some(job) { timetable.has_no_rival(running(job)) }
  }
}
