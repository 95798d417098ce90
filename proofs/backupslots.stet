// Why each call keeps the scheduler's jobs apart and its timetable in step with them, and why its
// answer depends only on the jobs.

part of backupslots

// The two have the same time, totals, processors and jobs. Their shortcuts may differ, and so may
// the way that they store things.
internal spec fn Scheduler.looks_like(self, other: Scheduler) -> Bool {
  @now == other.now
    and @totals == other.totals
    and @backups == other.backups
    and @processor_count() == other.processor_count()
    and (every it: Processor { @dead.has(it) == other.dead.has(it) })
    and every id: Int { @booking(id) == other.booking(id) }
}

// The ticks of a processor that no job holds.
spec fn Scheduler.free_ticks(self, processor: Processor) -> Ticks {
  opaque

  claim every time: Int {
    result.has(time) == (0 <= time < Int.max_value() and not @is_held(processor, time))
  }

  all_ticks().filter(time => not @is_held(processor, time))
}

spec fn Scheduler.is_held(self, processor: Processor, time: Int) -> Bool {
  any it: Held {
    is_booked(@pending, @backups, it) and it.lane == processor and it.span.has(time)
  }
}

// A job's reservations are in the timetable at this time, if they include it.
proof fn reservations_are_held(scheduler: Scheduler, booked: Booking, time: Tick) {
  require scheduler.booking(booked.id) == booked, time >= scheduler.now
  claim scheduler.timetable.holds(time, running(booked)) == running(booked).span.has(time)
  claim if booked.status == :protected {
    scheduler.timetable.holds(time, scheduler.backups.spare(booked))
      == booked.backup.span().has(time)
  }
}

// If two slots overlap, this is the last tick that they share.
spec fn last_shared(a: Slot, b: Slot) -> Tick { max(min(a.end, b.end) - 1, 0) }

proof fn free_time_keeps_the_rule(scheduler: Scheduler, new: Booking) {
  require new.status == :protected, new.primary.start >= scheduler.now
  require scheduler.timetable.is_free_for(running(new))
  require scheduler.timetable.is_free_for(scheduler.backups.spare(new))
  claim every id: Int {
    if scheduler.booking(id) is some(other) {
      can_coexist(new, other) and (scheduler.backups == :shared or not share_backups(new, other))
    }
  } by {
    if scheduler.booking(id) is some(other) {
      reservations_are_held(scheduler, other, last_shared(new.primary, other.running_slot()))
      reservations_are_held(scheduler, other, last_shared(new.primary, other.backup))
      reservations_are_held(scheduler, other, last_shared(new.backup, other.running_slot()))
      reservations_are_held(scheduler, other, last_shared(new.backup, other.backup))
    }
  }
}

proof fn quick_refusals_are_right(scheduler: Scheduler, job: Job) {
  count = scheduler.processor_count()
  claim if max(job.ready, scheduler.now) + 2 * job.length > job.deadline
      or count - scheduler.dead.size < 2 {
    scheduler.would_choose(job, none)
  }

  prove every primary: Slot {
    every backup: Slot {
      if scheduler.can_book(job, primary, backup) { count - scheduler.dead.size >= 2 }
    }
  } by {
    two_more_fit(scheduler.dead, count, primary.processor, backup.processor)
  }
}

proof fn two_more_fit(dead: Set<Processor>, count: Size, a: Processor, b: Processor) {
  require every it in dead { it < count },
    a < count,
    b < count,
    a != b,
    not dead.has(a),
    not dead.has(b)
  claim dead.size + 2 <= count

  pigeonhole_in_range(dead.keys() + [a, b], it => it, 0, count)
}

// The timetable stands for the jobs, so what's chosen by one is what's chosen by the other.
proof fn timetable_chooses_by_the_rule(scheduler: Scheduler, job: Job, found: Placement?) {
  (timetable, now) = (scheduler.timetable, scheduler.now)

  require is_choice(
    found,
    (primary, backup) => timetable.can_book(scheduler.backups, job, now, primary, backup),
    slot => timetable.shared_in(slot),
  )

  claim scheduler.would_choose(job, found)

  prove every primary: Slot {
    every backup: Slot {
      scheduler.can_book(job, primary, backup)
        == timetable.can_book(scheduler.backups, job, now, primary, backup)
    }
  } by {
    if is_safe_pair(job, primary, backup) and primary.start >= now {
      room_is_the_same(scheduler, Booking.new(scheduler.totals.accepted, job, primary, backup))
    }
  }

  prove every slot: Slot {
    slot.start < now or scheduler.shared_in(slot) == timetable.shared_in(slot)
  } by {
    sharing_is_the_same(scheduler, slot)
  }
}

proof fn sharing_is_the_same(scheduler: Scheduler, slot: Slot) {
  require slot.start >= scheduler.now
  claim scheduler.shared_in(slot) == scheduler.timetable.shared_in(slot)
}

proof fn room_is_the_same(scheduler: Scheduler, new: Booking) {
  (timetable, backups) = (scheduler.timetable, scheduler.backups)

  require new.id == scheduler.totals.accepted,
    new.status == :protected,
    new.primary.start >= scheduler.now

  claim scheduler.can_book(new.job, new.primary, new.backup)
    == timetable.can_book(backups, new.job, scheduler.now, new.primary, new.backup)

  claim if scheduler.can_book(new.job, new.primary, new.backup) {
    timetable.is_free_for(running(new)) and timetable.is_free_for(backups.spare(new))
  }

  usable_is_free(scheduler, :primary, new.primary, running(new))
  usable_is_free(scheduler, :backup(backups.spare(new).holder), new.backup, backups.spare(new))
  if timetable.is_free_for(running(new)) and timetable.is_free_for(backups.spare(new)) {
    free_time_keeps_the_rule(scheduler, new)
  }
}

// A search may use just the slots that could be reserved.
proof fn usable_is_free(scheduler: Scheduler, purpose: Purpose, slot: Slot, held: Held) {
  timetable = scheduler.timetable

  require held.lane == slot.processor, held.span == slot.span(), slot.start >= scheduler.now
  require if purpose is :backup(own) {
    held.holder == own and (own != outright or scheduler.backups == :separate)
  } else {
    held.holder == outright
  }

  claim timetable.can_use(purpose, slot) == (scheduler.is_up(slot) and timetable.is_free_for(held))

  prove every time: Tick {
    every it: Held {
      if held.span.has(time) and timetable.holds(time, it) {
        it.excludes(held) == (it.lane == slot.processor and purpose.is_blocked_by(it.holder))
          and not (it.excludes(held) and timetable.usable(slot.processor, purpose).has(time))
      }
    }
  }
}

proof fn reservations_are_apart(scheduler: Scheduler, booked: Booking) {
  backups = scheduler.backups

  require scheduler.booking(booked.id) == booked

  claim every id: Int {
    if id != booked.id and scheduler.booking(id) is some(other) {
      every a: Held {
        every b: Held {
          not (backups.reserves(booked, a)
            and backups.reserves(other, b)
            and b.excludes(a)
            and a.span.overlaps(b.span))
        }
      }
    }
  }
}

proof fn reservations_have_one_owner(scheduler: Scheduler, held: page.Held) {
  claim every id: Int {
    every other: Int {
      if scheduler.booking(id) is some(a)
          and scheduler.booking(other) is some(b)
          and scheduler.backups.reserves(a, held)
          and scheduler.backups.reserves(b, held) {
        id == other
      }
    }
  }
}

proof fn removal_frees_reservations(before: Scheduler, after: Agenda, removed: [Booking]) {
  require after.is_left_of(before.pending, removed)
  claim every it: page.Held {
    is_booked(after, before.backups, it)
      == (is_booked(before.pending, before.backups, it)
        and not any done in removed { before.backups.reserves(done, it) })
  } by {
    reservations_have_one_owner(before, it)
  }
}

// Each job is what the failure rule leaves of it.
spec fn follows_failure(after: Agenda, before: Scheduler, dead: Processor) -> Bool {
  every id: Int {
    after.get(id)
      == if before.booking(id) is some(booked) {
        booked.after_failure(dead, before.is_displaced(booked, dead))
      } else {
        none
      }
  }
}

// The backups that the timetable reports are just those that the rule takes away.
proof fn failure_follows_the_rule(before: Scheduler, death: Failure, after: Agenda) {
  holder = backups_of(death.processor)

  require death.backups == before.backups
  require every it: page.Held {
    it.holder == holder
      or death.displaced.has(it)
        == (it.lane != death.processor and before.timetable.is_in_the_way(it, holder))
  }

  require every id: Int { after.get(id) == death.leaves(before.booking(id)) }

  claim follows_failure(after, before, death.processor)

  prove every id: Int {
    if before.booking(id) is some(booked)
        and booked.status == :protected
        and booked.primary.processor != death.processor {
      before.timetable.is_in_the_way(before.backups.spare(booked), holder)
        == before.is_displaced(booked, death.processor)
    }
  } by {
    if before.booking(id) is some(booked) {
      in_the_way_is_displaced(before, booked, death.processor)
    }
  }
}

proof fn in_the_way_is_displaced(scheduler: Scheduler, booked: Booking, dead: Processor) {
  spare = scheduler.backups.spare(booked)

  require scheduler.booking(booked.id) == booked,
    booked.status == :protected,
    booked.primary.processor != dead

  claim scheduler.timetable.is_in_the_way(spare, backups_of(dead))
    == scheduler.is_displaced(booked, dead)

  prove every id: Int {
    if scheduler.booking(id) is some(other) and other.displaces(booked, dead) {
      scheduler.timetable.is_in_the_way(spare, backups_of(dead))
    }
  } by {
    if scheduler.booking(id) is some(other) {
      // The timetable has both backups on the last tick that they share.
      reservations_are_held(scheduler, booked, last_shared(booked.backup, other.backup))
      reservations_are_held(scheduler, other, last_shared(booked.backup, other.backup))
    }
  }
}

proof fn failure_keeps_jobs_apart(before: Scheduler, dead: Processor, after: Agenda) {
  require follows_failure(after, before, dead)
  claim every id: Int {
    every other: Int {
      if id != other and after.get(id) is some(a) and after.get(other) is some(b) {
        can_coexist(a, b) and (before.backups == :shared or not share_backups(a, b))
      }
    }
  }
}

proof fn failure_keeps_lengths(before: Scheduler, dead: Processor, after: Agenda) {
  require follows_failure(after, before, dead)
  claim every id: Int {
    if after.get(id) is some(booked) { before.timetable.can_hold(booked.job.length) }
  }
}

// The jobs' reservations change just as the timetable's do.
proof fn failure_changes_reservations(
  before: Scheduler,
  dead: Processor,
  after: Agenda,
  impact: Impact,
) {
  backups = before.backups

  require follows_failure(after, before, dead)
  require every id: Int { impact.describes(id, before.booking(id), after.get(id)) }

  claim every it: page.Held {
    is_booked(after, backups, it)
      == (is_left_after(before, dead, it)
        and not any booked in impact.unprotected { backups.spare(booked) == it })
  } by {
    reservations_have_one_owner(before, it)
    reservations_have_one_owner(before, page.Held { ..it, holder: backups_of(dead) })
    prove every booked in impact.unprotected {
      after.get(booked.id) == booked
        and before.booking(booked.id)?.status == :protected
        and booked.status == :primary_only
    }

    prove every id: Int {
      if before.booking(id)?.status == :protected
          and after.get(id) is some(booked)
          and booked.status == :primary_only {
        impact.unprotected.has(booked)
      }
    }

    prove (any booked in impact.unprotected { backups.spare(booked) == it }) == any id: Int {
      before.booking(id) is some(booked)
        and booked.status == :protected
        and after.get(id)?.status == :primary_only
        and backups.spare(booked) == it
    }
  }
}

// The timetable has this reservation once the processor is killed, and before any are released.
spec fn is_left_after(before: Scheduler, dead: Processor, held: page.Held) -> Bool {
  holder = backups_of(dead)
  is_called =
    held.holder == outright and is_booked(before.pending, before.backups, Held { ..held, holder })
  is_kept = held.holder != holder and is_booked(before.pending, before.backups, held)
  held.lane != dead and (is_called or is_kept)
}

// From now on that's the overlap rule, and a slot that has begun had no rival before.
proof fn failure_leaves_no_rival(
  before: Scheduler,
  dead: Processor,
  after: Agenda,
  timetable: Timetable,
) {
  require follows_failure(after, before, dead), after.clock == before.now
  require is_timetable_of(timetable, after, before.backups)
  require every time: Tick {
    every it: Held {
      if timetable.holds(time, it) {
        before.timetable.holds(time, it)
          or before.timetable.holds(time, Held { ..it, holder: backups_of(dead) })
      }
    }
  }

  claim every id: Int {
    if after.get(id) is some(booked) { timetable.has_no_rival(running(booked)) }
  }

  failure_keeps_jobs_apart(before, dead, after)
  prove every id: Int {
    if after.get(id) is some(booked) and booked.running_slot().start < before.now {
      before.timetable.has_no_rival(running(booked))
    }
  }
}

internal proof fn lookalikes_choose_alike(a: Scheduler, b: Scheduler, job: Job) {
  require a.looks_like(b)
  claim a.dead.size == b.dead.size
  claim every first: Placement? {
    every second: Placement? {
      if a.would_choose(job, first) and b.would_choose(job, second) { first == second }
    }
  }

  prove every primary: Slot {
    every backup: Slot {
      a.can_book(job, primary, backup) == b.can_book(job, primary, backup)
    }
  }

  prove every slot: Slot { a.shared_in(slot) == b.shared_in(slot) }
}

internal proof fn lookalikes_displace_alike(a: Scheduler, b: Scheduler, dead: Processor) {
  require a.looks_like(b)
  claim every booked: Booking { a.is_displaced(booked, dead) == b.is_displaced(booked, dead) }
}
