// Why `Scheduler.restore` leaves the scheduler as it should be, once the rounds in
// restore_rounds.stet have run on its parts.

part of backupslots

spec fn working_below(dead: Set<Processor>, count: Size) -> SpecSet<Processor> {
  decreases count
  claim every it: Processor { result.has(it) == (it < count and not dead.has(it)) }

  if count == 0 { return SpecSet() }
  earlier = working_below(dead, count - 1)
  if dead.has(count - 1) { earlier } else { earlier.with_key(count - 1) }
}

spec fn jobs_below(jobs: Agenda, count: Int) -> SpecMap<Int, Booking> {
  decreases max(count, 0)
  claim every id: Int {
    result.get(id) == if 0 <= id < count { jobs.get(id) } else { none }
  }

  if count <= 0 { return SpecMap() }
  earlier = jobs_below(jobs, count - 1)
  if jobs.get(count - 1) is some(booked) { earlier.with_entry(booked.id, booked) } else { earlier }
}

proof fn schedule_is_in_step(scheduler: Scheduler) {
  claim are_in_step(scheduler.timetable, scheduler.schedule())

  prove every id: Int {
    if scheduler.booking(id) is some(booked) {
      booked.id == id and scheduler.schedule().has_room_for(booked)
    }
  }
}

proof fn nothing_to_restore(scheduler: Scheduler) {
  schedule = scheduler.schedule()

  require scheduler.unprotected_count == 0

  claim schedule.is_restored_to(schedule)
    and every id: Int { not is_unprotected(scheduler.booking(id)) }

  // Both rounds pass over every id.
  round_begins(schedule, :primary_before)
  round_skips(schedule, :primary_before, 0, schedule.accepted, schedule)
  round_begins(schedule, :backup_after)

  // The second round begins where the first did, since that changed nothing.
  round_skips(schedule, :backup_after, 0, schedule.accepted, schedule)
}

// The scheduler's jobs have been divided into the protected ones and a list of the others.
spec fn is_divided(scheduler: Scheduler, protected: Agenda, removed: [Booking]) -> Bool {
  protected.is_left_of(scheduler.pending, removed)
    and booking.is_in_admission_order(removed)
    and every id: Int {
      protected.get(id)
        == if is_unprotected(scheduler.booking(id)) { none } else { scheduler.booking(id) }
    }
}

proof fn removed_are_from_schedule(scheduler: Scheduler, protected: Agenda, removed: [Booking]) {
  require is_divided(scheduler, protected, removed)
  claim are_from(removed, scheduler.schedule())
  claim every it in removed { it.status != :protected and protected.get(it.id) is none }

  prove every id: Int {
    if scheduler.booking(id) is some(booked) and booked.status != :protected {
      booked.id == id and removed.has(booked)
    }
  }
}

// The agenda has the protected jobs, and the first `count` of the others.
spec fn is_refilled(agenda: Agenda, protected: Agenda, jobs: [Booking], count: Int) -> Bool {
  (every at, booked in jobs {
    agenda.get(booked.id) == if at < count { booked } else { none }
  })
    and every id: Int {
      agenda.get(id) == protected.get(id) or any booked in jobs { booked.id == id }
    }
}

proof fn agenda_has_the_schedule(
  before: Scheduler,
  protected: Agenda,
  removed: [Booking],
  jobs: [Booking],
  schedule: Schedule,
  after: Agenda,
) {
  require is_divided(before, protected, removed), is_refilled(after, protected, jobs, jobs.size)
  require jobs.size == removed.size, every at, booked in jobs { booked.id == removed[at].id }
  require are_from(jobs, schedule),
    any between: Schedule { before.schedule().has_rounds(between, schedule) }
  claim every id: Int { after.get(id) == schedule.jobs.get(id) }
  claim every it: Booking {
    (jobs.has(it) and it.status == :protected)
      == (after.get(it.id) == it and before.booking(it.id) != it)
  }

  claim count_jobs(:unprotected, after, before.totals.accepted)
    == jobs.count(it => it.status != :protected) + before.unprotected_count - jobs.size
  claim count_jobs(:waiting, after, before.totals.accepted)
    == count_jobs(:waiting, before.pending, before.totals.accepted)

  removed_are_from_schedule(before, protected, removed)
  restoring_only_adds_slots(before.schedule(), schedule)
  prove every id: Int {
    is_unprotected(before.booking(id)) == any booked in jobs { booked.id == id }
  }

  prove every id: Int {
    is_listed(:unprotected, removed, id) == is_unprotected(before.booking(id))
  }

  prove every id: Int {
    is_listed(:unprotected, jobs, id) == is_unprotected(after.get(id))
  }

  all_are_counted(removed)
  count_follows_lists(
    :unprotected,
    before.pending,
    after,
    before.totals.accepted,
    jobs,
    [],
    removed,
  )
  count_follows_lists(:waiting, before.pending, after, before.totals.accepted, [], [], [])
}

proof fn in_step_is_valid(timetable: Timetable, schedule: Schedule, jobs: Agenda) {
  require are_in_step(timetable, schedule), jobs.clock == schedule.now
  require every id: Int { jobs.get(id) == schedule.jobs.get(id) }
  claim is_timetable_of(timetable, jobs, schedule.backups)
  claim every id: Int {
    if jobs.get(id) is some(booked) { timetable.can_hold(booked.job.length) }
  }

  claim every id: Int {
    every other: Int {
      if id != other and jobs.get(id) is some(a) and jobs.get(other) is some(b) {
        can_coexist(a, b) and (schedule.backups == :shared or not share_backups(a, b))
      }
    }
  }
}

proof fn restored_are_listed(jobs: [Booking], restored: [Booking]) {
  require booking.is_in_admission_order(jobs),
    restored == jobs.filter(it => it.status == :protected)
  claim booking.is_in_admission_order(restored)
  claim every it: Booking {
    restored.has(it) == (jobs.has(it) and it.status == :protected)
  }

  claim restored.size + jobs.count(it => it.status != :protected) == jobs.size
}

internal proof fn lookalikes_restore_alike(
  a: Scheduler,
  b: Scheduler,
  after_a: Scheduler,
  after_b: Scheduler,
) {
  require a.looks_like(b)
  require a.schedule().is_restored_to(after_a.schedule()),
    b.schedule().is_restored_to(after_b.schedule())
  claim after_a.totals.admissions() == after_b.totals.admissions()
  claim every id: Int { after_a.booking(id) == after_b.booking(id) }

  restoring_has_one_outcome(a.schedule(), b.schedule(), after_a.schedule(), after_b.schedule())
}
