// Gives second slots to the jobs that failures have left with one, by the rule in
// restore_rule.stet.

part proofs/restore_rounds

import ./booking { Booking, Processor, Slot, is_in_admission_order, is_safe_pair, is_unprotected }
import ./choice { Placement, is_choice }
import ./far_search { Shortcuts }
import ./page { Held, Purpose, outright }
import ./placement { Backups, Round, running }
import ./restore_rule { Schedule, round_begins, round_goes_on, round_skips, turn_only_adds_a_slot }
import ./ticks { Tick }
import ./timetable { Timetable }

// The length of the backups that were booked, and the part of it that others already held.
pub data BackupTime { ticks: i128 = 0, saved: i128 = 0 }

// The timetable has just the reservations of the schedule's jobs.
pub spec fn are_in_step(timetable: Timetable, schedule: Schedule) -> Bool {
  0 <= schedule.now <= Int.max_value()
    and schedule.is_sound()
    and (every it: Processor { timetable.is_open(it) == schedule.working.has(it) })
    and (every time: Tick {
      every it: Held {
        time < schedule.now
          or timetable.holds(time, it) == (it.span.has(time) and schedule.reserves(it))
      }
    })
    and every id: Int {
      if schedule.jobs.get(id) is some(booked) {
        timetable.has_no_rival(running(booked)) and timetable.can_hold(booked.job.length)
      }
    }
}

// These are jobs of the schedule, in order, and include all that have one slot.
pub spec fn are_from(jobs: [Booking], schedule: Schedule) -> Bool {
  is_in_admission_order(jobs)
    and (every booked in jobs { schedule.jobs.get(booked.id) == booked })
    and every id: Int {
      if is_unprotected(schedule.jobs.get(id)) {
        any booked in jobs { booked.id == id }
      }
    }
}

pub spec fn BackupTime.follows(
  self,
  earlier: BackupTime,
  before: Schedule,
  after: Schedule,
) -> Bool {
  @ticks - earlier.ticks == after.backup_ticks - before.backup_ticks
    and @saved - earlier.saved == after.saved_ticks - before.saved_ticks
}

// Runs both rounds over these jobs, and changes those that there's room for.
pub fn restore(
  edit timetable: Timetable,
  edit shortcuts: [Shortcuts],
  backups: Backups,
  now: Tick,
  edit jobs: [Booking],
  edit schedule: ProofOnly<Schedule>,
) -> BackupTime {
  proved require are_in_step(timetable, schedule) and timetable.is_followed_by(shortcuts, now)
  proved require schedule.now == now and schedule.backups == backups and are_from(jobs, schedule)
  claim are_in_step(timetable, schedule) and timetable.is_followed_by(shortcuts, now)
  claim are_from(jobs, schedule) and every at, booked in jobs { booked.id == (old jobs)[at].id }
  claim any between: Schedule { (old schedule).has_rounds(between, schedule) }
  claim schedule.has_same_setting(old schedule)
    and result.follows(BackupTime {}, old schedule, schedule)

  var added = BackupTime {}
  for done, round in Round.all {
    invariant schedule.has_same_setting(old schedule)
      and added.follows(BackupTime {}, old schedule, schedule)
    invariant has_had_rounds(old schedule, done, schedule)

    run_round(
      edit timetable,
      edit shortcuts,
      backups,
      now,
      round,
      edit jobs,
      edit added,
      edit schedule,
    )
  }

  added
}

// Gives each of these jobs that has one slot its turn.
fn run_round(
  edit timetable: Timetable,
  edit shortcuts: [Shortcuts],
  backups: Backups,
  now: Tick,
  round: Round,
  edit jobs: [Booking],
  edit added: BackupTime,
  edit schedule: ProofOnly<Schedule>,
) {
  proved require are_in_step(timetable, schedule) and timetable.is_followed_by(shortcuts, now)
  proved require schedule.now == now and schedule.backups == backups and are_from(jobs, schedule)
  claim are_in_step(timetable, schedule) and timetable.is_followed_by(shortcuts, now)
  claim are_from(jobs, schedule) and every at, booked in jobs { booked.id == (old jobs)[at].id }
  claim (old schedule).gives_turns(round, schedule.accepted, schedule)
  claim schedule.has_same_setting(old schedule) and added.follows(old added, old schedule, schedule)

  proof round_begins(schedule, round)
  for at in 0..jobs.size {
    // The rule gives every id a turn, and those between these jobs' do nothing with theirs.
    invariant (old schedule).gives_turns(round, turns_before(jobs, at), schedule)

    spec (before, listed) = (schedule, jobs)
    proof others_are_passed_over(old schedule, round, jobs, at, schedule)
    take_turn(
      edit timetable,
      edit shortcuts,
      backups,
      now,
      round,
      edit jobs[at],
      edit added,
      edit schedule,
    )
    proof round_goes_on(old schedule, round, jobs[at].id, before, schedule)
    proof list_follows_turn(listed, before, round, at, jobs, schedule)
  }

  // Nor do the ids after the last job.
  proof others_are_passed_over(old schedule, round, jobs, jobs.size, schedule)
}

fn take_turn(
  edit timetable: Timetable,
  edit shortcuts: [Shortcuts],
  backups: Backups,
  now: Tick,
  round: Round,
  edit booked: Booking,
  edit added: BackupTime,
  edit schedule: ProofOnly<Schedule>,
) {
  proved require are_in_step(timetable, schedule) and timetable.is_followed_by(shortcuts, now)
  proved require schedule.now == now
    and schedule.backups == backups
    and schedule.jobs.get(booked.id) == booked
  claim are_in_step(timetable, schedule) and timetable.is_followed_by(shortcuts, now)
  claim booked.id == old booked.id and schedule.jobs.get(booked.id) == booked
  claim (old schedule).gives_turn(round, booked.id, schedule)
  claim schedule.has_same_setting(old schedule) and added.follows(old added, old schedule, schedule)

  if booked.status == :protected { return }
  proof timetable_is_tidy(timetable, schedule, now)
  found =
    timetable.place_beside(edit shortcuts, backups, booked.job, now, booked.running_slot(), round)
  proof timetable_gives_by_the_rule(timetable, schedule, now, round, booked, found)
  schedule = proof_only(schedule.with_slots(round, booked, found))
  proof turn_only_adds_a_slot(old schedule, round, booked.id, schedule)

  Placement { primary, backup, shared } = found else return
  restored = Booking.new(booked.id, booked.job, primary, backup)
  proof new_slots_are_free(timetable, old schedule, round, booked, restored)
  match round {
    :primary_before => {
      // The kept slot was held outright, and is booked again as a backup that others may share.
      timetable.release(edit shortcuts, running(booked), now)
      timetable.book(edit shortcuts, backups, restored)
    }
    :backup_after => {
      timetable.reserve(edit shortcuts, backups.spare(restored))
      added.ticks += booked.job.length
      added.saved += shared
    }
  }

  proof turn_keeps_step(old timetable, old schedule, booked, restored, timetable, schedule)
  booked = restored
}
