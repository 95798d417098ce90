// Why the rule for restoring only adds slots, leaves no room unused, and has just one outcome.

part of restore_rule

// Each job is as it was, or else had one slot and has gained the one that this round gives.
pub spec fn Schedule.extends(self, earlier: Schedule, round: Round) -> Bool {
  @has_same_setting(earlier) and every id: Int {
    @jobs.get(id) == earlier.jobs.get(id)
      or (earlier.jobs.get(id) is some(was)
        and @jobs.get(id) is some(booked)
        and booked.restores(was)
        and was.running_slot()
          == if round == :primary_before { booked.backup } else { booked.primary })
  }
}

pub proof fn turn_only_adds_a_slot(before: Schedule, round: Round, id: Int, after: Schedule) {
  require before.is_sound(), before.gives_turn(round, id, after)
  claim after.is_sound() and after.extends(before, round)
  claim every other: Int {
    other == id or after.jobs.get(other) == before.jobs.get(other)
  }

  claim if after.jobs.get(id) is some(booked) and booked.status != :protected {
    every primary: Slot {
      every backup: Slot { not before.can_give(round, booked, primary, backup) }
    }
  }
}

// A round makes no room for its own kind of slot, and the second makes none for a primary.
proof fn room_only_shrinks(before: Schedule, round: Round, after: Schedule, wanted: Round) {
  require before.is_sound(), after.extends(before, round)
  require wanted == round or wanted == :primary_before
  claim every id: Int {
    every primary: Slot {
      every backup: Slot {
        if after.jobs.get(id) is some(booked)
            and booked.status != :protected
            and after.can_give(wanted, booked, primary, backup) {
          before.can_give(wanted, booked, primary, backup)
        }
      }
    }
  }
}

proof fn steps_only_add_slots(steps: [Schedule], round: Round, count: Int) {
  require 0 <= count < steps.size, steps[0].is_sound()
  require every id in 0..count { steps[id].gives_turn(round, id, steps[id + 1]) }
  decreases count
  claim steps[count].is_sound()
    and steps[count].extends(steps[0], round)
    and steps[count].is_full_below(round, count)

  if count > 0 {
    steps_only_add_slots(steps, round, count - 1)
    turn_only_adds_a_slot(steps[count - 1], round, count - 1, steps[count])
    room_only_shrinks(steps[count - 1], round, steps[count], round)
  }
}

proof fn like_schedules_have_same_room(a: Schedule, b: Schedule) {
  require a.is_like(b)
  claim every it: Booking { a.has_room_for(it) == b.has_room_for(it) }
  claim a.is_sound() == b.is_sound()
  claim every round: Round { a.is_full(round) == b.is_full(round) }
}

proof fn round_only_adds_slots(before: Schedule, round: Round, after: Schedule) {
  require before.is_sound(), before.gives_turns(round, before.accepted, after)
  claim after.is_sound() and after.extends(before, round) and after.is_full(round)

  prove every it: Steps {
    if before.has_steps(round, before.accepted, it.schedules, after) {
      after.is_sound() and after.extends(before, round) and after.is_full(round)
    }
  } by {
    steps_only_add_slots(it.schedules, round, before.accepted)
  }
}

// Each job is as it was, or else had one slot and has gained a second.
pub spec fn Schedule.only_adds_slots_to(self, earlier: Schedule) -> Bool {
  every id: Int {
    @jobs.get(id) == earlier.jobs.get(id)
      or (earlier.jobs.get(id) is some(was)
        and @jobs.get(id) is some(booked)
        and booked.restores(was))
  }
}

pub proof fn restoring_only_adds_slots(before: Schedule, after: Schedule) {
  require before.is_sound(), before.is_restored_to(after)
  claim after.only_adds_slots_to(before)
    and after.is_full(:primary_before)
    and after.is_full(:backup_after)

  prove every between: Schedule {
    every last: Schedule {
      if before.has_rounds(between, last) and last.is_like(after) {
        after.only_adds_slots_to(before)
          and after.is_full(:primary_before)
          and after.is_full(:backup_after)
      }
    }
  } by {
    round_only_adds_slots(before, :primary_before, between)
    round_only_adds_slots(between, :backup_after, last)
    room_only_shrinks(between, :backup_after, last, :primary_before)
    like_schedules_have_same_room(last, after)
  }
}

proof fn like_schedules_give_alike(a: Schedule, b: Schedule, round: Round, booked: Booking) {
  require a.is_like(b)
  claim every first: Placement? {
    every second: Placement? {
      if a.would_give(round, booked, first) and b.would_give(round, booked, second) {
        first == second
      }
    }
  }

  like_schedules_have_same_room(a, b)

  prove every slot: Slot { a.shared_in(slot) == b.shared_in(slot) }
}

proof fn turn_has_one_outcome(
  a: Schedule,
  b: Schedule,
  round: Round,
  id: Int,
  next_a: Schedule,
  next_b: Schedule,
) {
  require a.is_like(b), a.gives_turn(round, id, next_a), b.gives_turn(round, id, next_b)
  claim next_a.is_like(next_b)

  if a.jobs.get(id) is some(booked) { like_schedules_give_alike(a, b, round, booked) }
}

proof fn steps_have_one_outcome(a: [Schedule], b: [Schedule], round: Round, count: Int) {
  require 0 <= count < min(a.size, b.size), a[0].is_like(b[0])
  require every id in 0..count {
    a[id].gives_turn(round, id, a[id + 1]) and b[id].gives_turn(round, id, b[id + 1])
  }

  decreases count
  claim a[count].is_like(b[count])

  if count > 0 {
    steps_have_one_outcome(a, b, round, count - 1)
    turn_has_one_outcome(a[count - 1], b[count - 1], round, count - 1, a[count], b[count])
  }
}

proof fn turns_have_one_outcome(
  a: Schedule,
  b: Schedule,
  round: Round,
  count: Int,
  last_a: Schedule,
  last_b: Schedule,
) {
  require a.is_like(b), a.gives_turns(round, count, last_a), b.gives_turns(round, count, last_b)
  claim last_a.is_like(last_b)

  prove every x: Steps {
    every y: Steps {
      if a.has_steps(round, count, x.schedules, last_a)
          and b.has_steps(round, count, y.schedules, last_b) {
        last_a.is_like(last_b)
      }
    }
  } by {
    steps_have_one_outcome(x.schedules, y.schedules, round, count)
  }
}

pub proof fn restoring_has_one_outcome(
  a: Schedule,
  b: Schedule,
  after_a: Schedule,
  after_b: Schedule,
) {
  require a.is_like(b), a.is_restored_to(after_a), b.is_restored_to(after_b)
  claim after_a.is_like(after_b)

  prove every between_a: Schedule {
    every last_a: Schedule {
      every between_b: Schedule {
        every last_b: Schedule {
          if a.has_rounds(between_a, last_a) and b.has_rounds(between_b, last_b) {
            last_a.is_like(last_b)
          }
        }
      }
    }
  } by {
    turns_have_one_outcome(a, b, :primary_before, a.accepted, between_a, between_b)
    turns_have_one_outcome(between_a, between_b, :backup_after, a.accepted, last_a, last_b)
  }
}

proof fn steps_give_turns(
  before: Schedule,
  round: Round,
  count: Int,
  steps: Steps,
  after: Schedule,
) {
  require before.has_steps(round, count, steps.schedules, after)
  claim before.gives_turns(round, count, after)
}

pub proof fn round_begins(before: Schedule, round: Round) {
  claim before.gives_turns(round, 0, before)

  steps_give_turns(before, round, 0, Steps { schedules: [before] }, before)
}

pub proof fn round_goes_on(
  before: Schedule,
  round: Round,
  count: Int,
  between: Schedule,
  after: Schedule,
) {
  require before.gives_turns(round, count, between), between.gives_turn(round, count, after)
  claim before.gives_turns(round, count + 1, after)

  prove every it: Steps {
    if before.has_steps(round, count, it.schedules, between) {
      before.gives_turns(round, count + 1, after)
    }
  } by {
    steps_give_turns(
      before,
      round,
      count + 1,
      Steps { schedules: it.schedules[..=count] + [after] },
      after,
    )
  }
}

// Ids whose jobs don't have just one slot can be passed over.
pub proof fn round_skips(before: Schedule, round: Round, from: Int, to: Int, after: Schedule) {
  require before.gives_turns(round, from, after), from <= to
  require every id in from..to { not is_unprotected(after.jobs.get(id)) }
  decreases to - from
  claim before.gives_turns(round, to, after)

  if from < to {
    round_skips(before, round, from, to - 1, after)
    round_goes_on(before, round, to - 1, after, after)
  }
}
