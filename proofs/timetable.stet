// Why what's true of the banks, lane by lane, is true of the timetable.

part of timetable

proof fn banks_are_tidy<T: Offset, n, w>(timetable: Timetable, banks: [Bank<T, n, w>], now: Tick) {
  require timetable.is_tidy(now)
  require every time: Tick {
    every it: Held { timetable.holds(time, it) == bank.holds(banks, time, it) }
  }

  claim bank.are_tidy(banks, now)

  prove every index, own in banks {
    every time: Tick {
      every it: Held {
        if it.lane < n {
          own.timeline.holds(time, it)
            == timetable.holds(time, Held { ..it, lane: index * n + it.lane })
        }
      }
    }
  }
}

// Shortcuts that agree with a timetable go on doing so as time passes, and empty ones always do.
pub proof fn shortcuts_stay_right(
  timetable: Timetable,
  shortcuts: [Shortcuts],
  now: Tick,
  later: Tick,
) {
  require (now <= later and timetable.is_followed_by(shortcuts, now))
    or every it in shortcuts { it.is_empty() }
  claim timetable.is_followed_by(shortcuts, later)
}

spec fn Timetable.is_made_of<T: Offset, n, w>(self, banks: [Bank<T, n, w>]) -> Bool {
  (every it: Processor { @is_open(it) == bank.is_open(banks, it) }) and every time: Tick {
    every it: Held { @holds(time, it) == bank.holds(banks, time, it) }
  }
}

proof fn banks_have_same_room<T: Offset, n, w>(timetable: Timetable, banks: [Bank<T, n, w>]) {
  require timetable.is_made_of(banks)
  claim every purpose: Purpose {
    every slot: Slot {
      timetable.can_use(purpose, slot) == bank.can_use(banks, purpose, slot)
    }
  } by {
    lane_has_same_time(timetable, banks, purpose, slot)
  }

  claim every slot: Slot {
    if timetable.is_open(slot.processor) {
      timetable.shared_in(slot) == bank.shared_in(banks, slot)
    }
  }
}

proof fn lane_has_same_time<T: Offset, n, w>(
  timetable: Timetable,
  banks: [Bank<T, n, w>],
  purpose: Purpose,
  slot: Slot,
) {
  require timetable.is_made_of(banks)
  claim if banks.get(slot.processor / n) is some(own) {
    free_time.agree(
      timetable.usable(slot.processor, purpose),
      own.timeline.usable(slot.processor % n, purpose),
      slot.start,
      slot.end,
    )
  }

  prove every time: Tick {
    every it: Held {
      if it.lane == slot.processor % n and banks.get(slot.processor / n) is some(own) {
        own.timeline.holds(time, it) == timetable.holds(time, Held { ..it, lane: slot.processor })
      }
    }
  }
}
