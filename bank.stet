// The reservations of up to n processors whose numbers follow on, which share one timeline.

import ./booking { Processor, Slot }
import ./far_search { Shortcuts }
import ./free_time { count_held, has_all, is_slot }
import ./near_search { Lanes }
import ./offsets { Offset }
import ./page { Held, Holder, Purpose, outright }
import ./ticks { Length, Span, Tick }
import ./timeline { Timeline }

// Processor p has lane p % n of bank p / n. The lanes of working processors are open.
pub type Bank<T: Offset, n, w> {
  pub readonly lanes: Lanes<T, w>,
  pub readonly timeline: Timeline<T, n>,
}
  claim @lanes.are_below(n)

pub spec fn holds<T: Offset, n, w>(banks: [Bank<T, n, w>], time: Tick, held: Held) -> Bool {
  banks.get(held.lane / n) is some(bank)
    and bank.timeline.holds(time, Held { ..held, lane: held.lane % n })
}

pub spec fn is_open<T: Offset, n, w>(banks: [Bank<T, n, w>], processor: Processor) -> Bool {
  banks.get(processor / n) is some(bank) and bank.lanes.is_open(processor % n)
}

// The slot is on an open processor, and nothing in it is in this purpose's way.
pub spec fn can_use<T: Offset, n, w>(banks: [Bank<T, n, w>], purpose: Purpose, slot: Slot) -> Bool {
  opaque

  claim if result { is_open(banks, slot.processor) }

  is_open(banks, slot.processor)
    and has_all(
      banks[slot.processor / n].timeline.usable(slot.processor % n, purpose),
      slot.start,
      slot.end,
    )
}

// Counts the ticks of a slot that are already held.
pub spec fn shared_in<T: Offset, n, w>(banks: [Bank<T, n, w>], slot: Slot) -> Int {
  opaque

  claim 0 <= result <= max(slot.end - slot.start, 0)

  bank = banks.get(slot.processor / n) else return 0
  count_held(bank.timeline.usable(slot.processor % n, :primary), slot.start, slot.end)
}

pub proof fn usable_is_slot<T: Offset, n, w>(
  banks: [Bank<T, n, w>],
  purpose: Purpose,
  window: Span,
  length: Length,
  slot: Slot,
) {
  claim if is_open(banks, slot.processor) and slot.span().fits(window, length) {
    can_use(banks, purpose, slot) == is_slot(
      banks[slot.processor / n].timeline.usable(slot.processor % n, purpose),
      window,
      length,
      slot.start,
    )
  }
}

pub proof fn free_time_suits_any_backup<T: Offset, n, w>(banks: [Bank<T, n, w>], holder: Holder) {
  claim every slot: Slot {
    if can_use(banks, :primary, slot) { can_use(banks, :backup(holder), slot) }
  }
}

// Each processor's shortcuts agree with its timeline from now on.
pub spec fn are_followed_by<T: Offset, n, w>(
  banks: [Bank<T, n, w>],
  shortcuts: [Shortcuts],
  now: Tick,
) -> Bool {
  every processor, known in shortcuts {
    banks.get(processor / n) is not some(bank) or known.follow(bank.timeline, processor % n, now)
  }
}

pub spec fn are_tidy<T: Offset, n, w>(banks: [Bank<T, n, w>], now: Tick) -> Bool {
  every bank in banks {
    every later: Tick { later < now or bank.timeline.is_tidy(later) }
  }
}

pub fn new_banks<T: Offset, n, w>(processors: Size) -> List<Bank<T, n, w>> {
  claim every processor: Processor { is_open(result, processor) == (processor < processors) }
  claim every time: Tick {
    every it: Held { not holds(result, time, it) }
  }

  List.filled_by(processors.ceil_div(n), index => {
    Bank { lanes: Lanes.first(min(processors - index * n, n)), timeline: Timeline.new() }
  })
}

pub inline fn reserve<T: Offset, n, w>(
  edit banks: [Bank<T, n, w>],
  edit shortcuts: [Shortcuts],
  held: Held,
) {
  proved require 0 < held.span.end - held.span.start <= T.longest
  claim have_same_lanes(banks, old banks)
  claim every now: Tick {
    if are_followed_by(old banks, old shortcuts, now) { are_followed_by(banks, shortcuts, now) }
  }

  own = Held { ..held, lane: held.lane % n }
  banks[held.lane / n].timeline.reserve(own)

  // The trees have to lose just the time that the lane does.
  spec (before, after) = ((old banks)[held.lane / n].timeline, banks[held.lane / n].timeline)
  prove every lane in 0..n {
    every purpose: Purpose {
      every time: Tick {
        after.blocks(lane, purpose, time)
          == (before.blocks(lane, purpose, time)
            or (lane == own.lane and own.blocks(purpose, time)))
      }
    }
  }

  if not shortcuts[held.lane].is_empty() { shortcuts[held.lane].note_reserved(own) }
}

spec fn have_same_lanes<T: Offset, n, w>(a: [Bank<T, n, w>], b: [Bank<T, n, w>]) -> Bool {
  every processor: Processor { is_open(a, processor) == is_open(b, processor) }
}

pub inline fn release<T: Offset, n, w>(
  edit banks: [Bank<T, n, w>],
  edit shortcuts: [Shortcuts],
  held: Held,
  now: Tick,
) {
  proved require are_followed_by(banks, shortcuts, now)
  claim have_same_lanes(banks, old banks) and are_followed_by(banks, shortcuts, now)

  own = Held { ..held, lane: held.lane % n }
  edit timeline = banks[held.lane / n].timeline
  timeline.release(own, now)
  if not shortcuts[held.lane].is_empty() {
    ahead = Span { start: max(held.span.start, now), end: held.span.end }
    shortcuts[held.lane].note_released(timeline, Held { ..own, span: ahead })
  }
}

// Frees all of a processor's time.
pub fn clear<T: Offset, n, w>(edit banks: [Bank<T, n, w>], processor: Processor) {
  claim have_same_lanes(banks, old banks)

  banks[processor / n].timeline.clear(processor % n)
}

// Gives this holder's backups their time outright. Returns the other backups that those overlap.
pub fn call_on<T: Offset, n, w>(edit banks: [Bank<T, n, w>], holder: Holder) -> Set<Held> {
  proved require holder != outright
  claim have_same_lanes(banks, old banks)
  claim every index, bank in banks {
    bank.timeline.has_called_on((old banks)[index].timeline, holder)
  }

  claim every it: Held {
    it.holder == holder or result.has(it) == is_in_the_way(old banks, it, holder)
  }

  var displaced = Set<Held>()
  for index in 0..banks.size {
    invariant every it: Held {
      it.holder == holder
        or displaced.has(it) == (it.lane / n < index and is_in_the_way(old banks, it, holder))
    }

    add_all(edit displaced, banks[index].timeline.call_on(holder), index * n)
  }

  displaced
}

spec fn is_in_the_way<T: Offset, n, w>(banks: [Bank<T, n, w>], held: Held, holder: Holder) -> Bool {
  banks.get(held.lane / n) is some(bank) and any time: Tick {
    bank.timeline.shares(time, Held { ..held, lane: held.lane % n }, holder)
  }
}

// Adds reservations from the bank whose lane 0 is the processor `first`.
fn add_all(edit all: Set<Held>, found: [Held], first: Processor) {
  claim every it: Held {
    all.has(it)
      == ((old all).has(it)
        or (it.lane >= first and found.has(Held { ..it, lane: it.lane - first })))
  }

  for held in found { all.add(Held { ..held, lane: first + held.lane }) }
}

pub fn set_open<T: Offset, n, w>(
  edit banks: [Bank<T, n, w>],
  processor: Processor,
  is_working: Bool,
) {
  claim every it: Processor {
    is_open(banks, it) == if it == processor { is_working } else { is_open(old banks, it) }
  }

  banks[processor / n].lanes.set_open(processor % n, is_working)
}

pub fn forget_until<T: Offset, n, w>(edit banks: [Bank<T, n, w>], time: Tick) {
  claim have_same_lanes(banks, old banks)
  claim every index, bank in banks { bank.timeline.agrees_with((old banks)[index].timeline, time) }

  for edit bank in banks { bank.timeline.forget_until(time) }
}
