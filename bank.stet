// The reservations of up to n processors whose numbers follow on, which share one timeline.

import ./booking { Processor, Slot }
import ./far_search { Shortcuts }
import ./near_search { Lanes }
import ./offsets { Offset }
import ./page { Holder, backups_of, outright }
import ./ticks { Span, Tick }
import ./timeline { Displaced, Timeline }

// Processor p has lane p % n of bank p / n. The lanes of working processors are open.
pub data Bank<T: Offset, n, w> { lanes: Lanes<T, w>, timeline: Timeline<T, n> }

pub fn new_banks<T: Offset, n, w>(processors: Size) -> List<Bank<T, n, w>> {
  List.filled_by(processors.ceil_div(n), index => {
    Bank { lanes: Lanes.first(min(processors - index * n, n)), timeline: Timeline.new() }
  })
}

pub inline fn reserve<T: Offset, n, w>(
  edit banks: [Bank<T, n, w>],
  edit shortcuts: Shortcuts,
  slot: Slot,
  holder: Holder,
) {
  banks[slot.processor / n].timeline.reserve(slot.processor % n, slot.span(), holder)
  if not shortcuts.is_empty() { shortcuts.note_reserved(slot.span(), holder) }
}

pub inline fn release<T: Offset, n, w>(
  edit banks: [Bank<T, n, w>],
  edit shortcuts: Shortcuts,
  slot: Slot,
  holder: Holder,
  now: Tick,
) {
  edit timeline = banks[slot.processor / n].timeline
  timeline.release(slot.processor % n, slot.span(), holder, now)
  if not shortcuts.is_empty() {
    ahead = Span { start: max(slot.start, now), end: slot.end }
    shortcuts.note_released(timeline, slot.processor % n, ahead, holder)
  }
}

// Empties and closes a processor, and gives the backups of its jobs their time outright. Returns
// the other backups that those overlap.
pub fn kill<T: Offset, n, w>(edit banks: [Bank<T, n, w>], processor: Processor) -> Set<Displaced> {
  banks[processor / n].lanes.set_open(processor % n, false)
  banks[processor / n].timeline.clear(processor % n)
  var displaced = Set<Displaced>()
  for index, edit bank in banks {
    bank.timeline.call_on(backups_of(processor), index * n, edit displaced)
  }

  displaced
}

pub fn repair<T: Offset, n, w>(edit banks: [Bank<T, n, w>], processor: Processor) {
  banks[processor / n].lanes.set_open(processor % n, true)
}

pub fn forget_until<T: Offset, n, w>(edit banks: [Bank<T, n, w>], time: Tick) {
  for edit bank in banks { bank.timeline.forget_until(time) }
}
