// What it means for a search to be right, in terms of the set of ticks that it may use. Pages,
// timelines and gap trees each describe themselves by such a set. Nothing here is compiled.

import ./ticks { Span }

pub type Ticks = SpecSet<Int>

// No slot includes the last tick that an Int can hold.
pub spec fn all_ticks() -> Ticks {
  opaque

  claim every time: Int { result.has(time) == (0 <= time < Int.max_value()) } by {
    ticks_before(Int.max_value(), time)
  }

  SpecSet.of(range_list(0, Int.max_value()))
}

proof fn ticks_before(end: Int, time: Int) {
  claim range_list(0, end).has(time) == (0 <= time < end)
}

pub spec fn has_all(free: Ticks, start: Int, end: Int) -> Bool {
  every time in start..end { free.has(time) }
}

pub spec fn has_none(free: Ticks, start: Int, end: Int) -> Bool {
  every time in start..end { not free.has(time) }
}

pub spec fn agree(a: Ticks, b: Ticks, start: Int, end: Int) -> Bool {
  every time in start..end { a.has(time) == b.has(time) }
}

// A slot that starts here is inside the window, and all of it is free.
pub spec fn is_slot(free: Ticks, window: Span, length: Int, start: Int) -> Bool {
  opaque

  claim if result { window.start <= start and start + length <= window.end }

  window.start <= start and start + length <= window.end and has_all(free, start, start + length)
}

// Every slot starts in this range, which may be empty.
pub spec fn slots_are_within(
  free: Ticks,
  window: Span,
  length: Int,
  first: Int,
  last: Int,
) -> Bool {
  every start: Int {
    if is_slot(free, window, length, start) { first <= start <= last }
  }
}

// This is the first slot, or none if there are none.
pub spec fn is_earliest(free: Ticks, window: Span, length: Int, found: Int?) -> Bool {
  start = found else return slots_are_within(free, window, length, 1, 0)
  is_slot(free, window, length, start) and slots_are_within(free, window, length, start, window.end)
}

// This is the last slot, or none if there are none.
pub spec fn is_latest(free: Ticks, window: Span, length: Int, found: Int?) -> Bool {
  start = found else return slots_are_within(free, window, length, 1, 0)
  is_slot(free, window, length, start) and slots_are_within(free, window, length, 0, start)
}

// Counts the ticks that aren't free.
pub spec fn count_held(free: Ticks, start: Int, end: Int) -> Int {
  decreases max(end - start, 0)
  claim 0 <= result <= max(end - start, 0)

  if end <= start {
    0
  } else {
    count_held(free, start, end - 1) + Int(not free.has(end - 1))
  }
}

pub proof fn count_goes_on(free: Ticks, start: Int, middle: Int, end: Int) {
  require start <= middle <= end
  decreases end - middle
  claim count_held(free, start, end)
    == count_held(free, start, middle) + count_held(free, middle, end)
  claim if has_all(free, middle, end) { count_held(free, middle, end) == 0 }
  claim if has_none(free, middle, end) { count_held(free, middle, end) == end - middle }

  if middle < end { count_goes_on(free, start, middle, end - 1) }
}

pub proof fn count_passes_gap(free: Ticks, start: Int, counted: Int, gap: Span) {
  require start <= counted <= gap.start <= gap.end
  require has_none(free, counted, gap.start), has_all(free, gap.start, gap.end)
  claim count_held(free, start, gap.end) == count_held(free, start, counted) + gap.start - counted

  count_goes_on(free, start, counted, gap.start)
}

pub proof fn counts_agree(a: Ticks, b: Ticks, start: Int, end: Int) {
  require agree(a, b, start, end)
  decreases max(end - start, 0)
  claim count_held(a, start, end) == count_held(b, start, end)

  if start < end { counts_agree(a, b, start, end - 1) }
}

// A slot is still one where more is free.
pub proof fn slots_carry_over(a: Ticks, b: Ticks, window: Span, length: Int) {
  require every time in window.start..window.end { b.has(time) or not a.has(time) }
  claim every start: Int {
    if is_slot(a, window, length, start) { is_slot(b, window, length, start) }
  }
}

pub proof fn narrower_window(free: Ticks, window: Span, narrower: Span, length: Int) {
  require narrower.start == window.start, narrower.end <= window.end
  claim every start: Int {
    is_slot(free, narrower, length, start)
      == (is_slot(free, window, length, start) and start + length <= narrower.end)
  }
}
