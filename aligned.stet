// Stretches of time whose length is a power of two, and that start at a multiple of it.

import ./ticks { Span, Tick }

pub type Bits = u8 where it <= 63

// Counts the stretches of this many bits that come before a time's own.
pub spec fn index_of(time: Tick, bits: Int) -> Int {
  opaque

  claim 0 <= result <= time

  if 0 <= bits <= 63 { time >> bits } else { 0 }
}

// The stretch of this many bits that has this time in it. No reservation includes the last tick
// that an Int can hold, so it's left out.
pub spec fn stretch(time: Tick, bits: Bits) -> Span {
  opaque

  claim result.start <= time <= result.end and result.end - result.start <= 1 << bits by {
    cases bits
  }

  claim time < result.end or time == Int.max_value() by { cases bits }

  Span { start: time >> bits << bits, end: min(((time >> bits) + 1) << bits, Int.max_value()) }
}

pub inline fn aligned_span(time: Tick, bits: Bits) -> Span {
  claim result == stretch(time, bits)

  low = Int.max_value() >> (63 - bits)
  Span { start: time & ~low, end: min(time | low, Int.max_value() - 1) + 1 }
}

// Returns the two halves of the stretch that has this time.
pub fn halves(time: Tick, bits: Bits) -> (Span, Span) {
  require bits > 1
  claim stretch(time, bits) == Span { start: result.0.start, end: result.1.end }
  claim result.0.start < result.0.end
    and result.0.end == result.1.start
    and result.1.start < result.1.end
  claim every other: Tick {
    if result.0.has(other) { stretch(other, bits - 1) == result.0 }
  }

  claim every other: Tick {
    if result.1.has(other) { stretch(other, bits - 1) == result.1 }
  }

  Span { start, end } = aligned_span(time, bits)
  middle = start + (1 << (bits - 1))
  (Span { start, end: middle }, Span { start: middle, end })
}

pub proof fn same_index_same_stretch(time: Tick, other: Tick, bits: Bits) {
  claim stretch(time, bits).has(other)
    == (index_of(other, bits) == index_of(time, bits) and other < Int.max_value())
  claim if index_of(other, bits) == index_of(time, bits) {
    stretch(other, bits) == stretch(time, bits)
  }
}

pub proof fn wider_index(time: Tick, bits: Int, wider: Int) {
  require 0 <= bits <= wider <= 63
  claim index_of(time, wider) == index_of(time, bits) >> (wider - bits)
}

pub proof fn same_wider_index(time: Tick, other: Tick, bits: Int, wider: Int) {
  require 0 <= bits <= wider <= 63
  claim index_of(time, wider) == index_of(index_of(time, bits), wider - bits)
  claim index_of(other, wider) == index_of(index_of(other, bits), wider - bits)
  claim if index_of(time, bits) == index_of(other, bits) {
    index_of(time, wider) == index_of(other, wider)
  }
}

pub proof fn stretches_are_whole(time: Tick, bits: Bits) {
  claim every other: Tick {
    if stretch(time, bits).has(other) { stretch(other, bits) == stretch(time, bits) }
  }
}

pub proof fn indexes_are_in_order(time: Tick, other: Tick, bits: Bits) {
  claim if index_of(time, bits) < index_of(other, bits) { time < other }
}
