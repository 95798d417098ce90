// The two widths in which a page stores times. Neither is ever negative, so differences always fit.

import ./ticks { Tick }

// A time, counted from a page's origin.
pub trait Offset: Ordered + Plain {
  const longest: Int    // A page can hold reservations of up to this many ticks.
  const page_bits: Int  // A page covers at most two to the power of this many ticks.
  const byte_count: Int

  origin_for(page_start: Tick) -> Int
  last() -> Self
  of_int(ticks: Int) -> Self
  int(self) -> Tick
  plus(self, other: Self) -> Self

  // Returns how far this is past `other`, which is 0 if it isn't.
  past(self, other: Self) -> Self

  // Returns whether this length is too long to fit between two times.
  overruns(self, start: Self, end: Self) -> Bool
}

// Sixteen of these fit in a vector. Their range covers a page, a reservation that hangs over at
// each end of it, and a job that starts after that.
pub type Short = distinct i16 where it >= 0

const longest_short = 8000

pub Short is Offset {
  longest = longest_short
  page_bits = 13
  byte_count = 2

  fn origin_for(page_start: Tick) -> Int { page_start - longest_short }
  fn last() -> Short { Short(i16.max_value()) }
  fn of_int(ticks: Int) -> Short { Short(i16(ticks)) }
  fn int(self) -> Tick { Int(self) }
  fn plus(self, other: Short) -> Short { self + other }
  fn past(self, other: Short) -> Short { max(self, other) - other }
  fn overruns(self, start: Short, end: Short) -> Bool { i16(self) > i16(end) - i16(start) }
}

// This holds any time as it is.
pub type Long = distinct Int where it >= 0

pub Long is Offset {
  longest = Int.max_value()
  page_bits = 63
  byte_count = 8

  fn origin_for(_page_start: Tick) -> Int { 0 }
  fn last() -> Long { Long(Int.max_value()) }
  fn of_int(ticks: Int) -> Long { Long(ticks) }
  fn int(self) -> Tick { Int(self) }
  fn plus(self, other: Long) -> Long { self + other }
  fn past(self, other: Long) -> Long { max(self, other) - other }
  fn overruns(self, start: Long, end: Long) -> Bool { Int(self) > Int(end) - Int(start) }
}
