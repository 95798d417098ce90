// Times, and stretches of time.

// A moment, counted in whatever unit the caller likes.
pub type Tick = Int where it >= 0

// A number of ticks.
pub type Length = Int where it >= 1

// The ticks from `start` up to, but not including, `end`.
pub data Span { start: Tick, end: Tick }

pub spec fn Span.has(self, time: Int) -> Bool { @start <= time < @end }

pub spec fn Span.overlaps(self, other: Span) -> Bool { @start < other.end and other.start < @end }

pub spec fn Span.fits(self, window: Span, length: Int) -> Bool {
  window.start <= @start and @end == @start + length and @end <= window.end
}
