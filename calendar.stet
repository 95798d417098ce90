// One processor's reservations, kept as the gaps between them.

import ./gaps { Gaps, Length, Span, Tick }

// Processors are numbered from 0.
pub type Processor = Size

// `room[p]` is the time here that a job may reserve if its primary is on processor p.
// - For another processor, that's where a backup can go: any time that's taken neither outright nor
//   by another of p's backups.
// - For the owner, it's where a primary can go: the time that nothing holds. That's always the
//   intersection of the other lists.
//
// A list for each processor makes a primary dearer to book, but no search ever has to step over
// reservations one by one.
pub type Calendar { owner: Processor, room: List<Gaps> }

pub fn Calendar.new(owner: Processor, processor_count: Size) -> Calendar {
  Calendar { owner, room: List.filled(processor_count, Gaps.new()) }
}

// Returns the calendar of a dead processor, which has no room for anything.
pub fn Calendar.closed(owner: Processor, processor_count: Size) -> Calendar {
  var calendar = Calendar.new(owner, processor_count)
  calendar.reserve_outright(Span { start: 0, end: Int.max_value() })
  calendar
}

pub fn Calendar.earliest_free(self, window: Span, length: Length) -> Span? {
  @room[@owner].earliest(window, length)
}

pub fn Calendar.latest_free(self, window: Span, length: Length) -> Span? {
  @room[@owner].latest(window, length)
}

// Returns the last span that could hold a backup of a job whose primary is on `primary`.
pub fn Calendar.latest_for_backup(self, primary: Processor, window: Span, length: Length) -> Span? {
  @room[primary].latest(window, length)
}

pub fn Calendar.has_room_for_backup(self, primary: Processor, span: Span) -> Bool {
  @room[primary].first_within(span) == span
}

// Counts the ticks of a span that something already holds.
pub fn Calendar.ticks_held(self, span: Span) -> Int {
  var held = span.end - span.start, rest = span
  while @room[@owner].first_within(rest) is some(free) {
    held -= free.end - free.start
    rest.start = free.end
  }

  held
}

// Reserves free time that nothing else may share.
pub fn Calendar.reserve_outright(edit self, span: Span) {
  for edit gaps in @room { gaps.reserve(span) }
}

// Reserves time that the backups of other processors' jobs may share.
pub fn Calendar.reserve_backup(edit self, primary: Processor, span: Span) {
  @room[primary].reserve(span)
  while @room[@owner].first_within(span) is some(free) { @room[@owner].reserve(free) }
}

// Gives a backup's time back. The parts that other backups share stay closed to primaries.
pub fn Calendar.release_backup(edit self, primary: Processor, span: Span) {
  @room[primary].release(span)
  var rest = span
  while @first_without_backups(rest) is some(free) {
    @room[@owner].release(free)
    rest.start = free.end
  }
}

pub fn Calendar.forget_until(edit self, time: Tick) {
  for edit gaps in @room { gaps.forget_until(time) }
}

// Returns the first stretch of the window that's in every other processor's list.
fn Calendar.first_without_backups(self, window: Span) -> Span? {
  var common = window
  loop {
    for primary, gaps in @room {
      if primary == @owner { continue }
      found = try gaps.first_within(Span { start: common.start, end: window.end })
      common = Span { start: found.start, end: min(common.end, found.end) }
    }

    if common.start < common.end { return common }
    common.end = window.end
  }
}
