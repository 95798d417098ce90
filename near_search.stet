// Searches all the gap lists of a timeline at once, with a vector lane for each. This only covers
// what's a few pages away, which for most jobs is enough.

import ./ticks { Length, Span, Tick }
import ./offsets { Offset }
import ./page { Holder, Row, outright }
import ./timeline { Timeline }

// With :too_far, the lanes have to be searched one by one.
pub type Answer = found(Offer) | nothing | too_far

// A slot, and how many of its ticks other backups already hold.
pub data Offer { lane: Size, start: Int, shared: Int = 0 }

// Which lanes a search may use. An open lane has 0, and a closed one has the last offset, so taking
// the maximum with this puts the closed lanes out of the running.
pub type Lanes<T: Offset, n> { barriers: [T; n] }

// Returns lanes of which just the first `count` are open.
pub fn Lanes.first(count: Size) -> Lanes<T, n> {
  var lanes = Lanes { barriers: [T.last(); n] }
  for lane in 0..count { lanes.set_open(lane, true) }
  lanes
}

pub fn Lanes.is_open(self, lane: Size) -> Bool { @barriers[lane] != T.last() }

pub fn Lanes.set_open(edit self, lane: Size, is_open: Bool) {
  @barriers[lane] = if is_open { T.of_int(0) } else { T.last() }
}

// Returns the lanes with this one closed, if it's one of them.
pub inline fn Lanes.without(self, lane: Int) -> Lanes<T, n> {
  var numbers = [T.last(); n], barriers = @barriers
  for k in 0..n { numbers[k] = T.of_int(k) }
  closed = T.of_int(if 0 <= lane < n { lane } else { n })
  for k in 0..n {
    barriers[k] = if numbers[k] == closed { T.last() } else { barriers[k] }
  }

  Lanes { barriers }
}

inline fn Lanes.least(self, values: [T; n]) -> T {
  var least = T.last()
  for k in 0..n { least = min(least, max(values[k], @barriers[k])) }
  least
}

// Returns the first open lane that has this value.
inline fn Lanes.find(self, values: [T; n], value: T) -> Size {
  var matches: u32 = 0
  for k in 0..n {
    matches |= if max(values[k], @barriers[k]) == value { u32(1) << k } else { 0 }
  }

  matches.trailing_zeros()
}

// A window that's wide for its job may be packed solid for a long way, so it's given up sooner.
inline fn page_limit(window: Span, length: Length) -> Int {
  if (window.end - window.start) >> 5 > length { 3 } else { 100 }
}

// Finds the earliest free slot in any open lane, and the first lane that has it.
pub inline fn earliest<T: Offset, n>(
  timeline: Timeline<T, n>,
  lanes: Lanes<T, n>,
  window: Span,
  length: Length,
) -> Answer {
  if length > T.longest { return :too_far }

  var page = timeline.page_at(window.start)
  var origin = page.origin()
  var starts = [T.of_int(window.start - origin); n]
  for _ in 0..page_limit(window, length) {
    starts = first_fits(page.rows, starts, T.of_int(length))
    least = lanes.least(starts)
    if least == T.last() { return :nothing }
    start = origin + least.int()
    if window.end - start < length { return :nothing }
    if page.span.end - start >= length {
      return :found(Offer { lane: lanes.find(starts, least), start })
    }

    page = timeline.page_at(max(start, page.span.end))
    step = T.of_int(page.origin() - origin)
    origin += step.int()
    for k in 0..n { starts[k] = starts[k].past(step) }
  }

  :too_far
}

// Moves each lane's start on to the first that nothing in this page is in the way of.
inline fn first_fits<T: Offset, n>(rows: [Row<T, n>], starts: [T; n], length: T) -> [T; n] {
  var opens = starts, best = [T.last(); n]
  for row in rows {
    for k in 0..n {
      best[k] =
        min(best[k], if row.closes[k].past(opens[k]) < length { T.last() } else { opens[k] })
      opens[k] = max(opens[k], row.reopens[k])
    }
  }

  for k in 0..n { best[k] = min(best[k], opens[k]) }
  best
}

// Each open lane offers its latest slot for a backup of this holder. Finds the one that shares the
// most, then the latest, and then the first lane.
pub inline fn best_backup<T: Offset, n>(
  timeline: Timeline<T, n>,
  lanes: Lanes<T, n>,
  holder: Holder,
  window: Span,
  length: Length,
) -> Answer {
  if length > T.longest { return :too_far }
  if window.end - window.start < length { return :nothing }

  var page = timeline.page_at(window.end - 1), pages_left = page_limit(window, length)
  var origin = page.origin()
  var ends = [T.of_int(window.end - origin); n]
  loop {
    ends = last_fits(page.rows, ends, T.of_int(length), T.of_int(holder))
    if page.span.start <= window.start { break }
    if lanes.least(ends).int() - length >= page.span.start - origin { break }

    page = timeline.page_at(page.span.start - 1)
    next_origin = page.origin()
    pages_left -= 1
    if pages_left == 0 or window.end - next_origin > T.last().int() { return :too_far }
    step = T.of_int(origin - next_origin)
    origin = next_origin
    for k in 0..n { ends[k] = ends[k].plus(step) }
  }

  // Going back over the same pages, count the ticks of each offer that nothing holds.
  var unshared = [T.of_int(length); n]
  loop {
    page_origin = page.origin()
    (step, from) = (T.of_int(page_origin - origin), T.of_int(page.span.start - page_origin))
    to = T.of_int(page.span.end - page_origin)
    var lows = [from; n], highs = [to; n]
    for k in 0..n {
      lows[k] = max(ends[k].past(step).past(T.of_int(length)), from)
      highs[k] = min(ends[k].past(step), to)
    }

    unshared = less_held(page.rows, unshared, lows, highs)
    if page.span.end >= window.end { break }
    page = timeline.page_at(page.span.end)
  }

  least_end = T.of_int(max(window.start + length - origin, 0))
  for k in 0..n {
    unshared[k] = if ends[k] < least_end { T.last() } else { unshared[k] }
  }

  fewest = lanes.least(unshared)
  if fewest == T.last() { return :nothing }

  var margins = [T.last(); n]
  window_end = T.of_int(window.end - origin)
  for k in 0..n {
    margins[k] = if unshared[k] == fewest { window_end.past(ends[k]) } else { T.last() }
  }

  margin = lanes.least(margins)
  :found(Offer {
    lane: lanes.find(margins, margin),
    start: window.end - margin.int() - length,
    shared: length - fewest.int(),
  })
}

// Moves each lane's end back to the last at which nothing in this page is in a backup's way.
inline fn last_fits<T: Offset, n>(rows: [Row<T, n>], ends: [T; n], length: T, own: T) -> [T; n] {
  (zero, taken) = (T.of_int(0), T.of_int(outright))
  var closes = ends, best = [zero; n]
  for row in reverse rows {
    for k in 0..n {
      // A backup that can be shared is read as padding.
      ignored = if (row.holders[k] == taken) | (row.holders[k] == own) { zero } else { T.last() }
      gap = closes[k].past(max(row.reopens[k], ignored))
      best[k] = max(best[k], if gap < length { zero } else { closes[k] })
      closes[k] = min(closes[k], max(row.closes[k], ignored))
    }
  }

  for k in 0..n { best[k] = max(best[k], closes[k]) }
  best
}

// Takes the ticks that are held between each lane's low and high off its count.
inline fn less_held<T: Offset, n>(
  rows: [Row<T, n>],
  counts: [T; n],
  lows: [T; n],
  highs: [T; n],
) -> [T; n] {
  var left = counts, counted = lows
  for row in rows {
    for k in 0..n {
      held = min(row.reopens[k], highs[k]).past(max(row.closes[k], counted[k]))
      left[k] = left[k].past(held)
      counted[k] = max(counted[k], row.reopens[k])
    }
  }

  left
}
