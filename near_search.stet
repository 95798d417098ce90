// Searches all the gap lists of a timeline at once, with a vector lane for each. This only covers
// what's a few pages away, which for most jobs is enough.

import ./ticks { Length, Span, Tick }
import ./offsets { Offset }
import ./page { Holder, Row, outright }
import ./timeline { Timeline }

// With :too_far, the lanes have to be searched one by one.
pub type Answer = found(Offer) | nothing | too_far

// A slot, and how many of its ticks other backups already hold.
pub data Offer { lane: Size, start: Int, shared: Int = 0 }

pub spec fn Offer.fits(self, window: Span, length: Int) -> Bool {
  window.start <= @start and @start + length <= window.end
}

// Which lanes a search may use. An open lane has 0, and a closed one has the last offset, so taking
// the maximum with this puts the closed lanes out of the running.
//
// A vector has w lanes, which is more than a row's n if that's too few to fill a register. The row
// is then read twice over, and the extra lanes are closed.
pub type Lanes<T: Offset, w> { barriers: [T; w] }
  claim every k in 0..w { @barriers[k] == T.of_int(0) or @barriers[k] == T.last() }

// Returns lanes of which just the first `count` are open.
pub fn Lanes.first(count: Size) -> Lanes<T, w> {
  claim every lane in 0..w { result.is_open(lane) == (lane < count) }

  var lanes = Lanes { barriers: [T.last(); w] }
  for lane in 0..count { lanes.set_open(lane, true) }
  lanes
}

pub fn Lanes.is_open(self, lane: Size) -> Bool { @barriers[lane] != T.last() }

pub fn Lanes.set_open(edit self, lane: Size, is_open: Bool) {
  @barriers[lane] = if is_open { T.of_int(0) } else { T.last() }
}

// Returns the lanes with this one closed, if it's one of them.
pub inline fn Lanes.without(self, lane: Int) -> Lanes<T, w> {
  claim every k in 0..w { result.is_open(k) == (k != lane and @is_open(k)) }

  var numbers = [T.last(); w], barriers = @barriers
  for k in 0..w { numbers[k] = T.of_int(k) }
  closed = T.of_int(if 0 <= lane < w { lane } else { w })
  for k in 0..w {
    barriers[k] = if numbers[k] == closed { T.last() } else { barriers[k] }
  }

  Lanes { barriers }
}

// Returns the lanes with those closed whose values are below `floor`.
inline fn Lanes.at_least(self, values: [T; w], floor: T) -> Lanes<T, w> {
  claim every k in 0..w { result.is_open(k) == (@is_open(k) and values[k] >= floor) }

  var barriers = @barriers
  for k in 0..w {
    barriers[k] = if values[k] < floor { T.last() } else { barriers[k] }
  }

  Lanes { barriers }
}

// Returns the least value of any open lane, or the last offset if none is open.
inline fn Lanes.least(self, values: [T; w]) -> T {
  claim every k in 0..w {
    if @is_open(k) { result <= values[k] }
  }

  claim result == T.last() or any k in 0..w { @is_open(k) and values[k] == result }

  var least = T.last()
  for k in 0..w { least = min(least, max(values[k], @barriers[k])) }
  least
}

// Returns the first open lane that has this value.
inline fn Lanes.find(self, values: [T; w], value: T) -> Size {
  claim if value != T.last() and any k in 0..w { @is_open(k) and values[k] == value } {
    result < w and @is_open(result) and values[result] == value
  }

  var matches: u32 = 0
  for k in 0..w {
    matches |= if max(values[k], @barriers[k]) == value { u32(1) << k } else { 0 }
  }

  matches.trailing_zeros()
}

// A window that's wide for its job may be packed solid for a long way, so it's given up sooner.
inline fn page_limit(window: Span, length: Length) -> Int {
  if (window.end - window.start) >> 5 > length { 3 } else { 100 }
}

// Finds the earliest free slot in any open lane, and the first lane that has it.
pub inline fn earliest<T: Offset, n, w>(
  timeline: Timeline<T, n>,
  lanes: Lanes<T, w>,
  window: Span,
  length: Length,
) -> Answer {
  claim if result is :found(offer) {
    offer.fits(window, length) and offer.lane < w and lanes.is_open(offer.lane)
  }

  if length > T.longest { return :too_far }

  var page = timeline.page_at(window.start)
  var origin = page.origin()
  var starts = [T.of_int(window.start - origin); w]
  for _ in 0..page_limit(window, length) {
    invariant every k in 0..w { origin + starts[k].int() >= window.start }

    starts = first_fits(page.rows, starts, T.of_int(length))
    least = lanes.least(starts)
    if least == T.last() { return :nothing }
    start = origin + least.int()
    if window.end - start < length { return :nothing }
    if page.span.end - start >= length {
      return :found(Offer { lane: lanes.find(starts, least), start })
    }

    page = timeline.page_at(max(start, page.span.end))
    step = T.of_int(page.origin() - origin)
    origin = page.origin()
    for k in 0..w { starts[k] = starts[k].past(step) }
  }

  :too_far
}

// Moves each lane's start on to the first that nothing in this page is in the way of.
inline fn first_fits<T: Offset, n, w>(rows: [Row<T, n>], starts: [T; w], length: T) -> [T; w] {
  claim every k in 0..w { result[k] >= starts[k] }

  var opens = starts, best = [T.last(); w]
  for row in rows {
    invariant every k in 0..w { opens[k] >= starts[k] and best[k] >= starts[k] }

    for k in 0..w {
      barrier = if length.overruns(opens[k], row.closes[k % n]) { T.last() } else { T.of_int(0) }
      best[k] = min(best[k], max(opens[k], barrier))
      opens[k] = max(opens[k], row.reopens[k % n])
    }
  }

  for k in 0..w { best[k] = min(best[k], opens[k]) }
  best
}

// Each open lane offers its latest slot for a backup of this holder. Finds the one that shares the
// most, then the latest, and then the first lane.
pub inline fn best_backup<T: Offset, n, w>(
  timeline: Timeline<T, n>,
  lanes: Lanes<T, w>,
  holder: Holder,
  window: Span,
  length: Length,
) -> Answer {
  claim if result is :found(offer) {
    offer.fits(window, length) and offer.lane < w and lanes.is_open(offer.lane)
  }

  if length > T.longest { return :too_far }
  if window.end - window.start < length { return :nothing }

  var page = timeline.page_at(window.end - 1), pages_left = page_limit(window, length)
  var origin = page.origin()
  var ends = [T.of_int(window.end - origin); w]
  loop {
    ends = last_fits(page.rows, ends, T.of_int(length), T.of_int(holder))
    settled = lanes.least(ends).int() - length >= page.span.start - origin
    if settled | (page.span.start <= window.start) { break }

    page = timeline.page_at(page.span.start - 1)
    pages_left -= 1
    if pages_left == 0 or window.end - page.origin() > T.last().int() { return :too_far }
    step = T.of_int(origin - page.origin())
    origin = page.origin()
    for k in 0..w { ends[k] = ends[k].plus(step) }
  }

  offering = lanes.at_least(ends, T.of_int(max(window.start + length - origin, 0)))

  // Going forward from the earliest offer, if there's one, count the ticks of each that nothing
  // holds.
  var unshared = [T.of_int(length); w], time = window.end
  if offering.barriers != [T.last(); w] { time = origin + offering.least(ends).int() - length }
  while time < window.end {
    page = timeline.page_at(time)
    step = T.of_int(page.origin() - origin)
    (from, to) = (T.of_int(time - page.origin()), T.of_int(page.span.end - page.origin()))
    var lows = [from; w], highs = [to; w]
    for k in 0..w {
      lows[k] = max(ends[k].past(step).past(T.of_int(length)), from)
      highs[k] = min(ends[k].past(step), to)
    }

    unshared = less_held(page.rows, unshared, lows, highs)
    time = page.span.end
  }

  fewest = offering.least(unshared)
  window_end = T.of_int(window.end - origin)
  var margins = [T.last(); w]
  for k in 0..w {
    margins[k] = if unshared[k] == fewest { window_end.past(ends[k]) } else { T.last() }
  }

  margin = offering.least(margins)
  if margin == T.last() { return :nothing }
  :found(Offer {
    lane: offering.find(margins, margin),
    start: window.end - margin.int() - length,
    shared: length - fewest.int(),
  })
}

// Moves each lane's end back to the last at which nothing in this page is in a backup's way.
inline fn last_fits<T: Offset, n, w>(rows: [Row<T, n>], ends: [T; w], length: T, own: T) -> [T; w] {
  (zero, taken) = (T.of_int(0), T.of_int(outright))
  var closes = ends, best = [zero; w]
  for row in reverse rows {
    for k in 0..w {
      // A backup that can be shared is read as padding.
      holder = row.holders[k % n]
      ignored = if (holder == taken) | (holder == own) { zero } else { T.last() }
      is_short = length.overruns(max(row.reopens[k % n], ignored), closes[k])
      best[k] = max(best[k], if is_short { zero } else { closes[k] })
      closes[k] = min(closes[k], max(row.closes[k % n], ignored))
    }
  }

  for k in 0..w { best[k] = max(best[k], closes[k]) }
  best
}

// Takes the ticks that are held between each lane's low and high off its count.
inline fn less_held<T: Offset, n, w>(
  rows: [Row<T, n>],
  counts: [T; w],
  lows: [T; w],
  highs: [T; w],
) -> [T; w] {
  var left = counts, counted = lows
  for row in rows {
    for k in 0..w {
      held = min(row.reopens[k % n], highs[k]).past(max(row.closes[k % n], counted[k]))
      left[k] = left[k].past(held)
      counted[k] = max(counted[k], row.reopens[k % n])
    }
  }

  left
}
