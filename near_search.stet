// Searches all the gap lists of a timeline at once, with a vector lane for each. This only covers
// what's a few pages away, which for most jobs is enough.

part proofs/near_search

import ./free_time { Ticks, count_held, has_all, has_none, is_latest, is_slot, slots_are_within }
import ./ticks { Length, Span, Tick }
import ./offsets { Offset }
import ./page { Holder, Row, is_page, outright }
import ./timeline {
  Page, Timeline, page_can_be_trusted, page_knows_its_own_time, row_is_in_the_way,
}

// With :too_far, the lanes have to be searched one by one.
pub type Answer = found(Offer) | nothing | too_far

// A slot, and how many of its ticks other backups already hold.
pub data Offer { lane: Size, start: Int, shared: Int = 0 }

pub spec fn Offer.fits(self, window: Span, length: Int) -> Bool {
  window.start <= @start and @start + length <= window.end
}

pub spec fn Answer.offer(self) -> Offer? {
  if self is :found(offer) { offer } else { none }
}

// This is the earliest free slot in any open lane, and the first lane that has it. It's only none
// if there's no such slot. Only the lanes before `below` count.
pub spec fn is_first_offer<T: Offset, n, w>(
  timeline: Timeline<T, n>,
  lanes: Lanes<T, w>,
  window: Span,
  length: Length,
  offer: Offer?,
  below: Int,
) -> Bool {
  (offer is not some(it)
      or (lanes.is_open(it.lane)
        and is_slot(timeline.usable(it.lane, :primary), window, length, it.start)))
    and every lane: Size {
      every start: Int {
        if lane < below
            and lanes.is_open(lane)
            and is_slot(timeline.usable(lane, :primary), window, length, start) {
          offer is some(best)
            and (best.start < start or (best.start == start and best.lane <= lane))
        }
      }
    }
}

// Of the open lanes' latest slots for a backup, this is the best. It's only none if they have no
// slots. Only the lanes before `below` count.
pub spec fn is_best_offer<T: Offset, n, w>(
  timeline: Timeline<T, n>,
  lanes: Lanes<T, w>,
  holder: Holder,
  window: Span,
  length: Length,
  offer: Offer?,
  below: Int,
) -> Bool {
  (offer is not some(it)
      or (lanes.is_open(it.lane) and it.is_made_by(timeline, holder, window, length)))
    and every lane: Size {
      if lane < below and lanes.is_open(lane) {
        is_no_better(timeline, lane, holder, window, length, offer)
      }
    }
}

// This is its lane's latest slot, and says how much of it is shared.
pub spec fn Offer.is_made_by<T: Offset, n>(
  self,
  timeline: Timeline<T, n>,
  holder: Holder,
  window: Span,
  length: Length,
) -> Bool {
  opaque

  claim if result { @fits(window, length) }

  is_latest(timeline.usable(@lane, :backup(holder)), window, length, @start)
    and @shared == count_held(timeline.usable(@lane, :primary), @start, @start + length)
}

// The offer that shares the most wins, then the latest, and then the first lane's.
pub spec fn Offer.is_as_good_as(self, other: Offer) -> Bool {
  if @shared != other.shared { return @shared > other.shared }
  if @start != other.start { @start > other.start } else { @lane <= other.lane }
}

// The lane has no slot, or else its offer doesn't beat this one.
pub spec fn is_no_better<T: Offset, n>(
  timeline: Timeline<T, n>,
  lane: Size,
  holder: Holder,
  window: Span,
  length: Length,
  offer: Offer?,
) -> Bool {
  is_latest(timeline.usable(lane, :backup(holder)), window, length, none)
    or (offer is some(best) and any own: Offer {
      own.is_made_by(timeline, holder, window, length)
        and own.lane == lane
        and best.is_as_good_as(own)
    })
}

// Which lanes a search may use. An open lane has 0, and a closed one has the last offset, so taking
// the maximum with this puts the closed lanes out of the running.
//
// A vector has w lanes, which is more than a row's n if that's too few to fill a register. The row
// is then read twice over, and the extra lanes are closed.
pub type Lanes<T: Offset, w> { barriers: [T; w] }
  claim every k in 0..w { @barriers[k] == T.of_int(0) or @barriers[k] == T.last() }

// Returns lanes of which just the first `count` are open.
pub fn Lanes.first(count: Size) -> Lanes<T, w> {
  claim every lane in 0..w { result.is_open(lane) == (lane < count) }

  var lanes = Lanes { barriers: [T.last(); w] }
  for lane in 0..count { lanes.set_open(lane, true) }
  lanes
}

pub fn Lanes.is_open(self, lane: Size) -> Bool { lane < w and @barriers[lane] != T.last() }

pub spec fn Lanes.are_below(self, count: Int) -> Bool {
  every lane: Size { lane < count or not @is_open(lane) }
}

pub fn Lanes.set_open(edit self, lane: Size, is_open: Bool) {
  @barriers[lane] = if is_open { T.of_int(0) } else { T.last() }
}

// Returns the lanes with this one closed, if it's one of them.
pub inline fn Lanes.without(self, lane: Int) -> Lanes<T, w> {
  claim every k in 0..w { result.is_open(k) == (k != lane and @is_open(k)) }

  var numbers = [T.last(); w], barriers = @barriers
  for k in 0..w { numbers[k] = T.of_int(k) }
  closed = T.of_int(if 0 <= lane < w { lane } else { w })
  for k in 0..w {
    barriers[k] = if numbers[k] == closed { T.last() } else { barriers[k] }
  }

  Lanes { barriers }
}

// Returns the lanes with those closed whose values are below `floor`.
inline fn Lanes.at_least(self, values: [T; w], floor: T) -> Lanes<T, w> {
  claim every k in 0..w { result.is_open(k) == (@is_open(k) and values[k] >= floor) }

  var barriers = @barriers
  for k in 0..w {
    barriers[k] = if values[k] < floor { T.last() } else { barriers[k] }
  }

  Lanes { barriers }
}

// Returns the least value of any open lane, or the last offset if none is open.
inline fn Lanes.least(self, values: [T; w]) -> T {
  claim every k in 0..w {
    if @is_open(k) { result <= values[k] }
  }

  claim result == T.last() or any k in 0..w { @is_open(k) and values[k] == result }

  var least = T.last()
  for k in 0..w { least = min(least, max(values[k], @barriers[k])) }
  least
}

// Returns the first open lane that has this value.
inline fn Lanes.find(self, values: [T; w], value: T) -> Size {
  claim if value != T.last() and any k in 0..w { @is_open(k) and values[k] == value } {
    result < w
      and @is_open(result)
      and values[result] == value
      and every k in 0..result { not @is_open(k) or values[k] != value }
  }

  var matches: u32 = 0
  for k in 0..w {
    matches |= if max(values[k], @barriers[k]) == value { u32(1) << k } else { 0 }
  }

  matches.trailing_zeros()
}

// A window that's wide for its job may be packed solid for a long way, so it's given up sooner.
pub inline fn page_limit(window: Span, length: Length) -> Int {
  if (window.end - window.start) >> 5 > length { 3 } else { 100 }
}

// Finds the earliest free slot in any open lane, and the first lane that has it.
pub inline fn earliest<T: Offset, n, w>(
  timeline: Timeline<T, n>,
  lanes: Lanes<T, w>,
  window: Span,
  length: Length,
) -> Answer {
  proved require timeline.is_tidy(window.start) and lanes.are_below(n) and window.start < window.end
  claim result == :too_far or is_first_offer(timeline, lanes, window, length, result.offer(), n)

  if length > T.longest { return :too_far }

  var page = timeline.page_at(window.start)
  var origin = page.origin()
  var starts = [T.of_int(window.start - origin); w]
  for _ in 0..page_limit(window, length) {
    invariant is_near_page(timeline, page, window) and origin == page.origin()
    invariant every k in 0..w {
      if lanes.is_open(k) {
        is_within_reach(page, origin + starts[k].int())
          and may_start_at(
            timeline.usable(k, :primary),
            window,
            length,
            origin + starts[k].int(),
            page.span.start,
          )
      }
    }

    spec from = starts
    starts = first_fits(page.rows, starts, T.of_int(length))
    prove every k in 0..w {
      if lanes.is_open(k) {
        is_within_reach(page, origin + starts[k].int())
          and may_start_at(
            timeline.usable(k, :primary),
            window,
            length,
            origin + starts[k].int(),
            page.span.end,
          )
      }
    } by {
      reading_forward(
        timeline,
        page,
        k,
        window,
        length,
        origin + from[k].int(),
        origin + starts[k].int(),
      )
    }

    least = lanes.least(starts)
    if least == T.last() { return :nothing }
    start = origin + least.int()
    if window.end - start < length { return :nothing }
    if page.span.end - start >= length {
      return :found(Offer { lane: lanes.find(starts, least), start })
    }

    page = timeline.page_at(max(start, page.span.end))
    step = T.of_int(page.origin() - origin)
    origin = page.origin()
    for k in 0..w { starts[k] = starts[k].past(step) }
  }

  :too_far
}

// Moves each lane's start on to the first that nothing in this page is in the way of.
inline fn first_fits<T: Offset, n, w>(rows: [Row<T, n>], starts: [T; w], length: T) -> [T; w] {
  claim every k in 0..n {
    result[k].int() == forward(rows, k, starts[k].int(), length.int(), rows.size).first()
  }

  var opens = starts, best = [T.last(); w]
  for done, row in rows {
    invariant every k in 0..n {
      Scan { edge: opens[k].int(), best: best[k].int() }
        == forward(rows, k, starts[k].int(), length.int(), done)
    }

    for k in 0..w {
      barrier = if length.overruns(opens[k], row.closes[k % n]) { T.last() } else { T.of_int(0) }
      best[k] = min(best[k], max(opens[k], barrier))
      opens[k] = max(opens[k], row.reopens[k % n])
    }
  }

  for k in 0..w { best[k] = min(best[k], opens[k]) }
  best
}

// Each open lane offers its latest slot for a backup of this holder. Finds the one that shares the
// most, then the latest, and then the first lane. It gives up after `max_pages`, which the caller
// chooses, since this window may be only a part of the job's.
pub inline fn best_backup<T: Offset, n, w>(
  timeline: Timeline<T, n>,
  lanes: Lanes<T, w>,
  holder: Holder,
  window: Span,
  length: Length,
  max_pages: Int,
) -> Answer {
  proved require timeline.is_tidy(window.start) and lanes.are_below(n)
  claim result == :too_far
    or is_best_offer(timeline, lanes, holder, window, length, result.offer(), n)

  if length > T.longest { return :too_far }
  if window.end - window.start < length { return :nothing }

  (ends, origin) =
    latest_ends(timeline, lanes, holder, window, length, max_pages) else return :too_far
  offering = lanes.at_least(ends, T.of_int(max(window.start + length - origin, 0)))
  unshared = count_unshared(timeline, offering, ends, origin, window, length)
  prove every k in 0..w {
    if offering.is_open(k) {
      Offer {
        lane: k,
        start: origin + ends[k].int() - length,
        shared: length - unshared[k].int(),
      }.is_made_by(timeline, holder, window, length)
    }
  }

  lane = best_lane(offering, unshared, ends) else return :nothing
  :found(Offer {
    lane,
    start: origin + ends[lane].int() - length,
    shared: length - unshared[lane].int(),
  })
}

// Returns where each open lane's latest slot ends, and the origin that they're counted from. A lane
// with no slot gets an end that's too early for the window. Returns none if that's too far to read.
inline fn latest_ends<T: Offset, n, w>(
  timeline: Timeline<T, n>,
  lanes: Lanes<T, w>,
  holder: Holder,
  window: Span,
  length: Length,
  max_pages: Int,
) -> ([T; w], Int)? {
  proved require timeline.is_tidy(window.start) and lanes.are_below(n) and window.start < window.end
  claim if result is some((found, base)) {
    every k in 0..w {
      start = base + found[k].int() - length
      if lanes.is_open(k) {
        is_latest(
          timeline.usable(k, :backup(holder)),
          window,
          length,
          if start >= window.start { start } else { none },
        ) and (start < window.start or start >= base)
      }
    }
  }

  var page = timeline.page_at(window.end - 1), pages_left = max_pages
  var origin = page.origin()
  var ends = [T.of_int(window.end - origin); w]
  loop {
    invariant is_near_page(timeline, page, window) and origin == page.origin()
    invariant every k in 0..w {
      if lanes.is_open(k) {
        may_end_at(
          timeline.usable(k, :backup(holder)),
          window,
          length,
          origin + ends[k].int(),
          page.span.end,
        )
      }
    }

    spec from = ends
    ends = last_fits(page.rows, ends, T.of_int(length), T.of_int(holder))
    prove every k in 0..w {
      if lanes.is_open(k) {
        may_end_at(
          timeline.usable(k, :backup(holder)),
          window,
          length,
          origin + ends[k].int(),
          page.span.start,
        )
      }
    } by {
      reading_backward(
        timeline,
        page,
        k,
        holder,
        window,
        length,
        origin + from[k].int(),
        origin + ends[k].int(),
      )
    }

    settled = lanes.least(ends).int() - length >= page.span.start - origin
    if settled | (page.span.start <= window.start) { return (ends, origin) }

    page = timeline.page_at(page.span.start - 1)
    pages_left -= 1
    if pages_left == 0 or window.end - page.origin() > T.last().int() { return none }
    step = T.of_int(origin - page.origin())
    origin = page.origin()
    for k in 0..w { ends[k] = ends[k].plus(step) }
  }
}

// Going forward from the earliest offer, if there's one, counts the ticks of each that nothing
// holds.
inline fn count_unshared<T: Offset, n, w>(
  timeline: Timeline<T, n>,
  offering: Lanes<T, w>,
  ends: [T; w],
  origin: Int,
  window: Span,
  length: Length,
) -> [T; w] {
  proved require offering.are_below(n)
  proved require every k in 0..w {
    if offering.is_open(k) { length <= origin + ends[k].int() <= window.end }
  }

  claim every k in 0..w {
    if offering.is_open(k) {
      result[k].int()
        == left_unshared(timeline.usable(k, :primary), origin + ends[k].int(), length, window.end)
    }
  }

  var unshared = [T.of_int(length); w], time = window.end
  if offering.barriers != [T.last(); w] { time = origin + offering.least(ends).int() - length }
  while time < window.end {
    invariant every k in 0..w {
      if offering.is_open(k) {
        unshared[k].int()
          == left_unshared(timeline.usable(k, :primary), origin + ends[k].int(), length, time)
      }
    }

    page = timeline.page_at(time)
    step = T.of_int(page.origin() - origin)
    (from, to) = (T.of_int(time - page.origin()), T.of_int(page.span.end - page.origin()))
    var lows = [from; w], highs = [to; w]
    for k in 0..w {
      lows[k] = max(ends[k].past(step).past(T.of_int(length)), from)
      highs[k] = min(ends[k].past(step), to)
    }

    unshared = less_held(page.rows, unshared, lows, highs)
    prove every k in 0..w {
      if offering.is_open(k) {
        unshared[k].int() == left_unshared(
          timeline.usable(k, :primary),
          origin + ends[k].int(),
          length,
          page.span.end,
        )
      }
    } by {
      counting_a_page(
        timeline,
        page,
        k,
        origin + ends[k].int(),
        length,
        time,
        lows[k].int(),
        highs[k].int(),
      )
    }

    time = page.span.end
  }

  unshared
}

// Returns the open lane with the fewest unshared ticks, then the latest end, and then the first.
inline fn best_lane<T: Offset, w>(lanes: Lanes<T, w>, unshared: [T; w], ends: [T; w]) -> Size? {
  proved require every k in 0..w { ends[k].int() > 0 or not lanes.is_open(k) }
  claim if result is some(lane) { lanes.is_open(lane) }
  claim every k in 0..w {
    if lanes.is_open(k) {
      result is some(lane)
        and unshared[lane] <= unshared[k]
        and (unshared[lane] < unshared[k]
          or ends[lane] > ends[k]
          or (ends[lane] == ends[k] and lane <= k))
    }
  }

  fewest = lanes.least(unshared)
  var margins = [T.last(); w]
  for k in 0..w {
    margins[k] = if unshared[k] == fewest { T.last().past(ends[k]) } else { T.last() }
  }

  margin = lanes.least(margins)
  if margin == T.last() { none } else { lanes.find(margins, margin) }
}

// Moves each lane's end back to the last at which nothing in this page is in a backup's way.
inline fn last_fits<T: Offset, n, w>(rows: [Row<T, n>], ends: [T; w], length: T, own: T) -> [T; w] {
  claim every k in 0..n {
    result[k].int() == backward(rows, k, own.int(), ends[k].int(), length.int(), 0).last()
  }

  (zero, taken) = (T.of_int(0), T.of_int(outright))
  var closes = ends, best = [zero; w]
  for done, row in reverse rows {
    invariant every k in 0..n {
      Scan { edge: closes[k].int(), best: best[k].int() }
        == backward(rows, k, own.int(), ends[k].int(), length.int(), done)
    }

    for k in 0..w {
      // A backup that can be shared is read as padding.
      holder = row.holders[k % n]
      ignored = if (holder == taken) | (holder == own) { zero } else { T.last() }
      is_short = length.overruns(max(row.reopens[k % n], ignored), closes[k])
      best[k] = max(best[k], if is_short { zero } else { closes[k] })
      closes[k] = min(closes[k], max(row.closes[k % n], ignored))
    }
  }

  for k in 0..w { best[k] = max(best[k], closes[k]) }
  best
}

// Takes the ticks that are held between each lane's low and high off its count.
inline fn less_held<T: Offset, n, w>(
  rows: [Row<T, n>],
  counts: [T; w],
  lows: [T; w],
  highs: [T; w],
) -> [T; w] {
  claim every k in 0..n {
    result[k].int()
      == max(counts[k].int() - tally(rows, k, lows[k].int(), highs[k].int(), rows.size).held, 0)
  }

  var left = counts, counted = lows
  for done, row in rows {
    invariant every k in 0..n {
      so_far = tally(rows, k, lows[k].int(), highs[k].int(), done)
      counted[k].int() == so_far.edge and left[k].int() == max(counts[k].int() - so_far.held, 0)
    }

    for k in 0..w {
      held = min(row.reopens[k % n], highs[k]).past(max(row.closes[k % n], counted[k]))
      left[k] = left[k].past(held)
      counted[k] = max(counted[k], row.reopens[k % n])
    }
  }

  left
}
