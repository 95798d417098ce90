// What one lane of each vector loop works out, and why that's what a search should find.

part of near_search

// `edge` is where the current gap begins, in the direction of reading, and `best` is that edge of
// the first gap that was long enough. Both are offsets.
spec data Scan { edge: Int, best: Int }

spec fn Scan.first(self) -> Int { min(@edge, @best) }

spec fn Scan.last(self) -> Int { max(@edge, @best) }

// A lane of `first_fits`, once it has read the rows before `done`.
spec fn forward<T: Offset, n>(
  rows: [Row<T, n>],
  lane: Int,
  start: Int,
  length: Int,
  done: Int,
) -> Scan {
  require 0 <= lane < n, 0 <= done <= rows.size
  decreases done

  if done == 0 { return Scan { edge: start, best: T.last().int() } }
  Scan { edge, best } = forward(rows, lane, start, length, done - 1)
  fits = edge + length <= rows[done - 1].closes[lane].int()
  Scan {
    edge: max(edge, rows[done - 1].reopens[lane].int()),
    best: if fits { min(best, edge) } else { best },
  }
}

// A lane of `last_fits`, once it has read the rows from `done` on.
spec fn backward<T: Offset, n>(
  rows: [Row<T, n>],
  lane: Int,
  own: Holder,
  end: Int,
  length: Int,
  done: Int,
) -> Scan {
  require 0 <= lane < n, 0 <= done <= rows.size
  decreases rows.size - done

  if done == rows.size { return Scan { edge: end, best: 0 } }
  Scan { edge, best } = backward(rows, lane, own, end, length, done + 1)
  row = rows[done]
  ignored = if row.holders[lane].int() == outright or row.holders[lane].int() == own {
    0
  } else {
    T.last().int()
  }

  fits = max(row.reopens[lane].int(), ignored) + length <= edge
  Scan {
    edge: min(edge, max(row.closes[lane].int(), ignored)),
    best: if fits { max(best, edge) } else { best },
  }
}

// `held` counts the ticks that are held before `edge`.
spec data Tally { edge: Int, held: Int }

// A lane of `less_held`, once it has read the rows before `done`.
spec fn tally<T: Offset, n>(rows: [Row<T, n>], lane: Int, low: Int, high: Int, done: Int) -> Tally {
  require 0 <= lane < n, 0 <= done <= rows.size
  decreases done

  if done == 0 { return Tally { edge: low, held: 0 } }
  Tally { edge, held } = tally(rows, lane, low, high, done - 1)
  (closes, reopens) = (rows[done - 1].closes[lane].int(), rows[done - 1].reopens[lane].int())
  Tally { edge: max(edge, reopens), held: held + max(min(reopens, high) - max(closes, edge), 0) }
}

// The timeline has this page, which isn't over before the window, and which offsets can cover.
spec fn is_near_page<T: Offset, n>(
  timeline: Timeline<T, n>,
  found: Page<T, n>,
  window: Span,
) -> Bool {
  opaque

  claim if result {
    max(window.start, found.span.start) < found.span.end <= found.span.start + (1 << T.page_bits)
  }

  timeline.shows(found, max(window.start, found.span.start))
    and found.span.end - found.span.start <= 1 << T.page_bits
}

// A reservation in the page could end this late.
spec fn is_within_reach<T: Offset, n>(found: Page<T, n>, time: Int) -> Bool {
  time <= min(found.span.start + (1 << T.page_bits) + T.longest, Int.max_value())
}

// No slot starts earlier, and nothing before `checked` is in this one's way.
spec fn may_start_at(free: Ticks, window: Span, length: Length, start: Int, checked: Int) -> Bool {
  window.start <= start
    and slots_are_within(free, window, length, start, window.end)
    and has_all(free, start, min(start + length, checked))
}

// No slot ends later, and nothing in the window from `checked` on is in this one's way.
spec fn may_end_at(free: Ticks, window: Span, length: Length, end: Int, checked: Int) -> Bool {
  end <= window.end
    and slots_are_within(free, window, length, 0, end - length)
    and has_all(free, max(max(end - length, checked), window.start), end)
}

// A slot's length, less its ticks before `checked` that are held.
spec fn left_unshared(free: Ticks, end: Int, length: Length, checked: Int) -> Int {
  length - count_held(free, end - length, min(end, checked))
}

proof fn forward_finds_first_fit<T: Offset, n>(
  found: Page<T, n>,
  lane: Int,
  from: Int,
  length: Length,
  done: Int,
) {
  origin = found.origin()

  require 0 <= lane < n, 0 <= done <= found.rows.size, is_page(found.rows, found.span)
  require length <= T.longest, 0 <= from, is_within_reach(found, from)
  decreases done

  claim is_forward_scan(
    found,
    lane,
    from,
    length,
    done,
    forward(found.rows, lane, from - origin, length, done),
  )

  if done > 0 {
    forward_finds_first_fit(found, lane, from, length, done - 1)
    row_is_in_the_way(found, done - 1, lane, :primary, length)
  }
}

spec fn is_forward_scan<T: Offset, n>(
  found: Page<T, n>,
  lane: Int,
  from: Int,
  length: Length,
  done: Int,
  scan: Scan,
) -> Bool {
  require 0 <= lane < n, 0 <= done <= found.rows.size

  start = found.origin() + scan.first()
  is_settled = scan.best < T.last().int()
  from <= start
    and (start == from or start >= found.span.start)
    and is_within_reach(found, start)
    and scan.edge <= T.last().int()
    and (scan.best <= scan.edge or not is_settled)
    and found.has_no_slot_in(lane, :primary, from, start, length)
    and every at, row in found.rows {
      if at < done or is_settled {
        row.reopens[lane].int() <= scan.first()
          or (is_settled and scan.best + length <= row.closes[lane].int())
      }
    }
}

proof fn reading_forward<T: Offset, n>(
  timeline: Timeline<T, n>,
  found: Page<T, n>,
  lane: Size,
  window: Span,
  length: Length,
  from: Int,
  start: Int,
) {
  (free, origin) = (timeline.usable(lane, :primary), found.origin())

  require lane < n,
    length <= T.longest,
    timeline.is_tidy(window.start),
    is_near_page(timeline, found, window)
  require is_within_reach(found, from), may_start_at(free, window, length, from, found.span.start)
  require start
    == origin + forward(found.rows, lane, from - origin, length, found.rows.size).first()

  claim is_within_reach(found, start) and may_start_at(free, window, length, start, found.span.end)

  page_can_be_trusted(timeline, found, lane, :primary, window.start)
  forward_finds_first_fit(found, lane, from, length, found.rows.size)
  free_time.slots_carry_over(free, found.usable(lane, :primary), window, length)
}

proof fn backward_finds_last_fit<T: Offset, n>(
  found: Page<T, n>,
  lane: Int,
  own: Holder,
  from: Int,
  length: Length,
  now: Tick,
  done: Int,
) {
  origin = found.origin()

  require 0 <= lane < n, 0 <= done <= found.rows.size, is_page(found.rows, found.span)
  require 0 <= from - origin <= T.last().int(), found.ends_in_order(lane, :backup(own), now)
  decreases found.rows.size - done

  claim is_backward_scan(
    found,
    lane,
    own,
    from,
    length,
    now,
    done,
    backward(found.rows, lane, own, from - origin, length, done),
  )

  if done < found.rows.size {
    backward_finds_last_fit(found, lane, own, from, length, now, done + 1)
    row_is_in_the_way(found, done, lane, :backup(own), length)
    prove found.rows[done].closes[lane] <= found.rows[done].reopens[lane]
  }
}

spec fn is_backward_scan<T: Offset, n>(
  found: Page<T, n>,
  lane: Int,
  own: Holder,
  from: Int,
  length: Length,
  now: Tick,
  done: Int,
  scan: Scan,
) -> Bool {
  require 0 <= lane < n

  end = found.origin() + scan.last()
  is_settled = scan.best > 0
  end <= from
    and scan.edge >= 0
    and (scan.best >= scan.edge or not is_settled)
    and found.has_no_slot_in(lane, :backup(own), end - length + 1, from - length + 1, length)
    and every at, row in found.rows {
      if row.blocks(lane, :backup(own)) and (at >= done or is_settled) {
        scan.last() <= row.closes[lane].int()
          or (is_settled and found.origin() + row.reopens[lane].int() <= max(end - length, now))
      }
    }
}

proof fn reading_backward<T: Offset, n>(
  timeline: Timeline<T, n>,
  found: Page<T, n>,
  lane: Size,
  own: Holder,
  window: Span,
  length: Length,
  from: Int,
  end: Int,
) {
  (free, origin) = (timeline.usable(lane, :backup(own)), found.origin())

  require lane < n, timeline.is_tidy(window.start), is_near_page(timeline, found, window)
  require 0 <= from - origin <= T.last().int(),
    may_end_at(free, window, length, from, found.span.end)
  require end == origin + backward(found.rows, lane, own, from - origin, length, 0).last()

  claim may_end_at(free, window, length, end, found.span.start)

  page_can_be_trusted(timeline, found, lane, :backup(own), window.start)
  backward_finds_last_fit(found, lane, own, from, length, window.start, 0)
  prove has_all(found.usable(lane, :backup(own)), max(end - length, window.start), end)
  free_time.slots_carry_over(free, found.usable(lane, :backup(own)), window, length)
}

proof fn tally_counts_held<T: Offset, n>(
  found: Page<T, n>,
  lane: Int,
  low: Int,
  high: Int,
  done: Int,
) {
  (free, origin) = (found.usable(lane, :primary), found.origin())

  require 0 <= lane < n, 0 <= done <= found.rows.size, is_page(found.rows, found.span)
  require 0 <= origin + low, origin + high <= found.span.end, high <= T.last().int()
  decreases done

  edge = tally(found.rows, lane, low, high, done).edge
  claim low <= edge and every at in 0..done { found.rows[at].reopens[lane].int() <= edge }
  claim tally(found.rows, lane, low, high, done).held
    == count_held(free, origin + low, origin + min(edge, high))

  if done > 0 {
    tally_counts_held(found, lane, low, high, done - 1)
    row = found.rows[done - 1]
    counted = origin + min(tally(found.rows, lane, low, high, done - 1).edge, high)
    closes = max(origin + min(row.closes[lane].int(), high), counted)
    reopens = max(origin + min(row.reopens[lane].int(), high), counted)
    prove closes <= reopens and has_all(free, counted, closes)

    if low <= high {
      free_time.count_goes_on(free, origin + low, counted, closes)
      free_time.count_goes_on(free, origin + low, closes, reopens)
    }
  }
}

proof fn counting_a_page<T: Offset, n>(
  timeline: Timeline<T, n>,
  found: Page<T, n>,
  lane: Size,
  end: Int,
  length: Length,
  time: Tick,
  low: Int,
  high: Int,
) {
  (free, origin) = (timeline.usable(lane, :primary), found.origin())

  require lane < n, timeline.shows(found, time), high <= T.last().int()
  require origin + low == max(end - length, time),
    origin + high == min(max(end, origin), found.span.end)

  claim left_unshared(free, end, length, found.span.end)
    == left_unshared(free, end, length, time)
      - tally(found.rows, lane, low, high, found.rows.size).held

  local = found.usable(lane, :primary)
  tally_counts_held(found, lane, low, high, found.rows.size)
  if low <= high {
    counted = origin + min(tally(found.rows, lane, low, high, found.rows.size).edge, high)
    free_time.count_goes_on(local, origin + low, counted, origin + high)
    page_knows_its_own_time(timeline, found, lane, :primary)
    free_time.counts_agree(free, local, origin + low, origin + high)
  }
}

// No later lane beats an offer that's all shared and as late as can be. The lane's own slots start
// by `last`.
pub proof fn nothing_beats<T: Offset, n>(
  timeline: Timeline<T, n>,
  lane: Size,
  holder: Holder,
  window: Span,
  length: Length,
  offer: Offer,
  last: Int,
) {
  free = timeline.usable(lane, :backup(holder))

  require offer.shared == length, offer.start >= min(last, window.end - length), offer.lane <= lane
  require slots_are_within(free, window, length, 0, last)
  decreases max(last + 1, 0)

  claim is_no_better(timeline, lane, holder, window, length, offer)

  if is_slot(free, window, length, last) {
    shared = count_held(timeline.usable(lane, :primary), last, last + length)
    prove Offer { lane, start: last, shared }.is_made_by(timeline, holder, window, length)
  } else {
    if last >= 0 {
      nothing_beats(timeline, lane, holder, window, length, offer, last - 1)
    }
  }
}

// The rest is all of the window, or else begins with the best offer, which is wholly shared.
pub spec fn is_worth_searching(window: Span, length: Length, best: Offer?, rest: Span) -> Bool {
  rest == window
    or (best is some(it)
      and it.shared == length
      and window.start <= rest.start <= it.start
      and rest.end == window.end)
}

// What a lane offers in the rest of the window is its offer in the whole. If it offers nothing
// there, it can't beat the best.
pub proof fn rest_is_enough<T: Offset, n>(
  timeline: Timeline<T, n>,
  lane: Size,
  holder: Holder,
  window: Span,
  length: Length,
  best: Offer?,
  rest: Span,
  found: Offer?,
) {
  free = timeline.usable(lane, :backup(holder))

  require is_worth_searching(window, length, best, rest), best is not some(it) or it.lane < lane
  require is_no_better(timeline, lane, holder, rest, length, found)
  require found is not some(it)
    or (it.lane == lane and it.is_made_by(timeline, holder, rest, length))

  claim if found is some(it) {
    it.is_made_by(timeline, holder, window, length)
      and it.fits(rest, length)
      and is_no_better(timeline, lane, holder, window, length, it)
  } else {
    is_no_better(timeline, lane, holder, window, length, best)
  }

  prove every start: Int {
    is_slot(free, rest, length, start)
      == (is_slot(free, window, length, start) and start >= rest.start)
  }

  if found is none and rest != window and best is some(it) {
    nothing_beats(timeline, lane, holder, window, length, it, it.start)
  }
}
