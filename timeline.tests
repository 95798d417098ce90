import random
import ./offsets { Long, Short }

pub fn overlap(a: Span, b: Span) -> Bool { a.start < b.end and b.start < a.end }

// Reserves random time on four lanes, where the rules allow it, and returns what was reserved.
pub fn fill<T: Offset, n>(
  edit timeline: Timeline<T, n>,
  edit rng: random.Rng,
  within_span: Span,
  tries: Int,
) -> List<Held> {
  var all = List<Held>()
  size = within_span.end - within_span.start
  for _ in 0..tries {
    length = 1 + rng.below(min(size / (if rng.below(30) == 0 { 10 } else { 200 }), T.longest))
    start = within_span.start + rng.below(size - length + 1)
    span = Span { start, end: start + length }
    (lane, holder) = (rng.below(4), rng.below(4))
    clashes = all.any(it => {
      it.lane == lane
        and overlap(it.span, span)
        and (it.holder == holder or it.holder == outright or holder == outright)
    })

    if clashes { continue }
    timeline.reserve(Held { lane, span, holder })
    all.push(Held { lane, span, holder })
  }

  all
}

// Returns somewhere to put reservations: near tick 0, at the end of time or anywhere.
pub fn random_span(edit rng: random.Rng) -> Span {
  size = 256 << rng.below(if rng.below(4) == 0 { 54 } else { 14 })
  room = Int.max_value() - size
  start = [0, room, rng.below(room)][rng.below(3)]
  Span { start, end: start + size }
}

// Checks that each page from this time on holds just the reservations that touch it, in order.
fn Timeline.check(self, all: [Held], from: Tick) {
  var time = from
  while time < Int.max_value() {
    found = @widest_page_at(time)
    touching = all.filter(it => overlap(it.span, found.span))
    time = found.span.end
    if found.rows.is_empty() {
      expect touching.is_empty()
      continue
    }

    expect @page_at(time - 1).rows == found.rows and @page_at(time - 1).span == found.span
    for lane in 0..4 {
      expect found.rows.is_sorted_by(row => row.closes[lane])
      stored = found.rows
        .map(row => row.get(lane))
        .filter(it => not it.is_padding())
        .map(it => Held { lane, span: it.span(found.origin()), holder: it.holder.int() })

      expect Set.of(stored) == Set.of(touching.filter(it => it.lane == lane))
      expect Set.of(stored).size == stored.size
    }
  }
}

pub fn rows_allocated<T: Offset, n>(timeline: Timeline<T, n>) -> Size { timeline.rows.items.size }

fn check_edits<T: Offset>(edit timeline: Timeline<T, 4>, seed: u32) {
  var rng = random.new(seed)
  span = random_span(edit rng)
  var all = fill(edit timeline, edit rng, span, 400)
  timeline.check(all, 0)

  rng.shuffle(edit all)
  for held in all.split_off(all.size / 2) { timeline.release(held, 0) }
  timeline.clear(2)
  all.retain(it => it.lane != 2)

  displaced = timeline.call_on(3)
  called = all.filter(it => it.holder == 3)
  overlapping = all.filter(it => {
    it.holder != 3 and called.any(other => other.lane == it.lane and overlap(other.span, it.span))
  })

  expect Set.of(displaced) == Set.of(overlapping)

  for edit held in all {
    if held.holder == 3 { held.holder = outright }
  }

  now = span.start + rng.below(span.end - span.start)
  timeline.forget_until(now)
  timeline.check(all, now)
  for held in all {
    found = timeline.page_at(held.span.start)
    expect found.span.end > now or found.rows.is_empty()
  }
}

test "each page holds the reservations that touch it" (seed: u32) {
  set_time_limit(120s)
  var short = Timeline<Short, 4>.new(), long = Timeline<Long, 4>.new()
  check_edits(edit short, seed)
  check_edits(edit long, seed)
}

test "a long run reuses its pages and nodes" {
  var timeline = Timeline<Short, 4>.new()
  for now in 0..300_000 by 10 {
    timeline.reserve(Held {
      lane: 0,
      span: Span { start: now + 50, end: now + 55 },
      holder: outright,
    })

    if now % 1000 == 0 { timeline.forget_until(now) }
  }

  // The 1,000 ticks between sweeps take four nodes, and the paths down to them take six.
  expect rows_allocated(timeline) < 20 * max_rows(4) and timeline.trie.slot_count() <= 10 * 32
}

test "the past stays empty when its nodes are reused" {
  var timeline = Timeline<Short, 4>.new()
  for now in 0..100_000 by 10 {
    timeline.reserve(Held { lane: 0, span: Span { start: now, end: now + 5 }, holder: outright })
    timeline.forget_until(now)
    for past in now % 8192..now by 8192 { expect timeline.page_at(past).rows.is_empty() }
  }
}

test "backups that all overlap don't split their page" {
  var timeline = Timeline<Short, 4>.new()
  for holder in 1..100 {
    timeline.reserve(Held { lane: 0, span: Span { start: 5, end: 10 }, holder: holder })
  }

  expect timeline.page_at(5).span == aligned_span(0, Bits(Short.page_bits))
}

// This many backups can start within eight ticks of one processor, if there are 32,767 processors.
test "a page can grow to hold 262,136 backups in a lane" {
  var timeline = Timeline<Short, 4>.new()
  held = Held { lane: 0, span: Span { start: 5, end: 6 }, holder: 1 }
  timeline.reserve(held)
  while timeline.page_at(5).rows.size < 262_136 { timeline.grow(5) }
  timeline.check([held], 0)
}

test "a page can be as large as any run that a pool can address" {
  expect row_count(Blocks.max_value()) >= u32.max_value()
}

test "the least size follows the reservations, and not the pages that they leave" {
  var timeline = Timeline<Short, 4>.new()
  step = each(10, 10_000, 1 << 30)
  all = List.filled_by(1000, i => {
    Held { lane: 0, span: Span { start: step * i, end: step * i + 5 }, holder: outright }
  })

  for held in all { timeline.reserve(held) }
  (allocated, least) = (timeline.allocated_bytes(), timeline.least_bytes())
  expect allocated / 2 < least <= allocated

  for held in all[100..] { timeline.release(held, 0) }
  expect timeline.allocated_bytes() == allocated and least / 11 < timeline.least_bytes() < least / 9
}
