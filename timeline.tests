import random
import ./offsets { Long, Short }
import ./page { outright }

pub data Held { lane: Size, span: Span, holder: Holder }

pub fn overlap(a: Span, b: Span) -> Bool { a.start < b.end and b.start < a.end }

// Reserves random time on four lanes, where the rules allow it, and returns what was reserved.
pub fn fill<T: Offset, n>(
  edit timeline: Timeline<T, n>,
  edit rng: random.Rng,
  within_span: Span,
  tries: Int,
) -> List<Held> {
  var all = List<Held>()
  size = within_span.end - within_span.start
  for _ in 0..tries {
    length = 1 + rng.below(min(size / (if rng.below(30) == 0 { 10 } else { 200 }), T.longest))
    start = within_span.start + rng.below(size - length + 1)
    span = Span { start, end: start + length }
    (lane, holder) = (rng.below(4), rng.below(4))
    clashes = all.any(it => {
      it.lane == lane
        and overlap(it.span, span)
        and (it.holder == holder or it.holder == outright or holder == outright)
    })

    if clashes { continue }
    timeline.reserve(lane, span, holder)
    all.push(Held { lane, span, holder })
  }

  all
}

// Returns somewhere to put reservations: near tick 0, at the end of time or anywhere.
pub fn random_span(edit rng: random.Rng) -> Span {
  size = 256 << rng.below(if rng.below(4) == 0 { 54 } else { 14 })
  room = Int.max_value() - size
  start = [0, room, rng.below(room)][rng.below(3)]
  Span { start, end: start + size }
}

// Checks that each page from this time on holds just the reservations that touch it, in order.
fn Timeline.check(self, all: [Held], from: Tick) {
  for held in all {
    if held.span.end > from { expect @leaf_at(max(held.span.start, from)).page != empty }
  }

  for index, page in @pages {
    if page.span.end <= from { continue }
    expect @leaf_at(page.span.start).page == index and @leaf_at(page.span.end - 1).page == index
    touching = all.filter(it => overlap(it.span, page.span))
    for lane in 0..4 {
      stored =
        List.filled_by(page.rows.size, row => page.reservation(lane, row)).filter_map(it => it)
      expect stored.is_sorted_by(it => it.0.start)
      expect stored.sorted_by(it => (it.0.start, it.1))
        == touching
          .filter(it => it.lane == lane)
          .map(it => (it.span, it.holder))
          .sorted_by(it => (it.0.start, it.1))
    }
  }
}

fn check_edits<T: Offset>(edit timeline: Timeline<T, 4>, seed: u32) {
  var rng = random.new(seed)
  span = random_span(edit rng)
  var all = fill(edit timeline, edit rng, span, 400)
  timeline.check(all, 0)

  rng.shuffle(edit all)
  for held in all.split_off(all.size / 2) { timeline.release(held.lane, held.span, held.holder, 0) }
  timeline.clear(2)
  timeline.call_on(3)
  all.retain(it => it.lane != 2)
  for edit held in all {
    if held.holder == 3 { held.holder = outright }
  }

  now = span.start + rng.below(span.end - span.start)
  timeline.forget_until(now)
  timeline.check(all, now)
  expect timeline.pages.all(page => page.span.end > now or page.rows.is_empty())
}

test "each page holds the reservations that touch it" (seed: u32) {
  set_time_limit(120s)
  var short = Timeline<Short, 4>.new(), long = Timeline<Long, 4>.new()
  check_edits(edit short, seed)
  check_edits(edit long, seed)
}

test "a long run reuses its pages and nodes" {
  var timeline = Timeline<Short, 4>.new()
  for now in 0..300_000 by 10 {
    timeline.reserve(0, Span { start: now + 50, end: now + 55 }, outright)
    if now % 1000 == 0 { timeline.forget_until(now) }
  }

  // The 1,000 ticks between sweeps take four nodes, and the paths down to them take six.
  expect timeline.pages.size < 30 and timeline.slots.size <= 10 * radix
}

test "backups that all overlap don't split their page" {
  var timeline = Timeline<Short, 4>.new()
  for holder in 1..100 { timeline.reserve(0, Span { start: 5, end: 10 }, holder) }
  expect timeline.pages.size == 2
}
