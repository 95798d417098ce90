import random
import ./offsets { Long, Short }
import ./timeline { fill, overlap, random_span }

// Tries each place where a slot could touch the window's edge or a reservation.
pub fn plain_find(
  all: [Held],
  lane: Size,
  purpose: Purpose,
  window: Span,
  length: Length,
) -> Span? {
  obstacles = all.filter(it => {
    it.lane == lane
      and overlap(it.span, window)
      and (purpose is not :backup(own) or it.holder == outright or it.holder == own)
  })

  starts = [window.start, window.end - length]
    + obstacles.flat_map(it => [it.span.end, it.span.start - length])

  var slots = starts
    .filter(it => window.start <= it <= window.end - length)
    .sorted()
    .map(start => Span { start, end: start + length })

  if purpose != :primary { slots.reverse() }
  slots.first_where(slot => not obstacles.any(it => overlap(it.span, slot)))
}

pub fn plain_ticks_held(all: [Held], lane: Size, span: Span) -> Int {
  inside = all.filter(it => it.lane == lane and overlap(it.span, span))
  edges =
    inside.flat_map(it => [max(it.span.start, span.start), min(it.span.end, span.end)]).sorted()
  var held = 0
  for at in 1..edges.size {
    piece = Span { start: edges[at - 1], end: edges[at] }
    if inside.any(it => overlap(it.span, piece)) { held += piece.end - piece.start }
  }

  held
}

pub fn has_primary_tree(shortcuts: Shortcuts) -> Bool { shortcuts.tree(:primary) is not none }

// Searches between releases and reservations, which the trees have to follow.
fn check_searches<T: Offset>(edit timeline: Timeline<T, 4>, seed: u32) {
  var rng = random.new(seed), shortcuts = List.filled(4, Shortcuts.new())
  span = random_span(edit rng)
  size = span.end - span.start
  var all = fill(edit timeline, edit rng, span, 800), released = List<Held>()
  for _ in 0..200 {
    if rng.below(8) == 0 and released.pop() is some(held) {
      timeline.reserve(held)
      shortcuts[held.lane].note_reserved(held)
      all.push(held)
    } else if rng.below(2) == 0 {
      held = all.swap_remove(rng.below(all.size))
      timeline.release(held, 0)
      shortcuts[held.lane].note_released(timeline, held)
      released.push(held)
    }

    lane = rng.below(2)
    purpose = if rng.below(2) == 0 { Purpose.primary } else { :backup(1 + rng.below(2)) }
    if rng.below(40) == 0 {
      shortcuts[lane].charge(timeline, lane, purpose, timeline.cost_to_read())
    }

    if rng.below(100) == 0 {
      shortcuts[lane].charge(timeline, lane, any_backup, timeline.cost_to_read())
    }

    window = Span { start: span.start + rng.below(size / 4), end: span.end - rng.below(size / 4) }
    length = 1 + rng.below(size / 16)
    expect find(timeline, edit shortcuts[lane], lane, purpose, window, length)
      == plain_find(all, lane, purpose, window, length)

    slot = Span { start: window.start, end: window.start + length }
    expect ticks_held(timeline, shortcuts[lane], lane, slot) == plain_ticks_held(all, lane, slot)
  }
}

test "a search finds what trying every place does" (seed: u32, is_short: Bool) {
  set_time_limit(120s)
  var short = Timeline<Short, 4>.new(), long = Timeline<Long, 4>.new()
  if is_short { check_searches(edit short, seed) } else { check_searches(edit long, seed) }
}

test "a list gets a tree after a few long searches, and not after short ones" {
  var timeline = Timeline<Short, 4>.new(), shortcuts = Shortcuts.new()
  for start in 0..100_000 by 5 {
    timeline.reserve(Held { lane: 0, span: Span { start, end: start + 4 }, holder: outright })
  }

  window = Span { start: 0, end: 100_001 }
  for _ in 0..5000 {
    expect find(timeline, edit shortcuts, 0, :primary, window, 1) == Span { start: 4, end: 5 }
  }

  expect shortcuts.is_empty()
  for _ in 0..5 {
    expect find(timeline, edit shortcuts, 0, :primary, window, 2)
      == Span { start: 99_999, end: 100_001 }
  }

  expect shortcuts.tree(:primary) is not none and shortcuts.tree(:backup(1)) is none
}

test "holders share a guide, and only get trees if their own backups are in the way" {
  var timeline = Timeline<Short, 4>.new(), shortcuts = Shortcuts.new()
  for start in 10..100_000 by 5 {
    holder = if start < 50_000 { 3 } else { outright }
    timeline.reserve(Held { lane: 0, span: Span { start, end: start + 4 }, holder })
  }

  window = Span { start: 0, end: 100_000 }
  for _ in 0..10 {
    for holder in 1..=3 {
      found = find(timeline, edit shortcuts, 0, :backup(holder), window, 2)
      expect found?.end == if holder == 3 { 10 } else { 50_000 }
    }
  }

  expect shortcuts.lists.filter(it => it.tree is not none).map(it => it.purpose)
    == [any_backup, :backup(3)]
}

test "a tree ignores what's left in the past of a backup that was released" {
  var timeline = Timeline<Short, 4>.new()
  backup = Span { start: 8000, end: 9000 }
  timeline.reserve(Held { lane: 0, span: backup, holder: 1 })
  timeline.release(Held { lane: 0, span: backup, holder: 1 }, 8500)
  window = Span { start: 8500, end: 9000 }
  expect tree_of(timeline, 0, :primary).earliest(window, 500) == window
}
