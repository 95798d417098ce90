import random

fn span(start: Tick, end: Tick) -> Span { Span { start, end } }

// Lists the gaps, and checks the shape of each node on the way.
fn Gaps.checked_list(self) -> List<Span> {
  expect @entries.size <= max_entries
  if @is_leaf() {
    expect @entries.all(entry => entry.longest == entry.end - entry.start)
    return @entries.map(entry => span(entry.start, entry.end))
  }

  expect @entries == @children.map(child => child.summary())
  @children.flat_map(child => child.checked_list())
}

fn Gaps.depth(self) -> Int {
  if @is_leaf() { 1 } else { 1 + @children[0].depth() }
}

// The plain version has a Bool for each tick.
fn plain_gaps(is_free: [Bool]) -> List<Span> {
  var found = List<Span>()
  for tick in 0..is_free.size {
    if not is_free[tick] { continue }
    if tick == 0 or not is_free[tick - 1] { found.push(span(tick, tick)) }
    found[found.size - 1].end = tick + 1
  }

  found
}

fn plain_fits(is_free: [Bool], window: Span, length: Length) -> List<Span> {
  var found = List<Span>()
  for start in window.start..=window.end - length {
    if not is_free[start..start + length].has(false) { found.push(span(start, start + length)) }
  }

  found
}

test "a search skips short gaps and stays inside its window" {
  var gaps = Gaps.new()
  gaps.reserve(span(2, 5))
  gaps.reserve(span(10, 12))
  expect gaps.earliest(span(0, 20), 3) == span(5, 8)
  expect gaps.latest(span(0, 14), 3) == span(7, 10)
  expect gaps.earliest(span(8, 14), 3) is none and gaps.latest(span(8, 14), 3) is none
  expect gaps.first_within(span(3, 9)) == span(5, 9) and gaps.first_within(span(2, 5)) is none
}

test "a tree of three levels agrees with a Bool for each tick" (seed: u8) {
  set_time_limit(120s)
  ticks = 3000
  var rng = random.new(seed), gaps = Gaps.new(), is_free = List.filled(ticks, true)
  gaps.reserve(span(ticks, Int.max_value()))
  for tick in 0..ticks by 4 {
    gaps.reserve(span(tick, tick + 1))
    is_free[tick] = false
  }

  expect gaps.depth() == 3

  for _ in 0..300 {
    // Flip a run of ticks that are all free or all reserved.
    start = rng.below(ticks)
    was_free = is_free[start]
    var end = start + 1
    while end < ticks and is_free[end] == was_free and rng.below(4) > 0 { end += 1 }
    if was_free { gaps.reserve(span(start, end)) } else { gaps.release(span(start, end)) }
    is_free[start..end].fill(not was_free)

    from = rng.below(ticks)
    window = span(from, min(from + rng.below(300), ticks))
    length = 1 + rng.below(8)
    fits = plain_fits(is_free, window, length)
    expect gaps.earliest(window, length) == fits.first()
    expect gaps.latest(window, length) == fits.last()

    first = plain_gaps(is_free[from..window.end]).first()
    expect gaps.first_within(window) == first.map(it => span(from + it.start, from + it.end))
  }

  expect gaps.checked_list() == plain_gaps(is_free)
}

test "a tree shrinks to one leaf as it's all released or all reserved, in any order" (seed: u8) {
  var rng = random.new(seed), gaps = Gaps.new(), evens = List.filled_by(700, i => 2 * i)
  rng.shuffle(edit evens)
  for tick in evens { gaps.reserve(span(tick, tick + 1)) }
  expect gaps.checked_list().size == 700

  rng.shuffle(edit evens)
  var full = copy gaps
  for tick in evens {
    gaps.release(span(tick, tick + 1))
    full.reserve(span(tick + 1, tick + 2))
  }

  expect gaps == Gaps.new()
  expect full == Gaps { entries: [gap(1400, Int.max_value())] }
}

test "forgetting drops just the gaps that are over" {
  time = each(0, 1, 2, 100, 1023, 1398, 5000)
  var gaps = Gaps.new()
  for tick in 0..1400 by 2 { gaps.reserve(span(tick, tick + 1)) }
  kept = gaps.checked_list().filter(it => it.end > time)
  gaps.forget_until(time)
  expect gaps.checked_list() == kept
}
