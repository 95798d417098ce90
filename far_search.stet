// Searches one processor's gap list, however far it has to go and however long the job is.
//
// A search reads page after page. Once long searches of a list have cost about as much as reading
// all of it, it's copied into a tree that skips short gaps, and edits keep that up to date. So only
// the lists that need a tree pay for one.
//
// Each holder of backups has its own list, but they differ little. So they first share one tree,
// the *guide*, which skips the time that's held outright.

part proofs/far_search

import ./free_time {
  Ticks, count_held, has_all, has_none, is_earliest, is_latest, is_slot, slots_are_within,
}
import ./gaps { Gaps }
import ./offsets { Offset }
import ./page { Held, Purpose, is_page, outright }
import ./ticks { Length, Span, Tick }
import ./timeline {
  Page, Timeline, page_can_be_trusted, page_knows_its_own_time, row_is_in_the_way,
}

inline fn number_of(purpose: Purpose) -> Size {
  if purpose is :backup(holder) { holder + 1 } else { 0 }
}

fn purpose_of(number: Size) -> Purpose {
  if number == 0 { :primary } else { :backup(number - 1) }
}

// Only time that's held outright is in this purpose's way, and that's in every backup's way.
pub const any_backup = Purpose.backup(outright)

// `cost` counts the rows that long searches of the list have read.
type Shortcut { purpose: Purpose, cost: Int = 0, tree: Gaps? = none }
  claim @tree is not some(it) or it.is_valid()

// What searches have learned about one processor's lists, by the numbers of their purposes.
pub type Shortcuts { lists: List<Shortcut> = [] }
  claim every number, list in @lists { list.purpose == purpose_of(number) }

// Whether the tree for this purpose has this tick free, if there's such a tree.
pub spec fn Shortcuts.say_free(self, purpose: Purpose, time: Tick) -> Bool? {
  opaque

  claim if @is_empty() { result is none }

  list = try @lists.get(if purpose is :backup(holder) { holder + 1 } else { 0 })
  (try list.tree).has(time)
}

// From now on, each tree has just the time that the timeline does. So it changes no answer.
pub spec fn Shortcuts.follow<T: Offset, n>(
  self,
  timeline: Timeline<T, n>,
  lane: Int,
  now: Tick,
) -> Bool {
  every purpose: Purpose {
    every time: Tick {
      if time >= now and @say_free(purpose, time) is some(is_free) {
        is_free == timeline.usable(lane, purpose).has(time)
      }
    }
  }
}

pub fn Shortcuts.new() -> Shortcuts { Shortcuts {} }

// While this is true, edits don't have to be noted.
pub fn Shortcuts.is_empty(self) -> Bool { @lists.is_empty() }

inline fn Shortcuts.tree(self, purpose: Purpose) -> read Gaps? {
  list = try @lists.get(number_of(purpose))
  if list.tree is some(tree) { tree } else { none }
}

// Returns the purpose whose tree a long search counts toward. A guide only pays if it's shared.
fn Shortcuts.next_tree_for(self, purpose: Purpose) -> Purpose {
  if purpose == :primary or @tree(any_backup) is not none { return purpose }
  is_shared = @lists.any(it => it.purpose != :primary and it.purpose != purpose and it.cost > 0)
  if is_shared { any_backup } else { purpose }
}

fn Shortcuts.charge<T: Offset, n>(
  edit self,
  timeline: Timeline<T, n>,
  lane: Size,
  purpose: Purpose,
  cost: Int,
) {
  claim every now: Tick {
    if (old self).follow(timeline, lane, now) { @follow(timeline, lane, now) }
  }

  for number in @lists.size..number_of(purpose) + 1 {
    invariant every it: Purpose {
      every time: Tick { @say_free(it, time) == (old self).say_free(it, time) }
    }

    @lists.push(Shortcut { purpose: purpose_of(number) })
  }

  edit list = @lists[number_of(purpose)]
  list.cost += cost
  if list.cost >= timeline.cost_to_read() { list.tree = tree_of(timeline, lane, purpose) }
}

// A search that reads no more rows than this doesn't count as long. Finding a page counts as some.
const few_rows = 150
const rows_per_lookup = 4

// Returns the span inside the window that suits the purpose.
pub fn find<T: Offset, n>(
  timeline: Timeline<T, n>,
  edit shortcuts: Shortcuts,
  lane: Size,
  purpose: Purpose,
  window: Span,
  length: Length,
) -> Span? {
  spec free = timeline.usable(lane, purpose)
  proved require timeline.is_tidy(window.start) and shortcuts.follow(timeline, lane, window.start)
  claim if result is some(span) { span.fits(window, length) }
  claim if purpose == :primary {
    is_earliest(free, window, length, result?.start)
  } else {
    is_latest(free, window, length, result?.start)
  }

  claim every now: Tick {
    if (old shortcuts).follow(timeline, lane, now) { shortcuts.follow(timeline, lane, now) }
  }

  if shortcuts.tree(purpose) is some(tree) {
    proof tree_is_right(shortcuts, timeline, lane, purpose, window.start)
    proof free_time.slots_carry_over(tree.ticks(), free, window, length)
    proof free_time.slots_carry_over(free, tree.ticks(), window, length)
    return if purpose == :primary {
      tree.earliest(window, length)
    } else {
      tree.latest(window, length)
    }
  }

  var cost = 0
  found = match purpose {
    :primary => read_forward(timeline, lane, window, length, edit cost)
    :backup(_) => read_backward(timeline, shortcuts, lane, purpose, window, length, edit cost)
  }

  if cost > few_rows {
    shortcuts.charge(timeline, lane, shortcuts.next_tree_for(purpose), cost)
  }

  found
}

fn read_forward<T: Offset, n>(
  timeline: Timeline<T, n>,
  lane: Size,
  window: Span,
  length: Length,
  edit cost: Int,
) -> Span? {
  spec free = timeline.usable(lane, :primary)
  require lane < n
  proved require timeline.is_tidy(window.start)
  claim if result is some(span) { span.fits(window, length) }
  claim is_earliest(free, window, length, result?.start)

  var start = window.start, checked = window.start
  while window.end - start >= length {
    invariant window.start <= start <= checked
      and has_all(free, start, min(checked, start + length))
    invariant slots_are_within(free, window, length, start, window.end)

    if checked - start >= length { return Span { start, end: start + length } }
    page = timeline.widest_page_at(checked)
    proof page_can_be_trusted(timeline, page, lane, :primary, window.start)
    proof free_time.slots_carry_over(free, page.usable(lane, :primary), window, length)
    start = first_fit(page, lane, start, length)
    checked = max(start, page.span.end)
    cost += rows_per_lookup + page.rows.size
  }

  none
}

// Moves a start on to the first that nothing in this page is in the way of.
inline fn first_fit<T: Offset, n>(
  page: Page<T, n>,
  lane: Size,
  from: Tick,
  length: Length,
) -> Tick {
  require lane < n
  proved require is_page(page.rows, page.span)
  claim page.is_first_fit(lane, from, length, result)

  var start = from
  for done, row in page.rows {
    invariant from <= start and page.has_no_slot_in(lane, :primary, from, start, length)
    invariant every at in 0..done { page.origin() + page.rows[at].reopens[lane].int() <= start }

    boundary = row.get(lane)
    if boundary.is_padding() { break }
    taken = boundary.span(page.origin())
    if taken.start - start >= length { break }
    proof row_is_in_the_way(page, done, lane, :primary, length)
    start = max(start, taken.end)
  }

  start
}

fn read_backward<T: Offset, n>(
  timeline: Timeline<T, n>,
  shortcuts: Shortcuts,
  lane: Size,
  purpose: Purpose,
  window: Span,
  length: Length,
  edit cost: Int,
) -> Span? {
  spec free = timeline.usable(lane, purpose)
  require lane < n
  proved require timeline.is_tidy(window.start) and purpose != :primary
  proved require shortcuts.follow(timeline, lane, window.start)
  claim if result is some(span) { span.fits(window, length) }
  claim is_latest(free, window, length, result?.start)

  var end = window.end, checked = window.end
  while end - window.start >= length {
    invariant checked <= end <= window.end
      and has_all(free, max(max(checked, end - length), window.start), end)

    if end - checked >= length { return Span { start: end - length, end } }
    if shortcuts.tree(any_backup) is some(guide) {
      rest = Span { start: window.start, end }
      proof guide_misses_no_slot(shortcuts, timeline, lane, purpose, window, rest, length)
      end = (try guide.latest(rest, length)).end
      checked = min(checked, end)
    }

    page = timeline.widest_page_at(checked - 1)
    proof page_can_be_trusted(timeline, page, lane, purpose, window.start)
    proof free_time.slots_carry_over(free, page.usable(lane, purpose), window, length)
    end = last_fit(page, lane, purpose, end, length)
    checked = min(end, page.span.start)
    cost += rows_per_lookup + page.rows.size
  }

  none
}

// Moves an end back to the last at which nothing in this page is in a backup's way.
inline fn last_fit<T: Offset, n>(
  page: Page<T, n>,
  lane: Size,
  purpose: Purpose,
  from: Tick,
  length: Length,
) -> Tick {
  require lane < n
  proved require is_page(page.rows, page.span)
  claim page.is_last_fit(lane, purpose, from, length, result)

  var end = from
  for done, row in reverse page.rows {
    invariant end <= from
      and page.has_no_slot_in(lane, purpose, end - length + 1, from - length + 1, length)
    invariant every at in done..page.rows.size {
      not page.rows[at].blocks(lane, purpose)
        or end <= page.origin() + page.rows[at].closes[lane].int()
    }

    boundary = row.get(lane)
    if boundary.is_padding() or not purpose.is_blocked_by(boundary.holder.int()) { continue }
    taken = boundary.span(page.origin())
    if end - taken.end >= length { break }
    proof row_is_in_the_way(page, done, lane, purpose, length)
    end = min(end, taken.start)
  }

  end
}

// Returns the gaps of a list that are inside the window, in order. One that crosses pages is in
// pieces.
fn gaps_in<T: Offset, n>(
  timeline: Timeline<T, n>,
  lane: Size,
  purpose: Purpose,
  window: Span,
) -> List<Span> {
  spec free = timeline.usable(lane, purpose)
  require lane < n
  claim are_gaps(result, free, window.start, window.end)

  var gaps = List<Span>(), start = window.start
  while start < window.end {
    invariant window.start <= start <= max(window.start, window.end)
      and are_gaps(gaps, free, window.start, start)

    // A page is only believed about its own time, since one in the past may still have a backup
    // that the later pages have released.
    page = timeline.widest_page_at(start)
    end = min(page.span.end, window.end)
    proof page_knows_its_own_time(timeline, page, lane, purpose)
    prove every time in start..end { free.has(time) != page.blocks(lane, purpose, time) }
    spec first = start
    for done, row in page.rows {
      invariant first <= start <= end and are_gaps(gaps, free, window.start, start)
      invariant every at in 0..done {
        not page.rows[at].blocks(lane, purpose)
          or min(page.origin() + page.rows[at].reopens[lane].int(), end) <= start
      }

      boundary = row.get(lane)
      if boundary.is_padding() { break }
      taken = boundary.span(page.origin())
      if taken.start >= end { break }
      if taken.end <= start or not purpose.is_blocked_by(boundary.holder.int()) { continue }
      prove has_all(free, start, taken.start) by { unfold is_page(page.rows, page.span) }
      prove has_none(free, max(taken.start, start), min(taken.end, end))
      prove taken.start < taken.end by { unfold is_page(page.rows, page.span) }
      if start < taken.start { gaps.push(Span { start, end: taken.start }) }
      start = min(taken.end, end)
    }

    prove has_all(free, start, end) by { unfold is_page(page.rows, page.span) }
    if start < end { gaps.push(Span { start, end }) }
    start = end
  }

  gaps
}

fn tree_of<T: Offset, n>(timeline: Timeline<T, n>, lane: Size, purpose: Purpose) -> Gaps {
  claim result.is_valid()
    and every time: Tick { result.has(time) == timeline.usable(lane, purpose).has(time) }

  all_time = Span { start: 0, end: Int.max_value() }
  var tree = Gaps.new()
  tree.reserve(all_time)
  reopen(edit tree, timeline, lane, purpose, all_time)
  tree
}

// Gives a tree the list's gaps within a span where it has none.
fn reopen<T: Offset, n>(
  edit tree: Gaps,
  timeline: Timeline<T, n>,
  lane: Size,
  purpose: Purpose,
  span: Span,
) {
  proved require tree.is_valid() and every time in span.start..span.end { not tree.has(time) }
  claim tree.is_valid()
  claim every time: Int {
    tree.has(time)
      == if span.has(time) {
        timeline.usable(lane, purpose).has(time)
      } else {
        (old tree).has(time)
      }
  }

  gaps = gaps_in(timeline, lane, purpose, span)
  for done, gap in gaps {
    invariant every time: Int {
      tree.has(time) == ((old tree).has(time) or any at in 0..done { gaps[at].has(time) })
    }

    tree.release(gap)
  }
}

// Counts the ticks of a span that something already holds.
pub fn ticks_held<T: Offset, n>(
  timeline: Timeline<T, n>,
  shortcuts: Shortcuts,
  lane: Size,
  span: Span,
) -> Int {
  spec free = timeline.usable(lane, :primary)
  proved require shortcuts.follow(timeline, lane, span.start) and span.start <= span.end
  claim result == count_held(free, span.start, span.end)

  var held = 0, rest = span
  if shortcuts.tree(:primary) is some(tree) {
    proof tree_is_right(shortcuts, timeline, lane, :primary, span.start)
    while tree.first_within(rest) is some(gap) {
      invariant held == count_held(free, span.start, rest.start)

      proof free_time.count_passes_gap(free, span.start, rest.start, gap)
      held += gap.start - rest.start
      rest.start = gap.end
    }
  } else {
    gaps = gaps_in(timeline, lane, :primary, span)
    for gap in gaps {
      invariant held == count_held(free, span.start, rest.start)

      proof free_time.count_passes_gap(free, span.start, rest.start, gap)
      held += gap.start - rest.start
      rest.start = gap.end
    }
  }

  proof free_time.count_goes_on(free, span.start, rest.start, span.end)
  held + (rest.end - rest.start)
}

// Follows a reservation in the timeline.
pub fn Shortcuts.note_reserved(edit self, held: Held) {
  proved require held.span.start < held.span.end
  claim every purpose: Purpose {
    every time: Tick {
      if @say_free(purpose, time) is some(is_free) {
        if held.blocks(purpose, time) {
          not is_free
        } else {
          is_free == (old self).say_free(purpose, time)
        }
      }
    }
  }

  for done, edit list in @lists {
    invariant every at, it in @lists {
      it.is_edit_of(
        (old @lists)[at],
        at < done and it.purpose.is_blocked_by(held.holder),
        held.span,
        SpecSet(),
      )
    }

    purpose = list.purpose
    if purpose.is_blocked_by(held.holder) and edit list.tree is some(tree) {
      is_all_free = held.holder == outright or purpose != :primary
      if is_all_free { tree.reserve(held.span) } else { tree.reserve_rest(held.span) }
    }
  }
}

// Follows a release in the timeline. The parts that other backups share stay closed to primaries.
pub fn Shortcuts.note_released<T: Offset, n>(edit self, timeline: Timeline<T, n>, held: Held) {
  proved require every purpose: Purpose {
    every time: Tick {
      not (held.blocks(purpose, time) and @say_free(purpose, time) == true)
    }
  }

  claim every purpose: Purpose {
    every time: Tick {
      if @say_free(purpose, time) is some(is_free) {
        if held.blocks(purpose, time) {
          is_free == timeline.usable(held.lane, purpose).has(time)
        } else {
          is_free == (old self).say_free(purpose, time)
        }
      }
    }
  }

  for done, edit list in @lists {
    invariant every at, it in @lists {
      it.is_edit_of(
        (old @lists)[at],
        at < done and it.purpose.is_blocked_by(held.holder),
        held.span,
        timeline.usable(held.lane, it.purpose),
      )
    }

    purpose = list.purpose
    if purpose.is_blocked_by(held.holder) and edit list.tree is some(tree) {
      prove every time: Tick { tree.has(time) == (old self).say_free(purpose, time) }
      reopen(edit tree, timeline, held.lane, purpose, held.span)
    }
  }
}

pub fn Shortcuts.forget_until(edit self, now: Tick) {
  claim every purpose: Purpose {
    every time: Tick {
      time < now or @say_free(purpose, time) == (old self).say_free(purpose, time)
    }
  }

  for edit list in @lists {
    if edit list.tree is some(tree) { tree.forget_until(now) }
  }
}
