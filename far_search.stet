// Searches one processor's gap list, however far it has to go and however long the job is.
//
// A search reads page after page. Once long searches of a list have cost about as much as reading
// all of it, it's copied into a tree that skips short gaps, and edits keep that up to date. So only
// the lists that need a tree pay for one.

import ./gaps { Gaps }
import ./offsets { Offset }
import ./page { Holder, outright }
import ./ticks { Length, Span, Tick }
import ./timeline { Page, Timeline }

// A primary takes the first gap that nothing holds. A backup takes the last that's held neither
// outright nor by its own holder.
pub type Purpose = primary | backup(Holder)

inline fn Purpose.is_blocked_by(self, holder: Holder) -> Bool {
  self is not :backup(own) or holder == outright or holder == own
}

inline fn Purpose.number(self) -> Size {
  if self is :backup(holder) { holder + 1 } else { 0 }
}

// `cost` counts the rows that long searches of the list have read.
type Shortcut { purpose: Purpose, cost: Int = 0, tree: Gaps? = none }

// What searches have learned about one processor's lists, by the numbers of their purposes. It
// changes no answer.
pub type Shortcuts { lists: List<Shortcut> = [] }

pub fn Shortcuts.new() -> Shortcuts { Shortcuts {} }

// While this is true, edits don't have to be noted.
pub fn Shortcuts.is_empty(self) -> Bool { @lists.is_empty() }

inline fn Shortcuts.tree(self, purpose: Purpose) -> read Gaps? {
  list = try @lists.get(purpose.number())
  if list.tree is some(tree) { tree } else { none }
}

fn Shortcuts.charge<T: Offset, n>(
  edit self,
  timeline: Timeline<T, n>,
  lane: Size,
  purpose: Purpose,
  cost: Int,
) {
  for number in @lists.size..=purpose.number() {
    @lists.push(Shortcut { purpose: if number == 0 { :primary } else { :backup(number - 1) } })
  }

  edit list = @lists[purpose.number()]
  list.cost += cost
  if list.cost >= timeline.cost_to_read() { list.tree = tree_of(timeline, lane, purpose) }
}

// A search that reads no more rows than this doesn't count as long. Finding a page counts as some.
const few_rows = 150
const rows_per_lookup = 4

// Returns the span inside the window that suits the purpose.
pub fn find<T: Offset, n>(
  timeline: Timeline<T, n>,
  edit shortcuts: Shortcuts,
  lane: Size,
  purpose: Purpose,
  window: Span,
  length: Length,
) -> Span? {
  claim if result is some(span) { span.fits(window, length) }

  if shortcuts.tree(purpose) is some(tree) {
    return if purpose == :primary {
      tree.earliest(window, length)
    } else {
      tree.latest(window, length)
    }
  }

  var cost = 0
  found = match purpose {
    :primary => read_forward(timeline, lane, window, length, edit cost)
    :backup(_) => read_backward(timeline, lane, purpose, window, length, edit cost)
  }

  if cost > few_rows { shortcuts.charge(timeline, lane, purpose, cost) }
  found
}

fn read_forward<T: Offset, n>(
  timeline: Timeline<T, n>,
  lane: Size,
  window: Span,
  length: Length,
  edit cost: Int,
) -> Span? {
  require lane < n
  claim if result is some(span) { span.fits(window, length) }

  // The time from `start` to `checked` is free.
  var start = window.start, checked = window.start
  while window.end - start >= length {
    invariant start >= window.start

    if checked - start >= length { return Span { start, end: start + length } }
    page = timeline.widest_page_at(checked)
    for row in page.rows {
      boundary = row.get(lane)
      if boundary.is_padding() { break }
      taken = boundary.span(page.origin())
      if taken.start - start >= length { break }
      start = max(start, taken.end)
    }

    checked = max(start, page.span.end)
    cost += rows_per_lookup + page.rows.size
  }

  none
}

fn read_backward<T: Offset, n>(
  timeline: Timeline<T, n>,
  lane: Size,
  purpose: Purpose,
  window: Span,
  length: Length,
  edit cost: Int,
) -> Span? {
  require lane < n
  claim if result is some(span) { span.fits(window, length) }

  // The time from `checked` to `end` can be used.
  var end = window.end, checked = window.end
  while end - window.start >= length {
    invariant end <= window.end

    if end - checked >= length { return Span { start: end - length, end } }
    page = timeline.widest_page_at(checked - 1)
    for row in reverse page.rows {
      boundary = row.get(lane)
      if boundary.is_padding() or not purpose.is_blocked_by(boundary.holder.int()) { continue }
      taken = boundary.span(page.origin())
      if end - taken.end >= length { break }
      end = min(end, taken.start)
    }

    checked = min(end, page.span.start)
    cost += rows_per_lookup + page.rows.size
  }

  none
}

// Visits the gaps of a list that are inside the window, in order.
inline fn each_gap<T: Offset, n>(
  timeline: Timeline<T, n>,
  lane: Size,
  purpose: Purpose,
  window: Span,
  visit: fn(Span),
) {
  var start = window.start, checked = window.start
  while checked < window.end {
    page = timeline.widest_page_at(checked)
    checked = min(page.span.end, window.end)
    for row in page.rows {
      boundary = row.get(lane)
      if boundary.is_padding() { break }
      taken = boundary.span(page.origin())
      if taken.start >= checked { break }
      if not purpose.is_blocked_by(boundary.holder.int()) { continue }
      if start < taken.start { visit(Span { start, end: taken.start }) }

      // A page in the past may still have a backup that the later pages have released.
      start = max(start, min(taken.end, checked))
    }
  }

  if start < window.end { visit(Span { start, end: window.end }) }
}

fn tree_of<T: Offset, n>(timeline: Timeline<T, n>, lane: Size, purpose: Purpose) -> Gaps {
  all_time = Span { start: 0, end: Int.max_value() }
  var tree = Gaps.new()
  tree.reserve(all_time)
  each_gap(timeline, lane, purpose, all_time, gap => tree.release(gap))
  tree
}

// Counts the ticks of a span that something already holds.
pub fn ticks_held<T: Offset, n>(
  timeline: Timeline<T, n>,
  shortcuts: Shortcuts,
  lane: Size,
  span: Span,
) -> Int {
  var held = span.end - span.start, rest = span
  if shortcuts.tree(:primary) is some(tree) {
    while tree.first_within(rest) is some(gap) {
      held -= gap.end - gap.start
      rest.start = gap.end
    }
  } else {
    each_gap(timeline, lane, :primary, span, gap => { held -= gap.end - gap.start })
  }

  held
}

// Follows a reservation in the timeline.
pub fn Shortcuts.note_reserved(edit self, span: Span, holder: Holder) {
  @each_tree(holder, (purpose, edit tree) => {
    if holder == outright or purpose != :primary { return tree.reserve(span) }
    while tree.first_within(span) is some(gap) { tree.reserve(gap) }
  })
}

// Follows a release in the timeline. The parts that other backups share stay closed to primaries.
pub fn Shortcuts.note_released<T: Offset, n>(
  edit self,
  timeline: Timeline<T, n>,
  lane: Size,
  span: Span,
  holder: Holder,
) {
  @each_tree(holder, (purpose, edit tree) => {
    each_gap(timeline, lane, purpose, span, gap => tree.release(gap))
  })
}

pub fn Shortcuts.forget_until(edit self, time: Tick) {
  @each_tree(outright, (_, edit tree) => tree.forget_until(time))
}

// Visits the trees of the lists that this holder's reservations are taken out of.
inline fn Shortcuts.each_tree(edit self, holder: Holder, visit: fn(Purpose, edit Gaps)) {
  for edit list in @lists {
    purpose = list.purpose
    if purpose.is_blocked_by(holder) and edit list.tree is some(tree) { visit(purpose, edit tree) }
  }
}
