// Searches one processor's gap list, however far it has to go and however long the job is.
//
// A search that passes many pages in vain remembers the longest gap in them, so later ones skip
// them. Only searches that go far pay for that, and an edit just forgets what it may have changed.

import ./ticks { Length, Span, Tick }
import ./offsets { Offset }
import ./page { Holder, outright }
import ./timeline { Bits, Branch, Page, Timeline, aligned_span, digit_bits, digit_of, radix }

// A primary takes the first gap that nothing holds. A backup takes the last that's held neither
// outright nor by its own holder.
pub type Purpose = primary | backup(Holder)

inline fn Purpose.is_blocked_by(self, holder: Holder) -> Bool {
  self is not :backup(own) or holder == outright or holder == own
}

// A search for a backup sees every time negated, so that all searches run forward.
data Stretch { start: Int, end: Int }

inline fn Purpose.view(self, span: Span) -> Stretch {
  match self {
    :primary => Stretch { start: span.start, end: span.end }
    :backup(_) => Stretch { start: -span.end, end: -span.start }
  }
}

// The free ticks at the start of a branch, at its end, and in its longest gap.
data Summary { head: Tick, tail: Tick, longest: Tick }

// What's known about a branch of the timeline. It has a child for each of a node's slots, or none.
type Memo { summary: Summary? = none, children: List<Memo> = [] }

type MemoTree { purpose: Purpose, bits: Bits, root: Memo = Memo {} }

// All that's been remembered about one processor. It changes no answer.
pub type Shortcuts { trees: List<MemoTree> = [] }

pub fn Shortcuts.new() -> Shortcuts { Shortcuts {} }

// Has to be called when this holder reserves or releases a span.
pub inline fn Shortcuts.forget(edit self, span: Span, holder: Holder) {
  for edit tree in @trees {
    if tree.purpose.is_blocked_by(holder) { tree.root.forget(0, tree.bits, span) }
  }
}

fn Memo.forget(edit self, start: Tick, bits: Bits, span: Span) {
  own = aligned_span(start, bits)
  if span.start >= own.end { return }
  @summary = none
  if span.start <= own.start and own.end <= span.end { @children = [] }
  if @children.is_empty() { return }

  first = digit_of(max(span.start, own.start), bits)
  for digit in first..=digit_of(min(span.end, own.end) - 1, bits) {
    // allow(may-not-terminate): each call goes down one level of the trie.
    @children[digit].forget(start + (digit << (bits - digit_bits)), bits - digit_bits, span)
  }
}

// Lends out a child's memo. The children are only allocated once there's something to keep.
inline fn Memo.with_child(edit self, digit: Size, use: fn(edit Memo)) {
  if not @children.is_empty() { return use(edit @children[digit]) }

  var child = Memo {}
  use(edit child)
  if child.summary is not none or not child.children.is_empty() {
    @children = List.filled(radix, Memo {})
    @children[digit] = child
  }
}

// Work that reads no more pages than this isn't worth remembering.
const few_pages = 3

// No slot fits before `start`, and the time from there to `checked` is free.
type Search {
  lane: Size,
  purpose: Purpose,
  length: Length,
  window: Stretch,
  start: Int,
  checked: Int,
  pages_read: Int = 0,
}

fn Search.is_hopeless(self) -> Bool { @window.end - @start < @length }

fn Search.is_over(self) -> Bool { @is_hopeless() | (@checked - @start >= @length) }

// Returns the span inside the window that suits the purpose.
pub fn find<T: Offset, n>(
  timeline: Timeline<T, n>,
  edit shortcuts: Shortcuts,
  lane: Size,
  purpose: Purpose,
  window: Span,
  length: Length,
) -> Span? {
  claim if result is some(span) { span.fits(window, length) }

  root = timeline.root()
  (viewed, covered) = (purpose.view(window), purpose.view(root.span()))
  (start, checked) = (viewed.start, max(viewed.start, covered.start))
  var search = Search { lane, purpose, length, window: viewed, start, checked }
  if not search.is_over() and search.checked < covered.end {
    shortcuts.with_memo(purpose, root.bits, (edit memo) => search.visit(timeline, root, edit memo))
  }

  // The search has only moved away from the window's near end.
  skipped = Tick(search.start - start)
  if window.end - window.start - length < skipped { return none }
  at = if purpose == :primary { window.start + skipped } else { window.end - skipped - length }
  Span { start: at, end: at + length }
}

inline fn Shortcuts.with_memo(edit self, purpose: Purpose, bits: Bits, use: fn(edit Memo)) {
  if edit @trees.first_where(it => it.purpose == purpose) is some(tree) {
    if tree.bits != bits { tree = MemoTree { purpose, bits } }
    return use(edit tree.root)
  }

  var root = Memo {}
  use(edit root)
  if root.summary is not none or not root.children.is_empty() {
    @trees.push(MemoTree { purpose, bits, root })
  }
}

// Carries the search through a branch, from `checked`, which is inside it.
fn Search.visit<T: Offset, n>(
  edit self,
  timeline: Timeline<T, n>,
  branch: Branch,
  edit memo: Memo,
) {
  stretch = @purpose.view(branch.span())
  if memo.summary is some(summary) and summary.longest < @length { return @skip(stretch, summary) }

  if timeline.is_node(branch) {
    while not @is_over() and @checked < stretch.end {
      digit = digit_of(if @purpose == :primary { @checked } else { -1 - @checked }, branch.bits)
      child = timeline.child(branch, digit)

      // allow(may-not-terminate): each call goes down one level of the trie.
      memo.with_child(digit, (edit known) => @visit(timeline, child, edit known))
    }
  } else {
    @read(timeline.page_in(branch))
  }

  if @window.start <= stretch.start and @pages_read > few_pages and not @is_over() {
    memo.summary = @summarize(timeline, branch, edit memo)
  }
}

// Passes a branch that has no gap long enough, unless the free time at its start completes one.
inline fn Search.skip(edit self, stretch: Stretch, summary: Summary) {
  @checked = stretch.start + summary.head
  if @checked - @start >= @length or @checked == stretch.end { return }
  @start = max(@start, stretch.end - summary.tail)
  @checked = stretch.end
}

inline fn Search.read<T: Offset, n>(edit self, page: Page<T, n>) {
  var start = @start
  length = @length
  @pages_read += Int(not page.rows.is_empty())
  each_obstacle(page, @lane, @purpose, obstacle => {
    if obstacle.start - start >= length { return false }
    start = max(start, obstacle.end)
    true
  })

  @start = start
  @checked = max(start, @purpose.view(page.span).end)
}

fn Search.summarize<T: Offset, n>(
  edit self,
  timeline: Timeline<T, n>,
  branch: Branch,
  edit memo: Memo,
) -> Summary {
  if memo.summary is some(summary) { return summary }

  stretch = @purpose.view(branch.span())
  var tally = Tally { stretch, free_from: stretch.start }
  read_before = @pages_read
  if timeline.is_node(branch) {
    count = digit_of(branch.span().end - 1, branch.bits) + 1
    for step in 0..count {
      digit = if @purpose == :primary { step } else { count - 1 - step }
      child = timeline.child(branch, digit)
      memo.with_child(digit, (edit known) => {
        // allow(may-not-terminate): each call goes down one level of the trie.
        tally.add_branch(@purpose.view(child.span()), @summarize(timeline, child, edit known))
      })
    }
  } else {
    page = timeline.page_in(branch)
    @pages_read += Int(not page.rows.is_empty())
    each_obstacle(page, @lane, @purpose, obstacle => {
      tally.add_obstacle(obstacle)
      true
    })
  }

  summary = tally.summary()
  if @pages_read - read_before > few_pages { memo.summary = summary }
  summary
}

// Builds a stretch's summary from what's in it, in order.
type Tally { stretch: Stretch, free_from: Int, head: Tick? = none, longest: Tick = 0 }

fn Tally.add_obstacle(edit self, obstacle: Stretch) {
  if obstacle.end <= @stretch.start or obstacle.start >= @stretch.end { return }
  gap = max(obstacle.start - @free_from, 0)
  @head = @head else gap
  @longest = max(@longest, gap)
  @free_from = max(@free_from, min(obstacle.end, @stretch.end))
}

fn Tally.add_branch(edit self, branch: Stretch, summary: Summary) {
  if summary.head == branch.end - branch.start { return }
  @add_obstacle(Stretch { start: branch.start + summary.head, end: branch.end - summary.tail })
  @longest = max(@longest, summary.longest)
}

fn Tally.summary(self) -> Summary {
  tail = @stretch.end - @free_from
  Summary { head: @head else tail, tail, longest: max(@longest, tail) }
}

// Visits what's in the way in one page, in the order of the search, until `visit` returns false.
inline fn each_obstacle<T: Offset, n>(
  page: Page<T, n>,
  lane: Size,
  purpose: Purpose,
  visit: fn(Stretch) -> Bool,
) {
  if purpose == :primary {
    for row in page.rows {
      boundary = row.get(lane)
      if boundary.is_padding() or not visit(Purpose.primary.view(boundary.span(page.origin()))) {
        break
      }
    }
  } else {
    for row in reverse page.rows {
      boundary = row.get(lane)
      if boundary.is_padding() or not purpose.is_blocked_by(boundary.holder.int()) { continue }
      if not visit(purpose.view(boundary.span(page.origin()))) { break }
    }
  }
}

// Counts the ticks of a span that something already holds.
pub fn ticks_held<T: Offset, n>(timeline: Timeline<T, n>, lane: Size, span: Span) -> Int {
  var held = 0, counted = span.start
  while counted < span.end {
    page = timeline.widest_page_at(counted)
    each_obstacle(page, lane, :primary, obstacle => {
      if obstacle.start >= span.end { return false }
      end = max(counted, min(obstacle.end, span.end))
      held += max(end - max(counted, obstacle.start), 0)
      counted = end
      true
    })

    counted = max(counted, page.span.end)
  }

  held
}
