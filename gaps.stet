// An ordered list of the gaps in a timeline, which finds the first or last one that's long enough.
// Only a list that's searched over long distances gets one (far_search.stet).
//
// A short list is one sorted array. A longer one grows into a B-tree whose entries know the longest
// gap below them, so a search skips any run of gaps that are too short.

part proofs/gaps

import ./free_time { Ticks, all_ticks, is_earliest, is_latest, is_slot }
import ./ticks { Length, Span, Tick }

// A node that grows past this is split in two. At this size, a scan from the front is faster than a
// binary search, since its cache misses overlap.
const max_entries = 32

// In a leaf, an entry is a gap. In a branch, it covers all the gaps of one child.
type Entry { start: Tick, end: Tick, longest: Length }

// The entries are in order, and no two gaps touch. A leaf has no children, and a branch has one for
// each entry. Only the root can be empty. Nodes that shrink are dropped when they're empty and are
// never merged, which suits a timeline, since every node ends up in the past.
pub type Gaps { entries: List<Entry>, children: List<Gaps> = [] }

pub spec fn Gaps.is_valid(self) -> Bool {
  if not are_in_order(@entries) { return false }
  if @is_leaf() {
    return every entry in @entries { entry.longest == entry.end - entry.start }
  }

  @children.size == @entries.size
    and every at, child in @children { @entries[at].describes(child) and child.is_valid() }
}

// This tick is in one of the gaps.
pub spec fn Gaps.has(self, time: Int) -> Bool {
  any at, entry in @entries {
    entry.has(time) and (at >= @children.size or @children[at].has(time))
  }
}

pub spec fn Gaps.ticks(self) -> Ticks {
  opaque

  claim every time: Int { result.has(time) == @has(time) }

  all_ticks().filter(time => @has(time))
}

// Returns a timeline that's free forever.
pub fn Gaps.new() -> Gaps {
  claim result.is_valid() and every time: Int { result.has(time) == all_ticks().has(time) }

  Gaps { entries: [gap(0, Int.max_value())] }
}

// Returns the first free span of this length inside the window.
pub fn Gaps.earliest(self, window: Span, length: Length) -> Span? {
  proved require @is_valid()
  claim is_earliest(@ticks(), window, length, result?.start)
  claim if result is some(span) { span.fits(window, length) }

  proof slots_are_in_entries(self, window, length)
  for at in @count_ended_by(window.start)..@entries.size {
    invariant every start: Int {
      every i in 0..at {
        not (is_slot(@ticks(), window, length, start) and @has_slot_at(i, window, length, start))
      }
    }

    entry = @entries[at]
    start = max(entry.start, window.start)
    if window.end - start < length { return none }
    if entry.longest < length or entry.end - start < length { continue }
    if @is_leaf() { return Span { start, end: start + length } }
    if @children[at].earliest(window, length) is some(found) { return found }
  }

  none
}

// Returns the last free span of this length inside the window.
pub fn Gaps.latest(self, window: Span, length: Length) -> Span? {
  proved require @is_valid()
  claim is_latest(@ticks(), window, length, result?.start)
  claim if result is some(span) { span.fits(window, length) }

  proof slots_are_in_entries(self, window, length)
  for at in reverse 0..@count_started_before(window.end) {
    invariant every start: Int {
      every i in at..@entries.size {
        not (is_slot(@ticks(), window, length, start) and @has_slot_at(i, window, length, start))
      }
    }

    entry = @entries[at]
    end = min(entry.end, window.end)
    if end - window.start < length { return none }
    if entry.longest < length or end - entry.start < length { continue }
    if @is_leaf() { return Span { start: end - length, end } }
    if @children[at].latest(window, length) is some(found) { return found }
  }

  none
}

// Returns the first stretch of free time inside the window.
pub fn Gaps.first_within(self, window: Span) -> Span? {
  proved require @is_valid()
  claim if result is some(found) {
    window.start <= found.start < found.end <= window.end
      and every time in window.start..found.end { @has(time) == found.has(time) }
  } else {
    every time in window.start..window.end { not @has(time) }
  }

  at = @count_ended_by(window.start)
  entry = try @entries.get(at)
  proof ends_are_free(self)
  if not @is_leaf() { return @children[at].first_within(window) }
  found = Span { start: max(entry.start, window.start), end: min(entry.end, window.end) }
  if found.start < found.end { found } else { none }
}

// Takes a span out of the free time. All of it has to be free.
pub fn Gaps.reserve(edit self, span: Span) {
  proved require @is_valid() and span.start < span.end
  claim @is_valid()
    and every time: Int { @has(time) == ((old self).has(time) and not span.has(time)) }

  @cut(span)
  @fit_root()
}

// Takes whatever is still free in a span out of the free time.
pub fn Gaps.reserve_rest(edit self, span: Span) {
  proved require @is_valid()
  claim @is_valid()
    and every time: Int { @has(time) == ((old self).has(time) and not span.has(time)) }

  while @first_within(span) is some(free) { @reserve(free) }
}

// Makes a span free. None of it may be free already.
pub fn Gaps.release(edit self, span: Span) {
  proved require @is_valid() and span.start < span.end
  proved require every time in span.start..span.end { not @has(time) }
  claim @is_valid() and every time: Int { @has(time) == ((old self).has(time) or span.has(time)) }

  @join(span)
  @fit_root()
}

// Drops the gaps that are over, so that a long run needs no more memory than a short one.
pub fn Gaps.forget_until(edit self, time: Tick) {
  proved require @is_valid()
  claim @is_valid() and every it: Int {
    if @has(it) { (old self).has(it) } else { it < time or not (old self).has(it) }
  }

  @drop_ended(time)
  @fit_root()
}

fn Gaps.drop_ended(edit self, time: Tick) {
  proved require @is_valid()
  claim @is_valid() and every it: Int {
    if @has(it) { (old self).has(it) } else { it < time or not (old self).has(it) }
  }

  count = @count_ended_by(time)
  @entries.remove_range(0, count)
  if not @is_leaf() { @children.remove_range(0, count) }

  if @is_leaf() { return }
  @children[0].drop_ended(time)
  @refresh(0)
}

fn Gaps.cut(edit self, span: Span) {
  proved require @is_valid() and span.start < span.end
  claim every time in span.start..span.end { (old self).has(time) }
  claim @is_valid()
    and every time: Int { @has(time) == ((old self).has(time) and not span.has(time)) }

  at = @count_ended_by(span.start)
  if not @is_leaf() {
    proof children_are_within_entries(self)
    @children[at].cut(span)
    return @refresh(at)
  }

  Entry { start, end, .. } = @entries[at]
  if span.start < start or end < span.end { panic("only free time can be reserved") }

  if start < span.start {
    @entries[at] = gap(start, span.start)
    if span.end < end { @entries.insert(at + 1, gap(span.end, end)) }
  } else if span.end < end {
    @entries[at] = gap(span.end, end)
  } else {
    _ = @entries.remove(at)
  }
}

fn Gaps.join(edit self, span: Span) {
  proved require @is_valid() and span.start < span.end
  proved require every time in span.start..span.end { not @has(time) }
  claim @is_valid() and every time: Int { @has(time) == ((old self).has(time) or span.has(time)) }

  // This is the gap that ends where the span starts, or else the first gap after the span.
  next = @count_ended_by(span.start - 1)
  if @is_leaf() { return @join_in_leaf(next, span) }

  at = min(next, @entries.size - 1)
  var whole = span

  // If the gap after the span belongs to the next child, it moves to this one.
  if @entries.get(at + 1) is some(after) and after.start == span.end {
    whole.end = @take_first_gap(at + 1).end
  }

  proof ends_are_free(self)
  proof children_are_within_entries(self)

  // allow(may-not-terminate): each call goes down one level of the tree.
  @children[at].join(whole)
  @refresh(at)
}

fn Gaps.take_first_gap(edit self, at: Size) -> Span {
  proved require @is_valid() and 0 < at < @children.size
  claim @is_valid() and at <= @children.size
  claim every i in 0..at { @entries[i] == (old @entries)[i] }
  claim result.start == (old @entries)[at].start
    and result.start < result.end
    and not @has(result.end)
  claim every time: Int {
    if result.has(time) {
      (old self).has(time) and not @has(time)
    } else {
      @has(time) == (old self).has(time)
    }
  }

  taken = @children[at].first_gap()
  @children[at].cut(taken)
  @refresh(at)
  taken
}

fn Gaps.join_in_leaf(edit self, at: Size, span: Span) {
  proved require @is_leaf() and at == @count_ended_by(span.start - 1)
  proved require @is_valid() and span.start < span.end
  proved require every time in span.start..span.end { not @has(time) }
  claim @is_valid() and every time: Int { @has(time) == ((old self).has(time) or span.has(time)) }

  proof ends_are_free(self)
  if at == @entries.size or span.end < @entries[at].start {
    return @entries.insert(at, gap(span.start, span.end))
  }

  Entry { start, end, .. } = @entries[at]
  if span.end == start {
    @entries[at] = gap(span.start, end)
  } else if span.start != end {
    panic("only reserved time can be released")
  } else if at + 1 < @entries.size and @entries[at + 1].start == span.end {
    after = @entries.remove(at + 1)
    @entries[at] = gap(start, after.end)
  } else {
    @entries[at] = gap(start, span.end)
  }
}

// Brings a child's entry up to date after an edit, and drops or splits the child if it needs that.
fn Gaps.refresh(edit self, at: Size) {
  proved require @needs_refresh(at)
  claim @is_valid() and every time: Int { @has(time) == (old self).has_below(time) }
  claim at <= @children.size and every i in 0..at { @entries[i] == (old @entries)[i] }

  proof ends_are_free(@children[at])
  size = @children[at].entries.size
  if size == 0 {
    _ = @entries.remove(at)
    _ = @children.remove(at)
  } else if size > max_entries {
    upper = @children[at].split()
    @entries[at] = @children[at].summary()
    @entries.insert(at + 1, upper.summary())
    @children.insert(at + 1, upper)
  } else {
    @entries[at] = @children[at].summary()
  }

  proof children_are_within_entries(self)
}

// Adds a level above a root that's too full, or removes the levels that have only one child.
fn Gaps.fit_root(edit self) {
  proved require @is_valid()
  claim @is_valid() and every time: Int { @has(time) == (old self).has(time) }

  if @entries.size > max_entries {
    upper = @split()
    lower = replace(edit self, Gaps { entries: [] })
    self = Gaps { entries: [lower.summary(), upper.summary()], children: [lower, upper] }
  }

  while @children.size == 1 {
    only = @children.remove(0)
    self = only
  }
}

// Moves the later half of a node to a new one.
fn Gaps.split(edit self) -> Gaps {
  spec middle = old @entries.size / 2
  proved require @is_valid() and @entries.size >= 2
  claim @is_valid() and @entries == (old @entries)[..middle]
  claim result.is_valid() and result.entries == (old @entries)[middle..]
  claim every time: Int { (old self).has(time) == (@has(time) or result.has(time)) }

  half = @entries.size / 2
  Gaps {
    entries: @entries.split_off(half),
    children: if @is_leaf() { [] } else { @children.split_off(half) },
  }
}

fn Gaps.summary(self) -> Entry {
  claim result.describes(self)

  var longest: Length = 1
  for entry in @entries { longest = max(longest, entry.longest) }
  Entry { start: @entries[0].start, end: @entries[@entries.size - 1].end, longest }
}

fn Gaps.first_gap(self) -> Span {
  proved require @is_valid()
  claim @entries.size > 0
    and result.start == @entries[0].start
    and result.start < result.end <= @entries[0].end
  claim every time in result.start..=result.end { @has(time) == (time < result.end) }

  if not @is_leaf() { return @children[0].first_gap() }
  Span { start: @entries[0].start, end: @entries[0].end }
}

fn Gaps.count_ended_by(self, time: Int) -> Size {
  @entries.find_where(entry => entry.end > time) else @entries.size
}

fn Gaps.count_started_before(self, time: Tick) -> Size {
  @entries.find_where(entry => entry.start >= time) else @entries.size
}

fn Gaps.is_leaf(self) -> Bool { @children.is_empty() }

fn gap(start: Tick, end: Tick) -> Entry { Entry { start, end, longest: end - start } }
