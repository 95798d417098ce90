// The gap lists of n processors over all time, cut into pages.
//
// A page covers an aligned power of two of ticks, and is halved when it fills up. A trie on the
// digits of a time finds its page.

import hint
import ./ticks { Span, Tick }
import ./offsets { Offset }
import ./page { Holder, Page }

pub const digit_bits = 5
pub const radix = 1 << digit_bits

// A branch of the trie covers two to the power of 3, 8, 13 and so on up to 63 ticks.
pub type Bits = Int where 0 <= it <= 63

const least_bits = 3
const first_root_bits = 13

// What's in a slot of the trie: a page's index if it's positive, and a node's if it's negative.
type Link = i32

// This links to a page that always has no rows.
const empty = 0

// A slot of the trie, and the time that it covers.
pub data Branch { slot: Size, start: Tick, bits: Bits }

// No reservation includes the last tick that an Int can hold, so the last branch leaves it out.
pub fn Branch.span(self) -> Span {
  last = @start | low_bits(@bits)
  Span { start: @start, end: last + Int(last < Int.max_value()) }
}

fn low_bits(bits: Bits) -> Tick { Int.max_value() >> (63 - bits) }

// Returns which of a node's slots covers a time, if the node covers this many bits.
pub fn digit_of(time: Tick, bits: Bits) -> Size { (time >> (bits - digit_bits)) & (radix - 1) }

// A page's index and its time, or else a stretch with no reservations.
pub data Leaf { page: Size, span: Span }

// Node i is the `radix` slots from i * radix on, and slot 0 is the root. A page that covers several
// slots of a node is linked from each. The time after the root's is free.
pub type Timeline<T: Offset, n> {
  pub readonly pages: List<Page<T, n>>,
  slots: List<Link> = [empty],
  root_bits: Bits = first_root_bits,
  spare_pages: List<Link> = [],
  spare_nodes: List<Link> = [],
}

pub fn Timeline.new() -> Timeline<T, n> {
  Timeline { pages: [Page.new(Span { start: 0, end: 0 })] }
}

pub fn Timeline.root(self) -> Branch { Branch { slot: 0, start: 0, bits: @root_bits } }

pub fn Timeline.is_node(self, branch: Branch) -> Bool { @slots[branch.slot] < 0 }

pub inline fn Timeline.child(self, node: Branch, digit: Size) -> Branch {
  bits = node.bits - digit_bits
  Branch { slot: digit - Int(@slots[node.slot]) * radix, start: node.start + (digit << bits), bits }
}

// Returns what's in a branch that isn't a node.
pub inline fn Timeline.leaf(self, branch: Branch) -> Leaf {
  page = @slots[branch.slot]
  Leaf { page, span: if page == empty { branch.span() } else { @pages[page].span } }
}

pub inline fn Timeline.leaf_at(self, time: Tick) -> Leaf {
  if time >> @root_bits == 0 { return @leaf(@branch_at(time)) }
  Leaf { page: empty, span: Span { start: @root().span().end, end: Int.max_value() } }
}

// This is like `leaf_at`, but empty time is cut to the size of a page, so that offsets can reach
// it.
pub inline fn Timeline.page_at(self, time: Tick) -> Leaf {
  leaf = @leaf_at(time)
  if leaf.page != empty { return leaf }

  hint.cold_path()
  widest = Branch { slot: 0, start: time & ~low_bits(T.page_bits), bits: T.page_bits }.span()
  span = Span { start: max(leaf.span.start, widest.start), end: min(leaf.span.end, widest.end) }
  Leaf { page: empty, span }
}

// Returns the smallest branch that covers a time, which the root has to cover.
inline fn Timeline.branch_at(self, time: Tick) -> Branch {
  var slot: Size = 0, bits = @root_bits
  while @slots[slot] < 0 {
    slot = digit_of(time, bits) - Int(@slots[slot]) * radix
    bits -= digit_bits
  }

  Branch { slot, start: time & ~low_bits(bits), bits }
}

// Takes a span out of a lane's gaps. It can't be longer than `T.longest`.
pub fn Timeline.reserve(edit self, lane: Size, span: Span, holder: Holder) {
  var time = span.start
  while time < span.end {
    found = @leaf_at(time).page
    index = if found == empty { @add_page_at(time) } else { found }
    time = @pages[index].span.end
    if @pages[index].reserve(lane, span, holder) { @split(index) }
  }
}

// Gives back a span that was reserved with these arguments, apart from any that's before `from`.
pub fn Timeline.release(edit self, lane: Size, span: Span, holder: Holder, from: Tick) {
  var time = max(span.start, from)
  while time < span.end {
    leaf = @leaf_at(time)
    @pages[leaf.page].release(lane, span, holder)
    time = leaf.span.end
  }
}

pub fn Timeline.overlaps_outright(self, lane: Size, span: Span) -> Bool {
  var time = span.start
  while time < span.end {
    leaf = @leaf_at(time)
    if @pages[leaf.page].overlaps_outright(lane, span) { return true }
    time = leaf.span.end
  }

  false
}

pub fn Timeline.clear(edit self, lane: Size) {
  for edit page in @pages { page.clear(lane) }
}

pub simd fn Timeline.call_on(edit self, holder: Holder) {
  for edit page in @pages { page.call_on(holder) }
}

// Drops the pages that are over, so that a long run needs no more memory than a short one.
pub fn Timeline.forget_until(edit self, time: Tick) { @forget(@root(), time) }

fn Timeline.forget(edit self, branch: Branch, time: Tick) {
  link = @slots[branch.slot]
  if link < 0 {
    for digit in 0..radix {
      child = @child(branch, digit)
      if child.start >= time { break }

      // allow(may-not-terminate): each call goes down one level of the trie.
      if @slots[child.slot] != empty { @forget(child, time) }
    }

    if branch.span().end > time { return }
    @spare_nodes.push(link)
  } else if link == empty or @pages[link].span.end > time {
    return
  } else if @pages[link].span.end == branch.span().end {
    @pages[link] = Page.new(branch.span())
    @spare_pages.push(link)
  }

  @slots[branch.slot] = empty
}

// Makes the widest page that T allows in the empty branch at this time, and returns its index.
fn Timeline.add_page_at(edit self, time: Tick) -> Size {
  while time >> @root_bits != 0 {
    below = @slots[0]
    if below != empty { @slots[@branch_out(0, empty)] = below }
    @root_bits += digit_bits
  }

  var branch = @branch_at(time)
  while branch.bits > T.page_bits {
    _ = @branch_out(branch.slot, empty)
    branch = @child(branch, digit_of(time, branch.bits))
  }

  link = @store(Page.new(branch.span()))
  @slots[branch.slot] = link
  link
}

fn Timeline.split(edit self, index: Size) {
  span = @pages[index].span
  half_bits = (span.end - span.start - 1).bit_width() - 1
  if half_bits < least_bits { return }

  middle = span.start + (1 << half_bits)
  var branch = @branch_at(middle)
  if branch.bits > half_bits {
    _ = @branch_out(branch.slot, Link(index))
    branch = @child(branch, radix / 2)
  }

  upper = @store(@pages[index].split(middle))
  @slots[branch.slot..branch.slot + (1 << (half_bits - branch.bits))].fill(upper)
}

// Puts a new node in a slot, with this link in each of its own slots. Returns the first of those.
fn Timeline.branch_out(edit self, slot: Size, link: Link) -> Size {
  node = @spare_nodes.pop() else Link(-@slots.size.ceil_div(radix))
  first = -Int(node) * radix
  @slots.grow_to(first + radix, empty)
  @slots[first..first + radix].fill(link)
  @slots[slot] = node
  first
}

fn Timeline.store(edit self, take page: Page<T, n>) -> Link {
  if @spare_pages.pop() is some(spare) {
    @pages[spare] = page
    return spare
  }

  @pages.push(page)
  Link(@pages.size - 1)
}
