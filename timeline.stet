// The gap lists of n processors over all time, cut into pages.
//
// A page covers an aligned power of two of ticks, and is halved when it fills up. A trie on the
// digits of a time finds its page.

import ./offsets { Offset }
import ./page { Boundary, Holder, Row }
import ./pool { Pool }
import ./ticks { Span, Tick }

const digit_bits = 5
const radix = 1 << digit_bits

// A branch of the trie covers two to the power of 3, 8, 13 and so on up to 63 ticks.
type Bits = u8 where it <= 63

const least_bits = 3
const first_root_bits = 13

// Pages grow by this many rows, which the vector loops take in one pass.
const block_rows = 4

// A page of this many rows is split when a lane is full, if that would help. With more lanes, more
// backups pile up, and each that's cut by a split is stored twice.
fn max_rows(lanes: Size) -> Size {
  if lanes <= 4 { 16 } else { 24 }
}

// What's in a slot of the trie. For a page, it's all that's needed to read it: where its rows are
// in the pool, and how much time it covers. A node has no bits, and `first` is its first slot.
type Link { first: u32 = 0, blocks: u16 = 0, bits: Bits = 0 }

fn Link.is_node(self) -> Bool { @bits == 0 }

fn Link.row_count(self) -> Size { Int(@blocks) * block_rows }

// A slot of the trie, and the time that it covers.
data Branch { slot: Size, start: Tick, bits: Bits }

fn Branch.span(self) -> Span { aligned_span(@start, @bits) }

// Returns the stretch of this many bits that has this time in it. No reservation includes the last
// tick that an Int can hold, so it's left out.
inline fn aligned_span(time: Tick, bits: Bits) -> Span {
  low = Int.max_value() >> (63 - bits)
  Span { start: time & ~low, end: min(time | low, Int.max_value() - 1) + 1 }
}

// Returns which of a node's slots covers a time, if the node covers this many bits.
fn digit_of(time: Tick, bits: Bits) -> Size { (time >> (bits - digit_bits)) & (radix - 1) }

// A page's rows, and the time that it covers.
pub data Page<T: Offset, n> { rows: [Row<T, n>], span: Span }

pub fn Page.origin(self) -> Int { T.origin_for(@span.start) }

// A node is `radix` slots in a row, and slot 0 is the root. A page that covers several slots of a
// node is linked from each. A slot that's wider than a page can be is empty, or else a node. The
// time after the root's is free.
pub type Timeline<T: Offset, n> {
  rows: Pool<Row<T, n>>,
  slots: Pool<Link>,
  root_bits: Bits = first_root_bits,
  landmarks: List<Landmark> = [Landmark {}],
}

// Where to find the node that covers a district, which is an aligned stretch of `district_bits`.
// District d may be in `landmarks` at d % size, which saves walking down to it from the root.
type Landmark { district: Int = -1, first: u32 = 0 }

const district_bits = 13

pub fn Timeline.new() -> Timeline<T, n> {
  var slots = Pool<Link>.new()
  _ = slots.allocate(1, Link { bits: first_root_bits })
  Timeline { rows: Pool.new(), slots }
}

fn Timeline.root(self) -> Branch { Branch { slot: 0, start: 0, bits: @root_bits } }

inline fn Timeline.child(self, node: Branch, digit: Size) -> Branch {
  bits = node.bits - digit_bits
  Branch { slot: @slots.items[node.slot].first + digit, start: node.start + (digit << bits), bits }
}

// Returns about how many rows' worth of work it is to read every page.
pub fn Timeline.cost_to_read(self) -> Int { @rows.items.size + @slots.items.size }

// Returns whether the trie takes far more memory than the rows, as it does if narrow pages are
// scattered over a vast time.
pub fn Timeline.is_sparse(self) -> Bool { @slots.items.size > max(16 * @rows.items.size, 1 << 15) }

// Returns the page in a branch that isn't a node. If it's empty, it covers the whole branch.
inline fn Timeline.page_in(self, branch: Branch) -> Page<T, n> {
  link = @slots.items[branch.slot]
  Page { rows: @rows_of(link), span: aligned_span(branch.start, max(link.bits, branch.bits)) }
}

// Returns the page that has this time. If it's empty, it's no wider than offsets can reach.
pub inline fn Timeline.page_at(self, time: Tick) -> Page<T, n> {
  link = @link_at(time)
  Page { rows: @rows_of(link), span: aligned_span(time, link.bits) }
}

// This is like `page_at`, but an empty page may be of any width.
pub inline fn Timeline.widest_page_at(self, time: Tick) -> Page<T, n> {
  found = @page_at(time)
  if not found.rows.is_empty() { return found }
  if time >> @root_bits == 0 { return @page_in(@locate(time).0) }
  Page { rows: @rows_of(Link {}), span: Span { start: @root().span().end, end: Int.max_value() } }
}

// Below a district, the trie has just two more levels.
inline fn Timeline.link_at(self, time: Tick) -> Link {
  district = time >> district_bits
  landmark = @landmarks[district & (@landmarks.size - 1)]
  if landmark.district != district { return @link_from_root(time) }

  link = @slots.items[landmark.first + digit_of(time, district_bits)]
  if not link.is_node() { return link }
  @slots.items[link.first + digit_of(time, district_bits - digit_bits)]
}

// Past the root, this makes up an empty page that doesn't overlap it.
fn Timeline.link_from_root(self, time: Tick) -> Link {
  if time >> @root_bits == 0 { @locate(time).1 } else { @empty_link(Bits(time.bit_width() - 1)) }
}

// The table has room for about as many landmarks as the trie has had nodes at once.
fn Timeline.add_landmark(edit self, landmark: Landmark) {
  if @landmarks.size * radix < @slots.items.size { @landmarks.append(copy @landmarks) }
  @landmarks[landmark.district & (@landmarks.size - 1)] = landmark
}

// Returns the smallest branch that covers a time, and its link. The root has to cover the time.
inline fn Timeline.locate(self, time: Tick) -> (Branch, Link) {
  var slot: Size = 0, bits = @root_bits, link = @slots.items[0]
  while link.is_node() {
    bits -= digit_bits
    slot = link.first + ((time >> bits) & (radix - 1))
    link = @slots.items[slot]
  }

  (Branch { slot, start: time >> bits << bits, bits }, link)
}

inline fn Timeline.rows_of(self, link: Link) -> edit [Row<T, n>] {
  @rows.items[link.first..link.first + link.row_count()]
}

fn Timeline.empty_link(self, bits: Bits) -> Link { Link { bits: min(bits, Bits(T.page_bits)) } }

// Takes a span out of a lane's gaps. It can't be longer than `T.longest`.
pub inline fn Timeline.reserve(edit self, lane: Size, span: Span, holder: Holder) {
  var time = span.start
  while time < span.end {
    link = @link_at(time)
    if not page.has_room(@rows_of(link), lane) {
      @make_room(time, lane)
      continue
    }

    own = aligned_span(time, link.bits)
    page.insert(edit @rows_of(link), lane, Boundary.of(span, holder, T.origin_for(own.start)))
    time = own.end
  }
}

// Gives back a span that was reserved with these arguments, apart from any that's before `from`.
pub inline fn Timeline.release(edit self, lane: Size, span: Span, holder: Holder, from: Tick) {
  var time = max(span.start, from)
  while time < span.end {
    link = @link_at(time)
    own = aligned_span(time, link.bits)
    page.remove(edit @rows_of(link), lane, Boundary.of(span, holder, T.origin_for(own.start)))
    time = own.end
  }
}

pub fn Timeline.clear(edit self, lane: Size) { page.clear(edit @rows.items, lane) }

// A backup that overlaps one that's going to run.
pub data Displaced { processor: Size, start: Tick, holder: Holder }

// Gives this holder's backups their time outright, and adds the backups that overlap them to
// `found`, for the caller to release. `first` is the processor in lane 0.
pub fn Timeline.call_on(edit self, holder: Holder, first: Size, edit found: Set<Displaced>) {
  @call_on_in(@root(), holder, first, edit found)
}

simd fn Timeline.call_on_in(
  edit self,
  branch: Branch,
  holder: Holder,
  first: Size,
  edit found: Set<Displaced>,
) {
  link = @slots.items[branch.slot]
  if not link.is_node() {
    origin = T.origin_for(branch.start)
    return page.call_on(edit @rows_of(link), holder, (lane, it) => {
      found.add(Displaced {
        processor: first + lane,
        start: it.span(origin).start,
        holder: it.holder.int(),
      })
    })
  }

  var digit = 0
  while digit < radix {
    child = @child(branch, digit)
    digit += slots_covered(@slots.items[child.slot], child.bits)

    // allow(may-not-terminate): each call goes down one level of the trie.
    @call_on_in(child, holder, first, edit found)
  }
}

// Returns how many slots of this many bits have the same link.
fn slots_covered(link: Link, bits: Bits) -> Size { 1 << (max(link.bits, bits) - bits) }

// Drops the pages that are over, so that a long run needs no more memory than a short one.
pub fn Timeline.forget_until(edit self, time: Tick) { @forget(@root(), time) }

fn Timeline.forget(edit self, branch: Branch, time: Tick) {
  link = @slots.items[branch.slot]
  if link.is_node() {
    var digit = 0
    while digit < radix {
      child = @child(branch, digit)
      if child.start >= time { break }
      digit += slots_covered(@slots.items[child.slot], child.bits)

      // allow(may-not-terminate): each call goes down one level of the trie.
      @forget(child, time)
    }

    if branch.span().end > time { return }
    edit landmark = @landmarks[(branch.start >> district_bits) & (@landmarks.size - 1)]
    if landmark.first == link.first { landmark = Landmark {} }
    @slots.free(link.first, radix)
    @slots.items[branch.slot] = @empty_link(branch.bits)
  } else if link.blocks > 0 and aligned_span(branch.start, link.bits).end <= time {
    @rows.free(link.first, link.row_count())
    @relink(branch, Link { bits: link.bits })
  }
}

// Puts the root below a new one, which covers more time.
fn Timeline.grow_root(edit self) {
  below = @slots.items[0]
  first = @branch_out(0, @empty_link(@root_bits))
  @slots.items[first] = below
  @root_bits += digit_bits
}

// Takes a step toward a page at this time that has room in this lane.
fn Timeline.make_room(edit self, time: Tick, lane: Size) {
  while time >> @root_bits != 0 { @grow_root() }

  (branch, link) = @locate(time)
  if link.bits < branch.bits {
    _ = @branch_out(branch.slot, @empty_link(branch.bits - digit_bits))
    return
  }

  own = aligned_span(time, link.bits)
  is_large = link.row_count() >= max_rows(n) and link.bits > least_bits
  if is_large and page.is_spread_out(@rows_of(link), lane, own.start) {
    @split(branch, link, own)
  } else {
    first = @rows.allocate(link.row_count() + block_rows, Row.padding())
    @rows.items.copy_items(link.first, first, link.row_count())
    @relink(branch, Link { first, blocks: link.blocks + 1, bits: link.bits })
  }

  @rows.free(link.first, link.row_count())
}

fn Timeline.split(edit self, branch: Branch, link: Link, own: Span) {
  if link.bits == branch.bits {
    first = @branch_out(branch.slot, link)
    if branch.bits == district_bits {
      @add_landmark(Landmark { district: branch.start >> district_bits, first: u32(first) })
    }
  }

  bits = link.bits - 1
  var scratch = List<Row<T, n>>()
  for start in [own.start, own.start + (1 << bits)] {
    scratch.clear()
    scratch.grow_to(link.row_count(), Row.padding())
    half = aligned_span(start, bits)
    used = page.write_part(@rows_of(link), T.origin_for(own.start), half, edit scratch)
    blocks = u16(used.ceil_div(block_rows))
    new = Link { first: @rows.allocate(Int(blocks) * block_rows, Row.padding()), blocks, bits }
    @rows_of(new)[..used].copy_from(scratch[..used])
    @relink(@locate(start).0, new)
  }
}

// Puts a page's link in all of its slots, of which this branch is one.
fn Timeline.relink(edit self, branch: Branch, link: Link) {
  count = slots_covered(link, branch.bits)
  first = branch.slot - ((branch.start >> branch.bits) & (count - 1))
  @slots.items[first..first + count].fill(link)
}

// Puts a new node in a slot, with this link in each of its own slots. Returns the first of those.
fn Timeline.branch_out(edit self, slot: Size, link: Link) -> Size {
  first = @slots.allocate(radix, link)
  @slots.items[slot] = Link { first }
  first
}
