// Finds the page that has a time. A page covers an aligned power of two of ticks, so this is a trie
// on the time's digits.

part proofs/trie

import ./aligned { Bits, aligned_span, index_of, stretch }
import ./pool { Pool }
import ./ticks { Span, Tick }

const digit_bits = 5
const radix = 1 << digit_bits

// A branch of the trie covers two to the power of 3, 8, 13 and so on up to 63 ticks.
pub const least_bits = 3
const first_root_bits = 13

// The size of a page, in blocks of rows.
pub type Blocks = u32

// What's in a slot of the trie. For a page, it's all that's needed to read it: where its rows are
// in their pool, and how much time it covers. A node has no bits, and `first` is its first slot.
pub data Link { first: u32 = 0, blocks: Blocks = 0, bits: Bits = 0 }

fn Link.is_node(self) -> Bool { @bits == 0 }

// A page that isn't empty.
pub data Extent { span: Span, first: u32, blocks: Blocks }

// What a link says, if it was found for this time.
pub spec fn Link.extent(self, time: Tick) -> Extent? {
  if @blocks == 0 { return none }
  Extent { span: stretch(time, @bits), first: @first, blocks: @blocks }
}

// A slot of the trie. It covers the times that give `index` when they're shifted by `bits`.
data Branch { slot: Size, index: Tick, bits: Bits }

// Where to find the node that covers a district, which is an aligned stretch of `district_bits`.
// District d may be in `landmarks` at d % size, which saves walking down to it from the root.
type Landmark { district: Int = -1, first: u32 = 0 }

const district_bits = 13

// A node is `radix` slots in a row, and slot 0 is the root. A page that covers several slots of a
// node is linked from each. A slot that's wider than a page can be is empty, or else a node. The
// time after the root's is free.
pub type Trie {
  pub readonly page_bits: Bits,  // No page covers more than this.
  slots: Pool<Link>,
  root_bits: Bits = first_root_bits,
  landmarks: List<Landmark> = [Landmark {}],
  nodes: ProofOnly<Nodes> = proof_only(SpecMap()),
}
  claim is_level(@root_bits)
    and is_level(@page_bits)
    and min(@root_bits, @page_bits) >= first_root_bits
  claim @slots.size_at(0) == 1 and @slots.items[0].bits <= @root_bits
  claim @is_tree()
  claim @has_valid_links()
  claim @has_whole_pages()
  claim are_landmarks(@landmarks, @nodes)

// The page that has this time, unless it's empty.
pub spec fn Trie.page(self, time: Tick) -> Extent? {
  opaque

  claim if result is some(page) {
    page.span.has(time) and page.blocks > 0 and page.span.end - page.span.start <= 1 << @page_bits
  }

  if time == Int.max_value() { return none }
  (try @link_for(time, leaf_bits(@nodes, time, @root_bits))).extent(time)
}

// Every time in the span has this page.
pub spec fn Trie.maps(self, span: Span, page: Extent?) -> Bool {
  every time: Tick {
    if span.has(time) { @page(time) == page }
  }
}

// Outside the span, the pages are those of an earlier trie.
pub spec fn Trie.differs_only_in(self, earlier: Trie, span: Span) -> Bool {
  @page_bits == earlier.page_bits
    and every time: Tick { span.has(time) or @page(time) == earlier.page(time) }
}

spec fn Trie.has_pages_of(self, earlier: Trie) -> Bool {
  @page_bits == earlier.page_bits and every time: Tick { @page(time) == earlier.page(time) }
}

pub fn Trie.new(page_bits: Bits) -> Trie {
  require page_bits >= first_root_bits and page_bits % digit_bits == least_bits
  claim result.page_bits == page_bits and every time: Tick { result.page(time) is none }

  var slots = Pool<Link>.new()
  _ = slots.allocate(1, Link { bits: first_root_bits })
  Trie { page_bits, slots }
}

pub fn Trie.slot_count(self) -> Size { @slots.items.size }

// The bytes that a Link takes.
pub const slot_bytes = 12

// Counts the slots above the districts that a page needs, and that one at an earlier time doesn't.
pub fn slots_apart(earlier: Tick, time: Tick) -> Int {
  max((earlier ^ time).bit_width() - 1 - district_bits, 0) / digit_bits * radix
}

fn Trie.root(self) -> Branch { Branch { slot: 0, index: 0, bits: @root_bits } }

// Returns which of a node's slots covers a time, if the node covers this many bits.
fn digit_of(time: Tick, bits: Bits) -> Size { (time >> (bits - digit_bits)) & (radix - 1) }

fn empty_link(bits: Bits, page_bits: Bits) -> Link { Link { bits: min(bits, page_bits) } }

// Returns the link of the page that has this time, which may be empty.
pub inline fn Trie.link_at(self, time: Tick) -> Link {
  claim result.bits <= @page_bits and @maps(stretch(time, result.bits), result.extent(time))

  district = time >> district_bits
  landmark = @landmarks[district & (@landmarks.size - 1)]
  if landmark.district != district { return @link_from_root(time) }

  // Below a district, the trie has just two more levels.
  proof below_a_district(self, time, landmark.first)
  link = @slots.items[landmark.first + digit_of(time, district_bits)]
  if not link.is_node() { return link }
  @slots.items[link.first + digit_of(time, district_bits - digit_bits)]
}

// Past the root, this makes up an empty page that doesn't overlap it.
fn Trie.link_from_root(self, time: Tick) -> Link {
  claim result.bits <= @page_bits and @maps(stretch(time, result.bits), result.extent(time))

  if time >> @root_bits == 0 { return @slots.items[@locate(time).slot] }
  link = empty_link(Bits(time.bit_width() - 1), @page_bits)
  proof past_the_root(self, time, link.bits)
  link
}

// Returns the time that a page covers. If it's empty, that may be wider than a page can be.
pub fn Trie.widest_span_at(self, time: Tick) -> Span {
  claim if time < Int.max_value() { result.has(time) and @maps(result, @page(time)) }

  if time >> @root_bits != 0 {
    proof root_covers(self)
    return Span { start: aligned_span(0, @root_bits).end, end: Int.max_value() }
  }

  branch = @locate(time)
  aligned_span(time, max(@slots.items[branch.slot].bits, branch.bits))
}

// Gives `visit` the start and the link of each page that has rows, in order of time.
pub fn Trie.visit_pages(self, visit: fn(Tick, Link)) {
  @visit_slots(@slots.items[..1], 0, @root_bits, visit)
}

// The slots follow on from this time, and each covers this many bits.
fn Trie.visit_slots(self, slots: [Link], time: Tick, bits: Bits, visit: fn(Tick, Link)) {
  for at, link in slots {
    if link.blocks == 0 and not link.is_node() { continue }
    start = time + (at << bits)
    if link.is_node() {
      // allow(may-not-terminate): each call goes down one level of the trie.
      @visit_slots(@slots.items[link.first..link.first + radix], start, bits - digit_bits, visit)
    } else if start == aligned_span(start, link.bits).start {
      visit(start, link)
    }
  }
}

// Returns the smallest branch that covers a time.
inline fn Trie.locate(self, time: Tick) -> Branch {
  proved require time >> @root_bits == 0
  claim @is_leaf_for(result, time)
  claim @shows_page_of(time, result.bits)

  var branch = @root()
  while @slots.items[branch.slot].is_node() {
    invariant @has(branch) and branch.index == index_of(time, branch.bits)

    bits = branch.bits - digit_bits
    index = time >> bits
    proof aligned.wider_index(time, bits, branch.bits)
    branch = Branch { slot: @slots.items[branch.slot].first + index % radix, index, bits }
  }

  proof leaf_shows_page(self, time, branch.bits)
  branch
}

// Says where the rows of the page that has this time now are. Returns the time that it covers.
pub fn Trie.set_rows(edit self, time: Tick, first: u32, blocks: Blocks) -> ignorable Span {
  proved require time < Int.max_value()
  claim result.has(time) and result.end - result.start <= 1 << @page_bits
  claim (old self).maps(result, (old self).page(time))
  claim if (old self).page(time) is some(page) { page.span == result }
  claim @maps(result, if blocks > 0 { Extent { span: result, first, blocks } } else { none })
  claim @differs_only_in(old self, result)

  branch = @make_slot(time)
  bits = @slots.items[branch.slot].bits
  @relink(time, branch, Link { first, blocks, bits })
  prove @maps(stretch(time, bits), Link { first, blocks, bits }.extent(time)) by {
    aligned.stretches_are_whole(time, bits)
  }

  aligned_span(time, bits)
}

// Cuts the page that has this time in two, and returns the halves. Both still have all its rows.
pub fn Trie.halve(edit self, time: Tick) -> (Span, Span) {
  proved require @page(time) is not none
  claim (old self).page(time) is some(page)
    and page.span.start == result.0.start
    and result.0.start < result.0.end
    and result.0.end == result.1.start
    and result.1.start < result.1.end
    and result.1.end == page.span.end
    and @maps(result.0, Extent { ..page, span: result.0 })
    and @maps(result.1, Extent { ..page, span: result.1 })
    and @differs_only_in(old self, page.span)

  proof find_leaf(self, time)
  var branch = @locate(time)
  link = @slots.items[branch.slot]
  if link.bits == least_bits { panic("the smallest pages aren't split") }
  if link.bits == branch.bits { branch = @branch_out(branch, time) }
  @relink(time, branch, Link { ..link, bits: link.bits - 1 })
  aligned.halves(time, link.bits)
}

// Adds nodes until this time has a slot that's no wider than a page can be, and returns that.
fn Trie.make_slot(edit self, time: Tick) -> Branch {
  claim @has_pages_of(old self) and @is_leaf_for(result, time) and @shows_page_of(time, result.bits)
  claim result.bits <= @slots.items[result.slot].bits

  while time >> @root_bits != 0 { @grow_root() }

  var branch = @locate(time)
  while @slots.items[branch.slot].bits < branch.bits { branch = @branch_out(branch, time) }

  proof leaf_shows_page(self, time, branch.bits)
  branch
}

// Puts the root below a new one, which covers more time.
fn Trie.grow_root(edit self) {
  claim @has_pages_of(old self)

  first = @slots.allocate(radix, empty_link(@root_bits, @page_bits))
  @slots.all()[first] = @slots.items[0]
  @slots.all()[0] = Link { first }
  @root_bits += digit_bits
  @nodes = proof_only(@nodes.with_entry((0, @root_bits), first))
  proof new_root_keeps_pages(old self, self)
}

// Puts a new node in this time's leaf, which changes no page. Returns the time's new leaf.
fn Trie.branch_out(edit self, leaf: Branch, time: Tick) -> Branch {
  proved require @is_leaf_for(leaf, time)
    and least_bits < leaf.bits
    and @slots.items[leaf.slot].bits <= leaf.bits
  claim @has_pages_of(old self)
    and @is_leaf_for(result, time)
    and result.bits == leaf.bits - digit_bits
  claim @slots.items[result.slot] == (old @slots).items[leaf.slot]

  first = @slots.allocate(radix, @slots.items[leaf.slot])
  @slots.all()[leaf.slot] = Link { first }
  @nodes = proof_only(@nodes.with_entry((leaf.index, leaf.bits), first))
  if leaf.bits == district_bits {
    // The table has room for about as many landmarks as the trie has had nodes at once.
    if @landmarks.size * radix < @slots.items.size { double(edit @landmarks) }
    @landmarks[leaf.index & (@landmarks.size - 1)] = Landmark { district: leaf.index, first }
  }

  bits = leaf.bits - digit_bits
  index = time >> bits
  proof aligned.wider_index(time, bits, leaf.bits)
  proof new_node_keeps_pages(old self, self, leaf)
  Branch { slot: first + index % radix, index, bits }
}

fn double(edit landmarks: List<Landmark>) {
  claim every nodes: Nodes {
    if are_landmarks(old landmarks, nodes) { are_landmarks(landmarks, nodes) }
  }

  landmarks.append(copy landmarks)
}

// Puts a link in all the slots of the page that has this time.
fn Trie.relink(edit self, time: Tick, leaf: Branch, link: Link) {
  spec span = stretch(time, (old @slots).items[leaf.slot].bits)
  proved require @is_leaf_for(leaf, time) and leaf.bits <= link.bits <= @slots.items[leaf.slot].bits
  claim @differs_only_in(old self, span)
  claim every other: Tick {
    if span.has(other) { @page(other) == link.extent(other) }
  }

  spread = @slots.items[leaf.slot].bits - leaf.bits
  count = 1 << spread
  first = leaf.slot - ((time >> leaf.bits) & (count - 1))
  proof neighbors(leaf.index, spread)
  @slots.all()[first..first + count].fill(link)
  prove @is_relinked_from(old self, leaf, spread, link)
  proof closer_neighbors(link.bits - leaf.bits, spread)
  proof relinking_changes_one_page(old self, self, time, leaf, link)
}

// Drops the nodes that are over, with any pages that they still have.
pub fn Trie.forget_until(edit self, time: Tick) {
  claim @has_only_dropped(old self, time)

  @forget(@root(), time)
}

// The only change is that some times before this one have lost their pages.
pub spec fn Trie.has_only_dropped(self, earlier: Trie, time: Tick) -> Bool {
  @page_bits == earlier.page_bits and every other: Tick {
    @page(other) == earlier.page(other) or (other < time and @page(other) is none)
  }
}

fn Trie.forget(edit self, branch: Branch, time: Tick) {
  proved require @has(branch)
  claim @has_only_dropped(old self, time) and @is_pruned_from(old self, branch.bits)
  claim if branch.index < index_of(time, branch.bits) {
    not @nodes.has((branch.index, branch.bits))
  }

  link = @slots.items[branch.slot]
  if not link.is_node() { return }

  bits = branch.bits - digit_bits
  (low, current) = (branch.index * radix, time >> bits)
  for index in low..min(low + radix - 1, current) + 1 {
    invariant @has_only_dropped(old self, time) and @is_pruned_from(old self, bits)
    invariant every over in low..min(index, current) { not @nodes.has((over, bits)) }

    // allow(may-not-terminate): each call goes down one level of the trie.
    @forget(Branch { slot: link.first + index % radix, index, bits }, time)
  }

  if current - low >= radix { @drop_node(branch, proof_only(time)) }
}

// Drops a node that's over by `time`, and has no nodes below it.
fn Trie.drop_node(edit self, node: Branch, time: ProofOnly<Tick>) {
  proved require @has(node)
    and @nodes.has((node.index, node.bits))
    and node.index < index_of(time, node.bits)
  proved require every index: Tick {
    index / radix != node.index or not @nodes.has((index, node.bits - digit_bits))
  }

  claim @has_only_dropped(old self, time) and @is_pruned_from(old self, node.bits)
  claim not @nodes.has((node.index, node.bits))

  first = @slots.items[node.slot].first
  edit landmark = @landmarks[node.index & (@landmarks.size - 1)]
  if landmark.first == first { landmark = Landmark {} }
  @slots.free(first, radix)
  @slots.all()[node.slot] = empty_link(node.bits, @page_bits)
  @nodes = proof_only(@nodes.without((node.index, node.bits)))
  proof dropping_keeps_later_pages(old self, self, node, time)
}
