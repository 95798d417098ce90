// The shape of a trie, and why each edit of its slots does just what it should to its pages.

part of trie

// The first slot of each node, by its branch's index and bits.
type Nodes = SpecMap<(Int, Int), u32>

spec fn is_level(bits: Int) -> Bool { 0 <= bits <= 63 and bits % digit_bits == least_bits }

// The slot of a branch, if the trie goes down that far.
spec fn Trie.slot_of(self, index: Int, bits: Int) -> Int? {
  if index == 0 and bits == @root_bits { return 0 }
  if index < 0 { return none }
  Int(try @nodes.get((index / radix, bits + digit_bits))) + index % radix
}

spec fn Trie.link_in(self, index: Int, bits: Int) -> Link? {
  @slots.items.get(try @slot_of(index, bits))
}

spec fn Trie.link_for(self, time: Tick, bits: Int) -> Link? { @link_in(index_of(time, bits), bits) }

spec fn Trie.has(self, branch: Branch) -> Bool {
  @slot_of(branch.index, branch.bits) == branch.slot
}

spec fn Trie.is_leaf_for(self, branch: Branch, time: Tick) -> Bool {
  @has(branch) and branch.index == index_of(time, branch.bits) and @has_leaf(time, branch.bits)
}

spec fn Trie.has_leaf(self, time: Tick, bits: Int) -> Bool {
  @link_for(time, bits) is some(link) and not link.is_node()
}

// Each node has a parent, and a run of slots to itself.
spec fn Trie.is_tree(self) -> Bool {
  every node: (Int, Int) {
    if @nodes.get(node) is some(first) {
      is_level(node.1)
        and least_bits < node.1 <= @root_bits
        and @slot_of(node.0, node.1) is not none
        and @slots.size_at(first) == radix
        and every other: (Int, Int) { other == node or @nodes.get(other) != first }
    }
  }
}

spec fn Trie.has_valid_links(self) -> Bool {
  every index: Tick {
    every bits: Int {
      if @link_in(index, bits) is some(link) {
        if link.is_node() {
          @nodes.get((index, bits)) == link.first
        } else {
          not @nodes.has((index, bits))
            and min(bits, Int(@page_bits)) <= link.bits <= min(bits + digit_bits, Int(@page_bits))
            and (link.blocks == 0 or bits <= link.bits)
        }
      }
    }
  }
}

// A page's link is in all of its slots.
spec fn Trie.has_whole_pages(self) -> Bool {
  every index: Tick {
    every bits: Int {
      if @link_in(index, bits) is some(link) and link.bits > bits {
        every other: Tick {
          if are_neighbors(index, other, link.bits - bits) { @link_in(other, bits) == link }
        }
      }
    }
  }
}

// The numbers differ only in their last few bits.
spec fn are_neighbors(a: Tick, b: Tick, bits: Int) -> Bool {
  index_of(a, bits) == index_of(b, bits)
}

spec fn are_landmarks(landmarks: [Landmark], nodes: Nodes) -> Bool {
  mask = landmarks.size - 1
  0 <= mask < 1 << 56 and landmarks.size & mask == 0 and every district: Tick {
    if landmarks.get(district & mask) is some(it) and it.district == district {
      nodes.get((district, district_bits)) == it.first
    }
  }
}

// Only nodes of up to this many bits have gone, and none is new.
spec fn Trie.is_pruned_from(self, earlier: Trie, bits: Int) -> Bool {
  @root_bits == earlier.root_bits and every node: (Int, Int) {
    @nodes.get(node) == earlier.nodes.get(node) or (node.1 <= bits and not @nodes.has(node))
  }
}

// Walks down from a branch of this many bits, and gives the bits of the time's leaf.
spec fn leaf_bits(nodes: Nodes, time: Tick, bits: Int) -> Int {
  decreases max(bits, 0)

  if bits > 0 and nodes.has((index_of(time, bits), bits)) {
    leaf_bits(nodes, time, bits - digit_bits)
  } else {
    bits
  }
}

// The leaf's link is right for its whole page, and for the whole leaf if that's wider.
spec fn Trie.shows_page_of(self, time: Tick, bits: Bits) -> Bool {
  @link_for(time, bits) is some(link)
    and link.bits <= @page_bits
    and @maps(stretch(time, link.bits), link.extent(time))
    and @maps(stretch(time, bits), link.extent(time))
}

// A walk from the root passes through every branch that covers its time.
proof fn walk_reaches(trie: Trie, time: Tick, bits: Int) {
  require trie.slot_of(index_of(time, bits), bits) is not none
  decreases 63 - bits
  claim leaf_bits(trie.nodes, time, trie.root_bits) == leaf_bits(trie.nodes, time, bits)

  if bits < trie.root_bits {
    aligned.wider_index(time, bits, bits + digit_bits)
    walk_reaches(trie, time, bits + digit_bits)
  }
}

proof fn leaf_has_page(trie: Trie, time: Tick, bits: Int) {
  claim if trie.link_for(time, bits) is some(link)
      and not link.is_node()
      and time < Int.max_value() {
    trie.page(time) == link.extent(time)
  }

  if trie.has_leaf(time, bits) { walk_reaches(trie, time, bits) }
}

proof fn walk_ends_at_leaf(trie: Trie, time: Tick, bits: Int) {
  require trie.link_for(time, bits) is not none
  decreases max(bits, 0)
  claim trie.has_leaf(time, leaf_bits(trie.nodes, time, bits))

  if trie.nodes.has((index_of(time, bits), bits)) {
    aligned.wider_index(time, bits - digit_bits, bits)
    walk_ends_at_leaf(trie, time, bits - digit_bits)
  }
}

proof fn find_leaf(trie: Trie, time: Tick) {
  bits = leaf_bits(trie.nodes, time, trie.root_bits)
  claim if index_of(time, trie.root_bits) == 0 and time < Int.max_value() {
    is_level(bits)
      and trie.link_for(time, bits) is some(link)
      and not link.is_node()
      and trie.page(time) == link.extent(time)
  } else {
    trie.page(time) is none
  }

  if index_of(time, trie.root_bits) == 0 { walk_ends_at_leaf(trie, time, trie.root_bits) }
}

proof fn leaf_shows_page(trie: Trie, time: Tick, bits: Bits) {
  require trie.has_leaf(time, bits)
  claim trie.shows_page_of(time, bits)

  link = trie.link_for(time, bits) else never
  prove every other: Tick {
    if stretch(time, bits).has(other) or stretch(time, link.bits).has(other) {
      trie.page(other) == link.extent(time)
    }
  } by {
    aligned.same_index_same_stretch(time, other, bits)
    aligned.same_index_same_stretch(time, other, link.bits)
    aligned.same_wider_index(time, other, min(bits, link.bits), max(bits, link.bits))
    leaf_has_page(trie, other, bits)
  }
}

proof fn below_a_district(trie: Trie, time: Tick, first: u32) {
  require trie.nodes.get((time >> district_bits, district_bits)) == first
  claim trie.slots.items.get(first + digit_of(time, 13)) is some(upper)
    and if upper.is_node() {
      trie.link_for(time, 3) == trie.slots.items.get(upper.first + digit_of(time, 8))
        and trie.shows_page_of(time, 3)
    } else {
      trie.link_for(time, 8) == upper and trie.shows_page_of(time, 8)
    }

  prove index_of(time, 8) == time >> 8 and index_of(time, 3) == time >> 3

  leaf_shows_page(trie, time, if trie.has_leaf(time, 8) { 8 } else { 3 })
}

proof fn root_covers(trie: Trie) {
  end = stretch(0, trie.root_bits).end
  claim every time: Tick {
    if time >= end { trie.page(time) is none } else { time >> trie.root_bits == 0 }
  } by {
    find_leaf(trie, time)
  }
}

proof fn past_the_root(trie: Trie, time: Tick, bits: Bits) {
  require time >> trie.root_bits != 0, time >> bits != 0
  claim every other: Tick {
    if stretch(time, bits).has(other) { trie.page(other) is none }
  } by {
    aligned.same_index_same_stretch(time, other, bits)
    if bits <= trie.root_bits { aligned.same_wider_index(time, other, bits, trie.root_bits) }

    find_leaf(trie, other)
  }
}

proof fn new_root_keeps_pages(before: Trie, after: Trie) {
  require after.root_bits == before.root_bits + digit_bits
  require every index: Tick {
    every bits: Int {
      if before.link_in(index, bits) is some(link) { after.link_in(index, bits) == link }
    }
  }

  require every index in 1..radix {
    after.link_in(index, before.root_bits) == empty_link(before.root_bits, before.page_bits)
  }

  claim every time: Tick { after.page(time) == before.page(time) } by {
    find_leaf(before, time)
    find_leaf(after, time)
    aligned.wider_index(time, before.root_bits, after.root_bits)
    leaf_has_page(after, time, leaf_bits(before.nodes, time, before.root_bits))
    leaf_has_page(after, time, before.root_bits)
  }
}

proof fn new_node_keeps_pages(before: Trie, after: Trie, node: Branch) {
  require node.bits >= digit_bits, before.has(node), not before.nodes.has((node.index, node.bits))
  require every index: Tick {
    every bits: Int {
      if index / radix == node.index and bits + digit_bits == node.bits {
        after.link_in(index, bits) == before.link_in(node.index, node.bits)
      } else {
        (index == node.index and bits == node.bits)
          or after.link_in(index, bits) == before.link_in(index, bits)
      }
    }
  }

  require after.root_bits == before.root_bits
  claim every time: Tick { after.page(time) == before.page(time) } by {
    find_leaf(before, time)
    find_leaf(after, time)
    aligned.wider_index(time, node.bits - digit_bits, node.bits)
    leaf_has_page(after, time, leaf_bits(before.nodes, time, before.root_bits))
    leaf_has_page(after, time, node.bits - digit_bits)
  }
}

// The leaf's neighbors have this link, and the other slots are as they were.
spec fn Trie.is_relinked_from(self, earlier: Trie, leaf: Branch, spread: Int, link: Link) -> Bool {
  every index: Tick {
    every bits: Int {
      is_neighbor = bits == leaf.bits and are_neighbors(leaf.index, index, spread)
      @link_in(index, bits) == if is_neighbor { link } else { earlier.link_in(index, bits) }
    }
  }
}

proof fn relinking_changes_one_page(
  before: Trie,
  after: Trie,
  time: Tick,
  leaf: Branch,
  link: Link,
) {
  width = (before.link_for(time, leaf.bits) else link).bits

  require before.is_leaf_for(leaf, time),
    leaf.bits <= width,
    not link.is_node(),
    after.root_bits == before.root_bits
  require after.is_relinked_from(before, leaf, width - leaf.bits, link)

  claim every other: Tick {
    after.page(other)
      == if stretch(time, width).has(other) { link.extent(other) } else { before.page(other) }
  } by {
    aligned.same_index_same_stretch(time, other, width)
    aligned.same_wider_index(time, other, leaf.bits, width)
    find_leaf(before, other)
    find_leaf(after, other)
    leaf_has_page(after, other, leaf_bits(before.nodes, other, before.root_bits))
    leaf_has_page(after, other, leaf.bits)
  }
}

proof fn dropping_keeps_later_pages(before: Trie, after: Trie, node: Branch, now: Tick) {
  require node.bits >= digit_bits,
    node.index < index_of(now, node.bits),
    after.root_bits == before.root_bits
  require after.link_in(node.index, node.bits) == empty_link(node.bits, before.page_bits)
  require every index: Tick {
    every bits: Int {
      (index / radix == node.index and bits + digit_bits == node.bits)
        or (index == node.index and bits == node.bits)
        or after.link_in(index, bits) == before.link_in(index, bits)
    }
  }

  claim every time: Tick {
    after.page(time) == before.page(time) or (time < now and after.page(time) is none)
  } by {
    find_leaf(before, time)
    find_leaf(after, time)
    aligned.wider_index(time, node.bits - digit_bits, node.bits)
    aligned.indexes_are_in_order(time, now, node.bits)
    leaf_has_page(after, time, leaf_bits(before.nodes, time, before.root_bits))
    leaf_has_page(after, time, node.bits)
  }
}

// Neighbors are a run of one node's slots.
proof fn neighbors(index: Tick, bits: Bits) {
  low = index - (index & ((1 << bits) - 1))

  require bits <= digit_bits

  claim 0 <= low <= index
    and low / radix == index / radix
    and (low + (1 << bits) - 1) / radix == index / radix
  claim every other: Tick {
    are_neighbors(index, other, bits) == (low <= other < low + (1 << bits))
  }
}

proof fn closer_neighbors(bits: Int, wider: Int) {
  require 0 <= bits <= wider <= 63
  claim every a: Tick {
    every b: Tick { are_neighbors(a, b, wider) or not are_neighbors(a, b, bits) }
  } by {
    aligned.same_wider_index(a, b, bits, wider)
  }
}
