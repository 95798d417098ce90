// The shape of a gap tree, and what its entries say about the ticks below them.

part of gaps

spec fn Entry.has(self, time: Int) -> Bool { @start <= time < @end }

spec fn Entry.describes(self, child: Gaps) -> Bool {
  child.entries.size > 0
    and @start == child.entries[0].start
    and @end == child.entries[child.entries.size - 1].end
    and every entry in child.entries { entry.longest <= @longest }
}

spec fn are_in_order(entries: [Entry]) -> Bool {
  every j in 0..entries.size {
    entries[j].start < entries[j].end and every i in 0..j { entries[i].end < entries[j].start }
  }
}

// The branch is valid but for one child's entry, and that child's gaps still lie between the
// others'.
spec fn Gaps.needs_refresh(self, at: Int) -> Bool {
  0 <= at < @children.size
    and @children.size == @entries.size
    and are_in_order(@entries)
    and (every i, child in @children {
      child.is_valid() and (i == at or @entries[i].describes(child))
    })
    and every time: Int {
      if @children[at].has(time) {
        (at == 0 or @entries[at - 1].end < time)
          and (at + 1 == @entries.size or time + 1 < @entries[at + 1].start)
      }
    }
}

spec fn Gaps.has_below(self, time: Int) -> Bool {
  any child in @children { child.has(time) }
}

// A node's free time runs from the start of its first entry to the end of its last.
proof fn ends_are_free(node: Gaps) {
  require node.is_valid()
  claim every entry in node.entries { node.has(entry.start) and node.has(entry.end - 1) }

  prove every at, child in node.children {
    child.has(node.entries[at].start) and child.has(node.entries[at].end - 1)
  } by {
    ends_are_free(child)
  }
}

proof fn children_are_within_entries(node: Gaps) {
  require node.is_valid()
  claim every at, child in node.children {
    every time: Int {
      if child.has(time) { node.entries[at].has(time) and node.has(time) }
    }
  }
}

// Since gaps don't touch, a slot is within one entry at every level.
proof fn slot_is_in_one_entry(node: Gaps, window: Span, length: Length, start: Int) {
  require node.is_valid(), is_slot(node.ticks(), window, length, start)
  claim any at in 0..node.entries.size { node.has_slot_at(at, window, length, start) }

  prove node.ticks().has(start)

  at = node.entries.find_where(entry => entry.has(start)) else never
  prove not node.ticks().has(node.entries[at].end)
  if not node.is_leaf() {
    slot_is_in_one_entry(node.children[at], window, length, start)
  }
}

spec fn Gaps.has_slot_at(self, at: Int, window: Span, length: Length, start: Int) -> Bool {
  @entries.get(at) is some(entry)
    and entry.start <= start
    and start + length <= entry.end
    and length <= entry.longest
    and (@children.get(at) is not some(child) or is_slot(child.ticks(), window, length, start))
}

proof fn slots_are_in_entries(node: Gaps, window: Span, length: Length) {
  require node.is_valid()
  claim every start: Int {
    if is_slot(node.ticks(), window, length, start) {
      any at in 0..node.entries.size { node.has_slot_at(at, window, length, start) }
    }
  } by {
    slot_is_in_one_entry(node, window, length, start)
  }

  claim every child in node.children {
    every start: Int {
      if is_slot(child.ticks(), window, length, start) {
        is_slot(node.ticks(), window, length, start)
      }
    }
  }
}
