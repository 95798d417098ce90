// The terms and lemmas that only the proofs of a far search need.

part of far_search

proof fn tree_is_right<T: Offset, n>(
  shortcuts: Shortcuts,
  timeline: Timeline<T, n>,
  lane: Size,
  purpose: Purpose,
  now: Tick,
) {
  require shortcuts.follow(timeline, lane, now)
  claim if shortcuts.tree(purpose) returns some(tree) {
    every time: Tick {
      time < now or tree.has(time) == timeline.usable(lane, purpose).has(time)
    }
  }
}

// The guide has every slot that a backup could have in the rest of the window.
proof fn guide_misses_no_slot<T: Offset, n>(
  shortcuts: Shortcuts,
  timeline: Timeline<T, n>,
  lane: Size,
  purpose: Purpose,
  window: Span,
  rest: Span,
  length: Length,
) {
  free = timeline.usable(lane, purpose)

  require shortcuts.follow(timeline, lane, window.start)
  require rest.start == window.start, rest.end <= window.end

  claim if shortcuts.tree(any_backup) returns some(guide) {
    every start: Int {
      if is_slot(free, window, length, start) and start + length <= rest.end {
        is_slot(guide.ticks(), rest, length, start)
      }
    }
  }

  tree_is_right(shortcuts, timeline, lane, any_backup, window.start)
}

// These are the free stretches of the window, in order.
spec fn are_gaps(gaps: [Span], free: Ticks, start: Int, end: Int) -> Bool {
  (every at, gap in gaps {
    start <= gap.start < gap.end <= end
      and every earlier in 0..at { gaps[earlier].end <= gap.start }
  })
    and every time in start..end {
      free.has(time) == any gap in gaps { gap.has(time) }
    }
}

// The tree is an earlier one, except that within the span it has just these ticks free.
spec fn Shortcut.is_edit_of(
  self,
  earlier: Shortcut,
  is_edited: Bool,
  span: Span,
  free: Ticks,
) -> Bool {
  @purpose == earlier.purpose
    and (@tree is not some(tree)
      or (tree.is_valid() and earlier.tree is some(before) and every time: Tick {
        tree.has(time)
          == if is_edited and span.has(time) { free.has(time) } else { before.has(time) }
      }))
}
