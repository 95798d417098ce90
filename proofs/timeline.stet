// Why a search can go by one page at a time.

part of timeline

// The ticks that nothing in this page is in the way of.
pub spec fn Page.usable(self, lane: Int, purpose: Purpose) -> Ticks {
  opaque

  claim every time: Int {
    result.has(time) == (0 <= time < Int.max_value() and not @blocks(lane, purpose, time))
  }

  all_ticks().filter(time => not @blocks(lane, purpose, time))
}

pub spec fn Page.blocks(self, lane: Int, purpose: Purpose, time: Int) -> Bool {
  any row in @rows {
    row.blocks(lane, purpose)
      and row.closes[lane].int() <= time - @origin() < row.reopens[lane].int()
  }
}

// No slot of this length starts from `first` up to `end`, going by this page.
pub spec fn Page.has_no_slot_in(
  self,
  lane: Int,
  purpose: Purpose,
  first: Int,
  end: Int,
  length: Int,
) -> Bool {
  every window: Span {
    every start: Int {
      not (first <= start < end and is_slot(@usable(lane, purpose), window, length, start))
    }
  }
}

// From `from` on, this is the first start for a primary that nothing in the page is in the way of.
pub spec fn Page.is_first_fit(self, lane: Int, from: Int, length: Int, start: Int) -> Bool {
  from <= start
    and @has_no_slot_in(lane, :primary, from, start, length)
    and has_all(@usable(lane, :primary), start, min(start + length, Int.max_value()))
}

// From `from` back, this is the last end for a backup that nothing in the page is in the way of.
pub spec fn Page.is_last_fit(
  self,
  lane: Int,
  purpose: Purpose,
  from: Int,
  length: Int,
  end: Int,
) -> Bool {
  end <= from
    and @has_no_slot_in(lane, purpose, end - length + 1, from - length + 1, length)
    and every now: Tick {
      if @ends_in_order(lane, purpose, now) {
        has_all(@usable(lane, purpose), max(end - length, now), end)
      }
    }
}

pub proof fn row_is_in_the_way<T: Offset, n>(
  found: Page<T, n>,
  at: Int,
  lane: Int,
  purpose: Purpose,
  length: Length,
) {
  require is_page(found.rows, found.span), 0 <= at < found.rows.size, 0 <= lane < n
  claim if found.rows[at].blocks(lane, purpose) {
    (start, end) = (
      found.origin() + found.rows[at].closes[lane].int(),
      found.origin() + found.rows[at].reopens[lane].int(),
    )
    found.has_no_slot_in(lane, purpose, start - length + 1, end, length)
  }

  taken = found.origin() + found.rows[at].closes[lane].int()
  prove every window: Span {
    every start: Int {
      if is_slot(found.usable(lane, purpose), window, length, start) and taken < start + length {
        found.usable(lane, purpose).has(max(start, taken))
      }
    }
  }
}

// What's in a backup's way ends in the order that it starts, so it can be read backward.
pub spec fn Page.ends_in_order(self, lane: Int, purpose: Purpose, now: Tick) -> Bool {
  opaque
  every j in 0..@rows.size {
    every i in 0..j {
      if @rows[i].blocks(lane, purpose)
          and @rows[j].blocks(lane, purpose)
          and @origin() + @rows[i].reopens[lane].int() > now {
        @rows[i].reopens[lane] <= @rows[j].reopens[lane]
      }
    }
  }
}

proof fn row_is_stored<T: Offset, n>(found: Page<T, n>, at: Int, lane: Size) {
  require is_page(found.rows, found.span),
    0 <= at < found.rows.size,
    found.rows[at].blocks(lane, :primary)
  claim stores(found.rows, found.span, found.held(at, lane))
  claim found.rows[at].stores(found.origin(), found.held(at, lane))
}

spec fn Page.held(self, at: Int, lane: Size) -> Held {
  opaque

  require 0 <= at < @rows.size, lane < n
  claim result.lane == lane

  row = @rows[at]
  (start, end) = (@origin() + row.closes[lane].int(), @origin() + row.reopens[lane].int())
  span = Span { start: min(max(start, 0), Int.max_value()), end: min(max(end, 0), Int.max_value()) }
  Held { lane, span, holder: row.holders[lane].int() }
}

proof fn blocked_ticks_are_stored<T: Offset, n>(found: Page<T, n>, lane: Size, purpose: Purpose) {
  require is_page(found.rows, found.span)
  claim every time: Tick {
    found.blocks(lane, purpose, time) == any it: Held {
      stores(found.rows, found.span, it) and it.lane == lane and it.blocks(purpose, time)
    }
  }

  prove every at, row in found.rows {
    if row.blocks(lane, purpose) {
      stores(found.rows, found.span, found.held(at, lane))
        and row.stores(found.origin(), found.held(at, lane))
    }
  }
}

pub proof fn page_knows_its_own_time<T: Offset, n>(
  timeline: Timeline<T, n>,
  found: Page<T, n>,
  lane: Size,
  purpose: Purpose,
) {
  require lane < n, timeline.shows(found, found.span.start)
  claim agree(
    timeline.usable(lane, purpose),
    found.usable(lane, purpose),
    found.span.start,
    found.span.end,
  )

  blocked_ticks_are_stored(found, lane, purpose)
}

// What a page stores is held from now on, and overlaps no rival in that page unless it's over.
proof fn stored_is_held<T: Offset, n>(
  timeline: Timeline<T, n>,
  found: Page<T, n>,
  held: Held,
  rival: Held,
  now: Tick,
) {
  require timeline.is_tidy(now), timeline.shows(found, max(now, found.span.start))
  require stores(found.rows, found.span, held), stores(found.rows, found.span, rival)
  claim every time: Tick {
    time < now or timeline.holds(time, held) == held.span.has(time)
  }

  claim held.span.end <= now
    or rival == held
    or not (rival.excludes(held) and rival.span.overlaps(held.span))

  first = max(held.span.start, found.span.start)
  prove timeline.holds(max(first, rival.span.start), rival) or not rival.span.overlaps(held.span)
}

// A search can go by this page within its span, and can skip whatever the page has in its way.
pub proof fn page_can_be_trusted<T: Offset, n>(
  timeline: Timeline<T, n>,
  found: Page<T, n>,
  lane: Size,
  purpose: Purpose,
  now: Tick,
) {
  (free, local) = (timeline.usable(lane, purpose), found.usable(lane, purpose))

  require lane < n, timeline.is_tidy(now), timeline.shows(found, max(now, found.span.start))

  claim agree(free, local, found.span.start, found.span.end)
  claim every time: Tick {
    if time >= now and free.has(time) { local.has(time) }
  }

  claim purpose == :primary or found.ends_in_order(lane, purpose, now)

  blocked_ticks_are_stored(found, lane, purpose)
  prove every it: Held {
    if stores(found.rows, found.span, it) {
      every time: Tick { time < now or timeline.holds(time, it) == it.span.has(time) }
    }
  } by {
    stored_is_held(timeline, found, it, it, now)
  }

  prove every j in 0..found.rows.size {
    every i in 0..j {
      if purpose != :primary
          and found.rows[i].blocks(lane, purpose)
          and found.rows[j].blocks(lane, purpose) {
        found.origin() + found.rows[i].reopens[lane].int() <= now
          or found.rows[i].reopens[lane] <= found.rows[j].reopens[lane]
      }
    }
  } by {
    row_is_stored(found, i, lane)
    prove found.rows[i].closes[lane] <= found.rows[j].closes[lane]

    stored_is_held(timeline, found, found.held(i, lane), found.held(j, lane), now)
  }
}

// Two reservations that touch a page and each other share one of the page's ticks.
proof fn overlap_is_in_page<T: Offset, n>(
  timeline: Timeline<T, n>,
  link: Link,
  own: Span,
  holder: Holder,
) {
  rows = timeline.rows.run(link.first)

  require timeline.is_linked(link, own), link.blocks > 0

  claim every it: Held {
    page.is_in_the_way(rows, own, it, holder)
      == any time: Tick { own.has(time) and timeline.shares(time, it, holder) }
  }

  prove every a: Held {
    every b: Held {
      time = max(max(a.span.start, b.span.start), own.start)
      if stores(rows, own, a) and stores(rows, own, b) and a.span.overlaps(b.span) {
        own.has(time) and timeline.holds(time, a) and timeline.holds(time, b)
      }
    }
  }
}
