// The gap lists of n processors over all time, cut into pages.
//
// A page covers an aligned power of two of ticks, and is halved when it fills up.

part proofs/timeline

import ./aligned { Bits, aligned_span }
import ./free_time { Ticks, agree, all_ticks, has_all, is_slot }
import ./offsets { Offset }
import ./page { Held, Holder, Purpose, Row, is_page, outright, stores }
import ./pool { Pool }
import ./ticks { Length, Span, Tick }
import ./trie { Blocks, Extent, Link, Trie, least_bits, slot_bytes, slots_apart }

// Pages are made of blocks of this many rows, which the vector loops take in one pass.
const block_rows = 4

// A page of this many rows is split when a lane is full, if that would help. With more lanes, more
// backups pile up, and each that's cut by a split is stored twice.
fn max_rows(lanes: Size) -> Size {
  if lanes <= 4 { 16 } else { 24 }
}

fn row_count(blocks: Blocks) -> Size { Int(blocks) * block_rows }

// A row has three offsets in each lane.
fn row_bytes(lanes: Size, offset_bytes: Int) -> Int { 3 * lanes * offset_bytes }

// A page's rows, and the time that it covers.
pub data Page<T: Offset, n> { rows: [Row<T, n>], span: Span }

pub fn Page.origin(self) -> Int { T.origin_for(@span.start) }

pub type Timeline<T: Offset, n> { rows: Pool<Row<T, n>>, trie: Trie, forgotten: Tick = 0 }
  claim @trie.page_bits == T.page_bits
  // Each page has a run of rows to itself.
  claim every time: Tick {
    if @trie.page(time) is some(it) {
      @rows.size_at(it.first) == row_count(it.blocks) and is_page(@rows.run(it.first), it.span)
    }
  }
  claim every time: Tick {
    every other: Tick {
      @trie.page(time)?.first != @trie.page(other)?.first or @trie.page(time) == @trie.page(other)
    }
  }

// The reservation includes this time, and the page that has the time stores it. All the claims
// about a timeline are in these terms.
pub spec fn Timeline.holds(self, time: Tick, held: Held) -> Bool {
  opaque

  claim if result { held.span.has(time) and held.lane < n }

  held.span.has(time)
    and @trie.page(time) is some(it)
    and stores(@rows.run(it.first), it.span, held)
}

// The page has this time, and stores just what the timeline holds in the page's span.
pub spec fn Timeline.shows(self, found: Page<T, n>, time: Int) -> Bool {
  found.span.has(time) and is_page(found.rows, found.span) and every other: Tick {
    every it: Held {
      if found.span.has(other) {
        @holds(other, it) == (it.span.has(other) and stores(found.rows, found.span, it))
      }
    }
  }
}

// The ticks of a lane that a search for this purpose may use.
pub spec fn Timeline.usable(self, lane: Int, purpose: Purpose) -> Ticks {
  opaque

  claim every time: Int {
    result.has(time) == (0 <= time < Int.max_value() and not @blocks(lane, purpose, time))
  }

  all_ticks().filter(time => time >= 0 and not @blocks(lane, purpose, time))
}

pub spec fn Timeline.blocks(self, lane: Int, purpose: Purpose, time: Tick) -> Bool {
  any it: Held {
    @holds(time, it) and it.lane == lane and purpose.is_blocked_by(it.holder)
  }
}

// What the searches rely on. A reservation that isn't over has all of its time from now on, and
// has never shared any with one that excludes it.
pub spec fn Timeline.is_tidy(self, now: Tick) -> Bool {
  opaque
  every time: Tick {
    every it: Held {
      if time >= now and @holds(time, it) {
        (every other: Tick { other < now or @holds(other, it) == it.span.has(other) })
          and every other: Tick {
            every rival: Held {
              rival == it
                or not (@holds(other, rival) and it.span.has(other) and rival.excludes(it))
            }
          }
      }
    }
  }
}

// The timeline is the same as an earlier one, but may have dropped some of what's before `from`.
pub spec fn Timeline.agrees_with(self, earlier: Timeline<T, n>, from: Tick) -> Bool {
  every time: Tick {
    every it: Held {
      @holds(time, it) == earlier.holds(time, it) or (time < from and not @holds(time, it))
    }
  }
}

pub fn Timeline.new() -> Timeline<T, n> {
  claim every time: Tick {
    every it: Held { not result.holds(time, it) }
  }

  Timeline { rows: Pool.new(), trie: Trie.new(Bits(T.page_bits)) }
}

// Returns about how many rows' worth of work it is to read every page.
pub fn Timeline.cost_to_read(self) -> Int { @rows.items.size + @trie.slot_count() }

// Returns the bytes that it has for rows and trie slots, whether or not they're in use.
pub fn Timeline.allocated_bytes(self) -> Int {
  @rows.items.size * row_bytes(n, T.byte_count) + @trie.slot_count() * slot_bytes
}

// Returns about the fewest bytes that its reservations could take, if its pages were as wide as
// they can be. This looks at every page.
pub fn Timeline.least_bytes(self) -> Int {
  var rows = 0, slots = 0, last_used: Tick? = none
  @trie.visit_pages((start, link) => {
    used = rows_in_use(rows_of(@rows, link))
    if used == 0 { return }
    rows += used
    if last_used is some(earlier) and (earlier ^ start) >> T.page_bits != 0 {
      rows += block_rows - 1
      slots += slots_apart(earlier, start)
    }

    last_used = start
  })

  rows * row_bytes(n, T.byte_count) + slots * slot_bytes
}

// Most pages are full or empty, and one row shows that. Reading more would miss the cache.
inline fn rows_in_use<T: Offset, n>(rows: [Row<T, n>]) -> Size {
  if rows.size > block_rows and not rows[rows.size - block_rows].is_padding() { return rows.size }
  if rows[0].is_padding() { return 0 }
  rows.partition_point(row => not row.is_padding())
}

// Returns whether the trie takes far more memory than the rows, as it does if narrow pages are
// scattered over a vast time.
pub fn Timeline.is_sparse(self) -> Bool { @trie.slot_count() > max(16 * @rows.items.size, 1 << 15) }

// Returns the page that has this time. If it's empty, it's no wider than offsets can reach.
pub inline fn Timeline.page_at(self, time: Tick) -> Page<T, n> {
  claim time == Int.max_value() or @shows(result, time)
  claim result.span.end - result.span.start <= 1 << T.page_bits

  link = @trie.link_at(time)
  Page { rows: rows_of(@rows, link), span: aligned_span(time, link.bits) }
}

// This is like `page_at`, but an empty page may be of any width.
pub inline fn Timeline.widest_page_at(self, time: Tick) -> Page<T, n> {
  claim time == Int.max_value() or @shows(result, time)

  (link, span) = @widest_at(time)
  Page { rows: rows_of(@rows, link), span }
}

inline fn Timeline.widest_at(self, time: Tick) -> (Link, Span) {
  claim time == Int.max_value() or (result.1.has(time) and @is_linked(result.0, result.1))

  link = @trie.link_at(time)
  (link, if link.blocks == 0 { @trie.widest_span_at(time) } else { aligned_span(time, link.bits) })
}

// The span is that of the link's page, or else they're both empty.
spec fn Timeline.is_linked(self, link: Link, span: Span) -> Bool {
  extent: Extent? = if link.blocks == 0 {
    none
  } else {
    Extent { span, first: link.first, blocks: link.blocks }
  }

  span.start < span.end and @trie.page(span.start) == extent and @trie.maps(span, extent)
}

inline fn rows_of<T: Offset, n>(pool: Pool<Row<T, n>>, link: Link) -> edit [Row<T, n>] {
  pool.all()[link.first..link.first + row_count(link.blocks)]
}

// Takes a reservation out of its lane's gaps.
pub inline fn Timeline.reserve(edit self, held: Held) {
  proved require held.span.end - held.span.start <= T.longest
  claim @has_reserved(old self, held, held.span)

  var time = held.span.start
  while time < held.span.end {
    invariant held.span.start <= time
      and @has_reserved(old self, held, Span { start: 0, end: time })

    link = @trie.link_at(time)
    if not page.has_room(rows_of(@rows, link), held.lane) {
      @make_room(time, held.lane)
      continue
    }

    own = aligned_span(time, link.bits)
    @insert(link, own, held)
    time = own.end
  }
}

// The only change is that the reservation's time within this span is now held for it.
pub spec fn Timeline.has_reserved(self, earlier: Timeline<T, n>, held: Held, span: Span) -> Bool {
  every time: Tick {
    every it: Held {
      @holds(time, it)
        == (earlier.holds(time, it) or (it == held and held.span.has(time) and span.has(time)))
    }
  }
}

inline fn Timeline.insert(edit self, link: Link, own: Span, held: Held) {
  proved require @is_linked(link, own)
    and link.blocks > 0
    and page.has_room(@rows.run(link.first), held.lane)
  proved require held.span.overlaps(own) and 0 < held.span.end - held.span.start <= T.longest
  claim @has_reserved(old self, held, own)

  page.insert(edit rows_of(edit @rows, link), own, held)
  prove @rows.differs_only_at(old @rows, link.first)
}

// Gives back a reservation, apart from any of it that's before `from`.
pub inline fn Timeline.release(edit self, held: Held, from: Tick) {
  claim @has_released(old self, held, Span { start: from, end: held.span.end })

  var time = max(held.span.start, from)
  while time < held.span.end {
    invariant held.span.start <= time
      and @has_released(old self, held, Span { start: from, end: time })

    link = @trie.link_at(time)
    own = aligned_span(time, link.bits)
    @remove(link, own, held)
    time = own.end
  }
}

// The reservation has lost its time in this span, and perhaps more. No other has changed.
pub spec fn Timeline.has_released(self, earlier: Timeline<T, n>, held: Held, span: Span) -> Bool {
  every time: Tick {
    every it: Held {
      if it != held {
        @holds(time, it) == earlier.holds(time, it)
      } else if span.has(time) and held.span.has(time) {
        earlier.holds(time, it) and not @holds(time, it)
      } else {
        earlier.holds(time, it) or not @holds(time, it)
      }
    }
  }
}

inline fn Timeline.remove(edit self, link: Link, own: Span, held: Held) {
  proved require @is_linked(link, own) and held.span.start < held.span.end
  claim @has_released(old self, held, own)

  page.remove(edit rows_of(edit @rows, link), own, held)
  prove @rows.differs_only_at(old @rows, link.first)
}

// Frees all of a lane's time.
pub fn Timeline.clear(edit self, lane: Size) {
  claim every time: Tick {
    every it: Held {
      @holds(time, it) == ((old self).holds(time, it) and it.lane != lane)
    }
  }

  var done: Tick = 0
  while done < Int.max_value() {
    invariant every time: Tick {
      every it: Held {
        if it.lane == lane {
          time >= done or not @holds(time, it)
        } else {
          @holds(time, it) == (old self).holds(time, it)
        }
      }
    }

    (link, own) = @widest_at(done)
    @clear_page(link, own, lane)
    done = own.end
  }
}

inline fn Timeline.clear_page(edit self, link: Link, own: Span, lane: Size) {
  proved require @is_linked(link, own)
  claim every time: Tick {
    every it: Held {
      @holds(time, it) == ((old self).holds(time, it) and not (own.has(time) and it.lane == lane))
    }
  }

  if link.blocks == 0 { return }
  page.clear(edit rows_of(edit @rows, link), lane)
  prove @rows.differs_only_at(old @rows, link.first)
}

// Gives this holder's backups their time outright. Returns the backups that overlap them, perhaps
// more than once, for the caller to release.
pub simd fn Timeline.call_on(edit self, holder: Holder) -> List<Held> {
  proved require holder != outright
  claim @has_called_on(old self, holder)
  claim every it: Held {
    it.holder == holder or result.has(it) == any time: Tick { (old self).shares(time, it, holder) }
  }

  var found = List<Held>(), done: Tick = 0
  while done < Int.max_value() {
    invariant every time: Tick {
      every it: Held {
        @holds(time, it)
          == if time < done {
            (old self).holds_once_called(time, it, holder)
          } else {
            (old self).holds(time, it)
          }
      }
    }

    invariant every it: Held {
      it.holder == holder
        or found.has(it) == any time: Tick { time < done and (old self).shares(time, it, holder) }
    }

    (link, own) = @widest_at(done)
    if link.blocks > 0 { @call_on_page(link, own, holder, edit found) }
    done = own.end
  }

  found
}

pub spec fn Timeline.has_called_on(self, earlier: Timeline<T, n>, holder: Holder) -> Bool {
  every time: Tick {
    every it: Held {
      @holds(time, it) == earlier.holds_once_called(time, it, holder)
    }
  }
}

// The timeline would hold this if the holder's backups had their time outright.
pub spec fn Timeline.holds_once_called(self, time: Tick, held: Held, holder: Holder) -> Bool {
  is_called = held.holder == outright and @holds(time, Held { ..held, holder })
  is_called or (held.holder != holder and @holds(time, held))
}

// The reservation shares this time with one of the holder's.
pub spec fn Timeline.shares(self, time: Tick, held: Held, holder: Holder) -> Bool {
  @holds(time, held) and any span: Span { @holds(time, Held { lane: held.lane, span, holder }) }
}

inline fn Timeline.call_on_page(
  edit self,
  link: Link,
  own: Span,
  holder: Holder,
  edit found: List<Held>,
) {
  proved require @is_linked(link, own) and link.blocks > 0 and holder != outright
  claim identical(@trie, old @trie)
  claim every time: Tick {
    every it: Held {
      @holds(time, it)
        == if own.has(time) {
          (old self).holds_once_called(time, it, holder)
        } else {
          (old self).holds(time, it)
        }
    }
  }

  claim every it: Held {
    it.holder == holder
      or found.has(it)
        == ((old found).has(it)
          or any time: Tick { own.has(time) and (old self).shares(time, it, holder) })
  }

  proof overlap_is_in_page(self, link, own, holder)
  page.find_in_the_way(rows_of(@rows, link), own, holder, edit found)
  page.call_on(edit rows_of(edit @rows, link), holder)
  prove @rows.differs_only_at(old @rows, link.first)
}

// Drops the pages that are over, so that a long run needs no more memory than a short one.
pub fn Timeline.forget_until(edit self, time: Tick) {
  claim @agrees_with(old self, time)

  while @forgotten < time {
    invariant @agrees_with(old self, time)

    (link, own) = @widest_at(@forgotten)
    if own.end > time { break }
    if link.blocks > 0 { @drop_page(link, own) }
    @forgotten = own.end
  }

  @trie.forget_until(time)
}

fn Timeline.drop_page(edit self, link: Link, own: Span) {
  proved require @is_linked(link, own) and link.blocks > 0
  claim @agrees_with(old self, own.end)

  @trie.set_rows(own.start, 0, 0)
  @rows.free(link.first, row_count(link.blocks))
}

// Takes a step toward a page at this time that has room in this lane.
fn Timeline.make_room(edit self, time: Tick, lane: Size) {
  proved require time < Int.max_value()
  claim @agrees_with(old self, 0)

  link = @trie.link_at(time)
  is_large = row_count(link.blocks) >= max_rows(n) and link.bits > least_bits
  if is_large
      and page.is_spread_out(rows_of(@rows, link), lane, aligned_span(time, link.bits).start) {
    @split(time)
  } else {
    @grow(time)
  }
}

// A page that can't be split may get very long. It then grows by a quarter at a time, since the
// pool keeps each run that it outgrows.
fn Timeline.grow(edit self, time: Tick) {
  proved require time < Int.max_value()
  claim @agrees_with(old self, 0)

  link = @trie.link_at(time)
  count = row_count(link.blocks)
  prove @trie.page(time) == link.extent(time)
  prove count == 0 or @rows.size_at(link.first) == count
  blocks = link.blocks + max(link.blocks / 4, 1)
  first = @rows.allocate(row_count(blocks), Row.padding())
  @rows.all().copy_items(link.first, first, count)
  prove @rows.differs_only_at(old @rows, first)
  _own = @trie.set_rows(time, first, blocks)
  proof page.padding_is_ignored(
    if count == 0 { [] } else { @rows.run(link.first) },
    @rows.run(first),
    _own,
  )
  @rows.free(link.first, count)
}

fn Timeline.split(edit self, time: Tick) {
  proved require @trie.page(time) is not none
  claim @agrees_with(old self, 0)

  link = @trie.link_at(time)
  own = aligned_span(time, link.bits)
  rows = copy rows_of(@rows, link)
  (lower, upper) = @trie.halve(time)
  (lower_first, lower_blocks) = add_part(edit @rows, rows, own, lower)
  (upper_first, upper_blocks) = add_part(edit @rows, rows, own, upper)
  @trie.set_rows(lower.start, lower_first, lower_blocks)
  @trie.set_rows(upper.start, upper_first, upper_blocks)
  @rows.free(link.first, rows.size)
}

// Adds the rows for part of a page's time to the pool. Returns the first, and how many blocks they
// take.
fn add_part<T: Offset, n>(
  edit pool: Pool<Row<T, n>>,
  rows: [Row<T, n>],
  own: Span,
  part: Span,
) -> (u32, Blocks) {
  proved require is_page(rows, own) and own.start <= part.start < part.end <= own.end
  proved require part.end - part.start <= 1 << T.page_bits
  claim if result.1 == 0 {
    identical(pool, old pool)
      and every it: Held { not (stores(rows, own, it) and it.span.overlaps(part)) }
  } else {
    (old pool).size_at(result.0) == 0
      and pool.size_at(result.0) == row_count(result.1)
      and pool.differs_only_at(old pool, result.0)
      and is_page(pool.run(result.0), part)
      and every it: Held {
        stores(pool.run(result.0), part, it) == (stores(rows, own, it) and it.span.overlaps(part))
      }
  }

  var scratch = List.filled(rows.size, Row<T, n>.padding())
  used = page.write_part(rows, own, part, edit scratch)
  if used == 0 { return (0, 0) }
  blocks = Blocks(used.ceil_div(block_rows))
  first = pool.allocate(row_count(blocks), Row.padding())
  pool.all()[first..first + used].copy_from(scratch[..used])
  proof page.padding_is_ignored(scratch[..used], scratch, part)
  proof page.padding_is_ignored(scratch[..used], pool.run(first), part)
  (first, blocks)
}
