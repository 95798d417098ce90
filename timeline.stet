// The gap lists of n processors over all time, cut into pages.
//
// A page covers an aligned power of two of ticks, and is halved when it fills up.

import ./aligned { Bits, aligned_span }
import ./offsets { Offset }
import ./page { Boundary, Holder, Row }
import ./pool { Pool }
import ./ticks { Span, Tick }
import ./trie { Extent, Link, Trie, least_bits }

// Pages grow by this many rows, which the vector loops take in one pass.
const block_rows = 4

// A page of this many rows is split when a lane is full, if that would help. With more lanes, more
// backups pile up, and each that's cut by a split is stored twice.
fn max_rows(lanes: Size) -> Size {
  if lanes <= 4 { 16 } else { 24 }
}

fn row_count(blocks: u16) -> Size { Int(blocks) * block_rows }

// A page's rows, and the time that it covers.
pub data Page<T: Offset, n> { rows: [Row<T, n>], span: Span }

pub fn Page.origin(self) -> Int { T.origin_for(@span.start) }

pub type Timeline<T: Offset, n> { rows: Pool<Row<T, n>>, trie: Trie, forgotten: Tick = 0 }
  claim @trie.page_bits == T.page_bits
  // Each page has a run of rows to itself.
  claim every time: Tick {
    if @trie.page(time) is some(it) { @rows.size_at(it.first) == row_count(it.blocks) }
  }
  claim every time: Tick {
    every other: Tick {
      @trie.page(time)?.first != @trie.page(other)?.first or @trie.page(time) == @trie.page(other)
    }
  }

pub fn Timeline.new() -> Timeline<T, n> {
  Timeline { rows: Pool.new(), trie: Trie.new(Bits(T.page_bits)) }
}

// Returns about how many rows' worth of work it is to read every page.
pub fn Timeline.cost_to_read(self) -> Int { @rows.items.size + @trie.slot_count() }

// Returns whether the trie takes far more memory than the rows, as it does if narrow pages are
// scattered over a vast time.
pub fn Timeline.is_sparse(self) -> Bool { @trie.slot_count() > max(16 * @rows.items.size, 1 << 15) }

// Returns the page that has this time. If it's empty, it's no wider than offsets can reach.
pub inline fn Timeline.page_at(self, time: Tick) -> Page<T, n> {
  link = @trie.link_at(time)
  Page { rows: @rows_of(link), span: aligned_span(time, link.bits) }
}

// This is like `page_at`, but an empty page may be of any width.
pub inline fn Timeline.widest_page_at(self, time: Tick) -> Page<T, n> {
  found = @page_at(time)
  if found.rows.is_empty() { Page { ..found, span: @trie.widest_span_at(time) } } else { found }
}

inline fn Timeline.rows_of(self, link: Link) -> edit [Row<T, n>] {
  @rows.all()[link.first..link.first + row_count(link.blocks)]
}

// Takes a span out of a lane's gaps. It can't be longer than `T.longest`.
pub inline fn Timeline.reserve(edit self, lane: Size, span: Span, holder: Holder) {
  var time = span.start
  while time < span.end {
    link = @trie.link_at(time)
    if not page.has_room(@rows_of(link), lane) {
      @make_room(time, lane)
      continue
    }

    own = aligned_span(time, link.bits)
    page.insert(edit @rows_of(link), lane, Boundary.of(span, holder, T.origin_for(own.start)))
    time = own.end
  }
}

// Gives back a span that was reserved with these arguments, apart from any that's before `from`.
pub inline fn Timeline.release(edit self, lane: Size, span: Span, holder: Holder, from: Tick) {
  var time = max(span.start, from)
  while time < span.end {
    link = @trie.link_at(time)
    own = aligned_span(time, link.bits)
    page.remove(edit @rows_of(link), lane, Boundary.of(span, holder, T.origin_for(own.start)))
    time = own.end
  }
}

pub fn Timeline.clear(edit self, lane: Size) { page.clear(edit @rows.all(), lane) }

// A backup that overlaps one that's going to run.
pub data Displaced { processor: Size, start: Tick, holder: Holder }

// Gives this holder's backups their time outright, and adds the backups that overlap them to
// `found`, for the caller to release. `first` is the processor in lane 0.
pub simd fn Timeline.call_on(edit self, holder: Holder, first: Size, edit found: Set<Displaced>) {
  var time: Tick = 0
  while time < Int.max_value() {
    link = @trie.link_at(time)
    own = @widest_page_at(time).span
    page.call_on(edit @rows_of(link), holder, (lane, it) => {
      start = it.span(T.origin_for(own.start)).start
      found.add(Displaced { processor: first + lane, start, holder: it.holder.int() })
    })

    time = own.end
  }
}

// Drops the pages that are over, so that a long run needs no more memory than a short one.
pub fn Timeline.forget_until(edit self, time: Tick) {
  while @forgotten < time {
    end = @widest_page_at(@forgotten).span.end
    if end > time { break }
    link = @trie.link_at(@forgotten)
    if link.blocks > 0 {
      @trie.set_rows(@forgotten, 0, 0)
      @rows.free(link.first, row_count(link.blocks))
    }

    @forgotten = end
  }

  @trie.forget_until(time)
}

// Takes a step toward a page at this time that has room in this lane.
fn Timeline.make_room(edit self, time: Tick, lane: Size) {
  proved require time < Int.max_value()

  link = @trie.link_at(time)
  is_large = row_count(link.blocks) >= max_rows(n) and link.bits > least_bits
  if is_large and page.is_spread_out(@rows_of(link), lane, aligned_span(time, link.bits).start) {
    @split(time)
  } else {
    @add_block(time)
  }
}

fn Timeline.add_block(edit self, time: Tick) {
  proved require time < Int.max_value()

  link = @trie.link_at(time)
  count = row_count(link.blocks)
  prove @trie.page(time) == link.extent(time)
  prove count == 0 or @rows.size_at(link.first) == count
  first = @rows.allocate(count + block_rows, Row.padding())
  @rows.all().copy_items(link.first, first, count)
  @trie.set_rows(time, first, link.blocks + 1)
  @rows.free(link.first, count)
}

fn Timeline.split(edit self, time: Tick) {
  proved require @trie.page(time) is not none

  link = @trie.link_at(time)
  own = aligned_span(time, link.bits)
  rows = copy @rows_of(link)
  (lower, upper) = @trie.halve(time)
  (lower_first, lower_blocks) = add_part(edit @rows, rows, own, lower)
  (upper_first, upper_blocks) = add_part(edit @rows, rows, own, upper)
  @trie.set_rows(lower.start, lower_first, lower_blocks)
  @trie.set_rows(upper.start, upper_first, upper_blocks)
  @rows.free(link.first, rows.size)
}

// Adds the rows for part of a page's time to the pool. Returns the first, and how many blocks they
// take.
fn add_part<T: Offset, n>(
  edit pool: Pool<Row<T, n>>,
  rows: [Row<T, n>],
  own: Span,
  part: Span,
) -> (u32, u16) {
  claim result.1 == 0 or (old pool).size_at(result.0) == 0
  claim every first: u32 {
    pool.size_at(first)
      == if first == result.0 and result.1 > 0 {
        row_count(result.1)
      } else {
        (old pool).size_at(first)
      }
  }

  var scratch = List.filled(rows.size, Row<T, n>.padding())
  used = page.write_part(rows, T.origin_for(own.start), part, edit scratch)
  if used == 0 { return (0, 0) }
  blocks = u16(used.ceil_div(block_rows))
  first = pool.allocate(row_count(blocks), Row.padding())
  pool.all()[first..first + used].copy_from(scratch[..used])
  (first, blocks)
}
