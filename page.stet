// The ordered gap lists of n processors over one stretch of time, side by side, so that one vector
// instruction takes a step along all of them. A processor's column is its *lane*.
//
// A list's first gap begins before the page and its last goes on after it. So what's stored is the
// boundaries in between: where each gap closes, who holds the time after it, and where the next gap
// opens. Backups that overlap leave an empty gap between them. A search for a backup joins up the
// gaps on either side of any backup that it may share.

import ./offsets { Offset }
import ./ticks { Span, Tick }

// Who holds reserved time. Two reservations overlap only if they're backups with different holders.
pub type Holder = Int where it >= 0

// Holds time that nothing may share.
pub const outright = 0

// Returns the holder of the backups of this processor's jobs.
pub fn backups_of(primary: Size) -> Holder { primary + 1 }

// Where a gap closes and where the next one opens, as offsets from the page's origin.
pub data Boundary<T: Offset> { closes: T, reopens: T, holder: T }

pub inline fn Boundary.of(span: Span, holder: Holder, origin: Int) -> Boundary<T> {
  Boundary {
    closes: T.of_int(span.start - origin),
    reopens: T.of_int(span.end - origin),
    holder: T.of_int(holder),
  }
}

// Returns what fills a lane after its last boundary.
inline fn Boundary.padding() -> Boundary<T> {
  Boundary { closes: T.last(), reopens: T.last(), holder: T.of_int(outright) }
}

pub inline fn Boundary.is_padding(self) -> Bool { @closes == T.last() }

pub inline fn Boundary.span(self, origin: Int) -> Span {
  Span { start: origin + @closes.int(), end: origin + @reopens.int() }
}

// One boundary in each lane. A page is a run of rows, with each lane in order of `closes`. A
// reservation is stored whole in every page that it touches.
pub data Row<T: Offset, n> { closes: [T; n], reopens: [T; n], holders: [T; n] }

pub inline fn Row.padding() -> Row<T, n> {
  Row { closes: [T.last(); n], reopens: [T.last(); n], holders: [T.of_int(outright); n] }
}

pub inline fn Row.get(self, lane: Size) -> Boundary<T> {
  Boundary { closes: @closes[lane], reopens: @reopens[lane], holder: @holders[lane] }
}

inline fn Row.set(edit self, lane: Size, boundary: Boundary<T>) {
  @closes[lane] = boundary.closes
  @reopens[lane] = boundary.reopens
  @holders[lane] = boundary.holder
}

pub inline fn has_room<T: Offset, n>(rows: [Row<T, n>], lane: Size) -> Bool {
  rows.last() is some(row) and row.get(lane).is_padding()
}

// Returns whether nothing in the lane overlaps this reservation, but backups that it may share.
inline fn is_free<T: Offset, n>(rows: [Row<T, n>], lane: Size, wanted: Boundary<T>) -> Bool {
  require lane < n

  // Vectors check every lane in less time than a plain loop checks one.
  (zero, taken) = (T.of_int(0), T.of_int(outright))
  sharing = if wanted.holder == taken { zero } else { T.last() }
  var clashes = [zero; n]
  for row in rows {
    for k in 0..n {
      holder = row.holders[k]
      ignored = if (holder == taken) | (holder == wanted.holder) { zero } else { sharing }
      from = max(max(row.closes[k], wanted.closes), ignored)
      clashes[k] = max(clashes[k], min(row.reopens[k], wanted.reopens).past(from))
    }
  }

  clashes[lane] == zero
}

// Takes a reservation out of a lane's gaps. The lane has to have room. This doesn't trust the
// search that found the time, and panics if it isn't free.
pub inline fn insert<T: Offset, n>(edit rows: [Row<T, n>], lane: Size, boundary: Boundary<T>) {
  require lane < n, rows.size > 0

  if not is_free(rows, lane, boundary) { panic("only free time can be reserved") }
  for at in reverse 1..rows.size {
    before = rows[at - 1].get(lane)
    if before.closes <= boundary.closes { return rows[at].set(lane, boundary) }
    rows[at].set(lane, before)
  }

  rows[0].set(lane, boundary)
}

// Joins the gaps on either side of a reservation.
pub inline fn remove<T: Offset, n>(edit rows: [Row<T, n>], lane: Size, boundary: Boundary<T>) {
  require lane < n

  found = rows.find_where(row => {
    (row.closes[lane] == boundary.closes) & (row.holders[lane] == boundary.holder)
  }) else panic("only reserved time can be released")

  for at in found + 1..rows.size { rows[at - 1].set(lane, rows[at].get(lane)) }
  rows[rows.size - 1].set(lane, Boundary.padding())
}

// Returns whether splitting the page would shorten a full lane. It can't separate backups that
// begin before the page or all at once, so most have to begin later than that.
pub fn is_spread_out<T: Offset, n>(rows: [Row<T, n>], lane: Size, page_start: Tick) -> Bool {
  first = max(T.of_int(page_start - T.origin_for(page_start)), rows[0].closes[lane])
  rows[(rows.size - 1) / 2].closes[lane] > first
}

// Writes the rows of a page that covers part of this one's time. `out` has to be as long as `rows`,
// and all padding. Returns how many rows it used.
pub fn write_part<T: Offset, n>(
  rows: [Row<T, n>],
  origin: Int,
  part: Span,
  edit out: [Row<T, n>],
) -> Size {
  (from, to) = (T.of_int(part.start - origin), T.of_int(part.end - origin))
  shift = T.of_int(T.origin_for(part.start) - origin)
  var used = 0
  for lane in 0..n {
    var count = 0
    for row in rows {
      Boundary { closes, reopens, holder } = row.get(lane)
      if closes >= to { break }
      if reopens <= from { continue }
      out[count].set(lane, Boundary {
        closes: closes.past(shift),
        reopens: reopens.past(shift),
        holder,
      })

      count += 1
    }

    used = max(used, count)
  }

  used
}

// Frees all of a lane's time.
pub inline fn clear<T: Offset, n>(edit rows: [Row<T, n>], lane: Size) {
  require lane < n

  for edit row in rows { row.set(lane, Boundary.padding()) }
}

// Gives this holder's backups their time outright, since they're going to run. Reports the lane and
// the boundary of each other backup that overlaps one, perhaps twice.
pub inline fn call_on<T: Offset, n>(
  edit rows: [Row<T, n>],
  holder: Holder,
  report: fn(Size, Boundary<T>),
) {
  (called, taken) = (T.of_int(holder), T.of_int(outright))
  var lanes: u32 = 0
  for row in rows {
    for k in 0..n {
      lanes |= if row.holders[k] == called { u32(1) << k } else { 0 }
    }
  }

  while lanes != 0 {
    lane = lanes.trailing_zeros()
    lanes &= lanes - 1

    // Only backups can overlap, so a reservation that does is one of those to report.
    var next_start = T.last(), last_end = T.of_int(0)
    for row in reverse rows {
      boundary = row.get(lane)
      if boundary.reopens > next_start { report(lane, boundary) }
      next_start = if boundary.holder == called { boundary.closes } else { next_start }
    }

    for edit row in rows {
      boundary = row.get(lane)
      if boundary.closes < last_end { report(lane, boundary) }
      is_called = boundary.holder == called
      last_end = if is_called { boundary.reopens } else { last_end }
      row.holders[lane] = if is_called { taken } else { boundary.holder }
    }
  }
}
