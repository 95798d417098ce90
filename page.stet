// The ordered gap lists of n processors over one stretch of time, side by side, so that one vector
// instruction takes a step along all of them. A processor's column is its *lane*.
//
// A list's first gap begins before the page and its last goes on after it. So what's stored is the
// boundaries in between: where each gap closes, who holds the time after it, and where the next gap
// opens. Backups that overlap leave an empty gap between them. A search for a backup joins up the
// gaps on either side of any backup that it may share.

part proofs/page

import ./offsets { Offset }
import ./ticks { Span, Tick }

// Who holds reserved time. Two reservations overlap only if they're backups with different holders.
pub type Holder = Int where it >= 0

// Holds time that nothing may share.
pub const outright = 0

// Returns the holder of the backups of this processor's jobs.
pub fn backups_of(primary: Size) -> Holder { primary + 1 }

// A reservation. Outside a timeline, `lane` is the processor's number.
pub data Held { lane: Size, span: Span, holder: Holder }

// The two are on one processor, and mustn't share any time.
pub spec fn Held.excludes(self, other: Held) -> Bool {
  @lane == other.lane
    and (@holder == outright or other.holder == outright or @holder == other.holder)
}

// A primary takes the first gap that nothing holds. A backup takes the last that's held neither
// outright nor by its own holder.
pub type Purpose = primary | backup(Holder)

pub inline fn Purpose.is_blocked_by(self, holder: Holder) -> Bool {
  self is not :backup(own) or holder == outright or holder == own
}

pub spec fn Held.blocks(self, purpose: Purpose, time: Int) -> Bool {
  @span.has(time) and purpose.is_blocked_by(@holder)
}

// Where a gap closes and where the next one opens, as offsets from the page's origin.
pub data Boundary<T: Offset> { closes: T, reopens: T, holder: T }

inline fn Boundary.of(held: Held, origin: Int) -> Boundary<T> {
  Boundary {
    closes: T.of_int(held.span.start - origin),
    reopens: T.of_int(held.span.end - origin),
    holder: T.of_int(held.holder),
  }
}

// Returns what fills a lane after its last boundary.
inline fn Boundary.padding() -> Boundary<T> {
  Boundary { closes: T.last(), reopens: T.last(), holder: T.of_int(outright) }
}

pub inline fn Boundary.is_padding(self) -> Bool { @closes == T.last() }

pub inline fn Boundary.span(self, origin: Int) -> Span {
  Span { start: origin + @closes.int(), end: origin + @reopens.int() }
}

// One boundary in each lane. A page is a run of rows, with each lane in order of `closes`. A
// reservation is stored whole in every page that it touches.
pub data Row<T: Offset, n> { closes: [T; n], reopens: [T; n], holders: [T; n] }

pub inline fn Row.padding() -> Row<T, n> {
  Row { closes: [T.last(); n], reopens: [T.last(); n], holders: [T.of_int(outright); n] }
}

pub inline fn Row.is_padding(self) -> Bool { @closes == [T.last(); n] }

pub inline fn Row.get(self, lane: Size) -> Boundary<T> {
  Boundary { closes: @closes[lane], reopens: @reopens[lane], holder: @holders[lane] }
}

// Returns the reservation in a lane that isn't padding.
pub inline fn Row.held(self, lane: Size, origin: Int) -> Held {
  Held { lane, span: @get(lane).span(origin), holder: @holders[lane].int() }
}

inline fn Row.set(edit self, lane: Size, boundary: Boundary<T>) {
  @closes[lane] = boundary.closes
  @reopens[lane] = boundary.reopens
  @holders[lane] = boundary.holder
}

pub spec fn Row.stores(self, origin: Int, held: Held) -> Bool {
  held.lane < n
    and held.span.start < held.span.end
    and origin + @closes[held.lane].int() == held.span.start
    and origin + @reopens[held.lane].int() == held.span.end
    and @holders[held.lane].int() == held.holder
}

// The page that covers the time `own` has this reservation in one of its rows.
pub spec fn stores<T: Offset, n>(rows: [Row<T, n>], own: Span, held: Held) -> Bool {
  opaque

  claim if result { held.lane < n and rows.size > 0 }

  any at in 0..rows.size { rows[at].stores(T.origin_for(own.start), held) }
}

// Each lane is in order, and has only padding and reservations that touch the page.
pub spec fn is_page<T: Offset, n>(rows: [Row<T, n>], own: Span) -> Bool {
  opaque
  every lane in 0..n {
    every at in 0..rows.size {
      rows[at].belongs_in(own, lane)
        and every earlier in 0..at { rows[earlier].closes[lane] <= rows[at].closes[lane] }
    }
  }
}

// The row has a reservation in this lane that's in the way of this purpose.
pub spec fn Row.blocks(self, lane: Int, purpose: Purpose) -> Bool {
  0 <= lane < n and @closes[lane] != T.last() and purpose.is_blocked_by(@holders[lane].int())
}

pub inline fn has_room<T: Offset, n>(rows: [Row<T, n>], lane: Size) -> Bool {
  rows.last() is some(row) and row.get(lane).is_padding()
}

// Takes a reservation out of a lane's gaps. The lane has to have room.
pub inline fn insert<T: Offset, n>(edit rows: [Row<T, n>], own: Span, held: Held) {
  require held.lane < n, rows.size > 0
  proved require is_page(rows, own) and has_room(rows, held.lane)
  proved require held.span.overlaps(own) and 0 < held.span.end - held.span.start <= T.longest
  claim is_page(rows, own)
  claim every it: Held {
    stores(rows, own, it) == (it == held or stores(old rows, own, it))
  }

  boundary = Boundary<T>.of(held, T.origin_for(own.start))
  at = open_row(edit rows, held.lane, boundary.closes)
  rows[at].set(held.lane, boundary)

  spec origin = T.origin_for(own.start)
  prove rows[at].stores(origin, held)
  prove every it: Held {
    every i in 0..rows.size {
      if (old rows)[i].stores(origin, it) {
        rows[i].stores(origin, it) or (i + 1 < rows.size and rows[i + 1].stores(origin, it))
      }
    }
  }
}

// Moves a lane's boundaries that close later than this down a row. Returns the row that they leave.
inline fn open_row<T: Offset, n>(edit rows: [Row<T, n>], lane: Size, closes: T) -> Size {
  require lane < n, rows.size > 0
  claim result < rows.size and (result == 0 or (old rows)[result - 1].closes[lane] <= closes)
  claim every i in 0..=result { rows[i] == (old rows)[i] }
  claim every i in result + 1..rows.size {
    rows[i].is_with((old rows)[i], lane, (old rows)[i - 1].get(lane))
      and rows[i].closes[lane] > closes
  }

  for at in reverse 1..rows.size {
    before = rows[at - 1].get(lane)
    if before.closes <= closes { return at }
    rows[at].set(lane, before)
  }

  0
}

// Joins the gaps on either side of a reservation.
pub inline fn remove<T: Offset, n>(edit rows: [Row<T, n>], own: Span, held: Held) {
  require held.lane < n
  proved require is_page(rows, own) and held.span.start < held.span.end
  claim is_page(rows, own) and stores(old rows, own, held)
  claim every it: Held {
    stores(rows, own, it) == (it != held and stores(old rows, own, it))
  }

  (lane, boundary) = (held.lane, Boundary<T>.of(held, T.origin_for(own.start)))
  found = rows.find_where(row => row.get(lane) == boundary)
    else panic("only reserved time can be released")

  for at in found + 1..rows.size {
    invariant every i in 0..rows.size {
      if found <= i < at - 1 {
        rows[i].is_with((old rows)[i], lane, (old rows)[i + 1].get(lane))
          and rows[i].get(lane) != boundary
      } else {
        rows[i] == (old rows)[i]
      }
    }

    next = rows[at].get(lane)
    if next == boundary { panic("a reservation is only stored once in a page") }
    rows[at - 1].set(lane, next)
  }

  rows[rows.size - 1].set(lane, Boundary.padding())

  spec origin = T.origin_for(own.start)
  prove every it: Held {
    every i in 0..rows.size {
      if (old rows)[i].stores(origin, it) and it != held {
        rows[i].stores(origin, it) or (i > 0 and rows[i - 1].stores(origin, it))
      }
    }
  }
}

// Returns whether splitting the page would shorten a full lane. It can't separate backups that
// begin before the page or all at once, so most have to begin later than that.
pub fn is_spread_out<T: Offset, n>(rows: [Row<T, n>], lane: Size, page_start: Tick) -> Bool {
  first = max(T.of_int(page_start - T.origin_for(page_start)), rows[0].closes[lane])
  rows[(rows.size - 1) / 2].closes[lane] > first
}

// Writes the rows of a page that covers part of this one's time. `out` has to be as long as `rows`,
// and all padding. Returns how many rows it used.
pub fn write_part<T: Offset, n>(
  rows: [Row<T, n>],
  own: Span,
  part: Span,
  edit out: [Row<T, n>],
) -> Size {
  proved require is_page(rows, own) and own.start <= part.start < part.end <= own.end
  proved require is_padding(out) and out.size == rows.size
  claim result <= out.size and is_page(out, part) and is_padding(out[result..])
  claim every it: Held {
    stores(out, part, it) == (stores(rows, own, it) and it.span.overlaps(part))
  }

  var used: Size = 0
  for lane in 0..n {
    invariant every k in 0..n {
      every at in 0..out.size {
        if k >= lane or at >= used { out[at].closes[k] == T.last() }
      }
    }

    invariant every it: Held {
      stores(out, part, it) == (it.lane < lane and stores(rows, own, it) and it.span.overlaps(part))
    }

    count = write_lane(rows, own, part, lane, edit out)
    used = max(used, count)
  }

  used
}

pub spec fn is_padding<T: Offset, n>(rows: [Row<T, n>]) -> Bool {
  every at in 0..rows.size {
    every lane in 0..n { rows[at].get(lane) == Boundary<T>.padding() }
  }
}

inline fn write_lane<T: Offset, n>(
  rows: [Row<T, n>],
  own: Span,
  part: Span,
  lane: Size,
  edit out: [Row<T, n>],
) -> Size {
  require lane < n
  proved require is_page(rows, own)
    and is_page(out, part)
    and own.start <= part.start < part.end <= own.end
  proved require every at in 0..out.size { out[at].closes[lane] == T.last() }
  claim result <= out.size and is_page(out, part)
  claim every k in 0..n {
    every at in 0..out.size {
      if k != lane or at >= result { out[at].get(k) == (old out)[at].get(k) }
    }
  }

  claim every it: Held {
    stores(out, part, it)
      == if it.lane == lane {
        stores(rows, own, it) and it.span.overlaps(part)
      } else {
        stores(old out, part, it)
      }
  }

  origin = T.origin_for(own.start)
  (from, to) = (T.of_int(part.start - origin), T.of_int(part.end - origin))
  shift = T.of_int(T.origin_for(part.start) - origin)
  var count: Size = 0
  for done, row in rows {
    invariant count == 0
      or done == rows.size
      or out[count - 1].closes[lane].int() + shift.int() <= rows[done].closes[lane].int()
    invariant every k in 0..n {
      every at in 0..out.size {
        if k != lane or at >= count { out[at].get(k) == (old out)[at].get(k) }
      }
    }

    invariant every it: Held {
      stores(out, part, it)
        == if it.lane == lane {
          (any at in 0..done { rows[at].stores(origin, it) }) and it.span.overlaps(part)
        } else {
          stores(old out, part, it)
        }
    }

    Boundary { closes, reopens, holder } = row.get(lane)
    if closes >= to { break }
    if reopens <= from { continue }
    spec before = out
    out[count].set(lane, Boundary {
      closes: closes.past(shift),
      reopens: reopens.past(shift),
      holder,
    })

    prove every it: Held {
      stores(out, part, it)
        == (stores(before, part, it) or (it.lane == lane and row.stores(origin, it)))
    }

    count += 1
  }

  count
}

// Frees all of a lane's time.
pub inline fn clear<T: Offset, n>(edit rows: [Row<T, n>], lane: Size) {
  require lane < n
  claim every own: Span {
    if is_page(old rows, own) { is_page(rows, own) }
  }

  claim every own: Span {
    every it: Held {
      stores(rows, own, it) == (it.lane != lane and stores(old rows, own, it))
    }
  }

  for edit row in rows { row.set(lane, Boundary.padding()) }
}

// The reservation overlaps one of this holder's.
pub spec fn is_in_the_way<T: Offset, n>(
  rows: [Row<T, n>],
  own: Span,
  held: Held,
  holder: Holder,
) -> Bool {
  stores(rows, own, held) and any other: Held {
    stores(rows, own, other)
      and other.lane == held.lane
      and other.holder == holder
      and other.span.overlaps(held.span)
  }
}

// Gives this holder's backups their time outright, since they're going to run.
pub inline fn call_on<T: Offset, n>(edit rows: [Row<T, n>], holder: Holder) {
  proved require holder != outright
  claim every own: Span {
    if is_page(old rows, own) { is_page(rows, own) }
  }

  claim every own: Span {
    every it: Held {
      stores(rows, own, it)
        == (it.holder != holder
          and (stores(old rows, own, it)
            or (it.holder == outright and stores(old rows, own, Held { ..it, holder }))))
    }
  }

  (called, taken) = (T.of_int(holder), T.of_int(outright))
  for done, edit row in rows {
    invariant every at in 0..rows.size {
      every k in 0..n {
        rows[at].get(k)
          == if at < done and (old rows)[at].holders[k] == called {
            Boundary { ..(old rows)[at].get(k), holder: taken }
          } else {
            (old rows)[at].get(k)
          }
      }
    }

    for k in 0..n {
      row.holders[k] = if row.holders[k] == called { taken } else { row.holders[k] }
    }
  }
}

// Adds each other reservation that overlaps one of this holder's to `found`.
pub inline fn find_in_the_way<T: Offset, n>(
  rows: [Row<T, n>],
  own: Span,
  holder: Holder,
  edit found: List<Held>,
) {
  proved require is_page(rows, own) and holder != outright
  claim every it: Held {
    it.holder == holder
      or found.has(it) == ((old found).has(it) or is_in_the_way(rows, own, it, holder))
  }

  (zero, called) = (T.of_int(0), T.of_int(holder))
  var seen = [zero; n]
  for done, row in rows {
    invariant every k in 0..n {
      every at in 0..done { rows[at].holders[k] != called or seen[k] == called }
    }

    for k in 0..n {
      seen[k] = if row.holders[k] == called { called } else { seen[k] }
    }
  }

  for lane in 0..n {
    invariant every it: Held {
      it.holder == holder
        or found.has(it)
          == ((old found).has(it) or (it.lane < lane and is_in_the_way(rows, own, it, holder)))
    }

    if seen[lane] == called { find_in_lane(rows, own, lane, holder, edit found) }
  }
}

inline fn find_in_lane<T: Offset, n>(
  rows: [Row<T, n>],
  own: Span,
  lane: Size,
  holder: Holder,
  edit found: List<Held>,
) {
  require lane < n
  proved require is_page(rows, own) and holder != outright
  claim every it: Held {
    it.holder == holder
      or found.has(it)
        == ((old found).has(it) or (it.lane == lane and is_in_the_way(rows, own, it, holder)))
  }

  // `last_end` is where the holder's earlier backups end, and `next` is the row of its next one.
  (called, origin) = (T.of_int(holder), T.origin_for(own.start))
  var last_end = T.of_int(0), next: Size = 0
  for done, row in rows {
    invariant every at in 0..done {
      rows[at].holders[lane] != called or rows[at].reopens[lane] <= last_end
    }

    invariant last_end.int() == 0 or any at in 0..done {
      rows[at].holders[lane] == called and rows[at].reopens[lane] == last_end
    }

    invariant next <= rows.size and every at in done..next { rows[at].holders[lane] != called }
    invariant every it: Held {
      it.holder == holder
        or found.has(it)
          == ((old found).has(it)
            or (it.lane == lane
              and (any at in 0..done { rows[at].stores(origin, it) })
              and is_in_the_way(rows, own, it, holder)))
    }

    boundary = row.get(lane)
    if boundary.is_padding() { break }
    if boundary.holder == called {
      last_end = max(last_end, boundary.reopens)
      continue
    }

    next = max(next, done)
    while next < rows.size and rows[next].holders[lane] != called { next += 1 }
    held = row.held(lane, origin)
    overlaps = boundary.closes < last_end
      or (next < rows.size and rows[next].closes[lane] < boundary.reopens)
    prove every at in 0..rows.size {
      if rows[at].holders[lane] == called { stores(rows, own, rows[at].held(lane, origin)) }
    }

    prove overlaps == is_in_the_way(rows, own, held, holder)
    if overlaps { found.push(held) }
  }
}
