// The ordered gap lists of n processors over one stretch of time, side by side, so that one vector
// instruction takes a step along all of them. A processor's column is its *lane*.
//
// A list's first gap begins before the page and its last goes on after it. So what's stored is the
// boundaries in between: where each gap closes, who holds the time after it, and where the next gap
// opens. Backups that overlap leave an empty gap between them. A search for a backup joins up the
// gaps on either side of any backup that it may share.

import ./ticks { Span, Tick }
import ./offsets { Offset }

// Who holds reserved time. Two reservations overlap only if they're backups with different holders.
pub type Holder = Size

// Holds time that nothing may share.
pub const outright = 0

// Returns the holder of the backups of this processor's jobs.
pub fn backups_of(primary: Size) -> Holder { primary + 1 }

// One boundary in each lane. A lane that has no more is padded with times of `T.last()`.
pub data Row<T: Offset, n> { closes: [T; n], reopens: [T; n], holders: [T; n] }

// Each lane is in order of `closes`. A reservation is stored whole in every page that it touches.
pub type Page<T: Offset, n> { pub readonly span: Span, pub readonly rows: List<Row<T, n>> = [] }

// A page with more rows than this is split, if that would help.
const max_rows = 16

pub fn Page.new(span: Span) -> Page<T, n> { Page { span } }

pub fn Page.origin(self) -> Int { T.origin_for(@span.start) }

// Takes a span out of a lane's gaps. Returns whether the page should now be split.
pub inline fn Page.reserve(edit self, lane: Size, span: Span, holder: Holder) -> Bool {
  require lane < n

  grows = @rows.last() is not some(last) or last.closes[lane] != T.last()
  if grows { @rows.push(padding()) }

  closes = T.of_int(span.start - @origin())
  reopens = T.of_int(span.end - @origin())
  edit rows = @rows[..]
  var at = rows.size - 1
  while at > 0 and rows[at - 1].closes[lane] > closes {
    rows[at].set(lane, rows[at - 1].get(lane))
    at -= 1
  }

  rows[at].set(lane, (closes, reopens, T.of_int(holder)))
  grows and @rows.size > max_rows and @is_spread_out(lane)
}

// Gives back a span that was reserved with these arguments.
pub inline fn Page.release(edit self, lane: Size, span: Span, holder: Holder) {
  require lane < n

  (closes, tag) = (T.of_int(span.start - @origin()), T.of_int(holder))
  edit rows = @rows[..]
  found = rows.find_where(row => (row.closes[lane] == closes) & (row.holders[lane] == tag))
    else panic("only reserved time can be released")

  for at in found + 1..rows.size { rows[at - 1].set(lane, rows[at].get(lane)) }
  rows[rows.size - 1].set(lane, (T.last(), T.last(), T.of_int(outright)))
}

// Returns the reservation that ends a lane's gap, and its holder, or none if that's the last gap.
pub inline fn Page.reservation(self, lane: Size, row: Size) -> (Span, Holder)? {
  (closes, reopens, holder) = @rows[row].get(lane)
  if closes == T.last() { return none }
  (Span { start: @origin() + closes.int(), end: @origin() + reopens.int() }, holder.int())
}

// Returns whether anything holds part of a reservation's span outright.
pub inline fn Page.overlaps_outright(self, lane: Size, span: Span) -> Bool {
  require lane < n

  (from, to) = (T.of_int(span.start - @origin()), T.of_int(span.end - @origin()))
  @rows.any(row => {
    (closes, reopens, holder) = row.get(lane)
    (closes < to) & (from < reopens) & (holder == T.of_int(outright))
  })
}

// Moves the time from `middle` on to a new page.
pub fn Page.split(edit self, middle: Tick) -> Page<T, n> {
  upper = @part(Span { start: middle, end: @span.end })
  self = @part(Span { start: @span.start, end: middle })
  upper
}

fn Page.part(self, span: Span) -> Page<T, n> {
  (from, to) = (T.of_int(span.start - @origin()), T.of_int(span.end - @origin()))
  shift = T.of_int(T.origin_for(span.start) - @origin())
  var rows = List<Row<T, n>>()
  for lane in 0..n {
    var count = 0
    for row in @rows {
      (closes, reopens, holder) = row.get(lane)
      if closes >= to { break }
      if reopens <= from { continue }
      if count == rows.size { rows.push(padding()) }
      rows[count].set(lane, (closes.past(shift), reopens.past(shift), holder))
      count += 1
    }
  }

  Page { span, rows }
}

// Splitting can't separate backups that begin before the page or all at once, so most have to begin
// later than that. The lane has to have no padding.
fn Page.is_spread_out(self, lane: Size) -> Bool {
  first = max(T.of_int(@span.start - @origin()), @rows[0].closes[lane])
  @rows[(@rows.size - 1) / 2].closes[lane] > first
}

// Frees all of a lane's time.
pub fn Page.clear(edit self, lane: Size) {
  for edit row in @rows { row.set(lane, (T.last(), T.last(), T.of_int(outright))) }
  while @rows.last() is some(row) and row.closes == [T.last(); n] { @rows.pop() }
}

// Makes this holder's backups unshareable, since they're going to run.
pub inline fn Page.call_on(edit self, holder: Holder) {
  (tag, taken) = (T.of_int(holder), T.of_int(outright))
  for edit row in @rows {
    for k in 0..n {
      row.holders[k] = if row.holders[k] == tag { taken } else { row.holders[k] }
    }
  }
}

inline fn padding<T: Offset, n>() -> Row<T, n> {
  Row { closes: [T.last(); n], reopens: [T.last(); n], holders: [T.of_int(outright); n] }
}

inline fn Row.get(self, lane: Size) -> (T, T, T) { (@closes[lane], @reopens[lane], @holders[lane]) }

inline fn Row.set(edit self, lane: Size, boundary: (T, T, T)) {
  (@closes[lane], @reopens[lane], @holders[lane]) = boundary
}
