// What a page's rows have to look like, and the lemmas about them.

part of page

spec fn Row.belongs_in(self, own: Span, lane: Int) -> Bool {
  require 0 <= lane < n

  origin = T.origin_for(own.start)
  (start, end) = (origin + @closes[lane].int(), origin + @reopens[lane].int())
  if own.end - own.start > 1 << T.page_bits { return false }
  if @closes[lane] == T.last() { return start == end and @holders[lane].int() == outright }
  0 <= start < end <= min(start + T.longest, Int.max_value())
    and start < own.end
    and own.start < end
}

// The row is a copy of another, but with this boundary in this lane.
spec fn Row.is_with(self, other: Row<T, n>, lane: Size, boundary: Boundary<T>) -> Bool {
  every k in 0..n {
    @get(k) == if k == lane { boundary } else { other.get(k) }
  }
}

pub proof fn stored_touches_page<T: Offset, n>(rows: [Row<T, n>], own: Span, held: Held) {
  about stores(rows, own, held)
  claim if is_page(rows, own) and stores(rows, own, held) {
    held.span.overlaps(own) and held.span.start < held.span.end
  }
}

// Rows of padding can be added to a page, or taken off it.
pub proof fn padding_is_ignored<T: Offset, n>(rows: [Row<T, n>], padded: [Row<T, n>], own: Span) {
  require rows.size <= padded.size,
    is_padding(padded[rows.size..]),
    every at in 0..rows.size { padded[at] == rows[at] }
  require own.end - own.start <= 1 << T.page_bits
  claim is_page(rows, own) == is_page(padded, own)
  claim every it: Held { stores(rows, own, it) == stores(padded, own, it) }
}
