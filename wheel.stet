// The arithmetic of a hierarchical timing wheel.
//
// Times are read as digits in base 64. A time's level is the highest digit in which it differs from
// the clock, and that digit picks its bucket. The buckets are numbered level by level, and one of
// level 0 is a single tick.

import ./ticks { Tick }

const digit_bits = 6
const radix = 1 << digit_bits

// Returns the bucket for a time that isn't before the clock.
pub inline fn bucket_of(time: Tick, clock: Tick) -> Size {
  claim is_in_bucket(time, clock, result)

  level = ((time ^ clock) | 1).bit_width().ceil_div(digit_bits) - 1
  level * radix + ((time >> (level * digit_bits)) & (radix - 1))
}

pub spec fn is_in_bucket(time: Tick, clock: Tick, bucket: Size) -> Bool {
  opaque
  shift = bucket / radix * digit_bits
  shift < 63
    and (time >> shift) / radix == (clock >> shift) / radix
    and (time >> shift) % radix == bucket % radix
    and (shift == 0 or time >> shift != clock >> shift)
}

// The first time in a bucket.
pub spec fn first_tick(bucket: Size, clock: Tick) -> Int {
  opaque

  claim every time: Tick {
    if clock <= time and is_in_bucket(time, clock, bucket) {
      clock <= result <= time
        and is_in_bucket(result, clock, bucket)
        and (result == time or not is_one_tick(bucket))
    }
  } by {
    cases bucket / radix
  }

  shift = bucket / radix * digit_bits
  if shift < 63 { ((clock >> shift) / radix * radix + bucket % radix) << shift } else { 0 }
}

pub inline fn start_of(bucket: Size, clock: Tick) -> Tick {
  claim result == first_tick(bucket, clock)

  shift = bucket / radix * digit_bits
  ((clock >> shift) / radix * radix + bucket % radix) << shift
}

pub inline fn is_one_tick(bucket: Size) -> Bool { bucket < radix }

pub proof fn buckets_are_in_order(clock: Tick, a: Tick, a_bucket: Size, b: Tick, b_bucket: Size) {
  require clock <= a, clock <= b, is_in_bucket(a, clock, a_bucket), is_in_bucket(b, clock, b_bucket)
  claim if a_bucket < b_bucket { a < b }
}

// The clock can move as far as the start of the first bucket that's in use, and only that bucket's
// times have to move, once it gets there.
pub proof fn clock_can_move(clock: Tick, first: Size, later: Tick, time: Tick, bucket: Size) {
  require any earliest: Tick { clock <= earliest and is_in_bucket(earliest, clock, first) }
  require clock <= later <= first_tick(first, clock)
  require clock <= time, is_in_bucket(time, clock, bucket), first <= bucket
  claim first_tick(first, clock) <= time
  claim is_in_bucket(time, later, bucket) or (bucket == first and later == first_tick(first, clock))

  start = first_tick(first, clock)
  buckets_are_in_order(clock, start, first, time, bucket)
  if is_in_bucket(later, clock, bucket) { buckets_are_in_order(clock, start, first, later, bucket) }
}
