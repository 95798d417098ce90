// The jobs that are waiting or running, by the time when they end.
//
// This is a hierarchical timing wheel. Times are read as digits in base 64. A job's level is the
// highest digit in which its end differs from the clock, and that digit picks its bucket. When the
// clock reaches a bucket, its jobs move to lower levels. A bucket of level 0 is a single tick.

import ./booking { Booking }
import ./ticks { Tick }
import ./packed { Batch, Packed, Packer }
import ./stacks { Stacks }

const digit_bits = 6
const radix = 1 << digit_bits

pub type Agenda {
  clock: Tick = 0,
  buckets: Stacks = Stacks.new(),  // There are `radix` of these for each level.
  occupied: List<u64> = [],        // For each level, a bit for each bucket that isn't empty.
  packer: Packer = Packer.new(),
}

pub fn Agenda.new() -> Agenda { Agenda {} }

// Adds a job, which has to end after the last time that `finish_until` was given.
pub inline fn Agenda.add(edit self, booking: Booking) { @file(@packer.pack(booking)) }

// Removes the jobs that have ended by `time`. They're in the order of ending, and then of
// admission.
pub fn Agenda.finish_until(edit self, time: Tick) -> List<Booking> {
  var finished = List<Booking>()
  while @occupied.find_where(it => it != 0) is some(level) {
    digit = @occupied[level].trailing_zeros()
    shift = level * digit_bits
    start = (((@clock >> shift) & ~(radix - 1)) | digit) << shift
    if start > time { break }

    @clock = start
    @occupied[level] &= ~(u64(1) << digit)
    (bucket, earlier) = (level * radix + digit, finished.size)
    while not @buckets.is_empty(bucket) {
      item = @buckets.pop(bucket)
      if level > 0 { @file(item) } else { finished.push(@packer.remove(item)) }
    }

    finished[earlier..].sort_by(it => it.id)
  }

  @clock = time
  finished
}

// Lets `revised` change each job's status, or drop the job. They're visited in no particular order.
pub fn Agenda.revise(edit self, revised: fn(Booking) -> Booking?) {
  items = @items()
  (@buckets, @occupied) = (Stacks.new(), [])
  for item in items {
    before = @packer.unpack(item)
    after = revised(before)
    if after?.status == before.status {
      @file(item)
      continue
    }

    @packer.discard(item)
    if after is some(kept) { @add(kept) }
  }
}

fn Agenda.items(self) -> List<Packed> {
  var items = List<Packed>()
  for bucket in 0..@occupied.size * radix { items.append(@buckets.list(bucket)) }
  items
}

// Returns the jobs in the order of admission.
pub fn Agenda.bookings(self) -> List<Booking> {
  var batch = Batch.new()
  for item in @items() { batch.push(@packer.unpack(item)) }
  batch.into_list()
}

inline fn Agenda.file(edit self, item: Packed) {
  level = ((item.end ^ @clock) | 1).bit_width().ceil_div(digit_bits) - 1
  digit = (item.end >> (level * digit_bits)) & (radix - 1)
  if level >= @occupied.size {
    @occupied.grow_to(level + 1, 0)
    @buckets.grow_to(@occupied.size * radix)
  }

  @buckets.push(level * radix + digit, item)
  @occupied[level] |= u64(1) << digit
}
