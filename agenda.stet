// The jobs that are waiting or running, by the time when they end.
//
// This is a hierarchical timing wheel. Times are read as digits in base 64. A job's level is the
// highest digit in which its end differs from the clock, and that digit picks its bucket. When the
// clock reaches a bucket, its jobs move to lower levels. A bucket of level 0 is a single tick.

import ./booking { Booking }
import ./ticks { Tick }
import ./packed { Batch, Packed, Packer }

const digit_bits = 6
const radix = 1 << digit_bits
const chunk_size = 16

// All the buckets draw their chunks from one pool, so moving jobs around needs no more memory.
type Chunk { items: [Packed; chunk_size], next: u32 }

// A chain of chunks. The first holds what's left over when the others are full.
type Bucket { first: u32 = 0, size: Size = 0 }

// `occupied` has a bit for each bucket that isn't empty.
type Level { occupied: u64 = 0, buckets: [Bucket; radix] = [Bucket {}; radix] }

pub type Agenda {
  clock: Tick = 0,
  levels: List<Level> = [],
  chunks: List<Chunk> = [],
  spare_chunks: List<u32> = [],
  packer: Packer = Packer.new(),
}

pub fn Agenda.new() -> Agenda { Agenda {} }

// Adds a job, which has to end after the last time that `finish_until` was given.
pub inline fn Agenda.add(edit self, booking: Booking) { @file(@packer.pack(booking)) }

// Removes the jobs that have ended by `time`. They're in the order of ending, and then of
// admission.
pub fn Agenda.finish_until(edit self, time: Tick) -> List<Booking> {
  var finished = List<Booking>()
  while @levels.find_where(it => it.occupied != 0) is some(level) {
    digit = @levels[level].occupied.trailing_zeros()
    shift = level * digit_bits
    start = (((@clock >> shift) & ~(radix - 1)) | digit) << shift
    if start > time { break }

    @clock = start
    bucket = @detach(level, digit)
    if level > 0 {
      @drain(bucket, (edit agenda, item) => agenda.file(item))
      continue
    }

    if finished.is_empty() { finished.reserve(8) }
    @drain(bucket, (edit agenda, item) => finished.push(agenda.packer.remove(item)))
    if bucket.size > 1 { finished[finished.size - bucket.size..].sort_by(it => it.id) }
  }

  @clock = time
  finished
}

// Lets `revised` change each job's status, or drop the job. They're visited in no particular order.
pub fn Agenda.revise(edit self, revised: fn(Booking) -> Booking?) {
  var buckets = List<Bucket>()
  for level in 0..@levels.size {
    while @levels[level].occupied != 0 {
      buckets.push(@detach(level, @levels[level].occupied.trailing_zeros()))
    }
  }

  for bucket in buckets {
    @drain(bucket, (edit agenda, item) => {
      before = agenda.packer.unpack(item)
      after = revised(before)
      if after?.status == before.status { return agenda.file(item) }
      agenda.packer.discard(item)
      if after is some(kept) { agenda.add(kept) }
    })
  }
}

// Returns the jobs in the order of admission.
pub fn Agenda.bookings(self) -> List<Booking> {
  var batch = Batch.new()
  for level in @levels {
    for bucket in level.buckets {
      var rest = bucket
      while rest.size > 0 {
        chunk = @chunks[rest.first]
        for item in chunk.items[..rest.first_size()] { batch.push(@packer.unpack(item)) }
        rest = rest.after(chunk)
      }
    }
  }

  batch.into_list()
}

inline fn Agenda.file(edit self, item: Packed) {
  level = ((item.end ^ @clock) | 1).bit_width().ceil_div(digit_bits) - 1
  digit = (item.end >> (level * digit_bits)) & (radix - 1)
  if level >= @levels.size { @levels.grow_to(level + 1, Level {}) }

  Bucket { first, size } = @levels[level].buckets[digit]
  chunk = if size % chunk_size == 0 { @new_chunk(first, item) } else { first }
  @chunks[chunk].items[size % chunk_size] = item
  @levels[level].buckets[digit] = Bucket { first: chunk, size: size + 1 }
  @levels[level].occupied |= u64(1) << digit
}

inline fn Agenda.new_chunk(edit self, next: u32, filler: Packed) -> u32 {
  if @spare_chunks.pop() is some(spare) {
    @chunks[spare].next = next
    return spare
  }

  @chunks.push(Chunk { items: [filler; chunk_size], next })
  u32(@chunks.size - 1)
}

inline fn Agenda.detach(edit self, level: Size, digit: Size) -> Bucket {
  @levels[level].occupied &= ~(u64(1) << digit)
  replace(edit @levels[level].buckets[digit], Bucket {})
}

// Visits the jobs of a detached bucket, and frees each chunk as soon as it's been read.
inline fn Agenda.drain(edit self, bucket: Bucket, visit: fn(edit Agenda, Packed)) {
  var rest = bucket
  while rest.size > 0 {
    for at in 0..rest.first_size() { visit(edit self, @chunks[rest.first].items[at]) }
    @spare_chunks.push(rest.first)
    rest = rest.after(@chunks[rest.first])
  }
}

fn Bucket.first_size(self) -> Size { (@size - 1) % chunk_size + 1 }

fn Bucket.after(self, first: Chunk) -> Bucket {
  Bucket { first: first.next, size: @size - @first_size() }
}
