// Keeps a waiting booking in 24 bytes, where a Booking takes 88.

import ./booking { Booking, Job, Slot, Status, is_in_admission_order }
import ./ticks { Tick }

// `end` is when the running slot ends. `shape` holds the status, both processors and the distances
// between the job's other times, or is 0 if they're too large for it.
pub type Packed {
  pub readonly id: Int,
  pub readonly end: Tick,
  shape: u64,
  pub readonly booking: ProofOnly<Booking>,  // The booking that was packed.
}
  claim @id == @booking.id and @end == @booking.running_slot().end
  claim @shape == 0 or is_shape_of(@shape, @booking)

// Each is a bit field of a shape. The length is never 0, so neither is a shape.
table Field | at: u8 | bits: u8 {
  length    | 0      | 12
  wait      | 12     | 12  // From when the job is ready to its primary.
  between   | 24     | 12  // From its primary to its backup.
  slack     | 36     | 12  // From its backup to its deadline.
  primary   | 48     | 7
  backup    | 55     | 7  // This skips over the primary's number.
  status    | 62     | 2
}

inline fn Field.excess(self, value: Int) -> Int { value >> @bits }

inline fn Field.holding(self, value: Int) -> u64 { u64(value) << @at }

inline fn Field.of(self, shape: u64) -> Int { Int((shape >> @at) & ((u64(1) << @bits) - 1)) }

spec fn is_shape_of(shape: u64, booking: Booking) -> Bool {
  opaque
  Booking { job, primary, backup, status, .. } = booking
  Field.length.of(shape) == job.length
    and Field.wait.of(shape) == primary.start - job.ready
    and Field.between.of(shape) == backup.start - primary.end
    and Field.slack.of(shape) == job.deadline - backup.end
    and Field.primary.of(shape) == primary.processor
    and Field.backup.of(shape) == backup.processor - Int(backup.processor > primary.processor)
    and Field.status.of(shape) == Int(status)
}

// Packs bookings, and keeps the ones that don't fit by their ids.
pub type Packer {
  outsized: Map<Int, Booking> = Map(),
  most_outsized: Size = 0,  // The Map still has room for this many.
}

pub fn Packer.new() -> Packer { Packer {} }

pub spec fn Packer.can_unpack(self, packed: Packed) -> Bool {
  packed.shape != 0 or @outsized.get(packed.id) == packed.booking
}

// Nothing that an earlier packer could unpack has been lost, unless it has this id.
pub spec fn Packer.keeps_others(self, earlier: Packer, id: Int) -> Bool {
  every other: Int {
    other == id or @outsized.get(other) == earlier.outsized.get(other)
  }
}

pub inline fn Packer.pack(edit self, booking: Booking) -> Packed {
  claim result.booking == booking and @can_unpack(result)
  claim @keeps_others(old self, booking.id)

  shape = shape_of(booking)
  if shape == 0 {
    @outsized[booking.id] = booking
    @most_outsized = max(@most_outsized, @outsized.size)
  }

  Packed { id: booking.id, end: booking.running_slot().end, shape, booking: proof_only(booking) }
}

pub inline fn Packer.unpack(self, packed: Packed) -> Booking {
  claim if @can_unpack(packed) { result == packed.booking }

  if packed.shape != 0 { return from_shape(packed) }
  @outsized.get(packed.id) else panic("this packer packed the booking")
}

// Unpacks a booking for the last time.
pub inline fn Packer.remove(edit self, packed: Packed) -> Booking {
  claim if (old self).can_unpack(packed) { result == packed.booking }
  claim @keeps_others(old self, packed.id)

  if packed.shape != 0 { return from_shape(packed) }
  @outsized.swap_remove(packed.id) else panic("this packer packed the booking")
}

pub inline fn Packer.discard(edit self, packed: Packed) {
  claim @keeps_others(old self, packed.id)

  if packed.shape == 0 { _ = @remove(packed) }
}

// This much spare room for bookings isn't worth freeing.
const few_bookings = 500

// Frees the room of bookings that have been removed, if they far outnumber those that are left.
pub fn Packer.shrink(edit self) {
  claim every packed: Packed { @can_unpack(packed) == (old self).can_unpack(packed) }

  if @most_outsized <= 3 * @outsized.size + few_bookings { return }
  @outsized.shrink_to_fit()
  @most_outsized = @outsized.size
}

inline fn shape_of(booking: Booking) -> u64 {
  claim result == 0 or is_shape_of(result, booking)

  Booking { job, primary, backup, status, .. } = booking
  wait = primary.start - job.ready
  between = backup.start - primary.end
  slack = job.deadline - backup.end
  other = backup.processor - Int(backup.processor > primary.processor)
  excess = Field.length.excess(job.length)
    | Field.wait.excess(wait)
    | Field.between.excess(between)
    | Field.slack.excess(slack)
    | Field.primary.excess(primary.processor)
    | Field.backup.excess(other)

  if excess != 0 { return 0 }
  Field.length.holding(job.length)
    + Field.wait.holding(wait)
    + Field.between.holding(between)
    + Field.slack.holding(slack)
    + Field.primary.holding(primary.processor)
    + Field.backup.holding(other)
    + Field.status.holding(Int(status))
}

inline fn from_shape(packed: Packed) -> Booking {
  proved require packed.shape != 0
  claim result == packed.booking

  Packed { id, end, shape, .. } = packed
  (length, between) = (Field.length.of(shape), Field.between.of(shape))
  status = Status.all[Field.status.of(shape)]
  start = end - length - Int(status == :backup_only) * (between + length)
  primary = Slot { processor: Field.primary.of(shape), start, end: start + length }
  other = Field.backup.of(shape)
  backup = Slot {
    processor: other + Int(other >= primary.processor),
    start: primary.end + between,
    end: primary.end + between + length,
  }

  ready = start - Field.wait.of(shape)
  job = Job { ready, length, deadline: backup.end + Field.slack.of(shape) }
  Booking.new(id, job, primary, backup, status)
}

// Collects bookings in any order, and gives them back in the order of admission.
pub type Batch { packer: Packer = Packer {}, items: List<Packed> = [] }
  claim every item in @items { @packer.can_unpack(item) }
  claim every j in 0..@items.size {
    every i in 0..j { @items[i].id != @items[j].id }
  }

pub spec fn Batch.get(self, id: Int) -> Booking? {
  opaque
  (try @items.first_where(it => it.id == id)).booking
}

pub fn Batch.new() -> Batch {
  claim every id: Int { result.get(id) is none }

  Batch {}
}

pub fn Batch.push(edit self, booking: Booking) {
  proved require @get(booking.id) is none
  claim every id: Int {
    @get(id) == if id == booking.id { booking } else { (old self).get(id) }
  }

  @items.push(@packer.pack(booking))
}

pub fn Batch.into_list(take self) -> List<Booking> {
  claim is_in_admission_order(result)
  claim every booking: Booking { result.has(booking) == (@get(booking.id) == booking) }

  Batch { packer, items } = take self
  var sorted = items
  sorted.sort_by_int(it => it.id)
  prove every j in 0..sorted.size {
    every i in 0..j { sorted[i].id <= sorted[j].id }
  }

  prove every j in 0..sorted.size {
    every i in 0..j { sorted[i].id != sorted[j].id }
  }

  var bookings = List<Booking>()
  bookings.reserve(sorted.size)
  for at, item in sorted {
    invariant bookings.size == at and every i in 0..at { bookings[i] == sorted[i].booking }

    bookings.push(packer.unpack(item))
  }

  bookings
}
