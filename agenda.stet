// The jobs that are waiting or running, in a timing wheel by the time when they end. When the clock
// reaches a bucket, its jobs move to lower levels.

import ./booking { Booking, is_in_admission_order, is_in_finishing_order }
import ./buckets { Buckets }
import ./failure { Failure, Impact, Report, entry_for }
import ./packed { Batch, Packed, Packer }
import ./ticks { Tick }
import ./wheel { is_in_bucket }

pub type Agenda {
  pub readonly clock: Tick = 0,
  buckets: Buckets = Buckets.new(),
  packer: Packer = Packer.new(),
}
  claim is_filed(@buckets, @packer, @clock)

spec fn is_filed(buckets: Buckets, packer: Packer, clock: Tick) -> Bool {
  every id: Int {
    if buckets.get(id) is some(filed) {
      packer.can_unpack(filed.item)
        and clock <= filed.item.end
        and is_in_bucket(filed.item.end, clock, filed.bucket)
    }
  }
}

// The job that has this id.
pub spec fn Agenda.get(self, id: Int) -> Booking? { booking_in(@buckets, id) }

spec fn booking_in(buckets: Buckets, id: Int) -> Booking? { (try buckets.get(id)).item.booking }

pub fn Agenda.new() -> Agenda {
  claim result.clock == 0 and every id: Int { result.get(id) is none }

  Agenda {}
}

pub inline fn Agenda.add(edit self, booking: Booking) {
  proved require @get(booking.id) is none and booking.running_slot().end >= @clock
  claim every id: Int {
    @get(id) == if id == booking.id { booking } else { (old self).get(id) }
  }

  item = @packer.pack(booking)
  file(edit @buckets, item, @clock)
}

inline fn file(edit buckets: Buckets, item: Packed, clock: Tick) {
  proved require buckets.get(item.id) is none

  buckets.push(wheel.bucket_of(item.end, clock), item)
}

// Removes the jobs that have ended by `time`. They're in the order of ending, and then of
// admission.
pub fn Agenda.finish_until(edit self, time: Tick) -> List<Booking> {
  proved require time >= @clock
  claim @clock == time and @is_left_of(old self, result) and is_in_finishing_order(result)
  claim every done in result { done.running_slot().end <= time }
  claim every id: Int {
    if @get(id) is some(kept) { kept.running_slot().end > time }
  }

  var finished = List<Booking>()
  while @buckets.first() is some(bucket) {
    invariant @clock <= time and @is_left_of(old self, finished) and @comes_after(finished)

    start = wheel.start_of(bucket, @clock)
    if start > time {
      prove every id: Int {
        if @buckets.get(id) is some(filed) {
          time < filed.item.end and is_in_bucket(filed.item.end, time, filed.bucket)
        }
      } by {
        if @buckets.get(id) is some(filed) {
          wheel.clock_can_move(@clock, bucket, time, filed.item.end, filed.bucket)
        }
      }

      break
    }

    if wheel.is_one_tick(bucket) { @finish(bucket, edit finished) } else { @spread(bucket) }
  }

  @clock = time
  finished
}

// Each job of an earlier agenda is either in this one or among those removed, and there are no
// others.
pub spec fn Agenda.is_left_of(self, earlier: Agenda, removed: [Booking]) -> Bool {
  (every id: Int { @get(id) is none or @get(id) == earlier.get(id) }) and every done: Booking {
    removed.has(done) == (earlier.get(done.id) == done and @get(done.id) is none)
  }
}

// The finished jobs are in order, and the agenda's all end later.
spec fn Agenda.comes_after(self, finished: [Booking]) -> Bool {
  is_in_finishing_order(finished) and every done in finished {
    every id: Int {
      if @buckets.get(id) is some(filed) { done.running_slot().end < filed.item.end }
    }
  }
}

// Moves the jobs of the first bucket, which all end on one tick, to the end of `finished`.
inline fn Agenda.finish(edit self, bucket: Size, edit finished: List<Booking>) {
  spec tick = wheel.first_tick(bucket, old @clock)
  proved require @buckets.first() == bucket and wheel.is_one_tick(bucket) and @comes_after(finished)
  claim @clock == old @clock and @comes_after(finished)
  claim every earlier: Agenda {
    if (old self).is_left_of(earlier, old finished) { @is_left_of(earlier, finished) }
  }

  claim every done in finished { (old finished).has(done) or done.running_slot().end == tick }

  prove every id: Int {
    if @buckets.get(id) is some(filed) {
      filed.item.end >= tick and (filed.item.end == tick) == (filed.bucket == bucket)
    }
  } by {
    if @buckets.get(id) is some(filed) {
      wheel.buckets_are_in_order(@clock, tick, bucket, filed.item.end, filed.bucket)
    }
  }

  prove every done in finished { done.running_slot().end < tick }
  first = finished.size
  if first == 0 { finished.reserve(8) }
  while @buckets.pop(bucket) is some(item) {
    invariant is_filed(@buckets, @packer, @clock)
    invariant every id: Int {
      @buckets.get(id) is none or @buckets.get(id) == (old @buckets).get(id)
    }

    invariant every earlier: Agenda {
      if (old self).is_left_of(earlier, old finished) { @is_left_of(earlier, finished) }
    }

    invariant first <= finished.size and every at, done in finished {
      if at < first {
        done == (old finished)[at]
      } else {
        done.running_slot().end == tick
          and @get(done.id) is none
          and every other in first..at { finished[other].id != done.id }
      }
    }

    finished.push(@packer.remove(item))
  }

  if finished.size > first + 1 { sort_from(edit finished, first) }
}

fn sort_from(edit bookings: [Booking], first: Size) {
  proved require every j in first..bookings.size {
    every i in first..j { bookings[i].id != bookings[j].id }
  }

  claim every booking: Booking { bookings.has(booking) == (old bookings).has(booking) }
  claim every at, booking in bookings {
    if at < first {
      booking == (old bookings)[at]
    } else {
      (any from in first..bookings.size { booking == (old bookings)[from] })
        and every other in first..at { bookings[other].id < booking.id }
    }
  }

  bookings[first..].sort_by(it => it.id)
  prove is_permutation(bookings, old bookings)
}

// Moves the clock to the first bucket, and that bucket's jobs to lower levels.
inline fn Agenda.spread(edit self, bucket: Size) {
  proved require @buckets.first() == bucket and not wheel.is_one_tick(bucket)
  claim @clock == wheel.first_tick(bucket, old @clock)
  claim every id: Int { @get(id) == (old self).get(id) }

  start = wheel.start_of(bucket, @clock)
  prove every id: Int {
    if @buckets.get(id) is some(filed) {
      start <= filed.item.end
        and (filed.bucket == bucket or is_in_bucket(filed.item.end, start, filed.bucket))
    }
  } by {
    if @buckets.get(id) is some(filed) {
      wheel.clock_can_move(@clock, bucket, start, filed.item.end, filed.bucket)
    }
  }

  while @buckets.pop(bucket) is some(item) {
    invariant every id: Int { booking_in(@buckets, id) == (old self).get(id) }
    invariant every id: Int {
      if @buckets.get(id) is some(filed) {
        @packer.can_unpack(filed.item)
          and start <= filed.item.end
          and (filed.bucket == bucket or is_in_bucket(filed.item.end, start, filed.bucket))
      }
    }

    file(edit @buckets, item, start)
  }

  @clock = start
}

// Applies the failure rule to every job.
pub fn Agenda.apply(edit self, take failure: Failure) -> Impact {
  claim @clock == old @clock
  claim every id: Int { @get(id) == failure.leaves((old self).get(id)) }
  claim every id: Int { result.describes(id, (old self).get(id), @get(id)) }
  claim result.is_in_order()

  var report = Report.new()
  for bucket in 0..@buckets.count() {
    invariant every id: Int { report.describes(id, (old self).get(id), @get(id)) }

    // A job that has moved to a later bucket is met again, but the rule has no more effect on it.
    invariant every id: Int {
      @get(id) == failure.leaves((old self).get(id))
        or (@get(id) == (old self).get(id)
          and @buckets.get(id) == (old @buckets).get(id)
          and not @is_before(id, bucket))
    }

    @apply_to_bucket(bucket, failure, edit report)
  }

  // Memory peaks as the report is unpacked, so the set of displaced backups is freed first.
  _ = take failure
  report.into_impact()
}

fn Agenda.apply_to_bucket(edit self, bucket: Size, failure: Failure, edit report: Report) {
  proved require every id: Int {
    failure.leaves(@get(id)) == @get(id) or report.get(id) is none
  }

  claim @clock == old @clock
  claim every id: Int {
    if (old @buckets).get(id)?.bucket == bucket {
      @get(id) == failure.leaves((old self).get(id))
    } else {
      @buckets.get(id) == (old @buckets).get(id)
    }
  }

  claim every id: Int {
    report.get(id) == (entry_for((old self).get(id), @get(id)) else (old report).get(id))
  }

  items = @buckets.drain(bucket)
  for at, item in items {
    invariant every i in at..items.size {
      @buckets.get(items[i].id) is none
        and @packer.can_unpack(items[i])
        and report.get(items[i].id) == (old report).get(items[i].id)
    }

    invariant every i in 0..at {
      @get(items[i].id) == failure.leaves(items[i].booking)
        and report.get(items[i].id)
          == (entry_for(items[i].booking, @get(items[i].id)) else (old report).get(items[i].id))
    }

    invariant every id: Int {
      (old @buckets).get(id)?.bucket == bucket
        or (@buckets.get(id) == (old @buckets).get(id) and report.get(id) == (old report).get(id))
    }

    @refile(item, failure, edit report)
  }
}

// Puts back what a failure leaves of a job that was taken out of its bucket.
inline fn Agenda.refile(edit self, item: Packed, failure: Failure, edit report: Report) {
  proved require @get(item.id) is none and @packer.can_unpack(item) and @clock <= item.end
  proved require failure.leaves(item.booking) == item.booking or report.get(item.id) is none
  claim @get(item.id) == failure.leaves(item.booking)
  claim report.get(item.id)
    == (entry_for(item.booking, @get(item.id)) else (old report).get(item.id))
  claim @clock == old @clock and @packer.keeps_others(old @packer, item.id)
  claim every id: Int {
    id == item.id
      or (@buckets.get(id) == (old @buckets).get(id) and report.get(id) == (old report).get(id))
  }

  before = @packer.unpack(item)
  after = failure.leaves(before)
  if after?.status == before.status { return file(edit @buckets, item, @clock) }

  report.note(before, after)
  @packer.discard(item)
  if after is some(kept) { @add(kept) }
}

// Removes the jobs that are chosen. They're in the order of admission.
pub fn Agenda.remove_where(edit self, is_chosen: pure fn(Booking) -> Bool) -> List<Booking> {
  claim @clock == old @clock and @is_left_of(old self, result) and is_in_admission_order(result)
  claim every id: Int {
    @get(id)
      == if (old self).get(id) is some(it) and is_chosen(it) { none } else { (old self).get(id) }
  }

  var batch = Batch.new()
  for bucket in 0..@buckets.count() {
    invariant every id: Int {
      if (old self).is_before(id, bucket) and (old self).get(id) is some(it) and is_chosen(it) {
        @buckets.get(id) is none and batch.get(id) == (old self).get(id)
      } else {
        @buckets.get(id) == (old @buckets).get(id) and batch.get(id) is none
      }
    }

    @move_where(bucket, is_chosen, edit batch)
  }

  batch.into_list()
}

fn Agenda.move_where(
  edit self,
  bucket: Size,
  is_chosen: pure fn(Booking) -> Bool,
  edit batch: Batch,
) {
  proved require every id: Int { @get(id) is none or batch.get(id) is none }
  claim @clock == old @clock
  claim every id: Int {
    if (old @buckets).get(id)?.bucket == bucket
        and (old self).get(id) is some(it)
        and is_chosen(it) {
      @buckets.get(id) is none and batch.get(id) == (old self).get(id)
    } else {
      @buckets.get(id) == (old @buckets).get(id) and batch.get(id) == (old batch).get(id)
    }
  }

  items = @buckets.drain(bucket)
  for at, item in items {
    invariant every i in at..items.size {
      @buckets.get(items[i].id) is none
        and @packer.can_unpack(items[i])
        and batch.get(items[i].id) is none
    }

    invariant every i in 0..at {
      if is_chosen(items[i].booking) {
        @buckets.get(items[i].id) is none and batch.get(items[i].id) == items[i].booking
      } else {
        @buckets.get(items[i].id) == (old @buckets).get(items[i].id)
          and batch.get(items[i].id) is none
      }
    }

    invariant every id: Int {
      (old @buckets).get(id)?.bucket == bucket
        or (@buckets.get(id) == (old @buckets).get(id) and batch.get(id) == (old batch).get(id))
    }

    booked = @packer.unpack(item)
    if is_chosen(booked) {
      @packer.discard(item)
      batch.push(booked)
    } else {
      @buckets.push(bucket, item)
    }
  }
}

// Frees the memory of jobs that have been removed, if there's much of it.
pub fn Agenda.shrink(edit self) {
  claim @clock == old @clock and every id: Int { @get(id) == (old self).get(id) }

  @buckets.shrink()
  @packer.shrink()
}

// Returns the jobs in the order of admission.
pub fn Agenda.bookings(self) -> List<Booking> {
  claim is_in_admission_order(result)
  claim every booking: Booking { result.has(booking) == (@get(booking.id) == booking) }

  var batch = Batch.new()
  for bucket in 0..@buckets.count() {
    invariant every id: Int {
      batch.get(id) == if @is_before(id, bucket) { @get(id) } else { none }
    }

    items = @buckets.list(bucket)
    for at, item in items {
      invariant every id: Int {
        batch.get(id)
          == if @is_before(id, bucket) or any i in 0..at { items[i].id == id } {
            @get(id)
          } else {
            none
          }
      }

      batch.push(@packer.unpack(item))
    }
  }

  batch.into_list()
}

spec fn Agenda.is_before(self, id: Int, bucket: Int) -> Bool {
  @buckets.get(id) is some(filed) and filed.bucket < bucket
}
