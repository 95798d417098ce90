// Returns a booking whose times are these distances apart.
fn spaced(id: Int, ready: Tick, distances: [Int; 4], processors: (Size, Size)) -> Booking {
  require processors.0 != processors.1, distances.all(it => it >= 0)

  [wait, length, between, slack] = distances
  primary = Slot { processor: processors.0, start: ready + wait, end: ready + wait + length }
  start = primary.end + between
  backup = Slot { processor: processors.1, start, end: start + length }
  Booking.new(id, Job { ready, length, deadline: backup.end + slack }, primary, backup)
}

test "a booking comes back as it went in, on either side of each field's limit" {
  distances = [each(0, 4095, 4096), each(1, 4095, 4096), each(0, 4095, 4096), each(0, 4095, 4096)]
  for processors in [(0, 1), (1, 0), (127, 128), (127, 129), (128, 127), (5, 4), (5, 6)] {
    for ready in [0, Int.max_value() - 5 * 4096] {
      whole = spaced(Int.max_value(), ready, distances, processors)
      for dead in [processors.0, processors.1, 1000] {
        booking = whole.after_failure(dead, false) else panic("one failure leaves a slot")
        var packer = Packer.new()
        packed = packer.pack(booking)
        expect packed.end == booking.running_slot().end
        expect packer.unpack(packed) == booking and packer.remove(packed) == booking
        expect packer.outsized.is_empty()
      }
    }
  }
}

test "a batch is in the order of admission" (ids: Set<u16>) {
  bookings = ids.map(id => spaced(id, 0, [id, 1, 2, 3], (0, 1)))
  var batch = Batch.new()
  for booking in bookings { batch.push(booking) }
  expect batch.into_list() == bookings.sorted_by(it => it.id)
}
