import ./booking { Booking, Job, Slot }
import ./packed { Packer }
import ./ticks { Tick }

// Its primary is on processor 0, and its backup ends `delay` ticks later on processor 1.
pub fn ending_at(id: Int, end: Tick, delay: Int) -> Booking {
  require delay >= 1

  primary = Slot { processor: 0, start: end - 1, end }
  backup = Slot { processor: 1, start: end + delay - 1, end: end + delay }
  Booking.new(id, Job { ready: end - 1, length: 1, deadline: backup.end }, primary, backup)
}

test "moving items from one stack to another reuses their chunks" {
  var stacks = Stacks.new(), packer = Packer.new()
  stacks.grow_to(2)
  ids = List.filled_by(10 * chunk_size + 1, id => id)
  for id in ids { stacks.push(0, packer.pack(ending_at(id, 1, 1))) }
  while not stacks.is_empty(0) {
    item = stacks.pop(0)
    stacks.push(1, item)
  }

  expect stacks.list(1).map(it => it.id) == ids.reversed()
  expect stacks.chunks.size <= 12
}

pub fn chunk_count(stacks: Stacks) -> Size { stacks.chunks.size }
