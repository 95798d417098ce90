import ./booking { Booking, Job, Slot }
import ./packed { Packer }
import ./ticks { Tick }

// Its primary is on processor 0, and its backup ends `delay` ticks later on processor 1.
pub fn ending_at(id: Int, end: Tick, delay: Int) -> Booking {
  require delay >= 1

  primary = Slot { processor: 0, start: end - 1, end }
  backup = Slot { processor: 1, start: end + delay - 1, end: end + delay }
  Booking.new(id, Job { ready: end - 1, length: 1, deadline: backup.end }, primary, backup)
}

test "moving items from one stack to another reuses their chunks" {
  var stacks = Stacks.new(), packer = Packer.new()
  stacks.grow_to(2)
  ids = List.filled_by(10 * chunk_size + 1, id => id)
  for id in ids { stacks.push(0, packer.pack(ending_at(id, 1, 1))) }
  while not stacks.is_empty(0) {
    item = stacks.pop(0)
    stacks.push(1, item)
  }

  expect stacks.list(1).map(it => it.id) == ids.reversed()
  expect stacks.chunks.size <= 12
}

pub fn chunk_count(stacks: Stacks) -> Size { stacks.chunks.size }

test "shrinking frees the spare chunks, and keeps each stack as it was" {
  var stacks = Stacks.new(), packer = Packer.new()
  stacks.grow_to(3)
  for id in 0..20_000 { stacks.push(id % 2, packer.pack(ending_at(id, 1, 1))) }
  for _ in 0..9900 { _ = (stacks.pop(0), stacks.pop(1)) }
  stacks.shrink()
  expect stacks.chunks.size == 2 * 100.ceil_div(chunk_size) and stacks.is_empty(2)
  for stack in 0..2 {
    expect stacks.list(stack).map(it => it.id) == List.filled_by(100, i => 2 * i + stack)
  }
}
