// Numbered stacks of packed bookings. They all draw their chunks from one pool, so moving an item
// from one to another needs no more memory.

import ./packed { Packed }

const chunk_size = 16

// This many spare chunks aren't worth freeing.
const few_chunks = 256

// A chunk has this position in a stack's chain, or else among the spare chunks.
spec data Place { stack: Int?, position: Int }

type Chunk { items: [Packed; chunk_size], below: u32, place: ProofOnly<Place> }

// A chain of chunks. The top one holds what's left over when the others are full.
type Stack {
  top: u32 = 0,
  size: Size = 0,
  chain: ProofOnly<List<u32>> = proof_only([]),
  items: ProofOnly<List<Packed>> = proof_only([]),
}

pub type Stacks { stacks: List<Stack> = [], chunks: List<Chunk> = [], spare: List<u32> = [] }
  claim every number, stack in @stacks { stack.is_stored_in(@chunks, number) }
  claim every position, chunk in @spare {
    chunk < @chunks.size and @chunks[chunk].place == Place { stack: none, position }
  }

spec fn Stack.is_stored_in(self, chunks: [Chunk], number: Int) -> Bool {
  @items.size == @size
    and @chain.size == (@size + chunk_size - 1) / chunk_size
    and (@size == 0 or @top == @chain[@chain.size - 1])
    and (every position, chunk in @chain {
      chunk < chunks.size
        and chunks[chunk].place == Place { stack: number, position }
        and (position == 0 or chunks[chunk].below == @chain[position - 1])
    })
    and every at in 0..@size {
      identical(@items[at], chunks[@chain[at / chunk_size]].items[at % chunk_size])
    }
}

// A stack's items, from the bottom up.
pub spec fn Stacks.items(self, stack: Int) -> [Packed] {
  if 0 <= stack < @stacks.size { @stacks[stack].items } else { [] }
}

pub fn Stacks.new() -> Stacks {
  claim every stack: Int { result.items(stack).is_empty() }

  Stacks {}
}

// Makes room for this many stacks.
pub fn Stacks.grow_to(edit self, count: Size) {
  claim every stack: Int { identical(@items(stack), (old self).items(stack)) }

  @stacks.grow_to(count, Stack {})
}

pub inline fn Stacks.is_empty(self, stack: Size) -> Bool {
  claim result == @items(stack).is_empty()

  @stacks[stack].size == 0
}

pub inline fn Stacks.push(edit self, stack: Size, item: Packed) {
  claim identical(@items(stack), (old self).items(stack) + [item])
  claim every other: Int {
    other == stack or identical(@items(other), (old self).items(other))
  }

  edit own = @stacks[stack]
  if own.size % chunk_size == 0 {
    spec place = Place { stack, position: own.chain.size }
    if @spare.pop() is some(chunk) {
      @chunks[chunk].below = own.top
      @chunks[chunk].place = proof_only(place)
      own.top = chunk
    } else {
      @chunks.push(Chunk { items: [item; chunk_size], below: own.top, place: proof_only(place) })
      own.top = u32(@chunks.size - 1)
    }

    own.chain = proof_only(own.chain + [own.top])
  }

  @chunks[own.top].items[own.size % chunk_size] = item
  own.items = proof_only(own.items + [item])
  own.size += 1
}

// Takes the top item off a stack, which can't be empty.
pub inline fn Stacks.pop(edit self, stack: Size) -> Packed {
  claim identical(@items(stack) + [result], (old self).items(stack))
  claim every other: Int {
    other == stack or identical(@items(other), (old self).items(other))
  }

  edit own = @stacks[stack]
  own.size -= 1
  own.items = proof_only(own.items[..own.size])
  item = @chunks[own.top].items[own.size % chunk_size]
  if own.size % chunk_size == 0 {
    @chunks[own.top].place = proof_only(Place { stack: none, position: @spare.size })
    @spare.push(own.top)
    own.top = @chunks[own.top].below
    own.chain = proof_only(own.chain[..own.chain.size - 1])
  }

  item
}

// Returns a copy of a stack's items.
pub fn Stacks.list(self, stack: Size) -> List<Packed> {
  claim identical(result, @items(stack))

  own = @stacks[stack]
  var list = List<Packed>(), chunk = own.top
  list.reserve(own.size)
  for at in reverse 0..own.size {
    invariant at == 0 or chunk == own.chain[(at - 1) / chunk_size]

    list.push(@chunks[chunk].items[at % chunk_size])
    if at % chunk_size == 0 { chunk = @chunks[chunk].below }
  }

  list.reverse()
  list
}

// Frees the spare chunks, if they far outnumber those in use.
pub fn Stacks.shrink(edit self) {
  claim every stack: Int { identical(@items(stack), (old self).items(stack)) }

  if @spare.size <= 2 * (@chunks.size - @spare.size) + few_chunks { return }

  var fresh = Stacks.new()
  fresh.grow_to(@stacks.size)
  for stack in 0..@stacks.size {
    invariant every it: Int {
      if it < stack { identical(fresh.items(it), @items(it)) } else { fresh.items(it).is_empty() }
    }

    fresh.push_all(stack, @list(stack))
  }

  self = fresh
}

fn Stacks.push_all(edit self, stack: Size, items: [Packed]) {
  claim identical(@items(stack), (old self).items(stack) + items)
  claim every other: Int {
    other == stack or identical(@items(other), (old self).items(other))
  }

  for item in items { @push(stack, item) }
}
