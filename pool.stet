// Runs of items in one list, which are found by their positions and reused once they're freed.

pub type Pool<Item: Plain> {
  pub readonly items: List<Item> = [],
  spare: List<List<u32>> = [],  // `spare[size]` has the position of each free run of that size.
  runs: ProofOnly<SpecMap<u32, Run>> = proof_only(SpecMap()),
}
  // Runs never overlap, and a spare one isn't in use.
  claim every first: u32 {
    if @runs.get(first) is some(run) { run.size > 0 and first + run.size <= @items.size }
  }
  claim every first: u32 {
    every later: u32 {
      if first < later and @runs.has(later) and @runs.get(first) is some(run) {
        first + run.size <= later
      }
    }
  }
  claim every size, firsts in @spare {
    every at, first in firsts {
      @runs.get(first) is some(run) and run.size == size and run.spare_at == at
    }
  }

data Run { size: Size, spare_at: Int? = none }

// The size of the run that's in use at this position, or 0 if there's none.
pub spec fn Pool.size_at(self, first: u32) -> Int {
  opaque

  claim result == 0 or (result > 0 and first + result <= @items.size)

  if @runs.get(first) is some(run) and run.spare_at is none { run.size } else { 0 }
}

pub spec fn Pool.run(self, first: u32) -> [Item] {
  if @size_at(first) == 0 { [] } else { @items[first..first + @size_at(first)] }
}

// All the other runs are those of an earlier pool.
pub spec fn Pool.differs_only_at(self, earlier: Pool<Item>, first: u32) -> Bool {
  every other: u32 {
    other == first
      or (@size_at(other) == earlier.size_at(other) and identical(@run(other), earlier.run(other)))
  }
}

pub proof fn runs_are_apart<Item: Plain>(pool: Pool<Item>, a: u32, b: u32) {
  about pool.size_at(a), pool.size_at(b)
  claim if a < b and pool.size_at(b) > 0 { a + pool.size_at(a) <= b }
}

pub fn Pool.new() -> Pool<Item> {
  claim result.items.is_empty() and every first: u32 { result.size_at(first) == 0 }

  Pool {}
}

// Lends the items for editing.
pub inline fn Pool.all(self) -> edit [Item] { @items[..] }

// Returns the position of a run that's filled with this item.
pub fn Pool.allocate(edit self, size: Size, filler: Item) -> u32 {
  require size > 0
  claim (old self).size_at(result) == 0 and result <= old @items.size <= @items.size
  claim every first: u32 {
    @size_at(first) == if first == result { size } else { (old self).size_at(first) }
  }

  claim every at in 0..@items.size {
    if result <= at < result + size {
      identical(@items[at], filler)
    } else {
      at < old @items.size and identical(@items[at], (old @items)[at])
    }
  }

  if edit @spare.get(size) is some(firsts) and firsts.pop() is some(first) {
    @items[first..first + size].fill(filler)
    @runs = proof_only(@runs.with_entry(first, Run { size }))
    return first
  }

  first = u32(@items.size)
  @items.grow_by(size, filler)
  @runs = proof_only(@runs.with_entry(first, Run { size }))
  first
}

pub fn Pool.free(edit self, first: u32, size: Size) {
  proved require size == 0 or @size_at(first) == size
  claim identical(@items, old @items)
  claim every other: u32 {
    @size_at(other) == if other == first and size > 0 { 0 } else { (old self).size_at(other) }
  }

  if size == 0 { return }
  @spare.grow_to(size + 1, [])
  @runs = proof_only(@runs.with_entry(first, Run { size, spare_at: @spare[size].size }))
  @spare[size].push(first)
}
