// Runs of items in one list, which are found by their positions and reused once they're freed.

// `spare[size]` has the position of each free run of that size.
pub type Pool<Item: Plain> { pub items: List<Item> = [], spare: List<List<u32>> = [] }

pub fn Pool.new() -> Pool<Item> { Pool {} }

// Returns the position of a run that's filled with this item.
pub fn Pool.allocate(edit self, size: Size, filler: Item) -> u32 {
  if edit @spare.get(size) is some(runs) and runs.pop() is some(first) {
    @items[first..first + size].fill(filler)
    return first
  }

  @items.grow_by(size, filler)
  u32(@items.size - size)
}

pub fn Pool.free(edit self, first: u32, size: Size) {
  if size == 0 { return }
  @spare.grow_to(size + 1, [])
  @spare[size].push(first)
}
