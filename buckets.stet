// Numbered buckets of packed bookings, where the first that isn't empty is quick to find.

import ./packed { Packed }
import ./stacks { Stacks }

const word_bits = 64

pub type Buckets {
  stacks: Stacks = Stacks.new(),
  occupied: List<u64> = [],  // A bit for each bucket that isn't empty.
  // Each id's stack and index.
  places: ProofOnly<SpecMap<Int, (Size, Size)>> = proof_only(SpecMap()),
}
  claim every bucket: Size {
    is_marked(@occupied, bucket) == (@stacks.items(bucket).size > 0)
  }
  claim every id: Int {
    if @places.get(id) is some((bucket, at)) {
      at < @stacks.items(bucket).size and @stacks.items(bucket)[at].id == id
    }
  }
  claim every bucket: Size {
    every at, item in @stacks.items(bucket) {
      @places.get(item.id) is some(place) and place.0 == bucket and place.1 == at
    }
  }

spec fn is_marked(words: [u64], bucket: Int) -> Bool {
  0 <= bucket < words.size * word_bits and has_bit(words[bucket / word_bits], bucket % word_bits)
}

pub data Filed { bucket: Size, item: Packed }

pub spec fn Buckets.get(self, id: Int) -> Filed? {
  opaque

  claim if result is some(filed) { filed.item.id == id and filed.bucket < @count() }

  (bucket, at) = try @places.get(id)
  Filed { bucket, item: try @stacks.items(bucket).get(at) }
}

pub fn Buckets.new() -> Buckets {
  claim every id: Int { result.get(id) is none }

  Buckets {}
}

// The buckets from this one on are empty.
pub fn Buckets.count(self) -> Size { @occupied.size * word_bits }

// Returns the first bucket that isn't empty.
pub inline fn Buckets.first(self) -> Size? {
  claim every id: Int {
    if @get(id) is some(filed) { result is some(first) and first <= filed.bucket }
  }

  claim if result is some(first) {
    any id: Int { @get(id)?.bucket == first }
  }

  word = try @occupied.find_where(it => it != 0)
  bucket: Size = word * word_bits + @occupied[word].trailing_zeros()
  prove @get(@stacks.items(bucket)[0].id)?.bucket == bucket
  bucket
}

pub inline fn Buckets.push(edit self, bucket: Size, item: Packed) {
  proved require @get(item.id) is none
  claim @get(item.id) == Filed { bucket, item }
  claim every id: Int { id == item.id or @get(id) == (old self).get(id) }

  word = bucket / word_bits
  if word >= @occupied.size {
    @occupied.grow_to(word + 1, 0)
    @stacks.grow_to(@occupied.size * word_bits)
  }

  @places = proof_only(@places.with_entry(item.id, (bucket, @stacks.items(bucket).size)))
  @stacks.push(bucket, item)
  @occupied[word] |= u64(1) << (bucket % word_bits)
}

// Takes any one item out of a bucket, which has to be below `count()`.
pub inline fn Buckets.pop(edit self, bucket: Size) -> Packed? {
  claim every id: Int {
    @get(id) == if result?.id == id { none } else { (old self).get(id) }
  }

  claim if result is some(item) {
    (old self).get(item.id) == Filed { bucket, item }
  } else {
    every id: Int { @get(id)?.bucket != bucket }
  }

  if @stacks.is_empty(bucket) { return none }
  item = @stacks.pop(bucket)
  @places = proof_only(@places.without(item.id))
  @occupied[bucket / word_bits] &= ~(u64(@stacks.is_empty(bucket)) << (bucket % word_bits))
  item
}

// These are the items of a bucket, each once.
pub spec fn Buckets.is_list_of(self, bucket: Size, items: [Packed]) -> Bool {
  (every item in items { @get(item.id) == Filed { bucket, item } })
    and (every id: Int {
      @get(id)?.bucket != bucket or any item in items { item.id == id }
    })
    and every j in 0..items.size {
      every i in 0..j { items[i].id != items[j].id }
    }
}

// Returns a copy of a bucket's items.
pub fn Buckets.list(self, bucket: Size) -> List<Packed> {
  claim @is_list_of(bucket, result)

  @stacks.list(bucket)
}

// Takes all the items out of a bucket.
pub fn Buckets.drain(edit self, bucket: Size) -> List<Packed> {
  claim (old self).is_list_of(bucket, result)
  claim every id: Int {
    @get(id) == if (old self).get(id)?.bucket == bucket { none } else { (old self).get(id) }
  }

  items = @list(bucket)
  while @pop(bucket) is not none {
    invariant every id: Int {
      @get(id) == (old self).get(id) or (@get(id) is none and (old self).get(id)?.bucket == bucket)
    }
  }

  items
}

// Frees the memory of items that have been taken out, if there's much of it.
pub fn Buckets.shrink(edit self) {
  claim every id: Int { @get(id) == (old self).get(id) }

  @stacks.shrink()
}
