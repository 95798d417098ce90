import ./stacks

pub fn chunk_count(buckets: Buckets) -> Size { stacks.chunk_count(buckets.stacks) }
