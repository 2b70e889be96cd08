// A loop over scattered memory asks for the item that's this many ahead, so that it waits for many
// cache misses at a time.
pub const prefetch_distance = 16
