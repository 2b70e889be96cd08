// Finds names in a list of them, many at a time.
//
// Each lookup in a large table misses the cache three times: for its slot, for the name's place and
// for the name's bytes. A Map waits for those one by one. Here they're prefetched, in passes.
import siphash
import ./prefetch { prefetch_distance }

// Part of a name's hash, and its position plus one. An empty slot has 0 there.
data Slot { tag: u32 = 0, number: u32 = 0 }

// Uses linear probing. The number of slots is a power of two, and at least half of them are empty.
pub type NameTable { names: [[u8]], key: HashKey, slots: List<Slot> }

// With a random key, nobody can write names that collide on purpose.
pub type HashKey = [u8; 16]

// Each holds a position in the list that was passed in.
pub data Repeated { at: Size }
pub data Missing { at: Size }

pub fn NameTable.of(names: [[u8]], key: HashKey) -> NameTable {
  require names.size <= u32.max_value()

  var slots = List.filled(2 << u64(names.size).bit_width(), Slot {})
  hashes = names.map(name => siphash.siphash13(key, 0, name))
  for at, hash in hashes {
    if hashes.get(at + prefetch_distance) is some(later) { slots.prefetch(home(slots, later)) }
    edit slot = slots[probe(slots, hash, other => names[other] == names[at])]
    if slot.number != 0 { fail Repeated { at } }
    slot = Slot { tag: tag_of(hash), number: u32(at + 1) }
  }

  NameTable { names, key, slots }
}

pub spec fn are_positions(positions: [u32], wanted: [[u8]], names: [[u8]]) -> Bool {
  positions.size == wanted.size
    and every at, position in positions { position < names.size and names[position] == wanted[at] }
}

// Returns the position of each wanted name.
pub fn NameTable.find_all(self, wanted: [[u8]]) -> List<u32> {
  // No name is taken for another, whatever their hashes are.
  claim if succeeds { are_positions(result, wanted, @names) }

  hashes = wanted.map(name => siphash.siphash13(@key, 0, name))

  // The first pass guesses by the tags alone, which is nearly always right. The second makes sure.
  guesses = List.filled_by(hashes.size, at => {
    if hashes.get(at + prefetch_distance) is some(later) { @slots.prefetch(home(@slots, later)) }
    Int(@slots[probe(@slots, hashes[at], _ => true)].number) - 1
  })

  List.filled_by(wanted.size, at => {
    if guesses.get(at + 2 * prefetch_distance) is some(later) { @names.prefetch(later) }
    if guesses.get(at + prefetch_distance) is some(later) and later >= 0 {
      @names[later].prefetch(0)
    }

    if guesses[at] >= 0 and @names[guesses[at]] == wanted[at] { return u32(guesses[at]) }
    slot = @slots[probe(@slots, hashes[at], other => @names[other] == wanted[at])]
    if slot.number == 0 { fail Missing { at } }
    slot.number - 1
  })
}

// Returns the first slot for this hash that's empty, or has its tag and a position that matches.
inline fn probe(slots: [Slot], hash: u64, matches: fn(u32) -> Bool) -> Size {
  var at = home(slots, hash)
  while slots[at].number != 0 {
    if slots[at].tag == tag_of(hash) and matches(slots[at].number - 1) { break }
    at = (at + 1) & (slots.size - 1)
  }

  at
}

fn home(slots: [Slot], hash: u64) -> Size { Int(hash & u64(slots.size - 1)) }

fn tag_of(hash: u64) -> u32 { u32(hash >> 32) }
