// What the counts stand for, and why only a cycle stops a countdown early.
part of countdown

spec fn use_count(uses: [List<u32>], item: u32) -> Int {
  claim result >= 0 and (result > 0) == is_used(uses, item)

  uses.sum(used => used.count_of(item))
}

proof fn joining_keeps_counts(uses: [List<u32>], item: u32) {
  claim uses.flat_map(used => used).count_of(item) == use_count(uses, item)

  if uses.size > 0 { joining_keeps_counts(uses[..uses.size - 1], item) }
}

pub proof fn only_a_cycle_stops_it(left: [List<u32>], uses: [List<u32>], unused: [u32]) {
  require are_the_unused(unused, left)

  claim if is_left(left, uses, unused) and has_no_cycle(uses) { unused.size >= uses.size }

  prove every depths: List<Size> {
    if is_left(left, uses, unused) and are_depths(uses, depths) { unused.size >= uses.size }
  } by {
    reached = unused.map(item => Int(item))
    prove every item in 0..uses.size { reached.has(item) } by {
      is_reached(left, uses, unused, depths, u32(item))
    }

    pigeonhole(range_list(0, uses.size), item => item, reached)
  }
}

proof fn is_reached(
  left: [List<u32>],
  uses: [List<u32>],
  unused: [u32],
  depths: [Size],
  item: u32,
) {
  require are_the_unused(unused, left), is_left(left, uses, unused), are_depths(uses, depths)
  require item < uses.size
  decreases depths[item]

  claim unused.has(item)

  if left.find_where(used => used.has(item)) is some(user) {
    is_reached(left, uses, unused, depths, u32(user))
  }
}
