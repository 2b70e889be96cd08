// Why the heap always has just the branches that could go last.
part of settling

spec fn are_candidates(heap: [u32], excesses: [Int]) -> Bool {
  (every branch in heap { branch < excesses.size })
    and is_heap(heap, (a, b) => is_later(excesses, a, b))
}

spec fn is_later(excesses: [Int], a: u32, b: u32) -> Bool {
  a < excesses.size
    and b < excesses.size
    and (excesses[a] < excesses[b] or (excesses[a] == excesses[b] and a > b))
}

// Whether each of the first unused branches is either settled or in the heap.
spec fn is_split(unused: [u32], settled: [u32], heap: [u32]) -> Bool {
  count = settled.size + heap.size
  count <= unused.size and is_permutation(settled + heap, unused[..count])
}

// Whether a branch that isn't one of the first `count` to be settled waits for this one.
spec fn is_awaited(waits: [List<u32>], settled: [u32], count: Int, branch: u32) -> Bool {
  any waiter, awaited in waits {
    awaited.has(branch) and every at in 0..count { settled[at] != waiter }
  }
}

// `settled` runs from last to first.
spec fn is_settled_so_far(excesses: [Int], waits: [List<u32>], settled: [u32]) -> Bool {
  opaque

  excesses.size == waits.size
    and settled.all_distinct(branch => Int(branch))
    and every at, branch in settled {
      branch < waits.size and not is_awaited(waits, settled, at, branch) and every other: u32 {
        other >= waits.size
          or (any earlier in 0..at { settled[earlier] == other })
          or is_awaited(waits, settled, at, other)
          or excesses[branch] <= excesses[other]
      }
    }
}

proof fn has_all_candidates(
  left: [List<u32>],
  waits: [List<u32>],
  unused: [u32],
  settled: [u32],
  before: [u32],
  heap: [u32],
) {
  require are_the_unused(unused, left),
    is_left(left, waits, settled),
    has_no_cycle(waits),
    settled.size < waits.size
  require is_split(unused, settled, before),
    is_permutation(heap, before + unused[settled.size + before.size..])

  claim is_permutation(settled + heap, unused) and heap.size > 0

  if heap.size == 0 { only_a_cycle_stops_it(left, waits, unused) }
}

proof fn stays_split(
  unused: [u32],
  longer: [u32],
  settled: [u32],
  heap: [u32],
  last: u32,
  rest: [u32],
) {
  require is_permutation(settled + heap, unused),
    is_permutation(rest + [last], heap),
    unused.is_prefix_of(longer)

  claim is_split(longer, settled + [last], rest)
}

proof fn settles_one_more(
  excesses: [Int],
  waits: [List<u32>],
  left: [List<u32>],
  unused: [u32],
  settled: [u32],
  heap: [u32],
  last: u32,
) {
  require is_settled_so_far(excesses, waits, settled),
    are_the_unused(unused, left),
    is_left(left, waits, settled)
  require is_permutation(settled + heap, unused), heap.has(last), last < excesses.size
  require every other in heap { other < excesses.size and excesses[last] <= excesses[other] }

  claim is_settled_so_far(excesses, waits, settled + [last])
  claim left[last] == waits[last] and is_left(left.with_item_at(last, []), waits, settled + [last])
}

proof fn is_settled_in_reverse(excesses: [Int], waits: [List<u32>], settled: [u32]) {
  require is_settled_so_far(excesses, waits, settled), settled.size >= waits.size

  claim is_settled(excesses, waits, settled.reversed())

  pigeonhole_in_range(settled, branch => Int(branch), 0, waits.size)
}
