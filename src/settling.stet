// Orders one keeper's branches when some must wait for others, by Lawler's rule.
import ./countdown {
  Countdown, are_the_unused, are_uses, has_no_cycle, is_left, only_a_cycle_stops_it,
}
import ./graph { has_each_once }

part proofs/settling

// Whether the earlier branch doesn't wait for the later one, and either has no smaller an excess,
// or couldn't have gone in its place.
pub spec fn may_precede(
  excesses: [Int],
  waits: [List<u32>],
  order: [u32],
  earlier: Int,
  later: Int,
) -> Bool {
  require 0 <= earlier < later < order.size,
    excesses.size == waits.size,
    every branch in order { branch < waits.size }

  first = order[earlier]
  not waits[first].has(order[later])
    and (excesses[first] >= excesses[order[later]]
      or any between in earlier + 1..later + 1 { waits[order[between]].has(first) })
}

pub spec fn is_settled(excesses: [Int], waits: [List<u32>], order: [u32]) -> Bool {
  excesses.size == waits.size
    and has_each_once(order, waits.size)
    and every later in 0..order.size {
      every earlier in 0..later { may_precede(excesses, waits, order, earlier, later) }
    }
}

// The branches are numbered from 0, in the order that breaks ties. `excesses` has how far each
// one's peak exceeds its result, and `waits` has the branches that each must wait for. Returns
// their numbers in the order that they should run.
pub fn settle(excesses: [Int], waits: [List<u32>]) -> List<u32> {
  proved require excesses.size == waits.size, are_uses(waits), has_no_cycle(waits)

  claim is_settled(excesses, waits, result)
  claim never panics
  claim terminates

  all_awaited = waits.flat_map(awaited => awaited)
  var countdown = Countdown.of(u32(waits.size), all_awaited, proof_only(waits))

  // A branch is a candidate to go last once no unsettled branch waits for it.
  var candidates = Heap<u32>(), settled = List<u32>()
  while settled.size < waits.size {
    decreases waits.size - settled.size

    // Each branch so far had the least excess of those that could have gone in its place.
    invariant is_settled_so_far(excesses, waits, settled)
    invariant is_left(countdown.uses, waits, settled)
    invariant is_split(countdown.unused, settled, candidates.items())

    freed = countdown.unused[settled.size + candidates.size..]
    spec before = candidates.items()
    add_candidates(edit candidates, excesses, freed)
    proof has_all_candidates(
      countdown.uses,
      waits,
      countdown.unused,
      settled,
      before,
      candidates.items(),
    )

    spec all = candidates.items()
    last = pop_latest(edit candidates, excesses)
    proof settles_one_more(excesses, waits, countdown.uses, countdown.unused, settled, all, last)
    spec unused = countdown.unused
    countdown.remove_user(last, waits[last])
    proof stays_split(unused, countdown.unused, settled, all, last, candidates.items())
    settled.push(last)
  }

  proof is_settled_in_reverse(excesses, waits, settled)
  settled.reverse()
  settled
}

fn add_candidates(edit candidates: Heap<u32>, excesses: [Int], freed: [u32]) {
  proved require are_candidates(candidates.items(), excesses),
    every branch in freed { branch < excesses.size }

  claim are_candidates(candidates.items(), excesses)
  claim is_permutation(candidates.items(), old candidates.items() + freed)
  claim never panics

  for at, branch in freed {
    invariant are_candidates(candidates.items(), excesses)
    invariant is_permutation(candidates.items(), old candidates.items() + freed[..at])

    candidates.push(branch, (a, b) => goes_later(excesses, a, b))
  }
}

fn pop_latest(edit candidates: Heap<u32>, excesses: [Int]) -> u32 {
  proved require are_candidates(candidates.items(), excesses), candidates.size > 0

  claim are_candidates(candidates.items(), excesses)
  claim is_permutation(candidates.items() + [result], old candidates.items())
  claim (old candidates.items()).has(result)
    and every other in old candidates.items() { excesses[result] <= excesses[other] }
  claim never panics

  candidates.pop((a, b) => goes_later(excesses, a, b)) else panic("branches wait in a circle")
}

fn goes_later(excesses: [Int], a: u32, b: u32) -> Bool {
  excesses[a] < excesses[b] or (excesses[a] == excesses[b] and a > b)
}

test "with no waits, the greatest excess goes first, and ties keep their order" {
  expect settle([1, 5, 1, 5], [[], [], [], []]) == [1, 3, 0, 2]
}

test "a branch goes before those that wait for it, but not always first" {
  expect settle([0, 500, 1000, 0, 1012], [[], [], [0], [0, 0], []]) == [4, 0, 2, 1, 3]
  expect settle([9, 5, 1], [[1], [2], []]) == [2, 1, 0]
}
