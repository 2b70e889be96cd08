// Orders one keeper's branches when some must wait for others, by Lawler's rule.
import ./countdown { Countdown }

// The branches are numbered from 0, in the order that breaks ties. `excesses` has how far each
// one's peak exceeds its result, and `waits` has the branches that each must wait for. Returns
// their numbers in the order that they should run.
pub fn settle(excesses: [Int], waits: [List<u32>]) -> List<u32> {
  var countdown =
    Countdown.of(u32(waits.size), waits.flat_map(awaited => awaited), proof_only(waits))

  // A branch is a candidate to go last once no unsettled branch waits for it.
  var candidates = Heap<u32>(), settled = List<u32>()
  while settled.size < waits.size {
    for branch in countdown.unused[settled.size + candidates.size..] {
      candidates.push(branch, (a, b) => goes_later(excesses, a, b))
    }

    last =
      candidates.pop((a, b) => goes_later(excesses, a, b)) else panic("branches wait in a circle")
    countdown.remove_user(last, waits[last])
    settled.push(last)
  }

  settled.reverse()
  settled
}

fn goes_later(excesses: [Int], a: u32, b: u32) -> Bool {
  excesses[a] < excesses[b] or (excesses[a] == excesses[b] and a > b)
}

test "with no waits, the greatest excess goes first, and ties keep their order" {
  expect settle([1, 5, 1, 5], [[], [], [], []]) == [1, 3, 0, 2]
}

test "a branch goes before those that wait for it, but not always first" {
  expect settle([0, 500, 1000, 0, 1012], [[], [], [0], [0, 0], []]) == [4, 0, 2, 1, 3]
  expect settle([9, 5, 1], [[1], [2], []]) == [2, 1, 0]
}
