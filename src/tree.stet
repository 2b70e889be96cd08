// Checks that a list of steps is one tree, and renumbers it so that later passes need no recursion.
import ./listing { ByteCount, ListedStep, Listing, inputs_in, is_well_formed }

part proofs/tree

// A step keeps its children's results in place until it finishes, and then slides its own over
// them.
pub data Step {
  result: ByteCount,
  scratch: ByteCount,
  // Its children are a range of the tree's steps.
  kept_start: u32,
  kept_end: u32,
}

pub fn Step.kept_count(self) -> Int { Int(@kept_end) - Int(@kept_start) }

pub fn Step.keeps(self, other: u32) -> Bool { @kept_start <= other < @kept_end }

pub spec fn kept_in<T: Exact>(items: [T], step: Step) -> [T] {
  if step.kept_start <= step.kept_end <= items.size {
    items[step.kept_start..step.kept_end]
  } else {
    []
  }
}

// The steps' ranges of children follow one another from 1 to `end`, with no gap or overlap.
pub spec fn kept_cover(steps: [Step], end: Int) -> Bool {
  last = steps.last() else return end == 1
  steps[0].kept_start == 1 and last.kept_end == end and every at, step in steps {
    1 <= step.kept_start <= step.kept_end <= end
      and (at == 0 or step.kept_start == steps[at - 1].kept_end)
      and every earlier in 0..at { steps[earlier].kept_end <= step.kept_start }
  }
}

// Each number is a step's position in the listing.
pub type NotATree = empty | used_twice(u32) | two_roots(u32, u32) | cycle(u32)

// Whether this step is never an input, and every other is an input exactly once.
pub spec fn is_root(listing: Listing, root: Int) -> Bool {
  0 <= root < listing.steps.size
    and listing.inputs.all_distinct(number => Int(number))
    and every step in 0..listing.steps.size {
      (step != root) == any input in listing.inputs { input == step }
    }
}

// Whether each input is deeper than its consumer. No depths can be so if there's a cycle.
pub spec fn are_depths(listing: Listing, depths: [Size]) -> Bool {
  depths.size == listing.steps.size and every at, step in listing.steps {
    every input in inputs_in(listing.inputs, step) {
      input < depths.size and depths[input] > depths[at]
    }
  }
}

pub spec fn is_one_tree(listing: Listing) -> Bool {
  (any root in 0..listing.steps.size { is_root(listing, root) })
    and any depths: List<Size> { are_depths(listing, depths) }
}

// The steps in breadth-first order. The root is first, and each step's inputs are side by side,
// somewhere after it. So a backward loop meets inputs before their consumer, and a forward loop
// meets the consumer first.
pub type Tree {
  pub readonly steps: List<Step>,
  pub readonly listed_at: List<u32>,  // Each step's position in the listing.
}
  claim 0 < @steps.size <= u32.max_value() and is_breadth_first(@steps)

// Each step but the first is an input of exactly one step, which comes before it.
pub spec fn is_breadth_first(steps: [Step]) -> Bool {
  kept_cover(steps, steps.size) and every at, step in steps { at < step.kept_start }
}

// How many steps there are in the branches that end at `from..to`.
pub spec fn count_steps(steps: [Step], from: Int, to: Int) -> Int {
  decreases steps.size - from

  claim result >= 0

  if not 0 <= from < to <= steps.size or steps[from].kept_start <= from { return 0 }
  beneath = count_steps(steps, steps[from].kept_start, steps[from].kept_end)
  1 + beneath + count_steps(steps, from + 1, to)
}

// Whether a step of a tree has a listed step's sizes, and the same inputs in the same order.
pub spec fn is_as_listed(
  step: Step,
  listed: ListedStep,
  listed_at: [u32],
  listing: Listing,
) -> Bool {
  step.result == listed.result
    and step.scratch == listed.scratch
    and kept_in(listed_at, step) == inputs_in(listing.inputs, listed)
}

// Whether these are the numbers in `0..count`, in any order.
pub spec fn has_each_once(numbers: [u32], count: Int) -> Bool {
  numbers.size == count
    and numbers.all_distinct(number => Int(number))
    and (every number in numbers { number < count })
    and every wanted in 0..count {
      any number in numbers { number == wanted }
    }
}

pub fn Tree.of(listing: Listing) -> Tree {
  proved require is_well_formed(listing)

  // Every tree is accepted, and nothing else is.
  claim succeeds == is_one_tree(listing)
  claim never panics
  claim terminates

  // The tree has each listed step once, with its own sizes and inputs.
  claim if succeeds { result.steps.size == listing.steps.size }
  claim if succeeds { has_each_once(result.listed_at, listing.steps.size) }
  claim if succeeds {
    every at, step in result.steps {
      is_as_listed(step, listing.steps[result.listed_at[at]], result.listed_at, listing)
    }
  }

  if listing.steps.is_empty() { fail NotATree.empty }
  root = find_root(listing)

  // `listed_at` is also the search's queue. No step is used twice, so none joins it twice.
  var steps = List<Step>(), listed_at: List<u32> = [root]
  steps.reserve(listing.steps.size)
  listed_at.reserve(listing.steps.size)
  while steps.size < listed_at.size {
    decreases listing.steps.size - steps.size

    // The steps so far are as they were listed, and their inputs have all joined the queue.
    invariant is_searching(listing, steps, listed_at)
    invariant listed_at.all_distinct(number => Int(number)) and listed_at.size <= listing.steps.size

    proof inputs_are_new(listing, steps, listed_at)
    step = listing.steps[listed_at[steps.size]]
    kept_start = u32(listed_at.size)
    for input in listing.inputs[step.inputs_start..step.inputs_end] { listed_at.push(input) }
    steps.push(Step {
      result: step.result,
      scratch: step.scratch,
      kept_start,
      kept_end: u32(listed_at.size),
    })
  }

  proof pigeonhole_in_range(listed_at, number => Int(number), 0, listing.steps.size)
  prove every depths: List<Size> {
    if are_depths(listing, depths) { steps.size >= listing.steps.size }
  } by {
    all_are_reached(listing, steps, listed_at, depths)
  }

  if steps.size < listing.steps.size { fail NotATree.cycle(find_cycle(listing, listed_at)) }
  proof has_no_cycle(listing, steps, listed_at)
  Tree { steps, listed_at }
}

// Returns the only step that isn't an input, after checking that no step is an input twice.
fn find_root(listing: Listing) -> u32 {
  proved require is_well_formed(listing), listing.steps.size > 0

  claim if succeeds { is_root(listing, result) }
  claim if fails {
    every step in 0..listing.steps.size { not is_root(listing, step) }
  }

  var is_used = List.filled(listing.steps.size, false)
  for at, input in listing.inputs {
    invariant every step, used in is_used {
      used == any earlier in 0..at { listing.inputs[earlier] == step }
    }

    if is_used[input] { fail NotATree.used_twice(input) }
    is_used[input] = true
  }

  root = is_used.find(false) else fail NotATree.cycle(find_cycle(listing, []))
  if is_used[root + 1..].find(false) is some(gap) {
    fail NotATree.two_roots(u32(root), u32(root + 1 + gap))
  }

  u32(root)
}

// Returns a step that depends on itself. Every step that the root doesn't reach has a consumer that
// it doesn't reach either, so following consumers from one of them has to come round in a circle.
fn find_cycle(listing: Listing, reached: [u32]) -> u32 {
  proved require is_well_formed(listing), reached.size < listing.steps.size
  proved require every at in reached { at < listing.steps.size }

  claim never panics
  claim terminates

  var consumer = List.filled(listing.steps.size, u32(0))
  for at, step in listing.steps {
    for input in listing.inputs[step.inputs_start..step.inputs_end] { consumer[input] = u32(at) }
  }

  var is_seen = List.filled(listing.steps.size, false)
  for done, at in reached {
    invariant is_seen.count(seen => not seen) >= listing.steps.size - done

    is_seen[at] = true
  }

  var at = u32(is_seen.find(false) else panic("some step wasn't reached"))
  while not is_seen[at] {
    decreases is_seen.count(seen => not seen)

    is_seen[at] = true
    at = consumer[at]
  }

  at
}
