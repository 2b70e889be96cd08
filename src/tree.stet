// Checks that a list of steps is one tree, and renumbers it so that later passes need no recursion.

pub type ByteCount = Int where it >= 0

pub data Step {
  result: ByteCount,
  scratch: ByteCount,
  // The step's inputs are a range: of `inputs` in a Listing, and of `steps` in a Tree.
  inputs_start: u32,
  inputs_end: u32,
}

pub fn Step.input_count(self) -> Int { Int(@inputs_end) - Int(@inputs_start) }

// Whether a step of a Tree has the one at this position as an input.
pub fn Step.consumes(self, other: u32) -> Bool { @inputs_start <= other < @inputs_end }

// Steps in the order that the user wrote them. Each item of `inputs` is a position in `steps`.
pub data Listing { steps: List<Step> = [], inputs: List<u32> = [] }

// Each number is a step's position in the listing.
pub type NotATree = empty | used_twice(u32) | two_roots(u32, u32) | cycle(u32)

// The steps in breadth-first order. The root is first, and each step's inputs are side by side,
// somewhere after it. So a backward loop meets inputs before their consumer, and a forward loop
// meets the consumer first.
pub type Tree {
  pub readonly steps: List<Step>,
  pub readonly listed_at: List<u32>,  // Each step's position in the listing.
}
  claim @steps.size > 0 and is_breadth_first(@steps)

// Each step's inputs come after it, and after the inputs of every earlier step.
pub spec fn is_breadth_first(steps: [Step]) -> Bool {
  every at, step in steps {
    at < step.inputs_start <= step.inputs_end <= steps.size
      and every earlier in 0..at { steps[earlier].inputs_end <= step.inputs_start }
  }
}

pub fn Tree.of(listing: Listing) -> Tree {
  if listing.steps.is_empty() { fail NotATree.empty }
  root = find_root(listing)

  // `listed_at` is also the search's queue. No step is used twice, so none joins it twice.
  var steps = List<Step>(), listed_at: List<u32> = [root]
  steps.reserve(listing.steps.size)
  listed_at.reserve(listing.steps.size)
  while steps.size < listed_at.size {
    invariant every at in 0..steps.size {
      every earlier in 0..at { steps[earlier].inputs_end <= steps[at].inputs_start }
    }

    step = listing.steps[listed_at[steps.size]]
    inputs_start = u32(listed_at.size)
    for input in listing.inputs[step.inputs_start..step.inputs_end] { listed_at.push(input) }
    steps.push(Step { ..step, inputs_start, inputs_end: u32(listed_at.size) })
  }

  if steps.size < listing.steps.size { fail NotATree.cycle(find_cycle(listing, listed_at)) }
  Tree { steps, listed_at }
}

// Returns the only step that isn't an input, after checking that no step is an input twice.
fn find_root(listing: Listing) -> u32 {
  var is_used = List.filled(listing.steps.size, false)
  for input in listing.inputs {
    if is_used[input] { fail NotATree.used_twice(input) }
    is_used[input] = true
  }

  root = is_used.find(false) else fail NotATree.cycle(find_cycle(listing, []))
  if is_used[root + 1..].find(false) is some(gap) {
    fail NotATree.two_roots(u32(root), u32(root + 1 + gap))
  }

  u32(root)
}

// Returns a step that depends on itself. Every step that the root doesn't reach has a consumer that
// it doesn't reach either, so following consumers from one of them has to come round in a circle.
fn find_cycle(listing: Listing, reached: [u32]) -> u32 {
  var consumer = List.filled(listing.steps.size, u32(0))
  for at, step in listing.steps {
    for input in listing.inputs[step.inputs_start..step.inputs_end] { consumer[input] = u32(at) }
  }

  var is_seen = List.filled(listing.steps.size, false)
  for at in reached { is_seen[at] = true }
  var at = u32(is_seen.find(false) else panic("some step wasn't reached"))
  while not is_seen[at] {
    is_seen[at] = true
    at = consumer[at]
  }

  at
}
