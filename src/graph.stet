// Checks that a list of steps is one build, and renumbers it so that users come before their
// inputs.
import ./countdown { Countdown }
import ./listing { ListedStep, Listing, inputs_in, is_well_formed }

const prefetch_distance = 16

// Each number is a step's position in the listing.
pub type Flaw = empty | listed_twice(user: u32, input: u32) | two_roots(u32, u32) | cycle(u32)

// The final step is first, and each other step is somewhere after all of its users.
pub type Graph {
  pub readonly steps: List<ListedStep>,
  pub readonly inputs: List<u32>,     // Positions in `steps`.
  pub readonly listed_at: List<u32>,  // Each step's position in the listing.
}

pub fn Graph.of(take listing: Listing) -> Graph {
  proved require is_well_formed(listing)

  claim never panics
  claim terminates

  if listing.steps.is_empty() { fail Flaw.empty }
  refuse_repeated_inputs(listing)

  spec uses = listing.steps.map(step => inputs_in(listing.inputs, step))
  var countdown = Countdown.of(u32(listing.steps.size), listing.inputs, proof_only(uses))
  if countdown.unused is [first, second, ..] { fail Flaw.two_roots(first, second) }

  // The unused steps are the search's queue, so a step is only reached after all of its users.
  var steps = List<ListedStep>(), inputs = List<u32>()
  steps.reserve(listing.steps.size)
  inputs.reserve(listing.inputs.size)
  while steps.size < countdown.unused.size {
    if countdown.unused.get(steps.size + prefetch_distance) is some(later) {
      listing.steps.prefetch(later)
    }

    listed = countdown.unused[steps.size]
    step = listing.steps[listed]
    inputs_start = u32(inputs.size)
    inputs.extend(step.inputs(listing.inputs))
    steps.push(ListedStep { ..step, inputs_start, inputs_end: u32(inputs.size) })
    countdown.remove_user(listed, step.inputs(listing.inputs))
  }

  listed_at = countdown.unused
  if steps.size < listing.steps.size { fail Flaw.cycle(find_cycle(listing, listed_at)) }
  positions = positions_in(listed_at)
  for edit input in inputs { input = positions[input] }
  Graph { steps, inputs, listed_at }
}

// Returns where each number is in a list that has all of `0..numbers.size`.
pub fn positions_in(numbers: [u32]) -> List<u32> {
  var positions = List.filled(numbers.size, u32(0))
  for at, number in numbers { positions[number] = u32(at) }
  positions
}

fn refuse_repeated_inputs(listing: Listing) {
  var is_listed = List.filled(listing.steps.size, false)
  for user, step in listing.steps {
    inputs = step.inputs(listing.inputs)
    for input in inputs {
      if is_listed[input] { fail Flaw.listed_twice(u32(user), input) }
      is_listed[input] = true
    }

    for input in inputs { is_listed[input] = false }
  }
}

// Returns a step that depends on itself. Every step that wasn't reached has a user that wasn't
// reached either, so following those users from one of them has to come round in a circle.
fn find_cycle(listing: Listing, reached: [u32]) -> u32 {
  proved require is_well_formed(listing), reached.size < listing.steps.size
  proved require every at in reached { at < listing.steps.size }

  claim never panics
  claim terminates

  var is_seen = List.filled(listing.steps.size, false)
  for done, at in reached {
    invariant is_seen.count(seen => not seen) >= listing.steps.size - done

    is_seen[at] = true
  }

  var user_of = List.filled(listing.steps.size, u32(0))
  for user, step in listing.steps {
    if is_seen[user] { continue }
    for input in step.inputs(listing.inputs) { user_of[input] = u32(user) }
  }

  var at = u32(is_seen.find(false) else panic("some step wasn't reached"))
  while not is_seen[at] {
    decreases is_seen.count(seen => not seen)

    is_seen[at] = true
    at = user_of[at]
  }

  at
}
