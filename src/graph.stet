// Checks that a list of steps is one build, and renumbers it with users before their inputs.
import ./countdown {
  Countdown, are_the_unused, are_uses, has_no_cycle, is_left, is_used, only_a_cycle_stops_it,
}
import ./listing { ListedStep, Listing, inputs_cover, inputs_in, is_well_formed, user_at }
import ./prefetch { prefetch_distance }

part proofs/graph

// Each number is a step's position in the listing.
pub type Flaw =
  | empty
  | repeated_input(user: u32, input: u32)
  | two_final_steps(u32, u32)
  | cycle(u32)

// Each step's inputs.
pub spec fn uses_of(listing: Listing) -> [List<u32>] {
  listing.steps.map(step => inputs_in(listing.inputs, step))
}

// Whether this step is never an input, and every other step is.
pub spec fn is_final_step(uses: [List<u32>], final: u32) -> Bool {
  final < uses.size and every step: u32 {
    if step < uses.size { is_used(uses, step) == (step != final) }
  }
}

pub spec fn repeats_no_input(listing: Listing) -> Bool {
  every step in listing.steps {
    inputs_in(listing.inputs, step).all_distinct(input => Int(input))
  }
}

pub spec fn is_one_build(listing: Listing) -> Bool {
  repeats_no_input(listing)
    and has_no_cycle(uses_of(listing))
    and any final: u32 { is_final_step(uses_of(listing), final) }
}

// Whether these are the numbers in `0..count`, in any order.
pub spec fn has_each_once(numbers: [u32], count: Int) -> Bool {
  numbers.size == count
    and numbers.all_distinct(number => Int(number))
    and (every number in numbers { number < count })
    and every wanted in 0..count {
      any number in numbers { number == wanted }
    }
}

// Whether `items` are `originals` under new numbers, where `old_numbers` has the old one for each.
pub spec fn is_renumbered(items: [u32], originals: [u32], old_numbers: [u32]) -> Bool {
  items.size == originals.size
    and every at, item in items { old_numbers.get(item) == originals[at] }
}

// The final step is first, and each other step is somewhere after all of its users.
pub type Graph {
  pub readonly steps: List<ListedStep>,
  pub readonly inputs: List<u32>,     // Positions in `steps`.
  pub readonly listed_at: List<u32>,  // Each step's position in the listing.
}
  claim 0 < @steps.size <= u32.max_value() and @listed_at.size == @steps.size
  claim inputs_cover(@steps, @inputs.size)
  claim every user, step in @steps {
    every input in inputs_in(@inputs, step) { user < input < @steps.size }
  }
  claim every step in @steps { inputs_in(@inputs, step).all_distinct(input => Int(input)) }
  claim every step: u32 { @inputs.has(step) == (0 < step < @steps.size) }

pub spec fn Graph.is_input(self, input: Int, user: Int) -> Bool {
  step = @steps.get(user) else return false
  any named in inputs_in(@inputs, step) { named == input }
}

pub fn Graph.of(take listing: Listing) -> Graph {
  proved require is_well_formed(listing)

  // Every build is accepted, and nothing else is.
  claim succeeds == is_one_build(listing)
  claim never panics
  claim terminates

  // The graph has each listed step once, with its own sizes and inputs.
  claim if succeeds { result.steps.size == listing.steps.size }
  claim if succeeds { has_each_once(result.listed_at, listing.steps.size) }
  claim if succeeds {
    every at, step in result.steps {
      listed = listing.steps[result.listed_at[at]]
      step.result == listed.result
        and step.scratch == listed.scratch
        and is_renumbered(
          inputs_in(result.inputs, step),
          inputs_in(listing.inputs, listed),
          result.listed_at,
        )
    }
  }

  if listing.steps.is_empty() { fail Flaw.empty }
  refuse_repeated_inputs(listing)

  spec uses = uses_of(listing)
  proof uses_are_the_inputs(listing)
  var countdown = Countdown.of(u32(listing.steps.size), listing.inputs, proof_only(uses))
  spec final_steps = countdown.unused
  prove every final in final_steps {
    final_steps.has(final) and final < uses.size and not is_used(uses, final)
  }

  if countdown.unused is [first, second, ..] { fail Flaw.two_final_steps(first, second) }

  // The unused steps are the search's queue, so a step is only reached after all of its users.
  var steps = List<ListedStep>(), inputs = List<u32>()
  steps.reserve(listing.steps.size)
  inputs.reserve(listing.inputs.size)
  while steps.size < countdown.unused.size {
    decreases listing.steps.size - steps.size

    // The steps so far are as they were listed, and none is an input of a later one.
    invariant steps.size <= countdown.unused.size
    invariant are_copied(listing, steps, inputs, countdown.unused[..steps.size])
    invariant every input in inputs { input < listing.steps.size }
    invariant has_users_first(uses, countdown.unused[..steps.size])
    invariant is_left(countdown.uses, uses, countdown.unused[..steps.size])
    invariant inputs.size + countdown.uses.sum(used => used.size) == listing.inputs.size

    if countdown.unused.get(steps.size + prefetch_distance) is some(later) {
      listing.steps.prefetch(later)
    }

    listed = countdown.unused[steps.size]
    step = listing.steps[listed]
    spec done = countdown.unused[..steps.size]
    prove not done.has(listed) and countdown.unused.has(listed)
    proof can_come_next(countdown.uses, uses, done, listed)
    proof copies_one_more(listing, steps, inputs, done, listed)
    inputs_start = u32(inputs.size)
    inputs.extend(step.inputs(listing.inputs))
    steps.push(ListedStep { ..step, inputs_start, inputs_end: u32(inputs.size) })
    countdown.remove_user(listed, step.inputs(listing.inputs))
    prove countdown.unused[..steps.size] == done + [listed]
  }

  listed_at = countdown.unused
  proof only_a_cycle_stops_it(countdown.uses, uses, listed_at)
  if steps.size < listing.steps.size { fail Flaw.cycle(find_cycle(listing, listed_at)) }
  prove listed_at[..steps.size] == listed_at
  prove every listed in listed_at { listed_at.has(listed) and listed < listing.steps.size }
  proof pigeonhole_in_range(listed_at, number => Int(number), 0, listing.steps.size)
  spec copied = inputs
  positions = positions_in(listed_at)
  for edit input in inputs { input = positions[input] }
  proof is_sorted_graph(listing, steps, copied, listed_at, positions, inputs)
  proof has_one_final_step(uses, listed_at, final_steps)
  proof has_depths(uses, listed_at, positions)
  prove every step: u32 { inputs.has(step) == (0 < step < steps.size) } by {
    is_still_used(listing, steps, copied, listed_at, positions, inputs, step)
  }

  Graph { steps, inputs, listed_at }
}

pub spec fn are_inverses(numbers: [u32], positions: [u32]) -> Bool {
  numbers.size == positions.size
    and (every at, number in numbers { number < positions.size and positions[number] == at })
    and every number, at in positions { at < numbers.size and numbers[at] == number }
}

// Returns where each number is in a list that has all of `0..numbers.size`.
pub fn positions_in(numbers: [u32]) -> List<u32> {
  proved require numbers.size <= u32.max_value(), has_each_once(numbers, numbers.size)

  claim are_inverses(numbers, result)
  claim never panics

  var positions = List.filled(numbers.size, u32(0))
  for at, number in numbers { positions[number] = u32(at) }

  positions
}

fn refuse_repeated_inputs(listing: Listing) {
  proved require is_well_formed(listing)

  claim succeeds == repeats_no_input(listing)
  claim never panics

  var is_named = List.filled(listing.steps.size, false)
  for user, step in listing.steps {
    inputs = step.inputs(listing.inputs)
    for at, input in inputs {
      invariant is_named.size == listing.steps.size
        and inputs[..at].all_distinct(other => Int(other))
      invariant every other, flag in is_named {
        flag == any earlier in 0..at { inputs[earlier] == other }
      }

      if is_named[input] { fail Flaw.repeated_input(u32(user), input) }
      is_named[input] = true
    }

    for at, input in inputs {
      invariant every other, flag in is_named {
        if flag {
          any later in at..inputs.size { inputs[later] == other }
        }
      }

      is_named[input] = false
    }
  }
}

// Returns a step that depends on itself. Every step that wasn't reached has a user that wasn't
// reached either, so following those users from one of them has to come round in a circle.
fn find_cycle(listing: Listing, reached: [u32]) -> u32 {
  proved require is_well_formed(listing), reached.size < listing.steps.size
  proved require every at in reached { at < listing.steps.size }

  claim never panics
  claim terminates

  var is_seen = List.filled(listing.steps.size, false)
  for done, at in reached {
    invariant is_seen.count(seen => not seen) >= listing.steps.size - done

    is_seen[at] = true
  }

  var user_of = List.filled(listing.steps.size, u32(0))
  for user, step in listing.steps {
    if is_seen[user] { continue }
    for input in step.inputs(listing.inputs) { user_of[input] = u32(user) }
  }

  var at = u32(is_seen.find(false) else panic("some step wasn't reached"))
  while not is_seen[at] {
    decreases is_seen.count(seen => not seen)

    is_seen[at] = true
    at = user_of[at]
  }

  at
}
