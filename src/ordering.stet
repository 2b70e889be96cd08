// Chooses the order in which each step's children are built, for the lowest possible peak.
//
// While a branch runs, the results of its earlier siblings lie beneath it. So the branches go in
// order of how far their peak exceeds the result that they leave behind, the largest first. Where
// some must wait for others, settling.stet keeps as close to that order as it can.
//
// Each branch starts at a multiple of the alignment, so its gaps are the same wherever it runs, and
// the result that it leaves behind takes up a whole number of multiples.
import ./alignment { Alignment }
import ./graph { has_each_once }
import ./listing { ByteCount }
import ./settling { is_settled, settle }
import ./tree { Step, Tree, count_steps, is_breadth_first, keeper_of, kept_in, queue_has_the_rest }
import ./waits { Waits, are_waits, waits_have_no_cycle }

part proofs/ordering

// A step, with the branches of all that it keeps.
pub data Branch {
  step: u32,
  step_count: u32,
  result: ByteCount,
  peak: ByteCount,  // From where the branch starts to the end of the highest byte that it uses.
} where result <= peak

// How far the peak exceeds the result and the gap after it. That's negative if the peak is within
// the gap. A branch that uses no bytes can't raise the peak even by going last, so its is the
// least.
fn Branch.excess(self, alignment: Alignment) -> Int {
  claim result == excess_of(self, alignment)
  claim never panics

  if @peak == 0 { 1 - alignment.bytes } else { @peak - @result - alignment.gap_after(@result) }
}

// A choice, for each step, of how to arrange its children. It's written as a list of steps, in
// which each step's range of children is rearranged.
pub spec fn is_arrangement(steps: [Step], order: [Int]) -> Bool {
  order.size == steps.size and every step in steps {
    is_permutation(kept_in(order, step), range_list(step.kept_start, step.kept_end))
  }
}

// Whether none of these branches uses the result of a later one.
pub spec fn has_inputs_first(tree: Tree, children: [Int]) -> Bool {
  every later, child in children {
    every earlier in 0..later { not tree.is_used_in(child, children[earlier]) }
  }
}

// An order that finishes one branch at a time, and runs each step after its inputs.
pub spec fn is_order(tree: Tree, order: [Int]) -> Bool {
  is_arrangement(tree.steps, order)
    and every step in tree.steps { has_inputs_first(tree, kept_in(order, step)) }
}

// How many bytes it takes to hold a result, and then `above` bytes from the next multiple on. A gap
// with nothing above it isn't used.
pub spec fn stacked(alignment: Alignment, size: ByteCount, above: Int) -> Int {
  if above == 0 { size } else { alignment.padded(size) + above }
}

// The most bytes that a step's branch holds at once, when it's run in this order.
pub spec fn peak_in(steps: [Step], alignment: Alignment, order: [Int], at: Int) -> Int {
  if 0 <= at < steps.size {
    peak_left(steps, alignment, order, at, kept_in(order, steps[at]))
  } else {
    0
  }
}

// The same, when only these children are left to build, and not counting those that are built. The
// first is built, and then its result lies beneath all the rest.
pub spec fn peak_left(
  steps: [Step],
  alignment: Alignment,
  order: [Int],
  at: Int,
  kept: [Int],
) -> Int {
  decreases (steps.size - at, kept.size)

  if not 0 <= at < steps.size { return 0 }
  first = kept.first() else return stacked(alignment, steps[at].result, steps[at].scratch)
  if not at < first < steps.size { return 0 }
  max(
    peak_left(steps, alignment, order, first, kept_in(order, steps[first])),
    stacked(alignment, steps[first].result, peak_left(steps, alignment, order, at, kept[1..])),
  )
}

// Whether even the lowest peak is 2^63 or more, once it's rounded up to a multiple.
pub spec fn is_too_large(tree: Tree, alignment: Alignment) -> Bool {
  every order: List<Int> {
    if is_order(tree, order) {
      alignment.padded(peak_in(tree.steps, alignment, order, 0)) > Int.max_value()
    }
  }
}

pub data TooLarge {}

pub spec fn steps_of(branches: [Branch]) -> [Int] { branches.map(branch => Int(branch.step)) }

// Whether a branch has its own step's result, and the right number of steps.
pub spec fn is_measured(steps: [Step], branch: Branch) -> Bool {
  branch.step < steps.size
    and branch.result == steps[branch.step].result
    and branch.step_count == count_steps(steps, branch.step, branch.step + 1)
}

// Returns a branch for each step. They're arranged as the tree's steps are, except that each step's
// range of children is in the order that they should run. So the first is the whole tree.
pub fn order_branches(tree: Tree, alignment: Alignment) -> List<Branch> {
  // The result is an order, and its first branch has that order's peak.
  claim if succeeds { is_order(tree, steps_of(result)) }
  claim if succeeds {
    result[0].peak == peak_in(tree.steps, alignment, steps_of(result), 0)
  }

  claim if succeeds {
    every branch in result { is_measured(tree.steps, branch) }
  }

  // No other order has a lower peak.
  claim if succeeds {
    every other: List<Int> {
      if is_order(tree, other) { result[0].peak <= peak_in(tree.steps, alignment, other, 0) }
    }
  }

  // Only the lowest peak decides a refusal, so no tie between orders can.
  claim fails == is_too_large(tree, alignment)
  claim never panics

  steps = tree.steps
  waits = Waits.of(tree)
  var branches = List.filled(steps.size, Branch { step: 0, step_count: 0, result: 0, peak: 0 })
  spec var by_step = branches  // The same branches, as they were before any sorting.
  for at, step in reverse steps {
    invariant branches.size == steps.size and by_step.size == steps.size
    invariant every done in at..steps.size {
      is_joined(steps[done], alignment, done, by_step, branches)
    }

    invariant every done in at..steps.size {
      if done < steps[at].kept_start { branches[done] == by_step[done] }
    }

    invariant every done in at..steps.size {
      is_best_first(tree, alignment, kept_in(branches, steps[done]))
    }

    invariant every done in at..steps.size { is_measured(steps, by_step[done]) }

    proof queue_has_the_rest(steps, at)
    proof counts_all_it_keeps(steps, by_step, step.kept_start, step.kept_end)
    spec before = branches
    spec by_step_before = by_step
    prove kept_in(branches, step) == kept_in(by_step, step)
    prove every place, child in kept_in(by_step, step) { child.step == step.kept_start + place }
    spec children = branches[step.kept_start..step.kept_end]
    prove children == by_step[step.kept_start..step.kept_end]
    prove children.sum(child => Int(child.step_count)) < u32.max_value()
    arrange(edit branches[step.kept_start..step.kept_end], tree, alignment, waits, at)
    spec arranged = branches[step.kept_start..step.kept_end]
    prove is_permutation(arranged, children) and kept_in(branches, step) == arranged
    proof permutation_sum(arranged, children, child => Int(child.step_count))
    joined = join_branches(u32(at), step, branches[step.kept_start..step.kept_end], alignment)
    prove every done in at + 1..steps.size {
      is_joined(steps[done], alignment, done, by_step, branches)
        and is_best_first(tree, alignment, kept_in(branches, steps[done]))
    } by {
      prove kept_in(branches, steps[done]) == kept_in(before, steps[done])
    }

    prove if joined is none { is_too_large(tree, alignment) } by {
      cannot_fit(tree, alignment, by_step, branches, at)
    }

    branches[at] = joined else fail TooLarge {}
    spec by_step = by_step.with_item_at(at, branches[at])
    prove kept_in(by_step, step) == kept_in(by_step_before, step)
    prove kept_in(branches, step) == arranged
    prove is_joined(step, alignment, at, by_step, branches)
    prove every done in at + 1..steps.size {
      is_joined(steps[done], alignment, done, by_step, branches)
        and is_best_first(tree, alignment, kept_in(branches, steps[done]))
    } by {
      prove kept_in(branches, steps[done]) == kept_in(before, steps[done])
      prove kept_in(by_step, steps[done]) == kept_in(by_step_before, steps[done])
    }
  }

  prove every at in 0..steps.size { is_measured(steps, branches[at]) } by {
    is_only_moved(steps, alignment, by_step, branches, at)
  }

  proof is_an_order(tree, alignment, by_step, branches)
  proof has_its_peak(steps, alignment, by_step, branches, 0)
  prove every other: List<Int> {
    if is_order(tree, other) { by_step[0].peak <= peak_in(steps, alignment, other, 0) }
  } by {
    is_lowest(tree, alignment, by_step, branches, other, 0)
  }

  // The peak fits, but it also has to once it's rounded up, since an offset can be that high.
  if alignment.add_padded(0, branches[0].peak) is none { fail TooLarge {} }
  branches
}

// Puts a step's children in their best order.
fn arrange(edit kept: [Branch], tree: Tree, alignment: Alignment, waits: Waits, keeper: Size) {
  proved require waits.are_of(tree),
    keeper < tree.steps.size,
    are_children_of(kept, tree.steps[keeper])

  claim is_permutation(kept, old kept) and is_best_first(tree, alignment, kept)
  claim never panics

  spec step = tree.steps[keeper]
  if waits.among_children(tree, keeper) is some(awaited) {
    proof waits_have_no_cycle(tree, step, awaited)
    excesses = kept.map(child => child.excess(alignment))
    places = settle(excesses, awaited)
    kept.copy_from(places.map(place => kept[place]))
    proof settled_is_best_first(tree, alignment, step, old kept, excesses, awaited, places, kept)
    proof moving_loses_none(old kept, places, kept)
  } else {
    // This is the order that `settle` would give, found faster.
    if kept.size > 1 { kept.sort_by_int(child => -child.excess(alignment)) }
  }
}

// Returns the branch that a step ends, or none if its peak doesn't fit in an Int.
fn join_branches(at: u32, step: Step, kept: [Branch], alignment: Alignment) -> Branch? {
  proved require kept.sum(child => Int(child.step_count)) < u32.max_value()

  claim never panics
  claim if result is some(branch) {
    branch.step_count == 1 + kept.sum(child => Int(child.step_count))
  }

  claim (result is none) == (stacked_peak(alignment, kept, step) > Int.max_value())
  claim if result is some(branch) {
    branch.step == at
      and branch.result == step.result
      and branch.peak == stacked_peak(alignment, kept, step)
  }

  // A step is never short of room for all that it keeps, its result and its scratch, all at once.
  claim if result is some(branch) {
    branch.peak >= kept.sum(child => Int(child.result)) + step.result + step.scratch
  }

  // Works backward from the step itself. Each child's result lies beneath all that follows it.
  var peak = try stack_on(step.result, step.scratch, alignment), step_count = u32(1)
  for position, child in reverse kept {
    // So far, it's the peak of running the children from here on, and then the step.
    invariant peak == stacked_peak(alignment, kept[position..], step)
    invariant step_count == 1 + kept[position..].sum(later => Int(later.step_count))

    peak = max(child.peak, try stack_on(child.result, peak, alignment))
    step_count += child.step_count
  }

  Branch { step: at, step_count, result: step.result, peak }
}

// Returns none if they don't fit in an Int.
fn stack_on(size: ByteCount, above: ByteCount, alignment: Alignment) -> ByteCount? {
  claim (result is none) == (stacked(alignment, size, above) > Int.max_value())
  claim if result is some(both) { both == stacked(alignment, size, above) }
  claim never panics

  if above == 0 { size } else { alignment.add_padded(above, size) }
}
