// Why the order has the lowest peak. For one step it's an exchange argument: moving any child ahead
// of those that exceed their results by more can't help. Induction carries that up the tree.
part of ordering

// The peak of running these branches in turn, and then the step that keeps them.
spec fn stacked_peak(alignment: Alignment, kept: [Branch], step: Step) -> Int {
  first = kept.first() else return stacked(alignment, step.result, step.scratch)
  max(Int(first.peak), stacked(alignment, first.result, stacked_peak(alignment, kept[1..], step)))
}

// If a peak of 0 counts as this, then every result adds just its padded size to the peak above it.
spec fn reach(peak: Int, alignment: Alignment) -> Int {
  if peak == 0 { 1 - alignment.bytes } else { peak }
}

spec fn excess_of(branch: Branch, alignment: Alignment) -> Int {
  reach(branch.peak, alignment) - alignment.padded(branch.result)
}

// No child uses a later one. A child only comes before one with a greater excess if that one, or
// one between them, has to wait for it.
spec fn is_best_first(tree: Tree, alignment: Alignment, kept: [Branch]) -> Bool {
  opaque

  every later in 0..kept.size {
    every earlier in 0..later { is_fair_pair(tree, alignment, kept, earlier, later) }
  }
}

spec fn is_fair_pair(
  tree: Tree,
  alignment: Alignment,
  kept: [Branch],
  earlier: Int,
  later: Int,
) -> Bool {
  require 0 <= earlier < later < kept.size

  first = kept[earlier]
  second = kept[later]
  is_awaited = any between in earlier + 1..later + 1 {
    tree.is_used_in(first.step, kept[between].step)
  }

  not tree.is_used_in(second.step, first.step)
    and (is_awaited or excess_of(first, alignment) >= excess_of(second, alignment))
}

spec fn are_best_first(tree: Tree, alignment: Alignment, branches: [Branch], first: Int) -> Bool {
  0 <= first and every at in first..tree.steps.size {
    is_best_first(tree, alignment, kept_in(branches, tree.steps[at]))
  }
}

spec fn are_children_of(kept: [Branch], step: Step) -> Bool {
  kept.size == step.kept_end - step.kept_start
    and every place, child in kept { child.step == step.kept_start + place }
}

spec fn is_moved(before: [Branch], places: [u32], after: [Branch]) -> Bool {
  has_each_once(places, before.size)
    and after.size == before.size
    and every at, place in places { after[at] == before[place] }
}

proof fn settled_is_best_first(
  tree: Tree,
  alignment: Alignment,
  step: Step,
  before: [Branch],
  excesses: [Int],
  waits: [List<u32>],
  places: [u32],
  after: [Branch],
) {
  require are_children_of(before, step),
    are_waits(tree, step, waits),
    is_settled(excesses, waits, places),
    is_moved(before, places, after)
  require every place, child in before { excesses[place] == excess_of(child, alignment) }

  claim is_best_first(tree, alignment, after)
}

proof fn moving_loses_none(before: [Branch], places: [u32], after: [Branch]) {
  require is_moved(before, places, after)

  claim is_permutation(after, before)

  numbers = places.map(place => Int(place))
  in_order = range_list(0, before.size)
  prove every number in numbers + in_order {
    numbers.count_of(number) == in_order.count_of(number)
  } by {
    prove 0 <= number < before.size and in_order[number] == number
    prove numbers.has(number)
  }

  if before.first() is some(first) {
    permutation_map(numbers, in_order, place => before.get(place) else first)
    prove numbers.map(place => before.get(place) else first) == after
    prove in_order.map(place => before.get(place) else first) == before
  }
}

spec fn is_arranged(step: Step, by_step: [Branch], branches: [Branch]) -> Bool {
  is_permutation(kept_in(branches, step), kept_in(by_step, step))
}

// What `join_branches` has established for one step.
spec fn is_joined(
  step: Step,
  alignment: Alignment,
  at: Int,
  by_step: [Branch],
  branches: [Branch],
) -> Bool {
  kept = kept_in(branches, step)
  0 <= at < by_step.size
    and by_step[at].step == at
    and by_step[at].result == step.result
    and by_step[at].peak == stacked_peak(alignment, kept, step)
    and is_arranged(step, by_step, branches)
}

// The steps from `first` on have been joined.
spec fn are_joined(
  steps: [Step],
  alignment: Alignment,
  by_step: [Branch],
  branches: [Branch],
  first: Int,
) -> Bool {
  is_breadth_first(steps)
    and by_step.size == steps.size
    and branches.size == steps.size
    and 0 <= first
    and every at in first..steps.size { is_joined(steps[at], alignment, at, by_step, branches) }
}

// Whether each of these is the branch of a step that comes after `at`.
spec fn are_below(kept: [Branch], at: Int, by_step: [Branch]) -> Bool {
  every child in kept {
    at < child.step < by_step.size and child == by_step[child.step]
  }
}

proof fn keeps_the_same_steps(
  steps: [Step],
  alignment: Alignment,
  by_step: [Branch],
  branches: [Branch],
  at: Int,
) {
  require 0 <= at < steps.size, are_joined(steps, alignment, by_step, branches, at + 1)
  require is_arranged(steps[at], by_step, branches)

  claim are_below(kept_in(branches, steps[at]), at, by_step)
  claim kept_in(steps_of(branches), steps[at]) == steps_of(kept_in(branches, steps[at]))
  claim is_permutation(
    steps_of(kept_in(branches, steps[at])),
    range_list(steps[at].kept_start, steps[at].kept_end),
  )

  step = steps[at]
  prove steps_of(kept_in(by_step, step)) == range_list(step.kept_start, step.kept_end)
}

proof fn counts_all_it_keeps(steps: [Step], by_step: [Branch], from: Int, to: Int) {
  require is_breadth_first(steps), 0 <= from <= to <= by_step.size, by_step.size == steps.size
  require every at in from..to { by_step[at].step == at and is_measured(steps, by_step[at]) }
  decreases to - from

  claim by_step[from..to].sum(child => Int(child.step_count)) == count_steps(steps, from, to)

  if from < to { counts_all_it_keeps(steps, by_step, from + 1, to) }
}

proof fn is_only_moved(
  steps: [Step],
  alignment: Alignment,
  by_step: [Branch],
  branches: [Branch],
  at: Int,
) {
  require are_joined(steps, alignment, by_step, branches, 0),
    0 <= at < steps.size,
    branches[0] == by_step[0]

  claim branches[at].step < steps.size and branches[at] == by_step[branches[at].step]

  if at > 0 {
    keeper = keeper_of(steps, at)
    keeps_the_same_steps(steps, alignment, by_step, branches, keeper)
  }
}

proof fn best_has_inputs_first(tree: Tree, alignment: Alignment, kept: [Branch]) {
  require is_best_first(tree, alignment, kept)

  claim has_inputs_first(tree, steps_of(kept))
}

proof fn is_an_order(tree: Tree, alignment: Alignment, by_step: [Branch], branches: [Branch]) {
  require are_joined(tree.steps, alignment, by_step, branches, 0),
    are_best_first(tree, alignment, branches, 0)

  claim is_order(tree, steps_of(branches))

  steps = tree.steps
  prove every at, step in steps { has_inputs_first(tree, kept_in(steps_of(branches), step)) } by {
    keeps_the_same_steps(steps, alignment, by_step, branches, at)
    best_has_inputs_first(tree, alignment, kept_in(branches, step))
  }

  prove every at in 0..steps.size {
    is_permutation(
      kept_in(steps_of(branches), steps[at]),
      range_list(steps[at].kept_start, steps[at].kept_end),
    )
  } by {
    keeps_the_same_steps(steps, alignment, by_step, branches, at)
  }
}

proof fn has_its_peak(
  steps: [Step],
  alignment: Alignment,
  by_step: [Branch],
  branches: [Branch],
  at: Int,
) {
  require are_joined(steps, alignment, by_step, branches, 0), 0 <= at < steps.size
  decreases steps.size - at

  claim by_step[at].peak == peak_in(steps, alignment, steps_of(branches), at)

  kept = kept_in(branches, steps[at])
  keeps_the_same_steps(steps, alignment, by_step, branches, at)
  prove every child in kept {
    child.result == steps[child.step].result
      and child.peak == peak_in(steps, alignment, steps_of(branches), child.step)
  } by {
    has_its_peak(steps, alignment, by_step, branches, child.step)
  }

  same_order_same_peak(steps, alignment, steps_of(branches), at, kept)
}

proof fn same_order_same_peak(
  steps: [Step],
  alignment: Alignment,
  order: [Int],
  at: Int,
  kept: [Branch],
) {
  require 0 <= at < steps.size
  require every child in kept {
    at < child.step < steps.size
      and child.result == steps[child.step].result
      and child.peak == peak_in(steps, alignment, order, child.step)
  }

  claim stacked_peak(alignment, kept, steps[at])
    == peak_left(steps, alignment, order, at, steps_of(kept))

  if kept.size > 0 { same_order_same_peak(steps, alignment, order, at, kept[1..]) }
}

proof fn is_lowest(
  tree: Tree,
  alignment: Alignment,
  by_step: [Branch],
  branches: [Branch],
  other: [Int],
  at: Int,
) {
  require 0 <= at < tree.steps.size, are_joined(tree.steps, alignment, by_step, branches, at + 1)
  require are_best_first(tree, alignment, branches, at)
  require is_arranged(tree.steps[at], by_step, branches), is_order(tree, other)
  decreases tree.steps.size - at

  claim stacked_peak(alignment, kept_in(branches, tree.steps[at]), tree.steps[at])
    <= peak_in(tree.steps, alignment, other, at)

  kept = kept_in(branches, tree.steps[at])
  keeps_the_same_steps(tree.steps, alignment, by_step, branches, at)
  prove every child in kept {
    child.result == tree.steps[child.step].result
      and child.peak <= peak_in(tree.steps, alignment, other, child.step)
  } by {
    is_lowest(tree, alignment, by_step, branches, other, child.step)
  }

  beats_any_arrangement(tree, alignment, other, at, kept, kept_in(other, tree.steps[at]))
}

proof fn beats_any_arrangement(
  tree: Tree,
  alignment: Alignment,
  other: [Int],
  at: Int,
  ours: [Branch],
  theirs: [Int],
) {
  require 0 <= at < tree.steps.size,
    is_best_first(tree, alignment, ours),
    has_inputs_first(tree, theirs),
    is_permutation(steps_of(ours), theirs)
  require every child in ours {
    at < child.step < tree.steps.size
      and child.result == tree.steps[child.step].result
      and child.peak <= peak_in(tree.steps, alignment, other, child.step)
  }

  decreases theirs.size

  claim stacked_peak(alignment, ours, tree.steps[at])
    <= peak_left(tree.steps, alignment, other, at, theirs)

  if theirs.size > 0 {
    if steps_of(ours).find(theirs[0]) is some(chosen) {
      stays_best_first(tree, alignment, ours, chosen)
      going_first_is_no_better(tree, alignment, ours, tree.steps[at], chosen)
      beats_any_arrangement(tree, alignment, other, at, ours.without(chosen), theirs[1..])
    }
  }
}

proof fn cannot_fit(
  tree: Tree,
  alignment: Alignment,
  by_step: [Branch],
  branches: [Branch],
  at: Int,
) {
  require 0 <= at < tree.steps.size, are_joined(tree.steps, alignment, by_step, branches, at + 1)
  require are_best_first(tree, alignment, branches, at)
  require is_arranged(tree.steps[at], by_step, branches)
  require stacked_peak(alignment, kept_in(branches, tree.steps[at]), tree.steps[at])
    > Int.max_value()

  claim is_too_large(tree, alignment)

  prove every order: List<Int> {
    if is_order(tree, order) { peak_in(tree.steps, alignment, order, 0) > Int.max_value() }
  } by {
    is_lowest(tree, alignment, by_step, branches, order, at)
    no_branch_exceeds_the_tree(tree.steps, alignment, order, at)
  }
}

proof fn no_branch_exceeds_the_tree(steps: [Step], alignment: Alignment, order: [Int], at: Int) {
  require is_breadth_first(steps), is_arrangement(steps, order), 0 <= at < steps.size
  decreases at

  claim peak_in(steps, alignment, order, at) <= peak_in(steps, alignment, order, 0)

  if at > 0 {
    keeper = keeper_of(steps, at)
    has_all_it_keeps(steps, order, keeper)
    no_child_exceeds_its_keeper(steps, alignment, order, keeper, kept_in(order, steps[keeper]), at)
    no_branch_exceeds_the_tree(steps, alignment, order, keeper)
  }
}

pub proof fn has_all_it_keeps(steps: [Step], order: [Int], at: Int) {
  require is_breadth_first(steps), is_arrangement(steps, order), 0 <= at < steps.size

  spec kept = kept_in(order, steps[at])
  claim every child in kept { steps[at].kept_start <= child < steps[at].kept_end }
  claim every child in kept { at < child < steps.size }
  claim every child in Int(steps[at].kept_start)..steps[at].kept_end { kept.has(child) }

  children = range_list(steps[at].kept_start, steps[at].kept_end)
  prove every child in Int(steps[at].kept_start)..steps[at].kept_end { kept.has(child) } by {
    prove children[child - steps[at].kept_start] == child
  }
}

proof fn no_child_exceeds_its_keeper(
  steps: [Step],
  alignment: Alignment,
  order: [Int],
  at: Int,
  kept: [Int],
  chosen: Int,
) {
  require 0 <= at < steps.size, kept.has(chosen)
  require every child in kept { at < child < steps.size }

  claim peak_in(steps, alignment, order, chosen) <= peak_left(steps, alignment, order, at, kept)

  if kept[0] != chosen {
    no_child_exceeds_its_keeper(steps, alignment, order, at, kept[1..], chosen)
  }
}

spec fn could_go_first(tree: Tree, kept: [Branch], chosen: Int) -> Bool {
  0 <= chosen < kept.size
    and every earlier in 0..chosen { not tree.is_used_in(kept[earlier].step, kept[chosen].step) }
}

proof fn stays_best_first(tree: Tree, alignment: Alignment, kept: [Branch], chosen: Int) {
  require is_best_first(tree, alignment, kept), could_go_first(tree, kept, chosen)

  claim is_best_first(tree, alignment, kept.without(chosen))
}

// The exchange argument.
proof fn going_first_is_no_better(
  tree: Tree,
  alignment: Alignment,
  kept: [Branch],
  step: Step,
  chosen: Int,
) {
  require is_best_first(tree, alignment, kept), could_go_first(tree, kept, chosen)

  spec rest_peak = stacked_peak(alignment, kept.without(chosen), step)
  claim stacked_peak(alignment, kept, step)
    <= max(Int(kept[chosen].peak), stacked(alignment, kept[chosen].result, rest_peak))
  claim chosen == 0 or excess_of(kept[chosen], alignment) <= reach(rest_peak, alignment)

  if chosen > 0 {
    going_first_is_no_better(tree, alignment, kept[1..], step, chosen - 1)
  }
}
