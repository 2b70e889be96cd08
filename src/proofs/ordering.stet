// Why the order has the lowest peak. For one step it's an exchange argument: moving any child ahead
// of those that exceed their results by more can't help. Induction carries that up the tree.
part of ordering

// The peak of running these branches in turn, and then the step that keeps them.
spec fn stacked_peak(kept: [Branch], step: Step) -> Int {
  first = kept.first() else return step.result + step.scratch
  max(Int(first.peak), first.result + stacked_peak(kept[1..], step))
}

// No child uses a later one. A child only comes before one with a greater excess if that one, or
// one between them, has to wait for it.
spec fn is_best_first(tree: Tree, kept: [Branch]) -> Bool {
  opaque

  every later in 0..kept.size {
    every earlier in 0..later { is_fair_pair(tree, kept, earlier, later) }
  }
}

spec fn is_fair_pair(tree: Tree, kept: [Branch], earlier: Int, later: Int) -> Bool {
  require 0 <= earlier < later < kept.size

  first = kept[earlier]
  second = kept[later]
  is_awaited = any between in earlier + 1..later + 1 {
    tree.is_used_in(first.step, kept[between].step)
  }

  not tree.is_used_in(second.step, first.step)
    and (is_awaited or first.peak - first.result >= second.peak - second.result)
}

spec fn are_best_first(tree: Tree, branches: [Branch], first: Int) -> Bool {
  0 <= first and every at in first..tree.steps.size {
    is_best_first(tree, kept_in(branches, tree.steps[at]))
  }
}

spec fn are_children_of(kept: [Branch], step: Step) -> Bool {
  kept.size == step.kept_end - step.kept_start
    and every place, child in kept { child.step == step.kept_start + place }
}

spec fn is_moved(before: [Branch], places: [u32], after: [Branch]) -> Bool {
  has_each_once(places, before.size)
    and after.size == before.size
    and every at, place in places { after[at] == before[place] }
}

proof fn settled_is_best_first(
  tree: Tree,
  step: Step,
  before: [Branch],
  excesses: [Int],
  waits: [List<u32>],
  places: [u32],
  after: [Branch],
) {
  require are_children_of(before, step),
    are_waits(tree, step, waits),
    is_settled(excesses, waits, places),
    is_moved(before, places, after)
  require every place, child in before { excesses[place] == child.peak - child.result }

  claim is_best_first(tree, after)
}

proof fn moving_loses_none(before: [Branch], places: [u32], after: [Branch]) {
  require is_moved(before, places, after)

  claim is_permutation(after, before)

  numbers = places.map(place => Int(place))
  in_order = range_list(0, before.size)
  prove every number in numbers + in_order {
    numbers.count_of(number) == in_order.count_of(number)
  } by {
    prove 0 <= number < before.size and in_order[number] == number
    prove numbers.has(number)
  }

  if before.first() is some(first) {
    permutation_map(numbers, in_order, place => before.get(place) else first)
    prove numbers.map(place => before.get(place) else first) == after
    prove in_order.map(place => before.get(place) else first) == before
  }
}

spec fn is_arranged(step: Step, by_step: [Branch], branches: [Branch]) -> Bool {
  is_permutation(kept_in(branches, step), kept_in(by_step, step))
}

// What `join_branches` has established for one step.
spec fn is_joined(step: Step, at: Int, by_step: [Branch], branches: [Branch]) -> Bool {
  kept = kept_in(branches, step)
  0 <= at < by_step.size
    and by_step[at].step == at
    and by_step[at].result == step.result
    and by_step[at].peak == stacked_peak(kept, step)
    and is_arranged(step, by_step, branches)
}

// The steps from `first` on have been joined.
spec fn are_joined(steps: [Step], by_step: [Branch], branches: [Branch], first: Int) -> Bool {
  is_breadth_first(steps)
    and by_step.size == steps.size
    and branches.size == steps.size
    and 0 <= first
    and every at in first..steps.size { is_joined(steps[at], at, by_step, branches) }
}

// Whether each of these is the branch of a step that comes after `at`.
spec fn are_below(kept: [Branch], at: Int, by_step: [Branch]) -> Bool {
  every child in kept {
    at < child.step < by_step.size and child == by_step[child.step]
  }
}

proof fn keeps_the_same_steps(steps: [Step], by_step: [Branch], branches: [Branch], at: Int) {
  require 0 <= at < steps.size, are_joined(steps, by_step, branches, at + 1)
  require is_arranged(steps[at], by_step, branches)

  claim are_below(kept_in(branches, steps[at]), at, by_step)
  claim kept_in(steps_of(branches), steps[at]) == steps_of(kept_in(branches, steps[at]))
  claim is_permutation(
    steps_of(kept_in(branches, steps[at])),
    range_list(steps[at].kept_start, steps[at].kept_end),
  )

  step = steps[at]
  prove steps_of(kept_in(by_step, step)) == range_list(step.kept_start, step.kept_end)
}

proof fn counts_all_it_keeps(steps: [Step], by_step: [Branch], from: Int, to: Int) {
  require is_breadth_first(steps), 0 <= from <= to <= by_step.size, by_step.size == steps.size
  require every at in from..to { by_step[at].step == at and is_measured(steps, by_step[at]) }
  decreases to - from

  claim by_step[from..to].sum(child => Int(child.step_count)) == count_steps(steps, from, to)

  if from < to { counts_all_it_keeps(steps, by_step, from + 1, to) }
}

proof fn is_only_moved(steps: [Step], by_step: [Branch], branches: [Branch], at: Int) {
  require are_joined(steps, by_step, branches, 0), 0 <= at < steps.size, branches[0] == by_step[0]

  claim branches[at].step < steps.size and branches[at] == by_step[branches[at].step]

  if at > 0 {
    keeper = keeper_of(steps, at)
    keeps_the_same_steps(steps, by_step, branches, keeper)
  }
}

proof fn best_has_inputs_first(tree: Tree, kept: [Branch]) {
  require is_best_first(tree, kept)

  claim has_inputs_first(tree, steps_of(kept))
}

proof fn is_an_order(tree: Tree, by_step: [Branch], branches: [Branch]) {
  require are_joined(tree.steps, by_step, branches, 0), are_best_first(tree, branches, 0)

  claim is_order(tree, steps_of(branches))

  steps = tree.steps
  prove every at, step in steps { has_inputs_first(tree, kept_in(steps_of(branches), step)) } by {
    keeps_the_same_steps(steps, by_step, branches, at)
    best_has_inputs_first(tree, kept_in(branches, step))
  }

  prove every at in 0..steps.size {
    is_permutation(
      kept_in(steps_of(branches), steps[at]),
      range_list(steps[at].kept_start, steps[at].kept_end),
    )
  } by {
    keeps_the_same_steps(steps, by_step, branches, at)
  }
}

proof fn has_its_peak(steps: [Step], by_step: [Branch], branches: [Branch], at: Int) {
  require are_joined(steps, by_step, branches, 0), 0 <= at < steps.size
  decreases steps.size - at

  claim by_step[at].peak == peak_in(steps, steps_of(branches), at)

  kept = kept_in(branches, steps[at])
  keeps_the_same_steps(steps, by_step, branches, at)
  prove every child in kept {
    child.result == steps[child.step].result
      and child.peak == peak_in(steps, steps_of(branches), child.step)
  } by {
    has_its_peak(steps, by_step, branches, child.step)
  }

  same_order_same_peak(steps, steps_of(branches), at, kept)
}

proof fn same_order_same_peak(steps: [Step], order: [Int], at: Int, kept: [Branch]) {
  require 0 <= at < steps.size
  require every child in kept {
    at < child.step < steps.size
      and child.result == steps[child.step].result
      and child.peak == peak_in(steps, order, child.step)
  }

  claim stacked_peak(kept, steps[at]) == peak_left(steps, order, at, steps_of(kept))

  if kept.size > 0 { same_order_same_peak(steps, order, at, kept[1..]) }
}

proof fn is_lowest(tree: Tree, by_step: [Branch], branches: [Branch], other: [Int], at: Int) {
  require 0 <= at < tree.steps.size, are_joined(tree.steps, by_step, branches, at + 1)
  require are_best_first(tree, branches, at)
  require is_arranged(tree.steps[at], by_step, branches), is_order(tree, other)
  decreases tree.steps.size - at

  claim stacked_peak(kept_in(branches, tree.steps[at]), tree.steps[at])
    <= peak_in(tree.steps, other, at)

  kept = kept_in(branches, tree.steps[at])
  keeps_the_same_steps(tree.steps, by_step, branches, at)
  prove every child in kept {
    child.result == tree.steps[child.step].result
      and child.peak <= peak_in(tree.steps, other, child.step)
  } by {
    is_lowest(tree, by_step, branches, other, child.step)
  }

  beats_any_arrangement(tree, other, at, kept, kept_in(other, tree.steps[at]))
}

proof fn beats_any_arrangement(tree: Tree, other: [Int], at: Int, ours: [Branch], theirs: [Int]) {
  require 0 <= at < tree.steps.size,
    is_best_first(tree, ours),
    has_inputs_first(tree, theirs),
    is_permutation(steps_of(ours), theirs)
  require every child in ours {
    at < child.step < tree.steps.size
      and child.result == tree.steps[child.step].result
      and child.peak <= peak_in(tree.steps, other, child.step)
  }

  decreases theirs.size

  claim stacked_peak(ours, tree.steps[at]) <= peak_left(tree.steps, other, at, theirs)

  if theirs.size > 0 {
    if steps_of(ours).find(theirs[0]) is some(chosen) {
      stays_best_first(tree, ours, chosen)
      going_first_is_no_better(tree, ours, tree.steps[at], chosen)
      beats_any_arrangement(tree, other, at, ours.without(chosen), theirs[1..])
    }
  }
}

proof fn cannot_fit(tree: Tree, by_step: [Branch], branches: [Branch], at: Int) {
  require 0 <= at < tree.steps.size, are_joined(tree.steps, by_step, branches, at + 1)
  require are_best_first(tree, branches, at)
  require is_arranged(tree.steps[at], by_step, branches)
  require stacked_peak(kept_in(branches, tree.steps[at]), tree.steps[at]) > Int.max_value()

  claim never_fits(tree, 0)

  prove every order: List<Int> {
    if is_order(tree, order) { peak_in(tree.steps, order, 0) > Int.max_value() }
  } by {
    is_lowest(tree, by_step, branches, order, at)
    no_branch_exceeds_the_tree(tree.steps, order, at)
  }
}

proof fn no_branch_exceeds_the_tree(steps: [Step], order: [Int], at: Int) {
  require is_breadth_first(steps), is_arrangement(steps, order), 0 <= at < steps.size
  decreases at

  claim peak_in(steps, order, at) <= peak_in(steps, order, 0)

  if at > 0 {
    keeper = keeper_of(steps, at)
    has_all_it_keeps(steps, order, keeper)
    no_child_exceeds_its_keeper(steps, order, keeper, kept_in(order, steps[keeper]), at)
    no_branch_exceeds_the_tree(steps, order, keeper)
  }
}

pub proof fn has_all_it_keeps(steps: [Step], order: [Int], at: Int) {
  require is_breadth_first(steps), is_arrangement(steps, order), 0 <= at < steps.size

  spec kept = kept_in(order, steps[at])
  claim every child in kept { steps[at].kept_start <= child < steps[at].kept_end }
  claim every child in kept { at < child < steps.size }
  claim every child in Int(steps[at].kept_start)..steps[at].kept_end { kept.has(child) }

  listed = range_list(steps[at].kept_start, steps[at].kept_end)
  prove every child in Int(steps[at].kept_start)..steps[at].kept_end { kept.has(child) } by {
    prove listed[child - steps[at].kept_start] == child
  }
}

proof fn no_child_exceeds_its_keeper(
  steps: [Step],
  order: [Int],
  at: Int,
  kept: [Int],
  chosen: Int,
) {
  require 0 <= at < steps.size, kept.has(chosen)
  require every child in kept { at < child < steps.size }

  claim peak_in(steps, order, chosen) <= peak_left(steps, order, at, kept)

  if kept[0] != chosen {
    no_child_exceeds_its_keeper(steps, order, at, kept[1..], chosen)
  }
}

spec fn could_go_first(tree: Tree, kept: [Branch], chosen: Int) -> Bool {
  0 <= chosen < kept.size
    and every earlier in 0..chosen { not tree.is_used_in(kept[earlier].step, kept[chosen].step) }
}

proof fn stays_best_first(tree: Tree, kept: [Branch], chosen: Int) {
  require is_best_first(tree, kept), could_go_first(tree, kept, chosen)

  claim is_best_first(tree, kept.without(chosen))
}

// The exchange argument.
proof fn going_first_is_no_better(tree: Tree, kept: [Branch], step: Step, chosen: Int) {
  require is_best_first(tree, kept), could_go_first(tree, kept, chosen)

  spec rest_peak = stacked_peak(kept.without(chosen), step)
  claim stacked_peak(kept, step) <= max(Int(kept[chosen].peak), kept[chosen].result + rest_peak)
  claim chosen == 0 or kept[chosen].peak <= kept[chosen].result + rest_peak

  if chosen > 0 { going_first_is_no_better(tree, kept[1..], step, chosen - 1) }
}
