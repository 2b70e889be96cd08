// Why the order has the lowest peak. For one step it's an exchange argument: moving any input ahead
// of those that exceed their results by more can't help. Induction carries that up the tree.
part of ordering

// The peak of running these branches in turn, and then the step that consumes them.
spec fn stacked_peak(inputs: [Branch], step: Step) -> Int {
  first = inputs.first() else return step.result + step.scratch
  max(Int(first.peak), first.result + stacked_peak(inputs[1..], step))
}

spec fn is_best_first(inputs: [Branch]) -> Bool {
  every later in 0..inputs.size {
    every earlier in 0..later {
      inputs[earlier].peak - inputs[earlier].result >= inputs[later].peak - inputs[later].result
    }
  }
}

spec fn is_arranged(step: Step, by_step: [Branch], branches: [Branch]) -> Bool {
  inputs = inputs_in(branches, step)
  is_permutation(inputs, inputs_in(by_step, step)) and is_best_first(inputs)
}

// What `join_branches` has established for one step.
spec fn is_joined(step: Step, at: Int, by_step: [Branch], branches: [Branch]) -> Bool {
  inputs = inputs_in(branches, step)
  0 <= at < by_step.size
    and by_step[at].step == at
    and by_step[at].result == step.result
    and by_step[at].peak == stacked_peak(inputs, step)
    and is_arranged(step, by_step, branches)
}

// The steps from `first` on have been joined.
spec fn are_joined(steps: [Step], by_step: [Branch], branches: [Branch], first: Int) -> Bool {
  is_breadth_first(steps)
    and by_step.size == steps.size
    and branches.size == steps.size
    and 0 <= first
    and every at in first..steps.size { is_joined(steps[at], at, by_step, branches) }
}

// Whether each of these is the branch of a step that comes after `at`.
spec fn are_below(inputs: [Branch], at: Int, by_step: [Branch]) -> Bool {
  every input in inputs {
    at < input.step < by_step.size and input == by_step[input.step]
  }
}

proof fn inputs_are_kept(steps: [Step], by_step: [Branch], branches: [Branch], at: Int) {
  require 0 <= at < steps.size, are_joined(steps, by_step, branches, at + 1)
  require is_arranged(steps[at], by_step, branches)

  claim are_below(inputs_in(branches, steps[at]), at, by_step)
  claim inputs_in(steps_of(branches), steps[at]) == steps_of(inputs_in(branches, steps[at]))
  claim is_permutation(
    steps_of(inputs_in(branches, steps[at])),
    range_list(steps[at].inputs_start, steps[at].inputs_end),
  )

  step = steps[at]
  prove steps_of(inputs_in(by_step, step)) == range_list(step.inputs_start, step.inputs_end)
}

proof fn counts_its_inputs(steps: [Step], by_step: [Branch], from: Int, to: Int) {
  require is_breadth_first(steps), 0 <= from <= to <= by_step.size, by_step.size == steps.size
  require every at in from..to { by_step[at].step == at and is_measured(steps, by_step[at]) }
  decreases to - from

  claim by_step[from..to].sum(input => Int(input.step_count)) == count_steps(steps, from, to)

  if from < to { counts_its_inputs(steps, by_step, from + 1, to) }
}

proof fn is_only_moved(steps: [Step], by_step: [Branch], branches: [Branch], at: Int) {
  require are_joined(steps, by_step, branches, 0), 0 <= at < steps.size, branches[0] == by_step[0]

  claim branches[at].step < steps.size and branches[at] == by_step[branches[at].step]

  if at > 0 {
    consumer = consumer_of(steps, at)
    inputs_are_kept(steps, by_step, branches, consumer)
  }
}

proof fn is_an_order(steps: [Step], by_step: [Branch], branches: [Branch]) {
  require are_joined(steps, by_step, branches, 0)

  claim is_order(steps, steps_of(branches))

  prove every at in 0..steps.size {
    is_permutation(
      inputs_in(steps_of(branches), steps[at]),
      range_list(steps[at].inputs_start, steps[at].inputs_end),
    )
  } by {
    inputs_are_kept(steps, by_step, branches, at)
  }
}

proof fn has_its_peak(steps: [Step], by_step: [Branch], branches: [Branch], at: Int) {
  require are_joined(steps, by_step, branches, 0), 0 <= at < steps.size
  decreases steps.size - at

  claim by_step[at].peak == peak_in(steps, steps_of(branches), at)

  inputs = inputs_in(branches, steps[at])
  inputs_are_kept(steps, by_step, branches, at)
  prove every input in inputs {
    input.result == steps[input.step].result
      and input.peak == peak_in(steps, steps_of(branches), input.step)
  } by {
    has_its_peak(steps, by_step, branches, input.step)
  }

  same_order_same_peak(steps, steps_of(branches), at, inputs)
}

proof fn same_order_same_peak(steps: [Step], order: [Int], at: Int, inputs: [Branch]) {
  require 0 <= at < steps.size
  require every input in inputs {
    at < input.step < steps.size
      and input.result == steps[input.step].result
      and input.peak == peak_in(steps, order, input.step)
  }

  claim stacked_peak(inputs, steps[at]) == peak_left(steps, order, at, steps_of(inputs))

  if inputs.size > 0 { same_order_same_peak(steps, order, at, inputs[1..]) }
}

proof fn is_lowest(steps: [Step], by_step: [Branch], branches: [Branch], other: [Int], at: Int) {
  require 0 <= at < steps.size, are_joined(steps, by_step, branches, at + 1)
  require is_arranged(steps[at], by_step, branches), is_order(steps, other)
  decreases steps.size - at

  claim stacked_peak(inputs_in(branches, steps[at]), steps[at]) <= peak_in(steps, other, at)

  inputs = inputs_in(branches, steps[at])
  inputs_are_kept(steps, by_step, branches, at)
  prove every input in inputs {
    input.result == steps[input.step].result and input.peak <= peak_in(steps, other, input.step)
  } by {
    is_lowest(steps, by_step, branches, other, input.step)
  }

  beats_any_arrangement(steps, other, at, inputs, inputs_in(other, steps[at]))
}

proof fn beats_any_arrangement(
  steps: [Step],
  other: [Int],
  at: Int,
  ours: [Branch],
  theirs: [Int],
) {
  require 0 <= at < steps.size, is_best_first(ours), is_permutation(steps_of(ours), theirs)
  require every input in ours {
    at < input.step < steps.size
      and input.result == steps[input.step].result
      and input.peak <= peak_in(steps, other, input.step)
  }

  decreases theirs.size

  claim stacked_peak(ours, steps[at]) <= peak_left(steps, other, at, theirs)

  if theirs.size > 0 {
    if steps_of(ours).find(theirs[0]) is some(chosen) {
      going_first_is_no_better(ours, steps[at], chosen)
      beats_any_arrangement(steps, other, at, ours.without(chosen), theirs[1..])
    }
  }
}

proof fn cannot_fit(steps: [Step], by_step: [Branch], branches: [Branch], at: Int) {
  require 0 <= at < steps.size, are_joined(steps, by_step, branches, at + 1)
  require is_arranged(steps[at], by_step, branches)
  require stacked_peak(inputs_in(branches, steps[at]), steps[at]) > Int.max_value()

  claim never_fits(steps, 0)

  prove every order: List<Int> {
    if is_order(steps, order) { peak_in(steps, order, 0) > Int.max_value() }
  } by {
    is_lowest(steps, by_step, branches, order, at)
    no_branch_exceeds_the_tree(steps, order, at)
  }
}

proof fn no_branch_exceeds_the_tree(steps: [Step], order: [Int], at: Int) {
  require is_breadth_first(steps), is_order(steps, order), 0 <= at < steps.size
  decreases at

  claim peak_in(steps, order, at) <= peak_in(steps, order, 0)

  if at > 0 {
    consumer = consumer_of(steps, at)
    has_its_inputs(steps, order, consumer)
    no_input_exceeds_its_consumer(steps, order, consumer, inputs_in(order, steps[consumer]), at)
    no_branch_exceeds_the_tree(steps, order, consumer)
  }
}

pub proof fn has_its_inputs(steps: [Step], order: [Int], at: Int) {
  require is_breadth_first(steps), is_order(steps, order), 0 <= at < steps.size

  spec inputs = inputs_in(order, steps[at])
  claim every input in inputs { steps[at].inputs_start <= input < steps[at].inputs_end }
  claim every input in inputs { at < input < steps.size }
  claim every input in Int(steps[at].inputs_start)..steps[at].inputs_end { inputs.has(input) }

  listed = range_list(steps[at].inputs_start, steps[at].inputs_end)
  prove every input in Int(steps[at].inputs_start)..steps[at].inputs_end { inputs.has(input) } by {
    prove listed[input - steps[at].inputs_start] == input
  }
}

proof fn no_input_exceeds_its_consumer(
  steps: [Step],
  order: [Int],
  at: Int,
  inputs: [Int],
  chosen: Int,
) {
  require 0 <= at < steps.size, inputs.has(chosen)
  require every input in inputs { at < input < steps.size }

  claim peak_in(steps, order, chosen) <= peak_left(steps, order, at, inputs)

  if inputs[0] != chosen {
    no_input_exceeds_its_consumer(steps, order, at, inputs[1..], chosen)
  }
}

proof fn stacked_peak_only_grows(inputs: [Branch], step: Step) {
  claim stacked_peak(inputs, step)
    >= inputs.sum(input => Int(input.result)) + step.result + step.scratch
  claim every i in 0..inputs.size + 1 {
    stacked_peak(inputs[i..], step) <= stacked_peak(inputs, step)
  }

  if inputs.size > 0 { stacked_peak_only_grows(inputs[1..], step) }
}

// The exchange argument.
proof fn going_first_is_no_better(inputs: [Branch], step: Step, chosen: Int) {
  require is_best_first(inputs), 0 <= chosen < inputs.size

  claim stacked_peak(inputs, step) <= max(
    Int(inputs[chosen].peak),
    inputs[chosen].result + stacked_peak(inputs.without(chosen), step),
  )

  if chosen > 0 { going_first_is_no_better(inputs[1..], step, chosen - 1) }
}
