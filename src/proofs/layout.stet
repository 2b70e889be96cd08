// Why any order's rows are right. Most of these follow the recursion of `rows_left`.
part of layout

// Whether these may be the inputs that a step has left to build.
spec fn may_be_left(steps: [Step], order: [Int], at: Int, inputs: [Int]) -> Bool {
  is_breadth_first(steps)
    and is_order(steps, order)
    and 0 <= at < steps.size
    and every input in inputs { at < input < steps.size }
}

proof fn reaches_its_peak(
  steps: [Step],
  order: [Int],
  at: Int,
  inputs: [Int],
  base: Int,
  top: Int,
) {
  require may_be_left(steps, order, at, inputs)
  decreases (steps.size - at, inputs.size)

  spec rows = rows_left(steps, order, at, inputs, base, top)
  claim is_highest_top(steps, rows, top + peak_left(steps, order, at, inputs))

  if inputs.first() is some(first) {
    reaches_its_peak(steps, order, first, inputs_in(order, steps[first]), top, top)
    reaches_its_peak(steps, order, at, inputs[1..], base, top + steps[first].result)
  }
}

proof fn stays_above_its_base(
  steps: [Step],
  order: [Int],
  at: Int,
  inputs: [Int],
  base: Int,
  top: Int,
) {
  require may_be_left(steps, order, at, inputs), base <= top
  decreases (steps.size - at, inputs.size)

  claim every row in rows_left(steps, order, at, inputs, base, top) { base <= row.offset }

  if inputs.first() is some(first) {
    stays_above_its_base(steps, order, first, inputs_in(order, steps[first]), top, top)
    stays_above_its_base(steps, order, at, inputs[1..], base, top + steps[first].result)
  }
}

// `done` is all the rows so far. They've left intact those inputs that aren't still to be built.
proof fn inputs_are_found(
  steps: [Step],
  order: [Int],
  done: [Row],
  at: Int,
  inputs: [Int],
  base: Int,
  top: Int,
) {
  require may_be_left(steps, order, at, inputs), base <= top, all_find_their_inputs(steps, done)
  require every input in Int(steps[at].inputs_start)..steps[at].inputs_end {
    inputs.has(input) or is_intact(steps, done, input, base, top)
  }

  decreases (steps.size - at, inputs.size)

  claim all_find_their_inputs(steps, done + rows_left(steps, order, at, inputs, base, top))

  if inputs.first() is some(first) {
    branch = rows_in(steps, order, first, top)
    new_top = top + steps[first].result
    has_its_inputs(steps, order, first)
    inputs_are_found(steps, order, done, first, inputs_in(order, steps[first]), top, top)

    // The branch runs from `top` up, so it doesn't disturb the inputs that are already built.
    stays_above_its_base(steps, order, first, inputs_in(order, steps[first]), top, top)
    inputs_are_found(steps, order, done + branch, at, inputs[1..], base, new_top)
  }
}

proof fn counts_each_branch(steps: [Step], from: Int, to: Int) {
  require is_breadth_first(steps), 0 <= from <= to <= steps.size
  decreases to - from

  claim range_list(from, to).sum(at => count_steps(steps, at, at + 1))
    == count_steps(steps, from, to)

  if from < to {
    range_list_join(from, from + 1, to)
    counts_each_branch(steps, from + 1, to)
  }
}

proof fn counts_in_any_order(steps: [Step], order: [Int], at: Int) {
  require is_breadth_first(steps), is_order(steps, order), 0 <= at < steps.size

  claim count_steps(steps, at, at + 1)
    == 1 + inputs_in(order, steps[at]).sum(input => count_steps(steps, input, input + 1))

  step = steps[at]
  counts_each_branch(steps, step.inputs_start, step.inputs_end)
  permutation_sum(
    inputs_in(order, step),
    range_list(step.inputs_start, step.inputs_end),
    input => count_steps(steps, input, input + 1),
  )
}

proof fn counts_the_rows_left(
  steps: [Step],
  order: [Int],
  at: Int,
  inputs: [Int],
  base: Int,
  top: Int,
) {
  require may_be_left(steps, order, at, inputs)
  decreases (steps.size - at, inputs.size)

  claim rows_left(steps, order, at, inputs, base, top).size
    == 1 + inputs.sum(input => count_steps(steps, input, input + 1))

  if inputs.first() is some(first) {
    counts_in_any_order(steps, order, first)
    counts_the_rows_left(steps, order, first, inputs_in(order, steps[first]), top, top)
    counts_the_rows_left(steps, order, at, inputs[1..], base, top + steps[first].result)
  }
}

pub proof fn has_a_row_for_each_step(steps: [Step], order: [Int], at: Int, base: Int) {
  require is_breadth_first(steps), is_order(steps, order), 0 <= at < steps.size

  claim rows_in(steps, order, at, base).size == count_steps(steps, at, at + 1)

  counts_in_any_order(steps, order, at)
  counts_the_rows_left(steps, order, at, inputs_in(order, steps[at]), base, base)
}

// The root has a row, and any other step has one before its consumer's.
proof fn none_is_left_out(steps: [Step], rows: [Row], step: Int) {
  require is_breadth_first(steps), all_find_their_inputs(steps, rows), 0 <= step < steps.size
  require rows.size > 0, rows[rows.size - 1].step == 0
  decreases step

  claim any row in rows { row.step == step }

  if step > 0 {
    consumer = consumer_of(steps, step)
    none_is_left_out(steps, rows, consumer)
    if rows.find_where(row => row.step == consumer) is some(at) {
      prove is_intact(steps, rows[..at], step, rows[at].offset, rows[at].built_at)
    }
  }
}

// Each step has a row, and there are no rows to spare.
proof fn none_is_repeated(steps: [Step], rows: [Row]) {
  require is_breadth_first(steps), all_find_their_inputs(steps, rows), rows.size == steps.size
  require rows.size > 0, rows[rows.size - 1].step == 0

  claim has_each_step_once(steps, rows)

  ran = rows.map(row => row.step)
  prove every step in 0..steps.size { ran.has(step) } by { none_is_left_out(steps, rows, step) }
  pigeonhole(range_list(0, steps.size), step => step, ran)
}
