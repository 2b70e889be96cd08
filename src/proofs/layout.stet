// Why any order's rows are right. Most of these follow the recursion of `rows_left`.
part of layout

// Whether these may be the children that a step has left to build.
spec fn may_be_left(steps: [Step], order: [Int], at: Int, kept: [Int]) -> Bool {
  is_breadth_first(steps)
    and is_order(steps, order)
    and 0 <= at < steps.size
    and every child in kept { at < child < steps.size }
}

proof fn reaches_its_peak(steps: [Step], order: [Int], at: Int, kept: [Int], base: Int, top: Int) {
  require may_be_left(steps, order, at, kept)
  decreases (steps.size - at, kept.size)

  spec rows = rows_left(steps, order, at, kept, base, top)
  claim is_highest_top(steps, rows, top + peak_left(steps, order, at, kept))

  if kept.first() is some(first) {
    reaches_its_peak(steps, order, first, kept_in(order, steps[first]), top, top)
    reaches_its_peak(steps, order, at, kept[1..], base, top + steps[first].result)
  }
}

proof fn stays_above_its_base(
  steps: [Step],
  order: [Int],
  at: Int,
  kept: [Int],
  base: Int,
  top: Int,
) {
  require may_be_left(steps, order, at, kept), base <= top
  decreases (steps.size - at, kept.size)

  claim every row in rows_left(steps, order, at, kept, base, top) { base <= row.offset }

  if kept.first() is some(first) {
    stays_above_its_base(steps, order, first, kept_in(order, steps[first]), top, top)
    stays_above_its_base(steps, order, at, kept[1..], base, top + steps[first].result)
  }
}

// `done` is all the rows so far. They've left intact those inputs that aren't still to be built.
proof fn inputs_are_found(
  steps: [Step],
  order: [Int],
  done: [Row],
  at: Int,
  kept: [Int],
  base: Int,
  top: Int,
) {
  require may_be_left(steps, order, at, kept), base <= top, all_find_their_inputs(steps, done)
  require every child in Int(steps[at].kept_start)..steps[at].kept_end {
    kept.has(child) or is_intact(steps, done, child, base, top)
  }

  decreases (steps.size - at, kept.size)

  claim all_find_their_inputs(steps, done + rows_left(steps, order, at, kept, base, top))

  if kept.first() is some(first) {
    branch = rows_in(steps, order, first, top)
    new_top = top + steps[first].result
    has_all_it_keeps(steps, order, first)
    inputs_are_found(steps, order, done, first, kept_in(order, steps[first]), top, top)

    // The branch runs from `top` up, so it doesn't disturb the inputs that are already built.
    stays_above_its_base(steps, order, first, kept_in(order, steps[first]), top, top)
    inputs_are_found(steps, order, done + branch, at, kept[1..], base, new_top)
  }
}

proof fn counts_each_branch(steps: [Step], from: Int, to: Int) {
  require is_breadth_first(steps), 0 <= from <= to <= steps.size
  decreases to - from

  claim range_list(from, to).sum(at => count_steps(steps, at, at + 1))
    == count_steps(steps, from, to)

  if from < to {
    range_list_join(from, from + 1, to)
    counts_each_branch(steps, from + 1, to)
  }
}

proof fn counts_in_any_order(steps: [Step], order: [Int], at: Int) {
  require is_breadth_first(steps), is_order(steps, order), 0 <= at < steps.size

  claim count_steps(steps, at, at + 1)
    == 1 + kept_in(order, steps[at]).sum(child => count_steps(steps, child, child + 1))

  step = steps[at]
  counts_each_branch(steps, step.kept_start, step.kept_end)
  permutation_sum(
    kept_in(order, step),
    range_list(step.kept_start, step.kept_end),
    child => count_steps(steps, child, child + 1),
  )
}

proof fn counts_the_rows_left(
  steps: [Step],
  order: [Int],
  at: Int,
  kept: [Int],
  base: Int,
  top: Int,
) {
  require may_be_left(steps, order, at, kept)
  decreases (steps.size - at, kept.size)

  claim rows_left(steps, order, at, kept, base, top).size
    == 1 + kept.sum(child => count_steps(steps, child, child + 1))

  if kept.first() is some(first) {
    counts_in_any_order(steps, order, first)
    counts_the_rows_left(steps, order, first, kept_in(order, steps[first]), top, top)
    counts_the_rows_left(steps, order, at, kept[1..], base, top + steps[first].result)
  }
}

pub proof fn has_a_row_for_each_step(steps: [Step], order: [Int], at: Int, base: Int) {
  require is_breadth_first(steps), is_order(steps, order), 0 <= at < steps.size

  claim rows_in(steps, order, at, base).size == count_steps(steps, at, at + 1)

  counts_in_any_order(steps, order, at)
  counts_the_rows_left(steps, order, at, kept_in(order, steps[at]), base, base)
}

// The root has a row, and any other step has one before its consumer's.
proof fn none_is_left_out(steps: [Step], rows: [Row], step: Int) {
  require is_breadth_first(steps), all_find_their_inputs(steps, rows), 0 <= step < steps.size
  require rows.size > 0, rows[rows.size - 1].step == 0
  decreases step

  claim any row in rows { row.step == step }

  if step > 0 {
    keeper = keeper_of(steps, step)
    none_is_left_out(steps, rows, keeper)
    if rows.find_where(row => row.step == keeper) is some(at) {
      prove is_intact(steps, rows[..at], step, rows[at].offset, rows[at].built_at)
    }
  }
}

// Each step has a row, and there are no rows to spare.
proof fn none_is_repeated(steps: [Step], rows: [Row]) {
  require is_breadth_first(steps), all_find_their_inputs(steps, rows), rows.size == steps.size
  require rows.size > 0, rows[rows.size - 1].step == 0

  claim has_each_step_once(steps, rows)

  ran = rows.map(row => row.step)
  prove every step in 0..steps.size { ran.has(step) } by { none_is_left_out(steps, rows, step) }
  pigeonhole(range_list(0, steps.size), step => step, ran)
}
