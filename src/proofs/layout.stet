// Why any order's rows are right. Most of these follow the recursion of `rows_left`.
part of layout

// Whether these may be the children that a step has left to build.
spec fn may_be_left(steps: [Step], order: [Int], at: Int, kept: [Int]) -> Bool {
  is_breadth_first(steps)
    and is_arrangement(steps, order)
    and 0 <= at < steps.size
    and every child in kept { at < child < steps.size }
}

proof fn reaches_its_peak(
  steps: [Step],
  alignment: Alignment,
  order: [Int],
  at: Int,
  kept: [Int],
  base: Int,
  top: Int,
) {
  require may_be_left(steps, order, at, kept), top >= 0
  decreases (steps.size - at, kept.size)

  spec rows = rows_left(steps, alignment, order, at, kept, base, top)
  spec peak = peak_left(steps, alignment, order, at, kept)
  claim peak >= 0 and is_highest_end(steps, alignment, rows, if peak == 0 { 0 } else { top + peak })

  // No top is more than a gap above that.
  spec limit = if peak == 0 { top } else { top + peak + alignment.bytes - 1 }
  claim every row in rows { top_of(steps, alignment, row) <= limit }

  if kept.first() is some(first) {
    reaches_its_peak(steps, alignment, order, first, kept_in(order, steps[first]), top, top)
    reaches_its_peak(
      steps,
      alignment,
      order,
      at,
      kept[1..],
      base,
      top + alignment.padded(steps[first].result),
    )
  }
}

proof fn stays_aligned(
  steps: [Step],
  alignment: Alignment,
  order: [Int],
  at: Int,
  kept: [Int],
  base: Int,
  top: Int,
) {
  require may_be_left(steps, order, at, kept),
    top >= 0,
    alignment.divides(base),
    alignment.divides(top)
  decreases (steps.size - at, kept.size)

  claim are_aligned(steps, alignment, rows_left(steps, alignment, order, at, kept, base, top))

  if kept.first() is some(first) {
    size = alignment.padded(steps[first].result)
    stays_aligned(steps, alignment, order, first, kept_in(order, steps[first]), top, top)
    stays_aligned(steps, alignment, order, at, kept[1..], base, top + size)
  }
}

proof fn stays_above_its_base(
  steps: [Step],
  alignment: Alignment,
  order: [Int],
  at: Int,
  kept: [Int],
  base: Int,
  top: Int,
) {
  require may_be_left(steps, order, at, kept), base <= top
  decreases (steps.size - at, kept.size)

  claim every row in rows_left(steps, alignment, order, at, kept, base, top) { base <= row.base }

  if kept.first() is some(first) {
    stays_above_its_base(steps, alignment, order, first, kept_in(order, steps[first]), top, top)
    stays_above_its_base(
      steps,
      alignment,
      order,
      at,
      kept[1..],
      base,
      top + alignment.padded(steps[first].result),
    )
  }
}

// `done` is all the rows so far. They've left intact those children that aren't still to be built.
proof fn children_are_found(
  steps: [Step],
  alignment: Alignment,
  order: [Int],
  done: [Row],
  at: Int,
  kept: [Int],
  base: Int,
  top: Int,
) {
  require may_be_left(steps, order, at, kept), base <= top, all_find_their_children(steps, done)
  require every child in Int(steps[at].kept_start)..steps[at].kept_end {
    kept.has(child) or is_intact(steps, done, child, base, top)
  }

  decreases (steps.size - at, kept.size)

  claim all_find_their_children(
    steps,
    done + rows_left(steps, alignment, order, at, kept, base, top),
  )

  if kept.first() is some(first) {
    branch = rows_in(steps, alignment, order, first, top)
    new_top = top + alignment.padded(steps[first].result)
    has_all_it_keeps(steps, order, first)
    children_are_found(steps, alignment, order, done, first, kept_in(order, steps[first]), top, top)

    // The branch runs from `top` up, so it doesn't disturb the children that are already built.
    stays_above_its_base(steps, alignment, order, first, kept_in(order, steps[first]), top, top)
    children_are_found(steps, alignment, order, done + branch, at, kept[1..], base, new_top)
  }
}

proof fn counts_each_branch(steps: [Step], from: Int, to: Int) {
  require is_breadth_first(steps), 0 <= from <= to <= steps.size
  decreases to - from

  claim range_list(from, to).sum(at => count_steps(steps, at, at + 1))
    == count_steps(steps, from, to)

  if from < to {
    range_list_join(from, from + 1, to)
    counts_each_branch(steps, from + 1, to)
  }
}

proof fn counts_in_any_order(steps: [Step], order: [Int], at: Int) {
  require is_breadth_first(steps), is_arrangement(steps, order), 0 <= at < steps.size

  claim count_steps(steps, at, at + 1)
    == 1 + kept_in(order, steps[at]).sum(child => count_steps(steps, child, child + 1))

  step = steps[at]
  counts_each_branch(steps, step.kept_start, step.kept_end)
  permutation_sum(
    kept_in(order, step),
    range_list(step.kept_start, step.kept_end),
    child => count_steps(steps, child, child + 1),
  )
}

proof fn counts_the_rows_left(
  steps: [Step],
  alignment: Alignment,
  order: [Int],
  at: Int,
  kept: [Int],
  base: Int,
  top: Int,
) {
  require may_be_left(steps, order, at, kept)
  decreases (steps.size - at, kept.size)

  claim rows_left(steps, alignment, order, at, kept, base, top).size
    == 1 + kept.sum(child => count_steps(steps, child, child + 1))

  if kept.first() is some(first) {
    counts_in_any_order(steps, order, first)
    counts_the_rows_left(steps, alignment, order, first, kept_in(order, steps[first]), top, top)
    counts_the_rows_left(
      steps,
      alignment,
      order,
      at,
      kept[1..],
      base,
      top + alignment.padded(steps[first].result),
    )
  }
}

pub proof fn has_a_row_for_each_step(
  steps: [Step],
  alignment: Alignment,
  order: [Int],
  at: Int,
  base: Int,
) {
  require is_breadth_first(steps), is_arrangement(steps, order), 0 <= at < steps.size

  claim rows_in(steps, alignment, order, at, base).size == count_steps(steps, at, at + 1)

  counts_in_any_order(steps, order, at)
  counts_the_rows_left(steps, alignment, order, at, kept_in(order, steps[at]), base, base)
}

// The final step has a row, and any other step has one before its keeper's.
proof fn none_is_left_out(steps: [Step], rows: [Row], step: Int) {
  require is_breadth_first(steps), all_find_their_children(steps, rows), 0 <= step < steps.size
  require rows.size > 0, rows[rows.size - 1].step == 0
  decreases step

  claim any row in rows { row.step == step }

  if step > 0 {
    keeper = keeper_of(steps, step)
    none_is_left_out(steps, rows, keeper)
    if rows.find_where(row => row.step == keeper) is some(at) {
      prove is_intact(steps, rows[..at], step, rows[at].base, rows[at].result_at)
    }
  }
}

// Each step has a row, and there are no rows to spare.
proof fn none_is_repeated(steps: [Step], rows: [Row]) {
  require is_breadth_first(steps), all_find_their_children(steps, rows), rows.size == steps.size
  require rows.size > 0, rows[rows.size - 1].step == 0

  claim has_each_step_once(steps, rows)

  ran = rows.map(row => row.step)
  prove every step in 0..steps.size { ran.has(step) } by { none_is_left_out(steps, rows, step) }
  pigeonhole(range_list(0, steps.size), step => step, ran)
}

// What a branch uses from outside it is a sibling, or is outside the keeper's branch too.
proof fn comes_from_further_out(tree: Tree, branch: Int, input: Int) {
  require 0 < branch < tree.steps.size,
    0 <= input < tree.steps[branch].kept_start,
    tree.is_used_in(input, branch)

  spec keeper = tree.keepers[branch]
  claim tree.is_used_in(input, keeper) and input < tree.steps[keeper].kept_end and input != branch

  waits_for_a_deeper_step(tree, input, branch)
  prove every user in 0..tree.steps.size {
    if is_within(tree.keepers, user, branch) and tree.is_input(input, user) {
      is_within(tree.keepers, user, keeper) and input < tree.steps[keeper].kept_end
    }
  } by {
    within_is_transitive(tree.keepers, user, branch, keeper)
    branches_nest(tree.keepers, user, branch, tree.keepers[input])
  }
}

proof fn stays_intact(steps: [Step], done: [Row], more: [Row], step: Int, low: Int, high: Int) {
  require every row in more { high <= row.base }

  claim if is_intact(steps, done, step, low, high) {
    is_intact(steps, done + more, step, low, high)
  }
}

// As in `children_are_found`, and all that the branch uses from outside it is intact below `base`.
proof fn inputs_are_found(
  tree: Tree,
  alignment: Alignment,
  order: [Int],
  done: [Row],
  at: Int,
  kept: [Int],
  base: Int,
  top: Int,
) {
  require is_order(tree, order), 0 <= at < tree.steps.size, 0 <= base <= top
  require has_inputs_first(tree, kept), all_find_their_inputs(tree, done)
  require every child in kept { tree.steps[at].kept_start <= child < tree.steps[at].kept_end }
  require every child in Int(tree.steps[at].kept_start)..tree.steps[at].kept_end {
    kept.has(child) or is_intact(tree.steps, done, child, base, top)
  }

  require every input in 0..Int(tree.steps[at].kept_start) {
    if tree.is_used_in(input, at) { is_intact(tree.steps, done, input, 0, base) }
  }

  decreases (tree.steps.size - at, kept.size)

  claim all_find_their_inputs(
    tree,
    done + rows_left(tree.steps, alignment, order, at, kept, base, top),
  )

  steps = tree.steps
  if kept.first() is some(first) {
    branch = rows_in(steps, alignment, order, first, top)
    new_top = top + alignment.padded(steps[first].result)
    has_all_it_keeps(steps, order, first)
    keeps_its_children(tree, at, first)
    prove every input in 0..Int(steps[first].kept_start) {
      if tree.is_used_in(input, first) { is_intact(steps, done, input, 0, top) }
    } by {
      comes_from_further_out(tree, first, input)
    }

    inputs_are_found(tree, alignment, order, done, first, kept_in(order, steps[first]), top, top)
    stays_above_its_base(steps, alignment, order, first, kept_in(order, steps[first]), top, top)
    prove every input in 0..Int(steps[at].kept_start) {
      if tree.is_used_in(input, at) { is_intact(steps, done + branch, input, 0, base) }
    } by {
      stays_intact(steps, done, branch, input, 0, base)
    }

    prove is_intact(steps, done + branch, first, base, new_top)
    prove every child in Int(steps[at].kept_start)..steps[at].kept_end {
      kept[1..].has(child) or is_intact(steps, done + branch, child, base, new_top)
    } by {
      stays_intact(steps, done, branch, child, base, top)
    }

    inputs_are_found(tree, alignment, order, done + branch, at, kept[1..], base, new_top)
  } else {
    prove every input in steps[at].inputs_in(tree.inputs) {
      is_within(tree.keepers, at, at)
        and tree.is_input(input, at)
        and tree.is_used_in(input, at)
        and tree.keepers[input] <= at
    }

    prove finds_its_inputs(tree, done, Row { step: at, base, result_at: top })
  }
}

// The steps of `rows_left`, which are the same at any offset.
spec fn steps_left(steps: [Step], order: [Int], at: Int, kept: [Int]) -> [Int] {
  decreases (steps.size - at, kept.size)

  claim result.has(at)

  if kept.size == 0 or not 0 <= at < kept[0] < steps.size { return [at] }
  steps_left(steps, order, kept[0], kept_in(order, steps[kept[0]]))
    + steps_left(steps, order, at, kept[1..])
}

spec fn steps_in(steps: [Step], order: [Int], at: Int) -> [Int] {
  if 0 <= at < steps.size { steps_left(steps, order, at, kept_in(order, steps[at])) } else { [] }
}

proof fn rows_have_those_steps(
  steps: [Step],
  alignment: Alignment,
  order: [Int],
  at: Int,
  kept: [Int],
  base: Int,
  top: Int,
) {
  decreases (steps.size - at, kept.size)

  claim rows_left(steps, alignment, order, at, kept, base, top).map(row => row.step)
    == steps_left(steps, order, at, kept)

  if kept.first() is some(first) and 0 <= at < first < steps.size {
    rows_have_those_steps(steps, alignment, order, first, kept_in(order, steps[first]), top, top)
    rows_have_those_steps(
      steps,
      alignment,
      order,
      at,
      kept[1..],
      base,
      top + alignment.padded(steps[first].result),
    )
  }
}

// Whether both steps are there, and `a` is no later than `b`.
spec fn precedes(sequence: [Int], a: Int, b: Int) -> Bool {
  opaque

  any later, step in sequence {
    step == b and any earlier in 0..later + 1 { sequence[earlier] == a }
  }
}

proof fn precedes_in_the_keeper(
  steps: [Step],
  order: [Int],
  at: Int,
  kept: [Int],
  child: Int,
  a: Int,
  b: Int,
) {
  require may_be_left(steps, order, at, kept),
    kept.has(child),
    precedes(steps_in(steps, order, child), a, b)

  claim precedes(steps_left(steps, order, at, kept), a, b)

  if kept[0] != child {
    precedes_in_the_keeper(steps, order, at, kept[1..], child, a, b)
  }
}

proof fn precedes_further_out(tree: Tree, order: [Int], inner: Int, outer: Int, a: Int, b: Int) {
  require is_arrangement(tree.steps, order),
    0 <= inner < tree.steps.size,
    outer == 0 or is_within(tree.keepers, inner, outer)
  require precedes(steps_in(tree.steps, order, inner), a, b)
  decreases inner

  claim precedes(steps_in(tree.steps, order, outer), a, b)

  if inner != outer {
    keeper = tree.keepers[inner]
    has_all_it_keeps(tree.steps, order, keeper)
    precedes_in_the_keeper(
      tree.steps,
      order,
      keeper,
      kept_in(order, tree.steps[keeper]),
      inner,
      a,
      b,
    )
    precedes_further_out(tree, order, keeper, outer, a, b)
  }
}

proof fn precedes_a_later_sibling(
  steps: [Step],
  order: [Int],
  at: Int,
  kept: [Int],
  earlier: Int,
  later: Int,
  step: Int,
) {
  require may_be_left(steps, order, at, kept), 0 <= earlier < later < kept.size
  require precedes(steps_in(steps, order, kept[earlier]), step, step)
  decreases earlier

  claim precedes(steps_left(steps, order, at, kept), step, kept[later])

  sibling = kept[later]
  if earlier > 0 {
    precedes_a_later_sibling(steps, order, at, kept[1..], earlier - 1, later - 1, step)
  } else {
    precedes_in_the_keeper(steps, order, at, kept[1..], sibling, sibling, sibling)
  }
}

proof fn a_late_sibling_is_a_late_input(
  tree: Tree,
  alignment: Alignment,
  order: [Int],
  keeper: Int,
  earlier: Int,
  later: Int,
) {
  require is_arrangement(tree.steps, order), 0 <= keeper < tree.steps.size
  require 0 <= earlier < later < kept_in(order, tree.steps[keeper]).size

  spec kept = kept_in(order, tree.steps[keeper])
  spec rows = rows_in(tree.steps, alignment, order, 0, 0)
  claim if tree.is_used_in(kept[later], kept[earlier]) { runs_a_user_early(tree, rows) }

  has_all_it_keeps(tree.steps, order, keeper)
  rows_have_those_steps(tree.steps, alignment, order, 0, kept_in(order, tree.steps[0]), 0, 0)
  prove every user in 0..tree.steps.size {
    if is_within(tree.keepers, user, kept[earlier]) {
      precedes(rows.map(row => row.step), user, kept[later])
    }
  } by {
    precedes_further_out(tree, order, user, kept[earlier], user, user)
    precedes_a_later_sibling(tree.steps, order, keeper, kept, earlier, later, user)
    precedes_further_out(tree, order, keeper, 0, user, kept[later])
  }
}
