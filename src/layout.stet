// What it means for a list of rows to be right. None of this runs: it's what Schedule.of claims.
import ./alignment { Alignment }
import ./ancestry { branches_nest, is_within, within_is_transitive }
import ./ordering {
  has_all_it_keeps, has_inputs_first, is_arrangement, is_order, peak_in, peak_left,
}
import ./tree {
  Step, Tree, count_steps, is_breadth_first, keeper_of, keeps_its_children, kept_in,
  queue_has_the_rest,
}
import ./waits { waits_for_a_deeper_step }

part proofs/layout

// A Turn, with no limit on its numbers, since a poor order's offsets may not fit in an Int.
pub spec data Row { step: Int, base: Int, result_at: Int }

// The rows of a step's branch, when it's run in this order on a stack that's `base` bytes high.
pub spec fn rows_in(
  steps: [Step],
  alignment: Alignment,
  order: [Int],
  at: Int,
  base: Int,
) -> [Row] {
  if not 0 <= at < steps.size { return [] }
  rows_left(steps, alignment, order, at, kept_in(order, steps[at]), base, base)
}

// The same, when only these children are left to build, and the others lie from `base` to `top`.
pub spec fn rows_left(
  steps: [Step],
  alignment: Alignment,
  order: [Int],
  at: Int,
  kept: [Int],
  base: Int,
  top: Int,
) -> [Row] {
  decreases (steps.size - at, kept.size)

  claim result.last() is some(own) and own.step == at and own.base == base and own.result_at >= top

  if kept.size == 0 or not 0 <= at < kept[0] < steps.size {
    return [Row { step: at, base, result_at: top }]
  }

  first = kept[0]
  rows_left(steps, alignment, order, first, kept_in(order, steps[first]), top, top) + rows_left(
    steps,
    alignment,
    order,
    at,
    kept[1..],
    base,
    top + alignment.padded(steps[first].result),
  )
}

pub spec fn has_each_step_once(steps: [Step], rows: [Row]) -> Bool {
  rows.size == steps.size
    and rows.all_distinct(row => row.step)
    and (every row in rows { 0 <= row.step < steps.size })
    and every step in 0..steps.size {
      any row in rows { row.step == step }
    }
}

// Where a row's scratch ends. A row writes only from its `base` up to here.
pub spec fn top_of(steps: [Step], alignment: Alignment, row: Row) -> Int {
  step = steps.get(row.step) else return row.result_at
  row.result_at + alignment.padded(step.result) + step.scratch
}

// Where the bytes that a row builds end, or 0 if it has neither a result nor a scratch.
pub spec fn end_of(steps: [Step], alignment: Alignment, row: Row) -> Int {
  step = steps.get(row.step) else return 0
  if step.scratch > 0 { return top_of(steps, alignment, row) }
  if step.result > 0 { row.result_at + step.result } else { 0 }
}

pub spec fn is_highest_end(steps: [Step], alignment: Alignment, rows: [Row], peak: Int) -> Bool {
  (every row in rows { end_of(steps, alignment, row) <= peak })
    and any row in rows { end_of(steps, alignment, row) == peak }
}

// Whether each result is built at a multiple and slides to one, and each scratch starts at one.
pub spec fn are_aligned(steps: [Step], alignment: Alignment, rows: [Row]) -> Bool {
  every row in rows {
    steps.get(row.step) is some(step)
      and alignment.divides(row.base)
      and alignment.divides(row.result_at)
      and alignment.divides(top_of(steps, alignment, row) - step.scratch)
  }
}

pub spec fn is_highest_top(steps: [Step], alignment: Alignment, rows: [Row], peak: Int) -> Bool {
  (every row in rows { top_of(steps, alignment, row) <= peak })
    and any row in rows { top_of(steps, alignment, row) == peak }
}

// Whether one of these rows left the step's result between `low` and `high`, and all the rows after
// it stayed above that result.
pub spec fn is_intact(steps: [Step], rows: [Row], step: Int, low: Int, high: Int) -> Bool {
  0 <= step < steps.size and any made in 0..rows.size {
    rows[made].step == step
      and low <= rows[made].base
      and rows[made].base + steps[step].result <= high
      and every later in made + 1..rows.size {
        rows[made].base + steps[step].result <= rows[later].base
      }
  }
}

// Whether the earlier rows left all that this row keeps intact, between its base and its result.
pub spec fn finds_its_children(steps: [Step], earlier: [Row], row: Row) -> Bool {
  step = steps.get(row.step) else return false
  row.base <= row.result_at and every child in Int(step.kept_start)..step.kept_end {
    is_intact(steps, earlier, child, row.base, row.result_at)
  }
}

pub spec fn all_find_their_children(steps: [Step], rows: [Row]) -> Bool {
  every at, row in rows { finds_its_children(steps, rows[..at], row) }
}

// Whether they left all of its inputs intact, with any that it doesn't keep below its base.
pub spec fn finds_its_inputs(tree: Tree, earlier: [Row], row: Row) -> Bool {
  step = tree.steps.get(row.step) else return false
  every input in step.inputs_in(tree.inputs) {
    if tree.keepers[input] == row.step {
      is_intact(tree.steps, earlier, input, row.base, row.result_at)
    } else {
      is_intact(tree.steps, earlier, input, 0, row.base)
    }
  }
}

pub spec fn all_find_their_inputs(tree: Tree, rows: [Row]) -> Bool {
  every at, row in rows { finds_its_inputs(tree, rows[..at], row) }
}

// In any order, each step finds its inputs, even those that another step keeps.
pub proof fn orders_find_their_inputs(tree: Tree, alignment: Alignment, order: [Int]) {
  require is_order(tree, order)

  claim all_find_their_inputs(tree, rows_in(tree.steps, alignment, order, 0, 0))

  has_all_it_keeps(tree.steps, order, 0)
  inputs_are_found(tree, alignment, order, [], 0, kept_in(order, tree.steps[0]), 0, 0)
}

pub spec fn runs_a_user_early(tree: Tree, rows: [Row]) -> Bool {
  any later, row in rows {
    any earlier in 0..later { tree.is_input(row.step, rows[earlier].step) }
  }
}

// `is_order` leaves out no arrangement that runs each step after its inputs.
pub proof fn no_order_is_left_out(tree: Tree, alignment: Alignment, order: [Int]) {
  require is_arrangement(tree.steps, order)

  spec rows = rows_in(tree.steps, alignment, order, 0, 0)
  claim is_order(tree, order) or runs_a_user_early(tree, rows)

  prove every keeper, step in tree.steps {
    every later, child in kept_in(order, step) {
      every earlier in 0..later {
        if tree.is_used_in(child, kept_in(order, step)[earlier]) { runs_a_user_early(tree, rows) }
      }
    }
  } by {
    a_late_sibling_is_a_late_input(tree, alignment, order, keeper, earlier, later)
  }
}

// Any order's rows are right, and `peak_in`, by which orders are compared, is their highest end.
pub proof fn rows_are_right(steps: [Step], alignment: Alignment, order: [Int]) {
  require steps.size > 0, is_breadth_first(steps), is_arrangement(steps, order)

  spec rows = rows_in(steps, alignment, order, 0, 0)
  claim has_each_step_once(steps, rows)
  claim all_find_their_children(steps, rows)
  claim are_aligned(steps, alignment, rows)

  spec peak = peak_in(steps, alignment, order, 0)
  claim is_highest_end(steps, alignment, rows, peak)
  claim every row in rows { top_of(steps, alignment, row) <= alignment.padded(peak) }
  claim if alignment.bytes == 1 { is_highest_top(steps, alignment, rows, peak) }

  kept = kept_in(order, steps[0])
  has_all_it_keeps(steps, order, 0)
  reaches_its_peak(steps, alignment, order, 0, kept, 0, 0)
  stays_aligned(steps, alignment, order, 0, kept, 0, 0)
  children_are_found(steps, alignment, order, [], 0, kept, 0, 0)
  has_a_row_for_each_step(steps, alignment, order, 0, 0)
  queue_has_the_rest(steps, 0)
  none_is_repeated(steps, rows)
}
