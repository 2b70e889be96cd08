// Lays the ordered branches out in time and in memory: when each step runs, and at which offsets.
import ./alignment { Alignment }
import ./layout {
  Row, all_find_their_children, all_find_their_inputs, are_aligned, has_each_step_once,
  is_highest_end, is_highest_top, top_of, rows_in, rows_left,
}
import ./listing { ByteCount }
import ./ordering { Branch, is_arrangement, is_measured, is_order, is_too_large, peak_in, steps_of }
import ./prefetch { prefetch_distance }
import ./tree { Step, Tree, kept_in, is_breadth_first }

part proofs/schedule

// One step's turn. While it runs, the region holds these, from the bottom up:
//
//     results for later steps | what it keeps | its result | its scratch
//                             ^ base          ^ result_at  ^ scratch_at  ^ top
//
// Its row prints those four offsets under `base`, `result`, `scratch` and `top`. Each result and
// scratch starts at the first multiple of the alignment that's free. When the step finishes, its
// result slides down to `base`.
pub data Turn { step: u32, base: ByteCount, result_at: ByteCount }

pub fn Turn.scratch_at(self, step: Step, alignment: Alignment) -> ByteCount {
  @result_at + step.result + alignment.gap_after(step.result)
}

pub fn Turn.top(self, step: Step, alignment: Alignment) -> ByteCount {
  @scratch_at(step, alignment) + step.scratch
}

// Where the bytes that it builds end, or 0 if there are none. A gap isn't among them.
pub fn Turn.end(self, step: Step, alignment: Alignment) -> ByteCount {
  if step.scratch > 0 { return @top(step, alignment) }
  if step.result > 0 { @result_at + step.result } else { 0 }
}

pub data Schedule { turns: List<Turn>, peak: ByteCount, alignment: Alignment }

// The turns' steps may be scattered in the tree, so a loop over them asks for each ahead of time.
pub fn Schedule.prefetch_step(self, tree: Tree, current_turn: Size) {
  if @turns.get(current_turn + prefetch_distance) is some(later) { tree.steps.prefetch(later.step) }
}

// Where a branch begins, in the schedule and in the region.
data Start { turn: u32, offset: ByteCount }

pub spec fn row_of(turn: Turn) -> Row {
  Row { step: turn.step, base: turn.base, result_at: turn.result_at }
}

pub spec fn Schedule.rows(self) -> [Row] { @turns.map(turn => row_of(turn)) }

pub fn Schedule.of(tree: Tree, alignment: Alignment) -> Schedule {
  // Every step has exactly one turn.
  claim if succeeds { has_each_step_once(tree.steps, result.rows()) }

  // A step's inputs come before it, lie where it reads them, and aren't written over as they wait.
  claim if succeeds { all_find_their_inputs(tree, result.rows()) }

  // Each result stays in place until its keeper's turn, and is among those that it slides over.
  claim if succeeds { all_find_their_children(tree.steps, result.rows()) }

  // Every result and scratch starts at a multiple of the alignment.
  claim if succeeds {
    result.alignment == alignment and are_aligned(tree.steps, alignment, result.rows())
  }

  // The peak is where the highest byte of any result or scratch ends. With no gaps, that's the
  // highest top of any turn.
  claim if succeeds {
    is_highest_end(tree.steps, alignment, result.rows(), result.peak)
  }

  claim if succeeds and alignment.bytes == 1 {
    is_highest_top(tree.steps, alignment, result.rows(), result.peak)
  }

  // The peak, rounded up to a multiple, has room for every offset in every row.
  claim if succeeds {
    every row in result.rows() {
      row.base
        <= row.result_at
        <= top_of(tree.steps, alignment, row)
        <= alignment.padded(result.peak)
    }
  }

  // The turns finish one branch at a time, and no other order that does so has a lower peak.
  claim if succeeds {
    any order: List<Int> {
      is_order(tree, order) and result.rows() == rows_in(tree.steps, alignment, order, 0, 0)
    }
  }

  claim if succeeds {
    every other: List<Int> {
      if is_order(tree, other) { result.peak <= peak_in(tree.steps, alignment, other, 0) }
    }
  }

  // Every tree gets a schedule, unless it's too large. So the rounded peak fits in an Int.
  claim fails == is_too_large(tree, alignment)
  claim never panics
  claim terminates

  branches = ordering.order_branches(tree, alignment)
  var turns = List.filled(branches.size, Turn { step: 0, base: 0, result_at: 0 })
  var starts = List.filled(branches.size, Start { turn: 0, offset: 0 })

  spec steps = tree.steps
  spec order = steps_of(branches)
  spec whole = rows_in(steps, alignment, order, 0, 0)
  proof layout.rows_are_right(steps, alignment, order)

  // A step's first child starts where the step's own branch does, and each of the others starts
  // where the one before it ends. The step itself comes after them all.
  for at, step in tree.steps {
    invariant every known in 0..queue_end(steps, at) {
      starts_at(steps, alignment, order, known, starts[known])
    }

    invariant every position, row in whole {
      if row.step < at { row_of(turns[position]) == row }
    }

    start = starts[at]
    var next = start
    spec kept = kept_in(order, step)
    proof ordering.has_all_it_keeps(steps, order, at)
    for position, child in branches[step.kept_start..step.kept_end] {
      invariant every known in 0..Int(step.kept_start) {
        starts_at(steps, alignment, order, known, starts[known])
      }

      invariant every known in kept[..position] {
        starts_at(steps, alignment, order, known, starts[known])
      }

      // The rest of the step's branch goes on from `next`.
      invariant goes_on_at(steps, alignment, order, at, kept[position..], start.offset, next)

      proof passes_one_child(
        steps,
        alignment,
        order,
        at,
        kept[position..],
        start.offset,
        next,
        child,
      )
      starts[child.step] = next
      offset = next.offset + child.result + alignment.gap_after(child.result)
      next = Start { turn: next.turn + child.step_count, offset }
    }

    proof ends_with_the_step(steps, alignment, order, at, start.offset, next)
    turns[next.turn] = Turn { step: u32(at), base: start.offset, result_at: next.offset }
  }

  proof layout.orders_find_their_inputs(tree, alignment, order)
  prove turns.map(turn => row_of(turn)) == whole
  Schedule { turns, peak: branches[0].peak, alignment }
}
