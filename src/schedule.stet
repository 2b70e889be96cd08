// Lays the ordered branches out in time and in memory: when each step runs, and at which offsets.
import ./ordering
import ./tree { ByteCount, Step, Tree }

// One step's turn. While it runs, the region holds these, from the bottom up:
//
//     results for later steps | its inputs | its result | its scratch
//                             ^ offset     ^ built_at
//
// When it finishes, its result slides down to `offset`.
pub data Turn { step: u32, offset: ByteCount, built_at: ByteCount }

pub fn Turn.scratch_at(self, step: Step) -> ByteCount { @built_at + step.result }

pub fn Turn.top(self, step: Step) -> ByteCount { @scratch_at(step) + step.scratch }

pub data Schedule { turns: List<Turn>, peak: ByteCount }

// Where a branch begins, in the schedule and in the region.
data Start { turn: u32, offset: ByteCount }

pub fn Schedule.of(tree: Tree) -> Schedule {
  branches = ordering.order_branches(tree)
  var turns = List.filled(branches.size, Turn { step: 0, offset: 0, built_at: 0 })
  var starts = List.filled(branches.size, Start { turn: 0, offset: 0 })

  // A step's first input starts where the step's own branch does, and each of the others starts
  // where the one before it ends. The step itself comes after them all.
  for at, step in tree.steps {
    start = starts[at]
    var next = start
    for input in branches[step.inputs_start..step.inputs_end] {
      starts[input.step] = next
      next = Start { turn: next.turn + input.step_count, offset: next.offset + input.result }
    }

    turns[next.turn] = Turn { step: u32(at), offset: start.offset, built_at: next.offset }
  }

  Schedule { turns, peak: branches[0].peak }
}
