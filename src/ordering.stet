// Chooses the order in which each step's inputs are built, so that the peak is as low as it can be.
//
// While a branch runs, the results of its earlier siblings lie beneath it. So the branches go in
// order of how far their peak exceeds the result that they leave behind, the largest first.
import ./tree { ByteCount, Step, Tree }

// A step, with all the steps that it depends on.
pub data Branch {
  step: u32,
  step_count: u32,
  result: ByteCount,
  peak: ByteCount,  // Measured from where the branch starts.
}

// Even the lowest peak doesn't fit in an Int.
pub data TooLarge {}

// Returns a branch for each step. They're arranged as the tree's steps are, except that each step's
// range of inputs is in the order that they should run. So the first is the whole tree.
pub fn order_branches(tree: Tree) -> List<Branch> {
  steps = tree.steps
  var branches = List.filled(steps.size, Branch { step: 0, step_count: 0, result: 0, peak: 0 })
  for at, step in reverse steps {
    branches[at] = join_branches(u32(at), step, edit branches[step.inputs_start..step.inputs_end])
  }

  branches
}

// Puts a step's inputs in their best order, and returns the branch that the step ends.
fn join_branches(at: u32, step: Step, edit inputs: [Branch]) -> Branch {
  if inputs.size > 1 { inputs.sort_by_int(input => input.result - input.peak) }

  var held: ByteCount = 0, peak: ByteCount = 0, step_count = u32(1)
  for input in inputs {
    peak = max(peak, add(held, input.peak))
    held = add(held, input.result)
    step_count += input.step_count
  }

  peak = max(peak, add(add(held, step.result), step.scratch))
  Branch { step: at, step_count, result: step.result, peak }
}

fn add(a: ByteCount, b: ByteCount) -> ByteCount { a.checked_add(b) else fail TooLarge {} }
