// Arranges the steps as a tree, in which each is a child of its keeper, and renumbers them so that
// later passes need no recursion.
import ./graph { Graph, positions_in }
import ./keepers { find_keepers }
import ./listing { ByteCount, ListedStep }

part proofs/tree

// A step keeps its children's results until it finishes, and then slides its own over them.
pub data Step {
  result: ByteCount,
  scratch: ByteCount,
  // Its inputs are a range of the tree's `inputs`.
  inputs_start: u32,
  inputs_end: u32,
  // Its children are a range of the tree's `steps`.
  kept_start: u32,
  kept_end: u32,
}

fn Step.new(listed: ListedStep, kept_start: u32, kept_end: u32) -> Step {
  ListedStep { result, scratch, inputs_start, inputs_end } = listed
  Step { result, scratch, inputs_start, inputs_end, kept_start, kept_end }
}

pub fn Step.inputs(self, all: [u32]) -> [u32] { all[@inputs_start..@inputs_end] }

pub fn Step.kept_count(self) -> Int { Int(@kept_end) - Int(@kept_start) }

pub fn Step.keeps(self, other: u32) -> Bool { @kept_start <= other < @kept_end }

pub spec fn kept_in<T: Exact>(items: [T], step: Step) -> [T] {
  if step.kept_start <= step.kept_end <= items.size {
    items[step.kept_start..step.kept_end]
  } else {
    []
  }
}

// The steps' ranges of children follow one another from 1 to `end`, with no gap or overlap.
pub spec fn kept_cover(steps: [Step], end: Int) -> Bool {
  last = steps.last() else return end == 1
  steps[0].kept_start == 1 and last.kept_end == end and every at, step in steps {
    1 <= step.kept_start <= step.kept_end <= end
      and (at == 0 or step.kept_start == steps[at - 1].kept_end)
      and every earlier in 0..at { steps[earlier].kept_end <= step.kept_start }
  }
}

// The steps in breadth-first order. The root is first, and each step's children are side by side,
// somewhere after it. So a backward loop meets children before their keeper, and a forward loop
// meets the keeper first. Children are in the order that breaks ties between their branches.
pub type Tree {
  pub readonly steps: List<Step>,
  pub readonly inputs: List<u32>,     // Positions in `steps`.
  pub readonly keepers: List<u32>,    // Each step's keeper, or 0 for the root.
  pub readonly listed_at: List<u32>,  // Each step's position in the listing.
  pub readonly has_shared_results: Bool,
}
  claim 0 < @steps.size <= u32.max_value() and is_breadth_first(@steps)

// Each step but the first is a child of exactly one step, which comes before it.
pub spec fn is_breadth_first(steps: [Step]) -> Bool {
  kept_cover(steps, steps.size) and every at, step in steps { at < step.kept_start }
}

// How many steps there are in the branches that end at `from..to`.
pub spec fn count_steps(steps: [Step], from: Int, to: Int) -> Int {
  decreases steps.size - from

  claim result >= 0

  if not 0 <= from < to <= steps.size or steps[from].kept_start <= from { return 0 }
  beneath = count_steps(steps, steps[from].kept_start, steps[from].kept_end)
  1 + beneath + count_steps(steps, from + 1, to)
}

// `names` is in the order of the listing.
pub fn Tree.of(take graph: Graph, names: [[u8]]) -> Tree {
  claim never panics
  claim terminates

  // If nothing is shared, each step keeps just its inputs, and the graph is already breadth first.
  if every at, input in graph.inputs { input == at + 1 } {
    tree_of_inputs(graph)
  } else {
    tree_of_keepers(graph, names)
  }
}

fn tree_of_inputs(take graph: Graph) -> Tree {
  var keepers = List.filled(graph.steps.size, u32(0))
  for user, step in graph.steps {
    for input in step.inputs(graph.inputs) { keepers[input] = u32(user) }
  }

  Tree {
    steps: graph.steps.map(step => Step.new(step, step.inputs_start + 1, step.inputs_end + 1)),
    inputs: graph.inputs,
    keepers,
    listed_at: graph.listed_at,
    has_shared_results: false,
  }
}

fn tree_of_keepers(graph: Graph, names: [[u8]]) -> Tree {
  keepers = find_keepers(graph)
  unlisted = unlisted_children(graph, keepers, names)

  // `queue` has each step's position in the graph.
  var steps = List<Step>(), queue: List<u32> = [0]
  steps.reserve(graph.steps.size)
  queue.reserve(graph.steps.size)
  while steps.size < queue.size {
    keeper = queue[steps.size]
    step = graph.steps[keeper]
    kept_start = u32(queue.size)
    if unlisted.get(keeper) is some(children) { queue.extend(children) }
    for input in step.inputs(graph.inputs) {
      if keepers[input] == keeper { queue.push(input) }
    }

    steps.push(Step.new(step, kept_start, u32(queue.size)))
  }

  positions = positions_in(queue)
  Tree {
    steps,
    inputs: graph.inputs.map(input => positions[input]),
    keepers: queue.map(step => positions[keepers[step]]),
    listed_at: queue.map(step => graph.listed_at[step]),
    has_shared_results: true,
  }
}

// Returns the steps that each keeper doesn't list as inputs, in byte order of their names.
fn unlisted_children(graph: Graph, keepers: [u32], names: [[u8]]) -> Map<u32, List<u32>> {
  var is_listed = List.filled(graph.steps.size, false)
  for user, step in graph.steps {
    for input in step.inputs(graph.inputs) {
      if keepers[input] == user { is_listed[input] = true }
    }
  }

  var unlisted = List<u32>()
  for step in 1..graph.steps.size {
    if not is_listed[step] { unlisted.push(u32(step)) }
  }

  unlisted.sort_by(step => names[graph.listed_at[step]])
  unlisted.group_by(step => keepers[step])
}
