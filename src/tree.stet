// Arranges the steps as a tree, in which each is a child of its keeper, and renumbers them so that
// later passes need no recursion.
import ./ancestry { are_keepers, is_within }
import ./graph { Graph, are_inverses, has_each_once, is_renumbered, positions_in }
import ./keepers { are_keepers_in, find_keepers, is_keeper, users_are_within_the_keeper }
import ./listing { ByteCount, ListedStep, has_a_user, inputs_in }

part proofs/tree

// A step keeps its children's results until it finishes, and then slides its own over them.
pub data Step {
  result: ByteCount,
  scratch: ByteCount,
  // Its inputs are a range of the tree's `inputs`.
  inputs_start: u32,
  inputs_end: u32,
  // Its children are a range of the tree's `steps`.
  kept_start: u32,
  kept_end: u32,
}

fn Step.new(listed: ListedStep, kept_start: u32, kept_end: u32) -> Step {
  ListedStep { result, scratch, inputs_start, inputs_end } = listed
  Step { result, scratch, inputs_start, inputs_end, kept_start, kept_end }
}

pub fn Step.inputs(self, all: [u32]) -> [u32] { all[@inputs_start..@inputs_end] }

pub spec fn Step.inputs_in(self, all: [u32]) -> [u32] {
  if @inputs_start <= @inputs_end <= all.size { all[@inputs_start..@inputs_end] } else { [] }
}

pub fn Step.kept_count(self) -> Int { Int(@kept_end) - Int(@kept_start) }

pub fn Step.keeps(self, other: u32) -> Bool { @kept_start <= other < @kept_end }

pub spec fn kept_in<T: Exact>(items: [T], step: Step) -> [T] {
  if step.kept_start <= step.kept_end <= items.size {
    items[step.kept_start..step.kept_end]
  } else {
    []
  }
}

// The steps' ranges of children follow one another from 1 to `end`, with no gap or overlap.
pub spec fn kept_cover(steps: [Step], end: Int) -> Bool {
  last = steps.last() else return end == 1
  steps[0].kept_start == 1 and last.kept_end == end and every at, step in steps {
    1 <= step.kept_start <= step.kept_end <= end
      and (at == 0 or step.kept_start == steps[at - 1].kept_end)
      and every earlier in 0..at { steps[earlier].kept_end <= step.kept_start }
  }
}

// The steps in breadth-first order. The final step is first, and each step's children are side by
// side, somewhere after it. So a backward loop meets children before their keeper, and a forward
// loop meets the keeper first. Children are in the order that breaks ties between their branches.
pub type Tree {
  pub readonly steps: List<Step>,
  pub readonly inputs: List<u32>,     // Positions in `steps`.
  pub readonly keepers: List<u32>,    // Each step's keeper, or 0 for the final step.
  pub readonly listed_at: List<u32>,  // Each step's position in the listing.
  pub readonly has_shared_results: Bool,
  pub readonly graph_at: ProofOnly<List<u32>>,  // Each step's position in the graph.
}
  claim 0 < @steps.size <= u32.max_value() and is_breadth_first(@steps)
  claim match_children(@keepers, @steps) and @keepers[0] == 0
  claim every step in @steps { step.inputs_start <= step.inputs_end <= @inputs.size }
  claim every input in @inputs { 0 < input < @steps.size }

  // No result is freed before a step that uses it, and nothing waits in a circle.
  claim @graph_at.size == @steps.size
  claim every step in 1..@steps.size { @graph_at[@keepers[step]] < @graph_at[step] }
  claim every user, step in @steps {
    every input in step.inputs_in(@inputs) {
      is_within(@keepers, user, @keepers[input]) and @graph_at[user] < @graph_at[input]
    }
  }

  claim @has_shared_results or @inputs.all_distinct(input => Int(input))
  claim @has_shared_results or every user, step in @steps {
    every input in step.inputs_in(@inputs) { @keepers[input] == user }
  }

pub spec fn Tree.is_input(self, input: Int, user: Int) -> Bool {
  step = @steps.get(user) else return false
  any named in step.inputs_in(@inputs) { named == input }
}

// Whether a step's result is used anywhere in the branch that `branch` ends.
pub spec fn Tree.is_used_in(self, input: Int, branch: Int) -> Bool {
  opaque

  any user in 0..@steps.size { is_within(@keepers, user, branch) and @is_input(input, user) }
}

// Whether each step but the final step is in its keeper's range of children.
pub spec fn match_children(keepers: [u32], steps: [Step]) -> Bool {
  keepers.size == steps.size and are_keepers(keepers) and every child in 1..steps.size {
    steps[keepers[child]].kept_start <= child < steps[keepers[child]].kept_end
  }
}

// Each step but the first is a child of exactly one step, which comes before it.
pub spec fn is_breadth_first(steps: [Step]) -> Bool {
  kept_cover(steps, steps.size) and every at, step in steps { at < step.kept_start }
}

// How many steps there are in the branches that end at `from..to`.
pub spec fn count_steps(steps: [Step], from: Int, to: Int) -> Int {
  decreases steps.size - from

  claim result >= 0

  if not 0 <= from < to <= steps.size or steps[from].kept_start <= from { return 0 }
  beneath = count_steps(steps, steps[from].kept_start, steps[from].kept_end)
  1 + beneath + count_steps(steps, from + 1, to)
}

pub spec fn is_copy_of(step: Step, listed: ListedStep) -> Bool {
  step.result == listed.result
    and step.scratch == listed.scratch
    and step.inputs_start == listed.inputs_start
    and step.inputs_end == listed.inputs_end
}

// Whether the tree has each of the graph's steps once, with its own sizes, inputs and keeper.
pub spec fn is_tree_of(tree: Tree, graph: Graph) -> Bool {
  has_each_once(tree.graph_at, graph.steps.size)
    and is_renumbered(tree.inputs, graph.inputs, tree.graph_at)
    and is_renumbered(tree.graph_at, tree.listed_at, graph.listed_at)
    and every at, step in tree.steps {
      is_copy_of(step, graph.steps[tree.graph_at[at]])
        and (at == 0 or is_keeper(graph, tree.graph_at[tree.keepers[at]], tree.graph_at[at]))
    }
}

// `names` is in the order of the listing.
pub fn Tree.of(take graph: Graph, names: [[u8]]) -> Tree {
  proved require every listed in graph.listed_at { listed < names.size }

  claim is_tree_of(result, old graph)
  claim never panics
  claim terminates

  // The graph numbers a step as it passes that step's last user. So if nothing is shared, its
  // inputs are 1, 2, 3 and so on, and if anything is, one of them repeats. In the first case each
  // step keeps just its inputs, and the graph is already breadth first. Such a tree has its own
  // path only for speed: it needs no search for keepers and no renumbering, and later no waits or
  // keep lines.
  if every at, input in graph.inputs { input == at + 1 } {
    tree_of_inputs(graph)
  } else {
    tree_of_keepers(graph, names)
  }
}

fn tree_of_inputs(take graph: Graph) -> Tree {
  proved require has_inputs_in_order(graph)

  claim is_tree_of(result, old graph)
  claim never panics

  proof has_an_input_for_each_step(graph)
  steps = graph.steps.map(step => Step.new(step, step.inputs_start + 1, step.inputs_end + 1))
  proof inputs_are_breadth_first(graph, steps)

  var keepers = List.filled(steps.size, u32(0))
  for keeper, step in steps { keepers[step.kept_start..step.kept_end].fill(u32(keeper)) }

  proof only_users_are_keepers(graph, steps, keepers)
  spec graph_at = [u32(0)] + graph.inputs
  proof pigeonhole_in_range(graph_at, number => Int(number), 0, steps.size)
  Tree {
    steps,
    inputs: graph.inputs,
    keepers,
    listed_at: graph.listed_at,
    has_shared_results: false,
    graph_at: proof_only(graph_at),
  }
}

fn tree_of_keepers(graph: Graph, names: [[u8]]) -> Tree {
  proved require every listed in graph.listed_at { listed < names.size }

  claim is_tree_of(result, graph)
  claim never panics

  keepers = find_keepers(graph)
  (steps, graph_at) = search(graph, keepers, indirect_children(graph, keepers, names))
  positions = positions_in(graph_at)
  inputs = graph.inputs.map(input => positions[input])
  tree_keepers = graph_at.map(step => positions[keepers[step]])
  proof renumbering_keeps_branches(graph, keepers, steps, graph_at, positions, tree_keepers, inputs)
  Tree {
    steps,
    inputs,
    keepers: tree_keepers,
    listed_at: graph_at.map(step => graph.listed_at[step]),
    has_shared_results: true,
    graph_at: proof_only(graph_at),
  }
}

// Returns the tree's steps, and the position of each in the graph.
fn search(graph: Graph, keepers: [u32], indirect: Map<u32, List<u32>>) -> (List<Step>, List<u32>) {
  proved require are_indirect(graph, keepers, indirect)

  claim is_searching(graph, keepers, result.0, result.1)
    and result.0.size == keepers.size
    and has_each_once(result.1, keepers.size)
  claim never panics

  var steps = List<Step>(), queue: List<u32> = [0]
  steps.reserve(graph.steps.size)
  queue.reserve(graph.steps.size)
  while steps.size < queue.size {
    decreases keepers.size - steps.size

    invariant is_searching(graph, keepers, steps, queue) and queue.size <= keepers.size

    keeper = queue[steps.size]
    kept_start = u32(queue.size)
    spec before = queue
    add_children(edit queue, graph, keepers, indirect, keeper)
    proof children_are_new(graph, keepers, steps, before, queue)
    step = Step.new(graph.steps[keeper], kept_start, u32(queue.size))
    steps.push(step)
  }

  proof all_are_reached(graph, keepers, steps, queue)
  (steps, queue)
}

fn add_children(
  edit queue: List<u32>,
  graph: Graph,
  keepers: [u32],
  indirect: Map<u32, List<u32>>,
  keeper: u32,
) {
  proved require are_indirect(graph, keepers, indirect), keeper < keepers.size

  claim (old queue).is_prefix_of(queue) and are_children(queue[old queue.size..], keepers, keeper)
  claim never panics

  if indirect.get(keeper) is some(children) { queue.extend(children) }
  spec var added = group_in(indirect, keeper)
  inputs = graph.steps[keeper].inputs(graph.inputs)
  for at, input in inputs {
    invariant every child: u32 {
      added.has(child)
        == (is_child(keepers, child, keeper)
          and every later in at..inputs.size { inputs[later] != child })
    }

    if keepers[input] == keeper {
      queue.push(input)
      spec added = added + [input]
    }
  }

  prove queue[old queue.size..] == added
}

// A child is direct if it's one of its keeper's inputs. Returns each keeper's other children, in
// byte order of their names.
fn indirect_children(graph: Graph, keepers: [u32], names: [[u8]]) -> Map<u32, List<u32>> {
  proved require keepers.size == graph.steps.size, are_keepers(keepers)
  proved require every listed in graph.listed_at { listed < names.size }

  claim are_indirect(graph, keepers, result)
  claim never panics

  var is_direct = List.filled(graph.steps.size, false)
  for user, step in graph.steps {
    invariant is_direct.size == keepers.size and every child, flag in is_direct {
      flag == (keepers[child] < user and graph.is_input(child, keepers[child]))
    }

    inputs = step.inputs(graph.inputs)
    spec before = is_direct
    for at, input in inputs {
      invariant is_direct.size == keepers.size and every child, flag in is_direct {
        flag
          == (before[child]
            or (keepers[child] == user and any done in 0..at { inputs[done] == child }))
      }

      if keepers[input] == user { is_direct[input] = true }
    }
  }

  var indirect = List<u32>()
  for step in 1..graph.steps.size {
    invariant indirect.all_distinct(child => Int(child))
      and every child in indirect { child < step }
    invariant every child: u32 {
      indirect.has(child) == (0 < child < step and not is_direct[child])
    }

    if not is_direct[step] { indirect.push(u32(step)) }
  }

  spec unsorted = indirect
  indirect.sort_by(step => names[graph.listed_at[step]])
  prove every child: u32 { indirect.has(child) == unsorted.has(child) }
  prove indirect.all_distinct(child => Int(child))
  groups = indirect.group_by(step => keepers[step])
  prove every keeper: u32 {
    group_in(groups, keeper) == indirect.filter(step => keepers[step] == keeper)
  }

  groups
}
