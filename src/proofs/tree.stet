// Why the search meets each step once, and why the branches' steps add up to the tree's.
part of tree

// The step whose range of children has this position.
pub spec fn keeper_of(steps: [Step], position: Int) -> Int {
  steps.find_where(step => position < step.kept_end) else 0
}

pub proof fn has_a_keeper(steps: [Step], end: Int, position: Int) {
  require kept_cover(steps, end), 1 <= position < end

  spec keeper = keeper_of(steps, position)
  claim 0 <= keeper < steps.size
  claim steps[keeper].kept_start <= position < steps[keeper].kept_end
}

spec fn has_inputs_in_order(graph: Graph) -> Bool {
  every at, input in graph.inputs { input == at + 1 }
}

spec fn keep_their_inputs(graph: Graph, steps: [Step]) -> Bool {
  has_inputs_in_order(graph) and steps.size == graph.steps.size and every at, step in steps {
    is_copy_of(step, graph.steps[at])
      and step.kept_start == step.inputs_start + 1
      and step.kept_end == step.inputs_end + 1
  }
}

proof fn has_an_input_for_each_step(graph: Graph) {
  require has_inputs_in_order(graph)

  claim graph.inputs.size == graph.steps.size - 1

  if graph.inputs.last() is some(last) { prove graph.inputs.has(last) }
}

proof fn inputs_are_breadth_first(graph: Graph, steps: [Step]) {
  require keep_their_inputs(graph, steps)

  claim is_breadth_first(steps)

  has_an_input_for_each_step(graph)
  prove every at in 1..steps.size { at < steps[at].kept_start } by {
    has_a_user(graph.steps, graph.inputs, at - 1)
  }
}

proof fn only_users_are_keepers(graph: Graph, steps: [Step], keepers: [u32]) {
  require keep_their_inputs(graph, steps), is_breadth_first(steps), keepers.size == steps.size
  require every keeper, step in steps {
    every child in Int(step.kept_start)..step.kept_end { keepers[child] == keeper }
  }

  claim match_children(keepers, steps)
  claim every step in 1..steps.size { is_keeper(graph, keepers[step], step) }
  claim every user, step in steps {
    every input in step.inputs_in(graph.inputs) {
      keepers[input] == user and is_within(keepers, user, user)
    }
  }

  prove every child in 1..steps.size {
    keepers[child] < child
      and steps[keepers[child]].kept_start <= child < steps[keepers[child]].kept_end
  } by {
    has_a_keeper(steps, steps.size, child)
  }

  prove every step in 1..steps.size { is_keeper(graph, keepers[step], step) } by {
    prove graph.is_input(step, keepers[step])
  }
}

spec fn is_child(keepers: [u32], child: u32, keeper: u32) -> Bool {
  0 < child < keepers.size and keepers[child] == keeper
}

spec fn are_children(children: [u32], keepers: [u32], keeper: u32) -> Bool {
  opaque

  children.all_distinct(child => Int(child))
    and every child: u32 { children.has(child) == is_child(keepers, child, keeper) }
}

spec fn group_in(groups: Map<u32, List<u32>>, key: u32) -> [u32] {
  group = groups.get(key) else return []
  group
}

spec fn are_indirect(graph: Graph, keepers: [u32], indirect: Map<u32, List<u32>>) -> Bool {
  keepers.size == graph.steps.size and are_keepers(keepers) and every keeper: u32 {
    group = group_in(indirect, keeper)
    group.all_distinct(child => Int(child)) and every child: u32 {
      group.has(child) == (is_child(keepers, child, keeper) and not graph.is_input(child, keeper))
    }
  }
}

// What the search has built so far.
spec fn is_searching(graph: Graph, keepers: [u32], steps: [Step], queue: [u32]) -> Bool {
  keepers.size == graph.steps.size
    and are_keepers(keepers)
    and queue.first() == 0
    and steps.size <= queue.size
    and kept_cover(steps, queue.size)
    and queue.all_distinct(step => Int(step))
    and (every step in queue { step < keepers.size })
    and every at, step in steps {
      at < step.kept_start
        and is_copy_of(step, graph.steps[queue[at]])
        and are_children(kept_in(queue, step), keepers, queue[at])
    }
}

proof fn was_queued_by_its_keeper(
  graph: Graph,
  keepers: [u32],
  steps: [Step],
  queue: [u32],
  position: Int,
) {
  require is_searching(graph, keepers, steps, queue), 0 < position < queue.size

  spec keeper = keeper_of(steps, position)
  claim 0 <= keeper < steps.size
    and keeper < steps[keeper].kept_start <= position < steps[keeper].kept_end
  claim keepers[queue[position]] == queue[keeper]
}

// A step has just one keeper, so the next step's children haven't joined the queue before.
proof fn children_are_new(
  graph: Graph,
  keepers: [u32],
  steps: [Step],
  queue: [u32],
  longer: [u32],
) {
  require is_searching(graph, keepers, steps, queue), steps.size < queue.size
  require queue.is_prefix_of(longer), are_children(longer[queue.size..], keepers, queue[steps.size])

  claim longer.all_distinct(step => Int(step)) and longer.size <= keepers.size
  claim every step in longer { step < keepers.size }

  children = longer[queue.size..]
  prove every child in children {
    children.has(child) and is_child(keepers, child, queue[steps.size])
  }

  prove every position in 1..queue.size { keepers[queue[position]] != queue[steps.size] } by {
    was_queued_by_its_keeper(graph, keepers, steps, queue, position)
  }

  pigeonhole_in_range(longer, step => Int(step), 0, keepers.size)
}

// A step's keepers lead up to the final step, and the search follows them back down.
proof fn is_reached(graph: Graph, keepers: [u32], steps: [Step], queue: [u32], step: u32) {
  require is_searching(graph, keepers, steps, queue), steps.size == queue.size, step < keepers.size
  decreases step

  claim queue.has(step)

  if step > 0 {
    is_reached(graph, keepers, steps, queue, keepers[step])
    if queue.find(keepers[step]) is some(at) {
      prove are_children(kept_in(queue, steps[at]), keepers, keepers[step])
    }
  }
}

proof fn all_are_reached(graph: Graph, keepers: [u32], steps: [Step], queue: [u32]) {
  require is_searching(graph, keepers, steps, queue), steps.size == queue.size

  claim has_each_once(queue, keepers.size)

  reached = queue.map(step => Int(step))
  prove every step in 0..keepers.size { reached.has(step) } by {
    is_reached(graph, keepers, steps, queue, u32(step))
  }

  pigeonhole(range_list(0, keepers.size), step => step, reached)
  pigeonhole_in_range(queue, step => Int(step), 0, keepers.size)
}

// Whether `renumbered` is the same keepers, with steps numbered by their place in the queue.
spec fn are_same_keepers(keepers: [u32], renumbered: [u32], queue: [u32]) -> Bool {
  are_keepers(keepers)
    and are_keepers(renumbered)
    and renumbered.size == queue.size
    and has_each_once(queue, keepers.size)
    and queue[0] == 0
    and every at in 1..queue.size { queue[renumbered[at]] == keepers[queue[at]] }
}

proof fn is_still_within(keepers: [u32], renumbered: [u32], queue: [u32], step: Int, branch: Int) {
  require are_same_keepers(keepers, renumbered, queue),
    0 <= step < queue.size,
    0 <= branch < queue.size
  require is_within(keepers, queue[step], queue[branch])
  decreases step

  claim is_within(renumbered, step, branch)

  if step != branch {
    is_still_within(keepers, renumbered, queue, renumbered[step], branch)
  }
}

proof fn renumbering_keeps_branches(
  graph: Graph,
  keepers: [u32],
  steps: [Step],
  queue: [u32],
  positions: [u32],
  renumbered: [u32],
  inputs: [u32],
) {
  require is_searching(graph, keepers, steps, queue),
    are_keepers_in(graph, keepers),
    has_each_once(queue, keepers.size)
  require are_inverses(queue, positions), is_renumbered(inputs, graph.inputs, queue)
  require steps.size == queue.size, renumbered.size == queue.size
  require every at in 1..queue.size { renumbered[at] == positions[keepers[queue[at]]] }

  claim match_children(renumbered, steps) and are_same_keepers(keepers, renumbered, queue)
  claim every input in inputs { 0 < input < steps.size }
  claim every user, step in steps {
    every input in step.inputs_in(inputs) {
      is_within(renumbered, user, renumbered[input]) and queue[user] < queue[input]
    }
  }

  prove every child in 1..steps.size {
    renumbered[child] < child
      and steps[renumbered[child]].kept_start <= child < steps[renumbered[child]].kept_end
  } by {
    was_queued_by_its_keeper(graph, keepers, steps, queue, child)
  }

  prove every user, step in steps {
    every at, input in step.inputs_in(inputs) {
      is_within(renumbered, user, renumbered[input]) and queue[user] < queue[input]
    }
  } by {
    prove inputs_in(graph.inputs, graph.steps[queue[user]])[at] == queue[input]
    users_are_within_the_keeper(graph, keepers, queue[input], queue[user])
    is_still_within(keepers, renumbered, queue, user, renumbered[input])
  }
}

pub proof fn keeps_its_children(tree: Tree, keeper: Int, child: Int) {
  require 0 <= keeper < tree.steps.size

  claim (tree.steps[keeper].kept_start <= child < tree.steps[keeper].kept_end)
    == (0 < child < tree.steps.size and tree.keepers[child] == keeper)
}

proof fn counts_add_up(steps: [Step], from: Int, middle: Int, to: Int) {
  require is_breadth_first(steps), 0 <= from <= middle <= to <= steps.size
  decreases middle - from

  claim count_steps(steps, from, to)
    == count_steps(steps, from, middle) + count_steps(steps, middle, to)

  if from < middle { counts_add_up(steps, from + 1, middle, to) }
}

// When the search comes to `at`, the branches in its queue have all the steps that are left.
pub proof fn queue_has_the_rest(steps: [Step], at: Int) {
  require is_breadth_first(steps), 0 <= at < steps.size
  decreases steps.size - at

  claim count_steps(steps, at, steps[at].kept_start) == steps.size - at

  counts_add_up(steps, at + 1, steps[at].kept_start, steps[at].kept_end)
  if at + 1 < steps.size { queue_has_the_rest(steps, at + 1) }
}
