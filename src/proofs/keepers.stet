// Why the step where all of a result's users come together is its keeper.
part of keepers

// Whether the paths from each of a step's users in `0..count` all pass through `other`.
spec fn users_pass_through(graph: Graph, step: Int, count: Int, other: Int) -> Bool {
  every user in 0..count {
    if graph.is_input(step, user) { passes_through(graph, user, other) }
  }
}

// What `find_keepers` knows of a step, once it has looked for users in `0..count`.
spec fn users_meet_at(graph: Graph, step: Int, count: Int, is_used: Bool, meeting: Int) -> Bool {
  opaque

  if not is_used {
    return every user in 0..count { not graph.is_input(step, user) }
  }

  0 <= meeting < min(step, count) and every other in 0..graph.steps.size {
    passes_through(graph, meeting, other) == users_pass_through(graph, step, count, other)
  }
}

proof fn adds_a_user(graph: Graph, step: Int, user: Int, was_used: Bool, before: Int, after: Int) {
  require users_meet_at(graph, step, user, was_used, before), graph.is_input(step, user)
  require 0 <= after <= user < step
  require every other in 0..graph.steps.size {
    passes_through(graph, after, other)
      == (passes_through(graph, user, other)
        and (not was_used or passes_through(graph, before, other)))
  }

  claim users_meet_at(graph, step, user + 1, true, after)
}

proof fn skips_a_step(graph: Graph, step: Int, count: Int, is_used: Bool, meeting: Int) {
  claim if users_meet_at(graph, step, count, is_used, meeting) and not graph.is_input(step, count) {
    users_meet_at(graph, step, count + 1, is_used, meeting)
  }
}

proof fn all_users_meet_at_the_keeper(
  graph: Graph,
  step: Int,
  count: Int,
  is_used: Bool,
  meeting: Int,
) {
  require 0 <= step < graph.steps.size,
    step <= count,
    users_meet_at(graph, step, count, is_used, meeting)

  claim step == 0 or is_keeper(graph, meeting, step)

  prove step == 0 or graph.inputs.has(u32(step))

  if graph.inputs.find(u32(step)) is some(position) {
    has_a_user(graph.steps, graph.inputs, position)
  }
}

// A step is in another's branch just when its paths pass through that one.
proof fn branches_follow_paths(graph: Graph, keepers: [u32]) {
  require are_keepers_in(graph, keepers)

  claim every step in 0..keepers.size {
    every other in 0..graph.steps.size {
      is_within(keepers, step, other) == passes_through(graph, step, other)
    }
  }
}

proof fn branch_follows_paths(graph: Graph, keepers: [u32], step: Int, other: Int) {
  require are_keepers_in(graph, keepers), 0 <= step < keepers.size, 0 <= other < graph.steps.size
  decreases step

  claim is_within(keepers, step, other) == passes_through(graph, step, other)

  if step > 0 { branch_follows_paths(graph, keepers, keepers[step], other) }
}

pub proof fn users_are_within_the_keeper(graph: Graph, keepers: [u32], step: Int, user: Int) {
  require are_keepers_in(graph, keepers),
    keepers.size == graph.steps.size,
    graph.is_input(step, user)

  claim user < step < keepers.size and is_within(keepers, user, keepers[step])

  branch_follows_paths(graph, keepers, user, keepers[step])
}
