// Finds each step's keeper: the nearest later step that all paths from it to the final step pass
// through. In the terms of graph theory, that's its immediate dominator.
import ./ancestry { Ancestry, are_keepers, is_within }
import ./graph { Graph }
import ./listing { has_a_user }

part proofs/keepers

// Whether all paths from a step to the final one, counting both ends, pass through `other`.
pub spec fn passes_through(graph: Graph, step: Int, other: Int) -> Bool {
  decreases step

  step == other
    or (step > 0 and every user in 0..step {
      if graph.is_input(step, user) { passes_through(graph, user, other) }
    })
}

// Whether the step's paths pass through `keeper`, and all else that they share is beyond it.
pub spec fn is_keeper(graph: Graph, keeper: Int, step: Int) -> Bool {
  0 <= keeper < step and every other in 0..graph.steps.size {
    other == step or passes_through(graph, step, other) == passes_through(graph, keeper, other)
  }
}

// Whether these are the keepers of the graph's first steps.
pub spec fn are_keepers_in(graph: Graph, keepers: [u32]) -> Bool {
  are_keepers(keepers)
    and keepers.size <= graph.steps.size
    and every step in 1..keepers.size { is_keeper(graph, keepers[step], step) }
}

// Returns each step's keeper. The final step has none, and gets 0.
pub fn find_keepers(graph: Graph) -> List<u32> {
  claim result.size == graph.steps.size and result[0] == 0 and are_keepers_in(graph, result)
  claim never panics
  claim terminates

  // Until a step's turn comes, this has where its users so far come together. They all come before
  // it, so by then that's its keeper.
  var keepers = List.filled(graph.steps.size, u32(0))
  var is_used = List.filled(graph.steps.size, false)
  var ancestry = Ancestry.new(u32(graph.steps.size))
  for user, step in graph.steps {
    invariant keepers.size == graph.steps.size and is_used.size == keepers.size and keepers[0] == 0
    invariant ancestry.keepers.size == max(user, 1) and are_keepers_in(graph, ancestry.keepers)
    invariant every at, meeting in keepers { users_meet_at(graph, at, user, is_used[at], meeting) }

    proof all_users_meet_at_the_keeper(graph, user, user, is_used[user], keepers[user])
    if user > 0 { ancestry.add_child(keepers[user]) }
    proof branches_follow_paths(graph, ancestry.keepers)

    inputs = step.inputs(graph.inputs)
    for done, input in inputs {
      invariant keepers.size == graph.steps.size
        and is_used.size == keepers.size
        and keepers[0] == 0
      invariant every at, meeting in keepers {
        if any earlier in 0..done { inputs[earlier] == at } {
          users_meet_at(graph, at, user + 1, is_used[at], meeting)
        } else {
          users_meet_at(graph, at, user, is_used[at], meeting)
        }
      }

      spec was_used = is_used[input]
      spec before = keepers[input]
      prove graph.is_input(input, user) and users_meet_at(graph, input, user, was_used, before)
      keepers[input] = if is_used[input] {
        ancestry.meeting_of(keepers[input], u32(user))
      } else {
        u32(user)
      }

      is_used[input] = true
      proof adds_a_user(graph, input, user, was_used, before, keepers[input])
    }

    prove every at, meeting in keepers {
      users_meet_at(graph, at, user + 1, is_used[at], meeting)
    } by {
      skips_a_step(graph, at, user, is_used[at], meeting)
    }
  }

  keepers
}
