// Finds each step's keeper: the nearest later step that all paths from it to the final step pass
// through. In the terms of graph theory, that's its immediate dominator.
import ./ancestry { Ancestry }
import ./graph { Graph }

// Returns each step's keeper. The final step has none, and gets 0.
pub fn find_keepers(graph: Graph) -> List<u32> {
  // Until a step's turn comes, this has where its users so far come together. They all come before
  // it, so by then that's its keeper.
  var keepers = List.filled(graph.steps.size, u32(0))
  var is_used = List.filled(graph.steps.size, false)
  var ancestry = Ancestry.new(u32(graph.steps.size))
  for user, step in graph.steps {
    if user > 0 { ancestry.add_child(keepers[user]) }
    for input in step.inputs(graph.inputs) {
      keepers[input] = if is_used[input] {
        ancestry.meeting_of(keepers[input], u32(user))
      } else {
        u32(user)
      }

      is_used[input] = true
    }
  }

  keepers
}
