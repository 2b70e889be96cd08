// Finds which branches must wait for which. A branch waits for each sibling whose result is used
// anywhere in it.
import ./ancestry { Ancestry }
import ./tree { Step, Tree }

// The siblings that each step's branch waits for, by their places among the keeper's children. A
// sibling is there once for each use. If no result is shared, the whole list is left empty.
pub type Waits { by_step: List<List<u32>> }

pub fn Waits.of(tree: Tree) -> Waits {
  if not tree.has_shared_results { return Waits { by_step: [] } }

  var ancestry = Ancestry.new(u32(tree.steps.size))
  for keeper in tree.keepers[1..] { ancestry.add_child(keeper) }

  var by_step = List.filled(tree.steps.size, List<u32>())
  for user, step in tree.steps {
    for input in step.inputs(tree.inputs) {
      keeper = tree.keepers[input]
      if keeper == user { continue }
      by_step[ancestry.child_toward(keeper, u32(user))].push(input - tree.steps[keeper].kept_start)
    }
  }

  Waits { by_step }
}

// Returns the waits of each of a step's children, or none if none of them has to wait.
pub fn Waits.among_children(self, step: Step) -> [List<u32>]? {
  if @by_step.is_empty() { return none }
  waits = @by_step[step.kept_start..step.kept_end]
  if waits.all(awaited => awaited.is_empty()) { none } else { waits }
}
