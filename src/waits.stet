// Finds which branches must wait for which. A branch waits for each sibling whose result is used
// anywhere in it.
import ./ancestry { Ancestry }
import ./tree { Tree }

// Returns the siblings that each step's branch waits for, by their places among the keeper's
// children. A sibling is there once for each use.
pub fn find_waits(tree: Tree) -> List<List<u32>> {
  var waits = List.filled(tree.steps.size, List<u32>())
  var ancestry = Ancestry.new(u32(tree.steps.size))
  for keeper in tree.keepers[1..] { ancestry.add_child(keeper) }

  for user, step in tree.steps {
    for input in step.inputs(tree.inputs) {
      keeper = tree.keepers[input]
      if keeper == user { continue }
      waits[ancestry.child_toward(keeper, u32(user))].push(input - tree.steps[keeper].kept_start)
    }
  }

  waits
}
