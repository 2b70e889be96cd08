// Finds which branches must wait for which. A branch waits for each sibling whose result is used
// anywhere in it.
import ./ancestry { Ancestry, branches_nest, is_within }
import ./countdown { are_uses, has_no_cycle }
import ./tree { Step, Tree, keeps_its_children }

part proofs/waits

// The siblings that each step's branch waits for, by their places among the keeper's children. A
// sibling is there once for each use. If no result is shared, the whole list is left empty.
pub type Waits { by_step: List<List<u32>> }

// Whether a branch must wait for the sibling at this place.
pub spec fn must_wait(tree: Tree, branch: Int, place: u32) -> Bool {
  if not 0 < branch < tree.steps.size { return false }
  keeper = tree.steps[tree.keepers[branch]]
  sibling = keeper.kept_start + place
  sibling < keeper.kept_end and tree.is_used_in(sibling, branch)
}

pub spec fn Waits.are_of(self, tree: Tree) -> Bool {
  opaque

  if @by_step.size == 0 { return not tree.has_shared_results }
  @by_step.size == tree.steps.size and every branch, awaited in @by_step {
    every place: u32 { awaited.has(place) == must_wait(tree, branch, place) }
  }
}

pub fn Waits.of(tree: Tree) -> Waits {
  claim result.are_of(tree)
  claim never panics

  if not tree.has_shared_results { return Waits { by_step: [] } }

  var ancestry = Ancestry.new(u32(tree.steps.size))
  for step in 1..tree.steps.size {
    invariant ancestry.keepers == tree.keepers[..step]

    ancestry.add_child(tree.keepers[step])
  }

  prove ancestry.keepers == tree.keepers
  var by_step = List.filled(tree.steps.size, List<u32>())
  for user, step in tree.steps {
    invariant every done in 0..user {
      every input in tree.steps[done].inputs_in(tree.inputs) {
        is_recorded(tree, by_step, done, input)
      }
    }

    inputs = step.inputs(tree.inputs)
    for at, input in inputs {
      invariant every done in 0..at { is_recorded(tree, by_step, user, inputs[done]) }

      keeper = tree.keepers[input]
      prove tree.is_input(input, user)
      if keeper == user { continue }
      branch = ancestry.child_toward(keeper, u32(user))
      spec before = by_step
      by_step[branch].push(input - tree.steps[keeper].kept_start)
      proof records_one_more(tree, before, by_step, user, input, branch)
    }
  }

  prove every branch, awaited in by_step {
    every place: u32 { awaited.has(place) == must_wait(tree, branch, place) }
  } by {
    none_is_missed(tree, by_step, branch, place)
  }

  Waits { by_step }
}

// Whether these are the waits of each of a step's children, or none of them has any.
pub spec fn are_waits(tree: Tree, step: Step, waits: [List<u32>]?) -> Bool {
  lists = waits else return every branch in Int(step.kept_start)..step.kept_end {
    every sibling in Int(step.kept_start)..step.kept_end { not tree.is_used_in(sibling, branch) }
  }

  lists.size == step.kept_end - step.kept_start and every at, awaited in lists {
    every place: u32 {
      awaited.has(place)
        == (place < lists.size and tree.is_used_in(step.kept_start + place, step.kept_start + at))
    }
  }
}

// Returns the waits of each of a keeper's children, or none if none of them has to wait.
pub fn Waits.among_children(self, tree: Tree, keeper: Size) -> [List<u32>]? {
  proved require @are_of(tree), keeper < tree.steps.size

  claim are_waits(tree, tree.steps[keeper], result)
  claim never panics

  step = tree.steps[keeper]
  proof only_sharing_makes_waits(tree, keeper)

  if @by_step.is_empty() { return none }
  waits = @by_step[step.kept_start..step.kept_end]
  if waits.all(awaited => awaited.is_empty()) { none } else { waits }
}
