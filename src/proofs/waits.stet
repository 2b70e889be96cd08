// Why just the right waits are found, and why they never form a circle.
part of waits

spec fn are_all_needed(tree: Tree, by_step: [List<u32>]) -> Bool {
  by_step.size == tree.steps.size and every branch, awaited in by_step {
    every place in awaited { must_wait(tree, branch, place) }
  }
}

// Whether any sibling of the input that has this user in its branch waits for it.
spec fn is_recorded(tree: Tree, by_step: [List<u32>], user: Int, input: u32) -> Bool {
  opaque

  by_step.size == tree.steps.size
    and 0 < input < tree.steps.size
    and every branch in 1..by_step.size {
      if tree.keepers[branch] == tree.keepers[input] and is_within(tree.keepers, user, branch) {
        any place in by_step[branch] { tree.steps[tree.keepers[input]].kept_start + place == input }
      }
    }
}

proof fn records_one_more(
  tree: Tree,
  before: [List<u32>],
  after: [List<u32>],
  user: Int,
  input: u32,
  branch: Int,
) {
  require are_all_needed(tree, before), tree.is_input(input, user), 0 < input < tree.steps.size
  require branch > 0,
    is_within(tree.keepers, user, branch),
    tree.keepers[branch] == tree.keepers[input]
  require after == before.with_item_at(
    branch,
    before[branch] + [u32(input - tree.steps[tree.keepers[input]].kept_start)],
  )

  claim are_all_needed(tree, after) and is_recorded(tree, after, user, input)
  claim every other in 0..tree.steps.size {
    every used: u32 {
      if is_recorded(tree, before, other, used) { is_recorded(tree, after, other, used) }
    }
  }

  prove every other in 1..tree.steps.size {
    if tree.keepers[other] == tree.keepers[branch] and is_within(tree.keepers, user, other) {
      other == branch
    }
  } by {
    branches_nest(tree.keepers, user, branch, other)
    branches_nest(tree.keepers, user, other, branch)
  }
}

proof fn none_is_missed(tree: Tree, by_step: [List<u32>], branch: Int, place: u32) {
  require by_step.size == tree.steps.size
  require every user, step in tree.steps {
    every input in step.inputs_in(tree.inputs) { is_recorded(tree, by_step, user, input) }
  }

  claim if must_wait(tree, branch, place) { by_step[branch].has(place) }

  if must_wait(tree, branch, place) {
    sibling = tree.steps[tree.keepers[branch]].kept_start + place
    keeps_its_children(tree, tree.keepers[branch], sibling)
  }
}

proof fn only_sharing_makes_waits(tree: Tree, keeper: Int) {
  require 0 <= keeper < tree.steps.size

  claim tree.has_shared_results or are_waits(tree, tree.steps[keeper], none)

  step = tree.steps[keeper]
  prove every child in Int(step.kept_start)..step.kept_end { tree.keepers[child] == keeper }
}

// In the graph, a step comes before all of its branch, and so before all that the branch uses.
pub proof fn waits_for_a_deeper_step(tree: Tree, input: Int, branch: Int) {
  require 0 <= input < tree.steps.size, 0 <= branch < tree.steps.size

  claim if tree.is_used_in(input, branch) { tree.graph_at[branch] < tree.graph_at[input] }

  prove every user in 0..tree.steps.size {
    if is_within(tree.keepers, user, branch) { tree.graph_at[branch] <= tree.graph_at[user] }
  }
}

pub proof fn waits_have_no_cycle(tree: Tree, step: Step, waits: [List<u32>]) {
  require are_waits(tree, step, waits), step.kept_end <= tree.steps.size

  claim are_uses(waits) and has_no_cycle(waits)

  depths = tree.graph_at[step.kept_start..step.kept_end].map(position => Size(position))
  prove every at, awaited in waits {
    every place in awaited { place < waits.size and depths[at] < depths[place] }
  } by {
    waits_for_a_deeper_step(tree, step.kept_start + place, step.kept_start + at)
  }
}
