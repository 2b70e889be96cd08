// A growing tree of steps, which finds any step's ancestors in logarithmic time.
//
// Each step has a link to its keeper, and a jump to some step further up. The jumps' lengths follow
// the skew binary numbers, as in Myers's "An applicative random-access stack".

part proofs/ancestry

// Whether each step but the final step has a keeper that comes before it.
pub spec fn are_keepers(keepers: [u32]) -> Bool {
  0 < keepers.size <= u32.max_value() and every step in 1..keepers.size { keepers[step] < step }
}

// Whether a step is in the branch that `branch` ends.
pub spec fn is_within(keepers: [u32], step: Int, branch: Int) -> Bool {
  decreases step

  claim if result { 0 <= branch <= step < keepers.size }

  if not 0 <= step < keepers.size { return false }
  step == branch or (keepers[step] < step and is_within(keepers, keepers[step], branch))
}

pub spec fn has_both(keepers: [u32], branch: Int, first: Int, second: Int) -> Bool {
  is_within(keepers, first, branch) and is_within(keepers, second, branch)
}

data Link { keeper: u32, jump: u32, depth: u32 }

// Steps are numbered in the order that they're added, from the final step at 0.
pub type Ancestry { links: List<Link>, pub readonly keepers: ProofOnly<List<u32>> }
  claim are_keepers(@keepers) and are_linked(@links, @keepers)

// Starts with just the final step.
pub fn Ancestry.new(capacity: u32) -> Ancestry {
  claim result.keepers == [0]

  var links: List<Link> = [Link { keeper: 0, jump: 0, depth: 0 }]
  links.reserve(capacity)
  Ancestry { links, keepers: proof_only([0]) }
}

pub fn Ancestry.add_child(edit self, keeper: u32) {
  proved require keeper < @keepers.size < u32.max_value()

  claim @keepers == old @keepers + [keeper]
  claim never panics

  near = @links[keeper]
  far = @links[near.jump]

  // Two jumps of the same length join into one.
  is_pair = near.depth - far.depth == far.depth - @links[far.jump].depth
  proof within_is_transitive(@keepers, keeper, near.jump, far.jump)
  proof growing_changes_no_branch(@keepers, keeper)
  @keepers = proof_only(@keepers + [keeper])
  @links.push(Link { keeper, jump: if is_pair { far.jump } else { keeper }, depth: near.depth + 1 })
}

// Returns the step that ends the smallest branch with both of these in it.
pub fn Ancestry.meeting_of(self, first: u32, second: u32) -> u32 {
  proved require first < @keepers.size, second < @keepers.size

  claim result < @keepers.size and every branch in 0..@keepers.size {
    is_within(@keepers, result, branch) == has_both(@keepers, branch, first, second)
  }

  claim never panics
  claim terminates

  depth = min(@links[first].depth, @links[second].depth)
  var a = @ancestor_at(first, depth), b = @ancestor_at(second, depth)
  prove every branch in 0..@keepers.size {
    if has_both(@keepers, branch, first, second) { @links[branch].depth <= depth }
  } by {
    is_deeper(@links, @keepers, first, branch)
    is_deeper(@links, @keepers, second, branch)
  }

  while a != b {
    decreases @links[a].depth

    // They climb side by side, and haven't passed any branch that has both.
    invariant is_within(@keepers, first, a) and is_within(@keepers, second, b)
    invariant @links[a].depth == @links[b].depth
    invariant every branch in 0..@keepers.size {
      if has_both(@keepers, branch, first, second) { @links[branch].depth <= @links[a].depth }
    }

    proof can_climb(@links, @keepers, first, a)
    proof can_climb(@links, @keepers, second, b)
    proof meet_further_up(@links, @keepers, first, second, a, b)
    proof meet_further_up(@links, @keepers, first, second, @links[a].jump, @links[b].jump)
    if @links[a].jump != @links[b].jump {
      (a, b) = (@links[a].jump, @links[b].jump)
    } else {
      (a, b) = (@links[a].keeper, @links[b].keeper)
    }
  }

  prove every branch in 0..@keepers.size {
    is_within(@keepers, a, branch) == has_both(@keepers, branch, first, second)
  } by {
    within_is_transitive(@keepers, first, a, branch)
    nest_by_depth(@links, @keepers, first, a, branch)
  }

  a
}

// Returns the child of `ancestor` whose branch has this step.
pub fn Ancestry.child_toward(self, ancestor: u32, step: u32) -> u32 {
  proved require step != ancestor, is_within(@keepers, step, ancestor)

  claim result > 0 and is_within(@keepers, step, result) and @keepers[result] == ancestor
  claim never panics
  claim terminates

  proof is_deeper(@links, @keepers, step, ancestor)
  child = @ancestor_at(step, @links[ancestor].depth + 1)
  proof can_climb(@links, @keepers, step, child)
  proof nest_by_depth(@links, @keepers, step, @links[child].keeper, ancestor)
  child
}

fn Ancestry.ancestor_at(self, step: u32, depth: u32) -> u32 {
  proved require step < @links.size, depth <= @links[step].depth

  claim is_within(@keepers, step, result) and @links[result].depth == depth
  claim never panics
  claim terminates

  var at = step
  while @links[at].depth > depth {
    decreases @links[at].depth

    // It only climbs, and never past the wanted depth.
    invariant is_within(@keepers, step, at) and @links[at].depth >= depth

    proof can_climb(@links, @keepers, step, at)
    link = @links[at]
    at = if @links[link.jump].depth >= depth { link.jump } else { link.keeper }
  }

  at
}
