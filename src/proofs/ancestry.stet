// How branches nest, and why a jump never goes past the step that's wanted.
part of ancestry

// Where a jump lands depends only on the depth that it starts from.
spec fn jump_depth(depth: Int) -> Int {
  decreases depth

  claim 0 <= result < max(depth, 1)

  if depth <= 0 { return 0 }
  far = jump_depth(depth - 1)
  if not 0 <= far < depth { return 0 }
  if depth - 1 - far == far - jump_depth(far) { jump_depth(far) } else { depth - 1 }
}

spec fn are_linked(links: [Link], keepers: [u32]) -> Bool {
  are_keepers(keepers) and links.size == keepers.size and every at, link in links {
    link.keeper == keepers[at]
      and link.depth <= at
      and (at == 0 or link.depth == links[link.keeper].depth + 1)
      and is_within(keepers, at, link.jump)
      and links[link.jump].depth == jump_depth(link.depth)
  }
}

pub proof fn within_is_transitive(keepers: [u32], step: Int, inner: Int, outer: Int) {
  decreases step

  claim if is_within(keepers, step, inner) and is_within(keepers, inner, outer) {
    is_within(keepers, step, outer)
  }

  if 0 <= step < keepers.size and keepers[step] < step {
    within_is_transitive(keepers, keepers[step], inner, outer)
  }
}

// Of two branches that share a step, one is in the other.
pub proof fn branches_nest(keepers: [u32], step: Int, inner: Int, outer: Int) {
  decreases step

  claim if is_within(keepers, step, inner) and is_within(keepers, step, outer) and outer <= inner {
    is_within(keepers, inner, outer)
  }

  if 0 <= step < keepers.size and keepers[step] < step {
    branches_nest(keepers, keepers[step], inner, outer)
  }
}

pub proof fn growing_changes_no_branch(keepers: [u32], added: u32) {
  claim every step in 0..keepers.size {
    every branch in 0..keepers.size {
      is_within(keepers + [added], step, branch) == is_within(keepers, step, branch)
    }
  }
}

proof fn is_deeper(links: [Link], keepers: [u32], step: Int, branch: Int) {
  require are_linked(links, keepers)
  decreases step

  claim if is_within(keepers, step, branch) and step != branch {
    links[branch].depth < links[step].depth
  }

  if 0 < step < keepers.size { is_deeper(links, keepers, keepers[step], branch) }
}

proof fn nest_by_depth(links: [Link], keepers: [u32], step: Int, inner: Int, outer: Int) {
  require are_linked(links, keepers)

  claim if is_within(keepers, step, inner)
      and is_within(keepers, step, outer)
      and links[outer].depth <= links[inner].depth {
    is_within(keepers, inner, outer) and (inner == outer or links[outer].depth < links[inner].depth)
  }

  is_deeper(links, keepers, inner, outer)
}

proof fn can_climb(links: [Link], keepers: [u32], step: Int, at: Int) {
  require are_linked(links, keepers), is_within(keepers, step, at)

  claim is_within(keepers, step, links[at].jump)
  claim at == 0 or is_within(keepers, step, links[at].keeper)
}

proof fn meet_further_up(links: [Link], keepers: [u32], first: Int, second: Int, a: Int, b: Int) {
  require are_linked(links, keepers), is_within(keepers, first, a), is_within(keepers, second, b)
  require links[a].depth == links[b].depth

  claim every branch in 0..keepers.size {
    if a != b and has_both(keepers, branch, first, second) { links[branch].depth < links[a].depth }
  } by {
    nest_by_depth(links, keepers, branch, a, b)
  }
}
