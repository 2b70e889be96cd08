// A growing tree of steps, which finds any step's ancestors in logarithmic time.
//
// Each step has a link to its keeper, and a jump to some step further up. The jumps' lengths follow
// the skew binary numbers, as in Myers's "An applicative random-access stack".

data Link { keeper: u32, jump: u32, depth: u32 }

// Steps are numbered in the order that they're added, from the root at 0.
pub type Ancestry { links: List<Link> }

// Starts with just the root.
pub fn Ancestry.new(capacity: u32) -> Ancestry {
  var links: List<Link> = [Link { keeper: 0, jump: 0, depth: 0 }]
  links.reserve(capacity)
  Ancestry { links }
}

pub fn Ancestry.add_child(edit self, keeper: u32) {
  near = @links[keeper]
  far = @links[near.jump]

  // Two jumps of the same length join into one.
  is_pair = near.depth - far.depth == far.depth - @links[far.jump].depth
  @links.push(Link { keeper, jump: if is_pair { far.jump } else { keeper }, depth: near.depth + 1 })
}

// Returns the step that ends the smallest branch with both of these in it.
pub fn Ancestry.meeting_of(self, first: u32, second: u32) -> u32 {
  depth = min(@links[first].depth, @links[second].depth)
  var a = @ancestor_at(first, depth), b = @ancestor_at(second, depth)
  while a != b {
    if @links[a].jump != @links[b].jump {
      (a, b) = (@links[a].jump, @links[b].jump)
    } else {
      (a, b) = (@links[a].keeper, @links[b].keeper)
    }
  }

  a
}

// Returns the child of `ancestor` whose branch has this step.
pub fn Ancestry.child_toward(self, ancestor: u32, step: u32) -> u32 {
  @ancestor_at(step, @links[ancestor].depth + 1)
}

fn Ancestry.ancestor_at(self, step: u32, depth: u32) -> u32 {
  var at = step
  while @links[at].depth > depth {
    link = @links[at]
    at = if @links[link.jump].depth >= depth { link.jump } else { link.keeper }
  }

  at
}
