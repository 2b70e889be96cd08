// Why the search meets each listed step once, and why the branches' steps add up to the tree's.
part of tree

// What the search has built so far. The steps that are only in `listed_at` are in its queue.
spec fn is_searching(listing: Listing, steps: [Step], listed_at: [u32]) -> Bool {
  is_well_formed(listing)
    and 0 < listed_at.size
    and steps.size <= listed_at.size
    and kept_cover(steps, listed_at.size)
    and is_root(listing, listed_at[0])
    and (every listed in listed_at { listed < listing.steps.size })
    and every at, step in steps {
      at < step.kept_start and is_as_listed(step, listing.steps[listed_at[at]], listed_at, listing)
    }
}

// What it has built when its queue runs out.
spec fn is_searched(listing: Listing, steps: [Step], listed_at: [u32]) -> Bool {
  is_searching(listing, steps, listed_at) and steps.size == listed_at.size
}

// The step whose range of children has this position.
pub spec fn keeper_of(steps: [Step], position: Int) -> Int {
  steps.find_where(step => position < step.kept_end) else 0
}

pub proof fn has_a_keeper(steps: [Step], end: Int, position: Int) {
  require kept_cover(steps, end), 1 <= position < end

  spec consumer = keeper_of(steps, position)
  claim 0 <= consumer < steps.size
  claim steps[consumer].kept_start <= position < steps[consumer].kept_end
}

// Where the listing has the input that put this position in the queue.
spec fn source_of(listing: Listing, steps: [Step], listed_at: [u32], position: Int) -> Int {
  require is_searching(listing, steps, listed_at), steps.size > 0

  consumer = keeper_of(steps, position)
  listing.steps[listed_at[consumer]].inputs_start + position - steps[consumer].kept_start
}

proof fn has_a_source(listing: Listing, steps: [Step], listed_at: [u32], position: Int) {
  require is_searching(listing, steps, listed_at), 0 < position < listed_at.size

  spec consumer = keeper_of(steps, position)
  spec source = source_of(listing, steps, listed_at, position)
  claim 0 <= consumer < position
  claim listing.steps[listed_at[consumer]].inputs_start
    <= source
    < listing.steps[listed_at[consumer]].inputs_end
  claim source < listing.inputs.size and listing.inputs[source] == listed_at[position]
}

// A step has just one consumer, so the next step's inputs haven't joined the queue yet.
proof fn inputs_are_new(listing: Listing, steps: [Step], listed_at: [u32]) {
  require is_searching(listing, steps, listed_at), steps.size < listed_at.size
  require listed_at.all_distinct(number => Int(number))

  spec step = listing.steps[listed_at[steps.size]]
  spec reached = listed_at + inputs_in(listing.inputs, step)
  claim reached.all_distinct(number => Int(number)) and reached.size <= listing.steps.size

  prove every position in 1..listed_at.size {
    every source in Int(step.inputs_start)..step.inputs_end {
      listing.inputs[source] != listed_at[position]
    }
  } by {
    has_a_source(listing, steps, listed_at, position)
  }

  pigeonhole_in_range(reached, number => Int(number), 0, listing.steps.size)
}

// With no cycle, a step's consumers lead up to the root, and the search follows them back down.
proof fn is_reached(listing: Listing, steps: [Step], listed_at: [u32], depths: [Size], step: u32) {
  require is_searched(listing, steps, listed_at), are_depths(listing, depths)
  require step < listing.steps.size
  decreases depths[step]

  claim listed_at.has(step)

  if listing.inputs.find(step) is some(source) {
    consumer = listing.steps.find_where(user => source < user.inputs_end) else 0
    is_reached(listing, steps, listed_at, depths, u32(consumer))
  }
}

proof fn all_are_reached(listing: Listing, steps: [Step], listed_at: [u32], depths: [Size]) {
  require is_searched(listing, steps, listed_at), are_depths(listing, depths)

  claim steps.size >= listing.steps.size

  reached = listed_at.map(step => Int(step))
  prove every step in 0..listing.steps.size { reached.has(step) } by {
    is_reached(listing, steps, listed_at, depths, u32(step))
  }

  pigeonhole(range_list(0, listing.steps.size), step => step, reached)
}

spec fn position_of(listed_at: [u32], step: Int) -> Size {
  require listed_at.size <= u32.max_value()

  listed_at.find_where(listed => listed == step) else 0
}

// A step's position in the queue serves as its depth.
proof fn has_no_cycle(listing: Listing, steps: [Step], listed_at: [u32]) {
  require is_searched(listing, steps, listed_at), has_each_once(listed_at, listing.steps.size)

  claim any depths: List<Size> { are_depths(listing, depths) }

  positions = range_list(0, steps.size).map(step => position_of(listed_at, step))
  prove every at, step in listing.steps {
    every input in inputs_in(listing.inputs, step) { positions[input] > positions[at] }
  }
}

proof fn counts_add_up(steps: [Step], from: Int, middle: Int, to: Int) {
  require is_breadth_first(steps), 0 <= from <= middle <= to <= steps.size
  decreases middle - from

  claim count_steps(steps, from, to)
    == count_steps(steps, from, middle) + count_steps(steps, middle, to)

  if from < middle { counts_add_up(steps, from + 1, middle, to) }
}

// When the search comes to `at`, the branches in its queue have all the steps that are left.
pub proof fn queue_has_the_rest(steps: [Step], at: Int) {
  require is_breadth_first(steps), 0 <= at < steps.size
  decreases steps.size - at

  claim count_steps(steps, at, steps[at].kept_start) == steps.size - at

  counts_add_up(steps, at + 1, steps[at].kept_start, steps[at].kept_end)
  if at + 1 < steps.size { queue_has_the_rest(steps, at + 1) }
}
