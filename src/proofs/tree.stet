// Why the search meets each listed step once, and why the branches' steps add up to the tree's.
part of tree

// The step whose range of children has this position.
pub spec fn keeper_of(steps: [Step], position: Int) -> Int {
  steps.find_where(step => position < step.kept_end) else 0
}

pub proof fn has_a_keeper(steps: [Step], end: Int, position: Int) {
  require kept_cover(steps, end), 1 <= position < end

  spec consumer = keeper_of(steps, position)
  claim 0 <= consumer < steps.size
  claim steps[consumer].kept_start <= position < steps[consumer].kept_end
}

proof fn counts_add_up(steps: [Step], from: Int, middle: Int, to: Int) {
  require is_breadth_first(steps), 0 <= from <= middle <= to <= steps.size
  decreases middle - from

  claim count_steps(steps, from, to)
    == count_steps(steps, from, middle) + count_steps(steps, middle, to)

  if from < middle { counts_add_up(steps, from + 1, middle, to) }
}

// When the search comes to `at`, the branches in its queue have all the steps that are left.
pub proof fn queue_has_the_rest(steps: [Step], at: Int) {
  require is_breadth_first(steps), 0 <= at < steps.size
  decreases steps.size - at

  claim count_steps(steps, at, steps[at].kept_start) == steps.size - at

  counts_add_up(steps, at + 1, steps[at].kept_start, steps[at].kept_end)
  if at + 1 < steps.size { queue_has_the_rest(steps, at + 1) }
}
