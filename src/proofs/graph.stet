// Why the search copies each listed step once, after all of its users.
part of graph

// What the search has built so far. The inputs still have their numbers from the listing.
spec fn are_copied(listing: Listing, steps: [ListedStep], inputs: [u32], listed_at: [u32]) -> Bool {
  listed_at.size == steps.size and inputs_cover(steps, inputs.size) and every at, step in steps {
    listing.steps.get(listed_at[at]) is some(listed)
      and step.result == listed.result
      and step.scratch == listed.scratch
      and inputs_in(inputs, step) == inputs_in(listing.inputs, listed)
  }
}

spec fn has_users_first(uses: [List<u32>], order: [u32]) -> Bool {
  every later, user in order {
    user < uses.size and every earlier in 0..later + 1 { not uses[user].has(order[earlier]) }
  }
}

proof fn uses_are_the_inputs(listing: Listing) {
  require is_well_formed(listing)

  claim uses_of(listing).flat_map(used => used) == listing.inputs
  claim uses_of(listing).sum(used => used.size) == listing.inputs.size

  first_uses_are_the_first_inputs(listing, listing.steps.size)
}

proof fn first_uses_are_the_first_inputs(listing: Listing, count: Int) {
  require is_well_formed(listing), 0 <= count <= listing.steps.size
  decreases count

  spec end = if count == 0 { 0 } else { Int(listing.steps[count - 1].inputs_end) }
  spec uses = uses_of(listing)
  claim uses[..count].flat_map(used => used) == listing.inputs[..end]
  claim uses[..count].sum(used => used.size) == end

  if count > 0 { first_uses_are_the_first_inputs(listing, count - 1) }
}

proof fn can_come_next(left: [List<u32>], uses: [List<u32>], done: [u32], next: u32) {
  require is_left(left, uses, done),
    has_users_first(uses, done),
    next < uses.size,
    not done.has(next)
  require not is_used(left, next), every step in done { not is_used(left, step) }

  claim has_users_first(uses, done + [next])
  claim is_left(left.with_item_at(next, []), uses, done + [next])
  claim left[next] == uses[next] and uses[next].size <= left.sum(used => used.size)
}

proof fn copies_one_more(
  listing: Listing,
  steps: [ListedStep],
  inputs: [u32],
  done: [u32],
  next: u32,
) {
  require are_copied(listing, steps, inputs, done), next < listing.steps.size
  require inputs.size + inputs_in(listing.inputs, listing.steps[next]).size <= u32.max_value()

  spec all = inputs + inputs_in(listing.inputs, listing.steps[next])
  spec step = ListedStep {
    ..listing.steps[next],
    inputs_start: u32(inputs.size),
    inputs_end: u32(all.size),
  }

  claim are_copied(listing, steps + [step], all, done + [next])
}

proof fn has_one_final_step(uses: [List<u32>], order: [u32], final_steps: [u32]) {
  require uses.size > 0, has_each_once(order, uses.size), has_users_first(uses, order)
  require are_the_unused(final_steps, uses), final_steps.size <= 1

  claim is_final_step(uses, order[0])
}

// A step's position in the graph serves as its depth.
proof fn has_depths(uses: [List<u32>], order: [u32], positions: [u32]) {
  require are_uses(uses),
    order.size == uses.size,
    has_users_first(uses, order),
    are_inverses(order, positions)

  claim has_no_cycle(uses)
}

// What the search has built, once the inputs that it copied have their new numbers.
spec fn is_finished(
  listing: Listing,
  steps: [ListedStep],
  copied: [u32],
  listed_at: [u32],
  positions: [u32],
  inputs: [u32],
) -> Bool {
  is_well_formed(listing)
    and steps.size == listing.steps.size
    and are_copied(listing, steps, copied, listed_at)
    and are_inverses(listed_at, positions)
    and is_renumbered(inputs, copied, listed_at)
}

proof fn is_sorted_graph(
  listing: Listing,
  steps: [ListedStep],
  copied: [u32],
  listed_at: [u32],
  positions: [u32],
  inputs: [u32],
) {
  require is_finished(listing, steps, copied, listed_at, positions, inputs)
  require repeats_no_input(listing), has_users_first(uses_of(listing), listed_at)

  claim every user, step in steps {
    own = inputs_in(inputs, step)
    is_renumbered(own, inputs_in(listing.inputs, listing.steps[listed_at[user]]), listed_at)
      and own.all_distinct(input => Int(input))
      and every input in own { user < input < steps.size }
  }
}

proof fn is_still_used(
  listing: Listing,
  steps: [ListedStep],
  copied: [u32],
  listed_at: [u32],
  positions: [u32],
  inputs: [u32],
  step: u32,
) {
  require is_finished(listing, steps, copied, listed_at, positions, inputs)

  spec uses = uses_of(listing)
  claim inputs.has(step) == (step < steps.size and is_used(uses, listed_at[step]))

  if inputs.find(step) is some(position) {
    prove uses[listed_at[user_at(steps, position)]].has(listed_at[step])
  }

  if step < steps.size and uses.find_where(used => used.has(listed_at[step])) is some(user) {
    prove inputs_in(copied, steps[positions[user]]).has(listed_at[step])
  }
}
