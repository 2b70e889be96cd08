// Counts down the users of each item, to tell when an item has none left.

part proofs/countdown

// Items are numbered from 0. `uses` has what each of them uses, or nothing once it's been removed.
pub type Countdown {
  pub readonly unused: List<u32>,  // In the order that they lost their last user.
  pub readonly uses: ProofOnly<List<List<u32>>>,
  use_counts: List<Int>,
  // If no item is used twice, the counts aren't kept up, which saves a cache miss for each use.
  has_repeats: Bool,
}
  claim are_uses(@uses) and are_the_unused(@unused, @uses) and @unused.size <= @uses.size
  claim @use_counts.size == @uses.size and every item, count in @use_counts {
    if @has_repeats {
      count == use_count(@uses, u32(item))
    } else {
      use_count(@uses, u32(item)) <= 1
    }
  }

pub spec fn are_uses(uses: [List<u32>]) -> Bool {
  uses.size <= u32.max_value() and every used in uses {
    every item in used { item < uses.size }
  }
}

pub spec fn is_used(uses: [List<u32>], item: u32) -> Bool {
  any used in uses { used.has(item) }
}

// Whether these are just the items that nothing uses, each once.
pub spec fn are_the_unused(items: [u32], uses: [List<u32>]) -> Bool {
  items.all_distinct(item => Int(item)) and every item: u32 {
    items.has(item) == (item < uses.size and not is_used(uses, item))
  }
}

// Whether each item is deeper than its users. No depths can be so if there's a cycle.
pub spec fn are_depths(uses: [List<u32>], depths: [Size]) -> Bool {
  depths.size == uses.size and every user, used in uses {
    every item in used { item < depths.size and depths[item] > depths[user] }
  }
}

pub spec fn has_no_cycle(uses: [List<u32>]) -> Bool {
  any depths: List<Size> { are_depths(uses, depths) }
}

// Whether `left` is what remains of `uses` once these users are removed.
pub spec fn is_left(left: [List<u32>], uses: [List<u32>], removed: [u32]) -> Bool {
  left.size == uses.size <= u32.max_value() and every user, used in left {
    if removed.has(u32(user)) { used.size == 0 } else { used == uses[user] }
  }
}

// `all_uses` is the lists of `uses`, one after another.
pub fn Countdown.of(
  item_count: u32,
  all_uses: [u32],
  uses: ProofOnly<List<List<u32>>>,
) -> Countdown {
  proved require are_uses(uses), item_count == uses.size, all_uses == uses.flat_map(used => used)

  claim result.uses == uses
  claim never panics

  use_counts = count_uses(item_count, all_uses)
  var unused = List<u32>()
  unused.reserve(item_count)
  for item, count in use_counts {
    invariant unused.all_distinct(other => Int(other)) and unused.size <= item
    invariant every other: u32 {
      unused.has(other) == (other < item and use_counts[other] == 0)
    }

    if count == 0 { unused.push(u32(item)) }
  }

  prove every item: u32 { all_uses.count_of(item) == use_count(uses, item) } by {
    joining_keeps_counts(uses, item)
  }

  Countdown { unused, uses, has_repeats: use_counts.any(count => count > 1), use_counts }
}

// `used` is all that this user uses.
pub fn Countdown.remove_user(edit self, user: u32, used: [u32]) {
  proved require user < @uses.size, used == @uses[user]

  claim @uses == (old @uses).with_item_at(user, [])
  claim (old @unused).is_prefix_of(@unused)
  claim never panics

  spec uses = @uses
  spec left = @uses.with_item_at(user, [])
  prove every item: u32 {
    use_count(uses, item) == use_count(left, item) + used.count_of(item)
  }

  for at, item in used {
    invariant (old @unused).is_prefix_of(@unused) and @unused.all_distinct(other => Int(other))
    invariant @unused.size <= uses.size + at
    invariant @use_counts.size == uses.size
    invariant every other: u32 {
      if @has_repeats and other < uses.size {
        @use_counts[other] == use_count(left, other) + used[at..].count_of(other)
      }
    }

    invariant every other: u32 {
      @has_repeats or other >= uses.size or use_count(left, other) + used[at..].count_of(other) <= 1
    }

    invariant every other: u32 {
      @unused.has(other)
        == (other < uses.size and use_count(left, other) + used[at..].count_of(other) == 0)
    }

    prove every other: u32 {
      used[at..].count_of(other) == used[at + 1..].count_of(other) + Int(other == item)
    }

    if @has_repeats { @use_counts[item] -= 1 }
    if not @has_repeats or @use_counts[item] == 0 { @unused.push(item) }
  }

  proof pigeonhole_in_range(@unused, item => Int(item), 0, uses.size)
  @uses = proof_only(left)
}

pub fn count_uses(item_count: u32, all_uses: [u32]) -> List<Int> {
  proved require every item in all_uses { item < item_count }

  claim result.size == item_count
    and every item, count in result { count == all_uses.count_of(u32(item)) }
  claim never panics

  var counts = List.filled(item_count, 0)
  for item in all_uses { counts[item] += 1 }

  counts
}

test "an item is unused once its last user is removed, however often that one used it" {
  var countdown = Countdown.of(4, [2, 2, 1, 1], proof_only([[2, 2, 1], [], [], [1]]))
  expect countdown.unused == [0, 3]
  countdown.remove_user(0, [2, 2, 1])
  expect countdown.unused == [0, 3, 2]
  countdown.remove_user(3, [1])
  expect countdown.unused == [0, 3, 2, 1]
}
