// Counts down the users of each item, to tell when an item has none left.

// Items are numbered from 0. `uses` has what each of them uses, or nothing once it's been removed.
pub type Countdown {
  pub readonly unused: List<u32>,  // In the order that they lost their last user.
  pub readonly uses: ProofOnly<List<List<u32>>>,
  use_counts: List<Int>,
  // If no item is used twice, the counts aren't kept up, which saves a cache miss for each use.
  has_repeats: Bool,
}

// `all_uses` is the lists of `uses`, one after another.
pub fn Countdown.of(
  item_count: u32,
  all_uses: [u32],
  uses: ProofOnly<List<List<u32>>>,
) -> Countdown {
  use_counts = count_uses(item_count, all_uses)
  var unused = List<u32>()
  unused.reserve(item_count)
  for item, count in use_counts {
    if count == 0 { unused.push(u32(item)) }
  }

  Countdown { unused, uses, has_repeats: use_counts.any(count => count > 1), use_counts }
}

// `used` is all that this user uses.
pub fn Countdown.remove_user(edit self, user: u32, used: [u32]) {
  for item in used {
    if @has_repeats { @use_counts[item] -= 1 }
    if not @has_repeats or @use_counts[item] == 0 { @unused.push(item) }
  }

  @uses = proof_only(@uses.with_item_at(user, []))
}

pub fn count_uses(item_count: u32, all_uses: [u32]) -> List<Int> {
  var counts = List.filled(item_count, 0)
  for item in all_uses { counts[item] += 1 }
  counts
}

test "an item is unused once its last user is removed, however often that one used it" {
  var countdown = Countdown.of(4, [2, 2, 1, 1], proof_only([[2, 2, 1], [], [], [1]]))
  expect countdown.unused == [0, 3]
  countdown.remove_user(0, [2, 2, 1])
  expect countdown.unused == [0, 3, 2]
  countdown.remove_user(3, [1])
  expect countdown.unused == [0, 3, 2, 1]
}
