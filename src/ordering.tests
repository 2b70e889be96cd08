import ./alignment { packed }
import ./samples { Build, DrawnTree, two_branches }
import ./tree_model { all_orders, peak_of }

test "the branch that exceeds its result by most goes first, even if its peak isn't the highest" {
  branches = order_branches(two_branches.tree(), packed)
  expect branches.map(branch => (branch.step, branch.peak)) == [(0, 23), (2, 12), (1, 21)]
}

test "branches that tie stay in the order of their user's inputs, however many there are" {
  build = Build.star(List.filled_by(300, at => (at % 7, at % 2)))
  inputs = order_branches(build.tree(), packed)[1..].map(branch => Int(branch.step))
  expect inputs == List.filled_by(150, i => 2 * i + 1) + List.filled_by(149, i => 2 * i + 2)
}

// Seven steps have at most 720 orders.
type SmallTree = DrawnTree where it.size <= 7

test "the peak is the lowest of all the orders that finish one branch at a time" (
  drawn: SmallTree,
) {
  build = Build.of_tree(drawn)
  whole = order_branches(build.tree(), packed)[0]
  expect all_orders(build, [0]).map(order => peak_of(build, order)).min() == whole.peak
  expect whole.step_count == build.steps.size
}

fn peak_of_pair(input: ByteCount, result: ByteCount, scratch: ByteCount) -> Int {
  order_branches(Build.chain([(result, scratch), (input, 0)]).tree(), packed)[0].peak
}

test "a peak is refused only when it's too large for an Int" {
  most = Int.max_value()
  expect peak_of_pair(most - 2, 1, 1) == most
  expect peak_of_pair(most - 1, 1, 1) fails TooLarge {}
  expect peak_of_pair(most, most, most) fails TooLarge {}
}

fn aligned_order(build: Build) -> List<(u32, Int)> {
  order_branches(build.tree(), Alignment { bytes: 8 }).map(branch => (branch.step, branch.peak))
}

test "a branch's peak has the gap before its scratch, which can change the order" {
  build = Build.star([(0, 1), (1, 20), (8, 21)])

  // By peak less unpadded result, the first would have 27 to the second's 21, for a peak of 37.
  expect aligned_order(build) == [(0, 36), (2, 29), (1, 28)]
}

test "a gap with no bytes above it isn't part of the peak, so the widest goes last" {
  build = Build.star([(0, 0), (0, 0), (1, 0), (7, 0)])
  expect aligned_order(build)[0] == (0, 9)
}
