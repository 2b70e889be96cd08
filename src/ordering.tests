import ./alignment { packed }
import ./listing { ListedStep, Listing }
import ./build_model { Model }
import ./samples { Build, Draft, Shift, Sketch, Sketches, tree_of, tree_of_listing }
import ./tree_model { all_orders, peak_of }

test "the branch that exceeds its result by most goes first, even if its peak isn't the highest" {
  branches = order_branches(
    tree_of([
      Sketch { result: 1, scratch: 0 },
      Sketch { result: 20, scratch: 1 },
      Sketch { result: 2, scratch: 10 },
    ]),
    packed,
  )

  expect branches.map(branch => (branch.step, branch.peak)) == [(0, 23), (2, 12), (1, 21)]
}

test "branches that tie stay in the order that they were listed, however many there are" {
  sketches = List.filled_by(300, at => Sketch { result: at % 7, scratch: at % 2 })
  inputs = order_branches(tree_of(sketches), packed)[1..].map(branch => Int(branch.step))
  expect inputs == List.filled_by(150, i => 2 * i + 1) + List.filled_by(149, i => 2 * i + 2)
}

// Seven steps have at most 720 orders.
type FewSketches = Sketches where it.size <= 7

test "the peak is the lowest of all the orders that finish one branch at a time" (
  sketches: FewSketches,
) {
  whole = order_branches(tree_of(sketches), packed)[0]
  expect all_orders(sketches, [0]).map(order => peak_of(sketches, order)).min() == whole.peak
  expect whole.step_count == sketches.size
}

fn peak_of_pair(input: ByteCount, result: ByteCount, scratch: ByteCount) -> Int {
  steps = [
    ListedStep { result, scratch, inputs_start: 0, inputs_end: 1 },
    ListedStep { result: input, scratch: 0, inputs_start: 1, inputs_end: 1 },
  ]

  order_branches(tree_of_listing(Listing { steps: steps.list(), inputs: [1] }), packed)[0].peak
}

test "a peak is refused only when it's too large for an Int" {
  most = Int.max_value()
  expect peak_of_pair(most - 2, 1, 1) == most
  expect peak_of_pair(most - 1, 1, 1) fails TooLarge {}
  expect peak_of_pair(most, most, most) fails TooLarge {}
}

fn aligned_order(sketches: [Sketch]) -> List<(u32, Int)> {
  order_branches(tree_of(sketches), Alignment { bytes: 8 })
    .map(branch => (branch.step, branch.peak))
}

test "a branch's peak has the gap before its scratch, which can change the order" {
  sketches = [
    Sketch { result: 0, scratch: 1 },
    Sketch { result: 1, scratch: 20 },
    Sketch { result: 8, scratch: 21 },
  ]

  // By peak less unpadded result, the first would have 27 to the second's 21, for a peak of 37.
  expect aligned_order(sketches) == [(0, 36), (2, 29), (1, 28)]
}

test "a gap with no bytes above it isn't part of the peak, so the widest goes last" {
  sketches = [
    Sketch { result: 0, scratch: 0 },
    Sketch { result: 0, scratch: 0 },
    Sketch { result: 1, scratch: 0 },
    Sketch { result: 7, scratch: 0 },
  ]

  expect aligned_order(sketches)[0] == (0, 9)
}

test "with any alignment and shared results, no order has a lower peak" (
  draft: Draft,
  shift: Shift,
) {
  build = Build.of(Draft { ..draft, sketches: draft.sketches.first_items(7).list() })
  model = Model.of(build, 1 << shift)
  whole = order_branches(tree_of_listing(build.listing()), Alignment { bytes: 1 << shift })[0]
  expect model.all_orders([]).map(order => model.peak_of(order)).min() == whole.peak
}
