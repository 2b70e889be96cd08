import ./alignment { packed }
import ./build_model { Model }
import ./samples { Build, DrawnBuild, DrawnTree, Shift, two_branches }
import ./tree_model { peak_of }

test "offsets, worked by hand" {
  schedule = Schedule.of(two_branches.tree(), packed)
  expect schedule.peak == 23
  expect schedule.turns.map(turn => (turn.step, turn.base, turn.result_at))
    == [(2, 0, 0), (1, 2, 2), (0, 0, 22)]
}

test "aligned offsets, worked by hand" {
  alignment = Alignment { bytes: 8 }
  tree = two_branches.tree()
  schedule = Schedule.of(tree, alignment)
  expect schedule.peak == 33
  expect schedule.turns.map(turn => (turn.step, turn.base, turn.result_at))
    == [(2, 0, 0), (1, 8, 8), (0, 0, 32)]
  expect schedule.turns.map(turn => turn.top(tree.steps[turn.step], alignment)) == [18, 33, 40]
}

test "every step has one turn, and finds just its own inputs on top of the stack" (
  drawn: DrawnTree,
) {
  build = Build.of_tree(drawn)
  tree = build.tree()
  schedule = Schedule.of(tree, packed)
  order = schedule.turns.map(turn => Int(tree.listed_at[turn.step]))
  expect order.sorted() == List.filled_by(build.steps.size, at => at)

  var stack = List<Int>()
  for position, at in order {
    inputs = build.steps[at].inputs
    expect schedule.turns[position].result_at == stack.sum(held => build.steps[held].result)
    expect stack.split_off(stack.size - inputs.size).sorted() == inputs
    expect schedule.turns[position].base == stack.sum(held => build.steps[held].result)
    stack.push(at)
  }

  expect peak_of(build, order) == schedule.peak
  expect schedule.turns.map(turn => turn.top(tree.steps[turn.step], packed)).max() == schedule.peak
}

test "with shared results, the turns are one of the allowed orders, and none has a lower peak" (
  drawn: DrawnBuild,
  shift: Shift,
) {
  // Seven steps have at most 720 orders.
  build = Build.of(DrawnBuild { ..drawn, tree: drawn.tree.first_items(7).list() })
  tree = build.tree()
  alignment = Alignment { bytes: 1 << shift }
  schedule = Schedule.of(tree, alignment)

  model = Model.of(build, 1 << shift)
  orders = model.all_orders([])
  expect orders.has(schedule.turns.map(turn => Int(tree.listed_at[turn.step])))
  expect orders.map(order => model.peak_of(order)).min() == schedule.peak
  expect ordering.order_branches(tree, alignment)[0].peak == schedule.peak
}
