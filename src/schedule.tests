import ./alignment { packed }
import ./build_model { Model }
import ./samples { Build, Draft, Shift, Sketch, Sketches, inputs_of, tree_of, tree_of_listing }
import ./tree_model { peak_of }

test "offsets, worked by hand" {
  schedule = Schedule.of(
    tree_of([
      Sketch { result: 1, scratch: 0 },
      Sketch { result: 20, scratch: 1 },
      Sketch { result: 2, scratch: 10 },
    ]),
    packed,
  )

  expect schedule.peak == 23
  expect schedule.turns.map(turn => (turn.step, turn.offset, turn.built_at))
    == [(2, 0, 0), (1, 2, 2), (0, 0, 22)]
}

test "aligned offsets, worked by hand" {
  alignment = Alignment { bytes: 8 }
  tree = tree_of([
    Sketch { result: 1, scratch: 0 },
    Sketch { result: 20, scratch: 1 },
    Sketch { result: 2, scratch: 10 },
  ])

  schedule = Schedule.of(tree, alignment)
  expect schedule.peak == 33
  expect schedule.turns.map(turn => (turn.step, turn.offset, turn.built_at))
    == [(2, 0, 0), (1, 8, 8), (0, 0, 32)]
  expect schedule.turns.map(turn => turn.top(tree.steps[turn.step], alignment)) == [18, 33, 40]
}

test "every step has one turn, and finds just its own inputs on top of the stack" (
  sketches: Sketches,
) {
  tree = tree_of(sketches)
  schedule = Schedule.of(tree, packed)
  order = schedule.turns.map(turn => Int(tree.listed_at[turn.step]))
  expect order.sorted() == List.filled_by(sketches.size, at => at)

  var stack = List<Int>()
  for position, at in order {
    inputs = inputs_of(sketches, at)
    expect schedule.turns[position].built_at == stack.sum(held => Int(sketches[held].result))
    expect stack.split_off(stack.size - inputs.size).sorted() == inputs
    expect schedule.turns[position].offset == stack.sum(held => Int(sketches[held].result))
    stack.push(at)
  }

  expect peak_of(sketches, order) == schedule.peak
  expect schedule.turns.map(turn => turn.top(tree.steps[turn.step], packed)).max() == schedule.peak
}

test "with shared results, the turns are one of the allowed orders, and none has a lower peak" (
  draft: Draft,
  shift: Shift,
) {
  // Seven steps have at most 720 orders.
  build = Build.of(Draft { ..draft, sketches: draft.sketches.first_items(7).list() })
  tree = tree_of_listing(build.listing())
  schedule = Schedule.of(tree, Alignment { bytes: 1 << shift })

  model = Model.of(build, 1 << shift)
  orders = model.all_orders([])
  expect orders.has(schedule.turns.map(turn => Int(tree.listed_at[turn.step])))
  expect orders.map(order => model.peak_of(order)).min() == schedule.peak
}
