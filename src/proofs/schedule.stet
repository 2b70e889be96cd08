// Why the turns are the chosen order's rows. Each branch's rows are a stretch of the whole tree's,
// and `starts` has where that stretch begins.
part of schedule

// The steps before this one are the final step, and the children of the steps before `at`.
spec fn queue_end(steps: [Step], at: Int) -> Int {
  step = steps.get(at) else return steps.size
  step.kept_start
}

spec fn has_stretch(whole: [Row], stretch: [Row], from: Int) -> Bool {
  0 <= from <= whole.size - stretch.size and whole[from..from + stretch.size] == stretch
}

// Whether the rest of a step's branch is at `next`, when only these children are left to build.
spec fn goes_on_at(
  steps: [Step],
  alignment: Alignment,
  order: [Int],
  at: Int,
  kept: [Int],
  base: Int,
  next: Start,
) -> Bool {
  opaque

  rest = rows_left(steps, alignment, order, at, kept, base, next.offset)
  has_stretch(rows_in(steps, alignment, order, 0, 0), rest, next.turn)
}

spec fn starts_at(
  steps: [Step],
  alignment: Alignment,
  order: [Int],
  at: Int,
  start: Start,
) -> Bool {
  0 <= at < steps.size
    and goes_on_at(steps, alignment, order, at, kept_in(order, steps[at]), start.offset, start)
}

proof fn stretch_splits(whole: [Row], front: [Row], back: [Row], from: Int) {
  require has_stretch(whole, front + back, from)

  claim has_stretch(whole, front, from) and has_stretch(whole, back, from + front.size)
}

proof fn passes_one_child(
  steps: [Step],
  alignment: Alignment,
  order: [Int],
  at: Int,
  kept: [Int],
  base: Int,
  next: Start,
  child: Branch,
) {
  require steps.size <= u32.max_value(), is_breadth_first(steps), is_arrangement(steps, order)
  require kept.size > 0, kept[0] == child.step, 0 <= at < child.step, is_measured(steps, child)
  require goes_on_at(steps, alignment, order, at, kept, base, next)
  require alignment.padded(peak_in(steps, alignment, order, 0)) <= Int.max_value()

  spec turn = next.turn + child.step_count
  spec offset = next.offset + alignment.padded(child.result)
  claim starts_at(steps, alignment, order, child.step, next)
  claim turn <= u32.max_value() and offset <= Int.max_value()
  claim goes_on_at(steps, alignment, order, at, kept[1..], base, Start { turn: u32(turn), offset })

  whole = rows_in(steps, alignment, order, 0, 0)
  rest = rows_left(steps, alignment, order, at, kept[1..], base, offset)
  layout.rows_are_right(steps, alignment, order)
  layout.has_a_row_for_each_step(steps, alignment, order, child.step, next.offset)
  stretch_splits(whole, rows_in(steps, alignment, order, child.step, next.offset), rest, next.turn)
}

proof fn ends_with_the_step(
  steps: [Step],
  alignment: Alignment,
  order: [Int],
  at: Int,
  base: Int,
  next: Start,
) {
  require goes_on_at(steps, alignment, order, at, [], base, next)

  claim rows_in(steps, alignment, order, 0, 0).get(next.turn)
    == Row { step: at, base, result_at: next.offset }
}
