import runtime
import sim
import tasks
import ./alignment { Alignment, packed }
import ./build_model { Model }
import ./samples {
  Build, Draft, Shift, Sketch, Sketches, listing_of, name_of, tree_of, tree_of_listing,
}
import ./tree_model { checksum_of, peak_of }

fn run_sketches(sketches: [Sketch], schedule: Schedule) -> Outcome {
  run_tree(tree_of(sketches), schedule)
}

fn run_tree(tree: Tree, schedule: Schedule) -> Outcome {
  names = List.filled_by(tree.steps.size, at => name_of(at))
  run(tree, Names.in_run_order(names.map(name => name.bytes), tree, schedule), schedule)
}

test "one region gives the result that separate buffers do, and uses just the bytes alive" (
  sketches: Sketches,
) {
  tree = tree_of(sketches)
  schedule = Schedule.of(tree, packed)
  order = schedule.turns.map(turn => Int(tree.listed_at[turn.step]))
  expect run_sketches(sketches, schedule)
    == Outcome { used: peak_of(sketches, order), checksum: checksum_of(sketches, 0) }
}

test "with any alignment, a run uses just its peak, and has the same checksum" (
  draft: Draft,
  shift: Shift,
) {
  build = Build.of(draft)
  tree = tree_of_listing(build.listing())
  schedule = Schedule.of(tree, Alignment { bytes: 1 << shift })
  order = schedule.turns.map(turn => Int(tree.listed_at[turn.step]))
  expect run_tree(tree, schedule) == Outcome {
    used: Model.of(build, 1 << shift).peak_of(order),
    checksum: run_tree(tree, Schedule.of(tree, packed)).checksum,
  }
}

test "damage to any byte of a waiting result changes the checksum, however small later results are" {
  chain = [
    Sketch { result: each(0, 1, 8), scratch: 0 },
    Sketch { result: each(0, 1, 8), scratch: 0 },
    Sketch { result: 11, scratch: 11, consumer: 1 },
  ]

  expect checksum_after_damage(chain, each(0..11)) != checksum_after_damage(chain, none)
}

// Flips a bit in one byte of the first step's result, while it waits for its consumer. That's
// proved not to happen in a real run, so it stands for a fault in the machine or the compiler.
fn checksum_after_damage(sketches: [Sketch], damaged: Int?) -> u64 {
  tree = tree_of(sketches)
  schedule = Schedule.of(tree, packed)
  var runner = Runner.new(schedule, tree.steps.size)
  for at, turn in schedule.turns {
    step = tree.steps[turn.step]
    runner.run_step(turn, step, step.inputs(tree.inputs), name_of(at))
    if at == 0 and damaged is some(byte) {
      size = runner.stack.top
      runner.stack.combine(size, size, 0, (inputs, edit output, edit _scratch) => {
        output.copy_from(inputs)
        output[byte] ^= 2
      })
    }
  }

  runner.checksum()
}

table Mistake    | message: Str {
  repeated_step  | "a step ran twice"
  missing_step   | "a step never ran"
  early_step     | "what a step keeps isn't on top of the stack"
  wrong_built_at | "a step isn't at its predicted offsets"
  wrong_offset   | "a step isn't at its predicted offsets"
  peak_too_high  | "the run didn't reach the predicted peak"
  peak_too_low   | "a step goes past the predicted peak"
}

test "a wrong schedule doesn't get past the runner" {
  sketches = [
    Sketch { result: 1, scratch: 0 },
    Sketch { result: 20, scratch: 1 },
    Sketch { result: 2, scratch: 10 },
  ]

  var schedule = Schedule.of(tree_of(sketches), Alignment { bytes: each(1, 8) })
  mistake = each(Mistake.all)
  match mistake {
    :repeated_step => schedule.turns[1] = schedule.turns[0]
    :missing_step => schedule.turns.truncate(2)
    :early_step => schedule.turns.swap(1, 2)
    :wrong_built_at => schedule.turns[1].built_at += 1
    :wrong_offset => schedule.turns[1].offset += 1
    :peak_too_high => schedule.peak += 1
    :peak_too_low => schedule.peak -= 1
  }

  sim.allow_panics(1)
  expect tasks.isolated(() => run_sketches(sketches, schedule)) fails _
  expect runtime.last_stop() is some(stop) and stop.message.contains(mistake.message)
}

test "another step's result isn't taken for an input, even if it has the same size" {
  sketches = [
    Sketch { result: 4, scratch: 0 },
    Sketch { result: 4, scratch: 0 },
    Sketch { result: 4, scratch: 0, consumer: 1 },
  ]

  var schedule = Schedule.of(tree_of(sketches), packed)
  schedule.turns.swap(1, 2)
  sim.allow_panics(1)
  expect tasks.isolated(() => run_sketches(sketches, schedule)) fails _
  expect runtime.last_stop() is some(stop) and stop.message.contains(Mistake.early_step.message)
}

test "a step can't run before a shared input, even if no offset gives that away" {
  var listing = listing_of([[1, 2, 3], [], [], [2]])
  for edit step in listing.steps { step.result = 0 }
  tree = tree_of_listing(listing)

  // The user then finds an empty stack, or one with another step's result.
  var schedule = Schedule.of(tree, packed)
  schedule.turns.swap(each(0, 1), 2)
  sim.allow_panics(1)
  expect tasks.isolated(() => run_tree(tree, schedule)) fails _
  expect runtime.last_stop() is some(stop) and stop.message.contains("input isn't on the stack")
}
