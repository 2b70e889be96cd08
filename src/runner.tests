import runtime
import sim
import tasks
import ./alignment { Alignment, packed }
import ./build_model { Model }
import ./samples { Build, DrawnBuild, DrawnTree, Shift, two_branches }
import ./tree_model { checksum_of, peak_of }

fn run_build(build: Build, schedule: Schedule) -> Outcome {
  tree = build.tree()
  run(tree, Names.in_run_order(build.names(), tree, schedule), schedule)
}

test "one region gives the result that separate buffers do, and uses just the bytes alive" (
  drawn: DrawnTree,
) {
  build = Build.of_tree(drawn)
  tree = build.tree()
  schedule = Schedule.of(tree, packed)
  order = schedule.turns.map(turn => Int(tree.listed_at[turn.step]))
  expect run_build(build, schedule)
    == Outcome { used: peak_of(build, order), checksum: checksum_of(build, 0) }
}

test "with any alignment, a run uses just its peak, and has the same checksum" (
  drawn: DrawnBuild,
  shift: Shift,
) {
  build = Build.of(drawn)
  tree = build.tree()
  schedule = Schedule.of(tree, Alignment { bytes: 1 << shift })
  order = schedule.turns.map(turn => Int(tree.listed_at[turn.step]))
  expect run_build(build, schedule) == Outcome {
    used: Model.of(build, 1 << shift).peak_of(order),
    checksum: run_build(build, Schedule.of(tree, packed)).checksum,
  }
}

test "damage to any byte of a waiting result changes the checksum, however small later results are" {
  chain = Build.chain([(each(0, 1, 8), 0), (each(0, 1, 8), 0), (11, 11)])
  expect checksum_after_damage(chain, each(0..11)) != checksum_after_damage(chain, none)
}

// Flips a bit in one byte of the first step's result, while it waits for its user. That's
// proved not to happen in a real run, so it stands for a fault in the machine or the compiler.
fn checksum_after_damage(build: Build, damaged: Int?) -> u64 {
  tree = build.tree()
  schedule = Schedule.of(tree, packed)
  var runner = Runner.new(schedule, tree.steps.size)
  for at, turn in schedule.turns {
    step = tree.steps[turn.step]
    runner.run_step(turn, step, step.inputs(tree.inputs), "s{at}")
    if at == 0 and damaged is some(byte) {
      size = runner.stack.top
      runner.stack.combine(size, size, 0, (inputs, edit output, edit _scratch) => {
        output.copy_from(inputs)
        output[byte] ^= 2
      })
    }
  }

  runner.checksum()
}

table Mistake     | message: Str {
  repeated_step   | "a step ran twice"
  missing_step    | "a step never ran"
  early_step      | "what a step keeps isn't on top of the stack"
  wrong_result_at | "a step isn't at its predicted offsets"
  wrong_base      | "a step isn't at its predicted offsets"
  peak_too_high   | "the run didn't reach the predicted peak"
  peak_too_low    | "a step goes past the predicted peak"
}

test "a wrong schedule doesn't get past the runner" {
  var schedule = Schedule.of(two_branches.tree(), Alignment { bytes: each(1, 8) })
  mistake = each(Mistake.all)
  match mistake {
    :repeated_step => schedule.turns[1] = schedule.turns[0]
    :missing_step => schedule.turns.truncate(2)
    :early_step => schedule.turns.swap(1, 2)
    :wrong_result_at => schedule.turns[1].result_at += 1
    :wrong_base => schedule.turns[1].base += 1
    :peak_too_high => schedule.peak += 1
    :peak_too_low => schedule.peak -= 1
  }

  sim.allow_panics(1)
  expect tasks.isolated(() => run_build(two_branches, schedule)) fails _
  expect runtime.last_stop() is some(stop) and stop.message.contains(mistake.message)
}

test "another step's result isn't taken for an input, even if it has the same size" {
  build = Build.chain([(4, 0), (4, 0), (4, 0)])
  var schedule = Schedule.of(build.tree(), packed)
  schedule.turns.swap(1, 2)
  sim.allow_panics(1)
  expect tasks.isolated(() => run_build(build, schedule)) fails _
  expect runtime.last_stop() is some(stop) and stop.message.contains(Mistake.early_step.message)
}

test "a step can't run before a shared input, even if no offset gives that away" {
  var build = Build.of_inputs([[1, 2, 3], [], [], [2]])
  for edit step in build.steps { step.result = 0 }

  // The user then finds an empty stack, or one with another step's result.
  var schedule = Schedule.of(build.tree(), packed)
  schedule.turns.swap(each(0, 1), 2)
  sim.allow_panics(1)
  expect tasks.isolated(() => run_build(build, schedule)) fails _
  expect runtime.last_stop() is some(stop) and stop.message.contains("input isn't on the stack")
}
