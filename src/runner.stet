// Runs a schedule in one region, which is exactly as large as the predicted peak.
//
// The runner keeps its own stack, and only compares the schedule's offsets with it. A schedule that
// disagrees is a bug in this program, so it panics.
import ./names { Names }
import ./schedule { Schedule, Turn }
import ./stack { Stack }
import ./tree { ByteCount, Step, Tree }
import ./work { Stamp }

pub data Outcome {
  used: Size,     // Measured from the region's bytes, after the last step.
  checksum: u64,  // Of the root's result, and through its stamp, of all that any step read.
}

// A result on the stack, waiting for its consumer.
data Held { step: u32, offset: Size, size: Size, stamp: Stamp }

type Runner { stack: Stack, held: List<Held> = [], has_run: List<Bool> }

pub fn run(tree: Tree, names: Names, schedule: Schedule) -> Outcome {
  var runner = Runner.new(schedule.peak, tree.steps.size)
  for at, turn in schedule.turns {
    runner.run_step(turn, tree.steps[turn.step], names.of_turn(at))
  }

  if runner.has_run.has(false) { panic("a step never ran") }
  used = runner.stack.high_water()
  if used != schedule.peak { panic("the run didn't reach the predicted peak") }
  Outcome { used, checksum: runner.checksum() }
}

fn Runner.new(region_size: ByteCount, step_count: Size) -> Runner {
  Runner { stack: Stack.new(region_size), has_run: List.filled(step_count, false) }
}

fn Runner.checksum(self) -> u64 {
  [root] = @held else panic("the run didn't end with one result")
  work.checksum(@stack.bytes[..@stack.top], root.stamp)
}

fn Runner.run_step(edit self, turn: Turn, step: Step, name: [u8]) {
  if replace(edit @has_run[turn.step], true) { panic("a step ran twice") }

  first_input = @held.size - step.input_count()
  if first_input < 0 or @held[first_input..].any(input => not step.consumes(input.step)) {
    panic("a step's inputs aren't on top of the stack")
  }

  offset = if @held.get(first_input) is some(lowest) { lowest.offset } else { @stack.top }
  if turn.offset != offset or turn.built_at != @stack.top {
    panic("a step isn't at its predicted offsets")
  }

  if turn.top(step) > @stack.bytes.size { panic("a step goes past the predicted peak") }

  inputs_size = @stack.top - offset
  var stamp: Stamp = 0
  @stack.combine(inputs_size, step.result, step.scratch, (inputs, edit output, edit scratch) => {
    var inputs_sum = u64(0)
    for input in @held[first_input..] {
      start = input.offset - offset
      inputs_sum = inputs_sum +% work.checksum(inputs[start..start + input.size], input.stamp)
    }

    stamp = work.perform(name, inputs_sum, edit output, edit scratch)
  })

  @held.truncate(first_input)
  @held.push(Held { step: turn.step, offset, size: step.result, stamp })
}
