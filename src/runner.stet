// Runs a schedule in one region, which is exactly as large as the predicted peak.
//
// The runner keeps its own stack, and only compares the schedule's offsets with it. A schedule that
// disagrees is a bug in this program, so it panics.
import ./names { Names }
import ./schedule { Schedule, Turn }
import ./stack { Stack }
import ./tree { Step, Tree }
import ./work { Stamp }

pub data Outcome {
  used: Size,     // Measured from the region's bytes, after the last step.
  checksum: u64,  // Of the final result, and through its stamp, of all that any step read.
}

// A result on the stack, waiting for its keeper.
data Held { step: u32, offset: Size, size: Size, stamp: Stamp, written: ProofOnly<List<u8>> }

// `bytes` is what the region now has in this result's place.
fn Held.read(self, bytes: [u8]) -> u64 { work.checksum(bytes, @stamp) }

type Runner {
  stack: Stack,
  held: List<Held> = [],
  held_at: List<u32>,  // Where in `held` each step's result was put.
  has_run: List<Bool>,
}
  // Each waiting result is still just as its step wrote it.
  claim every waiting in @held { is_unchanged(waiting, @stack) }
  claim every at, upper in @held {
    every lower in 0..at { @held[lower].offset + @held[lower].size <= upper.offset }
  }

  // They're the results of different steps, which have all run.
  claim every waiting in @held { @has_run.get(waiting.step) == true }
  claim @held.all_distinct(waiting => Int(waiting.step))

spec fn is_unchanged(held: Held, stack: Stack) -> Bool {
  end = held.offset + held.size
  end <= stack.top and stack.bytes[held.offset..end] == held.written
}

pub fn run(tree: Tree, names: Names, schedule: Schedule) -> Outcome {
  // The turns are run in order, each with its own step, inputs and name, and no other work is done.
  claim before Runner.run_step(_, turn, step, inputs, name) {
    at = Runner.run_step.calls.size
    schedule.turns.get(at) == turn
      and tree.steps.get(turn.step) == step
      and inputs == step.inputs_in(tree.inputs)
      and name == names.name_at(at)
  }

  claim before Runner.run_step(runner, _, _, _, _) { runner.stack.alignment == schedule.alignment }
  claim Runner.run_step.calls.size == schedule.turns.size
  claim never uses work.perform except [Runner.run_step]

  var runner = Runner.new(schedule, tree.steps.size)
  for at, turn in schedule.turns {
    schedule.prefetch_step(tree, at)
    step = tree.steps[turn.step]
    runner.run_step(turn, step, step.inputs(tree.inputs), names.of_turn(at))
  }

  if runner.has_run.has(false) { panic("a step never ran") }
  used = runner.stack.high_water()
  if used != schedule.peak { panic("the run didn't reach the predicted peak") }
  Outcome { used, checksum: runner.checksum() }
}

fn Runner.new(schedule: Schedule, step_count: Size) -> Runner {
  Runner {
    stack: Stack.new(schedule.peak, schedule.alignment),
    held_at: List.filled(step_count, u32(0)),
    has_run: List.filled(step_count, false),
  }
}

fn Runner.checksum(self) -> u64 {
  claim before Held.read(held, bytes) { bytes == held.written }

  [final] = @held else panic("the run didn't end with one result")
  final.read(@stack.bytes[final.offset..final.offset + final.size])
}

fn Runner.run_step(edit self, turn: Turn, step: Step, inputs: [u32], name: [u8]) {
  // What a step reads of an input is exactly what that input's step wrote.
  claim before Held.read(input, bytes) { bytes == input.written }

  // It reads only its own inputs, one after another.
  claim before Held.read(input, _) { inputs.get(Held.read.calls.size) == input.step }

  // Its work is done once, after it has read them all, with just the room that it asked for.
  claim work.perform.calls.size == 1
  claim before work.perform(performed, _, output, scratch) {
    Held.read.calls.size == inputs.size
      and performed == name
      and output.size == step.result
      and scratch.size == step.scratch
  }

  // Unless they're empty, its result and scratch are the bytes at the turn's offsets.
  spec alignment = old @stack.alignment
  spec region = old @stack.bytes
  claim before work.perform(_, _, output, scratch) {
    scratch_at = turn.result_at + alignment.padded(step.result)
    (output.size == 0 or appears_at(region, output, turn.result_at))
      and (scratch.size == 0 or appears_at(region, scratch, scratch_at))
  }

  // What then waits for its keeper is the result that the work wrote.
  claim every work.perform(_, _, output, _) returned _ {
    @held.last() is some(own)
      and own.step == turn.step
      and turn.base == if own.size == 0 { alignment.padded(own.offset) } else { own.offset }
      and own.written == output
  }

  if replace(edit @has_run[turn.step], true) { panic("a step ran twice") }

  first_kept = @held.size - step.kept_count()
  if first_kept < 0 or @held[first_kept..].any(kept => not step.keeps(kept.step)) {
    panic("what a step keeps isn't on top of the stack")
  }

  offset = if @held.get(first_kept) is some(lowest) { lowest.offset } else { @stack.top }
  if turn.base != @aligned(offset) or turn.result_at != @aligned(@stack.top) {
    panic("a step isn't at its predicted offsets")
  }

  if turn.end(step, @stack.alignment) > @stack.bytes.size {
    panic("a step goes past the predicted peak")
  }

  kept_size = @stack.top - offset
  var stamp: Stamp = 0, written = remember([])
  @stack.combine(kept_size, step.result, step.scratch, (results, edit output, edit scratch) => {
    var inputs_sum = u64(0)
    for wanted in inputs {
      input = @held.get(@held_at[wanted]) else missing_input()
      if input.step != wanted { missing_input() }
      inputs_sum = inputs_sum +% input.read(results[input.offset..input.offset + input.size])
    }

    stamp = work.perform(name, inputs_sum, edit output, edit scratch)
    written = remember(output)
  })

  @held.truncate(first_kept)
  @held_at[turn.step] = u32(first_kept)
  @held.push(Held {
    step: turn.step,
    offset: @stack.top - step.result,
    size: step.result,
    stamp,
    written,
  })
}

fn Runner.aligned(self, offset: Size) -> Int { offset + @stack.alignment.gap_after(offset) }

fn missing_input() -> never { panic("a step's input isn't on the stack") }

// A closure can't use `proof_only` itself.
fn remember(bytes: [u8]) -> ProofOnly<List<u8>> { proof_only(bytes) }
