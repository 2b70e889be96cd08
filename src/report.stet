// Writes what the command prints.
import ./names { Names }
import ./runner { Outcome }
import ./schedule { Schedule }
import ./tree { Tree }

const piece_size = 64 * 1024

// Passes `write` a row of offsets for each step, in the order that they run, and then the peak.
pub fn write_schedule<E>(tree: Tree, names: Names, schedule: Schedule, write: fn([u8]) fails E) {
  var piece = copy "base\tresult\tscratch\ttop\tstep\n".bytes
  for at, turn in schedule.turns {
    step = tree.steps[turn.step]
    for offset in [turn.offset, turn.built_at, turn.scratch_at(step), turn.top(step)] {
      piece.extend_number(offset, 10)
      piece.push('\t')
    }

    piece.extend(names.of_turn(at))
    piece.push('\n')
    if piece.size >= piece_size {
      write(piece)
      piece.clear()
    }
  }

  piece.extend("peak {schedule.peak}\n")
  write(piece)
}

pub fn outcome_text(outcome: Outcome) -> Text {
  "used {outcome.used}\nchecksum {outcome.checksum.hex(16)}\n"
}
