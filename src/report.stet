// Writes what the command prints.
import io
import ./alignment { Alignment }
import ./countdown { count_uses }
import ./graph { has_each_once, positions_in }
import ./layout { has_each_step_once, top_of }
import ./names { Names }
import ./runner { Outcome }
import ./schedule { Schedule, Turn, row_of }
import ./tree { Tree }

const piece_size = 64 * 1024

const heading = "base\tresult\tscratch\ttop\tstep\n"

spec fn cell(offset: Int) -> [u8] { signed_decimal(offset) + ['\t'] }

spec fn cells_of(tree: Tree, alignment: Alignment, turn: Turn) -> [u8] {
  step = tree.steps.get(turn.step) else return []
  top = top_of(tree.steps, alignment, row_of(turn))
  cell(turn.base) + cell(turn.result_at) + cell(top - step.scratch) + cell(top)
}

// The heading, and the rows of the first `count` turns.
spec fn table_of(
  tree: Tree,
  alignment: Alignment,
  names: Names,
  turns: [Turn],
  count: Int,
) -> [u8] {
  decreases count

  if not 0 < count <= turns.size { return heading.bytes }
  at = count - 1
  table_of(tree, alignment, names, turns, at)
    + (cells_of(tree, alignment, turns[at]) + names.name_at(at) + ['\n'])
}

// Has the name from the keeper's turn. It's empty unless the step is an input twice or more.
spec fn keep_line_of(tree: Tree, names: Names, turns: [Turn], at: Int) -> [u8] {
  turn = turns.get(at) else return []
  if tree.inputs.count_of(turn.step) < 2 { return [] }
  keeper_turn = turns.find_where(other => other.step == tree.keepers.get(turn.step)) else -1
  "keep ".bytes + names.name_at(at) + " until ".bytes + names.name_at(keeper_turn) + ['\n']
}

// Those lines, for the first `count` turns.
spec fn keep_lines_of(tree: Tree, names: Names, turns: [Turn], count: Int) -> [u8] {
  decreases count

  if count <= 0 { return [] }
  keep_lines_of(tree, names, turns, count - 1) + keep_line_of(tree, names, turns, count - 1)
}

proof fn only_sharing_makes_keep_lines(tree: Tree, names: Names, turns: [Turn], count: Int) {
  decreases count

  claim tree.has_shared_results or keep_lines_of(tree, names, turns, count).size == 0

  if count > 0 { only_sharing_makes_keep_lines(tree, names, turns, count - 1) }
}

// Prints a row of offsets for each step, in the order that they run, then the keeper of each shared
// result, and then the peak.
pub fn write_schedule(tree: Tree, names: Names, schedule: Schedule) {
  proved require has_each_step_once(tree.steps, schedule.rows())

  // All of it has been written out, with no row lost or repeated between two pieces.
  claim if succeeds {
    io.printed()
      == table_of(tree, schedule.alignment, names, schedule.turns, schedule.turns.size)
        + keep_lines_of(tree, names, schedule.turns, schedule.turns.size)
        + "peak {schedule.peak}\n".bytes
  }

  var piece = copy heading.bytes
  for at, turn in schedule.turns {
    invariant io.printed() is some(out)
      and out + piece == table_of(tree, schedule.alignment, names, schedule.turns, at)

    schedule.prefetch_step(tree, at)
    add_row(edit piece, tree, schedule.alignment, turn, names.of_turn(at))
    write_if_full(edit piece)
  }

  proof only_sharing_makes_keep_lines(tree, names, schedule.turns, schedule.turns.size)
  prove every at, turn in schedule.turns { schedule.rows()[at].step == turn.step }
  proof pigeonhole_in_range(
    schedule.turns.map(turn => turn.step),
    step => Int(step),
    0,
    tree.steps.size,
  )
  if tree.has_shared_results { write_keep_lines(edit piece, tree, names, schedule.turns) }
  piece.extend("peak {schedule.peak}\n")
  io.write_stdout(piece)
}

fn write_keep_lines(edit piece: List<u8>, tree: Tree, names: Names, turns: [Turn]) {
  proved require has_each_once(turns.map(turn => turn.step), tree.steps.size)

  claim if succeeds {
    io.printed() is some(out)
      and out + piece == old piece + keep_lines_of(tree, names, turns, turns.size)
  }

  user_counts = count_uses(u32(tree.steps.size), tree.inputs)
  turn_of = positions_in(turns.map(turn => turn.step))
  for at, turn in turns {
    invariant io.printed() is some(out)
      and out + piece == old piece + keep_lines_of(tree, names, turns, at)

    if user_counts[turn.step] < 2 { continue }
    keeper_turn = turn_of[tree.keepers[turn.step]]
    prove turns.find_where(other => other.step == tree.keepers.get(turn.step)) == Int(keeper_turn)
    add_keep_line(edit piece, names.of_turn(at), names.of_turn(keeper_turn))
    write_if_full(edit piece)
  }
}

fn write_if_full(edit piece: List<u8>) {
  if piece.size >= piece_size {
    io.write_stdout(piece)
    piece.clear()
  }
}

fn add_row(edit piece: List<u8>, tree: Tree, alignment: Alignment, turn: Turn, name: [u8]) {
  claim piece == old piece + (cells_of(tree, alignment, turn) + name + ['\n'])

  step = tree.steps[turn.step]
  add_cell(edit piece, turn.base)
  add_cell(edit piece, turn.result_at)
  add_cell(edit piece, turn.scratch_at(step, alignment))
  add_cell(edit piece, turn.top(step, alignment))
  piece.extend(name)
  piece.push('\n')
}

fn add_cell(edit piece: List<u8>, offset: Int) {
  claim piece == old piece + cell(offset)

  piece.extend_number(offset, 10)
  piece.push('\t')
}

fn add_keep_line(edit piece: List<u8>, name: [u8], keeper: [u8]) {
  claim piece == old piece + ("keep ".bytes + name + " until ".bytes + keeper + ['\n'])

  piece.extend("keep ")
  piece.extend(name)
  piece.extend(" until ")
  piece.extend(keeper)
  piece.push('\n')
}

pub fn outcome_text(outcome: Outcome) -> Text {
  "used {outcome.used}\nchecksum {outcome.checksum.hex(16)}\n"
}
