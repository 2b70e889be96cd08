// A slow, plain model of a tree with no alignment, as SPEC.md has it. It's a second opinion that
// knows nothing of keepers or ties, so use build_model.tests for anything else. It shares only the
// steps' work with the real code.
import ./samples { Sketch, inputs_of, name_of }
import ./work

// Returns every order that finishes these branches one at a time.
pub fn all_orders(sketches: [Sketch], branches: [Int]) -> List<List<Int>> {
  if branches.is_empty() { return [[]] }
  var orders = List<List<Int>>()
  for first in branches {
    tails = all_orders(sketches, branches.filter(other => other != first))
    for head in all_orders(sketches, inputs_of(sketches, first)) {
      for tail in tails { orders.push(head + [first] + tail) }
    }
  }

  orders
}

// Returns the most bytes that are alive at once, if the steps run in this order.
pub fn peak_of(sketches: [Sketch], order: [Int]) -> Int {
  var alive = 0, peak = 0
  for at in order {
    alive += sketches[at].result
    peak = max(peak, alive + sketches[at].scratch)
    alive -= inputs_of(sketches, at).sum(input => Int(sketches[input].result))
  }

  peak
}

// Returns a result's checksum, giving every buffer its own memory and taking the inputs as listed.
pub fn checksum_of(sketches: [Sketch], step: Int) -> u64 {
  var inputs_sum = u64(0)
  for input in inputs_of(sketches, step) { inputs_sum = inputs_sum +% checksum_of(sketches, input) }

  var output = List.filled(sketches[step].result, u8(0))
  var scratch = List.filled(sketches[step].scratch, u8(0))
  stamp = work.perform(name_of(step), inputs_sum, edit output, edit scratch)
  work.checksum(output, stamp)
}
