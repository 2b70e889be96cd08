// A slow, plain model of a tree with no alignment, as SPEC.md has it. It's a second opinion that
// knows nothing of keepers or ties, so use build_model.tests for anything else. It shares only the
// steps' work with the real code.
import ./samples { Build }
import ./work

// Returns every order that finishes these branches one at a time.
pub fn all_orders(build: Build, branches: [Int]) -> List<List<Int>> {
  if branches.is_empty() { return [[]] }
  var orders = List<List<Int>>()
  for first in branches {
    tails = all_orders(build, branches.filter(other => other != first))
    for head in all_orders(build, build.steps[first].inputs) {
      for tail in tails { orders.push(head + [first] + tail) }
    }
  }

  orders
}

// Returns the most bytes that are alive at once, if the steps run in this order.
pub fn peak_of(build: Build, order: [Int]) -> Int {
  var alive = 0, peak = 0
  for at in order {
    alive += build.steps[at].result
    peak = max(peak, alive + build.steps[at].scratch)
    alive -= build.steps[at].inputs.sum(input => build.steps[input].result)
  }

  peak
}

// Returns a result's checksum, giving every buffer its own memory.
pub fn checksum_of(build: Build, step: Int) -> u64 {
  var inputs_sum = u64(0)
  for input in build.steps[step].inputs { inputs_sum = inputs_sum +% checksum_of(build, input) }

  var output = List.filled(build.steps[step].result, u8(0))
  var scratch = List.filled(build.steps[step].scratch, u8(0))
  stamp = work.perform(build.steps[step].name, inputs_sum, edit output, edit scratch)
  work.checksum(output, stamp)
}
