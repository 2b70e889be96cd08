// Trees for tests, and a slow, plain model of what they need, which shares only the steps'
// work with the real code.
import ./graph { Graph }
import ./listing { ListedStep, Listing }
import ./tree { Tree }
import ./work

// Sizes run from nothing to a few words, so that ties and unaligned offsets are common.
pub type SmallSize = Int where 0 <= it <= 40

// For alignments from 1 to more than any of those sizes.
pub type Shift = Int where 0 <= it <= 6

// One step. The first in a list is the root, and each other feeds an earlier one, which is chosen
// by the remainder of `consumer`.
pub data Sketch { result: SmallSize, scratch: SmallSize, consumer: u8 = 0 }
pub type Sketches = List<Sketch> where it.size > 0

pub fn inputs_of(sketches: [Sketch], step: Int) -> List<Int> {
  var inputs = List<Int>()
  for at in 1..sketches.size {
    if Int(sketches[at].consumer) % at == step { inputs.push(at) }
  }

  inputs
}

// Each row has one step's inputs. A step's result size is its position, to tell it apart.
pub fn listing_of(rows: [List<u32>]) -> Listing {
  var listing = Listing {}
  for at, inputs in rows {
    inputs_start = u32(listing.inputs.size)
    listing.inputs.extend(inputs)
    inputs_end = u32(listing.inputs.size)
    listing.steps.push(ListedStep { result: at, scratch: 0, inputs_start, inputs_end })
  }

  listing
}

pub fn tree_of(sketches: [Sketch]) -> Tree {
  var listing = Listing {}
  for at, sketch in sketches {
    inputs_start = u32(listing.inputs.size)
    for input in inputs_of(sketches, at) { listing.inputs.push(u32(input)) }
    inputs_end = u32(listing.inputs.size)
    listing.steps.push(ListedStep {
      result: sketch.result,
      scratch: sketch.scratch,
      inputs_start,
      inputs_end,
    })
  }

  tree_of_listing(listing)
}

// Each step is named for its position.
pub fn tree_of_listing(listing: Listing) -> Tree {
  names = List.filled_by(listing.steps.size, at => name_of(at))
  graph = Graph.of(listing) catch _ { panic("samples have no flaws") }
  Tree.of(graph, names.map(name => name.bytes))
}

// Returns every order that finishes these branches one at a time.
pub fn all_orders(sketches: [Sketch], branches: [Int]) -> List<List<Int>> {
  if branches.is_empty() { return [[]] }
  var orders = List<List<Int>>()
  for first in branches {
    tails = all_orders(sketches, branches.filter(other => other != first))
    for head in all_orders(sketches, inputs_of(sketches, first)) {
      for tail in tails { orders.push(head + [first] + tail) }
    }
  }

  orders
}

// Returns the most bytes that are alive at once, if the steps run in this order.
pub fn peak_of(sketches: [Sketch], order: [Int]) -> Int {
  var alive = 0, peak = 0
  for at in order {
    alive += sketches[at].result
    peak = max(peak, alive + sketches[at].scratch)
    alive -= inputs_of(sketches, at).sum(input => Int(sketches[input].result))
  }

  peak
}

pub fn name_of(step: Int) -> Text { "s{step}" }

// Returns a result's checksum, giving every buffer its own memory and taking the inputs as listed.
pub fn checksum_of(sketches: [Sketch], step: Int) -> u64 {
  var inputs_sum = u64(0)
  for input in inputs_of(sketches, step) { inputs_sum = inputs_sum +% checksum_of(sketches, input) }

  var output = List.filled(sketches[step].result, u8(0))
  var scratch = List.filled(sketches[step].scratch, u8(0))
  stamp = work.perform(name_of(step), inputs_sum, edit output, edit scratch)
  work.checksum(output, stamp)
}
