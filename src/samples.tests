// Builds for tests.
import random
import ./graph { Graph }
import ./listing { ListedStep, Listing }
import ./tree { Tree }

// Sizes run from nothing to a few words, so that ties and unaligned offsets are common.
pub type SmallSize = Int where 0 <= it <= 40

// For alignments from 1 to more than any of those sizes.
pub type Shift = Int where 0 <= it <= 6

// One step. The first in a list is the root, and each other feeds an earlier one, which is chosen
// by the remainder of `consumer`.
pub data Sketch { result: SmallSize, scratch: SmallSize, consumer: u8 = 0 }
pub type Sketches = List<Sketch> where it.size > 0

pub fn inputs_of(sketches: [Sketch], step: Int) -> List<Int> {
  var inputs = List<Int>()
  for at in 1..sketches.size {
    if Int(sketches[at].consumer) % at == step { inputs.push(at) }
  }

  inputs
}

// Each row has one step's inputs. A step's result size is its position, to tell it apart.
pub fn listing_of(rows: [List<u32>]) -> Listing {
  var listing = Listing {}
  for at, inputs in rows {
    inputs_start = u32(listing.inputs.size)
    listing.inputs.extend(inputs)
    inputs_end = u32(listing.inputs.size)
    listing.steps.push(ListedStep { result: at, scratch: 0, inputs_start, inputs_end })
  }

  listing
}

pub fn tree_of(sketches: [Sketch]) -> Tree {
  var listing = Listing {}
  for at, sketch in sketches {
    inputs_start = u32(listing.inputs.size)
    for input in inputs_of(sketches, at) { listing.inputs.push(u32(input)) }
    inputs_end = u32(listing.inputs.size)
    listing.steps.push(ListedStep {
      result: sketch.result,
      scratch: sketch.scratch,
      inputs_start,
      inputs_end,
    })
  }

  tree_of_listing(listing)
}

// Each step is named for its position.
pub fn tree_of_listing(listing: Listing) -> Tree {
  names = List.filled_by(listing.steps.size, at => name_of(at))
  graph = Graph.of(listing) catch _ { panic("samples have no flaws") }
  Tree.of(graph, names.map(name => name.bytes))
}

pub fn name_of(step: Int) -> Text { "s{step}" }

// A tree, with more uses added to it. Each pair chooses two steps by their remainders. The seed
// shuffles the names and each list of inputs, and `is_tiny` makes ties common.
pub data Draft { sketches: Sketches, more_uses: List<(u8, u8)>, seed: u64, is_tiny: Bool }

pub data BuildStep { name: Text, result: Int, scratch: Int, inputs: List<Int> }

// The final step is first, and each step's inputs are after it.
pub data Build { steps: List<BuildStep> }

pub fn Build.of(draft: Draft) -> Build {
  size = draft.sketches.size
  var inputs = List.filled_by(size, at => inputs_of(draft.sketches, at))
  for (first, second) in draft.more_uses {
    (a, b) = (Int(first) % size, Int(second) % size)
    if a != b { inputs[min(a, b)].push_unique(max(a, b)) }
  }

  var rng = random.new(draft.seed), names = List.filled_by(size, at => name_of(at))
  rng.shuffle(edit names)
  for edit listed in inputs { rng.shuffle(edit listed) }

  limit = if draft.is_tiny { 2 } else { Int.max_value() }
  steps = List.filled_by(size, at => BuildStep {
    name: names[at],
    result: draft.sketches[at].result % limit,
    scratch: draft.sketches[at].scratch % limit,
    inputs: inputs[at],
  })

  Build { steps }
}

pub fn Build.listing(self) -> Listing {
  var listing = listing_of(@steps.map(step => step.inputs.map(input => u32(input))))
  for at, step in @steps {
    listing.steps[at].result = step.result
    listing.steps[at].scratch = step.scratch
  }

  listing
}
