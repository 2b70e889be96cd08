// Builds for tests. Every sample is a Build, whether it's written by hand or drawn.
import random
import ./graph { Graph }
import ./listing { ListedStep, Listing }
import ./tree { Tree }

// Each input is a position in the build's steps.
pub data BuildStep { name: Text, result: Int, scratch: Int, inputs: List<Int> }

// The final step is first, and each step's inputs are after it, as the models need. Only
// `Build.of_inputs` can give anything else.
pub data Build { steps: List<BuildStep> }

// A step's result and scratch.
pub type Sizes = (Int, Int)

// Each step is named for its position.
fn Build.new(sizes: [Sizes], inputs_of: fn(Int) -> List<Int>) -> Build {
  steps = List.filled_by(sizes.size, at => {
    (result, scratch) = sizes[at]
    BuildStep { name: "s{at}", result, scratch, inputs: inputs_of(at) }
  })

  Build { steps }
}

// The first step uses all the others.
pub fn Build.star(sizes: [Sizes]) -> Build {
  Build(sizes, at => if at == 0 { List.filled_by(sizes.size - 1, i => i + 1) } else { [] })
}

// Each step uses the next.
pub fn Build.chain(sizes: [Sizes]) -> Build {
  Build(sizes, at => if at + 1 < sizes.size { [at + 1] } else { [] })
}

// Each row has one step's inputs, which may have any flaw. A step's result size is its position, to
// tell it apart.
pub fn Build.of_inputs(rows: [List<u32>]) -> Build {
  Build(List.filled_by(rows.size, at => (at, 0)), at => rows[at].map(input => Int(input)))
}

// The first input has the higher peak, but the second exceeds its result by more.
pub const two_branches = Build.star([(1, 0), (20, 1), (2, 10)])

// Sizes run from nothing to a few words, so that ties and unaligned offsets are common.
pub type SmallSize = Int where 0 <= it <= 40

// For alignments from 1 to more than any of those sizes.
pub type Shift = Int where 0 <= it <= 6

// A test's parameter, for a build that shares no result. Each step but the first is an input of an
// earlier one, which is chosen by the remainder of `user`.
pub type DrawnTree = List<DrawnStep> where it.size > 0
pub data DrawnStep { result: SmallSize, scratch: SmallSize, user: u8 }

pub fn Build.of_tree(drawn: DrawnTree) -> Build {
  var build = Build(drawn.map(step => (Int(step.result), Int(step.scratch))), _ => [])
  for at in 1..drawn.size { build.steps[Int(drawn[at].user) % at].inputs.push(at) }
  build
}

// A test's parameter, for any build: a tree, with more uses added to it. Each pair chooses two
// steps by their remainders. The seed shuffles the names and each list of inputs, and `is_tiny`
// makes ties common.
pub data DrawnBuild { tree: DrawnTree, more_uses: List<(u8, u8)>, seed: u64, is_tiny: Bool }

pub fn Build.of(drawn: DrawnBuild) -> Build {
  var steps = Build.of_tree(drawn.tree).steps
  for (first, second) in drawn.more_uses {
    (a, b) = (Int(first) % steps.size, Int(second) % steps.size)
    if a != b { steps[min(a, b)].inputs.push_unique(max(a, b)) }
  }

  var rng = random.new(drawn.seed), names = steps.map(step => copy step.name)
  rng.shuffle(edit names)
  for at, edit step in steps {
    step.name = names[at]
    rng.shuffle(edit step.inputs)
    if drawn.is_tiny {
      step.result %= 2
      step.scratch %= 2
    }
  }

  Build { steps }
}

pub fn Build.names(self) -> List<[u8]> { @steps.map(step => step.name.bytes) }

pub fn Build.listing(self) -> Listing {
  var listing = Listing {}
  for BuildStep { result, scratch, inputs, .. } in @steps {
    inputs_start = u32(listing.inputs.size)
    listing.inputs.extend(inputs.map(input => u32(input)))
    inputs_end = u32(listing.inputs.size)
    listing.steps.push(ListedStep { result, scratch, inputs_start, inputs_end })
  }

  listing
}

pub fn Build.graph(self) -> Graph { Graph.of(@listing()) }

pub fn Build.tree(self) -> Tree {
  graph = @graph() catch _ { panic("the sample has a flaw") }
  Tree.of(graph, @names())
}

// The command's input. The final step is last, as in a build file, unless a seed shuffles them.
pub fn Build.text(self, shuffled_by: u64? = none) -> Text {
  var lines = @steps.reversed().map(step => {
    inputs = step.inputs.map(input => @steps[input].name).join(" ")
    "{step.name} {step.result} {step.scratch} {inputs}"
  })

  if shuffled_by is some(seed) {
    var rng = random.new(seed)
    rng.shuffle(edit lines)
  }

  lines.join("\n")
}
