// Builds with shared results, and a slow model of them that follows the rules word for word.
import random
import ./listing { Listing }
import ./samples { Sketches, inputs_of, listing_of, name_of }

// A tree, with more uses added to it. Each pair chooses two steps by their remainders. The seed
// shuffles the names and each list of inputs, and `is_tiny` makes ties common.
pub data Draft { sketches: Sketches, more_uses: List<(u8, u8)>, seed: u64, is_tiny: Bool }

pub data BuildStep { name: Text, result: Int, scratch: Int, inputs: List<Int> }

// The final step is first, and each step's inputs are after it.
pub data Build { steps: List<BuildStep> }

pub fn Build.of(draft: Draft) -> Build {
  size = draft.sketches.size
  var inputs = List.filled_by(size, at => inputs_of(draft.sketches, at))
  for (first, second) in draft.more_uses {
    (a, b) = (Int(first) % size, Int(second) % size)
    if a != b { inputs[min(a, b)].push_unique(max(a, b)) }
  }

  var rng = random.new(draft.seed), names = List.filled_by(size, at => name_of(at))
  rng.shuffle(edit names)
  for edit listed in inputs { rng.shuffle(edit listed) }

  limit = if draft.is_tiny { 2 } else { Int.max_value() }
  steps = List.filled_by(size, at => BuildStep {
    name: names[at],
    result: draft.sketches[at].result % limit,
    scratch: draft.sketches[at].scratch % limit,
    inputs: inputs[at],
  })

  Build { steps }
}

pub fn Build.listing(self) -> Listing {
  var listing = listing_of(@steps.map(step => step.inputs.map(input => u32(input))))
  for at, step in @steps {
    listing.steps[at].result = step.result
    listing.steps[at].scratch = step.scratch
  }

  listing
}

// Whether some path from this step to the final one avoids another step.
fn Build.can_avoid(self, step: Int, avoided: Int) -> Bool {
  var reached: List<Int> = [0]
  for user in 0..step {
    if user != avoided and reached.has(user) { reached.extend(@steps[user].inputs) }
  }

  reached.has(step)
}

// The final step has none.
pub fn Build.keepers(self) -> List<Int?> {
  List.filled_by(@steps.size, step => {
    List.filled_by(step, at => at).find_last_where(later => not @can_avoid(step, later))
  })
}
