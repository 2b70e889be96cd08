// The steps as the user wrote them, with each input's name replaced by a position.

pub type ByteCount = Int where it >= 0

// The step's inputs are a range of a list that has all the steps' inputs.
pub data ListedStep { result: ByteCount, scratch: ByteCount, inputs_start: u32, inputs_end: u32 }

pub fn ListedStep.inputs(self, all: [u32]) -> [u32] { all[@inputs_start..@inputs_end] }

// Steps in the order that the user wrote them. Each item of `inputs` is a position in `steps`.
pub data Listing { steps: List<ListedStep> = [], inputs: List<u32> = [] }

pub spec fn inputs_in(inputs: [u32], step: ListedStep) -> [u32] {
  if step.inputs_start <= step.inputs_end <= inputs.size {
    inputs[step.inputs_start..step.inputs_end]
  } else {
    []
  }
}

// The steps' ranges of inputs follow one another from 0 to `end`, with no gap or overlap.
pub spec fn inputs_cover(steps: [ListedStep], end: Int) -> Bool {
  last = steps.last() else return end == 0
  steps[0].inputs_start == 0 and last.inputs_end == end and every at, step in steps {
    step.inputs_start <= step.inputs_end <= end
      and (at == 0 or step.inputs_start == steps[at - 1].inputs_end)
      and every earlier in 0..at { steps[earlier].inputs_end <= step.inputs_start }
  }
}

pub spec fn is_well_formed(listing: Listing) -> Bool {
  listing.steps.size <= u32.max_value()
    and inputs_cover(listing.steps, listing.inputs.size)
    and every input in listing.inputs { input < listing.steps.size }
}

// The step whose range of inputs has this position.
pub spec fn user_at(steps: [ListedStep], position: Int) -> Int {
  steps.find_where(step => position < step.inputs_end) else 0
}

pub proof fn has_a_user(steps: [ListedStep], inputs: [u32], position: Int) {
  require inputs_cover(steps, inputs.size), 0 <= position < inputs.size

  spec user = user_at(steps, position)
  claim 0 <= user < steps.size and steps[user].inputs_start <= position < steps[user].inputs_end
  claim inputs_in(inputs, steps[user])[position - steps[user].inputs_start] == inputs[position]
}
