// A slow model of any build, with any alignment, that follows the rules word for word. It shares
// only the steps' work with the real code.
import ./samples { Build, BuildStep }
import ./work

// Whether some path from this step to the final one avoids another step.
fn can_avoid(build: Build, step: Int, avoided: Int) -> Bool {
  var reached: List<Int> = [0]
  for user in 0..step {
    if user != avoided and reached.has(user) { reached.extend(build.steps[user].inputs) }
  }

  reached.has(step)
}

// The final step has none.
pub fn keepers_of(build: Build) -> List<Int?> {
  List.filled_by(build.steps.size, step => {
    List.filled_by(step, at => at).find_last_where(later => not can_avoid(build, step, later))
  })
}

// A build, with what each step keeps and all the steps in its branch.
pub data Model {
  steps: List<BuildStep>,
  kept: List<List<Int>>,
  branches: List<List<Int>>,
  align: Int,
}

pub fn Model.of(build: Build, align: Int = 1) -> Model {
  keepers = keepers_of(build)
  numbers = List.filled_by(keepers.size, at => at)
  kept = numbers.map(keeper => numbers.filter(step => keepers[step] == keeper))
  var branches = numbers.map(step => [step].list())
  for step in reverse numbers {
    branches[step] += kept[step].flat_map(child => branches[child])
  }

  Model { steps: build.steps, kept, branches, align }
}

data Place { step: Int, base: Int, result: Int, scratch: Int, top: Int }

// Returns each step's offsets, if they run in this order.
fn Model.places(self, order: [Int]) -> List<Place> {
  var ends = List<Int>(), places = List<Place>()  // `ends` is of the results on the stack.
  for at in order {
    step = @steps[at]
    result = (ends.last() else 0).round_up(@align)
    scratch = (result + step.result).round_up(@align)
    ends.truncate(ends.size - @kept[at].size)
    base = (ends.last() else 0).round_up(@align)
    ends.push(base + step.result)
    places.push(Place { step: at, base, result, scratch, top: scratch + step.scratch })
  }

  places
}

// Returns where the highest byte that these steps use ends, if they run in this order.
pub fn Model.peak_of(self, order: [Int]) -> Int {
  var peak = 0
  for place in @places(order) {
    step = @steps[place.step]
    if step.result > 0 { peak = max(peak, place.result + step.result) }
    if step.scratch > 0 { peak = max(peak, place.top) }
  }

  peak
}

// Returns every order that begins with `done`, runs each step after its inputs, and has the steps
// of each branch together.
pub fn Model.all_orders(self, done: List<Int>) -> List<List<Int>> {
  if done.last() is some(last)
      and done.last_items(@branches[last].size).sorted() != @branches[last].sorted() {
    return []
  }

  if done.size == @steps.size { return [done] }
  List
    .filled_by(@steps.size, at => at)
    .filter(step => not done.has(step) and @steps[step].inputs.all(input => done.has(input)))
    .flat_map(step => @all_orders(done + [step]))
}

fn Model.excess_of(self, branch: Int, order: [Int]) -> Int {
  peak = @peak_of(order)
  if peak == 0 { 1 - @align } else { peak - @steps[branch].result.round_up(@align) }
}

// Returns the steps of a branch, in the order that should be printed.
fn Model.order_of(self, keeper: Int) -> List<Int> {
  inputs = @steps[keeper].inputs
  indirect = @kept[keeper].filter(child => not inputs.has(child))
  var unsettled = indirect.sorted_by(child => @steps[child].name[..])
    + inputs.filter(input => @kept[keeper].has(input))
  orders = Map.of(unsettled, child => (child, @order_of(child)))

  var order: List<Int> = [keeper]
  while not unsettled.is_empty() {
    used = unsettled.flat_map(child => @branches[child]).flat_map(step => @steps[step].inputs)
    latest_first = unsettled.filter(child => not used.has(child)).reversed()
    last = latest_first.sorted_by(child => @excess_of(child, orders[child]))[0]
    unsettled.retain(child => child != last)
    order = orders[last] + order
  }

  order
}

// Gives every buffer its own memory. Any copy of a step would have the same checksum.
fn Model.checksum(self) -> u64 {
  var checksums = List.filled(@steps.size, u64(0))
  for at, step in reverse @steps {
    var inputs_sum = u64(0)
    for input in step.inputs { inputs_sum = inputs_sum +% checksums[input] }
    var output = List.filled(step.result, u8(0)), scratch = List.filled(step.scratch, u8(0))
    stamp = work.perform(step.name, inputs_sum, edit output, edit scratch)
    checksums[at] = work.checksum(output, stamp)
  }

  checksums[0]
}

// Returns all that a run should print below the heading.
pub fn Model.output(self) -> Text {
  order = @order_of(0)
  var text = ""
  for place in @places(order) {
    Place { step, base, result, scratch, top } = place
    text.add("{base}\t{result}\t{scratch}\t{top}\t{@steps[step].name}\n")
  }

  for at in order {
    if @steps.count(user => user.inputs.has(at)) < 2 { continue }
    keeper = @kept.find_where(children => children.has(at)) else panic("an input has a keeper")
    text.add("keep {@steps[at].name} until {@steps[keeper].name}\n")
  }

  peak = @peak_of(order)
  "{text}peak {peak}\nused {peak}\nchecksum {@checksum().hex(16)}\n"
}
