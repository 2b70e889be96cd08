// The steps' names in the order that they run.
//
// In the source they're scattered, and fetching each one as it was needed took more than half of a
// large run. So they're copied side by side once, in loops that can wait for many at a time.
import ./prefetch { prefetch_distance }
import ./schedule { Schedule }
import ./tree { Tree }

// `bounds` has where each name starts, and then where the last one ends.
pub type Names { bytes: List<u8>, bounds: List<Size> }

spec fn has_name(bytes: [u8], bounds: [Size], at: Int, name: [u8]) -> Bool {
  0 <= at < bounds.size - 1
    and bounds[at] <= bounds[at + 1] <= bytes.size
    and bytes[bounds[at]..bounds[at + 1]] == name
}

// `listed` is in the order of the listing.
pub fn Names.in_run_order(listed: [[u8]], tree: Tree, schedule: Schedule) -> Names {
  // Each turn gets its own step's name.
  claim every at, turn in schedule.turns {
    has_name(result.bytes, result.bounds, at, listed[tree.listed_at[turn.step]])
  }

  scattered = schedule.turns.map(turn => listed[tree.listed_at[turn.step]])
  var bytes = List<u8>(), bounds: List<Size> = [0]
  bounds.reserve(scattered.size)
  for at, name in scattered {
    invariant bounds.size == at + 1 and bounds[at] == bytes.size

    if scattered.get(at + prefetch_distance) is some(later) { later.prefetch(0) }
    bytes.extend(name)
    bounds.push(bytes.size)
  }

  Names { bytes, bounds }
}

// What `of_turn` returns, for other modules' specs.
pub spec fn Names.name_at(self, at: Int) -> [u8] {
  if 0 <= at < @bounds.size - 1 and @bounds[at] <= @bounds[at + 1] <= @bytes.size {
    @bytes[@bounds[at]..@bounds[at + 1]]
  } else {
    []
  }
}

pub fn Names.of_turn(self, at: Size) -> [u8] {
  claim has_name(@bytes, @bounds, at, result) and result == @name_at(at)

  @bytes[@bounds[at]..@bounds[at + 1]]
}
