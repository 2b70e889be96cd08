// The steps' names in the order that they run.
//
// In the source they're scattered, and fetching each one as it was needed took more than half of a
// large run. So they're copied side by side once, in loops that can wait for many at a time.
import ./schedule { Schedule }
import ./tree { Tree }

// `bounds` has where each name starts, and then where the last one ends.
pub type Names { bytes: List<u8>, bounds: List<Size> }

const prefetch_distance = 16

// `listed` is in the order of the listing.
pub fn Names.in_run_order(listed: [[u8]], tree: Tree, schedule: Schedule) -> Names {
  scattered = schedule.turns.map(turn => listed[tree.listed_at[turn.step]])
  var bytes = List<u8>(), bounds: List<Size> = [0]
  bounds.reserve(scattered.size)
  for at, name in scattered {
    if scattered.get(at + prefetch_distance) is some(later) { later.prefetch(0) }
    bytes.extend(name)
    bounds.push(bytes.size)
  }

  Names { bytes, bounds }
}

pub fn Names.of_turn(self, at: Size) -> [u8] { @bytes[@bounds[at]..@bounds[at + 1]] }
