import random

test "it finds what climbing one step at a time does, in deep trees and bushy ones" (seed: u64) {
  reach = each(1, 3, 200)
  var rng = random.new(seed), ancestry = Ancestry.new(0)

  // Each step's path down from the final step.
  var paths: List<List<u32>> = [[0]]
  for step in 1..200 {
    keeper = step - 1 - rng.below(min(step, reach))
    ancestry.add_child(u32(keeper))
    paths.push(paths[keeper] + [u32(step)])

    other = rng.below(step + 1)
    meeting = paths[step].last_where(ancestor => paths[other].has(ancestor))
    expect ancestry.meeting_of(u32(step), u32(other)) == meeting
    expect ancestry.meeting_of(u32(other), u32(step)) == meeting

    depth = rng.below(paths[step].size - 1)
    expect ancestry.child_toward(paths[step][depth], u32(step)) == paths[step][depth + 1]
  }
}
