import ./samples { Build }

test "steps are renumbered breadth first, from the final step" {
  tree = Build.of_inputs([[], [0], [3, 1], []]).tree()
  expect tree.listed_at == [2, 3, 1, 0]
  expect tree.steps.map(step => (step.kept_start, step.kept_end))
    == [(1, 3), (3, 3), (3, 4), (4, 4)]
}

test "a shared step is its keeper's child, and still its users' input" {
  tree = Build.of_inputs([[1], [2, 3], [4], [4], []]).tree()
  expect tree.listed_at == [0, 1, 4, 2, 3]
  expect tree.keepers == [0, 0, 1, 1, 1]
  expect tree.steps.map(step => step.inputs(tree.inputs).list()) == [[1], [3, 4], [], [2], [2]]
}

test "children that aren't their keeper's inputs come first, in byte order of their names" {
  graph = Build.of_inputs([[2, 6, 1], [3, 4, 5, 6, 7], [7, 6, 5, 4, 3], [], [], [], [], []]).graph()
  names = ["top", "p", "q", "é", "ab", "Z", "A", "a"]
  expect Tree.of(graph, names.map(name => name.bytes)).listed_at.map(at => names[at])
    == ["top", "Z", "a", "ab", "é", "q", "A", "p"]
}
