import ./samples { listing_of, tree_of_listing }

test "steps are renumbered breadth first, from the root" {
  tree = tree_of_listing(listing_of([[], [0], [3, 1], []]))
  expect tree.listed_at == [2, 3, 1, 0]
  expect tree.steps.map(step => (step.kept_start, step.kept_end))
    == [(1, 3), (3, 3), (3, 4), (4, 4)]
}

test "a shared step is its keeper's child, and still its users' input" {
  tree = tree_of_listing(listing_of([[1], [2, 3], [4], [4], []]))
  expect tree.listed_at == [0, 1, 4, 2, 3]
  expect tree.keepers == [0, 0, 1, 1, 1]
  expect tree.steps.map(step => step.inputs(tree.inputs).list()) == [[1], [3, 4], [], [2], [2]]
}

test "children that aren't listed come first, in byte order of their names" {
  graph = Graph.of(listing_of([[2, 6, 1], [3, 4, 5, 6, 7], [7, 6, 5, 4, 3], [], [], [], [], []]))
  names = ["top", "p", "q", "é", "ab", "Z", "A", "a"]
  expect Tree.of(graph, names.map(name => name.bytes)).listed_at.map(at => names[at])
    == ["top", "Z", "a", "ab", "é", "q", "A", "p"]
}
