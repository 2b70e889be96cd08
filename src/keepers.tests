import ./build_model { keepers_of }
import ./samples { Build, Draft, listing_of }

test "a keeper may be the only user, one of several, or a step that isn't a user" {
  expect find_keepers(Graph.of(listing_of([[1], [2], []]))) == [0, 0, 1]
  expect find_keepers(Graph.of(listing_of([[1], [2, 3], [3], []]))) == [0, 0, 1, 1]
  expect find_keepers(Graph.of(listing_of([[1], [2, 3], [4], [4], []]))) == [0, 0, 1, 1, 1]
}

test "each keeper is the nearest step that no path can avoid" (draft: Draft) {
  build = Build.of(draft)
  expected = keepers_of(build)
  graph = Graph.of(build.listing())
  for at, keeper in find_keepers(graph) {
    if at > 0 {
      expect expected[graph.listed_at[at]] == Int(graph.listed_at[keeper])
    }
  }
}
