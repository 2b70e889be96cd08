import ./build_model { keepers_of }
import ./samples { Build, DrawnBuild }

test "a keeper may be the only user, one of several, or a step that isn't a user" {
  expect find_keepers(Build.of_inputs([[1], [2], []]).graph()) == [0, 0, 1]
  expect find_keepers(Build.of_inputs([[1], [2, 3], [3], []]).graph()) == [0, 0, 1, 1]
  expect find_keepers(Build.of_inputs([[1], [2, 3], [4], [4], []]).graph()) == [0, 0, 1, 1, 1]
}

test "each keeper is the nearest step that no path can avoid" (drawn: DrawnBuild) {
  build = Build.of(drawn)
  expected = keepers_of(build)
  graph = build.graph()
  for at, keeper in find_keepers(graph) {
    if at > 0 {
      expect expected[graph.listed_at[at]] == Int(graph.listed_at[keeper])
    }
  }
}
