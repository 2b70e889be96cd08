import ./samples { Build }

test "steps are renumbered from the final step, each after all of its users" {
  graph = Build.of_inputs([[], [0], [0, 3, 1], []]).graph()
  expect graph.listed_at == [2, 3, 1, 0]
  expect graph.steps.map(step => step.inputs(graph.inputs).list()) == [[3, 1, 2], [], [3], []]
}

test "what isn't one build is refused" {
  expect Build.of_inputs([]).graph() fails :empty
  expect Build.of_inputs([[1, 1], []]).graph() fails :repeated_input(0, 1)
  expect Build.of_inputs([[1, 2], [2, 3, 2], [], []]).graph() fails :repeated_input(1, 2)
  expect Build.of_inputs([[], [0], []]).graph() fails :two_final_steps(1, 2)
  expect Build.of_inputs([[], [0], [0]]).graph() fails :two_final_steps(1, 2)
  expect Build.of_inputs([[0]]).graph() fails :cycle(0)
}

test "a cycle is reported by a step that's on it, and not one that feeds it or uses it" {
  expect Build.of_inputs([[], [2, 0], [1]]).graph() fails :cycle(1)
  expect Build.of_inputs([[], [], [3, 1], [2]]).graph() fails :cycle(2)
  expect Build.of_inputs([[], [2], [1, 0], [0, 1, 2]]).graph() fails :cycle(2)
}

// Whether some step depends on all the others, and none depends on itself.
fn is_one_build_slowly(rows: [List<u32>]) -> Bool {
  steps = List.filled_by(rows.size, at => u32(at))
  steps.all(step => not depends_on(rows, step, step, rows.size))
    and steps.any(
      final => steps.all(step => step == final or depends_on(rows, final, step, rows.size))
    )
}

// Whether what a refusal says of the steps is true.
fn has_flaw(rows: [List<u32>], flaw: Flaw) -> Bool {
  inputs = rows.flat_map(row => row)
  match flaw {
    :empty => rows.is_empty()
    :repeated_input(user, step) => rows[user].count(input => input == step) > 1
    :two_final_steps(a, b) => a != b and not inputs.has(a) and not inputs.has(b)
    :cycle(step) => depends_on(rows, step, step, rows.size)
  }
}

fn depends_on(rows: [List<u32>], step: u32, other: u32, max_hops: Int) -> Bool {
  max_hops > 0
    and rows[step].any(input => input == other or depends_on(rows, input, other, max_hops - 1))
}

test "of all graphs of three or four steps, exactly the builds are accepted, with their edges intact" {
  // These are the numbers of labeled acyclic graphs that have one sink.
  (size, expected_count) = each((3, 15), (4, 316))
  var build_count = 0
  for edges in 0..1 << (size * size) {
    rows = List.filled_by(size, from => {
      List.filled_by(size, to => u32(to)).filter(to => (edges >> (size * from + Int(to))) & 1 == 1)
    })

    graph = Build.of_inputs(rows).graph() catch flaw {
      expect not is_one_build_slowly(rows) and has_flaw(rows, flaw)
      continue
    }

    expect is_one_build_slowly(rows)
    build_count += 1
    for at, step in graph.steps {
      expect step.result == graph.listed_at[at]
      expect step.inputs(graph.inputs).map(input => graph.listed_at[input]) == rows[step.result]
    }
  }

  expect build_count == expected_count
}

test "of all ways to give five steps a user or none, each refusal names a real flaw" {
  var tree_count = 0
  for choices in 0..6.pow(5) {
    rows = List.filled_by(5, user => {
      [u32(0), 1, 2, 3, 4].filter(step => choices / 6.pow(step) % 6 == user)
    })

    _ = Build.of_inputs(rows).graph() catch flaw {
      expect has_flaw(rows, flaw)
      continue
    }

    tree_count += 1
  }

  expect tree_count == 625  // By Cayley's formula.
}
