import ./samples { listing_of }

test "steps are renumbered breadth first, from the root" {
  tree = Tree.of(listing_of([[], [0], [3, 1], []]))
  expect tree.listed_at == [2, 3, 1, 0]
  expect tree.steps.map(step => (step.kept_start, step.kept_end))
    == [(1, 3), (3, 3), (3, 4), (4, 4)]
}

test "what isn't one tree is refused" {
  expect Tree.of(listing_of([])) fails :empty
  expect Tree.of(listing_of([[1, 1], []])) fails :used_twice(1)
  expect Tree.of(listing_of([[1, 2], [2], []])) fails :used_twice(2)
  expect Tree.of(listing_of([[], [0], []])) fails :two_roots(1, 2)
  expect Tree.of(listing_of([[0]])) fails :cycle(0)
}

test "a cycle is reported by a step that's on it, and not one that feeds it" {
  expect Tree.of(listing_of([[], [2, 0], [1]])) fails :cycle(1)
  expect Tree.of(listing_of([[], [], [3, 1], [2]])) fails :cycle(2)
}

// Whether some step is never an input, and reaches each step by exactly one path.
fn reaches_each_once(rows: [List<u32>]) -> Bool {
  for root in 0..rows.size {
    var visited = [u32(root)].list(), done = 0
    while done < visited.size <= rows.size {
      visited.extend(rows[visited[done]])
      done += 1
    }

    if visited.sorted() == List.filled_by(rows.size, at => u32(at)) { return true }
  }

  false
}

// Whether what a refusal says of the steps is true.
fn has_flaw(rows: [List<u32>], flaw: NotATree) -> Bool {
  inputs = listing_of(rows).inputs
  match flaw {
    :empty => rows.is_empty()
    :used_twice(step) => inputs.count(input => input == step) > 1
    :two_roots(a, b) => a != b and not inputs.has(a) and not inputs.has(b)
    :cycle(step) => depends_on(rows, step, step, rows.size)
  }
}

fn depends_on(rows: [List<u32>], step: u32, other: u32, max_hops: Int) -> Bool {
  max_hops > 0
    and rows[step].any(input => input == other or depends_on(rows, input, other, max_hops - 1))
}

test "of all graphs of three steps, exactly the trees are accepted, with their edges intact" {
  var tree_count = 0
  for edges in 0..1 << 9 {
    rows = List.filled_by(3, from => {
      [u32(0), 1, 2].filter(to => (edges >> (3 * from + Int(to))) & 1 == 1)
    })

    tree = Tree.of(listing_of(rows)) catch flaw {
      expect not reaches_each_once(rows) and has_flaw(rows, flaw)
      continue
    }

    expect reaches_each_once(rows)
    tree_count += 1
    for at, step in tree.steps {
      expect step.result == tree.listed_at[at]
      expect tree.listed_at[step.kept_start..step.kept_end] == rows[step.result]
    }
  }

  expect tree_count == 9
}

test "of all ways to give five steps a consumer or none, each refusal names a real flaw" {
  var tree_count = 0
  for choices in 0..6.pow(5) {
    rows = List.filled_by(5, consumer => {
      [u32(0), 1, 2, 3, 4].filter(step => choices / 6.pow(step) % 6 == consumer)
    })

    _ = Tree.of(listing_of(rows)) catch flaw {
      expect has_flaw(rows, flaw)
      continue
    }

    tree_count += 1
  }

  expect tree_count == 625  // By Cayley's formula.
}
