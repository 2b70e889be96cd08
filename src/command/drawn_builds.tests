// The whole output for drawn steps is what the slow models give.
import server/scenarios { run_command }
import /src/build_model { Model }
import /src/main { with_tool }
import /src/samples { Build, DrawnBuild, DrawnTree, Shift }
import /src/tree_model { checksum_of, peak_of }
import ./helpers { expect_printed, printed }

with scenarios

test "the output is what the model gives for the order that's printed" (drawn: DrawnTree) {
  build = Build.of_tree(drawn)
  with_tool(() => {
    outcome = run_command("", input: build.text())
    order = outcome.stdout.lines().filter_map(line => line.cut_text("\ts").1?.to_int())
    expect order.sorted() == List.filled_by(build.steps.size, at => at)

    var lines = "", alive = 0
    for at in order {
      step = build.steps[at]
      base = alive - step.inputs.sum(input => build.steps[input].result)
      scratch_at = alive + step.result
      top = scratch_at + step.scratch
      lines.add("{base} {alive} {scratch_at} {top} {step.name}\n")
      alive = base + step.result
    }

    peak = peak_of(build, order)
    checksum = checksum_of(build, 0)
    lines.add("peak {peak}\nused {peak}\nchecksum {checksum.hex(16)}\n")
    expect outcome == printed(lines)
  })
}

test "with shared results, the output is just the model's, in any order of the lines" (
  drawn: DrawnBuild,
) {
  build = Build.of(drawn)
  expect_printed("", build.text(shuffled_by: drawn.seed), Model.of(build).output())
}

test "with any alignment, the output is just the model's" (drawn: DrawnBuild, shift: Shift) {
  build = Build.of(drawn)
  expect_printed(
    "--align {1 << shift}",
    build.text(shuffled_by: drawn.seed),
    Model.of(build, 1 << shift).output(),
  )
}
