// These tests run the real main on a simulated machine.
import server/scenarios { CommandResult, run_command, start_command }
import ./command/helpers { expect_printed, printed, refusal }
import ./build_model { Model }
import ./samples { Build, DrawnBuild, DrawnTree, Shift }
import ./tree_model { checksum_of, peak_of }

with scenarios

const app: [u8] = embed "../examples/app.steps"

const app_schedule = """
  0 0 40 940 main.o
  40 40 100 300 parser.o
  0 100 200 220 code
  100 100 500 550 assets
  0 500 800 900 app
  peak 940
  """

pub fn with_tool(scene: fn()) {
  scenarios.run(main, autostart: false, files: [("app.steps", app.utf8_lossy())], scene)
}

// The offsets were worked out by hand, and the checksum by slow/checksums.py.
test "the example" {
  with_tool(() => {
    expect run_command("--dry-run app.steps") == printed(app_schedule)
    expect run_command("-n -", input: app.utf8_lossy()) == printed(app_schedule)
    expect run_command("app.steps")
      == printed("{app_schedule}\nused 940\nchecksum 317e11cf128a409b")
    expect run_command("--align 1 app.steps") == run_command("app.steps")
  })
}

test "the output is what the model gives for the order that's printed" (drawn: DrawnTree) {
  build = Build.of_tree(drawn)
  with_tool(() => {
    outcome = run_command("", input: build.text())
    order = outcome.stdout.lines().filter_map(line => line.cut_text("\ts").1?.to_int())
    expect order.sorted() == List.filled_by(build.steps.size, at => at)

    var lines = "", alive = 0
    for at in order {
      step = build.steps[at]
      base = alive - step.inputs.sum(input => build.steps[input].result)
      scratch_at = alive + step.result
      top = scratch_at + step.scratch
      lines.add("{base} {alive} {scratch_at} {top} {step.name}\n")
      alive = base + step.result
    }

    peak = peak_of(build, order)
    checksum = checksum_of(build, 0)
    lines.add("peak {peak}\nused {peak}\nchecksum {checksum.hex(16)}\n")
    expect outcome == printed(lines)
  })
}

test "the order of the lines changes nothing that's printed" (drawn: DrawnTree, seed: u64) {
  build = Build.of_tree(drawn)
  with_tool(() => {
    expect run_command("", input: build.text(shuffled_by: seed))
      == run_command("", input: build.text())
  })
}

test "with shared results, the output is just the model's, in any order of the lines" (
  drawn: DrawnBuild,
) {
  build = Build.of(drawn)
  expect_printed("", build.text(shuffled_by: drawn.seed), Model.of(build).output())
}

test "with any alignment, the output is just the model's" (drawn: DrawnBuild, shift: Shift) {
  build = Build.of(drawn)
  expect_printed(
    "--align {1 << shift}",
    build.text(shuffled_by: drawn.seed),
    Model.of(build, 1 << shift).output(),
  )
}

table LineEnd | text: Str {
  lf          | "\n"
  cr_lf       | "\r\n"
  cr          | "\r"
}

// All that can be written around a line's words without changing them.
data LineStyle { marks: MarkCount, comment: List<u8>?, end: LineEnd }
type MarkCount = Int where 0 <= it <= 3
type LineStyles = List<LineStyle> where it.size > 0

// The lines take the styles in turn.
fn styled(lines: [Str], styles: LineStyles) -> List<u8> {
  var text = List<u8>()
  for at, line in lines {
    style = styles[at % styles.size]
    text.extend("\u{feff}".repeat(style.marks))
    text.extend(line)
    if style.comment is some(comment) {
      text.extend(if line.is_empty() { "#" } else { " #" })
      text.extend(comment.filter(byte => byte is not '\n' | '\r'))
    }

    // An LF just after a CR would be part of the line end before it.
    text.extend(if text.ends_with("\r") and style.end == :lf { "\r\n" } else { style.end.text })
  }

  text
}

test "how the lines are written changes neither the output nor a refusal's line number" (
  drawn: DrawnBuild,
  styles: LineStyles,
  blank_lines: List<u8>,
) {
  build = Build.of(drawn)
  plain = build.text(shuffled_by: drawn.seed)
  var lines = plain.lines()
  for at in blank_lines { lines.insert(Int(at) % (lines.size + 1), "") }

  text = styled(lines, styles)
  with_tool(() => {
    expect run_command("", input: text) == printed(Model.of(build).output())
    expect run_command("", input: concat([text, "last 1"]))
      == refusal("line {lines.size + 1}: expected a name, a result size and a scratch size")
  })
}

test "a lone CR ends a line, and its comment" {
  lines = """
    0 0 10 15 a
    0 10 30 930 b
    peak 930
    used 930
    checksum 68c2dcaf6f0a57f1
    """

  with_tool(() => {
    expect run_command("", input: "a 10 5 # first\rb 20 900 a\r") == printed(lines)
    expect run_command("-n", input: "a 1 1\r\nb 1 1 a\rc 1\n")
      == refusal("line 3: expected a name, a result size and a scratch size")
  })
}

test "files that begin with byte-order marks can be joined" {
  with_tool(() => {
    expect run_command("-n", input: "a 1 0\n\u{feff}#old 900 0 a\n") == printed("0 0 1 1 a\npeak 1")
    expect run_command("-n", input: "app 1 1 lib\n\u{feff}lib 1 1\n")
      == printed("0 0 1 2 lib\n0 1 2 3 app\npeak 3")
    expect run_command(
      "-n",
      input: "\u{feff}app 1 1 café\n\u{feff}#old\u{1b} 900 0 app\r\n\u{feff}\u{feff}café 2 3\n",
    ) == printed("0 0 2 5 café\n0 2 3 4 app\npeak 5")
  })
}

test "the three mistakes that can't be told from good input still run" {
  (steps, peak) = each(("a 10 50", 60), ("a 1 0 # leafb 900 0 a\n", 1), ("a 1 0\n#b 900 0 a\n", 1))

  with_tool(() => {
    expect run_command("-n", input: steps).stdout.ends_with("\ta\npeak {peak}\n")
  })
}

test "a missing file, a bad option, and help" {
  with_tool(() => {
    expect run_command("x")
      == CommandResult { exit_code: 2, stderr: "lowpeak: \"x\": no such file or folder\n" }
    expect run_command("--wet-run app.steps") is CommandResult { exit_code: 2, stdout: "", .. }
    expect run_command("--help").stdout.contains("NAME RESULT-BYTES SCRATCH-BYTES INPUT...")
    expect run_command("--help").stdout.contains("--align N")
  })
}

test "a reader that goes away ends the tool with 141" {
  with_tool(() => {
    process = start_command("app.steps")
    process.close_output()
    expect process.wait_for_exit(1m) == 141
  })
}
