// These tests run the real main on a simulated machine.
import random
import server/scenarios { CommandResult, run_command, start_command }
import ./command/helpers { expect_printed, printed, refusal }
import ./build_model { Model }
import ./samples { Build, Draft, Shift, Sketches, inputs_of, name_of }
import ./tree_model { checksum_of, peak_of }

with scenarios

const app: [u8] = embed "../examples/app.steps"

const app_schedule = """
  0 0 40 940 main.o
  40 40 100 300 parser.o
  0 100 200 220 code
  100 100 500 550 assets
  0 500 800 900 app
  peak 940
  """

pub fn with_tool(scene: fn()) {
  scenarios.run(main, autostart: false, files: [("app.steps", app.utf8_lossy())], scene)
}

// The offsets were worked out by hand, and the checksum by slow/checksums.py.
test "the example" {
  with_tool(() => {
    expect run_command("--dry-run app.steps") == printed(app_schedule)
    expect run_command("-n -", input: app.utf8_lossy()) == printed(app_schedule)
    expect run_command("app.steps")
      == printed("{app_schedule}\nused 940\nchecksum 317e11cf128a409b")
    expect run_command("--align 1 app.steps") == run_command("app.steps")
  })
}

// Lists the steps with the root last, as a build file would.
fn text_of(sketches: Sketches) -> Text {
  var text = ""
  for at, sketch in reverse sketches {
    inputs = inputs_of(sketches, at).map(input => name_of(input)).join(" ")
    text.add("{name_of(at)} {sketch.result} {sketch.scratch} {inputs}\n")
  }

  text
}

test "the output is what the model gives for the order that's printed" (sketches: Sketches) {
  with_tool(() => {
    outcome = run_command("", input: text_of(sketches))
    order = outcome.stdout.lines().filter_map(line => line.cut_text("\ts").1?.to_int())
    expect order.sorted() == List.filled_by(sketches.size, at => at)

    var lines = "", alive = 0
    for at in order {
      base = alive - inputs_of(sketches, at).sum(input => Int(sketches[input].result))
      scratch_at = alive + sketches[at].result
      top = scratch_at + sketches[at].scratch
      lines.add("{base} {alive} {scratch_at} {top} {name_of(at)}\n")
      alive = base + sketches[at].result
    }

    peak = peak_of(sketches, order)
    checksum = checksum_of(sketches, 0)
    lines.add("peak {peak}\nused {peak}\nchecksum {checksum.hex(16)}\n")
    expect outcome == printed(lines)
  })
}

test "the order of the lines changes nothing that's printed" (sketches: Sketches, seed: u64) {
  text = text_of(sketches)
  var lines = text.lines(), rng = random.new(seed)
  rng.shuffle(edit lines)
  with_tool(() => {
    expect run_command("", input: lines.join("\n")) == run_command("", input: text)
  })
}

fn shuffled_text_of(build: Build, seed: u64) -> Text {
  var lines = build.steps.map(step => {
    inputs = step.inputs.map(input => build.steps[input].name).join(" ")
    "{step.name} {step.result} {step.scratch} {inputs}"
  })

  var rng = random.new(seed)
  rng.shuffle(edit lines)
  lines.join("\n")
}

test "with shared results, the output is just the model's, in any order of the lines" (
  draft: Draft,
) {
  build = Build.of(draft)
  expect_printed("", shuffled_text_of(build, draft.seed), Model.of(build).output())
}

test "with any alignment, the output is just the model's" (draft: Draft, shift: Shift) {
  build = Build.of(draft)
  expect_printed(
    "--align {1 << shift}",
    shuffled_text_of(build, draft.seed),
    Model.of(build, 1 << shift).output(),
  )
}

table LineEnd | text: Str {
  lf          | "\n"
  cr_lf       | "\r\n"
  cr          | "\r"
}

// All that can be written around a line's words without changing them.
data LineStyle { marks: MarkCount, comment: List<u8>?, end: LineEnd }
type MarkCount = Int where 0 <= it <= 3
type LineStyles = List<LineStyle> where it.size > 0

// The lines take the styles in turn.
fn styled(lines: [Str], styles: LineStyles) -> List<u8> {
  var text = List<u8>()
  for at, line in lines {
    style = styles[at % styles.size]
    text.extend("\u{feff}".repeat(style.marks))
    text.extend(line)
    if style.comment is some(comment) {
      text.extend(if line.is_empty() { "#" } else { " #" })
      text.extend(comment.filter(byte => byte is not '\n' | '\r'))
    }

    // An LF just after a CR would be part of the line end before it.
    text.extend(if text.ends_with("\r") and style.end == :lf { "\r\n" } else { style.end.text })
  }

  text
}

test "how the lines are written changes neither the output nor a refusal's line number" (
  draft: Draft,
  styles: LineStyles,
  blank_lines: List<u8>,
) {
  build = Build.of(draft)
  plain = shuffled_text_of(build, draft.seed)
  var lines = plain.lines()
  for at in blank_lines { lines.insert(Int(at) % (lines.size + 1), "") }

  text = styled(lines, styles)
  with_tool(() => {
    expect run_command("", input: text) == printed(Model.of(build).output())
    expect run_command("", input: concat([text, "last 1"]))
      == refusal("line {lines.size + 1}: expected a name, a result size and a scratch size")
  })
}

test "a lone CR ends a line, and its comment" {
  lines = """
    0 0 10 15 a
    0 10 30 930 b
    peak 930
    used 930
    checksum 68c2dcaf6f0a57f1
    """

  with_tool(() => {
    expect run_command("", input: "a 10 5 # first\rb 20 900 a\r") == printed(lines)
    expect run_command("-n", input: "a 1 1\r\nb 1 1 a\rc 1\n")
      == refusal("line 3: expected a name, a result size and a scratch size")
  })
}

test "files that begin with byte-order marks can be joined" {
  with_tool(() => {
    expect run_command("-n", input: "a 1 0\n\u{feff}#old 900 0 a\n") == printed("0 0 1 1 a\npeak 1")
    expect run_command("-n", input: "app 1 1 lib\n\u{feff}lib 1 1\n")
      == printed("0 0 1 2 lib\n0 1 2 3 app\npeak 3")
    expect run_command(
      "-n",
      input: "\u{feff}app 1 1 café\n\u{feff}#old\u{1b} 900 0 app\r\n\u{feff}\u{feff}café 2 3\n",
    ) == printed("0 0 2 5 café\n0 2 3 4 app\npeak 5")
  })
}

test "the three mistakes that can't be told from good input still run" {
  (steps, peak) = each(("a 10 50", 60), ("a 1 0 # leafb 900 0 a\n", 1), ("a 1 0\n#b 900 0 a\n", 1))

  with_tool(() => {
    expect run_command("-n", input: steps).stdout.ends_with("\ta\npeak {peak}\n")
  })
}

test "a missing file, a bad option, and help" {
  with_tool(() => {
    expect run_command("x")
      == CommandResult { exit_code: 2, stderr: "lowpeak: \"x\": no such file or folder\n" }
    expect run_command("--wet-run app.steps") is CommandResult { exit_code: 2, stdout: "", .. }
    expect run_command("--help").stdout.contains("NAME RESULT-BYTES SCRATCH-BYTES INPUT...")
    expect run_command("--help").stdout.contains("--align N")
  })
}

test "a reader that goes away ends the tool with 141" {
  with_tool(() => {
    process = start_command("app.steps")
    process.close_output()
    expect process.wait_for_exit(1m) == 141
  })
}
