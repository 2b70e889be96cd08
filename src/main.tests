// These tests run the real main on a simulated machine.
import random
import server/scenarios { CommandResult, run_command, start_command }
import ./command/helpers { expect_printed, printed, refusal }
import ./model { Build, Draft, Model }
import ./samples { Shift, Sketches, checksum_of, inputs_of, name_of, peak_of }

with scenarios

const app: [u8] = embed "../examples/app.steps"

const app_schedule = """
  0 0 40 940 main.o
  40 40 100 300 parser.o
  0 100 200 220 code
  100 100 500 550 assets
  0 500 800 900 app
  peak 940
  """

pub fn with_tool(scene: fn()) {
  scenarios.run(main, autostart: false, files: [("app.steps", app.utf8_lossy())], scene)
}

// The offsets were worked out by hand, and the checksum by slow/checksums.py.
test "the example" {
  with_tool(() => {
    expect run_command("--dry-run app.steps") == printed(app_schedule)
    expect run_command("-n -", input: app.utf8_lossy()) == printed(app_schedule)
    expect run_command("app.steps")
      == printed("{app_schedule}\nused 940\nchecksum 317e11cf128a409b")
    expect run_command("--align 1 app.steps") == run_command("app.steps")
  })
}

test "a shared header is built once, and kept until its users come together" {
  steps = """
    app 300 100 assets code
    assets 400 50
    code 100 20 parser.o main.o
    parser.o 60 200 config.h
    main.o 40 900 config.h
    config.h 30 10
    """

  lines = """
    0 0 30 40 config.h
    30 30 70 970 main.o
    70 70 130 330 parser.o
    0 130 230 250 code
    100 100 500 550 assets
    0 500 800 900 app
    keep config.h until code
    peak 970
    used 970
    checksum bbe013415a577df4
    """

  expect_printed("", steps, lines)
}

test "a shared result isn't always built first" {
  steps = """
    all 1 0 docs a b big
    docs 100 500
    a 10 1000 h
    b 10 0 h
    h 5 0
    big 1 1012
    """

  lines = """
    0 0 1 1013 big
    1 1 6 6 h
    6 6 16 1016 a
    16 16 116 616 docs
    116 116 126 126 b
    0 126 127 127 all
    keep h until all
    peak 1016
    """

  expect_printed("-n", steps, lines)
}

test "shared results have keepers at different depths, and one of those is also a user" {
  steps = """
    dist 8 4 tool tests lib
    tool 20 30 lib gen.h
    tests 0 90 lib
    lib 50 10 x.o y.o
    x.o 16 70 gen.h private.h
    y.o 24 40 private.h
    private.h 6 2
    gen.h 12 5
    """

  lines = """
    0 0 12 17 gen.h
    12 12 18 20 private.h
    18 18 34 104 x.o
    34 34 58 98 y.o
    12 58 108 118 lib
    62 62 62 152 tests
    62 62 82 112 tool
    0 82 90 94 dist
    keep gen.h until dist
    keep private.h until lib
    keep lib until dist
    peak 152
    used 152
    checksum 88d5cbb4434ca9d2
    """

  expect_printed("", steps, lines)
}

test "in a tie, steps that their keeper doesn't list go first, by name" {
  steps = """
    top 1 0 q p m
    p 1 0 z a m
    q 1 0 z m a
    z 1 0
    m 1 0
    a 1 0
    """

  lines = """
    0 0 1 1 a
    1 1 2 2 z
    2 2 3 3 m
    3 3 4 4 q
    4 4 5 5 p
    0 5 6 6 top
    keep a until top
    keep z until top
    keep m until top
    peak 6
    """

  expect_printed("-n", steps, lines)
}

test "a shared result of size 0 is kept like any other" {
  steps = """
    top 2 0 p solo q
    p 3 7 h
    q 3 7 h
    solo 4 7
    h 0 1
    """

  lines = """
    0 0 0 1 h
    0 0 3 10 p
    3 3 7 14 solo
    7 7 10 17 q
    0 10 12 12 top
    keep h until top
    peak 17
    used 17
    checksum 101a20753b0ebea0
    """

  expect_printed("", steps, lines)
}

test "the example, aligned to 8 bytes" {
  lines = """
    0 0 40 940 main.o
    40 40 104 304 parser.o
    0 104 208 228 code
    104 104 504 554 assets
    0 504 808 908 app
    peak 940
    used 940
    checksum 317e11cf128a409b
    """

  with_tool(() => { expect run_command("--align 8 app.steps") == printed(lines) })
}

test "a shared result is aligned like any other" {
  steps = """
    code 100 20 parser.o main.o
    parser.o 60 200 config.h
    main.o 40 900 config.h
    config.h 30 10
    """

  lines = """
    0 0 64 74 config.h
    64 64 128 1028 main.o
    128 128 192 392 parser.o
    0 192 320 340 code
    keep config.h until code
    peak 1028
    used 1028
    checksum a62f4128865dad0b
    """

  expect_printed("--align 64", steps, lines)
}

test "no gap follows a size that's a multiple, and a top isn't rounded up" {
  lines = """
    0 0 16 17 a
    0 16 48 64 b
    0 32 64 67 c
    peak 67
    used 67
    checksum 6280148c03e1c101
    """

  expect_printed("--align 16", "c 17 3 b\nb 32 16 a\na 16 1\n", lines)
}

test "a dry run can plan with the largest alignment" {
  lines = """
    0 0 1073741824 1073741825 a
    0 1073741824 2147483648 2147483649 b
    peak 2147483649
    """

  expect_printed("-n --align 1073741824", "b 1 1 a\na 1 1\n", lines)
}

test "an empty result or scratch is aligned, but the gap before it isn't used" {
  steps = "b 0 0 a\na 1 0"
  with_tool(() => {
    expect run_command("--align 8", input: steps)
      == printed("0 0 8 8 a\n0 8 8 8 b\npeak 1\nused 1\nchecksum {printed_checksum(steps)}")
  })
}

// Lists the steps with the root last, as a build file would.
fn text_of(sketches: Sketches) -> Text {
  var text = ""
  for at, sketch in reverse sketches {
    inputs = inputs_of(sketches, at).map(input => name_of(input)).join(" ")
    text.add("{name_of(at)} {sketch.result} {sketch.scratch} {inputs}\n")
  }

  text
}

test "the output is what the model gives for the order that's printed" (sketches: Sketches) {
  with_tool(() => {
    outcome = run_command("", input: text_of(sketches))
    order = outcome.stdout.lines().filter_map(line => line.cut_text("\ts").1?.to_int())
    expect order.sorted() == List.filled_by(sketches.size, at => at)

    var lines = "", alive = 0
    for at in order {
      base = alive - inputs_of(sketches, at).sum(input => Int(sketches[input].result))
      scratch_at = alive + sketches[at].result
      top = scratch_at + sketches[at].scratch
      lines.add("{base} {alive} {scratch_at} {top} {name_of(at)}\n")
      alive = base + sketches[at].result
    }

    peak = peak_of(sketches, order)
    checksum = checksum_of(sketches, 0)
    lines.add("peak {peak}\nused {peak}\nchecksum {checksum.hex(16)}\n")
    expect outcome == printed(lines)
  })
}

test "the order of the lines changes nothing that's printed" (sketches: Sketches, seed: u64) {
  text = text_of(sketches)
  var lines = text.lines(), rng = random.new(seed)
  rng.shuffle(edit lines)
  with_tool(() => {
    expect run_command("", input: lines.join("\n")) == run_command("", input: text)
  })
}

fn shuffled_text_of(build: Build, seed: u64) -> Text {
  var lines = build.steps.map(step => {
    inputs = step.inputs.map(input => build.steps[input].name).join(" ")
    "{step.name} {step.result} {step.scratch} {inputs}"
  })

  var rng = random.new(seed)
  rng.shuffle(edit lines)
  lines.join("\n")
}

test "with shared results, the output is just the model's, in any order of the lines" (
  draft: Draft,
) {
  build = Build.of(draft)
  expect_printed("", shuffled_text_of(build, draft.seed), Model.of(build).output())
}

test "with any alignment, the output is just the model's" (draft: Draft, shift: Shift) {
  build = Build.of(draft)
  expect_printed(
    "--align {1 << shift}",
    shuffled_text_of(build, draft.seed),
    Model.of(build, 1 << shift).output(),
  )
}

table LineEnd | text: Str {
  lf          | "\n"
  cr_lf       | "\r\n"
  cr          | "\r"
}

// All that can be written around a line's words without changing them.
data LineStyle { marks: MarkCount, comment: List<u8>?, end: LineEnd }
type MarkCount = Int where 0 <= it <= 3
type LineStyles = List<LineStyle> where it.size > 0

// The lines take the styles in turn.
fn styled(lines: [Str], styles: LineStyles) -> List<u8> {
  var text = List<u8>()
  for at, line in lines {
    style = styles[at % styles.size]
    text.extend("\u{feff}".repeat(style.marks))
    text.extend(line)
    if style.comment is some(comment) {
      text.extend(if line.is_empty() { "#" } else { " #" })
      text.extend(comment.filter(byte => byte is not '\n' | '\r'))
    }

    // An LF just after a CR would be part of the line end before it.
    text.extend(if text.ends_with("\r") and style.end == :lf { "\r\n" } else { style.end.text })
  }

  text
}

test "how the lines are written changes neither the output nor a refusal's line number" (
  draft: Draft,
  styles: LineStyles,
  blank_lines: List<u8>,
) {
  build = Build.of(draft)
  plain = shuffled_text_of(build, draft.seed)
  var lines = plain.lines()
  for at in blank_lines { lines.insert(Int(at) % (lines.size + 1), "") }

  text = styled(lines, styles)
  with_tool(() => {
    expect run_command("", input: text) == printed(Model.of(build).output())
    expect run_command("", input: concat([text, "last 1"]))
      == refusal("line {lines.size + 1}: expected a name, a result size and a scratch size")
  })
}

fn printed_checksum(steps: Str) -> Text {
  run_command("", input: steps).stdout.cut_text("\nchecksum ").1 else panic("the steps didn't run")
}

test "the checksum sees beneath a result of size 0" {
  with_tool(() => {
    expect printed_checksum("a 8 0 b\nb 0 0 c\nc 5 5")
      != printed_checksum("a 8 0 b\nb 0 9 d\nd 7 5")
    expect printed_checksum("all 0 0 a b\na 1 2\nb 3 4") != printed_checksum("all 0 0 a\na 1 2")
  })
}

test "the checksum depends on every name, size and input, and not on their order" {
  size = each(0, 1, 8)
  with_tool(() => {
    trees = [
      "a {size} 0 b e\nb {size} 0 c d\nc 0 0\nd 0 0\ne 0 0",
      "z {size} 0 b e\nb {size} 0 c d\nc 0 0\nd 0 0\ne 0 0",
      "a {size} 1 b e\nb {size} 0 c d\nc 0 0\nd 0 0\ne 0 0",
      "a {size} 0 b e\nb {size} 0 z d\nz 0 0\nd 0 0\ne 0 0",
      "a {size} 0 b e\nb {size} 0 c d\nc 1 0\nd 0 0\ne 0 0",
      "a {size} 0 b e\nb {size} 0 c d\nc 0 1\nd 0 0\ne 0 0",
      "a {size} 0 b e\nb {size} 0 c d\nc 0 0\nd 1 0\ne 0 0",
      "a {size} 0 b e\nb {size} 0 c\nc 0 0 d\nd 0 0\ne 0 0",
      "a {size} 0 b d\nb {size} 0 c e\nc 0 0\nd 0 0\ne 0 0",
    ]

    checksums = trees.map(steps => printed_checksum(steps))
    expect Set.of(checksums).size == trees.size
    expect printed_checksum("e 0 0\nd 0 0\nb {size} 0 d c\nc 0 0\na {size} 0 e b") == checksums[0]
  })
}

test "a lone CR ends a line, and its comment" {
  lines = """
    0 0 10 15 a
    0 10 30 930 b
    peak 930
    used 930
    checksum 68c2dcaf6f0a57f1
    """

  with_tool(() => {
    expect run_command("", input: "a 10 5 # first\rb 20 900 a\r") == printed(lines)
    expect run_command("-n", input: "a 1 1\r\nb 1 1 a\rc 1\n")
      == refusal("line 3: expected a name, a result size and a scratch size")
  })
}

test "files that begin with byte-order marks can be joined" {
  with_tool(() => {
    expect run_command("-n", input: "a 1 0\n\u{feff}#old 900 0 a\n") == printed("0 0 1 1 a\npeak 1")
    expect run_command("-n", input: "app 1 1 lib\n\u{feff}lib 1 1\n")
      == printed("0 0 1 2 lib\n0 1 2 3 app\npeak 3")
    expect run_command(
      "-n",
      input: "\u{feff}app 1 1 café\n\u{feff}#old\u{1b} 900 0 app\r\n\u{feff}\u{feff}café 2 3\n",
    ) == printed("0 0 2 5 café\n0 2 3 4 app\npeak 5")
  })
}

test "the three mistakes that can't be told from good input still run" {
  (steps, peak) = each(("a 10 50", 60), ("a 1 0 # leafb 900 0 a\n", 1), ("a 1 0\n#b 900 0 a\n", 1))

  with_tool(() => {
    expect run_command("-n", input: steps).stdout.ends_with("\ta\npeak {peak}\n")
  })
}

test "an alignment has to be a power of two from 1 to 2^30, in decimal" {
  word = each("12", "0", "-8", "+8", "0x10", "8.0", "8k", "2147483648", "18446744073709551616", "")
  with_tool(() => {
    outcome = run_command("app.steps --align {word}")
    expect outcome is CommandResult { exit_code: 2, stdout: "", .. }
    expect outcome.stderr.contains("--align")
  })
}

test "a missing file, a bad option, and help" {
  with_tool(() => {
    expect run_command("x")
      == CommandResult { exit_code: 2, stderr: "lowpeak: \"x\": no such file or folder\n" }
    expect run_command("--wet-run app.steps") is CommandResult { exit_code: 2, stdout: "", .. }
    expect run_command("--help").stdout.contains("NAME RESULT-BYTES SCRATCH-BYTES INPUT...")
    expect run_command("--help").stdout.contains("--align N")
  })
}

test "a reader that goes away ends the tool with 141" {
  with_tool(() => {
    process = start_command("app.steps")
    process.close_output()
    expect process.wait_for_exit(1m) == 141
  })
}
