// These tests run the real main on a simulated machine.
import random
import server/scenarios { CommandResult, run_command, start_command, write_file }
import ./model { Build, Draft, Model }
import ./samples { Shift, Sketches, checksum_of, inputs_of, name_of, peak_of }

const app: [u8] = embed "../examples/app.steps"

const app_schedule = """
  base\tresult\tscratch\ttop\tstep
  0\t0\t40\t940\tmain.o
  40\t40\t100\t300\tparser.o
  0\t100\t200\t220\tcode
  100\t100\t500\t550\tassets
  0\t500\t800\t900\tapp
  peak 940

  """

fn with_tool(scene: fn()) {
  scenarios.run(main, autostart: false, files: [("app.steps", app.utf8_lossy())], scene)
}

// The offsets were worked out by hand, and the checksum by slow/checksums.py.
test "the example" with scenarios {
  with_tool(() => {
    expect run_command("--dry-run app.steps") == CommandResult { stdout: app_schedule }
    expect run_command("-n -", input: app.utf8_lossy()) == CommandResult { stdout: app_schedule }
    expect run_command("app.steps")
      == CommandResult { stdout: "{app_schedule}used 940\nchecksum 317e11cf128a409b\n" }
    expect run_command("--align 1 app.steps") == run_command("app.steps")
  })
}

test "a shared header is built once, and kept until its users come together" with scenarios {
  steps = """
    app 300 100 assets code
    assets 400 50
    code 100 20 parser.o main.o
    parser.o 60 200 config.h
    main.o 40 900 config.h
    config.h 30 10

    """

  stdout = """
    base\tresult\tscratch\ttop\tstep
    0\t0\t30\t40\tconfig.h
    30\t30\t70\t970\tmain.o
    70\t70\t130\t330\tparser.o
    0\t130\t230\t250\tcode
    100\t100\t500\t550\tassets
    0\t500\t800\t900\tapp
    keep config.h until code
    peak 970
    used 970
    checksum bbe013415a577df4

    """

  with_tool(() => {
    expect run_command("", input: steps) == CommandResult { stdout }
  })
}

test "a shared result isn't always built first" with scenarios {
  steps = """
    all 1 0 docs a b big
    docs 100 500
    a 10 1000 h
    b 10 0 h
    h 5 0
    big 1 1012

    """

  stdout = """
    base\tresult\tscratch\ttop\tstep
    0\t0\t1\t1013\tbig
    1\t1\t6\t6\th
    6\t6\t16\t1016\ta
    16\t16\t116\t616\tdocs
    116\t116\t126\t126\tb
    0\t126\t127\t127\tall
    keep h until all
    peak 1016

    """

  with_tool(() => {
    expect run_command("-n", input: steps) == CommandResult { stdout }
  })
}

test "shared results have keepers at different depths, and one of those is also a user"
    with scenarios {
  steps = """
    dist 8 4 tool tests lib
    tool 20 30 lib gen.h
    tests 0 90 lib
    lib 50 10 x.o y.o
    x.o 16 70 gen.h private.h
    y.o 24 40 private.h
    private.h 6 2
    gen.h 12 5

    """

  stdout = """
    base\tresult\tscratch\ttop\tstep
    0\t0\t12\t17\tgen.h
    12\t12\t18\t20\tprivate.h
    18\t18\t34\t104\tx.o
    34\t34\t58\t98\ty.o
    12\t58\t108\t118\tlib
    62\t62\t62\t152\ttests
    62\t62\t82\t112\ttool
    0\t82\t90\t94\tdist
    keep gen.h until dist
    keep private.h until lib
    keep lib until dist
    peak 152
    used 152
    checksum 88d5cbb4434ca9d2

    """

  with_tool(() => {
    expect run_command("", input: steps) == CommandResult { stdout }
  })
}

test "in a tie, steps that their keeper doesn't list go first, by name" with scenarios {
  steps = """
    top 1 0 q p m
    p 1 0 z a m
    q 1 0 z m a
    z 1 0
    m 1 0
    a 1 0

    """

  stdout = """
    base\tresult\tscratch\ttop\tstep
    0\t0\t1\t1\ta
    1\t1\t2\t2\tz
    2\t2\t3\t3\tm
    3\t3\t4\t4\tq
    4\t4\t5\t5\tp
    0\t5\t6\t6\ttop
    keep a until top
    keep z until top
    keep m until top
    peak 6

    """

  with_tool(() => {
    expect run_command("-n", input: steps) == CommandResult { stdout }
  })
}

test "a shared result of size 0 is kept like any other" with scenarios {
  steps = """
    top 2 0 p solo q
    p 3 7 h
    q 3 7 h
    solo 4 7
    h 0 1

    """

  stdout = """
    base\tresult\tscratch\ttop\tstep
    0\t0\t0\t1\th
    0\t0\t3\t10\tp
    3\t3\t7\t14\tsolo
    7\t7\t10\t17\tq
    0\t10\t12\t12\ttop
    keep h until top
    peak 17
    used 17
    checksum 101a20753b0ebea0

    """

  with_tool(() => {
    expect run_command("", input: steps) == CommandResult { stdout }
  })
}

test "the example, aligned to 8 bytes" with scenarios {
  stdout = """
    base\tresult\tscratch\ttop\tstep
    0\t0\t40\t940\tmain.o
    40\t40\t104\t304\tparser.o
    0\t104\t208\t228\tcode
    104\t104\t504\t554\tassets
    0\t504\t808\t908\tapp
    peak 940
    used 940
    checksum 317e11cf128a409b

    """

  with_tool(() => {
    expect run_command("--align 8 app.steps") == CommandResult { stdout }
  })
}

test "a shared result is aligned like any other" with scenarios {
  stdout = """
    base\tresult\tscratch\ttop\tstep
    0\t0\t64\t74\tconfig.h
    64\t64\t128\t1028\tmain.o
    128\t128\t192\t392\tparser.o
    0\t192\t320\t340\tcode
    keep config.h until code
    peak 1028
    used 1028
    checksum a62f4128865dad0b

    """

  with_tool(() => {
    expect run_command(
      "--align 64",
      input: "code 100 20 parser.o main.o\nparser.o 60 200 config.h\nmain.o 40 900 config.h\nconfig.h 30 10\n",
    ) == CommandResult { stdout }
  })
}

test "no gap follows a size that's a multiple, and a top isn't rounded up" with scenarios {
  stdout = """
    base\tresult\tscratch\ttop\tstep
    0\t0\t16\t17\ta
    0\t16\t48\t64\tb
    0\t32\t64\t67\tc
    peak 67
    used 67
    checksum 6280148c03e1c101

    """

  with_tool(() => {
    expect run_command("--align 16", input: "c 17 3 b\nb 32 16 a\na 16 1\n")
      == CommandResult { stdout }
  })
}

test "a dry run can plan with the largest alignment" with scenarios {
  stdout = """
    base\tresult\tscratch\ttop\tstep
    0\t0\t1073741824\t1073741825\ta
    0\t1073741824\t2147483648\t2147483649\tb
    peak 2147483649

    """

  with_tool(() => {
    expect run_command("-n --align 1073741824", input: "b 1 1 a\na 1 1\n")
      == CommandResult { stdout }
  })
}

test "an empty result or scratch is aligned, but the gap before it isn't used" with scenarios {
  steps = "b 0 0 a\na 1 0"
  rows = "base\tresult\tscratch\ttop\tstep\n0\t0\t8\t8\ta\n0\t8\t8\t8\tb\n"
  with_tool(() => {
    expect run_command("--align 8", input: steps)
      == CommandResult { stdout: "{rows}peak 1\nused 1\nchecksum {printed_checksum(steps)}" }
  })
}

// Lists the steps with the root last, as a build file would.
fn text_of(sketches: Sketches) -> Text {
  var text = ""
  for at, sketch in reverse sketches {
    inputs = inputs_of(sketches, at).map(input => name_of(input)).join(" ")
    text.add("{name_of(at)} {sketch.result} {sketch.scratch} {inputs}\n")
  }

  text
}

test "the output is what the model gives for the order that's printed" (sketches: Sketches)
    with scenarios {
  with_tool(() => {
    outcome = run_command("", input: text_of(sketches))
    order = outcome.stdout.lines().filter_map(line => line.cut_text("\ts").1?.to_int())
    expect order.sorted() == List.filled_by(sketches.size, at => at)

    var expected = "base\tresult\tscratch\ttop\tstep\n", alive = 0
    for at in order {
      base = alive - inputs_of(sketches, at).sum(input => Int(sketches[input].result))
      scratch_at = alive + sketches[at].result
      top = scratch_at + sketches[at].scratch
      expected.add("{base}\t{alive}\t{scratch_at}\t{top}\t{name_of(at)}\n")
      alive = base + sketches[at].result
    }

    peak = peak_of(sketches, order)
    checksum = checksum_of(sketches, 0)
    expected.add("peak {peak}\nused {peak}\nchecksum {checksum.hex(16)}\n")
    expect outcome == CommandResult { stdout: expected }
  })
}

test "the order of the lines changes nothing that's printed" (sketches: Sketches, seed: u64)
    with scenarios {
  text = text_of(sketches)
  var lines = text.lines(), rng = random.new(seed)
  rng.shuffle(edit lines)
  with_tool(() => {
    expect run_command("", input: lines.join("\n")) == run_command("", input: text)
  })
}

fn shuffled_text_of(build: Build, seed: u64) -> Text {
  var lines = build.steps.map(step => {
    inputs = step.inputs.map(input => build.steps[input].name).join(" ")
    "{step.name} {step.result} {step.scratch} {inputs}"
  })

  var rng = random.new(seed)
  rng.shuffle(edit lines)
  lines.join("\n")
}

test "with shared results, the output is just the model's, in any order of the lines" (draft: Draft)
    with scenarios {
  build = Build.of(draft)
  with_tool(() => {
    expect run_command("", input: shuffled_text_of(build, draft.seed))
      == CommandResult { stdout: Model.of(build).output() }
  })
}

test "with any alignment, the output is just the model's" (draft: Draft, shift: Shift)
    with scenarios {
  build = Build.of(draft)
  with_tool(() => {
    expect run_command("--align {1 << shift}", input: shuffled_text_of(build, draft.seed))
      == CommandResult { stdout: Model.of(build, 1 << shift).output() }
  })
}

table LineEnd | text: Str {
  lf          | "\n"
  cr_lf       | "\r\n"
  cr          | "\r"
}

// All that can be written around a line's words without changing them.
data LineStyle { marks: MarkCount, comment: List<u8>?, end: LineEnd }
type MarkCount = Int where 0 <= it <= 3
type LineStyles = List<LineStyle> where it.size > 0

// The lines take the styles in turn.
fn styled(lines: [Str], styles: LineStyles) -> List<u8> {
  var text = List<u8>()
  for at, line in lines {
    style = styles[at % styles.size]
    text.extend("\u{feff}".repeat(style.marks))
    text.extend(line)
    if style.comment is some(comment) {
      text.extend(if line.is_empty() { "#" } else { " #" })
      text.extend(comment.filter(byte => byte is not '\n' | '\r'))
    }

    // An LF just after a CR would be part of the line end before it.
    text.extend(if text.ends_with("\r") and style.end == :lf { "\r\n" } else { style.end.text })
  }

  text
}

test "how the lines are written changes neither the output nor a refusal's line number" (
  draft: Draft,
  styles: LineStyles,
  blank_lines: List<u8>,
) with scenarios {
  build = Build.of(draft)
  plain = shuffled_text_of(build, draft.seed)
  var lines = plain.lines()
  for at in blank_lines { lines.insert(Int(at) % (lines.size + 1), "") }

  text = styled(lines, styles)
  with_tool(() => {
    expect run_command("", input: text) == CommandResult { stdout: Model.of(build).output() }
    expect run_command("", input: concat([text, "last 1"]))
      == refusal("line {lines.size + 1}: expected a name, a result size and a scratch size")
  })
}

fn printed_checksum(steps: Str) -> Text {
  run_command("", input: steps).stdout.cut_text("\nchecksum ").1 else panic("the steps didn't run")
}

test "the checksum sees beneath a result of size 0" with scenarios {
  with_tool(() => {
    expect printed_checksum("a 8 0 b\nb 0 0 c\nc 5 5")
      != printed_checksum("a 8 0 b\nb 0 9 d\nd 7 5")
    expect printed_checksum("all 0 0 a b\na 1 2\nb 3 4") != printed_checksum("all 0 0 a\na 1 2")
  })
}

test "the checksum depends on every name, size and input, and not on their order" with scenarios {
  size = each(0, 1, 8)
  with_tool(() => {
    trees = [
      "a {size} 0 b e\nb {size} 0 c d\nc 0 0\nd 0 0\ne 0 0",
      "z {size} 0 b e\nb {size} 0 c d\nc 0 0\nd 0 0\ne 0 0",
      "a {size} 1 b e\nb {size} 0 c d\nc 0 0\nd 0 0\ne 0 0",
      "a {size} 0 b e\nb {size} 0 z d\nz 0 0\nd 0 0\ne 0 0",
      "a {size} 0 b e\nb {size} 0 c d\nc 1 0\nd 0 0\ne 0 0",
      "a {size} 0 b e\nb {size} 0 c d\nc 0 1\nd 0 0\ne 0 0",
      "a {size} 0 b e\nb {size} 0 c d\nc 0 0\nd 1 0\ne 0 0",
      "a {size} 0 b e\nb {size} 0 c\nc 0 0 d\nd 0 0\ne 0 0",
      "a {size} 0 b d\nb {size} 0 c e\nc 0 0\nd 0 0\ne 0 0",
    ]

    checksums = trees.map(steps => printed_checksum(steps))
    expect Set.of(checksums).size == trees.size
    expect printed_checksum("e 0 0\nd 0 0\nb {size} 0 d c\nc 0 0\na {size} 0 e b") == checksums[0]
  })
}

fn refusal(message: Str) -> CommandResult {
  CommandResult { exit_code: 1, stderr: "lowpeak: {message}\n" }
}

const too_large = "finishing one branch at a time needs more than 9223372036854775807 bytes"
const too_large_once_rounded = "{too_large}, once the peak is rounded up to a multiple of 8"

table BadSteps | input: Str                               | message: Str {
  empty        | "# nothing\n"                            | "there are no steps"
  short        | "a 1"                                    | "line 1: expected a name, a result size and a scratch size"
  negative     | "\na 1 -2"                               | "line 2: '-2' isn't a size from 0 to 9223372036854775807"
  repeated     | "a 1 1\na 1 1"                           | "step 'a' is defined twice"
  unknown      | "a 1 1 b"                                | "input 'b' isn't a step"
  reused       | "a 1 1 b b\nb 1 1"                       | "step 'a' lists 'b' twice"
  forest       | "a 1 1\nb 1 1"                           | "nothing uses 'a' or 'b', but there must be just one final step"
  circular     | "a 1 1\nb 1 1 c\nc 1 1 b"                | "step 'b' depends on itself"
  listed_twice | "app 1 1 lib lib\nlib 1 1\n"             | "step 'app' lists 'lib' twice"
  used_cycle   | "app 1 1 a\na 1 1 b\nb 1 1 a h\nh 1 1\n" | "step 'a' depends on itself"
  two_users    | "a 1 1 h\nb 1 1 h\nh 1 1"                | "nothing uses 'a' or 'b', but there must be just one final step"
  kept_beneath | "all 0 0 a b\na 0 9223372036854775807 h\nb 0 0 h\nh 1 0\n" | too_large
  enormous     | "a 9223372036854775807 1"                | too_large
}

test "bad steps are refused before anything is printed or run" with scenarios {
  bad = each(BadSteps.all)
  with_tool(() => {
    expect run_command("", input: bad.input)
      == CommandResult { exit_code: 1, stderr: "lowpeak: {bad.message}\n" }
  })
}

test "a lone CR ends a line, and its comment" with scenarios {
  stdout = """
    base\tresult\tscratch\ttop\tstep
    0\t0\t10\t15\ta
    0\t10\t30\t930\tb
    peak 930
    used 930
    checksum 68c2dcaf6f0a57f1

    """

  with_tool(() => {
    expect run_command("", input: "a 10 5 # first\rb 20 900 a\r") == CommandResult { stdout }
    expect run_command("-n", input: "a 1 1\r\nb 1 1 a\rc 1\n")
      == refusal("line 3: expected a name, a result size and a scratch size")
  })
}

test "files that begin with byte-order marks can be joined" with scenarios {
  heading = "base\tresult\tscratch\ttop\tstep\n"
  with_tool(() => {
    expect run_command("-n", input: "a 1 0\n\u{feff}#old 900 0 a\n")
      == CommandResult { stdout: "{heading}0\t0\t1\t1\ta\npeak 1\n" }
    expect run_command("-n", input: "app 1 1 lib\n\u{feff}lib 1 1\n")
      == CommandResult { stdout: "{heading}0\t0\t1\t2\tlib\n0\t1\t2\t3\tapp\npeak 3\n" }
    expect run_command(
      "-n",
      input: "\u{feff}app 1 1 café\n\u{feff}#old\u{1b} 900 0 app\r\n\u{feff}\u{feff}café 2 3\n",
    ) == CommandResult { stdout: "{heading}0\t0\t2\t5\tcafé\n0\t2\t3\t4\tapp\npeak 5\n" }
  })
}

test "the three mistakes that can't be told from good input still run" with scenarios {
  (steps, peak) = each(("a 10 50", 60), ("a 1 0 # leafb 900 0 a\n", 1), ("a 1 0\n#b 900 0 a\n", 1))

  with_tool(() => {
    expect run_command("-n", input: steps).stdout.ends_with("\ta\npeak {peak}\n")
  })
}

test "a name that would clear the screen is refused, and shown escaped" with scenarios {
  with_tool(() => {
    expect run_command("", input: "a\u{1b}[2J 1 1\n")
      == refusal(`line 1: the name 'a\x1b[2J' has a control character`)
    expect run_command("", input: "a 1 1\nb 1 1 a c\u{1b}[2J\n")
      == refusal(`line 2: the name 'c\x1b[2J' has a control character`)
    expect run_command("", input: "\u{9b}2J\u{7f} 1 1\n")
      == refusal(`line 1: the name '\xc2\x9b2J\x7f' (\xc2\x9b2J\x7f) has a control character`)
  })
}

test "wherever a control character is, it never reaches either stream unescaped" with scenarios {
  controls = List.filled_by(0xa0, code => Char(u8(code))).filter(c => c is not ' '..='~')

  // Each ? stands for the character.
  steps = each(
    "a? 1 1",
    "a 1 1 ?b\n?b 1 1",
    "a 1 1 b?c",
    "a 1? 1",
    "a 1 1 # ?",
    "a? 1 1\na? 1 1",
    "a? 1 1\nb? 1 1",
    "a? 1 1 a?",
  )

  with_tool(() => {
    for control in controls {
      outcome = run_command("-n", input: steps.replace("?", "{control}"))
      expect not outcome.stdout.chars.any(c => controls.has(c) and c is not '\t' | '\n')
      expect not outcome.stderr.trim_suffix("\n").chars.any(c => controls.has(c))
    }
  })
}

test "a refusal shows an invisible space after an input" with scenarios {
  (space, spelling) = each(("\u{a0}", `\xc2\xa0`), ("\u{200b}", `\xe2\x80\x8b`))
  with_tool(() => {
    expect run_command("-n", input: "app 1 1 lib{space}\nlib 1 1\n")
      == refusal("input 'lib{space}' (lib{spelling}) isn't a step")
  })
}

// Each refusal that quotes a word. A ? stands for a drawn word.
table Quoting  | input: Str             | words: List<Text> {
  result       | "a ? 1"                | ["?"]
  scratch      | "a 1 ?"                | ["?"]
  control      | "?\u{7} 1 1"           | ["?\u{7}"]
  repeated     | "? 1 1\n? 1 1"         | ["?"]
  unknown      | "a 1 1 ?"              | ["?"]
  listed_twice | "?a 1 1 ?b ?b\n?b 1 1" | ["?a", "?b"]
  two_finals   | "?a 1 1\n?b 1 1"       | ["?a", "?b"]
  circular     | "? 1 1 ?"              | ["?"]
}

// Reads a spelling back into bytes. Returns none unless it's ASCII, with its hex in lowercase.
fn unspelled(spelling: Str) -> List<u8>? {
  if not spelling.is_ascii() or spelling != spelling.lower_ascii() { return none }
  spelling.bytes.replace(`\x`, "%").percent_decode()
}

test "every refusal spells out a word that has a byte above 127, and no other" (drawn: List<u8>)
    with scenarios {
  // Letters take the place of the other ASCII bytes.
  word = concat(["w", drawn.map(byte => if byte < 128 { 'a' + byte % 26 } else { byte })])

  // The first name with a control character is refused before the others are read.
  has_control = word.utf8_lossy().chars.any(c => c is '\u{80}'..='\u{9f}')
  with_tool(() => {
    for quoting in Quoting.all {
      stderr = run_command("-n", input: quoting.input.bytes.replace("?", word)).stderr
      spellings = stderr.split_text("' (")[1..].map(rest => unspelled(rest.cut(')').0))
      words = quoting.words.first_items(if has_control { 1 } else { 2 })
      expected = words.map(quoted => some(quoted.bytes.replace("?", word)))
      expect spellings == if word.is_ascii() { [] } else { expected }
    }
  })
}

test "a refusal shows each byte of a word that isn't UTF-8" with scenarios {
  // Each ? stands for the byte, and each ! for its spelling.
  (steps, words) = each(
    ("a 1 2?", "'2?' (2!)"),
    ("é? 1 1\né? 1 1", `'é?' (\xc3\xa9!)`),
    ("a 1 1 b?", "'b?' (b!)"),
    ("a 1 1 ? ?\n? 1 1", "'?' (!)"),
    ("?a 1 1\n?b 1 1", "'?a' (!a) or '?b' (!b)"),
    ("?? 1 1 ??", "'??' (!!)"),
  )

  byte = u8(each(0x80, 0xe9, 0xff))
  with_tool(() => {
    write_file("raw.steps", steps.bytes.replace("?", [byte]))
    outcome = run_command("raw.steps")
    expect outcome.exit_code == 1
    hex = byte.hex(2)
    expect outcome.stderr.contains(words.replace("?", "\\x\{{hex}}").replace("!", "\\x{hex}"))
  })
}

test "a dry run can plan for more memory than the machine has" with scenarios {
  result = each(1, Int.max_value() - 1)
  with_tool(() => {
    most = Int.max_value()
    expect run_command("-n", input: "a {result} {most - result}") == CommandResult {
      stdout: "base\tresult\tscratch\ttop\tstep\n0\t0\t{result}\t{most}\ta\npeak {most}\n",
    }
  })
}

test "a tree that fits in just one order is planned, and with a byte more it's refused"
    with scenarios {
  with_tool(() => {
    fits = run_command(
      "-n",
      input: "all 0 0 a\na 0 0 b c\nb 1 9223372036854775805\nc 1 9223372036854775806",
    )
    expect fits.exit_code == 0 and fits.stdout.ends_with("\npeak 9223372036854775807\n")

    expect run_command(
      "-n",
      input: "all 0 0 a\na 0 0 b c\nb 1 9223372036854775806\nc 1 9223372036854775806",
    ) == CommandResult { exit_code: 1, stderr: "lowpeak: {BadSteps.enormous.message}\n" }
  })
}

// Running x, y, a, b and then all would fit, even on a stack, but it leaves a's branch unfinished.
test "a refusal as too large speaks only of the orders that were considered" with scenarios {
  most = Int.max_value()
  with_tool(() => {
    expect run_command("-n", input: "all 0 0 a b\na 1 0 x\nb 1 0 y\nx 0 {most}\ny 0 {most}")
      == CommandResult {
        exit_code: 1,
        stderr: "lowpeak: finishing one branch at a time needs more than {most} bytes\n",
      }
  })
}

test "steps that are too large only once they're padded are refused" with scenarios {
  steps = each(
    "a 9223372036854775801 1",
    "a 9223372036854775801 0",
    "a 1 9223372036854775800",
    "b 0 0 a\na 9223372036854775801 0",
    "c 0 0 a b\na 9223372036854775793 0\nb 1 0",
  )

  with_tool(() => {
    expect run_command("-n", input: steps).exit_code == 0
    expect run_command("-n --align 8", input: steps) == refusal(too_large_once_rounded)
  })
}

// With x first, every offset would fit, but the peak would be 4 bytes higher.
test "it's the rounded peak that has to fit, and not just some order's offsets" with scenarios {
  steps = "all 0 0 x y\nx 1 0 w\nw 9223372036854775792 0\ny 8 9223372036854775789"
  with_tool(() => {
    expect run_command("-n --align 8", input: steps) == refusal(too_large_once_rounded)
  })
}

test "a peak that fits is refused if it doesn't once it's rounded up" with scenarios {
  steps = each("a 9223372036854775793 7", "a 1 9223372036854775799")
  with_tool(() => {
    expect run_command("-n --align 8", input: steps) == refusal(too_large_once_rounded)
  })
}

test "for every alignment, the peak can be the last multiple, and not a byte more" with scenarios {
  with_tool(() => {
    for shift in 1..=30 {
      align = 1 << shift
      last = Int.max_value() - align + 1
      fits = run_command("-n --align {align}", input: "a 1 {last - align}")
      expect fits.stdout.ends_with("\t{last}\ta\npeak {last}\n")
      expect run_command("-n --align {align}", input: "a 1 {last - align + 1}")
        == refusal("{too_large}, once the peak is rounded up to a multiple of {align}")
    }
  })
}

test "the order of the inputs doesn't decide whether steps are too large" with scenarios {
  steps =
    "all 0 0 {each("x y", "y x")}\nx 1 0 w\nw 9223372036854775792 0\ny 8 9223372036854775785\n"
  with_tool(() => {
    expect run_command("-n --align 8", input: steps) == refusal(too_large_once_rounded)
  })
}

test "an empty result can start at the last multiple that there is" with scenarios {
  last = 9223372036854775800
  stdout = """
    base\tresult\tscratch\ttop\tstep
    0\t0\t{last}\t{last}\ta
    0\t{last}\t{last}\t{last}\tb
    peak 9223372036854775799

    """

  with_tool(() => {
    expect run_command("-n --align 8", input: "b 0 0 a\na 9223372036854775799 0\n")
      == CommandResult { stdout }
  })
}

test "an alignment has to be a power of two from 1 to 2^30, in decimal" with scenarios {
  word = each("12", "0", "-8", "+8", "0x10", "8.0", "8k", "2147483648", "18446744073709551616", "")
  with_tool(() => {
    outcome = run_command("app.steps --align {word}")
    expect outcome is CommandResult { exit_code: 2, stdout: "", .. }
    expect outcome.stderr.contains("--align")
  })
}

test "a missing file, a bad option, and help" with scenarios {
  with_tool(() => {
    expect run_command("x")
      == CommandResult { exit_code: 2, stderr: "lowpeak: \"x\": no such file or folder\n" }
    expect run_command("--wet-run app.steps") is CommandResult { exit_code: 2, stdout: "", .. }
    expect run_command("--help").stdout.contains("NAME RESULT-BYTES SCRATCH-BYTES INPUT...")
    expect run_command("--help").stdout.contains("--align N")
  })
}

test "a reader that goes away ends the tool with 141" with scenarios {
  with_tool(() => {
    process = start_command("app.steps")
    process.close_output()
    expect process.wait_for_exit(1m) == 141
  })
}
