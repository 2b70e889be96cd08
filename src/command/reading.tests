// How the steps are read: their order, line ends, comments and byte-order marks.
import server/scenarios { run_command }
import /src/build_model { Model }
import /src/main { with_tool }
import /src/samples { Build, DrawnBuild, DrawnTree }
import ./helpers { printed, refusal }

with scenarios

test "a lone CR ends a line, and its comment" {
  lines = """
    0 0 10 15 a
    0 10 30 930 b
    peak 930
    used 930
    checksum 68c2dcaf6f0a57f1
    """

  with_tool(() => {
    expect run_command("", input: "a 10 5 # first\rb 20 900 a\r") == printed(lines)
    expect run_command("-n", input: "a 1 1\r\nb 1 1 a\rc 1\n")
      == refusal("line 3: expected a name, a result size and a scratch size")
  })
}

test "files that begin with byte-order marks can be joined" {
  with_tool(() => {
    expect run_command("-n", input: "a 1 0\n\u{feff}#old 900 0 a\n") == printed("0 0 1 1 a\npeak 1")
    expect run_command("-n", input: "app 1 1 lib\n\u{feff}lib 1 1\n")
      == printed("0 0 1 2 lib\n0 1 2 3 app\npeak 3")
    expect run_command(
      "-n",
      input: "\u{feff}app 1 1 café\n\u{feff}#old\u{1b} 900 0 app\r\n\u{feff}\u{feff}café 2 3\n",
    ) == printed("0 0 2 5 café\n0 2 3 4 app\npeak 5")
  })
}

test "the three mistakes that can't be told from good input still run" {
  (steps, peak) = each(("a 10 50", 60), ("a 1 0 # leafb 900 0 a\n", 1), ("a 1 0\n#b 900 0 a\n", 1))

  with_tool(() => {
    expect run_command("-n", input: steps).stdout.ends_with("\ta\npeak {peak}\n")
  })
}

test "the order of the lines changes nothing that's printed" (drawn: DrawnTree, seed: u64) {
  build = Build.of_tree(drawn)
  with_tool(() => {
    expect run_command("", input: build.text(shuffled_by: seed))
      == run_command("", input: build.text())
  })
}

table LineEnd | text: Str {
  lf          | "\n"
  cr_lf       | "\r\n"
  cr          | "\r"
}

// All that can be written around a line's words without changing them.
data LineStyle { marks: MarkCount, comment: List<u8>?, end: LineEnd }
type MarkCount = Int where 0 <= it <= 3
type LineStyles = List<LineStyle> where it.size > 0

// The lines take the styles in turn.
fn styled(lines: [Str], styles: LineStyles) -> List<u8> {
  var text = List<u8>()
  for at, line in lines {
    style = styles[at % styles.size]
    text.extend("\u{feff}".repeat(style.marks))
    text.extend(line)
    if style.comment is some(comment) {
      text.extend(if line.is_empty() { "#" } else { " #" })
      text.extend(comment.filter(byte => byte is not '\n' | '\r'))
    }

    // An LF just after a CR would be part of the line end before it.
    text.extend(if text.ends_with("\r") and style.end == :lf { "\r\n" } else { style.end.text })
  }

  text
}

test "how the lines are written changes neither the output nor a refusal's line number" (
  drawn: DrawnBuild,
  styles: LineStyles,
  blank_lines: List<u8>,
) {
  build = Build.of(drawn)
  plain = build.text(shuffled_by: drawn.seed)
  var lines = plain.lines()
  for at in blank_lines { lines.insert(Int(at) % (lines.size + 1), "") }

  text = styled(lines, styles)
  with_tool(() => {
    expect run_command("", input: text) == printed(Model.of(build).output())
    expect run_command("", input: concat([text, "last 1"]))
      == refusal("line {lines.size + 1}: expected a name, a result size and a scratch size")
  })
}
