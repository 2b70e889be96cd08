// What a refusal says, and how it shows the words that it quotes.
import server/scenarios { run_command, write_file }
import /src/main { with_tool }
import ./helpers { expect_refusal, refusal }

with scenarios

table BadSteps   | input: Str                               | message: Str {
  empty          | "# nothing\n"                            | "there are no steps"
  blank          | "# nothing yet\n\n"                      | "there are no steps"
  short          | "a 1"                                    | "line 1: expected a name, a result size and a scratch size"
  negative       | "\na 1 -2"                               | "line 2: '-2' isn't a size from 0 to 9223372036854775807"
  suffixed       | "# sizes\napp 1 1 lib\nlib 4K 1\n"       | "line 3: '4K' isn't a size from 0 to 9223372036854775807"
  defined_twice  | "a 1 1\na 1 1"                           | "step 'a' is defined twice"
  used_repeat    | "app 1 1 lib\nlib 1 1\nlib 1 1\n"        | "step 'lib' is defined twice"
  unknown        | "a 1 1 b"                                | "input 'b' isn't a step"
  repeated_input | "app 1 1 lib lib\nlib 1 1\n"             | "step 'app' lists 'lib' twice"
  two_finals     | "a 1 1\nb 1 1"                           | "nothing uses 'a' or 'b', but there must be just one final step"
  two_users      | "a 1 1 h\nb 1 1 h\nh 1 1"                | "nothing uses 'a' or 'b', but there must be just one final step"
  circular       | "a 1 1\nb 1 1 c\nc 1 1 b"                | "step 'b' depends on itself"
  used_cycle     | "app 1 1 a\na 1 1 b\nb 1 1 a h\nh 1 1\n" | "step 'a' depends on itself"
}

test "bad steps are refused before anything is printed or run" {
  bad = each(BadSteps.all)
  expect_refusal(each("", "-n"), bad.input, bad.message)
}

test "a name that would clear the screen is refused, and shown escaped" {
  with_tool(() => {
    expect run_command("", input: "a\u{1b}[2J 1 1\n")
      == refusal(`line 1: the name 'a\x1b[2J' has a control character`)
    expect run_command("", input: "a 1 1\nb 1 1 a c\u{1b}[2J\n")
      == refusal(`line 2: the name 'c\x1b[2J' has a control character`)
    expect run_command("", input: "\u{9b}2J\u{7f} 1 1\n")
      == refusal(`line 1: the name '\xc2\x9b2J\x7f' (\xc2\x9b2J\x7f) has a control character`)
  })
}

test "wherever a control character is, it never reaches either stream unescaped" {
  controls = List.filled_by(0xa0, code => Char(u8(code))).filter(c => c is not ' '..='~')

  // Each ? stands for the character.
  steps = each(
    "a? 1 1",
    "a 1 1 ?b\n?b 1 1",
    "a 1 1 b?c",
    "a 1? 1",
    "a 1 1 # ?",
    "a? 1 1\na? 1 1",
    "a? 1 1\nb? 1 1",
    "a? 1 1 a?",
  )

  with_tool(() => {
    for control in controls {
      outcome = run_command("-n", input: steps.replace("?", "{control}"))
      expect not outcome.stdout.chars.any(c => controls.has(c) and c is not '\t' | '\n')
      expect not outcome.stderr.trim_suffix("\n").chars.any(c => controls.has(c))
    }
  })
}

test "a refusal shows an invisible space after an input" {
  (space, spelling) = each(("\u{a0}", `\xc2\xa0`), ("\u{200b}", `\xe2\x80\x8b`))
  expect_refusal(
    "-n",
    "app 1 1 lib{space}\nlib 1 1\n",
    "input 'lib{space}' (lib{spelling}) isn't a step",
  )
}

// Each refusal that quotes a word. A ? stands for a drawn word.
table Quoting    | input: Str             | words: List<Text> {
  result         | "a ? 1"                | ["?"]
  scratch        | "a 1 ?"                | ["?"]
  control        | "?\u{7} 1 1"           | ["?\u{7}"]
  defined_twice  | "? 1 1\n? 1 1"         | ["?"]
  unknown        | "a 1 1 ?"              | ["?"]
  repeated_input | "?a 1 1 ?b ?b\n?b 1 1" | ["?a", "?b"]
  two_finals     | "?a 1 1\n?b 1 1"       | ["?a", "?b"]
  circular       | "? 1 1 ?"              | ["?"]
}

// Reads a spelling back into bytes. Returns none unless it's ASCII, with its hex in lowercase.
fn unspelled(spelling: Str) -> List<u8>? {
  if not spelling.is_ascii() or spelling != spelling.lower_ascii() { return none }
  spelling.bytes.replace(`\x`, "%").percent_decode()
}

test "every refusal spells out a word that has a byte above 127, and no other" (drawn: List<u8>) {
  // Letters take the place of the other ASCII bytes.
  word = concat(["w", drawn.map(byte => if byte < 128 { 'a' + byte % 26 } else { byte })])

  // The first name with a control character is refused before the others are read.
  has_control = word.utf8_lossy().chars.any(c => c is '\u{80}'..='\u{9f}')
  with_tool(() => {
    for quoting in Quoting.all {
      stderr = run_command("-n", input: quoting.input.bytes.replace("?", word)).stderr
      spellings = stderr.split_text("' (")[1..].map(rest => unspelled(rest.cut(')').0))
      words = quoting.words.first_items(if has_control { 1 } else { 2 })
      expected = words.map(quoted => some(quoted.bytes.replace("?", word)))
      expect spellings == if word.is_ascii() { [] } else { expected }
    }
  })
}

test "a refusal shows each byte of a word that isn't UTF-8" {
  // Each ? stands for the byte, and each ! for its spelling.
  (steps, words) = each(
    ("a 1 2?", "'2?' (2!)"),
    ("é? 1 1\né? 1 1", `'é?' (\xc3\xa9!)`),
    ("a 1 1 b?", "'b?' (b!)"),
    ("a 1 1 ? ?\n? 1 1", "'?' (!)"),
    ("?a 1 1\n?b 1 1", "'?a' (!a) or '?b' (!b)"),
    ("?? 1 1 ??", "'??' (!!)"),
  )

  byte = u8(each(0x80, 0xe9, 0xff))
  with_tool(() => {
    write_file("raw.steps", steps.bytes.replace("?", [byte]))
    outcome = run_command("raw.steps")
    expect outcome.exit_code == 1
    hex = byte.hex(2)
    expect outcome.stderr.contains(words.replace("?", "\\x\{{hex}}").replace("!", "\\x{hex}"))
  })
}
