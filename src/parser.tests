test "a step may name inputs that come before it or after it" {
  parsed = parse("a.o 1 2\napp 30 0 b#2 a.o\nb#2 007 6")
  expect parsed.names.map(name => name.utf8_lossy()) == ["a.o", "app", "b#2"]
  expect parsed.listing.inputs == [2, 0]
  expect parsed.listing.steps == [
    ListedStep { result: 1, scratch: 2, inputs_start: 0, inputs_end: 0 },
    ListedStep { result: 30, scratch: 0, inputs_start: 0, inputs_end: 2 },
    ListedStep { result: 7, scratch: 6, inputs_start: 2, inputs_end: 2 },
  ]
}

test "comments, blank lines, tabs, CR LF and a byte-order mark make no difference" {
  expect parse("\u{feff}# a 9 9\r\n\r\n  a\t1  2 #b c\r\n \nb 3 4 a\r\n") == parse("a 1 2\nb 3 4 a")
}

// One step, and how it's written. Each of `inputs` chooses a line by its remainder.
data Line {
  name_suffix: List<u8>,
  result: ByteCount,
  scratch: ByteCount,
  inputs: List<u8>,
  style: Style,
}

table Style | gap: Str | ending: Str {
  plain     | " "      | "\n"
  tabbed    | "\t"     | "\r\n"
  spaced    | " \t "   | " \n\n"
  commented | " "      | " #a 1 2\n# b 3 4\n"
}

test "any names, sizes and inputs are read back as they were written" (lines: List<Line>) {
  names = List.filled_by(lines.size, at => {
    suffix = lines[at].name_suffix.filter(byte => byte > ' ' and byte != 127)
    var name = concat(["{at}:"])
    for byte in suffix {
      if not (name.ends_with([0xc2]) and byte is 0x80..=0x9f) { name.push(byte) }
    }

    name
  })

  var source = List<u8>()
  for at, line in lines {
    gap = line.style.gap
    source.extend(concat([names[at], "{gap}{line.result}{gap}{line.scratch}"]))
    for input in line.inputs { source.extend(concat([gap, names[Int(input) % lines.size]])) }
    source.extend(line.style.ending)
  }

  parsed = parse(source)
  expect parsed.names == names.map(name => name[..])
  expect parsed.listing.steps.map(
    step => (step.result, step.scratch, Int(step.inputs_end - step.inputs_start))
  ) == lines.map(line => (line.result, line.scratch, line.inputs.size))
  expect parsed.listing.inputs
    == lines.flat_map(line => line.inputs.map(input => u32(Int(input) % lines.size)))
}

test "a size is any whole number that fits in an Int" {
  expect parse("a 9223372036854775807 0").listing.steps[0].result == Int.max_value()
  word = each("9223372036854775808", "-1", "+1", "1.5", "4K", "b")
  expect parse("\na {word} 0") fails Problem.bad_size(2, word.bytes)
  expect parse("a 0 {word}") fails Problem.bad_size(1, word.bytes)
}

test "a step needs both of its sizes" {
  expect parse("a 1 1\n" + each("b", "b 1", "b 1\n1", "b 1 # 2", "b #1 2")) fails :missing_size(2)
}

test "each name is defined exactly once" {
  expect parse("a 1 1\nb 1 1\na 2 2") fails :defined_twice("a")
  expect parse("a 1 1 A") fails :unknown_input("A")
}

test "a byte-order mark that doesn't start a line is part of its word" {
  name = each("\u{feff}a", "\u{feff}#a", "a\u{feff}", "\u{feff}")
  parsed = parse("b 1 1 {name}\n {name} 1 1")
  expect parsed.names == ["b".bytes, name.bytes] and parsed.listing.inputs == [1]
}

// Whether it's refused for a control character, which has to be the same for a step and an input.
fn is_refused(name: [u8]) -> Bool {
  as_step = concat(["\n", name, " 1 1"])
  as_input = concat(["\na 1 1 ", name, "\n", name, " 1 1"])
  parsed = parse(as_step) catch _ {
    expect parse(as_step) fails Problem.control_character(2, name)
    expect parse(as_input) fails Problem.control_character(2, name)
    return true
  }

  expect parsed.names == [name] and parse(as_input).listing.inputs == [1]
  false
}

test "a name is refused for just the control characters, wherever they are in it" {
  (front, back) = each(("b", ""), ("", "b"), ("a/long/path/to/the", "/file/that/it/names"))
  for code in 0..0x200 {
    character = Char.of(u32(code)) else panic("it's below the surrogates")
    if character is ' ' | '\t' | '\n' | '\u{c}' | '\r' | '#' { continue }
    expect is_refused("{front}{character}{back}") == (code < 32 or 127 <= code <= 0x9f)
  }

  // These aren't UTF-8.
  for byte in 0x80..=0xff { expect not is_refused(concat([front, [u8(byte)], back])) }
  expect is_refused(concat([front, [0xe2, 0xc2, 0x9b], back]))
}

test "a form feed separates words, and a comment may hold any control character" {
  expect parse("a\u{c}1\u{c}2 #\u{1b}[2J \u{0}\n# \u{9b}\u{7f}") == parse("a 1 2")
}
