// The input's lines. LF, CR LF and a lone CR each end one, and the last needs no end.

const line_ends = ascii_set("\n\r")
const byte_order_mark: [u8; 3] = [0xef, 0xbb, 0xbf]

pub type Lines { rest: [u8] }

pub fn Lines.of(source: [u8]) -> Lines { Lines { rest: source } }

pub Lines is Iterator {
  fn next(edit self) -> [u8]? {
    text = @rest
    if text.is_empty() { return none }
    (line, after) = text.cut_in(line_ends)
    @rest = text[line.size..].strip_prefix("\r\n") else after else []
    unmarked(line)
  }
}

// Where files were joined, any line may start with a mark, and an empty file adds another.
fn unmarked(line: [u8]) -> [u8] {
  var rest = line
  while rest.strip_prefix(byte_order_mark) is some(after) { rest = after }
  rest
}
