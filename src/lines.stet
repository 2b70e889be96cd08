// The input's lines. LF, CR LF and a lone CR each end one, and the last needs no end.

const line_ends = ascii_set("\n\r")

pub type Lines { rest: [u8] }

pub fn Lines.of(source: [u8]) -> Lines { Lines { rest: source } }

pub Lines is Iterator {
  fn next(edit self) -> [u8]? {
    text = @rest
    if text.is_empty() { return none }
    (line, after) = text.cut_in(line_ends)
    @rest = text[line.size..].strip_prefix("\r\n") else after else []
    line
  }
}
