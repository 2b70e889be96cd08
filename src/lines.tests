fn lines_of(text: Str) -> List<Text> { Lines.of(text).map(line => line.utf8_lossy()) }

test lines_of {
  ""               => []
  "a"              => ["a"]
  "a\nb\r\nc\rd\r" => ["a", "b", "c", "d"]
  "\r\r\n\n\r"     => ["", "", "", ""]
}
