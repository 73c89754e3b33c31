table Piece | text: Str {
  letter    | "a"
  lf        | "\n"
  cr        | "\r"
  crlf      | "\r\n"
  mark      | "\u{feff}"
}

fn round_trip(contents: [u8]) -> List<u8> {
  document = parse(contents)
  document.layout.render(document.lines)
}

test "any mix of line endings is written back as it was" (pieces: List<Piece>) {
  contents = pieces.map(piece => piece.text).join("")
  expect round_trip(contents) == contents.bytes
}

test "any bytes are written back as they were" (contents: List<u8>) {
  expect round_trip(contents) == contents
}

fn with_first_and_last(contents: Str, added: Str) -> Text {
  Document { layout, lines } = parse(contents)
  line = Line { text: added.bytes }
  layout.render([line] + lines + [line]).utf8_lossy()
}

test with_first_and_last {
  "", "x"            => "x\nx\n"
  "a\n", "x"         => "x\na\nx\n"
  "a", "x"           => "x\na\nx"
  "a", ""            => "\na\n\n"
  "a\r\n", "x"       => "x\r\na\r\nx\r\n"
  "a\r\nb\n", "x"    => "x\na\r\nb\nx\n"
  "\u{feff}a\n", "x" => "\u{feff}x\na\nx\n"
}
