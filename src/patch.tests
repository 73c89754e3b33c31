table Piece | text: Str {
  a         | "a\n"
  b         | "bb\r\n"
  blank     | "\n"
  unended   | "a"
}

fn text_of(pieces: [Piece]) -> Text { pieces.map(piece => piece.text).join("") }

test "a comparison turns one version into the other" (before: List<Piece>, after: List<Piece>) {
  (base, edited) = (text_of(before), text_of(after))
  expect apply(base, compare(base, edited)) == edited.bytes
  expect apply(edited, inverted(compare(base, edited))) == base.bytes
}

fn starts_of(base: Str, edited: Str) -> Text {
  changes(base, edited).map(change => "{change.earliest} to {change.latest}").join(", ")
}

test starts_of {
  "1\na\na\na\n2\n", "1\na\na\n2\n" => "2 to 6"
  "a\n2\n", "a\nZ\na\n2\n"          => "0 to 2"
  "a\na\na\n", "a\nZ\na\n"          => "2 to 2"
  "ba\nab\n", "ba\na\nab\n"         => "3 to 3"
  "1\n2\na\n3\n", "2\na\na\n3\n"    => "0 to 0, 4 to 6"
}

test "hunks that don't fit are refused" {
  second = Hunk { at: 2, removed: "2\n".bytes, added: [] }
  expect apply("1\n2\n", [second]) == "1\n".bytes
  expect apply(each("1\nA\n", "1\n"), [second]) is none
  expect apply("1\n2\n", [second, second]) is none
}

fn undo_of(original: Str, edited: Str, origins: [Size?]) -> Text {
  undoing(original, edited, origins)
    .map(hunk => "{hunk.at}-{hunk.removed.utf8_lossy()}+{hunk.added.utf8_lossy()}")
    .join(" ")
}

test undo_of {
  "a\na\n", "a\n", [0]                      => "2-+a\n"
  "a\na\n", "a\n", [1]                      => "0-+a\n"
  "1\n2\n3\n", "3\n1\n2\n", [2, none, none] => "0-+1\n2\n 2-1\n2\n+"
  "1\n2\n3\n", "1\nn\n3\n", [0, none, 2]    => "2-n\n+2\n"
  "1\n2\n", "1\n2\n", [none, 1]             => ""
  "1\n2", "1\n2\nn", [0, 1, none]           => "3-\nn+"
  "\u{feff}1\n", "\u{feff}", []             => "3-+1\n"
}
