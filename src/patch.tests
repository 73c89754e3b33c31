table Piece | text: Str {
  a         | "a\n"
  b         | "bb\r\n"
  blank     | "\n"
  unended   | "a"
}

fn text_of(pieces: [Piece]) -> Text { pieces.map(piece => piece.text).join("") }

test "a comparison turns one version into the other" (before: List<Piece>, after: List<Piece>) {
  (base, edited) = (text_of(before), text_of(after))
  expect apply(base, compare(base, edited).hunks) == edited.bytes
}

test "hunks that don't fit are refused" {
  second = Hunk { at: 2, removed: "2\n".bytes, added: [] }
  expect apply("1\n2\n", [second]) == "1\n".bytes
  expect apply(each("1\nA\n", "1\n"), [second]) is none
  expect apply("1\n2\n", [second, second]) is none
}
