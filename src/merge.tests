// Each character stands for a line.
fn file_of(letters: Str) -> Text { letters.char_list().map(letter => "{letter}\n").join("") }

// The guess is taken to have made the smallest change that gives `shown`.
fn undone_bytes(original: Str, shown: Str, found: Str) -> List<u8>? {
  without_provisional(original, shown, compare(shown, original).hunks, found)?.original
}

fn undone(original: Str, shown: Str, found: Str) -> Text? {
  merged = try undone_bytes(file_of(original), file_of(shown), file_of(found))
  merged.utf8_lossy().replace("\n", "")
}

test "their changes stay, and ours go" {
  expect undone("1234", "12x34", "12x34") == "1234"
  expect undone("1234", "12x34", "A12x3B") == "A123B"
  expect undone("1234", "134", "134A") == "1234A"
  expect undone("1234", "1234x", "1234xA") == "1234A"
  expect undone("1234", "12x34", "1AxB4") == "1AB4"
  expect undone("123456", "234156", "23415") == "12345"
}

test "a version that never had our edits is left as it is" {
  expect undone("1234", "134", "1234") == "1234"
  expect undone("1234", "134", "123A") == "123A"
  expect undone("1234", "x1234", "123A") == "123A"
  expect undone("1234", "1234", "AB") == "AB"
}

test "changes to the lines that we touched can't be told from ours" {
  expect undone("1234", "12x34", "12A34") is none
  expect undone("1234", "134", "1A34") is none
  expect undone("1234", "234", "AB") is none
  expect undone("1234", "234", "") is none
}

test "one of several equal lines isn't removed or restored twice" {
  expect undone("1aa23", "1aaa23", "1aa2B") == "1aa2B"
  expect undone("1aaa23", "1aa23", "B1aaa23") == "B1aaa23"
}

test "if they remove one of the equal lines around our deletion, there's no telling which" {
  expect undone("aa1aa", "aaaa", "aaa") is none
}

test "they can add a line beside its equal of ours" {
  expect undone("12", "12x", "12xxA") == "12xA"
}

test "two lines are never run together" {
  expect undone_bytes("1\n2\n3\n", "1\n2\n3\nx\n", "1\n2\nA") is none
  expect undone_bytes("1\n2", "0\n1\n2\n", "0\n1\n2\nA\n") is none
  expect in_sequence("1\n", "1\nA", "1\nB\n") is none
  expect undone_bytes("1\n2", "1\n2\nx", "A\n1\n2\nx") == "A\n1\n2".bytes
}

fn joined(base: Str, earlier: Str, later: Str) -> Text? {
  merged = try in_sequence(file_of(base), file_of(earlier), file_of(later))
  merged.utf8_lossy().replace("\n", "")
}

test joined {
  "12", "12A", "12"   => "12A"
  "12", "12A", "12B"  => "12AB"
  "12", "12A", "12AB" => "12AB"
  "12", "A2", "1B"    => "AB"
  "12", "1A", "1B"    => none
}

type Change = insert(at: u8) | delete(at: u8)
type Changes = List<Change> where it.size <= 4

// Each inserted line is a new letter, counting from `first_letter`.
fn changed(letters: Str, changes: Changes, first_letter: u8) -> Text {
  var lines = copy letters.bytes
  for index, change in changes {
    match change {
      :insert(at) => lines.insert(Int(at) % (lines.size + 1), first_letter + u8(index))
      :delete(at) => if not lines.is_empty() { lines.remove(Int(at) % lines.size) }
    }
  }

  lines.utf8_lossy()
}

test "whatever both sides do, a merge has all of their changes and none of ours" (
  ours: Changes,
  theirs: Changes,
  is_stale: Bool,
) {
  original = "0123456789"
  shown = changed(original, ours, 'a')
  loaded = if is_stale { copy original } else { shown }
  found = changed(loaded, theirs, 'A')
  result = undone(original, shown, found) else return

  expect result.bytes.filter(line => found.has(line))
    == found.bytes.filter(line => not (line is 'a'..='z'))
  for line in original.bytes {
    // If an editor deleted a line that we had deleted too, nothing shows that it did.
    if is_stale and not shown.has(line) and not found.has(line) { continue }
    is_deleted_by_them = loaded.has(line) and not found.has(line)
    expect result.bytes.count(each => each == line) == if is_deleted_by_them { 0 } else { 1 }
  }
}

test "among equal lines, an editor that never saw our edit keeps just what it saved" {
  // These are all the files of up to four lines that are each a or b.
  var versions: List<Text> = [""]
  for index in 0..15 {
    versions.append([versions[index] + "a", versions[index] + "b"])
  }

  for longer in versions {
    for at in 0..longer.size {
      shorter = longer[..at] + longer[at + 1..]
      for (original, shown) in [(longer, shorter), (shorter, longer)] {
        for found in ["Z{original}", "{original}Z"] {
          expect (undone(original, shown, found) else found) == found
        }
      }
    }
  }
}
