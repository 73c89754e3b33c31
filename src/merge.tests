import ./helpers { file_of }
import ./tracked { Tracked }

// The guess is taken to have made the smallest change that gives `shown`.
fn undone_bytes(original: Str, shown: Str, found: Str) -> List<u8>? {
  without_provisional(original, shown, compare(shown, original), found)?.original
}

fn undone(original: Str, shown: Str, found: Str) -> Text? {
  merged = try undone_bytes(file_of(original), file_of(shown), file_of(found))
  merged.utf8_lossy().replace("\n", "")
}

test "their changes stay, and ours go" {
  expect undone("1234", "12x34", "12x34") == "1234"
  expect undone("1234", "12x34", "A12x3B") == "A123B"
  expect undone("1234", "134", "134A") == "1234A"
  expect undone("1234", "1234x", "1234xA") == "1234A"
  expect undone("1234", "12x34", "1AxB4") == "1AB4"
  expect undone("123456", "234156", "23415") == "12345"
}

test "a version that never had our edits is left as it is" {
  expect undone("1234", "134", "1234") == "1234"
  expect undone("1234", "134", "123A") == "123A"
  expect undone("1234", "x1234", "123A") == "123A"
  expect undone("1234", "1234", "AB") == "AB"
}

test "a version with our new line in it did have our edits, however like the original it is" {
  expect undone("0123456789", "0178ba234569", "01234578ba69") is none
}

test "changes to the lines that we touched can't be told from ours" {
  expect undone("1234", "12x34", "12A34") is none
  expect undone("1234", "134", "1A34") is none
  expect undone("1234", "234", "AB") is none
  expect undone("1234", "234", "") is none
}

test "one of several equal lines isn't removed or restored twice" {
  expect undone("1aa23", "1aaa23", "1aa2B") == "1aa2B"
  expect undone("1aaa23", "1aa23", "B1aaa23") == "B1aaa23"
}

test "if they remove one of the equal lines around our deletion, there's no telling which" {
  expect undone("aa1aa", "aaaa", "aaa") is none
}

test "they can add a line beside its equal of ours, unless it matters which is whose" {
  expect undone("12", "x12", "xAx12") is none
  expect undone("12", "12x", "12xxA") == "12xA"
}

test "two lines are never run together" {
  expect undone_bytes("1\n2\n3\n", "1\n2\n3\nx\n", "1\n2\nA") is none
  expect undone_bytes("1\n2", "0\n1\n2\n", "0\n1\n2\nA\n") is none
  expect in_sequence("1\n", "1\nA", "1\nB\n") is none
  expect undone_bytes("1\n2", "1\n2\nx", "A\n1\n2\nx") == "A\n1\n2".bytes
}

fn joined(base: Str, earlier: Str, later: Str) -> Text? {
  merged = try in_sequence(file_of(base), file_of(earlier), file_of(later))
  merged.utf8_lossy().replace("\n", "")
}

test joined {
  "12", "12A", "12"   => "12A"
  "12", "12A", "12B"  => "12AB"
  "12", "12A", "12AB" => "12AB"
  "12", "A2", "1B"    => "AB"
  "12", "1A", "1B"    => none
}

type Change = insert(at: u8) | delete(at: u8)
type Changes = List<Change> where it.size <= 4

// Each inserted line is a new letter, counting from `first_letter`.
fn changed(letters: Str, changes: Changes, first_letter: u8) -> Text {
  var lines = copy letters.bytes
  for index, change in changes {
    match change {
      :insert(at) => lines.insert(Int(at) % (lines.size + 1), first_letter + u8(index))
      :delete(at) => if not lines.is_empty() { lines.remove(Int(at) % lines.size) }
    }
  }

  lines.utf8_lossy()
}

test "whatever both sides do, a merge has all of their changes and none of ours" (
  ours: Changes,
  theirs: Changes,
  is_stale: Bool,
) {
  original = "0123456789"
  shown = changed(original, ours, 'a')
  loaded = if is_stale { copy original } else { shown }
  found = changed(loaded, theirs, 'A')
  result = undone(original, shown, found) else return

  expect result.bytes.filter(line => found.has(line))
    == found.bytes.filter(line => not (line is 'a'..='z'))
  for line in original.bytes {
    // If an editor deleted a line that we had deleted too, nothing shows that it did.
    if is_stale and not shown.has(line) and not found.has(line) { continue }
    is_deleted_by_them = loaded.has(line) and not found.has(line)
    expect result.bytes.count(each => each == line) == if is_deleted_by_them { 0 } else { 1 }
  }
}

test "among equal lines, an editor that never saw our edit keeps just what it saved" {
  // These are all the files of up to four lines that are each a or b.
  var versions: List<Text> = [""]
  for index in 0..15 {
    versions.append([versions[index] + "a", versions[index] + "b"])
  }

  for longer in versions {
    for at in 0..longer.size {
      shorter = longer[..at] + longer[at + 1..]
      for (original, shown) in [(longer, shorter), (shorter, longer)] {
        for found in ["Z{original}", "{original}Z"] {
          expect (undone(original, shown, found) else found) == found
        }
      }
    }
  }
}

type Count = Int where 1 <= it <= 4
type Edit = insert(at: u8) | delete(at: u8, Count) | move(at: u8, Count, to: u8)
type Edits = List<Edit> where 1 <= it.size <= 3

// An edit that inserts a line takes the one at its own index in `new_letters`.
fn guessed(original: Str, edits: Edits, new_letters: Str) -> Tracked {
  var file = Tracked(original)
  for index, step in edits {
    size = file.letters().size
    match step {
      :insert(at) => file.insert(Int(at) % (size + 1), new_letters[index])
      :delete(at, count) | :move(at, count, _) => if size > 0 {
        cut = file.cut(Int(at) % size, min(count, size - Int(at) % size))
        if step is :move(_, _, to) { file.paste(Int(to) % (size - cut.size + 1), cut) }
      }
    }
  }

  file.show()
  file
}

fn as_journaled(guess: Tracked) -> Separated {
  original = file_of(guess.without_hers())
  undo = patch.undoing(original, file_of(guess.letters()), guess.origins())
  Separated { original: original.bytes, undo }
}

fn Separated.after(self, shown: Str, found: Str) -> Separated? {
  without_provisional(@original, file_of(shown), @undo, file_of(found))
}

fn Separated.letters(self) -> Text { @original.utf8_lossy().replace("\n", "") }

fn with_changes(take file: Tracked, changes: Changes, first_letter: u8) -> Tracked {
  for index, change in changes {
    size = file.letters().size
    match change {
      :insert(at) => file.add(Int(at) % (size + 1), first_letter + u8(index))
      :delete(at) => if size > 0 { file.remove(Int(at) % size) }
    }
  }

  file
}

const distinct_lines = "0123456789klmnopqrstuvwxyz"

test "a guess is undone exactly, through several of their saves, until one collides with it" (
  ours: Edits,
  saves: (Changes, Changes),
) {
  var file = guessed(distinct_lines, ours, "abc"), journaled = as_journaled(file)
  for (changes, first_letter) in [(saves.0, u8('A')), (saves.1, u8('K'))] {
    shown = file.letters()
    file = with_changes(file, changes, first_letter)
    merged = journaled.after(shown, file.letters())
    if file.has_collision() {
      // If they took out all of her edits themselves, there's nothing to report.
      expect merged is none or merged?.letters() == file.letters() == file.without_hers()
      return
    }

    expect merged?.letters() == file.without_hers()
    journaled = merged else return
    file.accept_theirs()
  }
}

test "in a conflict, just the edits that their change doesn't touch are undone" (
  ours: Edits,
  theirs: Changes,
) {
  guess = guessed(distinct_lines, ours, "abc")
  file = with_changes(guess, theirs, 'A')
  (original, shown) = (file_of(distinct_lines), file_of(guess.letters()))
  found = file_of(file.letters())
  rest = without_untouched(original, shown, as_journaled(guess).undo, found)
  is_stale = distance(original, found) < distance(shown, found)
  left = file.patches().filter(each => is_stale or file.is_touched(each))
  expect rest.letters() == file.leaving(left) and rest.left.size == left.size
}

fn salvaged(original: Str, shown: Str, found: Str) -> Text {
  without_untouched(original, shown, compare(shown, original), found).original.utf8_lossy()
}

test "an edit that's in doubt, or would run two lines together, doesn't hold up the others" {
  expect salvaged(file_of("1234"), file_of("x124"), file_of("xAx124")) == file_of("xAx1234")
  expect salvaged("1\n2\n3\n", "n\n1\n2\n3\nx\n", "n\n1\n2\n3\nA") == "1\n2\n3\nA"
  expect salvaged("1\n2", "0\n1\n2\n", "0\n1\n2\nA\n") == "1\n2\nA\n"
}

test "lines that they move stay where they put them" (ours: Edits, at: u8, count: Count, to: u8) {
  expect_move_stays(ours, at, count, to)
}

test "a move of theirs that nearly takes hers back is left as they saved it" {
  expect_move_stays([:move(14, 4, 17)], at: 15, count: 2, to: 19)
}

test "it's no conflict if it doesn't matter which version they started from" {
  guess = guessed("aaabaa", [:move(0, 1, 4)], "")
  expect as_journaled(guess).after("aabaaa", "aaaaa")?.letters() == "aaaaa"
}

fn expect_move_stays(ours: Edits, at: u8, count: Count, to: u8) {
  guess = guessed(distinct_lines, ours, "abc")
  shown = guess.letters()
  (start, target) = (Int(at) % (shown.size - count + 1), Int(to) % (shown.size - count + 1))
  var file = copy guess
  for _ in 0..count { file.remove(start) }
  for index in 0..count { file.add(target + index, shown[start + index]) }
  if file.has_collision() { return }

  merged = as_journaled(guess).after(shown, file.letters())?.letters()
  if merged == file.without_hers() { return }

  // Otherwise they moved lines past one of her edits, which is the same as moving that. It's a
  // conflict, unless the file is now more like the original, and is left as they saved it.
  var other_way = copy guess
  for _ in 0..(start - target).abs() + count { other_way.remove(min(start, target)) }
  expect other_way.has_collision()
  if merged is none { return }
  found = file_of(file.letters())
  expect merged == file.letters()
  expect distance(file_of(distinct_lines), found) < distance(file_of(shown), found)
}

test "an editor that never saw a guess conflicts with it only by changing the same part" (
  ours: Edits,
  theirs: Changes,
) {
  guess = guessed(distinct_lines, ours, "abc")
  saved = with_changes(guess.unseen(), theirs, 'A')
  if saved.has_collision() { return }
  expect as_journaled(guess).after(guess.letters(), saved.letters())?.letters() == saved.letters()
}

test "two changes on either side of a swap are joined, each in its place" (
  first: Changes,
  second: Changes,
  saw_first: Bool,
) {
  (top, bottom) = (changed("01234", first, 'a'), changed("56789", second, 'A'))
  later = "{if saw_first { top } else { "01234" }}-{bottom}"
  expect joined("01234-56789", "{top}-56789", later) == "{top}-{bottom}"
}

// One way in which they may have changed the file. `undone` is none if it collides with the guess.
data History { places: Size, undone: Text? }

// For each version that they could save after at most two changes, lists the shortest ways to it.
fn histories(guess: Tracked) -> Map<Text, List<History>> {
  var all = Map<Text, List<History>>()
  var fresh: List<Tracked> = [guess]
  var stale: List<Tracked> = [guess.unseen()]
  for change_count in 0..=2 {
    if change_count > 0 {
      (fresh, stale) = (fresh.flat_map(next_versions), stale.flat_map(next_versions))
    }

    shorter = Set.of(all.keys())
    for index, file in fresh + stale {
      found = file.letters()
      if shorter.has(found) { continue }
      undone = if index < fresh.size { undone_in_model(file) } else { left_in_model(file, guess) }
      all.get_or_insert(found, []).push(History { places: file.places_changed(), undone })
    }
  }

  all
}

fn undone_in_model(file: Tracked) -> Text? {
  if file.has_collision() { none } else { file.without_hers() }
}

// If an editor never saw the guess but has a line that's new in it, that may be hers after all.
fn left_in_model(stale: Tracked, guess: Tracked) -> Text? {
  (original, shown, found) = (guess.without_hers(), guess.letters(), stale.letters())
  has_her_line = found.bytes.any(line => shown.has(line) and not original.has(line))
  if stale.has_collision() or has_her_line { none } else { found }
}

fn next_versions(file: Tracked) -> List<Tracked> {
  var versions = List<Tracked>()
  for at in 0..=file.letters().size {
    versions.push(with_changes(file, [:delete(u8(at))], 'a'))
    for letter in "abcZ".bytes { versions.push(with_changes(file, [:insert(u8(at))], letter)) }
  }

  versions
}

type Repeated = a | b | c
type RepeatedLines = List<Repeated> where it.size <= 8

test "among equal lines, an undo follows the shortest ways to what they saved" (
  lines: RepeatedLines,
  ours: Edits,
) {
  set_time_limit(120s)
  guess = guessed(lines.map(line => line.name).join(""), ours, "aba")
  journaled = as_journaled(guess)
  for found, possible in histories(guess) {
    merged = journaled.after(guess.letters(), found)?.letters()

    // It's undone if every way gives the same, and it never gives what none of them does.
    first = possible[0].undone
    if first is not none and possible.all(way => way.undone == first) { expect merged == first }
    if merged is none { continue }
    expect possible.any(way => way.undone == merged)

    // Nor does it choose between two ways of changing a single place.
    expect possible.all(way => way.places > 1 or way.undone is none or way.undone == merged)
  }
}
