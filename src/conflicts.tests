// What an undo leaves when someone else's change touches her edits.
import io
import server/scenarios { power_loss, read_file, write_file }
import ./helpers { cancel_or_crash, file_of, files, say, start_listening, with_folder }

with scenarios

test "a moved line stays in its new file if they touch its old place" {
  is_crash = each(false, true)
  with_folder(() => {
    write_file("w/a", file_of("12345"))
    listener = start_listening()
    _ = say(listener, "partial open a then move line 3 to the end of sub/b")
    write_file("w/a", file_of("1T45"))
    replies = cancel_or_crash(listener, is_crash)

    expect files() == "1T45 xy3" and read_file("w/.dictate/rescued/1/a") == file_of("12345")
    if is_crash { return }
    expect replies.cut('\n').1
      == "conflict: did not undo move line 3 of a to go at the end of sub/b\ncanceled"
  })
}

type Number = Int where 1 <= it <= 6
type Extra = Int where 0 <= it <= 2

table File | path: Str | lines: Str {
  a        | "a"       | "123456789"
  b        | "sub/b"   | "rstuvwxyz"
  c        | "c"       | "cdefghijk"
}

type Order =
  | move(File, first: Number, Extra, to: File, after: Number)
  | delete(File, Number)
  | insert(File, after: Number)

type Orders = List<Order> where 1 <= it.size <= 5

fn spoken(order: Order) -> Text {
  match order {
    :move(file, first, extra, to, after) =>
      "open {file.path} then move lines {first} to {first + extra} after line {after} of {to.path}"
    :delete(file, line) => "open {file.path} then delete line {line}"
    :insert(file, after) => "open {file.path} then insert after line {after} n"
  }
}

fn File.letters(self) -> Text { (read_file("w/{@path}") else "").replace("\n", "") }

fn all_letters() -> Text { File.all.map(file => file.letters()).join(" ") }

test "whatever she moves and they rewrite, an undo takes no line out of all the files" (
  orders: Orders,
  is_crash: Bool,
) {
  set_time_limit(120s)
  (changed, at) = (each(File.all), each(0..7))
  with_folder(() => {
    for file in File.all { write_file("w/{file.path}", file_of(file.lines)) }
    listener = start_listening()
    _ = say(listener, "partial {orders.map(spoken).join(" then ")}")
    shown = changed.letters()
    if at >= shown.size { return }
    write_file("w/{changed.path}", file_of("{shown[..at]}T{shown[at + 1..]}"))
    before = all_letters()

    _ = cancel_or_crash(listener, is_crash)
    after = all_letters()
    expect before.bytes.filter(line => line != 'n' and not after.has(line)).utf8_lossy() == ""
  })
}

// Each has her keep some utterances, and then guess. ORDERS stands for the drawn ones.
const turn_guesses: List<Text> = [
  "final ORDERS, partial scratch that",
  "final ORDERS, final scratch that, partial redo that",
  "final ORDERS, final ORDERS, partial scratch that then scratch that",
  "final ORDERS, partial scratch that then open a then move lines 2 to 4 to the end of c",
  "final ORDERS, partial scratch that then redo that then ORDERS",
]

test "whatever she scratches and they rewrite, an undo takes no line out of all the files" (
  orders: Orders,
  is_crash: Bool,
  changed: File,
) {
  set_time_limit(120s)
  (script, at) = (each(turn_guesses), each(0..7))
  with_folder(() => {
    for file in File.all { write_file("w/{file.path}", file_of(file.lines)) }
    listener = start_listening()
    var kept = all_letters()
    for index, message in script.split_text(", ").list() {
      words = orders.map(spoken).join(" then ").replace(" n", " {"NOP"[index..index + 1]}")
      kept = all_letters()
      _ = say(listener, message.replace("ORDERS", words))
    }

    shown = changed.letters()
    if at >= shown.size { return }
    write_file("w/{changed.path}", file_of("{shown[..at]}T{shown[at + 1..]}"))
    needed = all_letters().bytes.filter(line => line == 'T' or kept.has(line))

    _ = cancel_or_crash(listener, is_crash)
    after = all_letters()
    expect needed.filter(line => not after.has(line)).utf8_lossy() == ""
  })
}

// Shows a guess, has them save a and sub/b, and cancels. Returns both files, those that got a copy,
// and how the line about each edit began. A recovery has to leave the same. Any `step` is kept
// first.
fn canceled(originals: Str, guess: Str, saved: Str, step: Str? = none) -> Text {
  var results = List<Text>(), outcomes = List<Text>()
  for is_crash in [false, true] {
    write_both(originals)
    listener = start_listening()
    if step is some(words) { _ = say(listener, "final open a then {words}") }
    _ = say(listener, "partial open a then {guess}")
    write_both(saved)
    replies = cancel_or_crash(listener, is_crash)
    power_loss()

    var result = files()
    for line in replies.lines() {
      if line.cut_text(" is in .dictate/").1 is some(path) {
        result.add(", {path}")
      } else if line.contains("undid ") or line.contains("undo ") {
        outcomes.push(line.cut_text(" line").0.cut('"').0.trim())
      }
    }

    results.push(result)
    io.remove_tree("w/.dictate")
  }

  expect results[0] == results[1]
  "{results[0]}; {outcomes.join(", ")}"
}

fn write_both(letters: Str) {
  (a, b) = letters.cut(' ')
  write_file("w/a", file_of(a))
  write_file("w/sub/b", file_of(b else ""))
}

const across = "move line 3 to the end of sub/b"

test "moved lines leave their new place only if they're back in their old one" {
  (guess, saved, expected): (Text, Str, Str) = each(
    (across, "1245 xyT", "12345 xyT, rescued/1/sub/b; conflict: only half undid move"),
    // Their version still has the line.
    ("{across} then insert at top n", "T12345 xy3", "T12345 xy, rescued/1/a; undid move"),
    // Nothing is taken out of their save of sub/b, so it needs no copy.
    (across, "1T45 Uxy3", "1T45 Uxy3, rescued/1/a; conflict: did not undo move"),
    (
      "{across} then open sub/b then delete line 1",
      "1T45 y3",
      "1T45 xy3, rescued/1/a; undid delete, conflict: did not undo move",
    ),
    (
      "{across} then open sub/b then delete line 2",
      "1T45 x3",
      "1T45 x3, rescued/1/a, rescued/2/sub/b; conflict: did not undo move",
    ),
    (
      "{across} then open sub/b then move line 3 to the top",
      "1T45 3xy",
      "1T45 3xy, rescued/1/a; conflict: did not undo move, conflict: did not undo move",
    ),
  )
  with_folder(() => { expect canceled("12345 xy", guess, saved) == expected })
}

test "each move is undone as far as their change allows, within a file or between two" {
  (originals, guess, saved, expected) = each(
    (
      "12345 xy",
      "move line 2 to the end",
      "T3452 xy",
      "T3452 xy, rescued/1/a; conflict: did not undo move",
    ),
    (
      "12345 xy",
      "move line 2 to the end",
      "1345T xy",
      "12345T xy, merged/a, rescued/1/a; conflict: only half undid move",
    ),
    // Of two equal lines, the one whose old place is clear goes back.
    (
      "1e234e5 xy",
      "move line 6 to the end of sub/b then move line 2 to the top of sub/b",
      "T2345 exye",
      "T234e5 exy, merged/a, rescued/1/a; conflict: did not undo move, undid move",
    ),
    // Line 2 stays where y was, so y can't go back either.
    (
      "12345 xy",
      "move line 2 to the end of sub/b then open sub/b then move line 2 to the end of a",
      "T345y x2",
      "T345y x2, rescued/1/a, rescued/2/sub/b; conflict: did not undo move, conflict: did not undo move",
    ),
    // A new line that only equals a missing one doesn't stay.
    (
      "12345 xy",
      "delete line 2 then insert at the end 2",
      "T3452 xy",
      "T345 xy, merged/a, rescued/1/a; undid insert",
    ),
  )
  with_folder(() => { expect canceled(originals, guess, saved) == expected })
}

test "the lines that a guessed scratch moves are undone as those of any move are" {
  (step, saved, expected): (Text, Str, Str) = each(
    (across, "1e234e5 xy", "1e34e5 xy2; undid scratch utterance 1"),
    (
      across,
      "1e234e5 xT",
      "1e234e5 xT, rescued/1/sub/b; conflict: did not undo scratch utterance 1",
    ),
    (
      across,
      "1eT34e5 xy",
      "1eT34e5 xy2, rescued/1/a; conflict: only half undid scratch utterance 1",
    ),
    ("{across} then delete line 6", "1e234eT xy", "1e34eT xy2, merged/a, rescued/1/a; "),
    // Of two equal lines, the one whose old place is clear goes back.
    (
      "move line 6 to the end of sub/b then move line 2 to the top of sub/b",
      "1e234e5 xT",
      "1234e5 exT, merged/sub/b, rescued/1/sub/b; conflict: did not undo scratch utterance 1",
    ),
    // A line that was deleted, and only equals a missing one, doesn't stay.
    ("delete line 3 then insert at the end 2", "1e234eT xy", "1e34eT xy, merged/a, rescued/1/a; "),
  )
  with_folder(() => {
    expect canceled("1e234e5 xy", "scratch that", saved, step) == expected
  })
}

test "a line that a scratch only took the ending from is still hers when it's then moved" {
  with_folder(() => {
    write_file("w/a", "1\n2\n3")
    listener = start_listening()
    _ = say(listener, "final open a then insert at the end n")
    _ = say(listener, "partial scratch that then move line 3 to the end of sub/b")
    write_file("w/a", "1\nT")
    _ = say(listener, "cancel")
    expect files() == "1T xy3"
  })
}

test "a moved line stays though it has another ending or a byte-order mark in its new file" {
  (target, shown) = each(("x\r\n", "1\r\nx\r\n"), ("\u{feff}x", "\u{feff}1\nx"))
  with_folder(() => {
    write_file("w/sub/b", target)
    listener = start_listening()
    _ = say(listener, "partial open a then move line 1 to the top of sub/b")
    write_file("w/a", file_of("T34"))
    _ = say(listener, "cancel")
    expect read_file("w/sub/b") == shown
  })
}

test "the rest of the utterance can't use a file that was left with moved lines" {
  with_folder(() => {
    listener = start_listening()
    _ = say(listener, "partial open a then move line 1 to the top of sub/b")
    write_file("w/a", file_of("T34"))
    expect say(listener, "final open sub/b then delete line 1")
      .ends_with("refused: a conflict left moved lines in sub/b")
    expect files() == "T34 1xy"
  })
}

test "a conflict doesn't keep an edit that they never touched" {
  is_crash = each(false, true)
  with_folder(() => {
    write_file("w/a", file_of("123456789"))
    listener = start_listening()
    _ = say(listener, "partial open a then delete line 2 then insert at the end x")
    write_file("w/a", file_of("13456789X"))
    replies = cancel_or_crash(listener, is_crash)

    expect files() == "123456789X xy"
    expect read_file("w/.dictate/rescued/1/a") == file_of("123456789")
    expect read_file("w/.dictate/merged/a") == file_of("13456789X")
    expect replies.starts_with("""
      merged: someone else changed a, and what they saved is in .dictate/merged/a
      conflict: a may still hold part of a guess, and its earlier text is in .dictate/rescued/1/a
      {if is_crash { "last kept" } else { "undid delete line 2 of a\ncanceled" }}
      """)
  })
}

test "whatever else she did is undone, if they touch just a line that she added apart from it" (
  orders: Orders,
  changed: File,
  is_crash: Bool,
) {
  with_folder(() => {
    for file in File.all {
      write_file("w/{file.path}", file_of("{file.lines}ABCDEFGHIJKLMNOP"))
    }

    expected = File.all.map(file => "{file.letters()}{if file == changed { "T" } else { "" }}")
    listener = start_listening()
    others = orders.map(spoken).join(" then ")
    _ = say(listener, "partial open {changed.path} then insert at the end Z then {others}")
    write_file("w/{changed.path}", file_of(changed.letters().replace("Z", "T")))

    _ = cancel_or_crash(listener, is_crash)
    expect all_letters() == expected.join(" ")
  })
}
