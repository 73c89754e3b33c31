// Scratching and redoing steps in files that someone else changes.
import io
import server/scenarios { power_loss, write_file }
import ./helpers {
  expect_dialogue, file_of, letters_in, merged_a, say, start_listening, with_folder,
}
import ./tracked { Tracked }

with scenarios

test "a step is scratched around their change, and not at all while they touch it" {
  with_folder(() => {
    write_file("w/a", file_of("12345678"))
    write_file("w/b", file_of("vwxyz"))
    expect_dialogue("""
      last kept: nothing
      ready
      > final open a then move line 5 to the end of b
      did move line 5 of a to go at the end of b
      kept utterance 1
      """)
    expect letters_in("a") == "1234678" and letters_in("b") == "vwxyz5"

    write_file("w/b", file_of("vwxyzU"))
    expect_dialogue("""
      last kept: utterance 1, "open a then move line 5 to the end of b"
      open file: a
      ready
      > partial scratch that
      showing 0 edits, waiting: someone else changed what utterance 1 did to b
      > final scratch that
      refused: someone else changed what utterance 1 did to b
      > final delete line 8
      refused: a has 7 lines, so there is no line 8
      """)
    expect letters_in("a") == "1234678" and letters_in("b") == "vwxyzU"

    write_file("w/a", file_of("T1234678"))
    write_file("w/b", file_of("vwxyz5"))
    expect_dialogue("""
      last kept: utterance 1, "open a then move line 5 to the end of b"
      open file: a
      ready
      > final scratch that
      merged: someone else changed a, and what they saved is in .dictate/merged/a
      did scratch utterance 1
      kept utterance 2
      > final redo that
      did redo utterance 1
      kept utterance 3
      > final scratch that
      did scratch utterance 1
      kept utterance 4
      > final delete line 10
      refused: a has 9 lines, so there is no line 10
      """)
    expect letters_in("a") == "T12345678" and letters_in("b") == "vwxyz"
  })
}

test "a step is reversed wherever its lines now are, unless they touched it or did that themselves" {
  (direction, saved, expected): (Str, Str, Str?) = each(
    ("scratch", "TU134567n89", "TU123456789"),
    ("scratch", "13456Tn89", "123456T89"),
    ("scratch", "134567nT89", "1234567T89"),
    ("scratch", "134567N89", none),
    ("scratch", "1T4567n89", none),
    ("scratch", "123456789", none),
    ("scratch", "123456789T", none),
    ("scratch", "1234567n89", none),
    ("redo", "12346789T", "13467n89T"),
    ("redo", "1T3456789", none),
    ("redo", "1234567T89", none),
    ("redo", "134567n89", none),
    ("redo", "134567n89T", none),
  )
  with_folder(() => {
    write_file("w/a", file_of("123456789"))
    listener = start_listening()
    _ = say(listener, "final open a then insert after line 7 n then delete line 2")
    if direction == "redo" { _ = say(listener, "final scratch that") }
    write_file("w/a", file_of(saved))

    replies = say(listener, "final {direction} that")
    expect letters_in("a") == (expected else saved) and not io.exists("w/.dictate/rescued")
    if expected is none {
      expect replies == "refused: someone else changed what utterance 1 did to a"
      expect not io.exists("w/.dictate/merged")
    } else {
      expect replies.starts_with("{merged_a}\ndid {direction} utterance 1\nkept")
      expect letters_in(".dictate/merged/a") == saved
    }
  })
}

test "the first file that's missing or touched is named, and nothing is half scratched" {
  (removed, touched): (Path, Path) = each(("w/Z", "w/a"), ("w/a", "w/Z"))
  with_folder(() => {
    write_file("w/Z", file_of("z"))
    listener = start_listening()
    _ = say(listener, "final open a then move line 1 to the end of Z")
    _ = say(listener, "final open sub/b then delete line 1")
    io.remove(removed)
    io.save(touched, file_of("T"))
    expect say(listener, "final scratch that then scratch that")
      == "refused: someone else changed what utterance 1 did to Z"
    expect letters_in("sub/b") == "y" and not io.exists(removed)
  })
}

// Takes steps that are each a message, a restart or a save. Returns the file, the merged copy, and
// which of the steps reported one.
fn after(script: Str) -> Text {
  write_file("w/a", file_of("123456"))
  var listener = start_listening(), reports = ""
  for _ in 0..2 { _ = say(listener, "final open a then delete line 1") }
  for index, step in script.split_text(", ").list() {
    if step.strip_prefix("save ") is some(letters) {
      write_file("w/a", file_of(letters))
    } else if step == "restart" {
      power_loss()
      listener = start_listening()
    } else if step == "tidy" {
      io.remove_tree("w/.dictate/merged")
    } else {
      message = step.replace("scratch", "scratch that").replace("redo", "redo that")
      reports.add(" {index}".repeat(say(listener, message).count(merged_a)))
    }
  }

  "{letters_in("a")} {letters_in(".dictate/merged/a")}{reports}"
}

test "a save is copied and reported once, and nothing that's made from it replaces the copy" {
  (script, expected) = each(
    ("save 3456T, partial scratch, partial scratch, final scratch", "23456T 3456T 1"),
    ("save 3456T, final scratch then scratch", "123456T 3456T 1"),
    ("save 3456T, final scratch, restart, final scratch", "123456T 3456T 1"),
    ("save 3456T, final scratch then redo, final scratch, final scratch", "123456T 3456T 1"),
    ("save 3456T, final scratch then delete line 3, final scratch then scratch", "123456T 3456T 1"),
    ("save 3456T, final scratch, save 23456U, final scratch", "123456U 23456U 1 3"),
    ("save 3456T, partial scratch, cancel, final scratch", "23456T 3456T 1 3"),
    ("save 3456T, partial scratch, restart, final scratch", "23456T 3456T 1 3"),
    ("save 3456T, final scratch, tidy, final scratch", "123456T 23456T 1 3"),
    // They save between two steps.
    ("save 3456T, final delete line 3, final scratch, final scratch", "23456T 3456T 3"),
    ("save 3456T, final delete line 3, final scratch then scratch", "23456T 3456T 2"),
    // They save during the guess, in an editor that has seen it or in one that hasn't.
    ("partial scratch, save 23456T, final scratch", "23456T 23456T 2"),
    ("partial scratch, save 23456T, cancel, restart, final scratch", "23456T 23456T 2"),
    ("partial scratch, save 3456T, final scratch", "23456T 3456T 2"),
  )
  with_folder(() => { expect after(script) == expected })
}

type Line = Int where 1 <= it <= 12
type Order = insert(after: Line) | delete(Line) | move(Line, below: Line)
type Orders = List<Order> where 1 <= it.size <= 3
type Save = List<(Line, Bool)> where it.size <= 2

// Carries out an order in the model, and returns its words.
fn follow(edit file: Tracked, order: Order, letter: u8) -> Text {
  match order {
    :insert(after) => {
      file.insert(after, letter)
      "insert after line {after} {Char(letter)}"
    }
    :delete(line) => {
      _ = file.cut(line - 1, 2)
      "delete lines {line} to {line + 1}"
    }
    :move(line, below) => {
      moved = file.cut(line - 1, 1)
      file.paste(line + below - 1, moved)
      "move line {line} after line {line + below}"
    }
  }
}

test "whatever she did and they changed, it's reversed around that unless they touched it" (
  orders: Orders,
  save: Save,
) {
  direction = each("scratch", "redo")
  with_folder(() => {
    var file = Tracked("0123456789defghijklmnopqrstuvwxyz"), words = "final open a"
    write_file("w/a", file_of(file.letters()))
    for index, order in orders {
      words.add(" then {follow(edit file, order, 'a' + u8(index))}")
    }

    file.show()
    if file.letters() == file.original() { return }
    listener = start_listening()
    _ = say(listener, words)
    if direction == "redo" {
      _ = say(listener, "final scratch that")
      file = file.unseen()
    }

    for index, (line, is_added) in save {
      if is_added { file.add(line - 1, 'A' + u8(index)) } else { file.remove(line - 1) }
    }

    saved = file.letters()
    write_file("w/a", file_of(saved))
    replies = say(listener, "final {direction} that")
    if file.has_collision() {
      expect replies == "refused: someone else changed what utterance 1 did to a"
    } else {
      expect letters_in("a") == file.without_hers()
      expect letters_in(".dictate/merged/a")
        == if saved == file.shown() { "missing" } else { saved }
      _ = say(listener, if direction == "redo" { "final scratch that" } else { "final redo that" })
    }

    expect letters_in("a") == saved
  })
}
