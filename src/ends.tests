// Edits at the top of a file that has a byte-order mark, or the end of one with no last ending.
import server/scenarios { power_loss, read_file, run_command, write_file }
import ./helpers { expect_dialogue, say, start_listening, with_folder }

with scenarios

const merged_a = "merged: someone else changed a, and what they saved is in .dictate/merged/a"
const merged_b = "merged: someone else changed b, and what they saved is in .dictate/merged/b"

// Each has a file, her words, their save, and what it's to be without her edit.
const near_misses: List<(Text, Text, Text, Text)> = [
  ("1\n2\n3\n4\n5", "delete line 5", "1\n2\nT\n4", "1\n2\nT\n4\n5"),
  ("1\n2\n3\n4\n5", "insert at the end x", "1\n2\n3\nT\n5\nx", "1\n2\n3\nT\n5"),
  ("\u{feff}1\n2\n3\n", "delete line 1", "\u{feff}2\nT\n", "\u{feff}1\n2\nT\n"),
  ("\u{feff}1\n2\n3\n", "insert at the top x", "\u{feff}x\n1\nT\n3\n", "\u{feff}1\nT\n3\n"),
]

test "a guess at either end is undone around a change that doesn't touch it" {
  ((original, words, saved, expected), is_crash) = (each(near_misses), each(false, true))
  with_folder(() => {
    write_file("w/a", original)
    listener = start_listening()
    _ = say(listener, "partial open a then {words}")
    write_file("w/a", saved)
    if is_crash { power_loss() }
    replies = if is_crash { run_command("recover w").stdout } else { say(listener, "cancel") }
    expect read_file("w/a") == expected
    expect replies.starts_with("{merged_a}\n{if is_crash { "last kept" } else { "undid" }}")
  })
}

test "a deleted last line is scratched and redone around their change" {
  with_folder(() => {
    write_file("w/a", "1\n2\n3\n4\n5")
    _ = run_command("listen w", input: "final open a then delete line 5\n")
    write_file("w/a", "1\n2\nT\n4")
    expect_dialogue("""
      last kept: utterance 1, "open a then delete line 5"
      open file: a
      ready
      > final scratch that
      {merged_a}
      did scratch utterance 1
      kept utterance 2
      > final delete line 6
      refused: a has 5 lines, so there is no line 6
      > final redo that
      did redo utterance 1
      kept utterance 3
      > final delete line 5
      refused: a has 4 lines, so there is no line 5
      """)
    expect read_file("w/a") == "1\n2\nT\n4"
  })
}

test "edits just after a byte-order mark are scratched around their changes" {
  with_folder(() => {
    write_file("w/a", "\u{feff}1\n2\n3\n4\n5\n")
    write_file("w/b", "\u{feff}1\r\n2\r\n3\r\n4\r\n5\r\n")
    input = "final open a then delete line 1\nfinal open b then insert at the top x\n"
    _ = run_command("listen w", input: input)
    write_file("w/a", "\u{feff}2\nT\n4\n5\n")
    write_file("w/b", "\u{feff}x\r\nT\r\n2\r\n3\r\n4\r\n5\r\n")
    expect_dialogue("""
      last kept: utterance 2, "open b then insert at the top x"
      open file: b
      ready
      > final scratch that
      {merged_b}
      did scratch utterance 2
      kept utterance 3
      > final delete line 6
      refused: b has 5 lines, so there is no line 6
      > final scratch that
      {merged_a}
      did scratch utterance 1
      kept utterance 4
      > final open a then delete line 6
      refused: a has 5 lines, so there is no line 6
      """)
    expect read_file("w/a") == "\u{feff}1\n2\nT\n4\n5\n"
    expect read_file("w/b") == "\u{feff}T\r\n2\r\n3\r\n4\r\n5\r\n"
  })
}

test "at the end of a file too, they can change a line beside an insertion but not a deletion" {
  with_folder(() => {
    for file in ["a", "b"] { write_file("w/{file}", "1\n2\n3\n4\n5") }
    input = "final open b then delete line 5\nfinal open a then insert at the end x\n"
    _ = run_command("listen w", input: input)
    write_file("w/a", "1\n2\n3\n4\nT\nx")
    write_file("w/b", "1\n2\n3\nT")
    expect_dialogue("""
      last kept: utterance 2, "open a then insert at the end x"
      open file: a
      ready
      > final scratch that
      {merged_a}
      did scratch utterance 2
      kept utterance 3
      > final delete line 6
      refused: a has 5 lines, so there is no line 6
      > final scratch that
      refused: someone else changed what utterance 1 did to b
      """)
    expect read_file("w/a") == "1\n2\n3\n4\nT" and read_file("w/b") == "1\n2\n3\nT"
  })
}
