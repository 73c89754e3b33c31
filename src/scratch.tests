// Steps, and scratching and redoing them, while nobody else changes the files.
import file_details
import io
import server/scenarios { main_host, power_loss, read_file, run_command, wait, write_file }
import ./helpers { expect_dialogue, file_of, files, letters_in, say, start_listening, with_folder }
import ./pauses { at_each_file_operation }

with scenarios

fn recap() -> Text { run_command("recover w").stdout }

fn archived() -> List<Text> { io.list_names("w/.dictate/steps") }

test "an utterance is a step only if it changes some bytes, and the recap names the latest" {
  idle = each("open a", "insert at top q then delete line 1", "move line 1 to the top")
  with_folder(() => {
    _ = run_command("listen w", input: "final open a then delete line 1\n")
    expect recap() == "last kept: utterance 1, \"open a then delete line 1\"\nopen file: a\n"
    _ = run_command("listen w", input: "final {idle}\n")
    power_loss()
    expect recap() == """
      last kept: utterance 2, "{idle}"
      next scratch: utterance 1, "open a then delete line 1"
      open file: a

      """
  })
}

test "the recap quotes the end of a step's long transcript" {
  with_folder(() => {
    text = "n".repeat(100)
    _ = run_command("listen w", input: "final open a then insert at top {text}\nfinal open a\n")
    expect recap().lines()[1] == "next scratch: utterance 1, \"...{text}\""
  })
}

test "only the last 20 steps take up room" {
  with_folder(() => {
    _ = run_command("listen w", input: "final open a then insert at top n\n".repeat(22))
    expect archived().size == 20 and archived().has("3-3") and archived().has("22-22")

    // A crash can leave one that the journal doesn't name.
    write_file("w/.dictate/steps/23-23", "never kept")
    _ = recap()
    expect archived().size == 20
  })
}

test "a disk with no room for a step has its utterance refused, and gets the room back" {
  room = each(0..30) * 20
  with_folder(() => {
    listener = start_listening()
    _ = say(listener, "final open a then delete line 1")
    _ = say(listener, "partial delete line 1")
    main_host().edit_disk(disk => disk.free_bytes = room)
    listener.type_text("final delete line 1\n")
    listener.close_input()
    _ = listener.wait_for_exit(1m)
    is_kept = listener.stdout().contains("kept utterance 2")
    if room is 0 | 580 { expect is_kept == (room > 0) }
    expect archived().size == if is_kept { 2 } else { 1 }

    main_host().edit_disk(disk => disk.free_bytes = 1_000_000)
    _ = recap()
    expect files() == if is_kept { "34 xy" } else { "234 xy" }
  })
}

test "steps can be scratched and redone over and over, until a new one comes" {
  with_folder(() => {
    write_file("w/a", file_of("12345"))
    expect_dialogue("""
      last kept: nothing
      ready
      > final open a then delete line 5
      did delete line 5 of a
      kept utterance 1
      > final delete lines 1 through 4
      did delete lines 1 to 4 of a
      kept utterance 2
      > partial scratch
      showing 0 edits, waiting: expected that, but heard no more
      > partial scratch that
      did scratch utterance 2
      showing 1 edit
      > partial scratch that then delete line 2
      did delete line 2 of a
      showing 2 edits
      > final Scratch That then delete line 3
      undid delete line 2 of a
      did delete line 3 of a
      kept utterance 3
      > final redo that
      refused: nothing to redo
      > final scratch that then scratch that
      did scratch utterance 3
      did scratch utterance 1
      kept utterance 4
      > final scratch that
      refused: nothing to scratch
      > final redo that then redo that
      did redo utterance 1
      did redo utterance 3
      kept utterance 5
      > final delete line 4
      refused: a has 3 lines, so there is no line 4
      """)
    expect letters_in("a") == "124"
  })
}

test "only a kept utterance changes the steps, and they outlast the run" {
  with_folder(() => {
    write_file("w/a", file_of("12345"))
    write_file("w/b", file_of("xy"))
    expect_dialogue("""
      last kept: nothing
      ready
      > final open a then move line 2 to the end of b
      did move line 2 of a to go at the end of b
      kept utterance 1
      > final delete line 1
      did delete line 1 of a
      kept utterance 2
      > final scratch that
      did scratch utterance 2
      kept utterance 3
      > final open b
      kept utterance 4
      > final insert at the top q then delete line 1
      did insert "q" at the top of b
      did delete line 1 of b
      kept utterance 5
      > partial redo that
      did redo utterance 2
      showing 1 edit
      > cancel
      undid redo utterance 2
      canceled
      > partial scratch that
      did scratch utterance 1
      showing 1 edit
      undid scratch utterance 1
      """)
    expect letters_in("a") == "1345" and letters_in("b") == "xy2"

    expect_dialogue("""
      last kept: utterance 5, "insert at the top q then delete line 1"
      next scratch: utterance 1, "open a then move line 2 to the end of b"
      next redo: utterance 2, "delete line 1"
      unfinished and undone: "scratch that"
      open file: b
      ready
      > final scratch that then insert at the top z
      did scratch utterance 1
      did insert "z" at the top of b
      kept utterance 6
      > final redo that
      refused: nothing to redo
      > final delete line 4
      refused: b has 3 lines, so there is no line 4
      > final open a then delete line 6
      refused: a has 5 lines, so there is no line 6
      """)
    expect letters_in("a") == "12345" and letters_in("b") == "zxy"
  })
}

test "a scratch or redo that can't be followed is refused, and a guess at it waits" {
  with_folder(() => {
    write_file("w/a", file_of("12"))
    expect_dialogue("""
      last kept: nothing
      ready
      > final scratch that
      refused: nothing to scratch
      > partial redo that
      showing 0 edits, waiting: nothing to redo
      > final redo it
      refused: expected that, but heard "it"
      > final open a then delete line 1 then redo that
      refused: scratch and redo must come before any insert, delete or move
      > final open a then delete line 2
      did delete line 2 of a
      kept utterance 1
      > final scratch that line
      refused: expected then, but heard "line"
      > partial delete line 1 then scratch that
      did delete line 1 of a
      showing 1 edit, waiting: scratch and redo must come before any insert, delete or move
      > partial scratch that then scratch that
      undid delete line 1 of a
      did scratch utterance 1
      showing 1 edit, waiting: nothing to scratch
      > final scratch that then scratch that
      undid scratch utterance 1
      refused: nothing to scratch
      > final insert at the end scratch that
      did insert "scratch that" at the end of a
      kept utterance 2
      > final open a then scratch that
      did scratch utterance 2
      kept utterance 3
      """)
    expect letters_in("a") == "1"
  })
}

test "the last 20 steps can be scratched, and no more" {
  with_folder(() => {
    write_file("w/a", file_of("0"))
    listener = start_listening()
    for letter in "abcdefghijklmnopqrstu".chars {
      _ = say(listener, "final open a then insert at the end {letter}")
    }

    did = List.filled_by(20, index => "did scratch utterance {21 - index}\n").join("")
    expect say(listener, "final scratch that{" then scratch that".repeat(19)}")
      == "{did}kept utterance 22"
    expect say(listener, "final scratch that") == "refused: nothing to scratch"
    expect say(listener, "final delete line 3") == "refused: a has 2 lines, so there is no line 3"
    expect letters_in("a") == "0a" and archived().size == 20

    _ = say(listener, "final redo that then delete line 1")
    expect letters_in("a") == "ab" and archived().size == 2
  })
}

const two_steps = "final open a then delete line 4\nfinal move line 1 to the end of sub/b\n"

test "a step that's damaged anywhere is neither scratched nor skipped" {
  (at, is_cut_short) = (each(0..200), each(false, true))
  with_folder(() => {
    _ = run_command("listen w", input: two_steps)
    var saved = io.read("w/.dictate/steps/2-2")
    expect saved.size <= 200
    if at >= saved.size { return }
    if is_cut_short { saved.truncate(at) } else { saved[at] ^= 1 }
    io.save("w/.dictate/steps/2-2", saved)

    listener = start_listening()
    expect say(listener, "final scratch that") == "refused: the record of utterance 2 is damaged"
    expect files() == "23 xy1"
    expect say(listener, "final delete line 1").ends_with("kept utterance 3")
  })
}

test "a damaged step holds up an utterance that scratches a later one first" {
  with_folder(() => {
    write_file("w/a", file_of("12"))
    words = List.filled_by(12, index => "word{(index + 1).zero_pad(5)}")
    line = words.join(" ")
    expect_dialogue("""
      last kept: nothing
      ready
      > final open a then insert at the end {line}
      did insert "{line}" at the end of a
      kept utterance 1
      """)
    last_kept = "last kept: utterance 1, \"... {words[2..].join(" ")}\""
    expect run_command("recover w")
      == scenarios.CommandResult { stdout: "{last_kept}\nopen file: a\n" }

    write_file("w/.dictate/steps/1-1", "not a step")
    expect_dialogue("""
      {last_kept}
      open file: a
      ready
      > final scratch that
      refused: the record of utterance 1 is damaged
      > final delete line 1
      did delete line 1 of a
      kept utterance 2
      > final scratch that then scratch that
      refused: the record of utterance 1 is damaged
      > final delete line 3
      refused: a has 2 lines, so there is no line 3
      """)
    expect read_file("w/a") == "2\n{line}\n"
  })
}

test "if the steps are removed, there's nothing to scratch until there's a new one" {
  removed: Path = each("w/.dictate", "w/.dictate/steps", "w/.dictate/steps/2-2")
  with_folder(() => {
    _ = run_command("listen w", input: two_steps)
    listener = start_listening()
    _ = say(listener, "partial scratch that")
    io.remove_tree(removed)
    expect say(listener, "final scratch that")
      == "undid scratch utterance 2\nrefused: nothing to scratch"
    _ = say(listener, "final delete line 1")
    expect say(listener, "final scratch that") == "did scratch utterance 3\nkept utterance 4"
    power_loss()
    expect not recap().contains("next scratch") and files() == "23 xy1"
  })
}

test "a scratch brings back mixed endings, and the edits after it go by those" {
  with_folder(() => {
    write_file("w/a", "1\r\n2\n3")
    listener = start_listening()
    _ = say(listener, "final open a then delete lines 2 to 3")
    _ = say(listener, "final scratch that then move line 1 after line 2")
    expect read_file("w/a") == "2\n1\r\n3"
  })
}

test "edits that just repeat the step that was scratched are still a step" {
  with_folder(() => {
    listener = start_listening()
    _ = say(listener, "final open a then delete line 1")
    _ = say(listener, "final scratch that then delete line 1")
    expect say(listener, "final scratch that") == "did scratch utterance 2\nkept utterance 3"
    expect files() == "1234 xy"
  })
}

test "a scratch waits for the commands before it, and for a file that may be edited" {
  with_folder(() => {
    _ = run_command("listen w", input: two_steps)
    listener = start_listening()
    waiting = "waiting: w/c: no such file or folder"
    expect say(listener, "partial open c then scratch that") == "showing 0 edits, {waiting}"
    expect say(listener, "partial scratch that then open c")
      == "did scratch utterance 2\nshowing 1 edit, {waiting}"
    _ = say(listener, "cancel")
    file_details.chmod("w/sub/b", 0o444)
    expect say(listener, "final scratch that") == "refused: sub/b is read-only"
    expect files() == "23 xy1"
  })
}

// Redoes all that it can, and then lists the files as it scratches every step.
fn every_version() -> Text {
  listener = start_listening()
  while say(listener, "final redo that") != "refused: nothing to redo" {
    expect not listener.stdout().contains("someone else")
  }

  var versions: List<Text> = [files()]
  while say(listener, "final scratch that") != "refused: nothing to scratch" {
    expect not listener.stdout().contains("someone else")
    versions.push(files())
  }

  versions.join(", ")
}

// Each follows the two steps, and has the files and the versions that it leaves if it's kept.
const third_utterances: List<(Text, Text, Text)> = [
  ("scratch that", "123 xy", "23 xy1, 123 xy, 1234 xy"),
  ("scratch that then scratch that then redo that", "123 xy", "23 xy1, 123 xy, 1234 xy"),
  ("scratch that then delete line 2", "13 xy", "13 xy, 123 xy, 1234 xy"),
  ("delete line 2", "2 xy1", "2 xy1, 23 xy1, 123 xy, 1234 xy"),
]

fn expect_steps_agree(replies: Str, kept_files: Str, kept_versions: Str) {
  is_kept = recap().starts_with("last kept: utterance 3")
  expect not replies.contains(if is_kept { "refused" } else { "kept utterance" })
  expect files() == if is_kept { kept_files } else { "23 xy1" }
  versions = every_version()
  expect versions == if is_kept { kept_versions } else { "23 xy1, 123 xy, 1234 xy" }

  // A power cut can bring back a forgotten step's file, but only until the next run.
  expect archived().size == versions.count(",")
}

test "whatever fails, the steps agree with the files" {
  set_time_limit(120s)
  (words, kept_files, kept_versions) = each(third_utterances)
  with_folder(() => {
    _ = run_command("listen w", input: two_steps)
    replies = simulate(() => run_command("listen w", input: "final {words}\n")).stdout
    _ = recap()
    power_loss()
    expect_steps_agree(replies, kept_files, kept_versions)
  })
}

test "whenever the power fails, the steps agree with the files" {
  set_time_limit(120s)
  (words, kept_files, kept_versions) = each(third_utterances)
  at_each_file_operation((edit pause) => {
    _ = run_command("listen w", input: two_steps)
    listener = start_listening()
    (_, cut) = pause.during(
      () => {
        listener.type_text("final {words}\n")
        wait(10s)
      },
      () => power_loss(),
    )

    if cut is none { power_loss() }
    expect_steps_agree(listener.stdout(), kept_files, kept_versions)
  })
}
