// An editor loads one guess, and saves it once that has been revised.
import io
import server/scenarios { read_file, wait, write_file }
import ./helpers { crash_and_recover, file_of, files, say, start_listening, with_folder }

with scenarios

const conflict_in_a =
  "conflict: a may still hold part of a guess, and its earlier text is in .dictate/rescued/1/a"

test "a save of an earlier guess is a conflict, and stays whole" {
  is_crash = each(false, true)
  with_folder(() => {
    write_file("w/a", file_of("123456789"))
    listener = start_listening()
    _ = say(listener, "partial open a then delete line 5")
    _ = say(listener, "partial open a then delete line 6")
    write_file("w/a", file_of("12346789T"))
    if is_crash {
      expect crash_and_recover().starts_with("{conflict_in_a}\nlast kept: nothing\n")
    } else {
      expect say(listener, "final open a then delete line 6")
        == "{conflict_in_a}\nrefused: someone else changed the same part of a"
    }

    expect files() == "12346789T xy" and read_file("w/.dictate/rescued/1/a") == file_of("123456789")
  })
}

type Number = Int where 1 <= it <= 7
type Guess = delete(Number) | insert(Number) | move_out(Number) | elsewhere
type LaterGuesses = List<Guess> where 1 <= it.size <= 8

fn spoken(guess: Guess) -> Text {
  match guess {
    :delete(line) => "open a then delete lines {line} to {line + 1}"
    :insert(line) => "open a then insert after line {line} n"
    :move_out(line) => "open a then move line {line} to the end of sub/b"
    :elsewhere => "open sub/b then delete line 1"
  }
}

test "whichever guess their editor loaded, it's either taken out or reported" (
  first: Guess,
  later: LaterGuesses,
  adds_line: Bool,
) {
  set_time_limit(120s)
  ending = each("cancel", "final open a", "crash")
  with_folder(() => {
    (original, theirs) = (file_of("123456789"), if adds_line { "T\n" } else { "" })
    write_file("w/a", original)
    listener = start_listening()
    _ = say(listener, "partial {spoken(first)}")
    loaded = read_file("w/a") else ""
    for guess in later { _ = say(listener, "partial {spoken(guess)}") }
    is_outdated = loaded != original and loaded != read_file("w/a")
    write_file("w/a", loaded + theirs)
    stranded = files().cut_text("y").1?.bytes.filter(line => is_outdated and not loaded.has(line))

    replies = if ending == "crash" { crash_and_recover() } else { say(listener, ending) }
    expect read_file("w/a") == if is_outdated { loaded + theirs } else { original + theirs }
    expect read_file("w/sub/b") == file_of("xy{stranded?.utf8_lossy() else ""}")
    expect read_file("w/.dictate/rescued/1/a") == if is_outdated { original } else { none }
    expect replies.starts_with(conflict_in_a) == is_outdated
    expect replies.contains("refused") == (is_outdated and ending.starts_with("final"))
  })
}

test "guesses that come back to an earlier one cause no conflict" {
  with_folder(() => {
    write_file("w/a", file_of("123456789"))
    listener = start_listening()
    for line in [5, 6] { _ = say(listener, "partial open a then delete line {line}") }
    expect say(listener, "partial open a then delete line 5")
      == "undid delete line 6 of a\ndid delete line 5 of a\nshowing 1 edit"
    expect say(listener, "final open a then delete line 5") == "kept utterance 1"
  })
}

// Takes steps that are each a line for a guess to delete, or a save. Then it cancels.
fn after_steps(steps: Str) -> Text {
  write_file("w/a", file_of("123456789"))
  listener = start_listening()
  for step in steps.words() {
    if step.size > 1 {
      write_file("w/a", file_of(step))
    } else {
      _ = say(listener, "partial open a then delete line {step}")
    }
  }

  _ = say(listener, "cancel")
  "{files().cut(' ').0}{", conflict".repeat(listener.stdout().count("conflict:"))}"
}

test "a save is compared with the right versions, however many guesses and saves came before" {
  (steps, expected) = each(
    ("1 2 3 4 5 6 7 8 9 23456789T", "23456789T, conflict"),
    ("1 2 3 2 3 2 3 2 3 2 3 23456789T", "23456789T, conflict"),
    // The current guess doesn't become an earlier one when they save it.
    ("5 12346789T 5 12346789U", "123456789U"),
    // Their editor goes on from its own save of a guess that has since been revised.
    ("5 12346789T 2 12346789TU", "12346789TU, conflict"),
    ("5 2 13456789T 3 12346789U", "12346789U, conflict"),
    ("5 12346789T 2 3 13456789TU", "13456789TU, conflict"),
    // This editor saw neither the guesses nor the other's save.
    ("5 12346789TUV 2 123456789W", "123456789W"),
  )
  with_folder(() => { expect after_steps(steps) == expected })
}

test "a file that the guess no longer edits holds nothing up, even if it's busy or gone" {
  is_gone = each(false, true)
  with_folder(() => {
    listener = start_listening()
    _ = say(listener, "partial open a then delete line 1")
    _ = say(listener, "partial open sub/b")
    _writer = io.open_to_write("w/a")
    if is_gone { io.remove("w/a") }
    start = Clock.monotonic()
    expect say(listener, "final open sub/b then delete line 1")
      == "did delete line 1 of sub/b\nkept utterance 1"
    expect Clock.monotonic() - start < 4s
  })
}

test "an earlier guess that's still being saved when the final names its file is a conflict" {
  with_folder(() => {
    listener = start_listening()
    _ = say(listener, "partial open a then insert at the end n")
    _ = say(listener, "partial open a")
    writer = io.open_to_write("w/a")
    listener.type_text("final open a then delete line 1\n")
    wait(1s)
    writer.add("n\nT\n")
    _ = take writer
    wait(10s)
    expect files() == "1234nT xy" and listener.stdout().contains("{conflict_in_a}\nrefused: ")
  })
}
