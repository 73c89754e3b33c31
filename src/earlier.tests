// An editor loads one guess, and saves it once that has been revised.
import server/scenarios { power_loss, read_file, run_command, write_file }
import ./helpers { file_of, files, say, start_listening, with_folder }

with scenarios

const conflict_in_a =
  "conflict: a may still hold part of a guess, and its earlier text is in .dictate/rescued/1/a"

test "a save of an earlier guess is a conflict, and stays whole" {
  is_crash = each(false, true)
  with_folder(() => {
    write_file("w/a", file_of("123456789"))
    listener = start_listening()
    _ = say(listener, "partial open a then delete line 5")
    _ = say(listener, "partial open a then delete line 6")
    write_file("w/a", file_of("12346789T"))
    if is_crash {
      power_loss()
      expect run_command("recover w").stdout.starts_with("{conflict_in_a}\nlast kept: nothing\n")
    } else {
      expect say(listener, "final open a then delete line 6")
        == "{conflict_in_a}\nrefused: someone else changed the same part of a"
    }

    expect files() == "12346789T xy" and read_file("w/.dictate/rescued/1/a") == file_of("123456789")
  })
}

type Number = Int where 1 <= it <= 7
type Guess = delete(Number) | insert(Number) | move_out(Number) | elsewhere
type LaterGuesses = List<Guess> where 1 <= it.size <= 8

fn spoken(guess: Guess) -> Text {
  match guess {
    :delete(line) => "open a then delete lines {line} to {line + 1}"
    :insert(line) => "open a then insert after line {line} n"
    :move_out(line) => "open a then move line {line} to the end of sub/b"
    :elsewhere => "open sub/b then delete line 1"
  }
}

test "whichever guess their editor loaded, it's either taken out or reported" (
  first: Guess,
  later: LaterGuesses,
  adds_line: Bool,
) {
  set_time_limit(120s)
  ending = each("cancel", "final open a", "crash")
  with_folder(() => {
    (original, theirs) = (file_of("123456789"), if adds_line { "T\n" } else { "" })
    write_file("w/a", original)
    listener = start_listening()
    _ = say(listener, "partial {spoken(first)}")
    loaded = read_file("w/a") else ""
    for guess in later { _ = say(listener, "partial {spoken(guess)}") }
    is_outdated = loaded != original and loaded != read_file("w/a")
    write_file("w/a", loaded + theirs)
    stranded = files().cut_text("y").1?.bytes.filter(line => is_outdated and not loaded.has(line))

    if ending == "crash" { power_loss() }
    replies = if ending == "crash" {
      run_command("recover w").stdout
    } else {
      say(listener, ending)
    }

    expect read_file("w/a") == if is_outdated { loaded + theirs } else { original + theirs }
    expect read_file("w/sub/b") == file_of("xy{stranded?.utf8_lossy() else ""}")
    expect read_file("w/.dictate/rescued/1/a") == if is_outdated { original } else { none }
    expect replies.starts_with(conflict_in_a) == is_outdated
    expect replies.contains("refused") == (is_outdated and ending.starts_with("final"))
  })
}
