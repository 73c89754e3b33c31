// The records are damaged after a crash.
import io
import server/scenarios { read_file, run_command, write_file }
import ./helpers { kill, say, start_listening, with_folder }

with scenarios

const four_lines = "alpha\nbravo\ncharlie\ndelta\n"
const journal_path: Path = "w/.dictate/journal"

const damaged = "dictate: .dictate/journal is damaged, so there's no telling what to undo: "
  + "remove .dictate to start afresh\n"

fn guess_until_killed(guesses: Str) {
  write_file("w/a", four_lines)
  listener = start_listening()
  for guess in guesses.split_text(", ") { _ = say(listener, "partial open a then {guess}") }
  kill(listener)
}

test "a slot that's cut short doesn't cut her file short" {
  size = each(0, 12)
  with_folder(() => {
    guess_until_killed("delete line 1")
    write_file("w/.dictate/slots/0", four_lines[..size])
    expect run_command("recover w").stdout
      == "last kept: nothing\nunfinished and undone: \"open a then delete line 1\"\n"
    expect read_file("w/a") == four_lines
  })
}

test "a letter that changes in the journal doesn't change in her file" {
  occurrence = each(1..=3)
  with_folder(() => {
    guess_until_killed("delete line 1")
    var saved = io.read(journal_path), at = 0
    for _ in 0..occurrence {
      at += (saved[at..].find_bytes("charlie") else panic("it's there")) + 2
    }

    saved[at] = 'X'
    io.save(journal_path, saved)

    result = run_command("recover w")
    expect read_file("w/a") == "bravo\ncharlie\ndelta\n"
    expect result == scenarios.CommandResult { exit_code: 1, stderr: damaged }
  })
}
