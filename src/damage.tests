// The records are damaged after a crash.
import bytes
import io
import server/scenarios { read_file, run_command, wait, write_file }
import ./helpers { damaged_journal, kill, say, start_listening, with_folder }
import ./pauses { at_each_file_operation }
import ./journal

with scenarios

const four_lines = "alpha\nbravo\ncharlie\ndelta\n"
const journal_path: Path = "w/.dictate/journal"

fn guess_until_killed(guesses: Str) {
  write_file("w/a", four_lines)
  listener = start_listening()
  for guess in guesses.split_text(", ") { _ = say(listener, "partial open a then {guess}") }
  kill(listener)
}

test "a slot that's cut short doesn't cut her file short" {
  size = each(0, 12)
  with_folder(() => {
    guess_until_killed("delete line 1")
    write_file("w/.dictate/slots/0", four_lines[..size])
    expect run_command("recover w").stdout
      == "last kept: nothing\nunfinished and undone: \"open a then delete line 1\"\n"
    expect read_file("w/a") == four_lines
  })
}

test "a letter that changes in the journal doesn't change in her file" {
  occurrence = each(1..=3)
  with_folder(() => {
    guess_until_killed("delete line 1")
    var saved = io.read(journal_path), at = 0
    for _ in 0..occurrence {
      at += (saved[at..].find_bytes("charlie") else panic("it's there")) + 2
    }

    saved[at] = 'X'
    io.save(journal_path, saved)

    result = run_command("recover w")
    expect read_file("w/a") == "bravo\ncharlie\ndelta\n"
    expect result == scenarios.CommandResult { exit_code: 1, stderr: damaged_journal }
  })
}

const some_guesses: List<Text> = [
  "delete line 1",
  "delete line 4",
  "insert at the end echo",
  "delete line 2, move line 1 to the end",
]

const max_journal_size = 500

// Flips a bit of the journal, or with none cuts it off there. Returns false if it isn't that long.
fn damage_journal(at: Size, bit: u8?) -> Bool {
  var saved = io.read(journal_path)
  expect saved.size <= max_journal_size
  if at >= saved.size { return false }
  if bit is some(mask) { saved[at] ^= mask } else { saved.truncate(at) }
  io.save(journal_path, saved)
  true
}

test "damage anywhere in the journal stops recovery before it changes her file" {
  set_time_limit(120s)
  (guesses, at) = (each(some_guesses), each(0..max_journal_size))
  bit: u8? = each(1, 4, none)
  with_folder(() => {
    guess_until_killed(guesses)
    shown = read_file("w/a")
    if not damage_journal(at, bit) { return }
    expect run_command("recover w")
      == scenarios.CommandResult { exit_code: 1, stderr: damaged_journal }
    expect read_file("w/a") == shown
  })
}

test "a damaged journal from before checksums gives her lines back, or leaves her file alone" {
  set_time_limit(120s)
  (guesses, at) = (each(some_guesses), each(0..max_journal_size))
  bit: u8? = each(1, 4, none)
  with_folder(() => {
    guess_until_killed(guesses)
    shown = read_file("w/a")
    io.save(journal_path, bytes.encode(journal.load(io.Folder.open_to_edit("w"))))
    is_damaged = damage_journal(at, bit)

    result = run_command("recover w")
    if read_file("w/a") == four_lines { return }
    expect is_damaged and read_file("w/a") == shown
    if not result.stdout.starts_with("conflict: ") { expect result.stderr == damaged_journal }
  })
}

type Damage = emptied | first_line_lost | last_line_lost | misspelled | extended

fn damage_slots(damage: Damage) {
  slots = io.Folder.open_to_edit("w/.dictate/slots")
  for name in slots.list_names() {
    had = slots.read_text(name)
    lines = had.lines().map(line => "{line}\n")
    slots.save(name, match damage {
      :emptied => ""
      :first_line_lost => lines.last_items(max(lines.size - 1, 0)).join("")
      :last_line_lost => lines.first_items(max(lines.size - 1, 0)).join("")
      :misspelled => had.replace("charlie", "chXrlie")
      :extended => "{had}junk"
    })
  }
}

test "once a guess has had its reply, no damage to a slot matters" {
  (guesses, damage) = (each(some_guesses), each(Damage.all))
  with_folder(() => {
    guess_until_killed(guesses)
    damage_slots(damage)
    expect run_command("recover w").stdout.starts_with("last kept: ")
    expect read_file("w/a") == four_lines
  })
}

test "whenever the crash came, a damaged slot costs her no line without a warning and a copy" {
  set_time_limit(120s)
  (guesses, damage) = (each(some_guesses), each(Damage.all))
  at_each_file_operation((edit pause) => {
    write_file("w/a", four_lines)
    listener = start_listening()
    (_, killed) = pause.during(
      () => {
        for guess in guesses.split_text(", ") {
          listener.type_text("partial open a then {guess}\n")
        }

        listener.type_text("cancel\n")
        wait(10s)
      },
      () => kill(listener),
    )

    if killed is none { return }
    damage_slots(damage)

    result = run_command("recover w")
    expect result.exit_code == 0
    if read_file("w/a") == four_lines { return }
    expect result.stdout.contains("its earlier text is in .dictate/rescued/1/a\n")
    expect read_file("w/.dictate/rescued/1/a") == four_lines
  })
}
