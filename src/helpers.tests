// Runs the real main on a simulated machine, whose folder w has the files a and sub/b.
import file_details
import server/scenarios {
  HostProcess, becomes_true, power_loss, read_file, run_command, start_command,
}
import ./main

pub const merged_a = "merged: someone else changed a, and what they saved is in .dictate/merged/a"

pub const damaged_journal =
  "dictate: .dictate/journal is damaged, so there's no telling what to undo: "
    + "remove .dictate to start afresh\n"

// Each character stands for a line.
pub fn file_of(letters: Str) -> Text { letters.char_list().map(letter => "{letter}\n").join("") }

pub fn with_folder(scene: fn()) {
  scenarios.run(
    main.main,
    autostart: false,
    files: [("w/a", "1\n2\n3\n4\n"), ("w/sub/b", "x\ny\n")],
    scene,
  )
}

pub fn letters_in(file: Str) -> Text { (read_file("w/{file}") else "missing").replace("\n", "") }

// Shows both files, as in "1234 xy".
pub fn files() -> Text { "{letters_in("a")} {letters_in("sub/b")}" }

// Returns a file's mode, owner and group.
pub fn permissions_of(path: Path) -> (Int, Int, Int)? {
  file_details.metadata(path, follow: false).map(found => (found.mode, found.user, found.group))
}

pub fn start_listening() -> HostProcess {
  listener = start_command("listen w")
  expect becomes_true(1m, () => listener.stdout().ends_with("ready\n"))
  listener
}

pub fn kill(listener: HostProcess) {
  listener.signal(:kill)
  _ = listener.wait_for_exit(1m)
}

// Sends a message, and returns the reply.
pub fn say(listener: HostProcess, message: Str) -> Text {
  printed = listener.stdout().size
  listener.type_text("{message}\n")
  expect becomes_true(1m, () => {
    listener.stdout()[printed..].lines().last()?.words().first()
      is some("showing" | "kept" | "refused:" | "canceled" | "ignored:")
  })

  listener.stdout()[printed..].trim_end()
}

// Cuts the power, and returns what recovery then prints.
pub fn crash_and_recover() -> Text {
  power_loss()
  run_command("recover w").stdout
}

// Has the utterance undone in one of those two ways, and returns what that prints.
pub fn cancel_or_crash(listener: HostProcess, is_crash: Bool) -> Text {
  if is_crash { crash_and_recover() } else { say(listener, "cancel") }
}

// Runs the program once. The lines that start with "> " are its input, and the rest its output.
pub fn expect_dialogue(dialogue: Str) {
  var input = "", stdout = ""
  for line in dialogue.lines() {
    if line.strip_prefix("> ") is some(message) {
      input.add("{message}\n")
    } else {
      stdout.add("{line}\n")
    }
  }

  expect run_command("listen w", input: input) == scenarios.CommandResult { stdout }
}
