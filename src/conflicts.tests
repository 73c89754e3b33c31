// What an undo leaves when someone else's change touches her edits.
import server/scenarios { power_loss, read_file, run_command, write_file }
import ./helpers { file_of, files, say, start_listening, with_folder }

with scenarios

test "a moved line stays in its new file if they touch its old place" {
  is_crash = each(false, true)
  with_folder(() => {
    write_file("w/a", file_of("12345"))
    listener = start_listening()
    _ = say(listener, "partial open a then move line 3 to the end of sub/b")
    write_file("w/a", file_of("1T45"))
    if is_crash { power_loss() }
    replies = if is_crash { run_command("recover w").stdout } else { say(listener, "cancel") }

    expect files() == "1T45 xy3" and read_file("w/.dictate/rescued/1/a") == file_of("12345")
    if is_crash { return }
    expect replies.cut('\n').1
      == "conflict: did not undo move line 3 of a to go at the end of sub/b\ncanceled"
  })
}
