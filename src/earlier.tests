// An editor loads one guess, and saves it once that has been revised.
import server/scenarios { power_loss, read_file, run_command, write_file }
import ./helpers { file_of, files, say, start_listening, with_folder }

with scenarios

const conflict_in_a =
  "conflict: a may still hold part of a guess, and its earlier text is in .dictate/rescued/1/a"

test "a save of an earlier guess is a conflict, and stays whole" {
  is_crash = each(false, true)
  with_folder(() => {
    write_file("w/a", file_of("123456789"))
    listener = start_listening()
    _ = say(listener, "partial open a then delete line 5")
    _ = say(listener, "partial open a then delete line 6")
    write_file("w/a", file_of("12346789T"))
    if is_crash {
      power_loss()
      expect run_command("recover w").stdout.starts_with("{conflict_in_a}\nlast kept: nothing\n")
    } else {
      expect say(listener, "final open a then delete line 6")
        == "{conflict_in_a}\nrefused: someone else changed the same part of a"
    }

    expect files() == "12346789T xy" and read_file("w/.dictate/rescued/1/a") == file_of("123456789")
  })
}
