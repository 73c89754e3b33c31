// Steps, and scratching and redoing them, while nobody else changes the files.
import io
import server/scenarios { main_host, power_loss, read_file, run_command, write_file }
import ./helpers { file_of, files, say, start_listening, with_folder }

with scenarios

fn recap() -> Text { run_command("recover w").stdout }

fn archived() -> List<Text> { io.list_names("w/.dictate/steps") }

test "an utterance is a step only if it changes some bytes, and the recap names the latest" {
  idle = each("open a", "insert at top q then delete line 1", "move line 1 to the top")
  with_folder(() => {
    _ = run_command("listen w", input: "final open a then delete line 1\n")
    expect recap() == "last kept: utterance 1, \"open a then delete line 1\"\nopen file: a\n"
    _ = run_command("listen w", input: "final {idle}\n")
    power_loss()
    expect recap() == """
      last kept: utterance 2, "{idle}"
      next scratch: utterance 1, "open a then delete line 1"
      open file: a

      """
  })
}

test "the recap quotes the end of a step's long transcript" {
  with_folder(() => {
    text = "n".repeat(100)
    _ = run_command("listen w", input: "final open a then insert at top {text}\nfinal open a\n")
    expect recap().lines()[1] == "next scratch: utterance 1, \"...{text}\""
  })
}

test "only the last 20 steps take up room" {
  with_folder(() => {
    _ = run_command("listen w", input: "final open a then insert at top n\n".repeat(22))
    expect archived().size == 20 and archived().has("3-3") and archived().has("22-22")

    // A crash can leave one that the journal doesn't name.
    write_file("w/.dictate/steps/23-23", "never kept")
    _ = recap()
    expect archived().size == 20
  })
}

test "a disk with no room for a step has its utterance refused, and gets the room back" {
  room = each(0..30) * 20
  with_folder(() => {
    listener = start_listening()
    _ = say(listener, "final open a then delete line 1")
    _ = say(listener, "partial delete line 1")
    main_host().edit_disk(disk => disk.free_bytes = room)
    listener.type_text("final delete line 1\n")
    listener.close_input()
    _ = listener.wait_for_exit(1m)
    is_kept = listener.stdout().contains("kept utterance 2")
    if room is 0 | 580 { expect is_kept == (room > 0) }
    expect archived().size == if is_kept { 2 } else { 1 }

    main_host().edit_disk(disk => disk.free_bytes = 1_000_000)
    _ = recap()
    expect files() == if is_kept { "34 xy" } else { "234 xy" }
  })
}
