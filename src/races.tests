// Someone else acts in the middle of one of our changes. Each test pauses the program before each
// of its file operations in turn.
import file_details
import io
import tasks
import server/scenarios { main_host, power_loss, read_file, run_command, wait, write_file }
import ./helpers { file_of, files, kill, permissions_of, say, start_listening, with_folder }
import ./pauses { Pause, at_each_file_operation }

with scenarios

fn change_last_line() {
  write_file("w/a", (read_file("w/a") else "").replace("4", "A"))
}

fn change_after_deadline() {
  wait(6s)
  change_last_line()
}

const guess = "partial open a then delete line 1"

test "a change at any moment of an utterance survives it" {
  set_time_limit(120s)
  (ending, expected) =
    each(("cancel", "123A xy"), ("final open a then insert at top n", "n123A xy"))
  at_each_file_operation((edit pause) => {
    listener = start_listening()
    was_interrupted = pause.interrupt(() => {
      _ = say(listener, guess)
      say(listener, ending)
    }, change_last_line)

    if was_interrupted { expect files() == expected }
  })
}

test "if their change comes too late to try again, a final transcript is refused in both files" {
  set_time_limit(120s)
  at_each_file_operation((edit pause) => {
    listener = start_listening()
    was_interrupted = pause.interrupt(
      () => say(listener, "final open a then move line 1 to the end of sub/b"),
      change_after_deadline,
    )

    if not was_interrupted { return }
    if listener.stdout().ends_with("kept utterance 1\n") {
      expect files() == "23A xy1"
    } else {
      expect files() == "123A xy" and listener.stdout().ends_with("refused: a keeps changing\n")
    }
  })
}

test "if their change comes too late to try again, an undo is left to the next run" {
  set_time_limit(120s)
  at_each_file_operation((edit pause) => {
    listener = start_listening()
    _ = say(listener, guess)
    was_interrupted = pause.interrupt(() => {
      listener.type_text("cancel\n")
      listener.close_input()
      listener.wait_for_exit(1m)
    }, change_after_deadline)

    if not was_interrupted { return }
    is_canceled = listener.stdout().ends_with("canceled\n")
    expect listener.wait_for_exit(1m) == if is_canceled { 0 } else { 1 }
    if not is_canceled { expect run_command("recover w").exit_code == 0 }
    expect files() == "123A xy"
  })
}

// Has them act during a guess, crashes a few calls later, and recovers. Returns whether they acted.
fn crash_after_change(edit pause: Pause, calls_left: Size, act: concurrent fn()) -> Bool {
  listener = start_listening()
  was_interrupted = pause.interrupt(
    () => say(listener, guess),
    () => {
      act()

      // Once every call fails, the program can do no more than if it had been killed.
      main_host().edit_disk(disk => disk.failing_calls = [calls_left] + List.filled(1000, 0))
    },
  )

  kill(listener)
  main_host().edit_disk(disk => disk.failing_calls = [])
  expect run_command("recover w").exit_code == 0
  was_interrupted
}

test "a change at any moment survives a crash soon after it" {
  set_time_limit(120s)
  calls_left = each(0, 3, 10, 30)
  at_each_file_operation((edit pause) => {
    was_interrupted = crash_after_change(edit pause, calls_left, change_last_line)
    expect files() == if was_interrupted { "123A xy" } else { "1234 xy" }
  })
}

test "a save of the guess at any moment of an undo is copied, and reported once" {
  set_time_limit(120s)
  at_each_file_operation((edit pause) => {
    listener = start_listening()
    _ = say(listener, guess)
    (replies, saved) = pause.during(
      () => say(listener, "cancel"),
      () => {
        change_last_line()
        files()
      },
    )

    had_guess = saved == "23A xy"
    expect replies.count("merged: ") == if had_guess { 1 } else { 0 }
    expect read_file("w/.dictate/merged/a") == if had_guess { file_of("23A") } else { none }
  })
}

fn rewrite(path: Str, line: Str) {
  write_file(path, (read_file(path) else "").replace(line, "T"))
}

test "a moved line isn't lost if they touch its old place in the middle of the undo" {
  set_time_limit(120s)
  at_each_file_operation((edit pause) => {
    listener = start_listening()
    _ = say(listener, "partial open a then move line 1 to the end of sub/b")
    was_interrupted = pause.interrupt(() => say(listener, "cancel"), () => rewrite("w/a", "2"))
    if not was_interrupted { return }
    expect files() == if listener.stdout().contains("did not undo") { "T34 xy1" } else { "1T34 xy" }
  })
}

const moves_between_files: List<Text> = [
  "open sub/b then open a then move line 1 to the end of sub/b",
  "open a then move line 1 to the top of sub/b then open sub/b then move line 3 to the end of a",
  "open a then move line 1 to the end of sub/b then open sub/b then move line 2 to the top of a",
]

test "whichever way lines were moved, no save or crash during an undo loses one" {
  set_time_limit(120s)
  (moves, ending) =
    (each(moves_between_files), each("cancel", "partial open a then insert after line 3 n"))
  (path, line) = each(("w/a", "2"), ("w/sub/b", "x"))
  is_crash = each(false, true)
  at_each_file_operation((edit pause) => {
    listener = start_listening()
    _ = say(listener, "partial {moves}")
    was_interrupted = pause.interrupt(
      () => {
        listener.type_text("{ending}\n")
        wait(10s)
      },
      () => {
        if is_crash { power_loss() }
        rewrite(path, line)
      },
    )

    if not was_interrupted { return }
    kill(listener)
    recap = run_command("recover w").stdout
    expected = "1234 xy".replace(line, "T")
    expect expected.bytes.filter(letter => not files().has(letter)).utf8_lossy() == ""
    if not recap.contains("put aside") { expect files() == expected }
  })
}

test "a file that they make private during an undo stays private" {
  set_time_limit(120s)
  at_each_file_operation((edit pause) => {
    listener = start_listening()
    _ = say(listener, guess)
    was_interrupted =
      pause.interrupt(() => say(listener, "cancel"), () => file_details.chmod("w/a", 0o600))

    if was_interrupted { expect permissions_of("w/a")?.0 == 0o600 }
  })
}

table Regrant  | expected: (Int, Int, Int) {
  mode         | (0o2750, 0, 0)
  owner        | (0o644, 7, 0)
  group        | (0o644, 0, 7)
  private_save | (0o600, 0, 0)
}

fn regrant(change: Regrant) {
  match change {
    :mode => file_details.chmod("w/a", 0o2750)
    :owner => file_details.chown("w/a", 7, none)
    :group => file_details.chown("w/a", none, 7)
    :private_save => {
      io.save_private("w/next", (read_file("w/a") else "").replace("4", "A"))
      io.rename("w/next", "w/a")
    }
  }
}

test "a change of permissions at any moment of an utterance survives it" {
  set_time_limit(120s)
  (change, ending) = (each(Regrant.all), each("cancel", "final open a then delete line 2"))
  at_each_file_operation((edit pause) => {
    listener = start_listening()
    was_interrupted = pause.interrupt(
      () => {
        _ = say(listener, guess)
        say(listener, ending)
      },
      () => regrant(change),
    )

    if not was_interrupted { return }
    expect permissions_of("w/a") == change.expected
    expect files().replace("A", "4") == if ending == "cancel" { "1234 xy" } else { "134 xy" }
  })
}

test "a change of permissions at any moment survives a crash soon after it" {
  set_time_limit(120s)
  (change, calls_left) = (each(Regrant.all), each(3, 10, 30))
  at_each_file_operation((edit pause) => {
    was_interrupted = crash_after_change(edit pause, calls_left, () => regrant(change))
    if was_interrupted { expect permissions_of("w/a") == change.expected }
    expect files().replace("A", "4") == "1234 xy"
  })
}

test "of two changes of mode on either side of a swap, the later stays" {
  set_time_limit(120s)
  later = each(0o700, 0o644)
  at_each_file_operation((edit pause) => {
    listener = start_listening()
    _ = pause.interrupt(() => say(listener, guess), () => file_details.chmod("w/a", 0o600))
    kill(listener)
    file_details.chmod("w/a", later)
    expect run_command("recover w").exit_code == 0
    expect permissions_of("w/a")?.0 == later
  })
}

fn append(letter: Str) {
  write_file("w/a", ((read_file("w/a") else "").bytes) + file_of(letter))
}

test "two appends survive, even on either side of a swap" {
  set_time_limit(120s)
  delay = each(1ms, 5ms, 20ms)
  at_each_file_operation((edit pause) => {
    listener = start_listening()
    was_interrupted = pause.interrupt(
      () => {
        listener.type_text("{guess}\n")
        for _ in 0..500 {
          if read_file("w/a") != file_of("1234") { break }
          wait(1ms)
        }
      },
      () => append("A"),
    )

    wait(delay)
    append("B")
    wait(1s)
    _ = say(listener, "cancel")
    expect files() == if was_interrupted { "1234AB xy" } else { "1234B xy" }
  })
}

test "a link that takes the file's place at any moment stays there" {
  set_time_limit(120s)
  at_each_file_operation((edit pause) => {
    listener = start_listening()
    was_interrupted = pause.interrupt(
      () => {
        _ = say(listener, guess)
        say(listener, "cancel")
      },
      () => {
        io.remove("w/a")
        file_details.make_symlink("sub/b", "w/a")
      },
    )

    if was_interrupted {
      expect file_details.link_target("w/a") == "sub/b"
      expect read_file("w/sub/b") == file_of("xy")
    }
  })
}

test "what a program writes long after it opened the file survives" {
  set_time_limit(120s)
  at_each_file_operation((edit pause) => {
    listener = start_listening()
    (_, opened) =
      pause.during(() => say(listener, guess), () => io.open_to_write("w/a", durable: false))

    file = take opened else return
    wait(1s)
    file.add("A\n")
    _ = take file
    expect say(listener, "cancel").ends_with("canceled")
    expect files() == "1234A xy"
  })
}

test "an undo that another program holds up is finished by the next run" {
  with_folder(() => {
    listener = start_listening()
    _ = say(listener, guess)
    file = io.open_to_write("w/a")
    listener.type_text("cancel\n")
    expect listener.wait_for_exit(1m) == 1
    expect listener.stderr().starts_with("dictate: an utterance couldn't be undone")

    file.add("A\n")
    _ = take file
    expect run_command("recover w").exit_code == 0
    expect files() == "1234A xy"
  })
}

test "whenever they remove its records, an utterance is whole and the next one is kept" {
  set_time_limit(120s)
  removed: Path = each("w/.dictate", "w/.dictate/slots", "w/.dictate/journal")
  ending = each("cancel", "final open a then move line 2 to the top of sub/b")
  at_each_file_operation((edit pause) => {
    listener = start_listening()
    was_interrupted = pause.interrupt(
      () => {
        _ = say(listener, "partial open a then move line 1 to the end of sub/b")
        say(listener, ending)
      },
      () => io.remove_tree(removed),
    )

    is_kept = listener.stdout().ends_with("kept utterance 1\n")
    expect files() == if is_kept { "134 2xy" } else { "1234 xy" }

    number = if is_kept { 2 } else { 1 }
    expect say(listener, "final open a then delete line 1").ends_with("kept utterance {number}")
    expect read_file("w/.dictate/.gitignore") == "*\n"
  })
}

test "if a crashed run's slots are removed, its guess is undone or else reported" {
  set_time_limit(120s)
  is_changed = each(false, true)
  at_each_file_operation((edit pause) => {
    listener = start_listening()
    _ = pause.interrupt(
      () => {
        listener.type_text("{guess}\n")
        wait(1s)
      },
      () => kill(listener),
    )

    kill(listener)
    io.remove_tree("w/.dictate/slots")
    if is_changed { change_last_line() }
    left = files()

    result = run_command("recover w")
    expect result.exit_code == 0
    if result.stdout.contains("conflict") {
      expect is_changed and files() == left
      expect read_file("w/.dictate/rescued/1/a") == file_of("1234")
    } else {
      expect files() == if is_changed { "123A xy" } else { "1234 xy" }
    }
  })
}

test "a save at any moment of a scratch survives it, and the step is scratched whole or not at all" {
  set_time_limit(120s)
  line = each("4", "2")
  at_each_file_operation((edit pause) => {
    listener = start_listening()
    _ = say(listener, "final open a then move line 1 to the end of sub/b")
    (replies, saved) = pause.during(
      () => say(listener, "final scratch that"),
      () => {
        rewrite("w/a", line)
        read_file("w/a") else ""
      },
    )

    theirs = saved else return
    had_step = not theirs.contains("1")
    is_refused = had_step and line == "2"
    expect replies.ends_with(
      if is_refused { "what utterance 1 did to a" } else { "kept utterance 2" }
    )
    expect files() == (if is_refused { "234 xy1" } else { "1234 xy" }).replace(line, "T")
    expect read_file("w/.dictate/merged/a")
      == if had_step and not is_refused { saved } else { none }
    expect replies.count("merged: ") == if had_step and not is_refused { 1 } else { 0 }
    expect not io.exists("w/.dictate/rescued")
  })
}

test "no save or crash during the undo of a scratch loses a line that it moved" {
  set_time_limit(120s)
  (moves, (path, line)) = (each(moves_between_files), each(("w/a", "2"), ("w/sub/b", "x")))
  is_crash = each(false, true)
  at_each_file_operation((edit pause) => {
    listener = start_listening()
    _ = say(listener, "final {moves}")
    kept = files()
    _ = say(listener, "partial scratch that")
    was_interrupted = pause.interrupt(
      () => {
        listener.type_text("cancel\n")
        wait(10s)
      },
      () => {
        if is_crash { power_loss() }
        rewrite(path, line)
      },
    )

    if not was_interrupted { return }
    kill(listener)
    recap = run_command("recover w").stdout
    expected = kept.replace(line, "T")
    expect expected.bytes.filter(letter => not files().has(letter)).utf8_lossy() == ""
    if not recap.contains("put aside") { expect files() == expected }
  })
}
