// Someone else changes the files while she speaks.
import io
import server/scenarios { power_loss, read_file, remove_file, run_command, wait, write_file }
import ./helpers {
  cancel_or_crash, crash_and_recover, file_of, files, kill, merged_a, say, start_listening,
  with_folder,
}

with scenarios

const move_across = "open a then move line 1 to the end of sub/b"

test "their change stays when her edits are undone, however the utterance ends" {
  ending = each("cancel", "end of input", "crash")
  with_folder(() => {
    listener = start_listening()
    _ = say(listener, "partial {move_across}")
    write_file("w/a", file_of("23A"))
    write_file("w/sub/b", file_of("xy1B"))

    match ending {
      "cancel" => _ = say(listener, "cancel")
      "end of input" => listener.close_input()
      else => {
        kill(listener)
        expect run_command("recover w").exit_code == 0
      }
    }

    _ = listener.wait_for_exit(1s)
    expect files() == "123A xyB"
  })
}

test "among equal lines, their change stays on the line that they changed" {
  (guesses, theirs, expected): (List<Text>, Str, Str) = each(
    (["move lines 2 to 4 after line 9"], "fgxYzhxyz", "fxyzgxYzh"),
    (["delete lines 2 to 5"], "fxYzh", "fxyzgxYzh"),
    (["delete lines 5 to 8"], "fxYzh", "fxYzgxyzh"),
    (["delete lines 5 to 8", "delete lines 2 to 5"], "fxYzh", "fxyzgxYzh"),
  )
  is_crash = each(false, true)
  with_folder(() => {
    write_file("w/a", file_of("fxyzgxyzh"))
    listener = start_listening()
    for guess in guesses { _ = say(listener, "partial open a then {guess}") }
    write_file("w/a", file_of(theirs))

    replies = cancel_or_crash(listener, is_crash)
    expect files() == "{expected} xy" and not replies.contains("conflict")
  })
}

test "the final transcript applies to the file as they would have left it" {
  // An editor may or may not have reloaded the file.
  (theirs, report) = each(("A124", "{merged_a}\n"), ("A1234", ""))
  with_folder(() => {
    listener = start_listening()
    _ = say(listener, "partial open a then delete line 3")
    write_file("w/a", file_of(theirs))
    expect say(listener, "final open a then delete line 3") == "{report}kept utterance 1"
    expect files() == "A134 xy"
  })
}

test "a file is left alone if they change her provisional line, and the rest is undone" {
  with_folder(() => {
    listener = start_listening()
    _ = say(listener, "partial {move_across}")
    write_file("w/sub/b", file_of("xyB"))
    _ = say(listener, "partial {move_across} then")
    expect say(listener, "final {move_across}")
      == "refused: someone else changed the same part of sub/b"
    expect listener.stdout().contains(
      "conflict: sub/b may still hold part of a guess, and its earlier text is in "
        + ".dictate/rescued/1/sub/b\n"
    )
    expect files() == "1234 xyB" and read_file("w/.dictate/rescued/1/sub/b") == file_of("xy")

    // The next utterance can edit it again, and each recap has a reminder of the copy.
    _ = say(listener, "final {move_across}")
    expect files() == "234 xyB1"
    listener.close_input()
    expect listener.wait_for_exit(1m) == 0
    expect run_command("recover w").stdout.ends_with("put aside: .dictate/rescued/1/sub/b\n")
  })
}

test "a conflict undoes her other edits in that file, and the copy has none of them" {
  with_folder(() => {
    write_file("w/a", file_of("1234567"))
    listener = start_listening()
    guess =
      "partial open a then insert at top n then delete line 4 then open sub/b then delete line 1"
    _ = say(listener, guess)
    write_file("w/a", file_of("n12456A"))
    _ = say(listener, guess)
    write_file("w/a", file_of("B12456A"))

    // She isn't told that the edits which are still there were undone.
    expect say(listener, "cancel") == """
      {merged_a}
      conflict: a may still hold part of a guess, and its earlier text is in .dictate/rescued/1/a
      undid delete line 1 of sub/b
      undid delete line 4 of a
      canceled
      """
    expect files() == "B123456A xy" and read_file("w/.dictate/rescued/1/a") == file_of("123456A")
  })
}

test "she isn't told that a move was undone when a conflict left half of it" {
  is_crash = each(false, true)
  with_folder(() => {
    listener = start_listening()
    _ = say(listener, "partial {move_across}")
    write_file("w/sub/b", file_of("xyB"))
    replies = cancel_or_crash(listener, is_crash)

    expect files() == "1234 xyB"
    expect replies.lines()[if is_crash { 2 } else { 1 }]
      == if is_crash {
        "unfinished and undone, apart from any conflict: \"{move_across}\""
      } else {
        "conflict: only half undid move line 1 of a to go at the end of sub/b"
      }
  })
}

test "whatever fails, a line moved out of a file with a conflict stays, and is in the copy too" {
  set_time_limit(120s)
  with_folder(() => {
    listener = start_listening()
    _ = say(listener, "partial {move_across}")
    kill(listener)
    write_file("w/a", file_of("A34"))

    _ = simulate(() => run_command("recover w"))
    power_loss()
    expect files() == "A34 xy1"

    copy_path = run_command("recover w").stdout.cut_text("put aside: ").1?.lines().first()
    expect files() == "A34 xy1"
    expect copy_path is some(path) and read_file("w/{path}") == file_of("1234")
  })
}

test "a crash doesn't bring back a guess that their save had already ended" {
  (theirs, copies) = each(("1234", 1), ("A34", 2))
  with_folder(() => {
    listener = start_listening()
    _ = say(listener, "partial open a then delete line 1")
    write_file("w/a", file_of(theirs))
    _ = say(listener, "partial open a")

    // This looks just like the guess, which is now an earlier one. So it's a conflict, and stays.
    write_file("w/a", file_of("234"))
    expect crash_and_recover().count("put aside") == copies
    expect files() == "234 xy"
  })
}

test "a conflict in a file that was only misheard doesn't cost her the utterance" {
  with_folder(() => {
    listener = start_listening()
    _ = say(listener, "partial open sub/b then insert at top n")
    write_file("w/sub/b", file_of("Bxy"))
    expect say(listener, "final open a then insert at top n").ends_with("kept utterance 1")
    expect files() == "n1234 Bxy"
  })
}

test "a file that they removed isn't brought back" {
  with_folder(() => {
    listener = start_listening()
    _ = say(listener, "partial {move_across}")
    remove_file("w/a")
    expect say(listener, "cancel").starts_with("conflict: a may still hold")
    expect files() == "missing xy1" and read_file("w/.dictate/rescued/1/a") == file_of("1234")
  })
}

test "whatever fails during recovery, their changes and her earlier text both survive" {
  set_time_limit(120s)
  with_folder(() => {
    listener = start_listening()
    _ = say(listener, "partial {move_across}")
    kill(listener)
    write_file("w/a", file_of("23A"))
    write_file("w/sub/b", file_of("xyB"))

    _ = simulate(() => run_command("recover w"))
    copy_path = run_command("recover w").stdout.cut_text("put aside: ").1?.lines().first()
    expect files() == "123A xyB"
    expect copy_path is some(path) and read_file("w/{path}") == file_of("xy")
  })
}

test "an editor that removes the file for a moment as it saves causes no conflict" {
  with_folder(() => {
    listener = start_listening()
    _ = say(listener, "partial {move_across}")
    remove_file("w/a")
    listener.type_text("cancel\n")
    wait(30ms)
    write_file("w/a", file_of("23A"))
    wait(1s)
    expect files() == "123A xy"
  })
}

test "a guess is still undone after they remove .dictate, as git clean does" {
  with_folder(() => {
    listener = start_listening()
    _ = say(listener, "partial {move_across}")
    io.remove_tree("w/.dictate")
    listener.type_text("cancel\n")
    wait(10s)
    expect files() == "1234 xy"
    expect say(listener, "final {move_across}").ends_with("kept utterance 1")
  })
}

test "removing .dictate doesn't let a second copy start" {
  with_folder(() => {
    _listener = start_listening()
    io.remove_tree("w/.dictate")
    expect run_command("recover w").stderr == "dictate: another dictate is using this folder\n"
  })
}

test "a line of theirs that an undo takes for hers is still in a copy" {
  is_crash = each(false, true)
  with_folder(() => {
    write_file("w/a", file_of("123"))
    listener = start_listening()
    _ = say(listener, "partial open a then insert at the end }")
    write_file("w/a", file_of(`123{}`))
    if is_crash {
      expect crash_and_recover().starts_with("{merged_a}\nlast kept: nothing\n")
    } else {
      expect say(listener, "cancel") == "{merged_a}\nundid insert \"}\" at the end of a\ncanceled"
    }

    power_loss()
    expect files() == `123{ xy` and read_file("w/.dictate/merged/a") == file_of(`123{}`)
    recap = run_command("recover w").stdout
    expect not recap.contains("merged") and not recap.contains("conflict")
  })
}

test "whatever fails, their save is in its file or in a durable copy" {
  set_time_limit(120s)
  with_folder(() => {
    listener = start_listening()
    _ = say(listener, "partial {move_across}")
    kill(listener)
    saves = [("a", file_of("23A")), ("sub/b", file_of("xy1B"))]
    for (file, saved) in saves { write_file("w/{file}", saved) }

    _ = simulate(() => run_command("recover w"))
    power_loss()
    for (file, saved) in saves {
      expect read_file("w/{file}") == saved or read_file("w/.dictate/merged/{file}") == saved
    }
  })
}

test "a later copy replaces one that's in its way, after a file becomes a folder and back" {
  with_folder(() => {
    listener = start_listening()
    names: List<Text> = ["c", "c/d/e", "c"]
    for name in names {
      folder = io.Folder.open_to_edit("w")
      folder.remove_tree("c")
      if name != "c" { folder.make_folders("c/d") }
      folder.save(name, file_of("123"))
      _ = say(listener, "partial open {name} then delete line 1")
      folder.save(name, file_of("23A"))
      expect say(listener, "cancel").starts_with("merged: ")
      expect folder.read(name) == file_of("123A").bytes
      expect folder.read(".dictate/merged/{name}") == file_of("23A").bytes
    }
  })
}
