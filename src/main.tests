import server/scenarios { CommandResult, main_host, read_file, run_command, write_file }
import ./helpers { files, say, start_listening, with_folder }

with scenarios

test "edits show while she speaks, and follow the guesses" {
  with_folder(() => {
    listener = start_listening()
    expect say(listener, "partial open a then delete")
      == "showing 0 edits, waiting: expected line, but heard no more"
    expect say(listener, "partial open a then delete line two")
      == "did delete line 2 of a\nshowing 1 edit"
    expect files() == "134 xy"

    expect say(listener, "final open a then delete line three")
      == "undid delete line 2 of a\ndid delete line 3 of a\nkept utterance 1"
    expect files() == "124 xy"

    // The file stays open for the next utterance.
    _ = say(listener, "partial move line 1 to the top of sub slash b")
    expect files() == "24 1xy"
    expect say(listener, "cancel") == "undid move line 1 of a to go at the top of sub/b\ncanceled"
    expect files() == "124 xy"
  })
}

test "a revision undoes only the commands that changed, and leaves other files untouched" {
  with_folder(() => {
    listener = start_listening()
    _ = say(listener, "partial open a then delete line 1 then open sub/b then delete line 1")
    before = io.stat("w/sub/b")
    expect say(listener, "final open a then delete line 2 then open sub/b then delete line one")
      == "undid delete line 1 of a\ndid delete line 2 of a\nkept utterance 1"
    expect files() == "134 y" and io.stat("w/sub/b") == before
  })
}

test "a final transcript with one bad command is refused whole" {
  (ending, why) = each(
    ("delete line 9", "a has 3 lines, so there is no line 9"),
    ("open c", "w/c: no such file or folder"),
    ("um", `expected open, insert, delete or move, but heard "um"`),
  )
  with_folder(() => {
    listener = start_listening()
    _ = say(listener, "partial open a then move line 1 to the end of sub/b")
    reply = say(listener, "final open a then move line 1 to the end of sub/b then {ending}")
    expect reply == "undid move line 1 of a to go at the end of sub/b\nrefused: {why}"
    expect files() == "1234 xy"
    expect say(listener, "final delete line 1") == "refused: no file is open"
  })
}

test "an utterance that the input leaves unfinished is undone" {
  (ending, exit_code) = each(("", 0), ("final open a then delete line 1", 2), ("hello\n", 2))
  with_folder(() => {
    result = run_command("listen w", input: "partial open a then delete line 2\n{ending}")
    expect result.exit_code == exit_code and result.stdout.ends_with("undid delete line 2 of a\n")
    expect files() == "1234 xy"
  })
}

test "a second copy refuses to start" {
  with_folder(() => {
    _ = say(start_listening(), "partial open a then delete line 1")
    expect run_command("listen w")
      == CommandResult { exit_code: 1, stderr: "dictate: another dictate is using this folder\n" }
    expect files() == "234 xy"
  })
}
