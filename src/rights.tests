// Files that someone may write, but she may not. test/rights.py has those of other users.
import file_details
import io
import server/scenarios
import ./helpers { files, say, start_listening, with_folder }
import ./pauses { at_each_file_operation }

with scenarios

type Mode = Int where 0 <= it <= 0o777

test "no command changes a file that she may not write, whoever else may" (bits: Mode) {
  (earlier, words) = each(
    ("open sub/b", "open a then delete line 1"),
    ("open a", "insert at the top n"),
    ("open a", "move line 1 to the top of sub/b"),
    ("open sub/b", "move line 1 to the top of a"),
    ("open sub/b", "scratch that"),
    ("scratch that", "redo that"),
  )
  with_folder(() => {
    listener = start_listening()
    _ = say(listener, "final open a then move line 4 to the end of sub/b")
    _ = say(listener, "final {earlier}")
    file_details.chmod("w/a", (bits | 0o400) & ~0o200)
    before = (files(), io.stat("w/a"))
    expect say(listener, "partial {words}") == "showing 0 edits, waiting: a is read-only"
    expect say(listener, "final {words}") == "refused: a is read-only"
    expect (files(), io.stat("w/a")) == before
  })
}

test "a move to a file in a read-only folder takes nothing from its old file" {
  with_folder(() => {
    file_details.chmod("w/sub", 0o555)
    expect say(start_listening(), "partial open a then move line 3 to the end of sub/b")
      == "showing 0 edits, waiting: sub/b is read-only"
    expect files() == "1234 xy"
  })
}

test "a right that she loses before the edit is staged stops that edit" {
  set_time_limit(120s)
  at_each_file_operation((edit pause) => {
    listener = start_listening()
    (reply, was_staged) = pause.during(
      () => say(listener, "final open a then delete line 1"),
      () => {
        file_details.chmod("w/a", 0o464)
        files() != "1234 xy" or not io.list_names("w/.dictate/slots").is_empty()
      },
    )

    if was_staged == false {
      expect reply == "refused: a is read-only" and files() == "1234 xy"
    }
  })
}

test "a guess is still undone if its file becomes read-only meanwhile" {
  ending = each("cancel", "final open a then delete line 1")
  with_folder(() => {
    listener = start_listening()
    _ = say(listener, "partial open a then delete line 1")
    file_details.chmod("w/a", 0o464)
    expect say(listener, ending).starts_with("undid delete line 1 of a") and files() == "1234 xy"
  })
}
