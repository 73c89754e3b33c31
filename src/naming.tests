// Naming a file without its full path or its capitals.
import io
import sim
import tasks
import server/scenarios { power_loss, read_file, run_command, wait, write_file }
import ./helpers { expect_dialogue, file_of, files, letters_in, say, start_listening, with_folder }

with scenarios

fn with_empty_folder(scene: fn()) {
  with_folder(() => {
    io.remove("w/a")
    io.remove_tree("w/sub")
    scene()
  })
}

test "the end of a path finds its file, which stays open when another match appears" {
  with_empty_folder(() => {
    write_file("w/README.md", file_of("ab"))
    write_file("w/src/app/dates.py", file_of("123"))
    expect_dialogue("""
      last kept: nothing
      ready
      > final open readme dot md then delete line 1
      did delete line 1 of README.md
      kept utterance 1
      > final open dates dot py then insert at the top x
      did insert "x" at the top of src/app/dates.py
      kept utterance 2
      > final open APP slash Dates dot PY then move line 1 to the end of readme dot md
      did move line 1 of src/app/dates.py to go at the end of README.md
      kept utterance 3
      > final open tes dot py
      refused: w/tes.py: no such file or folder
      > final open src slash dates dot py
      refused: w/src/dates.py: no such file or folder
      > final open app
      refused: w/app: no such file or folder
      """)
    expect letters_in("README.md") == "bx" and letters_in("src/app/dates.py") == "123"

    write_file("w/test/dates.py", file_of("t"))
    expect_dialogue("""
      last kept: utterance 3, "open APP slash Dates dot PY then move line 1 to the end of readme dot md"
      open file: src/app/dates.py
      ready
      > final open dates dot py then delete line 1
      refused: dates.py could be src/app/dates.py or test/dates.py
      > final delete line 3
      did delete line 3 of src/app/dates.py
      kept utterance 4
      > final open app slash dates dot py then delete line 3
      refused: src/app/dates.py has 2 lines, so there is no line 3
      """)
    expect letters_in("src/app/dates.py") == "12" and letters_in("test/dates.py") == "t"
  })
}

test "an exact path comes first, and then a whole path in another case" {
  with_empty_folder(() => {
    write_file("w/README.md", file_of("12"))
    write_file("w/docs/readme.md", file_of("d"))
    write_file("w/Makefile", file_of("M"))
    write_file("w/makefile", file_of("m"))
    write_file("w/lib/makefile", file_of("l"))
    expect_dialogue("""
      last kept: nothing
      ready
      > final open readme dot md then delete line 1
      did delete line 1 of README.md
      kept utterance 1
      > final open MAKEFILE then delete line 1
      refused: MAKEFILE could be Makefile or makefile
      > final open makefile then delete line 1
      did delete line 1 of makefile
      kept utterance 2
      """)
    expect letters_in("README.md") == "2"
      and letters_in("makefile") == ""
      and letters_in("Makefile") == "M"
  })
}

test "a guess waits at a name with several matches, and a final is refused" {
  with_empty_folder(() => {
    write_file("w/notes", file_of("12"))
    write_file("w/a/x.py", file_of("a"))
    write_file("w/b/x.py", file_of("b"))
    write_file("w/C/x.py", file_of("c"))
    write_file("w/d/e/X.py", file_of("d"))
    expect_dialogue("""
      last kept: nothing
      ready
      > partial open notes then delete line 2 then move line 1 to the top of x dot py
      did delete line 2 of notes
      showing 1 edit, waiting: x.py could be C/x.py or a/x.py or 2 more
      > final open notes then delete line 2 then move line 1 to the top of x dot py
      undid delete line 2 of notes
      refused: x.py could be C/x.py or a/x.py or 2 more
      > final open notes then move line 1 to the top in e slash x dot py
      did move line 1 of notes to go at the top of d/e/X.py
      kept utterance 1
      """)
    expect letters_in("notes") == "2" and letters_in("d/e/X.py") == "1d"
  })
}

test "a file in .git or node_modules needs its exact path" {
  with_empty_folder(() => {
    write_file("w/.git/refs/heads/main", file_of("0"))
    write_file("w/web/node_modules/lib/index.js", file_of("n"))
    write_file("w/web/index.js", file_of("12"))
    write_file("w/.github/ci.yml", file_of("c"))
    expect_dialogue("""
      last kept: nothing
      ready
      > final open main
      refused: w/main: no such file or folder
      > final open index dot js then delete line 1
      did delete line 1 of web/index.js
      kept utterance 1
      > final open lib slash index dot js
      refused: w/lib/index.js: no such file or folder
      > final open web slash node underscore modules slash lib slash index dot js
      kept utterance 2
      > final open ci dot yml then delete line 1
      did delete line 1 of .github/ci.yml
      kept utterance 3
      """)
    expect letters_in("web/index.js") == "2" and letters_in(".github/ci.yml") == ""
  })
}

test "guesses at a file that was found are revised, scratched and redone" {
  with_empty_folder(() => {
    write_file("w/docs/Notes.txt", file_of("123"))
    write_file("w/a/todo", file_of("a"))
    write_file("w/b/todo", file_of("b"))
    expect_dialogue("""
      last kept: nothing
      ready
      > partial open notes
      showing 0 edits, waiting: w/notes: no such file or folder
      > partial open notes dot txt then delete line one
      did delete line 1 of docs/Notes.txt
      showing 1 edit
      > final open notes dot txt then delete line two
      undid delete line 1 of docs/Notes.txt
      did delete line 2 of docs/Notes.txt
      kept utterance 1
      > final open todo then scratch that
      refused: todo could be a/todo or b/todo
      > final open notes dot txt then scratch that
      did scratch utterance 1
      kept utterance 2
      > final redo that
      did redo utterance 1
      kept utterance 3
      """)
    expect letters_in("docs/Notes.txt") == "13"
  })
}

test "the open file isn't searched for once it's gone, unless she names it again" {
  with_folder(() => {
    listener = start_listening()
    _ = say(listener, "final open a")
    io.rename("w/a", "w/sub/a")
    for words in ["delete line 1", "insert at top n then open a", "move line 1 to the end of a"] {
      expect say(listener, "final {words}") == "refused: w/a: no such file or folder"
    }

    expect say(listener, "final open a then delete line 1")
      == "did delete line 1 of sub/a\nkept utterance 2"
  })
}

test "a match that appears during an utterance counts, and the guess is undone" {
  (added, ending) = each(
    ("w/other/b", "refused: b could be other/b or sub/b"),
    ("w/b", "did delete line 1 of b\nkept utterance 1"),
  )
  with_folder(() => {
    listener = start_listening()
    _ = say(listener, "partial open b then delete line 1")
    expect files() == "1234 y"
    write_file(added, file_of("n"))
    expect say(listener, "final open b then delete line 1")
      == "undid delete line 1 of sub/b\n{ending}"
    expect files() == "1234 xy"
  })
}

test "a file that they rename during a guess isn't found and edited a second time" {
  name = each("sub/b", "b")
  with_folder(() => {
    listener = start_listening()
    _ = say(listener, "partial open {name} then delete line 1")
    io.make_folders("w/lib")
    io.rename("w/sub", "w/lib/sub")
    expect say(listener, "final open {name} then delete line 1")
      .ends_with("refused: someone else changed the same part of sub/b")
    expect letters_in("lib/sub/b") == "y"
    expect say(listener, "final open {name}") == "kept utterance 1"
  })
}

const operations = 200

test "if they save a guess by removing it first, at any moment, its name means no other file" {
  set_time_limit(120s)
  operation = each(1..=operations)
  with_folder(() => {
    for folder in ["one", "two"] { write_file("w/{folder}/a", file_of("n")) }
    listener = start_listening()
    _ = say(listener, "partial open a then delete line 1")
    (_, saved) = sim.pause_at_file_operation(
      operation,
      1m,
      () => {
        listener.type_text("final open a then delete line 1\n")
        for _ in 0..100 {
          wait(1ms)
          if read_file("w/a") is none { break }
        }

        wait(20ms)
        write_file("w/a", file_of("234"))
      },
      _ => io.remove("w/a"),
    )

    if operation == operations { expect saved is none }
    wait(10s)

    // Any final is refused if its file is missing just as its mode is checked.
    is_kept = listener.stdout().ends_with("showing 1 edit\nkept utterance 1\n")
    expect is_kept or listener.stdout().ends_with("refused: w/a: no such file or folder\n")
    expect files() == if is_kept { "234 xy" } else { "1234 xy" }
    expect letters_in("one/a") == "n" and letters_in("two/a") == "n"
  })
}
