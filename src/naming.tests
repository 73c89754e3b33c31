// Naming a file without its full path or its capitals.
import file_details
import io
import system
import tasks
import server/scenarios { main_host, read_file, wait, write_file }
import ./helpers {
  crash_and_recover, expect_dialogue, file_of, files, letters_in, say, start_listening, with_folder,
}
import ./pauses { at_each_file_operation }

with scenarios

fn with_empty_folder(scene: fn()) {
  with_folder(() => {
    io.remove("w/a")
    io.remove_tree("w/sub")
    scene()
  })
}

test "the end of a path finds its file, which stays open when another match appears" {
  with_empty_folder(() => {
    write_file("w/README.md", file_of("ab"))
    write_file("w/src/app/dates.py", file_of("123"))
    expect_dialogue("""
      last kept: nothing
      ready
      > final open readme dot md then delete line 1
      did delete line 1 of README.md
      kept utterance 1
      > final open dates dot py then insert at the top x
      did insert "x" at the top of src/app/dates.py
      kept utterance 2
      > final open APP slash Dates dot PY then move line 1 to the end of readme dot md
      did move line 1 of src/app/dates.py to go at the end of README.md
      kept utterance 3
      > final open tes dot py
      refused: w/tes.py: no such file or folder
      > final open src slash dates dot py
      refused: w/src/dates.py: no such file or folder
      > final open app
      refused: w/app: no such file or folder
      """)
    expect letters_in("README.md") == "bx" and letters_in("src/app/dates.py") == "123"

    write_file("w/test/dates.py", file_of("t"))
    expect_dialogue("""
      last kept: utterance 3, "open APP slash Dates dot PY then move line 1 to the end of readme dot md"
      open file: src/app/dates.py
      ready
      > final open dates dot py then delete line 1
      refused: dates.py could be src/app/dates.py or test/dates.py
      > final delete line 3
      did delete line 3 of src/app/dates.py
      kept utterance 4
      > final open app slash dates dot py then delete line 3
      refused: src/app/dates.py has 2 lines, so there is no line 3
      """)
    expect letters_in("src/app/dates.py") == "12" and letters_in("test/dates.py") == "t"
  })
}

test "an exact path comes first, and then a whole path in another case" {
  with_empty_folder(() => {
    write_file("w/README.md", file_of("12"))
    write_file("w/docs/readme.md", file_of("d"))
    write_file("w/Makefile", file_of("M"))
    write_file("w/makefile", file_of("m"))
    write_file("w/lib/makefile", file_of("l"))
    expect_dialogue("""
      last kept: nothing
      ready
      > final open readme dot md then delete line 1
      did delete line 1 of README.md
      kept utterance 1
      > final open MAKEFILE then delete line 1
      refused: MAKEFILE could be Makefile or makefile
      > final open makefile then delete line 1
      did delete line 1 of makefile
      kept utterance 2
      """)
    expect letters_in("README.md") == "2"
      and letters_in("makefile") == ""
      and letters_in("Makefile") == "M"
  })
}

test "a guess waits at a name with several matches, and a final is refused" {
  with_empty_folder(() => {
    write_file("w/notes", file_of("12"))
    write_file("w/a/x.py", file_of("a"))
    write_file("w/b/x.py", file_of("b"))
    write_file("w/C/x.py", file_of("c"))
    write_file("w/d/e/X.py", file_of("d"))
    expect_dialogue("""
      last kept: nothing
      ready
      > partial open notes then delete line 2 then move line 1 to the top of x dot py
      did delete line 2 of notes
      showing 1 edit, waiting: x.py could be C/x.py or a/x.py or 2 more
      > final open notes then delete line 2 then move line 1 to the top of x dot py
      undid delete line 2 of notes
      refused: x.py could be C/x.py or a/x.py or 2 more
      > final open notes then move line 1 to the top in e slash x dot py
      did move line 1 of notes to go at the top of d/e/X.py
      kept utterance 1
      """)
    expect letters_in("notes") == "2" and letters_in("d/e/X.py") == "1d"
  })
}

test "a file in .git or node_modules needs its exact path" {
  with_empty_folder(() => {
    write_file("w/.git/refs/heads/main", file_of("0"))
    write_file("w/web/node_modules/lib/index.js", file_of("n"))
    write_file("w/web/index.js", file_of("12"))
    write_file("w/.github/ci.yml", file_of("c"))
    expect_dialogue("""
      last kept: nothing
      ready
      > final open main
      refused: w/main: no such file or folder
      > final open index dot js then delete line 1
      did delete line 1 of web/index.js
      kept utterance 1
      > final open lib slash index dot js
      refused: w/lib/index.js: no such file or folder
      > final open web slash node underscore modules slash lib slash index dot js
      kept utterance 2
      > final open ci dot yml then delete line 1
      did delete line 1 of .github/ci.yml
      kept utterance 3
      """)
    expect letters_in("web/index.js") == "2" and letters_in(".github/ci.yml") == ""
  })
}

test "guesses at a file that was found are revised, scratched and redone" {
  with_empty_folder(() => {
    write_file("w/docs/Notes.txt", file_of("123"))
    write_file("w/a/todo", file_of("a"))
    write_file("w/b/todo", file_of("b"))
    expect_dialogue("""
      last kept: nothing
      ready
      > partial open notes
      showing 0 edits, waiting: w/notes: no such file or folder
      > partial open notes dot txt then delete line one
      did delete line 1 of docs/Notes.txt
      showing 1 edit
      > final open notes dot txt then delete line two
      undid delete line 1 of docs/Notes.txt
      did delete line 2 of docs/Notes.txt
      kept utterance 1
      > final open todo then scratch that
      refused: todo could be a/todo or b/todo
      > final open notes dot txt then scratch that
      did scratch utterance 1
      kept utterance 2
      > final redo that
      did redo utterance 1
      kept utterance 3
      """)
    expect letters_in("docs/Notes.txt") == "13"
  })
}

test "the open file isn't searched for once it's gone, unless she names it again" {
  with_folder(() => {
    listener = start_listening()
    _ = say(listener, "final open a")
    io.rename("w/a", "w/sub/a")
    for words in ["delete line 1", "insert at top n then open a", "move line 1 to the end of a"] {
      expect say(listener, "final {words}") == "refused: w/a: no such file or folder"
    }

    expect say(listener, "final open a then delete line 1")
      == "did delete line 1 of sub/a\nkept utterance 2"
  })
}

test "a match that appears during an utterance counts, and the guess is undone" {
  (added, ending) = each(
    ("w/other/b", "refused: b could be other/b or sub/b"),
    ("w/b", "did delete line 1 of b\nkept utterance 1"),
  )
  with_folder(() => {
    listener = start_listening()
    _ = say(listener, "partial open b then delete line 1")
    expect files() == "1234 y"
    write_file(added, file_of("n"))
    expect say(listener, "final open b then delete line 1")
      == "undid delete line 1 of sub/b\n{ending}"
    expect files() == "1234 xy"
  })
}

test "a file that they rename during a guess isn't found and edited a second time" {
  name = each("sub/b", "b")
  with_folder(() => {
    listener = start_listening()
    _ = say(listener, "partial open {name} then delete line 1")
    io.make_folders("w/lib")
    io.rename("w/sub", "w/lib/sub")
    expect say(listener, "final open {name} then delete line 1")
      .ends_with("refused: someone else changed the same part of sub/b")
    expect letters_in("lib/sub/b") == "y"
    expect say(listener, "final open {name}") == "kept utterance 1"
  })
}

test "if they save a guess by removing it first, at any moment, its name means no other file" {
  set_time_limit(120s)
  at_each_file_operation((edit pause) => {
    for folder in ["one", "two"] { write_file("w/{folder}/a", file_of("n")) }
    listener = start_listening()
    _ = say(listener, "partial open a then delete line 1")
    _ = pause.interrupt(
      () => {
        listener.type_text("final open a then delete line 1\n")
        for _ in 0..100 {
          wait(1ms)
          if read_file("w/a") is none { break }
        }

        wait(20ms)
        write_file("w/a", file_of("234"))
      },
      () => io.remove("w/a"),
    )

    wait(10s)

    // Any final is refused if its file is missing just as its mode is checked.
    is_kept = listener.stdout().ends_with("showing 1 edit\nkept utterance 1\n")
    expect is_kept or listener.stdout().ends_with("refused: w/a: no such file or folder\n")
    expect files() == if is_kept { "234 xy" } else { "1234 xy" }
    expect letters_in("one/a") == "n" and letters_in("two/a") == "n"
  })
}

test "a file that mayn't be edited is still a match, and is refused under its real path" {
  with_folder(() => {
    file_details.chmod("w/sub/b", 0o444)
    listener = start_listening()
    expect say(listener, "final open B then delete line 1") == "refused: sub/b is read-only"
    write_file("w/other/b", file_of("n"))
    expect say(listener, "final open B then delete line 1")
      == "refused: B could be other/b or sub/b"
  })
}

test "whatever has the exact path, or may have it, is refused as it always was" {
  (name, why) = each(
    ("folder", "w/folder: it's a folder"),
    ("link", "w/link: it's a symbolic link, which isn't followed"),
    ("up/x", "w/up: it's a symbolic link, which isn't followed"),
    ("closed/x", "w/closed/x: access is denied"),
  )
  with_folder(() => {
    for path in ["folder/x", "closed/x", "sub/{name}"] { write_file("w/{path}", file_of("n")) }
    file_details.make_symlink("nowhere", "w/link")
    file_details.make_symlink("folder", "w/up")
    file_details.chmod("w/closed", 0)
    expect say(start_listening(), "final open {name}") == "refused: {why}"
  })
}

test "a file in place of the name's first folder doesn't stop the search" {
  with_folder(() => {
    write_file("w/sub/a/c", file_of("n"))
    expect say(start_listening(), "final open a slash c then delete line 1")
      == "did delete line 1 of sub/a/c\nkept utterance 1"
  })
}

test "two names for one file edit it as one" {
  with_folder(() => {
    words = "open b then insert at end z then move line 1 to the end of SUB/B then delete line 1"
    expect say(start_listening(), "final {words}").ends_with("kept utterance 1")
    expect files() == "1234 zx"
  })
}

test "a scratch that comes before an unclear name is shown, and one after it waits" {
  with_folder(() => {
    write_file("w/other/b", file_of("n"))
    listener = start_listening()
    _ = say(listener, "final open a then delete line 1")
    waiting = "waiting: b could be other/b or sub/b"
    expect say(listener, "partial open b then scratch that") == "showing 0 edits, {waiting}"
    expect say(listener, "partial scratch that then open b")
      == "did scratch utterance 1\nshowing 1 edit, {waiting}"
  })
}

test "a file in a folder whose name she couldn't say is edited, and recovered after a power cut" {
  (folder, shown) =
    each(("new\nline", "new\u{fffd}line/c"), (system.decode_file_name([0xff]), "\u{fffd}/c"))
  with_folder(() => {
    path: Path = "w/{folder}/c"
    io.make_folders("w/{folder}")
    io.save(path, file_of("123"))
    listener = start_listening()
    expect say(listener, "final open c then delete line 1")
      == "did delete line 1 of {shown}\nkept utterance 1"
    _ = say(listener, "partial delete line 1")
    expect crash_and_recover().ends_with("open file: {shown}\n")
    expect io.read_text(path) == file_of("23")
  })
}

const max_calls = 200

test "whichever call of the disk fails, neither of two matches is picked" {
  call = each(0..=max_calls)
  with_folder(() => {
    write_file("w/other/b", file_of("n"))
    listener = start_listening()
    main_host().edit_disk(disk => disk.failing_calls = [call])
    reply = say(listener, "partial open b then delete line 1")
    expect reply.starts_with("showing 0 edits, waiting: ")
    if call == max_calls { expect reply.ends_with("b could be other/b or sub/b") }
    main_host().edit_disk(disk => disk.failing_calls = [])
    expect files() == "1234 xy" and letters_in("other/b") == "n"
  })
}

table Part | text: Str {
  small    | "x"
  capital  | "X"
  longer   | "xx"
  dotted   | "x.x"
  git      | ".git"
}

type Parts = List<Part> where 1 <= it.size <= 3
type Tree = List<Parts> where it.size <= 8

fn path_of(parts: [Part]) -> Text { parts.map(part => part.text).join("/") }

fn folded(parts: [Part]) -> List<Part> {
  parts.map(part => if part is :capital { :small } else { part })
}

// What a name means, worked out a part at a time, as the first line of the reply to an edit.
fn expected_reply(name: [Part], tree: [Parts]) -> Text {
  said = path_of(name)
  if tree.any(file => file == name) { return "did delete line 1 of {said}" }
  if tree.any(file => file.starts_with(name)) { return "refused: w/{said}: it's a folder" }

  var matches = tree.filter(file => {
    folded(file.last_items(name.size)) == folded(name) and not file[..file.size - 1].has(:git)
  })

  if matches.any(file => file.size == name.size) { matches.retain(file => file.size == name.size) }
  paths = matches.map(file => path_of(file)).sorted()
  match paths[..] {
    [] => "missing"
    [only] => "did delete line 1 of {only}"
    [first, second] => "refused: {said} could be {first} or {second}"
    [first, second, ..] => "refused: {said} could be {first} or {second} or {paths.size - 2} more"
  }
}

test "in any tree, a name means what a plain model says" (paths: Tree, any_name: Parts) {
  // Few names would match by chance, so the ends of the paths are tried too.
  var tree = List<Parts>(), names: List<List<Part>> = [any_name]
  for path in paths {
    if tree.any(file => path.starts_with(file) or file.starts_with(path)) { continue }
    tree.push(path)
    for size in 1..=path.size { names.push_unique(folded(path.last_items(size))) }
  }

  with_empty_folder(() => {
    for file in tree { write_file("w/{path_of(file)}", file_of("n")) }
    listener = start_listening()
    for name in names {
      replies = say(listener, "partial open {path_of(name)} then delete line 1")
      reply = replies.lines()[0].replace("showing 0 edits, waiting", "refused")
      is_missing = reply.ends_with("no such file or folder") or reply.ends_with("isn't a folder")
      expect (if is_missing { "missing" } else { reply }) == expected_reply(name, tree)
      _ = say(listener, "cancel")
    }
  })
}
