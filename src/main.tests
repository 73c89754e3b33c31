import file_details
import unix
import server/scenarios { CommandResult, main_host, power_loss, read_file, run_command, write_file }
import ./helpers {
  crash_and_recover, damaged_journal, expect_dialogue, file_of, files, kill, letters_in,
  permissions_of, say, start_listening, with_folder,
}
import ./journal

with scenarios

test "edits show while she speaks, and follow the guesses" {
  with_folder(() => {
    listener = start_listening()
    expect say(listener, "partial open a then delete")
      == "showing 0 edits, waiting: expected line, but heard no more"
    expect say(listener, "partial open a then delete line two")
      == "did delete line 2 of a\nshowing 1 edit"
    expect files() == "134 xy"

    expect say(listener, "final open a then delete line three")
      == "undid delete line 2 of a\ndid delete line 3 of a\nkept utterance 1"
    expect files() == "124 xy"

    // The file stays open for the next utterance.
    _ = say(listener, "partial move line 1 to the top of sub slash b")
    expect files() == "24 1xy"
    expect say(listener, "cancel") == "undid move line 1 of a to go at the top of sub/b\ncanceled"
    expect files() == "124 xy"
  })
}

test "a revision undoes only the commands that changed, and leaves other files untouched" {
  with_folder(() => {
    listener = start_listening()
    _ = say(listener, "partial open a then delete line 1 then open sub/b then delete line 1")
    before = io.stat("w/sub/b")
    expect say(listener, "final open a then delete line 2 then open sub/b then delete line one")
      == "undid delete line 1 of a\ndid delete line 2 of a\nkept utterance 1"
    expect files() == "134 y" and io.stat("w/sub/b") == before
  })
}

test "a moved line takes the line ending of the file that it goes to" {
  (source, rest) = each(
    ("1\n2\n", "2\n"),
    ("1\r\n2\r\n", "2\r\n"),
    ("1\r\n2\n3\r\n", "2\n3\r\n"),
    ("1\n2\r\n3\n", "2\r\n3\n"),
    ("\u{feff}1\r\n2", "\u{feff}2"),
    ("1", ""),
  )
  (target, expected) = each(
    ("x\n", "x\n1\n"),
    ("x\r\n", "x\r\n1\r\n"),
    ("x\r\ny", "x\r\ny\r\n1"),
    ("x\r\ny\nz", "x\r\ny\nz\n1"),
    ("\u{feff}", "\u{feff}1\n"),
  )
  with_folder(() => {
    write_file("w/a", source)
    write_file("w/sub/b", target)
    _ = say(start_listening(), "final open a then move line 1 to the end of sub/b")
    expect read_file("w/a") == rest and read_file("w/sub/b") == expected
  })
}

test "in a file with mixed endings, a moved line keeps its own and a new one gets LF" {
  with_folder(() => {
    write_file("w/a", "1\r\n2\n3\r\n")
    _ = say(
      start_listening(),
      "final open a then move lines 1 to 2 to the end then insert at top n",
    )
    expect read_file("w/a") == "n\n3\r\n1\r\n2\n"
  })
}

test "a final transcript with one bad command is refused whole" {
  (ending, why) = each(
    ("delete line 9", "a has 3 lines, so there is no line 9"),
    ("open c", "w/c: no such file or folder"),
    ("um", `expected open, insert, delete, move, scratch or redo, but heard "um"`),
  )
  with_folder(() => {
    listener = start_listening()
    _ = say(listener, "partial open a then move line 1 to the end of sub/b")
    reply = say(listener, "final open a then move line 1 to the end of sub/b then {ending}")
    expect reply == "undid move line 1 of a to go at the end of sub/b\nrefused: {why}"
    expect files() == "1234 xy"
    expect say(listener, "final delete line 1") == "refused: no file is open"
  })
}

test "an utterance that the input leaves unfinished is undone" {
  (ending, exit_code) = each(("", 0), ("final open a then delete line 1", 2), ("hello\n", 2))
  with_folder(() => {
    result = run_command("listen w", input: "partial open a then delete line 2\n{ending}")
    expect result.exit_code == exit_code and result.stdout.ends_with("undid delete line 2 of a\n")
    expect files() == "1234 xy"
  })
}

test "a second copy refuses to start" {
  with_folder(() => {
    _ = say(start_listening(), "partial open a then delete line 1")
    expect run_command("listen w")
      == CommandResult { exit_code: 1, stderr: "dictate: another dictate is using this folder\n" }
    expect files() == "234 xy"
  })
}

test "recovery undoes what a crash left unfinished, and says where she left off" {
  is_power_cut = each(false, true)
  with_folder(() => {
    expect run_command("recover w") == CommandResult { stdout: "last kept: nothing\n" }
    listener = start_listening()
    _ = say(listener, "final open a then delete line 4")
    _ = say(listener, "partial move line 1 to the end of sub/b")
    expect files() == "23 xy1"
    if is_power_cut { power_loss() } else { kill(listener) }

    recap = """
      last kept: utterance 1, "open a then delete line 4"
      unfinished and undone: "move line 1 to the end of sub/b"
      open file: a

      """
    expect run_command("recover w") == CommandResult { stdout: recap }
    expect files() == "123 xy"
    expect run_command("listen w", input: "final delete line 1\n").stdout
      == "{recap}ready\ndid delete line 1 of a\nkept utterance 2\n"
  })
}

const two_utterances = """
  partial open a then move line 1 to the top of sub/b
  final open a then move line 2 to the top of sub/b
  final open a then move line 3 to the end of sub/b

  """

// The files have to match the utterance that the recap calls the last one kept.
fn expect_whole_utterances(replies: Str, recap: Str) {
  expected = if recap.starts_with("last kept: nothing") {
    "1234 xy"
  } else if recap.starts_with("last kept: utterance 2") {
    "13 2xy4"
  } else if recap.starts_with(`last kept: utterance 1, "open a then move line 2`) {
    "134 2xy"
  } else {
    "124 xy3"  // A failing disk had the first utterance refused.
  }

  expect files() == expected
  if replies.contains("kept utterance 1") { expect expected != "1234 xy" }
  if replies.contains("kept utterance 2") { expect expected == "13 2xy4" }
  if replies.count("refused") == 2 { expect expected == "1234 xy" }
  if replies.count("refused") == 1 { expect expected != "13 2xy4" }
}

test "whatever fails, each utterance is whole, and one that was acknowledged stays" {
  set_time_limit(120s)
  with_folder(() => {
    replies = simulate(() => run_command("listen w", input: two_utterances)).stdout
    recap = run_command("recover w").stdout
    expect_whole_utterances(replies, recap)

    // What recovery did is durable too.
    expect crash_and_recover() == recap
    expect_whole_utterances(replies, recap)
  })
}

test "a recovery that fails can be run again" {
  set_time_limit(120s)
  with_folder(() => {
    listener = start_listening()
    _ = say(listener, "partial open a then move line 1 to the end of sub/b")
    kill(listener)

    _ = simulate(() => run_command("recover w"))
    expect run_command("recover w").exit_code == 0
    power_loss()
    expect files() == "1234 xy"
  })
}

test "a file that an edit would harm is refused, even in a guess" {
  (name, why) = each(
    ("locked", "locked is read-only"),
    ("twin", "twin has other hard links"),
    ("picture", "picture isn't a text file"),
    ("link", "w/link: it's a symbolic link, which isn't followed"),
    ("sub", "w/sub: it's a folder"),
  )
  with_folder(() => {
    write_file("w/locked", "1\n")
    file_details.chmod("w/locked", 0o444)
    file_details.make_hard_link("w/a", "w/twin")
    write_file("w/picture", "1\0\n")
    write_file("outside", "1\n")
    file_details.make_symlink("../outside", "w/link")

    listener = start_listening()
    expect say(listener, "partial open {name} then delete line 1")
      == "showing 0 edits, waiting: {why}"
    expect say(listener, "final open {name} then delete line 1") == "refused: {why}"
    expect files() == "1234 xy" and read_file("outside") == "1\n"
  })
}

test "a canceled guess leaves a file its set-group-ID bit" {
  with_folder(() => {
    file_details.chmod("w/a", 0o2755)
    listener = start_listening()
    _ = say(listener, "partial open a then delete line 1")
    _ = say(listener, "cancel")
    expect file_details.metadata("w/a", follow: false)?.mode == 0o2755
  })
}

type Mode = Int where 0 <= it <= 0o7777
type Id = Int where 0 <= it <= 2

test "a file keeps any mode, owner and group, however the utterance ends" (
  bits: Mode,
  user: Id,
  group: Id,
) {
  mode = bits | 0o600
  ending = each("final open a then delete line 2", "cancel", "power cut")
  with_folder(() => {
    file_details.chown("w/a", user, group)
    file_details.chmod("w/a", mode)
    listener = start_listening()
    _ = say(listener, "partial open a then delete line 1")
    expect files() == "234 xy" and permissions_of("w/a") == (mode, user, group)

    if ending != "power cut" { _ = say(listener, ending) }
    power_loss()
    expect run_command("recover w").exit_code == 0
    expect files() != "234 xy" and permissions_of("w/a") == (mode, user, group)
  })
}

test "a link to a folder doesn't lead outside, or into the program's own" {
  (link, name) = each(("up", "outside"), ("own", ".gitignore"))
  with_folder(() => {
    write_file("outside", "1\n")
    file_details.make_symlink("..", "w/up")
    file_details.make_symlink(".dictate", "w/own")
    expect say(start_listening(), "final open a then move line 1 to the top of {link}/{name}")
      == "refused: w/{link}: it's a symbolic link, which isn't followed"
    expect files() == "1234 xy" and read_file("outside") == "1\n"
    expect read_file("w/.dictate/.gitignore") == "*\n"
  })
}

test "a damaged journal stops the program before it changes anything" {
  with_folder(() => {
    io.make_private_folders("w/.dictate")
    write_file("w/.dictate/journal", "damaged")
    expect run_command("listen w", input: "final open a then delete line 1\n")
      == CommandResult { exit_code: 1, stderr: damaged_journal }
    expect files() == "1234 xy" and read_file("w/.dictate/journal") == "damaged"
  })
}

test "a journal that decodes, but whose edits don't fit their files, is damaged too" {
  damage = each("undo", "staged undo", "history")
  with_folder(() => {
    listener = start_listening()
    for line in 1..=2 { _ = say(listener, "partial open a then delete line {line}") }
    power_loss()
    folder = io.Folder.open_to_edit("w")
    var saved = journal.load(folder)
    edit entry = saved.entries[0]
    match damage {
      "undo" => entry.undo[0].at = 99
      "history" => entry.history.versions[0][0].end = 99
      else => if edit entry.staged is some(staged) { staged.undo[0].at = 99 }
    }

    saved.save(folder)
    expect run_command("recover w").stderr.starts_with("dictate: .dictate/journal is damaged")
    expect files() == "134 xy"
  })
}

test "a disk that can't swap files is left as it is" {
  with_folder(() => {
    main_host().edit_disk(disk => disk.supports_swaps = false)
    expect say(start_listening(), "final open a then delete line 1").starts_with("refused: w/a:")
    expect files() == "1234 xy"
  })
}

test "a signal undoes the unfinished utterance before it ends the program" {
  signal = each(unix.SignalKind.int, :term, :hup)
  with_folder(() => {
    listener = start_listening()
    _ = say(listener, "partial open a then delete line 1")
    listener.signal(signal)
    expect listener.wait_for_exit(1m) == Int(signal.exit_code())
    expect files() == "1234 xy" and listener.stdout().ends_with("undid delete line 1 of a\n")
    expect listener.stderr() == ""
  })
}

test "a reader that goes away leaves no provisional edit behind" {
  with_folder(() => {
    listener = start_listening()
    listener.close_output()
    listener.type_text("partial open a then delete line 1\n")
    expect listener.wait_for_exit(1m) == 1
    expect files() == "1234 xy"
  })
}

test "a final transcript that's empty or garbled still ends the utterance" {
  with_folder(() => {
    guess = "partial open a then delete line 1\n"
    result =
      run_command("listen w", input: concat([guess, "final\n", guess, "final ", [0xff], "\n"]))
    undone = "did delete line 1 of a\nshowing 1 edit\nundid delete line 1 of a\n"
    expect result.exit_code == 2
    expect result.stdout.ends_with(
      "{undone}canceled\n{undone}refused: the transcript isn't UTF-8\n"
    )
  })
}

test "a disk that's too full for an utterance has it refused, and gets its room back" {
  with_folder(() => {
    contents = "line\n".repeat(4000)
    write_file("w/large", contents)
    listener = start_listening()

    // There's room for the file's next version, but not for the journal as well.
    main_host().edit_disk(disk => disk.free_bytes = contents.size * 3 / 2)
    for _ in 0..2 { _ = say(listener, "partial open large then delete line 1") }
    expect io.list_names("w/.dictate/slots").is_empty()
    expect say(listener, "final open large then delete line 1").starts_with("refused: ")
    expect read_file("w/large") == contents
    expect say(listener, "final open a then delete line 1").ends_with("kept utterance 1")
  })
}

test "a final of nothing but thens cancels, and leaves her last utterance in the recap" {
  with_folder(() => {
    input = "final open a then delete line 1\npartial delete line 2\nfinal Then then\nfinal then\n"
    expect run_command("listen w", input: input).stdout
      .ends_with("showing 1 edit\nundid delete line 2 of a\ncanceled\ncanceled\n")
    expect run_command("recover w").stdout
      == "last kept: utterance 1, \"open a then delete line 1\"\nopen file: a\n"
    expect files() == "234 xy"
  })
}

test "a then that's beside a command, or literal, doesn't cancel" {
  with_folder(() => {
    listener = start_listening()
    expect say(listener, "partial then") == "showing 0 edits"
    expect say(listener, "final then open a then") == "kept utterance 1"
    expect say(listener, "final literal then")
      == `refused: expected open, insert, delete, move, scratch or redo, but heard "then"`
    expect say(listener, "final then insert at the end literal then then")
      == "did insert \"then\" at the end of a\nkept utterance 2"
  })
}

table Word | text: Str {
  joiner   | "then"
  capital  | "THEN"
  gap      | "\t"
  escape   | "literal"
  command  | "insert at the end"
  tab      | "tab"
  indent   | "indent"
  letter   | "n"
}

type Words = List<Word> where it.size <= 4

test "only a final that does something counts as an utterance" (words: Words) {
  with_folder(() => {
    input = "final open a\nfinal {words.map(word => word.text).join(" ")}\n"
    is_kept = run_command("listen w", input: input).stdout.contains("kept utterance 2")
    expect is_kept == (read_file("w/a") != "1\n2\n3\n4\n")
    expect is_kept == run_command("recover w").stdout.starts_with("last kept: utterance 2")
  })
}

test "a dictated tab is shown as a backslash and a t, and the file gets a tab" {
  with_folder(() => {
    write_file("w/main.go", "func f() \{\n}\n")
    listener = start_listening()
    expect say(listener, "partial open main dot go then insert after line 1 tab return")
      == "did insert \"\\treturn\" after line 1 of main.go\nshowing 1 edit"
    expect say(listener, "final open main dot go then insert after line 1 tab tab return tab")
      == "undid insert \"\\treturn\" after line 1 of main.go\n"
        + "did insert \"\\t\\treturn tab\" after line 1 of main.go\nkept utterance 1"
    expect read_file("w/main.go") == "func f() \{\n\t\treturn tab\n}\n"
  })
}

test "whatever she dictates, its did and undid lines spell the line that's in the file" (
  words: Words,
) {
  with_folder(() => {
    listener = start_listening()
    _ = say(listener, "final open a")
    did = say(listener, "partial insert at the top {words.map(word => word.text).join(" ")}")
    line = (read_file("w/a") else "").cut('\n').0.replace("\t", `\t`)
    expect did.lines().has("did insert \"{line}\" at the top of a")
    expect say(listener, "cancel").lines().has("undid insert \"{line}\" at the top of a")
  })
}

test "a tab that's revised to a real backslash and t is still reported" {
  with_folder(() => {
    listener = start_listening()
    _ = say(listener, "partial open a then insert at the top tab")
    expect say(listener, `partial open a then insert at the top \t`).count("did insert") == 2
  })
}

fn numbered(first: Int, last: Int) -> Text {
  List.filled_by(last - first + 1, index => "{first + index}\n").join("")
}

test "a number in words takes all the words that it can, up to a literal" {
  with_folder(() => {
    write_file("w/a", numbered(1, 120))
    expect_dialogue("""
      last kept: nothing
      ready
      > final open a then delete line one hundred and four
      did delete line 104 of a
      kept utterance 1
      > final insert before line one hundred four indent x
      did insert "    x" before line 104 of a
      kept utterance 2
      > partial insert after line twenty one more
      did insert "more" after line 21 of a
      showing 1 edit
      > partial insert after line twenty-one more
      showing 1 edit
      > final insert after line twenty literal one more
      undid insert "more" after line 21 of a
      did insert "one more" after line 20 of a
      kept utterance 3
      > final delete line two thousand
      refused: a has 121 lines, so there is no line 2000
      """)
    expect read_file("w/a")
      == "{numbered(1, 20)}one more\n{numbered(21, 103)}    x\n{numbered(105, 120)}"
  })
}

test "a malformed line is ignored, and leaves the guess as it is" {
  with_folder(() => {
    input = "partial open a then delete line 2\nhello\ncancel that\nfinal open a then delete line 1"
    stdout = """
      last kept: nothing
      ready
      did delete line 2 of a
      showing 1 edit
      ignored: expected partial, final or cancel
      ignored: expected partial, final or cancel
      ignored: the last line has no ending
      undid delete line 2 of a

      """
    expect run_command("listen w", input: input) == CommandResult { exit_code: 2, stdout }
    expect files() == "1234 xy"
  })
}

test "a command with impossible lines or an unusable name is refused, and says why" {
  with_folder(() => {
    write_file("w/picture", "1\0\n")
    write_file("outside", "o\n")
    expect_dialogue("""
      last kept: nothing
      ready
      > final delete line 1
      refused: no file is open
      > final open a then delete lines 3 to 2
      refused: lines 3 to 2 run backward
      > final open a then delete line 0
      refused: expected a line number, but heard "0"
      > final open a then move lines 1 to 3 after line 2
      refused: lines can't be moved into the middle of themselves
      > final open dot dot slash outside then delete line 1
      refused: ../outside isn't a name inside the folder
      > final open dot dictate slash journal
      refused: .dictate/journal isn't a name inside the folder
      > final open a then move line 1 to the end of picture
      refused: picture isn't a text file
      > final open sub
      refused: w/sub: it's a folder
      """)
    expect files() == "1234 xy"
    expect read_file("w/picture") == "1\0\n" and read_file("outside") == "o\n"
  })
}

test "a name can have a space, an underscore and a dash" {
  with_folder(() => {
    write_file("w/a", file_of("123"))
    write_file("w/my notes_old-1.txt", file_of("xy"))
    open_notes = "open my space notes underscore old dash 1 dot txt"
    expect_dialogue("""
      last kept: nothing
      ready
      > partial open a then delete line 1 then {open_notes} then delete line 1
      did delete line 1 of a
      did delete line 1 of my notes_old-1.txt
      showing 2 edits
      > final open a then delete line 2 then {open_notes} then delete line one
      undid delete line 1 of a
      did delete line 2 of a
      kept utterance 1
      > final delete line 2
      refused: my notes_old-1.txt has 1 line, so there is no line 2
      """)
    expect letters_in("a") == "13" and letters_in("my notes_old-1.txt") == "y"
  })
}
