import ./speech

// Each character stands for a line.
fn lines_of(letters: Str) -> List<Line> { letters.bytes.map(letter => Line { text: [letter] }) }

fn new_draft() -> Draft {
  var draft = Draft.new()
  draft.load("a", lines_of("1234"))
  draft.load("b", lines_of("xy"))
  draft
}

// Revises the draft, and shows both files and any misfit.
fn Draft.hear(edit self, transcript: Str) -> Text {
  misfit = @revise(speech.parse(transcript, "a").commands)
  shown = @files.map((_, lines) => lines.flat_map(line => line.text).utf8_lossy()).join(" ")
  if misfit is some(why) { "{shown}: {why.describe()}" } else { shown }
}

fn result_of(transcript: Str) -> Text {
  var draft = new_draft()
  draft.hear(transcript)
}

test result_of {
  "insert at top n"                     => "n1234 xy"
  "insert before line 4 n"              => "123n4 xy"
  "insert after line 4 n"               => "1234n xy"
  "delete lines 2 to 3"                 => "14 xy"
  "delete line 1 then delete line 1"    => "34 xy"
  "move line 1 after line 3"            => "2314 xy"
  "move lines 3 to 4 before line 2"     => "1342 xy"
  "move lines 1 to 2 to the end"        => "3412 xy"
  "move lines 2 to 3 after line 3"      => "1234 xy"
  "move lines 1 to 2 after line 1 of b" => "34 x12y"
  "delete line 1 then delete line 4"    => "234 xy: a has 3 lines, so there is no line 4"
  "insert before line 5 n"              => "1234 xy: a has 4 lines, so there is no line 5"
  "move line 1 after line 3 of b"       => "1234 xy: b has 2 lines, so there is no line 3"
  "move line 1 to the end of c"         => "1234 xy: c isn't available"
  "move lines 1 to 3 after line 2"      => "1234 xy: lines can't be moved into the middle of themselves"
}

test "a revision takes back what the earlier guess did" {
  var draft = new_draft()
  expect draft.hear("delete line 1 then move line 1 to the top of b") == "34 2xy"
  expect draft.hear("delete line 1 then insert at end n") == "234n xy"
  expect draft.hear("") == "1234 xy"
}

test "a file that has changed is edited from its new lines" {
  var draft = new_draft()
  expect draft.hear("move line 1 to the top of b") == "234 1xy"
  draft.load("a", lines_of("01234"))
  expect draft.hear("move line 1 to the top of b") == "1234 0xy"
}

// Shows where each line of both files was at first, or - if a command put it there.
fn origins_after(transcript: Str) -> Text {
  var draft = new_draft()
  _ = draft.hear("move line 2 to the top of b")
  _ = draft.hear(transcript)
  draft.files.keys()
    .map(file => {
      draft.trail().origins(file).map(origin => origin.map(index => "{index}") else "-").join("")
    })
    .join(" ")
}

test origins_after {
  ""                                         => "0123 01"
  "delete line 2 then insert at top n"       => "-023 01"
  "insert at top n then delete lines 1 to 2" => "123 01"
  "move lines 1 to 3 to the end"             => "3--- 01"
  "move line 4 before line 2"                => "0-12 01"
  "move lines 1 to 2 after line 1 of b"      => "23 0--1"
}

fn positions(edits: Set<EditId>) -> Text { edits.map(id => "{id.position}").sorted().join("") }

// Shows each hunk as its file, and the edits that it blames for cut, moved and inserted lines.
fn blame_after(transcript: Str) -> Text {
  var draft = new_draft(), hunks = List<Text>()
  _ = draft.hear("move line 2 to the top of b")
  _ = draft.hear(transcript)
  layout = document.parse("").layout
  for file, lines in draft.files {
    contents = layout.render(lines)
    var undo =
      patch.undoing(layout.render(draft.originals[file]), contents, draft.trail().origins(file))
    draft.trail().blame(file, contents, edit undo)
    for hunk in undo {
      patch.Blame { cut, moved, inserted } = hunk.blame
      hunks.push("{file}:{positions(cut)}/{positions(moved)}/{positions(inserted)}")
    }
  }

  hunks.join(" ")
}

test blame_after {
  "open a then delete line 2 then insert at top n"                    => "a://1 a:0//"
  "delete line 1 then delete line 1"                                  => "a:01//"
  "insert at top n then delete line 3 then delete line 4"             => "a://0 a:1// a:2//"
  "move lines 1 to 3 to the end"                                      => "a:0// a:/0/"
  "move line 4 to the top of b then open b then delete line 2"        => "a:0// b:1/0/"
  "move line 4 to the top of b then open b then delete line 1"        => "a:01//"
  "insert at top n then move lines 1 to 2 to the end of b"            => "a:1// b:/1/01"
  "move lines 1 to 2 to top of b then open b then move line 2 to end" => "a:01// b:/0/ b:/01/"
  "delete line 2 then insert after line 1 2 then insert at end n"     => "a://2"
}
