// Describes what's parsed while the file a is open.
fn heard(transcript: Str) -> Text {
  parsed = parse(transcript, "a")
  var parts = parsed.commands.map(command => command.describe())
  for request in reverse parsed.requests {
    parts.insert(request.commands_before, request.direction.name)
  }

  if parsed.problem is some(problem) { parts.push("! {problem}") }
  parts.join("; ")
}

test "each command" {
  expect heard("open src slash Main dot py") == "open src/Main.py"
  expect heard("open a dash b underscore c space d") == "open a-b_c d"
  expect heard("insert before line two x = 1") == `insert "x = 1" before line 2 of a`
  expect heard("Insert after line 2  indent Pass") == `insert "    Pass" after line 2 of a`
  expect heard("insert at the top tab x tab") == `insert "\tx tab" at the top of a`
  expect heard("insert at end") == `insert "" at the end of a`
  expect heard("delete line twenty one") == "delete line 21 of a"
  expect heard("delete lines 2 through four") == "delete lines 2 to 4 of a"
  expect heard("move line 2 to the end") == "move line 2 of a to go at the end of a"
  expect heard("move lines 2 to 3 after line 1 in b")
    == "move lines 2 to 3 of a to go after line 1 of b"
}

test "then joins commands, and only open changes the current file" {
  expect heard("") == ""
  expect heard("then delete line 1 then open b then delete line 2 then")
    == "delete line 1 of a; open b; delete line 2 of b"
  expect heard("move line 1 to the top of b then delete line 1")
    == "move line 1 of a to go at the top of b; delete line 1 of a"
}

test "scratch and redo join other commands, but only before any edit" {
  expect heard("Scratch THAT then open b then redo that then delete line 1")
    == "scratch; open b; redo; delete line 1 of b"
  expect heard("delete line 1 then open b then redo that")
    == "delete line 1 of a; open b; ! scratch and redo must come before any insert, delete or move"
  expect heard("scratch") == "! expected that, but heard no more"
  expect heard("redo literal that") == `! expected that, but heard "that"`
  expect heard("redo that line") == `! expected then, but heard "line"`
  expect parse("scratch that", none).problem is none
}

test "literal makes the next word plain text" {
  expect heard("insert at end if x literal then y") == `insert "if x then y" at the end of a`
  expect heard("insert at end literal literal") == `insert "literal" at the end of a`
  expect heard("insert after line twenty literal one") == `insert "one" after line 20 of a`
  expect heard("open literal dot dot c") == "open dot.c"
}

test "literal is plain text itself if no word follows it" {
  expect heard("insert at end a string literal") == `insert "a string literal" at the end of a`
}

const vocabulary: List<Text> = [
  "literal", "Literal", "then", "indent", "one", "to", "in", "dot", "x",
]

test "her last word is never ignored, unless it only joins commands" (picks: List<u8>) {
  start = each("", "open b", "insert at end", "delete line twenty", "move line 2 to the top")
  last = each(vocabulary)
  before = "{start} {picks.map(pick => vocabulary[Int(pick) % vocabulary.size]).join(" ")}"

  // "literal literal" is one word of text.
  if last.lower_ascii() == "literal" and before.lower_ascii().ends_with("literal") { return }
  parsed = parse("{before} {last}", "a")
  if parsed.problem is none and last != "then" { expect parsed != parse(before, "a") }
}

test "parsing stops at the first command that can't be read" {
  expect heard("delete line 1 then delete then delete line 2")
    == "delete line 1 of a; ! expected line, but heard no more"
  expect heard("remove line 1")
    == `! expected open, insert, delete, move, scratch or redo, but heard "remove"`
  expect heard("delete line won") == `! expected a line number, but heard "won"`
  expect heard("delete line 0") == `! expected a line number, but heard "0"`
  expect heard("delete lines 1 through") == `! expected then, but heard "through"`
  expect heard("delete lines 3 to 2") == "! lines 3 to 2 run backward"
  expect heard("move line 1 to line 2") == `! expected top or end, but heard "line"`
  expect heard("insert hello") == `! expected before, after, at or to, but heard "hello"`
  expect heard("open") == "! expected a file's name, but heard no more"
  expect heard("insert at end a\0") == "! the transcript has a control character"
  expect parse("delete line 1", none).problem == "no file is open"
}

test "no name leads out of the folder, or into the program's own" {
  name = each("../x", "/etc/passwd", "a/../../x", "./a", "a//b", ".dictate/journal", "b/.Dictate/x")
  expect heard("open {name}") == "! {name} isn't a name inside the folder"
}
