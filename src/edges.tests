// Edits at the top of a file that has a byte-order mark, or the end of one with no last ending.
import io
import server/scenarios { power_loss, read_file, run_command, write_file }
import ./helpers { cancel_or_crash, expect_dialogue, merged_a, say, start_listening, with_folder }

with scenarios

const merged_b = "merged: someone else changed b, and what they saved is in .dictate/merged/b"

// Each has a file, her words, their save, and what it's to be without her edit.
const near_misses: List<(Text, Text, Text, Text)> = [
  ("1\n2\n3\n4\n5", "delete line 5", "1\n2\nT\n4", "1\n2\nT\n4\n5"),
  ("1\n2\n3\n4\n5", "insert at the end x", "1\n2\n3\nT\n5\nx", "1\n2\n3\nT\n5"),
  ("1\n2\n3\n\n", "insert after line 3 x", "1\n2\n3\nx", "1\n2\n3"),
  ("\u{feff}1\n2\n3\n", "delete line 1", "\u{feff}2\nT\n", "\u{feff}1\n2\nT\n"),
  ("\u{feff}1\n2\n3\n", "insert at the top x", "\u{feff}x\n1\nT\n3\n", "\u{feff}1\nT\n3\n"),
]

test "a guess at either end is undone around a change that doesn't touch it" {
  ((original, words, saved, expected), is_crash) = (each(near_misses), each(false, true))
  with_folder(() => {
    write_file("w/a", original)
    listener = start_listening()
    _ = say(listener, "partial open a then {words}")
    write_file("w/a", saved)
    replies = cancel_or_crash(listener, is_crash)
    expect read_file("w/a") == expected
    expect replies.starts_with("{merged_a}\n{if is_crash { "last kept" } else { "undid" }}")
  })
}

test "a deleted last line is scratched and redone around their change" {
  with_folder(() => {
    write_file("w/a", "1\n2\n3\n4\n5")
    _ = run_command("listen w", input: "final open a then delete line 5\n")
    write_file("w/a", "1\n2\nT\n4")
    expect_dialogue("""
      last kept: utterance 1, "open a then delete line 5"
      open file: a
      ready
      > final scratch that
      {merged_a}
      did scratch utterance 1
      kept utterance 2
      > final delete line 6
      refused: a has 5 lines, so there is no line 6
      > final redo that
      did redo utterance 1
      kept utterance 3
      > final delete line 5
      refused: a has 4 lines, so there is no line 5
      """)
    expect read_file("w/a") == "1\n2\nT\n4"
  })
}

test "edits just after a byte-order mark are scratched around their changes" {
  with_folder(() => {
    write_file("w/a", "\u{feff}1\n2\n3\n4\n5\n")
    write_file("w/b", "\u{feff}1\r\n2\r\n3\r\n4\r\n5\r\n")
    input = "final open a then delete line 1\nfinal open b then insert at the top x\n"
    _ = run_command("listen w", input: input)
    write_file("w/a", "\u{feff}2\nT\n4\n5\n")
    write_file("w/b", "\u{feff}x\r\nT\r\n2\r\n3\r\n4\r\n5\r\n")
    expect_dialogue("""
      last kept: utterance 2, "open b then insert at the top x"
      open file: b
      ready
      > final scratch that
      {merged_b}
      did scratch utterance 2
      kept utterance 3
      > final delete line 6
      refused: b has 5 lines, so there is no line 6
      > final scratch that
      {merged_a}
      did scratch utterance 1
      kept utterance 4
      > final open a then delete line 6
      refused: a has 5 lines, so there is no line 6
      """)
    expect read_file("w/a") == "\u{feff}1\n2\nT\n4\n5\n"
    expect read_file("w/b") == "\u{feff}T\r\n2\r\n3\r\n4\r\n5\r\n"
  })
}

test "at the end of a file too, they can change a line beside an insertion but not a deletion" {
  with_folder(() => {
    for file in ["a", "b"] { write_file("w/{file}", "1\n2\n3\n4\n5") }
    input = "final open b then delete line 5\nfinal open a then insert at the end x\n"
    _ = run_command("listen w", input: input)
    write_file("w/a", "1\n2\n3\n4\nT\nx")
    write_file("w/b", "1\n2\n3\nT")
    expect_dialogue("""
      last kept: utterance 2, "open a then insert at the end x"
      open file: a
      ready
      > final scratch that
      {merged_a}
      did scratch utterance 2
      kept utterance 3
      > final delete line 6
      refused: a has 5 lines, so there is no line 6
      > final scratch that
      refused: someone else changed what utterance 1 did to b
      """)
    expect read_file("w/a") == "1\n2\n3\n4\nT" and read_file("w/b") == "1\n2\n3\nT"
  })
}

data Format { mark: Text = "", ending: Text = "\n", is_unended: Bool = false }

const formats: List<Format> = [
  Format { is_unended: true },
  Format { mark: "\u{feff}" },
  Format { mark: "\u{feff}", ending: "\r\n", is_unended: true },
]

fn Format.contents(self, lines: [Text]) -> Text {
  ended = lines.map(line => "{line}{@ending}").join("")
  @mark + if @is_unended and lines.last() != "" { ended.trim_suffix(@ending) } else { ended }
}

fn lines_in(file: Str) -> List<Text> {
  (read_file("w/{file}") else "").trim_prefix("\u{feff}").lines().map(line => copy line)
}

table Line | text: Str {
  fresh    | "n"
  equal    | "4"
  blank    | ""
}

type Number = Int where 1 <= it <= 4
type Place = top | end | after(Number)

type Order =
  | insert(Place, Line)
  | delete(Number)
  | move(Number, Place)
  | move_out(Number, is_to_top: Bool)
  | move_in(Place)

type Orders = List<Order> where 1 <= it.size <= 3

fn Place.spoken(self) -> Text {
  match self {
    :top => "at the top"
    :end => "at the end"
    :after(line) => "after line {line}"
  }
}

fn spoken(order: Order) -> Text {
  match order {
    :insert(place, :blank) => "open a then insert {place.spoken()}"
    :insert(place, line) => "open a then insert {place.spoken()} literal {line.text}"
    :delete(line) => "open a then delete line {line}"
    :move(line, place) => "open a then move line {line} {place.spoken()}"
    :move_out(line, is_to_top) =>
      "open a then move line {line} to the {if is_to_top { "top" } else { "end" }} of b"
    :move_in(place) => "open b then move line 2 {place.spoken()} of a"
  }
}

type Change = add(at: u8) | add_blank(at: u8) | remove(at: u8) | rewrite(at: u8)
type Changes = List<Change> where 1 <= it.size <= 2

fn changed(take lines: List<Text>, changes: Changes) -> List<Text> {
  for change in changes {
    size = lines.size
    match change {
      :add(at) => lines.insert(Int(at) % (size + 1), "T")
      :add_blank(at) => lines.insert(Int(at) % (size + 1), "")
      :remove(at) => if size > 0 { lines.remove(Int(at) % size) }
      :rewrite(at) => if size > 0 { lines[Int(at) % size] = "U" }
    }
  }

  lines
}

const save_then_final = "partial ORDERS, save, final ORDERS"

const scripts: List<Text> = [
  "partial ORDERS, save, cancel",
  "partial ORDERS, save, crash",
  save_then_final,
  "partial open a then delete line 2, partial ORDERS, save, cancel",
  "final ORDERS, save, final scratch that, final redo that",
  "final ORDERS, final scratch that, save, final redo that",
  "final ORDERS, partial scratch that, save, cancel",
  "final ORDERS, save, final scratch that, partial redo that, save, cancel",
]

// Returns the replies and the lines of both files, after each step of a script. If it `ends_a`, a
// final gives that file a last ending.
fn play(
  script: Str,
  orders: Orders,
  changes: Changes,
  format: Format,
  ends_a: Bool = false,
) -> List<Text> {
  write_file("w/a", format.contents(["1", "2", "3", "4"]))
  write_file("w/b", format.contents(["x", "y"]))
  var listener = start_listening(), seen = List<Text>(), shows_format = true
  for step in script.replace("ORDERS", orders.map(spoken).join(" then ")).split_text(", ") {
    match step {
      "save" => write_file("w/a", format.contents(changed(lines_in("a"), changes)))
      "crash" => {
        power_loss()
        listener = start_listening()
        seen.push(listener.stdout())
      }
      else => seen.push(say(listener, step))
    }

    for file in ["a", "b"] {
      lines = lines_in(file)
      seen.push("{file}: {lines}")
      is_ended = ends_a and file == "a" and step.starts_with("final")
      expected = Format { ..format, is_unended: format.is_unended and not is_ended }
      if shows_format { expect read_file("w/{file}") == expected.contents(lines) }

      // A save that's empty or ends in a blank line doesn't say that it lacks a last ending.
      if step == "save" and format.is_unended and (lines.last() else "") == "" {
        shows_format = false
      }
    }
  }

  power_loss()
  io.remove_tree("w/.dictate")
  seen
}

fn expect_as_in_plain_file(orders: Orders, changes: Changes) {
  script = each(scripts)
  with_folder(() => {
    expected = play(script, orders, changes, Format {})

    // A final starts from the file without the guess, whose last line has an ending if it's blank.
    if script == save_then_final { _ = play(scripts[0], orders, changes, Format {}) }
    ends_a = script == save_then_final and lines_in("a").last() == ""
    for format in formats {
      expect play(script, orders, changes, format, ends_a) == expected
    }
  })
}

test "a mark or a missing last ending changes no reply and no line, and the files keep both" (
  orders: Orders,
  changes: Changes,
) {
  set_time_limit(120s)
  expect_as_in_plain_file(orders, changes)
}

test "a final goes by the last ending of a blank line that they add above her last" {
  expect_as_in_plain_file([:move_in(:end)], [:add_blank(4)])
}

table Piece | text: Str {
  mark      | "\u{feff}"
  lf        | "\n"
  cr        | "\r"
  letter    | "4"
}

type Pieces = List<Piece> where it.size <= 3

fn text_of(pieces: [Piece]) -> Text { pieces.map(piece => piece.text).join("") }

// Lines that go both ways are put in both places on their way back.
const exchange =
  "open a then move line 2 to the top of b then open b then move line 3 after line 2 of a"

fn expect_exact_undo(start: Str, end: Str, orders: Orders) {
  (first, last) = each(("partial", "cancel"), ("final", "final scratch that"))
  with_folder(() => {
    (a, b) = ("{start}1\n2\r\n3\n4\n5\n6\n7\n8\n9\nK\nl\nm\n{end}", "{start}v\nw\nx\ny\nz\n{end}")
    write_file("w/a", a)
    write_file("w/b", b)
    listener = start_listening()
    _ = say(listener, "{first} {exchange} then {orders.map(spoken).join(" then ")}")
    write_file("w/a", (read_file("w/a") else "").replace("K", "T"))
    _ = say(listener, last)
    expect read_file("w/a") == a.replace("K", "T") and read_file("w/b") == b
  })
}

test "whatever bytes a file starts and ends with, they come back around a distant change" (
  start: Pieces,
  end: Pieces,
  orders: Orders,
) {
  expect_exact_undo(text_of(start), text_of(end), orders)
}

test "a CR at the very end of a file isn't taken for a part of an ending" {
  expect_exact_undo("", each("\r", "4\r"), [:insert(:end, each(Line.all))])
}

fn bare(lines: Str) -> Text {
  bare_lines(lines).map(line => "<{line.utf8_lossy()}>").join("")
}

test bare {
  ""                        => ""
  "\u{feff}1\r\n\n2"        => "<1><><2>"
  "\u{feff}\u{feff}1\r\r\n" => "<1>"
}

test "a file has as many lines as it takes to make it from nothing" (pieces: List<Piece>) {
  expect line_count(text_of(pieces)) == plain_distance("", text_of(pieces))
}
