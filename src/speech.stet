// Parses a transcript into commands. README.md has the grammar.
import ./commands { Command, FileName, LineNumber, Place, Position, Span }
import ./numbers
import ./steps { Direction }

// The commands up to the first one that couldn't be read, and what was wrong with that one.
pub data Parsed {
  requests: List<Request> = [],
  commands: List<Command> = [],
  problem: Text? = none,
}

// "Scratch that" or "redo that". Any commands before it only open files.
pub data Request { direction: Direction, commands_before: Size }

data NotUnderstood { why: Text }

// The words of one command. `keys` has each in lower case, or "" if it followed "literal".
type Clause { words: List<Text> = [], keys: List<Text> = [], at: Size = 0 }

// `current` is the file that earlier utterances left open.
pub fn parse(transcript: Str, current: FileName?) -> Parsed {
  var parsed = Parsed {}, file = current, clauses = split_clauses(transcript)
  for edit clause in clauses {
    parsed.add(edit clause, file) catch e { return Parsed { ..parsed, problem: e.why } }
    if parsed.commands.last() is some(:open(opened)) { file = opened }
  }

  parsed
}

fn Parsed.add(edit self, edit clause: Clause, current: FileName?) {
  if clause.words.any(word => word.bytes.any(byte => byte < ' ')) {
    fail NotUnderstood { why: "the transcript has a control character" }
  }

  direction = clause.direction() else return @commands.push(clause.command(current))
  if @commands.any(command => command is not :open(_)) {
    fail NotUnderstood { why: "scratch and redo must come before any insert, delete or move" }
  }

  @requests.push(Request { direction, commands_before: @commands.size })
}

// Whether a transcript has no words but those that join commands.
pub fn is_empty(transcript: Str) -> Bool { split_clauses(transcript).is_empty() }

fn split_clauses(transcript: Str) -> List<Clause> {
  var clauses = List<Clause>(), clause = Clause {}, is_literal = false
  words = transcript.words().list()
  for index, word in words {
    key = if is_literal { "" } else { word.lower_ascii() }
    is_literal = key == "literal" and index < words.size - 1
    if key == "then" {
      clauses.push(replace(edit clause, Clause {}))
    } else if not is_literal {
      clause.words.push(word)
      clause.keys.push(key)
    }
  }

  clauses.push(clause)
  clauses.into_filtered(each => not each.words.is_empty())
}

// Returns none if the clause is neither a scratch nor a redo.
fn Clause.direction(edit self) -> Direction? {
  direction = try Direction.from_name(@keys[@at])
  @at += 1
  if not @accept("that") { fail @expected("that") }
  @finish()
  direction
}

fn Clause.command(edit self, current: FileName?) -> Command {
  if @accept("open") { return :open(@file_name()) }
  if @accept("insert") {
    place = Place { file: open_file(current), position: @position() }
    return :insert(place, @line_text())
  }

  if @accept("delete") {
    span = @span(open_file(current))
    @finish()
    return :delete(span)
  }

  if not @accept("move") {
    fail @expected("open, insert, delete, move, scratch or redo")
  }

  span = @span(open_file(current))
  position = @position()
  file = if @accept("in") or @accept("of") { @file_name() } else { span.file }
  @finish()
  :move(span, Place { file, position })
}

fn open_file(current: FileName?) -> FileName {
  current else fail NotUnderstood { why: "no file is open" }
}

fn Clause.span(edit self, file: FileName) -> Span {
  first = @line()

  // In "move line 2 to the end", the "to" belongs to the position.
  has_last = @keys.get(@at) is some("to" | "through") and numbers.read(@keys[@at + 1..]) is not none
  if not has_last { return Span { file, first, last: first } }
  @at += 1
  last = @line_number()
  if last < first {
    fail NotUnderstood { why: "lines {first} to {last} run backward" }
  }

  Span { file, first, last }
}

fn Clause.position(edit self) -> Position {
  if @accept("before") { return :before(@line()) }
  if @accept("after") { return :after(@line()) }
  if not (@accept("at") or @accept("to")) { fail @expected("before, after, at or to") }
  _ = @accept("the")
  if @accept("top") { return :top }
  if @accept("end") { return :end }
  fail @expected("top or end")
}

fn Clause.line(edit self) -> LineNumber {
  if not (@accept("line") or @accept("lines")) { fail @expected("line") }
  @line_number()
}

fn Clause.line_number(edit self) -> LineNumber {
  number = numbers.read(@keys[@at..]) else fail @expected("a line number")
  line = LineNumber.of(number.value) else fail @expected("a line number")
  @at += number.word_count
  line
}

table spoken_symbol(key: Str) -> Str? {
  "dot"        => "."
  "slash"      => "/"
  "dash"       => "-"
  "underscore" => "_"
  "space"      => " "
  else         => none
}

// Joins the rest of the words, so "src slash main dot py" is src/main.py.
fn Clause.file_name(edit self) -> FileName {
  if @at == @words.size { fail @expected("a file's name") }
  var name = ""
  for index in @at..@words.size { name.add(spoken_symbol(@keys[index]) else @words[index]) }
  @at = @words.size
  FileName.of(name) else fail NotUnderstood { why: "{name} isn't a name inside the folder" }
}

// Joins the rest of the words with spaces, after any that ask for indentation.
fn Clause.line_text(edit self) -> Text {
  var text = ""
  loop {
    if @accept("indent") {
      text.add("    ")
    } else if @accept("tab") {
      text.add("\t")
    } else {
      break
    }
  }

  text.add(@words[@at..].join(" "))
  @at = @words.size
  text
}

fn Clause.accept(edit self, key: Str) -> Bool {
  if @keys.get(@at) != key { return false }
  @at += 1
  true
}

fn Clause.finish(self) {
  if @at < @words.size { fail @expected("then") }
}

fn Clause.expected(self, wanted: Str) -> NotUnderstood {
  heard = if @words.get(@at) is some(word) { "\"{word}\"" } else { "no more" }
  NotUnderstood { why: "expected {wanted}, but heard {heard}" }
}
