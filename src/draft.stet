// An utterance's effect on its files, in memory. When the guess changes, the commands that it still
// begins with stay done, and the rest are undone.
import ./commands { Command, FileName, Place, Position, Span }
import ./document { Line }

pub type Files = Map<FileName, List<Line>>

// Why a command can't be carried out.
pub type Misfit =
  | not_loaded(FileName)
  | no_such_line(file: FileName, line: Int, line_count: Size)
  | moved_into_itself

// Every command is at most one cut, and then at most one paste.
data Cut { file: FileName, at: Size, lines: List<Line> }
data Paste { file: FileName, at: Size, count: Size }
data Undo { cut: Cut? = none, paste: Paste? = none }

pub type Draft {
  pub readonly originals: Files = Map(),
  pub readonly files: Files = Map(),
  pub readonly done: List<Command> = [],
  undos: List<Undo> = [],  // one for each command in `done`
}

pub fn Draft.new() -> Draft { Draft {} }

// Says what a file holds without this utterance. If that has changed, everything is undone, so that
// the next revision starts from the new lines.
pub fn Draft.load(edit self, file: FileName, lines: [Line]) {
  if @originals.get(file) is some(known) {
    if known == lines { return }
    @undo_to(0)
  }

  @originals[file] = copy lines
  @files[file] = copy lines
}

// Brings the draft to a new guess. It stops at the first command that doesn't fit, and says why.
pub fn Draft.revise(edit self, commands: [Command]) -> Misfit? {
  @undo_to(shared_start(@done, commands))
  while @done.size < commands.size {
    command = commands[@done.size]
    if find_misfit(@files, command) is some(misfit) { return misfit }
    @undos.push(carry_out(edit @files, command))
    @done.push(command)
  }

  none
}

fn shared_start(earlier: [Command], later: [Command]) -> Size {
  var count = 0
  while count < earlier.size and count < later.size and earlier[count] == later[count] {
    count += 1
  }

  count
}

fn Draft.undo_to(edit self, count: Size) {
  while @done.size > count {
    take_back(edit @files, @undos.pop() else panic("each command has an undo"))
    @done.pop()
  }
}

fn find_misfit(files: Files, command: Command) -> Misfit? {
  match command {
    :open(file) => if files.has(file) { none } else { :not_loaded(file) }
    :insert(place, _) => place_misfit(files, place)
    :delete(span) => line_misfit(files, span.file, span.last)
    :move(span, place) => {
      misfit = line_misfit(files, span.file, span.last) else place_misfit(files, place)
      if misfit is not none or place.file != span.file { return misfit }
      gap = lines_above(place.position, files[place.file].size)
      if span.first <= gap < span.last { :moved_into_itself } else { none }
    }
  }
}

fn place_misfit(files: Files, place: Place) -> Misfit? {
  line_misfit(files, place.file, match place.position {
    :top | :end => 0
    :before(line) | :after(line) => line
  })
}

fn line_misfit(files: Files, file: FileName, line: Int) -> Misfit? {
  lines = files.get(file) else return :not_loaded(file)
  if line <= lines.size { none } else { :no_such_line(file, line, lines.size) }
}

fn lines_above(position: Position, line_count: Size) -> Int {
  match position {
    :top => 0
    :end => line_count
    :before(line) => line - 1
    :after(line) => line
  }
}

fn carry_out(edit files: Files, command: Command) -> Undo {
  match command {
    :open(_) => Undo {}
    :insert(place, text) => {
      at = lines_above(place.position, files[place.file].size)
      Undo { paste: paste_lines(edit files, place.file, at, [copy text.bytes]) }
    }
    :delete(span) => Undo { cut: cut_lines(edit files, span) }
    :move(span, place) => {
      gap = lines_above(place.position, files[place.file].size)
      cut = cut_lines(edit files, span)
      at = if place.file == span.file and gap >= span.last { gap - cut.lines.size } else { gap }
      paste = paste_lines(edit files, place.file, at, cut.lines)
      Undo { cut, paste }
    }
  }
}

fn take_back(edit files: Files, undo: Undo) {
  if undo.paste is some(paste) {
    files[paste.file].remove_range(paste.at, paste.at + paste.count)
  }

  if undo.cut is some(cut) { _ = paste_lines(edit files, cut.file, cut.at, cut.lines) }
}

fn cut_lines(edit files: Files, span: Span) -> Cut {
  at = span.first - 1
  lines = copy files[span.file][at..span.last]
  files[span.file].remove_range(at, span.last)
  Cut { file: span.file, at, lines }
}

fn paste_lines(edit files: Files, file: FileName, at: Size, lines: [Line]) -> Paste {
  files[file].replace_range(at, at, copy lines)
  Paste { file, at, count: lines.size }
}

pub fn Misfit.describe(self) -> Text {
  match self {
    :not_loaded(file) => "{file} isn't available"
    :no_such_line(file, line, count) =>
      "{file} has {count.with_noun("line", "lines")}, so there is no line {line}"
    :moved_into_itself => "lines can't be moved into the middle of themselves"
  }
}
