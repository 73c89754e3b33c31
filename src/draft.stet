// An utterance's effect on its files, in memory. When the guess changes, the commands that it still
// begins with stay done, and the rest are undone.
import ./commands { Command, FileName, Place, Position, Span }
import ./document { Line }
import ./meaning {
  effect, fits, lines_in, replayed, source_of, target_of, with_added, with_removed,
}
import ./patch { EditId }
import ./trail { Run, Trail }

pub type Files = Map<FileName, List<Line>>

// Why a command can't be carried out.
pub type Misfit =
  | not_loaded(FileName)
  | no_such_line(file: FileName, line: Int, line_count: Size)
  | moved_into_itself

// Every command is at most one cut, and then at most one paste.
data Cut { file: FileName, at: Size, lines: List<Line> }
data Paste { file: FileName, at: Size, count: Size }
data Undo { cut: Cut? = none, paste: Paste? = none }

pub type Draft {
  pub readonly originals: Files = Map(),
  pub readonly files: Files = Map(),
  pub readonly done: List<Command> = [],
  undos: List<Undo> = [],    // one for each command in `done`
  serials: List<Size> = [],  // likewise, and never used again
  next_serial: Size = 0,
}
  // The files are as if only the commands in `done` had ever been heard.
  claim every file: FileName { lines_in(@files, file) == replayed(@originals, @done, file) }
  claim every file: FileName { @files.has(file) == @originals.has(file) }
  claim can_undo(@originals, @done, @undos)

pub fn Draft.new() -> Draft { Draft {} }

// Says what a file holds without this utterance. If that has changed, everything is undone, so that
// the next revision starts from the new lines.
pub fn Draft.load(edit self, file: FileName, lines: [Line]) {
  claim @originals.has(file) and lines_in(@originals, file) == lines
  claim every other: FileName {
    other == file or @originals.get(other) == (old @originals).get(other)
  }

  if @originals.get(file) is some(known) {
    if known == lines { return }
    @undo_to(0)
  }

  @originals[file] = copy lines
  @files[file] = copy lines
  proof another_file(old @originals, @originals, file, @done, @undos)
}

// Brings the draft to a new guess. It stops at the first command that doesn't fit, and says why.
pub fn Draft.revise(edit self, commands: [Command]) -> Misfit? {
  claim identical(@originals, old @originals)
  claim @done.is_prefix_of(commands)
  claim (result is none) == (@done.size == commands.size)
  claim result is none or not fits(commands[@done.size], @files)

  // No command is undone that the new guess still begins with.
  claim every same in 0..=min((old @done).size, commands.size) {
    if (old @done)[..same] == commands[..same] { take_back.calls.size <= (old @done).size - same }
  }

  @undo_to(shared_start(@done, commands))
  while @done.size < commands.size {
    command = commands[@done.size]
    if find_misfit(@files, command) is some(misfit) { return misfit }
    @undos.push(carry_out(edit @files, command))
    @done.push(command)
    @serials.push(@next_serial)
    @next_serial += 1
  }

  none
}

// Goes on from the trail of any edits that come before the draft's.
pub fn Draft.trail(self, take followed: Trail = Trail {}, edits_before: Size = 0) -> Trail {
  var position = edits_before
  for file, lines in @originals {
    _ = followed.files.get_or_insert(file, [Run { source: file, count: lines.size }])
  }

  for index, undo in @undos {
    var runs: List<Run> = match (undo.cut, undo.paste) {
      (some(cut), _) => followed.cut(cut.file, cut.at, cut.lines.size)
      (none, some(paste)) => [Run { source: none, count: paste.count }]
      (none, none) => continue
    }

    runs = trail.handled_by(EditId { position, serial: @serials[index] }, runs)
    position += 1
    if undo.paste is some(paste) {
      followed.paste(paste.file, paste.at, runs)
    } else {
      followed.deleted.append(runs)
    }
  }

  followed
}

fn shared_start(earlier: [Command], later: [Command]) -> Size {
  claim result <= earlier.size and result <= later.size and earlier[..result] == later[..result]
  claim result == earlier.size or result == later.size or earlier[result] != later[result]

  var count = 0
  while count < earlier.size and count < later.size and earlier[count] == later[count] {
    count += 1
  }

  count
}

fn Draft.undo_to(edit self, count: Size) {
  require count <= @done.size
  claim take_back.calls.size == (old @done).size - count
  claim @done == (old @done)[..count] and identical(@originals, old @originals)

  while @done.size > count {
    take_back(edit @files, @undos.pop() else panic("each command has an undo"))
    @done.pop()
    @serials.pop()
  }
}

fn find_misfit(files: Files, command: Command) -> Misfit? {
  claim (result is none) == fits(command, files)

  match command {
    :open(file) => if files.has(file) { none } else { :not_loaded(file) }
    :insert(place, _) => place_misfit(files, place)
    :delete(span) => line_misfit(files, span.file, span.last)
    :move(span, place) => {
      misfit = line_misfit(files, span.file, span.last) else place_misfit(files, place)
      if misfit is not none or place.file != span.file { return misfit }
      gap = lines_above(place.position, files[place.file].size)
      if span.first <= gap < span.last { :moved_into_itself } else { none }
    }
  }
}

fn place_misfit(files: Files, place: Place) -> Misfit? {
  line_misfit(files, place.file, match place.position {
    :top | :end => 0
    :before(line) | :after(line) => line
  })
}

fn line_misfit(files: Files, file: FileName, line: Int) -> Misfit? {
  lines = files.get(file) else return :not_loaded(file)
  if line <= lines.size { none } else { :no_such_line(file, line, lines.size) }
}

fn lines_above(position: Position, line_count: Size) -> Int {
  match position {
    :top => 0
    :end => line_count
    :before(line) => line - 1
    :after(line) => line
  }
}

fn carry_out(edit files: Files, command: Command) -> Undo {
  proved require fits(command, files)
  claim is_about(result, command)

  // No other file changes, and a move neither loses a line nor doubles one.
  claim every file: FileName {
    file == source_of(command)
      or file == target_of(command)
      or lines_in(files, file) == lines_in(old files, file)
  }

  claim if command is :move(span, place) {
    every line: Line {
      lines_in(files, span.file).count_of(line) + lines_in(files, place.file).count_of(line)
        == lines_in(old files, span.file).count_of(line)
          + lines_in(old files, place.file).count_of(line)
    }
  }

  claim every file: FileName { files.has(file) == (old files).has(file) }
  claim every file: FileName {
    lines_in(files, file)
      == effect(command, file, lines_in(old files, file), lines_in(old files, source_of(command)))
  }

  claim every file: FileName {
    undone(result, file, lines_in(files, file)) == lines_in(old files, file)
  }

  match command {
    :open(_) => Undo {}
    :insert(place, text) => {
      at = lines_above(place.position, files[place.file].size)
      Undo { paste: paste_lines(edit files, place.file, at, [Line { text: text.bytes }]) }
    }
    :delete(span) => Undo { cut: cut_lines(edit files, span) }
    :move(span, place) => {
      gap = lines_above(place.position, files[place.file].size)
      cut = cut_lines(edit files, span)
      at = if place.file == span.file and gap >= span.last { gap - cut.lines.size } else { gap }
      paste = paste_lines(edit files, place.file, at, cut.lines)
      Undo { cut, paste }
    }
  }
}

fn take_back(edit files: Files, undo: Undo) {
  claim every file: FileName { files.has(file) == (old files).has(file) }
  claim every file: FileName {
    lines_in(files, file) == undone(undo, file, lines_in(old files, file))
  }

  if undo.paste is some(paste) {
    files[paste.file].remove_range(paste.at, paste.at + paste.count)
  }

  if undo.cut is some(cut) { _ = paste_lines(edit files, cut.file, cut.at, cut.lines) }
}

fn cut_lines(edit files: Files, span: Span) -> Cut {
  at = span.first - 1
  lines = copy files[span.file][at..span.last]
  files[span.file].remove_range(at, span.last)
  Cut { file: span.file, at, lines }
}

fn paste_lines(edit files: Files, file: FileName, at: Size, lines: [Line]) -> Paste {
  files[file].replace_range(at, at, copy lines)
  Paste { file, at, count: lines.size }
}

pub fn Misfit.describe(self) -> Text {
  match self {
    :not_loaded(file) => "{file} isn't available"
    :no_such_line(file, line, count) =>
      "{file} has {count.with_noun("line", "lines")}, so there is no line {line}"
    :moved_into_itself => "lines can't be moved into the middle of themselves"
  }
}

// The rest is only for the proofs.

// Whether each undo takes its files back to just before its command.
spec fn can_undo(originals: Files, done: [Command], undos: [Undo]) -> Bool {
  if done.size != undos.size { return false }
  command = done.last() else return true
  last = done.size - 1
  originals.has(source_of(command))
    and originals.has(target_of(command))
    and can_undo(originals, done[..last], undos[..last])
    and is_about(undos[last], command)
    and every file: FileName {
      undone(undos[last], file, replayed(originals, done, file))
        == replayed(originals, done[..last], file)
    }
}

spec fn is_about(undo: Undo, command: Command) -> Bool {
  (undo.cut is not some(cut) or cut.file == source_of(command))
    and (undo.paste is not some(paste) or paste.file == target_of(command))
}

spec fn undone(undo: Undo, file: FileName, lines: [Line]) -> [Line] {
  unpasted = if undo.paste is some(paste) and paste.file == file {
    with_removed(lines, paste.at, paste.at + paste.count)
  } else {
    lines
  }

  if undo.cut is some(cut) and cut.file == file {
    with_added(unpasted, cut.at, cut.lines)
  } else {
    unpasted
  }
}

// A file that no command names makes no difference to the others.
proof fn another_file(
  before: Files,
  after: Files,
  added: FileName,
  done: [Command],
  undos: [Undo],
) {
  require can_undo(before, done, undos), not before.has(added) or done.is_empty()
  require every file: FileName { file == added or after.get(file) == before.get(file) }
  claim can_undo(after, done, undos)
  claim every file: FileName {
    replayed(after, done, file)
      == if file == added { lines_in(after, file) } else { replayed(before, done, file) }
  }

  if not done.is_empty() {
    last = done.size - 1
    another_file(before, after, added, done[..last], undos[..last])
  }
}
