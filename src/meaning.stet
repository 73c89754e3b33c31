// What commands mean, for the claims in draft.stet. None of this is built, and it shares no code
// with the draft, so that one slip can't change both.
import ./commands { Command, FileName, Place, Span }
import ./document { Line }

pub spec fn lines_in(files: Map<FileName, List<Line>>, file: FileName) -> [Line] {
  files.get(file) else []
}

// What a file holds once the commands have been carried out in order, and nothing else has.
pub spec fn replayed(
  originals: Map<FileName, List<Line>>,
  heard: [Command],
  file: FileName,
) -> [Line] {
  command = heard.last() else return lines_in(originals, file)
  earlier = heard[..heard.size - 1]
  effect(
    command,
    file,
    replayed(originals, earlier, file),
    replayed(originals, earlier, source_of(command)),
  )
}

// What one command makes of a file's `lines`. `source` is the lines of the file that it starts in.
pub spec fn effect(command: Command, file: FileName, lines: [Line], source: [Line]) -> [Line] {
  match command {
    :open(_) => lines
    :insert(place, text) => if file == place.file {
      with_added(lines, gap(place, lines), [Line { text: text.bytes }])
    } else {
      lines
    }
    :delete(span) => if file == span.file { without(lines, span) } else { lines }
    :move(span, place) => if file == span.file and file == place.file {
      moved_within(lines, span, gap(place, lines))
    } else if file == span.file {
      without(lines, span)
    } else if file == place.file {
      with_added(lines, gap(place, lines), between(source, span.first - 1, span.last))
    } else {
      lines
    }
  }
}

// Whether a command names only files and lines that exist.
pub spec fn fits(command: Command, files: Map<FileName, List<Line>>) -> Bool {
  match command {
    :open(file) => files.has(file)
    :insert(place, _) => has_place(files, place)
    :delete(span) => has_line(files, span.file, span.last)
    :move(span, place) => has_line(files, span.file, span.last)
      and has_place(files, place)
      and not (span.file == place.file
        and span.first <= gap(place, lines_in(files, place.file)) < span.last)
  }
}

spec fn has_line(files: Map<FileName, List<Line>>, file: FileName, line: Int) -> Bool {
  files.has(file) and line <= lines_in(files, file).size
}

spec fn has_place(files: Map<FileName, List<Line>>, place: Place) -> Bool {
  match place.position {
    :top | :end => files.has(place.file)
    :before(line) | :after(line) => has_line(files, place.file, line)
  }
}

pub spec fn source_of(command: Command) -> FileName {
  match command {
    :open(file) => file
    :insert(place, _) => place.file
    :delete(span) | :move(span, _) => span.file
  }
}

pub spec fn target_of(command: Command) -> FileName {
  if command is :move(_, place) { place.file } else { source_of(command) }
}

// How many lines are above a place.
spec fn gap(place: Place, lines: [Line]) -> Int {
  match place.position {
    :top => 0
    :end => lines.size
    :before(line) => line - 1
    :after(line) => line
  }
}

spec fn moved_within(lines: [Line], span: Span, to: Int) -> [Line] {
  (start, end) = (span.first - 1, span.last)
  if to <= start {
    between(lines, 0, to)
      + between(lines, start, end)
      + between(lines, to, start)
      + between(lines, end, lines.size)
  } else {
    between(lines, 0, start)
      + between(lines, end, to)
      + between(lines, start, end)
      + between(lines, to, lines.size)
  }
}

spec fn without(lines: [Line], span: Span) -> [Line] {
  with_removed(lines, span.first - 1, span.last)
}

pub spec fn with_removed(lines: [Line], start: Int, end: Int) -> [Line] {
  between(lines, 0, start) + between(lines, end, lines.size)
}

pub spec fn with_added(lines: [Line], at: Int, added: [Line]) -> [Line] {
  between(lines, 0, at) + added + between(lines, at, lines.size)
}

pub spec fn between(lines: [Line], start: Int, end: Int) -> [Line] {
  if 0 <= start <= end <= lines.size { lines[start..end] } else { [] }
}
