// Follows lines through a guess's edits, and from file to file, to say which edits made each hunk.
import ./commands { FileName }
import ./edges { line_count }
import ./patch { EditId, Hunk }

// Lines that have stayed together. They began at line `first` of `source`, unless they're new.
pub data Run { source: FileName?, first: Size = 0, count: Size, edits: List<EditId> = [] }

pub data Trail { files: Map<FileName, List<Run>> = Map(), deleted: List<Run> = [] }

pub fn Trail.cut(edit self, file: FileName, at: Size, count: Size) -> List<Run> {
  edit runs = @files[file]
  start = split_at(edit runs, at)
  end = split_at(edit runs, at + count)
  taken = copy runs[start..end]
  runs.remove_range(start, end)
  taken
}

pub fn Trail.paste(edit self, file: FileName, at: Size, take pasted: List<Run>) {
  edit runs = @files[file]
  index = split_at(edit runs, at)
  runs.replace_range(index, index, pasted)
}

// Puts runs in the place of some lines, and returns those.
pub fn Trail.replace(
  edit self,
  file: FileName,
  at: Size,
  count: Size,
  take runs: List<Run>,
) -> List<Run> {
  taken = @cut(file, at, count)
  @paste(file, at, runs.into_filtered(run => run.count > 0))
  taken
}

pub fn handled_by(id: EditId, take runs: List<Run>) -> List<Run> {
  for edit run in runs { run.edits.push(id) }
  runs
}

// Has a run start at a line, and returns its index.
fn split_at(edit runs: List<Run>, line: Size) -> Size {
  var index = 0, left = line
  while index < runs.size and runs[index].count <= left {
    left -= runs[index].count
    index += 1
  }

  if left == 0 { return index }
  run = runs[index]
  runs.insert(index + 1, Run { ..run, first: run.first + left, count: run.count - left })
  runs[index].count = left
  index + 1
}

// Says which of a file's original lines each of its lines is, or none if an edit put it there.
pub fn Trail.origins(self, file: FileName) -> List<Size?> {
  var origins = List<Size?>()
  origins.reserve(@files[file].sum(run => run.count))
  for run in @files[file] {
    for line in run.first..run.first + run.count {
      origins.push(if run.edits.is_empty() { line } else { none })
    }
  }

  origins
}

// Fills in the blame of the hunks that would turn a file's `contents` back into its original.
pub fn Trail.blame(self, file: FileName, contents: [u8], edit undo: List<Hunk>) {
  (new_ranges, old_ranges) = ranges_of(contents, undo)
  var line = 0
  for run in @files[file] {
    if find_range(new_ranges, line) is some(index) {
      edit blame = undo[index].blame
      if run.source is none {
        blame.inserted.extend(run.edits)
      } else {
        blame.moved.extend(run.edits)
      }
    }

    line += run.count
  }

  for _, runs in @files { blame_cuts(runs, file, old_ranges, edit undo) }
  blame_cuts(@deleted, file, old_ranges, edit undo)
}

fn blame_cuts(runs: [Run], file: FileName, old_ranges: [LineRange], edit undo: List<Hunk>) {
  for run in runs {
    if run.source == file and find_range(old_ranges, run.first) is some(index) {
      undo[index].blame.cut.extend(run.edits)
    }
  }
}

// The lines from `start` up to `end`.
pub data LineRange { start: Int, end: Int }

pub fn LineRange.size(self) -> Int { @end - @start }

// Returns the lines that each hunk removes from `contents`, and those that it adds to the original.
pub fn ranges_of(contents: [u8], undo: [Hunk]) -> (List<LineRange>, List<LineRange>) {
  var new_ranges = List<LineRange>(), old_ranges = List<LineRange>(), at = 0, line = 0, growth = 0
  for hunk in edges.whole_lines(contents, undo, "\n", "\n") {
    start = min(hunk.at, contents.size)  // It may be past an ending that the file lacks.
    line += line_count(contents[at..start], at)
    at = start
    (removed, added) = (line_count(hunk.removed, at), line_count(hunk.added, at))
    new_ranges.push(LineRange { start: line, end: line + removed })
    old_ranges.push(LineRange { start: line + growth, end: line + growth + added })
    growth += added - removed
  }

  (new_ranges, old_ranges)
}

// Edits that put back just what was there have no hunk.
pub fn find_range(ranges: [LineRange], line: Int) -> Size? {
  index = ranges.partition_point(range => range.end <= line)
  if (try ranges.get(index)).start <= line { index } else { none }
}
