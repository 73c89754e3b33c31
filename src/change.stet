// What a step did to its files, with all that it takes to reverse that. Reversing a change gives
// another, so a redo is just the reversal of a scratch.
import bytes { Bytes }
import ./commands { FileName }
import ./edges
import ./merge
import ./patch { EditId, Hunk }
import ./trail { LineRange, Run, Trail }

// A file as it was left, and the way back.
pub data Edited { contents: List<u8>, undo: List<Hunk> }

// A line on one side of a hunk. Someone else's change may shift the hunk, but leaves this true.
pub data Spot { file: FileName, hunk: Size, line: Size }

// Lines that were there both before and after. If they weren't moved, they're in a hunk only
// because they gained or lost an ending or the byte-order mark, as in older records.
pub data Carried { from: Spot, to: Spot, count: Size, is_moved: Bool }

pub data Change { files: Map<FileName, Edited> = Map(), carried: List<Carried> = [] }

pub Change is Bytes { is_saved = true }

// `followed` is the trail of the edits that made the change.
pub fn Change.new(take files: Map<FileName, Edited>, followed: Trail) -> Change {
  claim identical(result.files, files)

  (new_ranges, old_ranges) = ranges_in(files)
  var carried = List<Carried>()
  for file, ranges in new_ranges {
    var line = 0
    for run in followed.files[file] {
      run_start = replace(edit line, line + run.count)
      source = run.source else continue
      sources = old_ranges.get(source) else continue
      first_hunk = ranges.partition_point(range => range.end <= run_start)
      for hunk in first_hunk..ranges.partition_point(range => range.start < line) {
        (start, end) = (max(ranges[hunk].start, run_start), min(ranges[hunk].end, line))
        if start == end { continue }
        origin = run.first + start - run_start
        from = trail.find_range(sources, origin) else continue
        carried.push(Carried {
          from: Spot { file: source, hunk: from, line: origin - sources[from].start },
          to: Spot { file, hunk, line: start - ranges[hunk].start },
          count: end - start,
          is_moved: not run.edits.is_empty(),
        })
      }
    }
  }

  Change { files, carried }
}

type LineRanges = Map<FileName, List<LineRange>>

// Returns where each hunk's lines are after the change, and where they were before it.
fn ranges_in(files: Map<FileName, Edited>) -> (LineRanges, LineRanges) {
  var new_ranges: LineRanges = Map(), old_ranges: LineRanges = Map()
  for file, edited in files {
    (after, before) = trail.ranges_of(edited.contents, edited.undo)
    new_ranges[file] = after
    old_ranges[file] = before
  }

  (new_ranges, old_ranges)
}

fn Spot.line_in(self, ranges: LineRanges) -> Int { ranges[@file][@hunk].start + @line }

// Someone else has changed or removed what would be reversed in this file.
pub data Touched { file: FileName }

// `files` has what each holds now, unless it's missing.
pub fn Change.reversed_in(self, files: Map<FileName, List<u8>>) -> Change {
  claim if succeeds {
    every file: FileName { result.files.has(file) == @files.has(file) }
  }

  claim if succeeds {
    every file, edited in result.files {
      @files.has(file) and files.has(file) and @files[file].is_reversed_by(edited, files[file])
    }
  }

  var reversal = Change {
    carried: @carried.map(lines => Carried { ..lines, from: lines.to, to: lines.from }),
  }

  for file in @files.keys().sorted() {
    found = files.get(file) else fail Touched { file }
    reversal.files[file] = @files[file].reversed_in(found) else fail Touched { file }
  }

  reversal
}

fn Edited.reversed_in(self, found: [u8]) -> Edited? {
  claim if result is some(reversal) { @is_reversed_by(reversal, found) }
  claim if found == @contents and @leads_back_to(patch.patched(@contents, @undo)) {
    result is not none
  }

  earlier = try patch.apply(@contents, @undo)
  separated = try merge.without_provisional(earlier, @contents, @undo, found)
  if separated.original == found { return none }  // They've reversed it themselves.
  proof patch.takes_back(found, separated.undo, patch.inverted(separated.undo))
  Edited { contents: separated.original, undo: patch.inverted(separated.undo) }
}

// Follows a trail's lines through this change.
pub fn Change.add_to(self, edit followed: Trail, id: EditId) {
  (new_ranges, old_ranges) = ranges_in(@files)

  // An older record may count a mark with nothing after it as a line. A spare one does no harm.
  for file, _ in @files { followed.files[file].append(new_lines(1, id)) }

  // New lines stand in for the carried ones meanwhile, so that the ranges stay true.
  lifted = @carried.map(lines => {
    followed.replace(
      lines.from.file,
      lines.from.line_in(old_ranges),
      lines.count,
      new_lines(lines.count, id),
    )
  })

  for file, ranges in old_ranges {
    for hunk, range in reverse ranges {
      added = new_lines(new_ranges[file][hunk].size(), id)
      removed = followed.replace(file, range.start, range.size(), added)
      followed.deleted.append(trail.handled_by(id, removed))
    }
  }

  for index, lines in @carried {
    var runs = lifted[index]
    if lines.is_moved {
      runs = trail.handled_by(EditId { ..id, part: :move(index) }, runs)
    }

    _ = followed.replace(lines.to.file, lines.to.line_in(new_ranges), lines.count, runs)
  }
}

fn new_lines(count: Size, id: EditId) -> List<Run> { [Run { source: none, count, edits: [id] }] }

// The rest is only for the proofs.

pub spec fn Edited.leads_back_to(self, earlier: [u8]) -> Bool {
  earlier != @contents
    and patch.fit(@contents, @undo)
    and patch.patched(@contents, @undo) == earlier
}

// Whether `reversal` takes just these edits out of `found`, and can itself be reversed exactly.
pub spec fn Edited.is_reversed_by(self, reversal: Edited, found: [u8]) -> Bool {
  opaque
  at_edges =
    patch.apply(@contents, @undo) is some(earlier) and edges.has_edges(earlier, @contents, found)
  reversal.leads_back_to(found)
    and (found != @contents or reversal.contents == patch.patched(@contents, @undo))
    and reversal.undo.size == @undo.size
    and every index, hunk in reversal.undo {
      edges.are_same_lines(hunk.added, @undo[index].removed, at_edges)
        and edges.are_same_lines(hunk.removed, @undo[index].added, at_edges)
    }
}
