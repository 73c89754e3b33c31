// Files are swapped one at a time, and a crash or someone's save can come between two swaps. So a
// file gives up lines that were moved to it only after the file that they came from has them again.
import ./commands { FileName }
import ./edges { Plain }
import ./journal { Entry }
import ./patch { EditId, Hunk }
import ./workspace { Wanted }

// Lists the files whose next version gives up lines from another file, with the moves concerned.
pub fn givers(entries: [Entry], wanted: Map<FileName, Wanted>) -> Map<FileName, Set<EditId>> {
  var sources = Map<EditId, List<FileName>>(), all = Map<FileName, Set<EditId>>()
  for entry in entries {
    for hunk in entry.undo {
      for id in hunk.blame.cut { sources.get_or_insert(id, []).push_unique(entry.file) }
    }
  }

  for entry in entries {
    next = wanted.get(entry.file)
    if next?.contents == entry.shown { continue }
    var leaving = moves_in(entry.undo).difference(moves_in(next?.undo else []))
    leaving.retain(id => sources.get(id) != [entry.file])
    if not leaving.is_empty() { all[entry.file] = leaving }
  }

  all
}

fn moves_in(undo: [Hunk]) -> Set<EditId> { Set.of(undo.flat_map(hunk => hunk.blame.moved.keys())) }

// Two givers may each have to wait for the other. This returns a step on the way, in which the
// lines are in their old places as well as their new ones, and after which any order is safe.
pub fn in_both_places(
  entries: [Entry],
  giving: Map<FileName, Set<EditId>>,
) -> Map<FileName, Wanted> {
  var moves = Set<EditId>()
  for _, leaving in giving { moves.add_all(leaving) }
  Map.of(entries, entry => (entry.file, with_lines_back(entry, moves)))
}

fn with_lines_back(entry: Entry, moves: Set<EditId>) -> Wanted {
  plain = entry.plain()
  steps = plain.undo.map(hunk => {
    Hunk {
      ..hunk,
      added: if hunk.blame.cut.has_any(moves) { both_sides(hunk) } else { hunk.removed },
    }
  })

  contents = entry.shown_with(plain.with_edges(steps))
  var undo = List<Hunk>()
  for index, step in patch.inverted(steps) {
    hunk = Hunk { ..plain.undo[index], at: step.at, removed: step.removed }
    if hunk.removed != hunk.added { undo.push(hunk) }
  }

  undo = Plain(entry.base(), entry.shown, entry.undo, found: contents).with_edges(undo)
  if entry.outdated_original is not none { undo = patch.compare(contents, entry.original) }
  Wanted { original: entry.original, contents, undo }
}

// The lines that a hunk puts back, and then any that it would take out.
fn both_sides(hunk: Hunk) -> List<u8> {
  if hunk.blame.moved.is_empty() and hunk.blame.inserted.is_empty() { return hunk.added }
  ended = concat([hunk.added.strip_suffix("\n") else hunk.added, "\n"])
  if hunk.removed.starts_with(ended) { hunk.removed } else { ended + hunk.removed }
}
