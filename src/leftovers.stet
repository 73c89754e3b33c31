// What conflicts have left of a guess. If a moved line can't go back to its old place then it stays
// in its new one, and that may keep other lines from going back in turn.
import ./commands { FileName }
import ./edges
import ./journal { Entry }
import ./patch { Blame, EditId, Hunk, Part }

// An edit, or a part of one, however often it has been worked out.
pub data Piece { position: Size, part: Part }

pub data Leftovers {
  in_old_place: Set<Piece> = Set(),  // edits that weren't undone where they cut lines
  in_new_place: Set<Piece> = Set(),  // edits that weren't undone where they put lines
  missing: Set<Piece> = Set(),       // those in `in_old_place` whose lines aren't back there anyway
  missing_lines: Set<List<u8>> = Set(),
}

// Notes that some hunks won't be applied, and that their file will lack the lines in `missing`.
pub fn Leftovers.add(edit self, left: [Hunk], missing: [u8]) {
  @missing_lines.extend(edges.bare_lines(missing))
  for hunk in left {
    cuts = pieces(hunk.blame.cut)
    @in_old_place.extend(cuts)
    if @has_missing_line(hunk.added) { @missing.extend(cuts) }
    @in_new_place.extend(pieces(hunk.blame.moved) + pieces(hunk.blame.inserted))
  }
}

// Adds the hunks that would remove a moved line which isn't going back. Returns their indexes in
// each file's undo.
pub fn Leftovers.add_stranded(edit self, entries: [Entry]) -> Map<FileName, Set<Size>> {
  var going_back = Set<EditId>(), stranded = Map<FileName, Set<Size>>()
  for entry in entries {
    if entry.outdated_original is not none { continue }  // Its hunks don't lead to its original.
    for hunk in entry.undo { going_back.add_all(hunk.blame.cut) }
  }

  undos = entries.map(entry => entry.plain().undo)
  loop {
    var has_spread = false
    for at, entry in entries {
      for index, hunk in undos[at] {
        if stranded.get(entry.file)?.has(index) == true or not @strands(hunk, going_back) {
          continue
        }

        stranded.get_or_insert(entry.file, Set()).add(index)
        @add([hunk], hunk.added)
        has_spread = true
      }
    }

    if not has_spread { return stranded }
  }
}

// The journal may not know a move's old place: an older one has no blame, and a crash can leave
// two files with different guesses. Then any equal line that's missing is taken for the moved one.
fn Leftovers.strands(self, hunk: Hunk, going_back: Set<EditId>) -> Bool {
  is_in_doubt = hunk.blame == Blame {}
    or hunk.blame.moved.any(id => @missing.has(piece_of(id)) or not going_back.has(id))
  is_in_doubt and @has_missing_line(hunk.removed)
}

fn Leftovers.has_missing_line(self, lines: [u8]) -> Bool {
  edges.bare_lines(lines).any(line => @missing_lines.has(line))
}

fn piece_of(id: EditId) -> Piece { Piece { position: id.position, part: id.part } }

fn pieces(edits: Set<EditId>) -> List<Piece> { edits.map(piece_of) }

// Says what became of an edit that's no longer wanted, unless its file's conflict covers that.
pub fn Leftovers.outcome(self, position: Size, is_move: Bool) -> Text? {
  left = (@in_old_place.keys() + @in_new_place.keys()).filter(piece => piece.position == position)
  moves = left.filter(piece => is_move or piece.part is :move(_))
  if moves.any(piece => @is_still_moved(piece)) { return "conflict: did not undo" }
  if moves.any(piece => @in_new_place.has(piece)) { return "conflict: only half undid" }
  if moves.size == left.size { "undid" } else { none }
}

fn Leftovers.is_still_moved(self, piece: Piece) -> Bool {
  @missing.has(piece) or (@in_old_place.has(piece) and @in_new_place.has(piece))
}
