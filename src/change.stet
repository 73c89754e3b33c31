// What a step did to its files, with all that it takes to reverse that. Reversing a change gives
// another, so a redo is just the reversal of a scratch.
import bytes { Bytes }
import ./commands { FileName }
import ./merge
import ./patch { EditId, Hunk }
import ./trail { Run, Trail }

// A file as it was left, and the way back.
pub data Edited { contents: List<u8>, undo: List<Hunk> }

pub data Change { files: Map<FileName, Edited> = Map() }

pub Change is Bytes { is_saved = true }

// Someone else has changed or removed what would be reversed in this file.
pub data Touched { file: FileName }

// `files` has what each holds now, unless it's missing.
pub fn Change.reversed_in(self, files: Map<FileName, List<u8>>) -> Change {
  var reversal = Change {}
  for file in @files.keys().sorted() {
    found = files.get(file) else fail Touched { file }
    reversal.files[file] = @files[file].reversed_in(found) else fail Touched { file }
  }

  reversal
}

fn Edited.reversed_in(self, found: [u8]) -> Edited? {
  earlier = try patch.apply(@contents, @undo)
  separated = try merge.without_provisional(earlier, @contents, @undo, found)
  if separated.original == found { return none }  // They've reversed it themselves.
  Edited { contents: separated.original, undo: patch.inverted(separated.undo) }
}

// Follows a trail's lines through this change.
pub fn Change.add_to(self, edit followed: Trail, id: EditId) {
  for file, edited in @files {
    (new_places, old_places) = trail.places_of(edited.contents, edited.undo)
    for index, place in reverse old_places {
      gone = followed.cut(file, place.start, place.size())
      followed.deleted.append(trail.handled_by(id, gone))
      count = new_places[index].size()
      if count > 0 {
        followed.paste(file, place.start, [Run { source: none, count, edits: [id] }])
      }
    }
  }
}
