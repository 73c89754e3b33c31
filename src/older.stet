// Reads the records that earlier versions saved, and brings them to today's form.
import bytes
import ./change { Change }
import ./commands { FileName }
import ./edges { Plain }
import ./journal { Entry, Journal }
import ./patch { EditId, Hunk }
import ./trail { Run, Trail }

// An older journal has no checksum. But it holds each line at least twice, and those have to agree.
pub fn decode_journal(saved: [u8]) -> Journal? {
  var decoded = try bytes.try_decode<Journal>(saved)
  for edit entry in decoded.entries {
    fill_in_undo(edit entry)
    if not leads_back(entry) { return none }
    if entry.staged is some(staged) and staged.slot >= decoded.next_slot { return none }
    entry.undo = narrowed(entry.base(), entry.shown, entry.undo)
    if edit entry.staged is some(staged) {
      staged.undo = narrowed(entry.original, staged.contents, staged.undo)
    }
  }

  decoded
}

fn leads_back(entry: Entry) -> Bool {
  patch.apply(entry.shown, entry.undo) == entry.base()
    and (entry.staged is not some(staged)
      or patch.apply(staged.contents, staged.undo) == entry.original)
}

// The first version of the journal had no hunks, so a comparison has to do for one of those.
fn fill_in_undo(edit entry: Entry) {
  if not (entry.undo.is_empty() and entry.history.versions.is_empty()) { return }
  if entry.staged is some(staged) and not staged.undo.is_empty() { return }
  entry.undo = patch.compare(entry.shown, entry.base())
  if edit entry.staged is some(staged) {
    staged.undo = patch.compare(staged.contents, entry.original)
  }
}

// An older journal's hunk at an edge also has the line beside it. Only a comparison can say which.
fn narrowed(original: [u8], shown: [u8], undo: [Hunk]) -> List<Hunk> {
  plain = Plain(original, shown, undo, found: shown)
  var hunks = List<Hunk>()
  for index, hunk in plain.undo {
    if edges.has_any(undo[index].removed) or edges.has_any(undo[index].added) {
      for part in patch.compare(hunk.removed, hunk.added) {
        hunks.push(Hunk { ..part, at: hunk.at + part.at, blame: hunk.blame })
      }
    } else {
      hunks.push(hunk)
    }
  }

  plain.with_edges(hunks)
}

// An older step's hunks may have lines that no edit handled, and are then worked out again. One of
// today's is returned as it is.
pub fn narrowed_step(take saved: Change) -> Change {
  if saved.carried.all(lines => lines.is_moved) { return saved }
  var followed = Trail {}, originals = Map<FileName, List<u8>>()
  for file, edited in saved.files {
    original = patch.apply(edited.contents, edited.undo) else panic("a step's hunks fit its text")
    followed.files[file] = [Run { source: file, count: edges.line_count(original) }]
    originals[file] = original
  }

  saved.add_to(edit followed, EditId { position: 0, serial: 0 })
  var files = take saved.files
  for file, edit edited in files {
    edited.undo = patch.undoing(originals[file], edited.contents, followed.origins(file))
  }

  Change(files, followed)
}
