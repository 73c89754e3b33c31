// Takes in other people's saves of the files that a guess edits, and keeps copies of whatever an
// undo may then leave out.
import io
import ./commands { FileName }
import ./edges
import ./files
import ./history { History }
import ./journal { Entry }
import ./leftovers { Leftovers }
import ./lineage { Lineage }
import ./merge { Separated }
import ./patch { Hunk }
import ./rescue

// A file that may be left with provisional edits, because someone else's change touched them.
pub data Conflict { file: FileName, original_at: Text }

// The reason to give for refusing such a file.
pub fn same_part_changed(file: FileName) -> Text { "someone else changed the same part of {file}" }

// Someone else's save of a file, which had provisional edits to take out.
pub data Merge { file: FileName, saved_at: Text }

// `original` is what the file would then hold without the utterance.
pub data Save { file: FileName, contents: List<u8>, original: List<u8> }

// A file's version with provisional edits, and what that was made from.
pub data Guess { original: List<u8>, shown: List<u8> }

// What the session has to be told of other people's saves.
pub data Report {
  merges: List<Merge> = [],
  conflicts: List<Conflict> = [],
  stranded_in: List<FileName> = [],  // files that keep moved lines which can't go back
  // The guess that each file last had when someone saved, removed or renamed it.
  disturbed: Map<FileName, Guess> = Map(),
}

// What has come of other people's saves, and is yet to be acted on or reported.
pub data Findings {
  uncopied: List<Save> = [],
  leftovers: Leftovers = Leftovers {},
  report: Report = Report {},
}

pub fn Findings.has_conflict_in(self, file: FileName) -> Bool {
  @report.conflicts.any(conflict => conflict.file == file)
}

// Takes in any change to an entry's file since it was last seen. Returns whether there was one.
pub fn look_for_save(
  folder: io.Folder,
  edit entry: Entry,
  edit findings: Findings,
  deadline: MonotonicTime,
) -> Bool {
  found: List<u8>? = if entry.needs_undo() {
    files.read_if_regular(folder, entry.file, deadline)
  } else {
    // It has nothing to undo, so it holds nothing up, but it may be given an earlier guess.
    files.read_if_ready(folder, entry.file) else return false
  }

  if found == entry.shown { return false }

  // We're about to rely on their version, so a power cut mustn't bring ours back.
  files.sync_with_name(folder, entry.file)
  take_in(folder, edit entry, found, edit findings)
  true
}

// Updates an entry, now that someone else has left `found` in its file. In a conflict, the edits
// that they touched become a part of the original, so no undo will change those lines.
pub fn take_in(folder: io.Folder, edit entry: Entry, found: [u8]?, edit findings: Findings) {
  claim if succeeds { is_merged_or_put_aside(old entry, entry, findings) }
  claim if fails { identical(entry, old entry) }

  // After a conflict, the file is to be what they saved, less the edits that can still be undone.
  claim if succeeds and rescue.put_aside returned _ {
    entry.shown == (found else []) and entry.original == patch.patched(entry.shown, entry.undo)
  }

  // If anything is to be undone in their save, it's in line to be copied.
  claim if succeeds and not entry.undo.is_empty() {
    findings.uncopied.last() is some(save) and save.file == entry.file and found == save.contents
  }

  if entry.shown != entry.base() {
    findings.report.disturbed[entry.file] = Guess { original: entry.base(), shown: entry.shown }
  }

  theirs = found else []
  is_left_whole = found is none or entry.is_like_earlier_guess(theirs)
  is_merged = not is_left_whole and merge_in(edit entry, theirs)
  if not is_merged {
    put_aside(folder, entry, edit findings)
    leave_touched_edits(edit entry, theirs, is_left_whole, edit findings.leftovers)
  }

  entry.shown = copy theirs
  if found is none { entry.history = History {} }  // There's no text left to compare a save with.
  if not entry.undo.is_empty() {
    findings.uncopied.push(Save { file: entry.file, contents: theirs, original: entry.original })
  }
}

// Makes their change a part of the original, with all of the edits still to be undone. Returns
// false, and changes nothing, if the two can't be told apart.
fn merge_in(edit entry: Entry, theirs: [u8]) -> Bool {
  later = merge.without_provisional(entry.base(), entry.shown, entry.undo, theirs) else return false
  original = merge.in_sequence(entry.base(), entry.original, later.original) else return false
  entry.outdated_original = if later.original == original { none } else { later.original }
  entry.set_original(original)
  entry.undo = later.undo
  true
}

// Gives up on undoing the edits that they touched, or on all of them if their save `is_left_whole`.
fn leave_touched_edits(
  edit entry: Entry,
  theirs: [u8],
  is_left_whole: Bool,
  edit leftovers: Leftovers,
) {
  rest = if is_left_whole {
    Separated { original: theirs, left: entry.plain().undo }
  } else {
    merge.without_untouched(entry.base(), entry.shown, entry.undo, theirs)
  }

  leftovers.add(rest.left, missing: edges.removed_lines(entry.original, rest.original))
  entry.outdated_original = none
  entry.set_original(rest.original)
  entry.undo = rest.undo
}

// Makes a durable copy of her earlier text, and reports a conflict.
pub fn put_aside(folder: io.Folder, entry: Entry, edit findings: Findings) {
  original_at = rescue.put_aside(folder, entry.file, entry.original)
  findings.report.conflicts.push(Conflict { file: entry.file, original_at })
}

// For each file, the indexes of the hunks that would remove moved lines which can't go back.
pub type Stranded = Map<FileName, Set<Size>>

pub fn Findings.find_stranded(edit self, entries: [Entry]) -> Stranded {
  if @leftovers.missing_lines.is_empty() { Map() } else { @leftovers.add_stranded(entries) }
}

// Makes the moved lines that can't go back a part of the files that they're in.
pub fn Findings.leave_stranded(
  edit self,
  folder: io.Folder,
  edit entries: List<Entry>,
  stranded: Stranded,
) {
  for edit entry in entries {
    indexes = stranded.get(entry.file) else continue

    // An edit that adjoins those lines stays with them.
    if indexes.any(index => not entry.undo[index].is_only_moved_lines())
        and not @has_conflict_in(entry.file) {
      put_aside(folder, entry, edit self)
    }

    leave(edit entry, indexes)
    @report.stranded_in.push(entry.file)
    @uncopied.retain(save => save.file != entry.file or save.contents != entry.original)
  }

  @leftovers.missing_lines.clear()
}

// Keeps some of an entry's hunks from being undone.
fn leave(edit entry: Entry, indexes: Set<Size>) {
  plain = entry.plain()
  base = entry.outdated_original else {
    entry.undo = plain.with_edges(without(plain.undo, indexes))
    entry.set_original(entry.shown_with(entry.undo))
    return
  }

  // The original has a change that a swap displaced, which outranks an edit that it never saw.
  for index in indexes {
    edited = entry.shown_with(plain.with_edges(without(plain.undo, Set.of([index]))))
    entry.set_original(merge.in_sequence(base, entry.original, edited) else continue)
  }
}

fn without(hunks: [Hunk], indexes: Set<Size>) -> List<Hunk> {
  var rest = List<Hunk>()
  for index, hunk in hunks {
    if not indexes.has(index) { rest.push(hunk) }
  }

  rest
}

// Copies the saves that have provisional edits to take out. Bytes don't say who wrote them, so a
// line that an undo takes for hers may be theirs.
pub fn Findings.copy_queued_saves(edit self, folder: io.Folder, edit lineage: Lineage) {
  claim if succeeds { @has_no_queued_saves() }
  claim if succeeds {
    every save in old @uncopied { was_copied(save) }
  }

  var merges = List<Merge>()
  for save in @uncopied {
    saved_at = rescue.keep_their_save(folder, save.file, save.contents)
    merges.push(Merge { file: save.file, saved_at })
    lineage.set(save.file, save.original)
  }

  @report.merges.append(merges)
  @uncopied.clear()
}

// Copies a save, unless the file's `original` was made from one that has its copy.
pub fn Findings.copy_once(
  edit self,
  folder: io.Folder,
  edit lineage: Lineage,
  file: FileName,
  saved: [u8],
  original: [u8],
) {
  claim if succeeds {
    was_copied(Save { file, contents: saved, original })
      or ((old lineage).has(file, original) and rescue.has_their_save(_, file) returned true)
  }

  if lineage.has(file, original) and rescue.has_their_save(folder, file) { return }
  saved_at = rescue.keep_their_save(folder, file, saved)
  @report.merges.push(Merge { file, saved_at })
  lineage.set(file, original, is_provisional: true)
}

// The rest is only for the proofs.

pub spec fn Findings.has_no_queued_saves(self) -> Bool { @uncopied.is_empty() }

// Whether her earlier text was either merged with theirs, or put aside and reported.
spec fn is_merged_or_put_aside(before: Entry, after: Entry, findings: Findings) -> Bool {
  (last merge.in_sequence returned some(merged) and after.original == merged)
    or any rescue.put_aside(_, file, contents) returned original_at {
      file == after.file
        and contents == before.original
        and findings.report.conflicts.last() == Conflict { file, original_at }
    }
}

spec fn was_copied(save: Save) -> Bool {
  any rescue.keep_their_save(_, file, contents) returned _ {
    file == save.file and contents == save.contents
  }
}
