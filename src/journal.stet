// What has to outlast a crash: the progress so far, and how to undo the utterance under way. It's
// one file that's replaced whole, so saving it without entries commits an utterance in one step.
import bytes { Bytes }
import io
import ./checksum
import ./commands { FileName, state_folder }
import ./edges { Plain }
import ./history { History }
import ./lineage { Lineage }
import ./older
import ./patch { Hunk }
import ./permissions { Permissions }
import ./steps { Steps }

// Where the finished utterances left off.
pub data Progress {
  kept_count: Size = 0,
  last_kept: Text = "",
  open_file: FileName? = none,
  steps: Steps = Steps {},
}

// A file that has, had or is about to have provisional edits.
pub data Entry {
  file: FileName,
  original: List<u8>,  // what it would hold without them
  shown: List<u8>,     // what it held when we last looked
  // Set while `shown` lacks a change that a swap displaced, to what `original` would be without it.
  outdated_original: List<u8>? = none,
  staged: Staged? = none,
  // Turns `shown` into `base()`. Among equal lines, comparing the two wouldn't say which were
  // edited.
  undo: List<Hunk> = [],
  history: History = History {},
}

pub fn Entry.needs_undo(self) -> Bool { @shown != @original }

// The version that `shown` was made from.
pub fn Entry.base(self) -> [u8] { @outdated_original else @original }

// Only hunks of whole lines can be looked at or applied apart from the rest.
pub fn Entry.plain(self) -> Plain { Plain(@base(), @shown, @undo, found: @shown) }

pub fn Entry.shown_with(self, hunks: [Hunk]) -> List<u8> {
  patch.apply(@shown, hunks) else panic("the hunks are at places that `undo` names")
}

pub fn Entry.set_original(edit self, take original: List<u8>) {
  @history.outlive(@original)
  @original = original
}

// Records that a staged version has replaced what was shown.
pub fn Entry.advance_to(edit self, staged: Staged, take outdated_original: List<u8>?) {
  // That's new to the history only if someone else saved it.
  if @history.first_original is not none { @remember_shown() }
  @shown = staged.contents
  @undo = staged.undo
  @outdated_original = outdated_original
  @remember_shown()
}

pub fn Entry.is_like_earlier_guess(self, found: [u8]) -> Bool {
  @history.has_source_of(found, @original, @shown, has_edits: @shown != @base())
}

fn Entry.remember_shown(edit self) {
  if @shown == @base() { return }
  @history.add(@original, @shown, if @outdated_original is none { @undo } else { none })
}

// A file's next version, which was written to a numbered slot to be swapped with the file. While
// the slot has these contents the swap hasn't happened. Afterward it has what the file had.
pub data Staged {
  slot: Size,
  contents: List<u8>,
  undo: List<Hunk> = [],
  permissions: Permissions? = none,  // what the file had then, which older journals don't say
}

pub data Journal {
  progress: Progress = Progress {},
  unfinished: Text? = none,  // the latest guess that changed a file, until its utterance is ended
  entries: List<Entry> = [],
  next_slot: Size = 0,
  lineage: Lineage = Lineage {},
}

pub Journal is Bytes { is_saved = true }

// An entry with nothing to undo is only kept for its history.
pub fn Journal.trim_idle_entries(edit self) {
  for edit entry in @entries {
    if entry.needs_undo() { continue }
    entry.undo = []
    entry.outdated_original = none
  }

  @entries.retain(entry => entry.needs_undo() or not entry.history.versions.is_empty())
}

pub data Damaged {}

const journal_path = "{state_folder}/journal"

pub fn load(folder: io.Folder) -> Journal {
  // A run that was killed may have left a journal that can be read but isn't durable yet.
  folder.sync(state_folder)
  saved = folder.read(journal_path) catch io.Error { reason: :missing, .. } { return Journal {} }
  journal = checksum.decode<Journal>(saved, :front)
    else older.decode_journal(saved)
    else fail Damaged {}
  if not journal.entries.all(entry => entry.is_sound()) { fail Damaged {} }
  journal
}

// The checksum comes first, so that no damage further on can pass this off as an older journal.
fn Journal.encode(self) -> List<u8> {
  claim result.slice(4, result.size) == bytes.encode(self)

  checksum.encode(self, :front)
}

// Damage can leave a journal that still decodes, with hunks that don't fit their text.
fn Entry.is_sound(self) -> Bool {
  patch.apply(@shown, @undo) is not none
    and (@staged is not some(staged) or patch.apply(staged.contents, staged.undo) is not none)
    and @history.fits(@original)
}

pub fn Journal.save(self, folder: io.Folder) {
  claim if succeeds {
    any io.Folder.save(_, path, saved) returned _ { path == journal_path and saved == @encode() }
  }

  claim before io.Folder.save(_, _, _, _, durable) { durable }

  folder.save(journal_path, @encode())
}

Damaged is Shown {
  fn text(self) -> LogLine {
    ".dictate/journal is damaged, so there's no telling what to undo: remove .dictate to start afresh"
  }
}
