// The real files. Each change to one is staged in a slot, recorded in the journal, and only then
// swapped in, so a file is never half written and recovery can always tell what happened.
import file_changes
import io
import ./commands { FileName, state_folder }
import ./journal { Entry, Journal, Progress, Staged }
import ./merge
import ./rescue

const slots_folder = "{state_folder}/slots"

// What a file holds without the utterance, and what it should hold with it.
pub data Wanted { original: List<u8>, contents: List<u8> }

// A file whose provisional edits were left in it, because someone else changed the same lines.
pub data Conflict { file: FileName, original_at: Text }

pub type Workspace {
  folder: io.Folder,
  lock: io.Lock,
  pub readonly journal: Journal,
  // False while the saved journal may say anything but that no utterance is under way.
  is_at_rest: Bool,
  conflicts: List<Conflict> = [],
}

pub data InUse {}

InUse is Shown {
  fn text(self) -> LogLine { "another dictate is using this folder" }
}

pub fn Workspace.open(path: Path) -> Workspace {
  folder = io.Folder.open_to_edit(path)
  folder.make_folders(slots_folder, mode: 0o700)

  // The system releases the lock however this process ends, so it's never left stale.
  lock = folder.subfolder(state_folder).lock(0s) catch io.Error { reason: :busy, .. } {
    fail InUse {}
  }

  ignore_list = "{state_folder}/.gitignore"
  if not folder.exists(ignore_list) { folder.save(ignore_list, "*\n") }

  saved = journal.load(folder)
  remove_unused_slots(folder, saved)
  Workspace { folder, lock, is_at_rest: saved.entries.is_empty(), journal: saved }
}

// Returns the conflicts that have been found since the last call.
pub fn Workspace.take_conflicts(edit self) -> List<Conflict> { @conflicts.take() }

pub fn Workspace.rescued_copies(self) -> List<Text> { rescue.list(@folder) }

// Takes in what others have done to the files. Call it before `original` and `show`.
pub fn Workspace.refresh(edit self) {
  for edit entry in @journal.entries {
    settle(@folder, edit entry)
    if entry.shown == entry.original { continue }
    found = read_if_regular(@folder, entry.file)
    if found == entry.shown { continue }

    // We're about to rely on their version, so a power cut mustn't bring ours back.
    file_changes.sync_reachable(@folder, [entry.file, parent_of(entry.file)])
    entry.original = rebase(@folder, entry, found, edit @conflicts)
    entry.shown = found else []
  }

  @journal.entries.retain(entry => entry.shown != entry.original)
}

// Returns what a file would hold without the utterance under way.
pub fn Workspace.original(self, file: FileName) -> List<u8> {
  if @journal.entries.first_where(entry => entry.file == file) is some(entry) {
    return entry.original
  }

  @folder.read(file)
}

// Provisionally gives each file what's wanted of it, and every other file its original.
pub fn Workspace.show(edit self, wanted: Map<FileName, Wanted>, guess: Str?) {
  for file, version in wanted {
    if version.contents == version.original { continue }
    if @journal.entries.any(entry => entry.file == file) { continue }
    @journal.entries.push(Entry { file, original: version.original, shown: version.original })
  }

  for edit entry in @journal.entries {
    contents = wanted.get(entry.file)?.contents else entry.original
    if contents == entry.shown { continue }
    slot = @journal.next_slot
    @journal.next_slot += 1
    @folder.stage(entry.file, contents, at: slot_path(slot))
    entry.staged = Staged { slot, contents }
  }

  if @journal.entries.all(entry => entry.staged is none) { return }
  if guess is some(text) { @journal.unfinished = text }
  @is_at_rest = false
  @journal.save(@folder)
  remove_unused_slots(@folder, @journal)

  for entry in @journal.entries { swap_in(@folder, entry) }
  for edit entry in @journal.entries { settle(@folder, edit entry) }
}

// Makes what's shown permanent, in all the files at once.
pub fn Workspace.keep(edit self, progress: Progress) {
  @come_to_rest(Journal { progress, next_slot: @journal.next_slot })
}

// Removes every provisional edit. If the utterance `was_interrupted`, the next recap mentions it.
pub fn Workspace.undo(edit self, was_interrupted: Bool) {
  @refresh()
  @show(Map(), none)
  if @is_at_rest {
    @journal.entries.clear()
    return
  }

  unfinished = if was_interrupted { @journal.unfinished } else { none }
  @come_to_rest(Journal { progress: @journal.progress, unfinished, next_slot: @journal.next_slot })
}

fn Workspace.come_to_rest(edit self, take resting: Journal) {
  // If the save fails, either journal may be on the disk, and the entries are needed for an undo.
  @is_at_rest = false
  resting.save(@folder)
  @journal = resting
  @is_at_rest = true

  // The utterance has ended whatever happens here, and the next save tries again.
  remove_unused_slots(@folder, @journal) catch e { Log.line("dictate: couldn't tidy up: {e}") }
}

fn swap_in(folder: io.Folder, entry: Entry) {
  staged = entry.staged else return
  was_swapped = folder.swap(slot_path(staged.slot), entry.file, durable: false)
  if not was_swapped { fail folder.error(entry.file, :unsupported) }
}

// Finds out whether an entry's staged version was swapped in, by this run or by one that crashed.
fn settle(folder: io.Folder, edit entry: Entry) {
  staged = entry.staged else return
  file_changes.sync_reachable(folder, [parent_of(entry.file), slots_folder])
  if folder.read(slot_path(staged.slot)) != staged.contents { entry.shown = staged.contents }
  entry.staged = none
}

// Returns an entry's new original, now that someone else has left `found` in its file. In a
// conflict that's just what they left, so no undo will touch it.
fn rebase(
  folder: io.Folder,
  entry: Entry,
  found: [u8]?,
  edit conflicts: List<Conflict>,
) -> List<u8> {
  if found is some(theirs)
      and merge.without_provisional(entry.original, entry.shown, theirs) is some(original) {
    return original
  }

  original_at = rescue.put_aside(folder, entry.file, entry.original)
  conflicts.push(Conflict { file: entry.file, original_at })
  copy found else []
}

// Returns none if the file has been removed, or replaced by something that isn't a file.
fn read_if_regular(folder: io.Folder, path: Str) -> List<u8>? {
  folder.read(path) catch e {
    if e.reason is :missing | :not_folder | :is_folder | :link | :not_file { return none }
    fail e
  }
}

// `saved` has to be the journal that's on the disk, since recovery reads the slots that it names.
fn remove_unused_slots(folder: io.Folder, saved: Journal) {
  for name in folder.list_names(slots_folder) {
    is_used = saved.entries.any(entry => entry.staged is some(staged) and "{staged.slot}" == name)
    if not is_used { folder.remove("{slots_folder}/{name}", durable: false) }
  }
}

fn slot_path(slot: Size) -> Text { "{slots_folder}/{slot}" }

fn parent_of(file: FileName) -> Text {
  (parent, name) = file.cut_last('/')
  if name is none { "" } else { parent }
}
