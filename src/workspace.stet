// The real files. Each change to one is staged in a slot, recorded in the journal, and only then
// swapped in, so a file is never half written and recovery can always tell what happened.
import io
import ./archive
import ./change { Change }
import ./commands { FileName }
import ./files
import ./handover
import ./journal { Entry, Journal, Progress, Staged }
import ./leftovers { Leftovers }
import ./patch { Hunk }
import ./permissions
import ./records
import ./saves { Findings, Report }
import ./slots { next_version, slot_path }
import ./steps { Step }

// What a file holds without the utterance, what it should hold with it, and the way back.
pub data Wanted { original: List<u8>, contents: List<u8>, undo: List<Hunk> }

pub type Workspace {
  pub readonly folder: io.Folder,  // for reading: only this module may change her files
  lock: io.Lock,
  pub readonly journal: Journal,
  // False while the saved journal may say anything but that no utterance is under way.
  is_at_rest: Bool,
  // Whether the saved journal is gone, or lacks a change to an entry, which would mislead recovery.
  needs_saving: Bool = false,
  findings: Findings = Findings {},
  tried_slot: Size? = none,  // the latest that this run has tried to swap in
}

pub data InUse {}

InUse is Shown {
  fn text(self) -> LogLine { "another dictate is using this folder" }
}

pub fn Workspace.open(path: Path) -> Workspace {
  // No record is read or made until any that are there have been found to be her own.
  claim before records.set_up(_) { records.are_foreign returned false }
  claim before journal.load(_) { records.are_foreign returned false }

  folder = io.Folder.open_to_edit(path)

  // The system releases the lock however this process ends, so it's never left stale. It isn't on
  // the program's own folder, since someone may remove that.
  lock = folder.lock(0s) catch io.Error { reason: :busy, .. } { fail InUse {} }

  if records.are_foreign(folder) { fail records.Foreign {} }
  records.set_up(folder)
  saved = journal.load(folder)
  slots.remove_unused(folder, saved)
  archive.remove_all_but(folder, saved.progress.steps.all())
  Workspace { folder, lock, is_at_rest: saved.entries.is_empty(), journal: saved }
}

// These return what has been found since they were last called.
pub fn Workspace.take_report(edit self) -> Report { replace(edit @findings.report, Report {}) }

pub fn Workspace.take_leftovers(edit self) -> Leftovers {
  replace(edit @findings.leftovers, Leftovers {})
}

// Takes in what others have done to the files. Call it before `original` and `show`.
pub fn Workspace.refresh(edit self, deadline: MonotonicTime) {
  claim if succeeds { are_settled(@journal.entries) and @has_no_queued_saves() }
  claim @journal.progress == old @journal.progress

  @restore_records()
  for edit entry in @journal.entries {
    slots.settle_unfinished(@folder, edit entry, @tried_slot, edit @findings, deadline)
    if saves.look_for_save(@folder, edit entry, edit @findings, deadline) { @needs_saving = true }
  }

  @leave_stranded_lines()
  @findings.copy_queued_saves(@folder, edit @journal.lineage)
  @journal.trim_idle_entries()
}

// `git clean` removes the program's own folder, but all that an undo needs is still in memory.
fn Workspace.restore_records(edit self) {
  if records.are_set_up(@folder) { return }
  @needs_saving = true
  records.set_up(@folder)
}

fn Workspace.leave_stranded_lines(edit self) {
  stranded = @findings.find_stranded(@journal.entries)
  if not stranded.is_empty() { @needs_saving = true }
  @findings.leave_stranded(@folder, edit @journal.entries, stranded)
}

// Call this before a step is scratched or redone around someone's save.
pub fn Workspace.copy_save_for_turn(edit self, file: FileName, saved: [u8], original: [u8]) {
  @findings.copy_once(@folder, edit @journal.lineage, file, saved, original)
}

// Returns what a file would hold without the utterance under way.
pub fn Workspace.original(self, file: FileName, deadline: MonotonicTime) -> List<u8> {
  if @journal.entries.first_where(entry => entry.file == file) is some(entry)
      and entry.needs_undo() {
    return entry.original
  }

  files.read_finished(@folder, file, deadline)
}

// Provisionally gives each file what's wanted of it, and every other file its original. Returns a
// file that someone else got to first, if there was one. Then refresh, and try again.
// `transcript` is the partial or final one that asks for this, or none for an undo.
pub fn Workspace.show(
  edit self,
  wanted: Map<FileName, Wanted>,
  transcript: Str?,
  deadline: MonotonicTime,
) -> FileName? {
  proved require are_settled(@journal.entries), @has_no_queued_saves()
  claim if succeeds and result is none { are_showing(@journal.entries, wanted) }
  claim @journal.progress == old @journal.progress
  claim never uses slots.swap_in except [Workspace.write]

  givers = handover.givers(@journal.entries, wanted)
  if givers.size > 1 {
    step = handover.in_both_places(@journal.entries, givers)
    if @write(step, none, deadline) is some(contested) { return contested }
  }

  @journal.entries.sort_by(entry => givers.has(entry.file))
  @write(wanted, transcript, deadline)
}

// Changes the files in the order of their entries, each durably, up to one that's contested.
fn Workspace.write(
  edit self,
  wanted: Map<FileName, Wanted>,
  transcript: Str?,
  deadline: MonotonicTime,
) -> FileName? {
  proved require are_settled(@journal.entries), @has_no_queued_saves()
  claim if succeeds and result is none { are_showing(@journal.entries, wanted) }
  claim if succeeds and result is none { @has_no_queued_saves() }
  claim @journal.progress == old @journal.progress

  // No edit reaches a file before the journal that can undo it is durable.
  claim before slots.swap_in(_, entry, _) {
    any journal.Journal.save(saved, _) returned _ { saved.entries.has(entry) }
  }

  // The slot that's swapped with a file was written for that file, with the bytes wanted of it.
  claim before slots.swap_in(_, entry, _) { is_written_to_slot(entry, wanted) }

  {
    @revise_undos(wanted)
    if @stage(wanted, is_undo: transcript is none) is some(gone) { return gone }
    is_staged = @journal.entries.any(entry => entry.staged is not none)
    if not is_staged and not @needs_saving { return none }
    if is_staged and transcript is some(text) { @journal.unfinished = text }
    @is_at_rest = false
    @journal.save(@folder)
    @needs_saving = false
  } catch e {
    // If the disk is full, what was staged may be taking the room that an undo needs.
    for edit entry in @journal.entries { entry.staged = none }
    slots.remove_unused(@folder, journal.load(@folder))
    fail e
  }

  slots.remove_unused(@folder, @journal)

  for index, edit entry in @journal.entries {
    invariant every done in 0..index { @journal.entries[done].staged is none }

    slot = entry.staged?.slot else continue
    @tried_slot = slot
    slots.swap_in(@folder, entry, deadline)
    if not slots.settle(@folder, edit entry, edit @findings, deadline) { return entry.file }

    // Recovery can do without a receipt, so that's no reason to give up on the swap.
    slots.leave_receipt(@folder, slot) catch _ {}
  }

  none
}

// A new guess may give a file the same contents by editing other lines.
fn Workspace.revise_undos(edit self, wanted: Map<FileName, Wanted>) {
  for edit entry in @journal.entries {
    version = wanted.get(entry.file) else continue
    if version.contents == version.original { continue }
    if version.contents != entry.shown or version.original != entry.base() { continue }
    if version.undo != entry.undo { @needs_saving = true }
    entry.undo = version.undo
  }
}

// Writes the next version of each file that needs one to a slot. Stops at a file that's gone, has
// become read-only, or was read after a save that hasn't been taken in, and returns it.
fn Workspace.stage(edit self, wanted: Map<FileName, Wanted>, is_undo: Bool) -> FileName? {
  proved require are_settled(@journal.entries)
  claim @journal.progress == old @journal.progress
  claim if succeeds and result is none {
    cover(@journal.entries, wanted) and every entry in @journal.entries { is_ready(entry, wanted) }
  }

  claim if succeeds and result is none {
    every entry in @journal.entries { is_written_to_slot(entry, wanted) }
  }

  for file, version in wanted {
    if version.contents == version.original { continue }
    if @journal.entries.any(entry => entry.file == file) { continue }
    @journal.entries.push(Entry { file, original: version.original, shown: version.original })
  }

  for index, edit entry in @journal.entries {
    // The entries from here on aren't staged yet.
    invariant every at in index..@journal.entries.size { @journal.entries[at].staged is none }

    // Those so far are staged as wanted.
    invariant every at in 0..index { is_ready(@journal.entries[at], wanted) }

    // And their slots have been written.
    invariant every at in 0..index { is_written_to_slot(@journal.entries[at], wanted) }

    if wanted.get(entry.file) is some(version) and version.original != entry.original {
      return entry.file
    }

    contents = wanted.get(entry.file)?.contents else entry.original
    if contents == entry.shown { continue }
    had = permissions.of(@folder, entry.file) else return entry.file

    // An undo goes ahead even so, or her file would be left with a guess in it.
    is_edit = not is_undo and contents != entry.original
    if is_edit and not files.may_write(@folder, entry.file) { return entry.file }
    slot = @journal.next_slot
    @journal.next_slot += 1
    @folder.stage(entry.file, contents, at: slot_path(slot)) catch e {
      if files.is_gone(e) and e.path == @folder.name_of(entry.file) { return entry.file }
      fail e
    }

    permissions.complete(@folder, slot_path(slot), had)
    undo = wanted.get(entry.file)?.undo else []
    entry.staged = Staged { slot, contents, undo, permissions: had }
  }

  none
}

// Makes what's shown permanent, in all the files at once, along with the steps in `progress`.
// `changes` has what this utterance did for any of those, by number.
pub fn Workspace.keep(edit self, progress: Progress, changes: Map<Size, Change>) {
  claim if succeeds {
    any journal.Journal.save(saved, _) returned _ {
      saved.entries.is_empty() and saved.progress == progress
    }
  }

  // The journal names a change only once that's durable.
  claim before journal.Journal.save(_, _) {
    every step in progress.steps.all() { is_archived(step, changes) }
  }

  var lineage = copy @journal.lineage
  for entry in @journal.entries { lineage.follow(entry.file, entry.original, entry.shown) }
  lineage.keep()

  {
    for step in progress.steps.all() {
      if changes.get(step.number) is some(change) { archive.save(@folder, step, change) }
    }

    @come_to_rest(Journal { progress, next_slot: @journal.next_slot, lineage })
  } catch e {
    // The undo may need the room, but either journal may be on the disk.
    needed = @journal.progress.steps.all() + journal.load(@folder).progress.steps.all()
    archive.remove_all_but(@folder, needed)
    fail e
  }
}

// Removes every provisional edit. If the utterance `was_interrupted`, the next recap mentions it.
pub fn Workspace.undo(edit self, was_interrupted: Bool, deadline: MonotonicTime) {
  claim if succeeds {
    last Workspace.show(_, wanted) returned contested and wanted.is_empty() and contested is none
  }

  // The journal isn't emptied while any file still has an edit to undo.
  claim before Workspace.come_to_rest(workspace, _) {
    every entry in workspace.journal.entries { entry.shown == entry.original }
  }

  claim @journal.progress == old @journal.progress

  loop {
    @refresh(deadline)
    contested = @show(Map(), none, deadline) else break
    if not files.can_retry(deadline) { fail @folder.error(contested, :busy) }
  }

  @journal.lineage.undo()
  if @is_at_rest {
    @journal.entries.clear()
    return
  }

  unfinished = if was_interrupted { @journal.unfinished } else { none }
  @come_to_rest(Journal {
    progress: @journal.progress,
    unfinished,
    next_slot: @journal.next_slot,
    lineage: @journal.lineage,
  })
}

fn Workspace.come_to_rest(edit self, take resting: Journal) {
  // If the save fails, either journal may be on the disk, and the entries are needed for an undo.
  @is_at_rest = false
  resting.save(@folder)
  @journal = resting
  @is_at_rest = true

  // The utterance has ended whatever happens here, and the next save tries again.
  {
    slots.remove_unused(@folder, @journal)
    archive.remove_all_but(@folder, @journal.progress.steps.all())
  } catch e {
    Log.line("dictate: couldn't tidy up: {e}")
  }
}

// The rest is only for the proofs.

// Whether each file was last known to hold what's wanted of it, and every other file its original.
pub spec fn are_showing(entries: [Entry], wanted: Map<FileName, Wanted>) -> Bool {
  are_settled(entries)
    and cover(entries, wanted)
    and every entry in entries { is_ready(entry, wanted) }
}

pub spec fn Workspace.has_no_queued_saves(self) -> Bool { @findings.has_no_queued_saves() }

spec fn is_archived(step: Step, changes: Map<Size, Change>) -> Bool {
  changes.get(step.number) is not some(change)
    or any archive.save(_, named, saved) returned _ { named == step and identical(saved, change) }
}

pub spec fn are_settled(entries: [Entry]) -> Bool {
  every entry in entries { entry.staged is none }
}

spec fn cover(entries: [Entry], wanted: Map<FileName, Wanted>) -> Bool {
  every file, version in wanted {
    version.contents == version.original or any entry in entries { entry.file == file }
  }
}

spec fn is_ready(entry: Entry, wanted: Map<FileName, Wanted>) -> Bool {
  next_version(entry) == wanted_of(entry, wanted)
}

spec fn is_written_to_slot(entry: Entry, wanted: Map<FileName, Wanted>) -> Bool {
  entry.staged is not some(staged) or any io.Folder.stage(_, file, contents, slot) returned _ {
    file == entry.file and contents == wanted_of(entry, wanted) and slot == slot_path(staged.slot)
  }
}

spec fn wanted_of(entry: Entry, wanted: Map<FileName, Wanted>) -> [u8] {
  if wanted.get(entry.file) is some(version) { version.contents } else { entry.original }
}
