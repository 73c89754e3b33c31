// A file's next version is written to a numbered slot, and then swapped with the file.
//
// Linux has no way to replace a file only if it's unchanged. But a swap leaves the replaced version
// in the slot, so a change that someone makes at the last moment is found there, and not lost.
import io
import ./files
import ./journal { Entry, Journal, Staged }
import ./permissions
import ./records { slots_folder }
import ./saves { Findings }

// Swaps in an entry's staged version, unless someone else is changing the file or has changed it.
pub fn swap_in(folder: io.Folder, entry: Entry, deadline: MonotonicTime) {
  claim before io.Folder.swap(_, slot, file, _) {
    file == entry.file and entry.staged is some(staged) and slot == slot_path(staged.slot)
  }

  claim before io.Folder.swap(_, _, file, _) {
    last files.read_if_regular(_, file, _) returned found and found == entry.shown
  }

  staged = entry.staged else return

  // If a power cut tore the version in the slot, recovery would take that for someone's change.
  files.sync_with_name(folder, entry.file)
  if files.read_if_regular(folder, entry.file, deadline) != entry.shown { return }
  if permissions.of(folder, entry.file) != staged.permissions { return }
  was_swapped = folder.swap(slot_path(staged.slot), entry.file, durable: false) catch e {
    if e.reason is :busy or files.is_gone(e) { return }
    fail e
  }

  if not was_swapped { fail folder.error(entry.file, :unsupported) }
}

// Finds out what became of an entry's staged version, in this run or in one that crashed. Returns
// false if it wasn't swapped in, or if it replaced someone else's change.
pub fn settle(
  folder: io.Folder,
  edit entry: Entry,
  edit findings: Findings,
  deadline: MonotonicTime,
) -> Bool {
  claim entry.file == old entry.file
  claim if succeeds { entry.staged is none }
  claim if succeeds and result {
    entry.original == old entry.original and entry.shown == next_version(old entry)
  }

  // A swap only counts if the slot is then seen to hold what the file did.
  claim if succeeds and result and (old entry).staged is some(staged) {
    last files.read_finished(_, slot, _) returned found
      and slot == slot_path(staged.slot)
      and found == old entry.shown
  }

  staged = entry.staged else return true
  slot = slot_path(staged.slot)

  stat = folder.stat(slot) else {
    settle_without_slot(folder, edit entry, staged, edit findings, deadline)
    return false
  }

  // Someone put a link or a folder in the file's place just before the swap, so it goes back.
  if stat.kind is not :file and not folder.swap(slot, entry.file, durable: false) {
    fail folder.error(slot, :unsupported)
  }

  files.sync_with_name(folder, entry.file)
  folder.sync(slots_folder)

  // A program that opened the file just before the swap is now writing to the slot.
  in_slot = files.read_finished(folder, slot, deadline)
  if in_slot == staged.contents {
    entry.staged = none
    return false
  }

  if staged.permissions is some(had) { permissions.pass_on(folder, slot, entry.file, had) }

  var outdated_original: List<u8>? = none
  if in_slot != entry.shown {
    outdated_original = entry.original
    saves.take_in(folder, edit entry, in_slot, edit findings)
  }

  entry.advance_to(staged, outdated_original)
  entry.staged = none  // This comes last, so that the slot is kept if anything above fails.
  entry.outdated_original is none
}

// Tells recovery that a swap is durable and displaced nobody's change, whatever its slot holds by
// then. There's no such promise if a program may still be writing to the slot.
pub fn leave_receipt(folder: io.Folder, slot: Size) {
  if folder.is_open_for_writing(slot_path(slot)) != false { return }
  _ = folder.create_new(receipt_path(slot), replacing: none)
}

// Settles a version that an earlier write left staged. If this run has just tried to swap it in,
// and then failed before it could look, anything unexpected in the slot is a save that the swap
// displaced, which needs no conflict. Any other slot was left by a crash, or was never swapped.
pub fn settle_unfinished(
  folder: io.Folder,
  edit entry: Entry,
  tried_slot: Size?,
  edit findings: Findings,
  deadline: MonotonicTime,
) {
  claim if succeeds { entry.staged is none }

  if entry.staged?.slot == tried_slot {
    _ = settle(folder, edit entry, edit findings, deadline)
  } else {
    settle_warily(folder, edit entry, edit findings, deadline)
  }
}

// Is like `settle`, for a slot that has lain unwatched, as after a crash. Damage to it would look
// like a save that the swap displaced, or like a swap that never happened.
fn settle_warily(
  folder: io.Folder,
  edit entry: Entry,
  edit findings: Findings,
  deadline: MonotonicTime,
) {
  claim if succeeds { entry.staged is none }

  // Nothing in the slot changes what an undo gives her, unless a conflict is reported.
  claim entry.original == old entry.original or findings.has_conflict_in(entry.file)

  staged = entry.staged else return
  if folder.exists(receipt_path(staged.slot)) {
    entry.advance_to(staged, none)
    entry.staged = none
    return
  }

  var settled = copy entry
  _ = settle(folder, edit settled, edit findings, deadline)
  keeps_guess = staged.contents != settled.shown
    and staged.contents != settled.original
    and files.read_if_regular(folder, entry.file, deadline) == staged.contents
  if (keeps_guess or settled.original != entry.original)
      and not findings.has_conflict_in(entry.file) {
    saves.put_aside(folder, entry, edit findings)
  }

  entry = settled
}

// Someone removed the slot, so only the file can say whether the swap happened. If they changed
// that too, there's no telling which edits it has, and it's left alone like one that's gone.
fn settle_without_slot(
  folder: io.Folder,
  edit entry: Entry,
  staged: Staged,
  edit findings: Findings,
  deadline: MonotonicTime,
) {
  claim entry.file == old entry.file
  claim if succeeds { entry.staged is none }

  found = files.read_if_regular(folder, entry.file, deadline)
  files.sync_with_name(folder, entry.file)
  if found == staged.contents {
    entry.advance_to(staged, none)
  } else if found != entry.shown {
    saves.take_in(folder, edit entry, none, edit findings)
  }

  entry.staged = none
}

// `saved` has to be the journal that's on the disk, since recovery reads the slots that it names.
pub fn remove_unused(folder: io.Folder, saved: Journal) {
  used = saved.entries.filter_map(entry => entry.staged?.slot)
  for name in folder.list_names(slots_folder) {
    path = "{slots_folder}/{name}"
    if used.any(slot => path == slot_path(slot) or path == receipt_path(slot)) { continue }
    folder.remove(path, durable: false)
  }
}

pub fn slot_path(slot: Size) -> Text { "{slots_folder}/{slot}" }

fn receipt_path(slot: Size) -> Text { "{slot_path(slot)}.swapped" }

// The rest is only for the proofs.

pub spec fn next_version(entry: Entry) -> [u8] {
  if entry.staged is some(staged) { staged.contents } else { entry.shown }
}
