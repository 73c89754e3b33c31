// Each version of a file is a new inode, which has to be given the permissions of the last.
import file_details
import io
import ./files

type Mode = Int where 0 <= it <= 0o7777
type Id = Int where 0 <= it < 0xffff_ffff

pub data Permissions { mode: Mode, user: Id, group: Id }

// Returns none if there's no regular file there.
pub fn of(folder: io.Folder, path: Str) -> Permissions? {
  metadata = file_details.metadata_in(folder, path) catch e {
    if files.is_gone(e) { return none }
    fail e
  }

  found = try metadata
  if found.kind is not :file { return none }
  Permissions { mode: found.mode, user: found.user, group: found.group }
}

// Gives a staged version the whole of its file's mode, since staging leaves out the set-ID and
// sticky bits. If it couldn't keep the owner or the group, those would grant someone else's rights.
pub fn complete(folder: io.Folder, slot: Str, wanted: Permissions) {
  staged = of(folder, slot) else fail folder.error(slot, :missing)
  if staged == wanted or staged.user != wanted.user or staged.group != wanted.group { return }
  give(folder, slot, wanted)
}

// After a swap, takes a last-moment change from the displaced version to the file, unless someone
// has changed the file's own permissions since. `had` is what both had when it was staged.
pub fn pass_on(folder: io.Folder, slot: Str, file: Str, had: Permissions) {
  displaced = of(folder, slot) else fail folder.error(slot, :missing)
  if displaced == had { return }
  if of(folder, file) == had { give(folder, file, displaced) }

  // Otherwise recovery would pass it on again, even if they had changed it back.
  give(folder, slot, had)
}

fn give(folder: io.Folder, path: Str, wanted: Permissions) {
  Permissions { mode, user, group } = wanted
  file_details.set_metadata(folder, path, mode: mode, user: user, group: group) catch e {
    // As in any save, only root can give a file to someone else.
    if e.reason is :denied { return }
    fail e
  }

  files.sync_with_name(folder, path)
}
