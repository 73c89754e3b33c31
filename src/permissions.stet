// Each version of a file is a new inode, which has to be given the permissions of the last.
import file_details
import io

type Mode = Int where 0 <= it <= 0o7777
type Id = Int where 0 <= it < 0xffff_ffff

pub data Permissions { mode: Mode, user: Id, group: Id }

// Returns none if there's no regular file there.
pub fn of(folder: io.Folder, path: Str) -> Permissions? {
  found = try file_details.metadata_in(folder, path)
  if found.kind is not :file { return none }
  Permissions { mode: found.mode, user: found.user, group: found.group }
}

// Gives a staged version the whole of its file's mode, since staging leaves out the set-ID and
// sticky bits. If it couldn't keep the owner or the group, those would grant someone else's rights.
pub fn complete(folder: io.Folder, slot: Str, wanted: Permissions) {
  staged = of(folder, slot) else fail folder.error(slot, :missing)
  if staged == wanted or staged.user != wanted.user or staged.group != wanted.group { return }
  file_details.set_metadata(folder, slot, mode: wanted.mode)
  folder.sync(slot)
}
