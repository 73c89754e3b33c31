// The program's own folder, which holds its records, and the check that it didn't come in a clone.
import file_details
import io
import ./commands { state_folder }

pub const slots_folder = "{state_folder}/slots"
const ignore_list = "{state_folder}/.gitignore"

pub data Foreign {}

Foreign is Shown {
  fn text(self) -> LogLine {
    ".dictate isn't a private folder, so it may be from a clone: remove .dictate to start afresh"
  }
}

// The program makes its folder private. Git keeps no folder's mode, so an author can't forge that.
pub fn are_foreign(folder: io.Folder) -> Bool {
  found = file_details.metadata_in(folder, state_folder) else return false
  found.kind is not :folder or (found.mode & 0o077) != 0
}

pub fn set_up(folder: io.Folder) {
  folder.make_folders(slots_folder, mode: 0o700)
  if not folder.exists(ignore_list) { folder.save(ignore_list, "*\n") }
}

pub fn are_set_up(folder: io.Folder) -> Bool {
  folder.exists(slots_folder) and folder.exists(ignore_list)
}
