// Looks through the whole folder for files.
import file_trees { WalkEntry }
import io
import system
import ./commands { FileName, state_folder }
import ./files

// Returns the regular files, at any depth, whose last part is that of one of the names, in any case
// of A to Z. No link is followed.
pub fn candidates(folder: io.Folder, names: [FileName]) -> List<FileName> {
  last_parts = Set.of(names.map(name => (name.cut_last('/').1 else name).lower_ascii()))
  var found = List<FileName>()
  file_trees.walk_in(folder, entry => {
    if entry.event is :failed(reason) { pass_over(file_trees.error_at(entry, reason)) }
    part = system.decode_file_name(entry.name)
    if entry.event is :found(:folder) {
      return if is_searched(part) { :enter } else { :skip }
    }

    if entry.event is :found(_) and last_parts.has(part.lower_ascii()) and is_regular(entry) {
      found.push(system.decode_file_name(entry.relative_path))
    }

    :skip
  })

  found
}

fn is_searched(folder: Str) -> Bool {
  folder is not ".git" | "node_modules" and folder.lower_ascii() != state_folder
}

// The listing's word isn't enough, since a folder may be listed that can't be entered.
fn is_regular(entry: WalkEntry) -> Bool {
  metadata = file_trees.metadata_of(entry) catch e {
    pass_over(e)
    return false
  }

  metadata?.kind is some(:file)
}

// Any other failure, as of the disk, could hide a second match and leave the first to be picked.
fn pass_over(failure: io.Error) {
  if failure.reason is not :denied and not files.is_gone(failure) { fail failure }
}
