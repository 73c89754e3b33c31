// Keeps text that an undo may leave out of its file: hers after a conflict, and theirs in a merge.
import file_trees
import io
import ./commands { FileName, state_folder }

const rescued_folder = "{state_folder}/rescued"
const merged_folder = "{state_folder}/merged"

// Returns the path of the copy, which is durable. Only she ever removes it.
pub fn put_aside(folder: io.Folder, file: FileName, contents: [u8]) -> Text {
  claim if succeeds { was_saved_durably(result, contents) }

  var number = 1
  while folder.exists("{rescued_folder}/{number}") { number += 1 }

  path = "{rescued_folder}/{number}/{file}"
  make_parents(folder, path)
  folder.save(path, contents)
  path
}

// Returns the path of the copy, which is durable, and replaces the last one of that file.
pub fn keep_their_save(folder: io.Folder, file: FileName, contents: [u8]) -> Text {
  claim if succeeds { was_saved_durably(result, contents) }

  path = "{merged_folder}/{file}"
  make_way(folder, path)
  make_parents(folder, path)
  folder.save(path, contents)
  path
}

pub fn has_their_save(folder: io.Folder, file: FileName) -> Bool {
  folder.stat("{merged_folder}/{file}")?.kind is some(:file)
}

// These include the program's own folder if it has just been removed, and that has to be private.
fn make_parents(folder: io.Folder, path: Str) {
  folder.make_folders(path.cut_last('/').0, mode: 0o700)
}

// An earlier copy is in the way if a file has since become a folder, or the other way round.
fn make_way(folder: io.Folder, path: Str) {
  if folder.stat(path)?.kind is some(:folder) { folder.remove_tree(path) }
  var parent = path.cut_last('/').0
  while parent.size > merged_folder.size {
    if folder.stat(parent)?.kind is some(:file) { folder.remove(parent) }
    parent = parent.cut_last('/').0
  }
}

// Lists what was put aside.
pub fn list(folder: io.Folder) -> List<Text> {
  if not folder.exists(rescued_folder) { return [] }

  // A run that was killed may have left a copy that isn't durable yet, and she may rely on any.
  folder.sync_tree(rescued_folder)
  folder
    .walk(rescued_folder, _ => true)
    .filter(entry => entry.stat.kind is :file and not is_unfinished_save(entry.name))
    .map(entry => "{rescued_folder}/{entry.name}")
}

fn is_unfinished_save(path: Str) -> Bool {
  file_trees.is_unfinished(path.cut_last('/').1 else path)
}

// The rest is only for the proofs.

spec fn was_saved_durably(path: Str, contents: [u8]) -> Bool {
  any io.Folder.save(_, target, saved, _, durable) returned _ {
    target == path and saved == contents and durable
  }
}
