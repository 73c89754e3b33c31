// Keeps text that couldn't be put back in its file. Only she ever removes these copies.
import file_trees
import io
import ./commands { FileName, state_folder }

const rescued_folder = "{state_folder}/rescued"

// Returns the path of the copy, which is durable.
pub fn put_aside(folder: io.Folder, file: FileName, contents: [u8]) -> Text {
  claim if succeeds {
    any io.Folder.save(_, path, saved, _, durable) returned _ {
      path == result and saved == contents and durable
    }
  }

  var number = 1
  while folder.exists("{rescued_folder}/{number}") { number += 1 }

  path = "{rescued_folder}/{number}/{file}"
  folder.make_folders(path.cut_last('/').0)
  folder.save(path, contents)
  path
}

pub fn list(folder: io.Folder) -> List<Text> {
  if not folder.exists(rescued_folder) { return [] }

  // A run that was killed may have left a copy that isn't durable yet, and she may rely on any.
  folder.sync_tree(rescued_folder)
  folder
    .walk(rescued_folder, _ => true)
    .filter(entry => entry.stat.kind is :file and not is_unfinished_save(entry.name))
    .map(entry => "{rescued_folder}/{entry.name}")
}

fn is_unfinished_save(path: Str) -> Bool {
  file_trees.is_unfinished(path.cut_last('/').1 else path)
}
