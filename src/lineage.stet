// Which files hold nothing newer of someone else's than the save that's in their merged copy. Each
// further step that's scratched finds that same change again, but mustn't replace the copy.
import sha256
import ./commands { FileName }

// A save, or what our own edits have made of it. It's provisional if only a guess had it copied.
pub data Descendant { digest: [u8; 32], is_provisional: Bool }

pub data Lineage { files: Map<FileName, Descendant> = Map() }

pub fn Lineage.has(self, file: FileName, contents: [u8]) -> Bool {
  @files.get(file) is some(known) and known.digest == sha256.sha256(contents)
}

pub fn Lineage.set(edit self, file: FileName, contents: [u8], is_provisional: Bool = false) {
  @files[file] = Descendant { digest: sha256.sha256(contents), is_provisional }
}

// Follows a file through an edit of ours.
pub fn Lineage.follow(edit self, file: FileName, before: [u8], after: [u8]) {
  if @has(file, before) { @set(file, after) } else { @files.swap_remove(file) }
}

pub fn Lineage.keep(edit self) {
  for _, edit known in @files { known.is_provisional = false }
}

pub fn Lineage.undo(edit self) { @files.retain((_, known) => not known.is_provisional) }
