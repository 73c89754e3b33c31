// Finds the files in her folder that a transcript's names mean.
import io
import ./commands { FileName }
import ./lookup { Resolutions }
import ./search
import ./workspace { Workspace }

// Finds what the names mean that aren't exact paths, with one search for all of them.
pub fn look_up(workspace: Workspace, said: [FileName]) -> Resolutions {
  // A name is searched for, and resolved to anything else, only if nothing has that exact path.
  claim every name, _ in result { said.has(name) and was_missing(name) }
  claim before search.candidates(_, _) { is_missing returned true }

  claim every name, meant in result {
    if meant is :file(file) {
      last search.candidates returned found and lookup.is_only_match(file, name, found)
    }
  }

  var inexact = List<FileName>()
  for name in said {
    invariant every each in inexact { said.has(each) and was_missing(each) }

    if is_missing(workspace, name) { inexact.push(name) }
  }

  if inexact.is_empty() { return Map() }
  candidates = search.candidates(workspace.folder, inexact) catch e {
    return Map.of(inexact, name => (name, :refused(e.unquoted())))
  }

  var resolutions: Resolutions = Map()
  for name in inexact {
    resolutions[name] = lookup.resolve_among(name, candidates) else continue
  }

  resolutions
}

// Whether nothing at all has this path. If there's no telling, reading the file will say why.
pub fn is_missing(workspace: Workspace, path: FileName) -> Bool {
  claim if result {
    any io.Folder.stat(_, asked) returned found { asked == path and found is none }
  }

  // `refresh` has just seen a file that has edits, though an editor may now be replacing it.
  if workspace.journal.entries.any(entry => entry.file == path and entry.needs_undo()) {
    return false
  }

  (workspace.folder.stat(path) catch _ { return false }) is none
}

// The rest is only for the proofs.

spec fn was_missing(name: FileName) -> Bool {
  any is_missing(_, path) returned is_gone { path == name and is_gone }
}
