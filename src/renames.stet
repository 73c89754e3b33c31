// A file that's renamed with a guess in it would be edited twice if that utterance found it again.
// At its old path, a rename looks like any other removal or save. So after any of those, a name
// that matches that path but finds another file may be refused.
import io
import ./commands { FileName }
import ./edges { line_count, plain_distance }
import ./lookup { Resolutions }
import ./naming
import ./saves { Guess }
import ./workspace { Workspace }

// What this rule has to remember until the utterance ends.
pub type Renames {
  last_meant: Map<FileName, FileName> = Map(),  // each name's file, when a guess last had that name
  disturbed: Map<FileName, Guess> = Map(),
}

pub fn Renames.new() -> Renames { Renames {} }

// Call this once a guess with these names has been shown.
pub fn Renames.note_shown(edit self, said: [FileName], resolutions: Resolutions) {
  for name in said {
    @last_meant[name] = lookup.file_meant(name, resolutions) else continue
  }
}

// Takes the guess that each file had when someone saved, removed or renamed it.
pub fn Renames.note_disturbed(edit self, take guesses: Map<FileName, Guess>) {
  for file, guess in take guesses { @disturbed[file] = guess }
}

// Refuses each name that may have found a renamed guess. `abandoned` has the files that a conflict
// has left edits in, each with the reason to give.
pub fn Renames.with_refusals(
  self,
  workspace: Workspace,
  abandoned: Map<FileName, Text>,
  said: [FileName],
  found: Resolutions,
  deadline: MonotonicTime,
) -> Resolutions {
  claim refuses_at_most(result, found)

  var resolutions = copy found
  for name in said {
    file = lookup.file_meant(name, found) else continue
    refusal = @refusal(workspace, abandoned, name, file, deadline) catch io.Error(e) {
      e.unquoted()
    }

    if refusal is some(why) { resolutions[name] = :refused(why) }
  }

  resolutions
}

// Returns any reason for refusing a name that finds `file`. The cases are numbered as in NOTES.md.
fn Renames.refusal(
  self,
  workspace: Workspace,
  abandoned: Map<FileName, Text>,
  name: FileName,
  file: FileName,
  deadline: MonotonicTime,
) -> Text? {
  meant = @last_meant.get(name)
  for old_path, guess in @disturbed {
    if old_path == file or not lookup.is_match(name, old_path) { continue }
    if naming.is_missing(workspace, file) { continue }

    if abandoned.get(old_path) is some(why) {
      // 1. The name meant the old path, which has had a conflict.
      if meant == old_path { return why }

      // 2. The name isn't an exact path, and the old path is missing.
      if name != file and naming.is_missing(workspace, old_path) { return why }
    }

    // 3. The file is new to this name, and looks like the guess.
    if meant != file and looks_like(guess, workspace.original(file, deadline)) {
      return saves.same_part_changed(old_path)
    }
  }

  none
}

// Whether a file has at least half of a guess's lines, and is more like it than the earlier text.
fn looks_like(guess: Guess, contents: [u8]) -> Bool {
  from_guess = plain_distance(guess.shown, contents)
  guess_lines = line_count(guess.shown)
  shared_lines = (guess_lines + line_count(contents) - from_guess) / 2
  shared_lines * 2 >= guess_lines and from_guess < plain_distance(guess.original, contents)
}

// The rest is only for the proofs.

pub spec fn refuses_at_most(resolutions: Resolutions, found: Resolutions) -> Bool {
  every name: FileName {
    resolutions.get(name) == found.get(name) or resolutions.get(name) is some(:refused(_))
  }
}
