// Takes provisional edits out of a file that someone else has changed since.
import ./patch { Hunk, compare }

// What a file would hold without the provisional edits, and the hunks that would take them out.
pub data Separated { original: List<u8>, undo: List<Hunk> = [] }

// A file held `shown`, which `undo` would have turned back into `original`, and now holds `found`.
// Returns none if the provisional edits and the other person's can't be told apart.
pub fn without_provisional(original: [u8], shown: [u8], undo: [Hunk], found: [u8]) -> Separated? {
  claim if found == shown { result is some(separated) and separated.original == original }
  claim if shown == original { result is some(separated) and separated.original == found }

  if found == shown { return Separated { original, undo } }
  if found == original or shown == original { return Separated { original: found } }

  // They started from whichever version theirs is more like.
  (since_shown, since_original) = (compare(shown, found), compare(original, found))
  if since_shown.changed_lines == since_original.changed_lines { return none }
  if since_shown.changed_lines < since_original.changed_lines {
    carried = try carry_over(shown, undo, found, since_shown.hunks)
    return Separated { original: try apply_by_lines(found, carried), undo: carried }
  }

  // An editor that loaded the file before the utterance saves a version that never had the edits.
  // That's what this is, if each of them could still be made in it.
  _ = try carry_over(original, patch.inverted(undo), found, since_original.hunks)
  Separated { original: found }
}

// Finds where our hunks for `base` belong in `found`, which their hunks made of it. Returns none if
// the two collide, or if equal lines leave it in doubt.
fn carry_over(base: [u8], ours: [Hunk], found: [u8], theirs: [Hunk]) -> List<Hunk>? {
  carried = try shifted(ours, theirs)
  other_reading = try shifted(ours, patch.compare_from_end(base, found))
  if carried == other_reading { return carried }

  // If they added a line beside its equal of ours, it doesn't matter which is whose.
  if patch.apply(found, carried) != patch.apply(found, other_reading) { return none }
  if are_independent(base, try patch.apply(base, ours), found) { carried } else { none }
}

fn shifted(ours: [Hunk], theirs: [Hunk]) -> List<Hunk>? {
  if ours.any(mine => theirs.any(other => collide(mine, other))) { return none }
  ours.map(mine => {
    growth_above = theirs.sum(other => if other.end() <= mine.at { other.growth() } else { 0 })
    Hunk { ..mine, at: mine.at + growth_above }
  })
}

// Joins two changes that others made to `base`, where the later one may not have seen the earlier.
// Returns none if they're at odds.
pub fn in_sequence(base: [u8], earlier: [u8], later: [u8]) -> List<u8>? {
  if earlier == base { return copy later }
  is_included = compare(base, later).changed_lines
    == compare(base, earlier).changed_lines + compare(earlier, later).changed_lines
  if is_included { return copy later }
  if not are_independent(base, earlier, later) { return none }

  // Of two insertions at one place, the earlier comes first.
  hunks = compare(base, earlier).hunks + compare(base, later).hunks
  apply_by_lines(base, hunks.sorted_by(hunk => (hunk.at, hunk.end())))
}

// Among equal lines, one change can be described at two places. If both sides made it, they differ
// from each other by less than the sum of their changes.
fn are_independent(base: [u8], ours: [u8], theirs: [u8]) -> Bool {
  compare(ours, theirs).changed_lines
    == compare(base, ours).changed_lines + compare(base, theirs).changed_lines
}

// Our lines aren't put even beside their change, which may be a rewrite of those very lines. But
// unlike diff.merge, we do remove a provisional line that someone has appended after.
fn collide(ours: Hunk, theirs: Hunk) -> Bool {
  if ours.added.is_empty() {
    ours.at < theirs.end() and theirs.at < ours.end()
  } else {
    ours.at <= theirs.end() and theirs.at <= ours.end()
  }
}

// Is like `patch.apply`, but also returns none if that would run two lines together.
fn apply_by_lines(contents: [u8], hunks: [Hunk]) -> List<u8>? {
  changed = try patch.apply(contents, hunks)
  for hunk in patch.inverted(hunks) {
    if is_mid_line(changed, hunk.at) or is_mid_line(changed, hunk.end()) { return none }
  }

  changed
}

fn is_mid_line(contents: [u8], at: Int) -> Bool {
  0 < at < contents.size and contents[at - 1] != '\n'
}
