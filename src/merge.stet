// Takes provisional edits out of a file that someone else has changed since.
import ./patch { Hunk, compare }

// Returns what the file should hold without the provisional edits that turned `original` into
// `shown`, now that it holds `found`. Returns none if those edits and the other person's can't be
// told apart.
pub fn without_provisional(original: [u8], shown: [u8], found: [u8]) -> List<u8>? {
  claim if found == shown { result is some(contents) and contents == original }
  claim if shown == original { result is some(contents) and contents == found }

  if found == shown { return copy original }
  if found == original or shown == original { return copy found }
  if combine(shown, ours: original, theirs: found, collide: undo_collides) is some(merged) {
    return merged
  }

  // An editor that loaded the file before the utterance saves a version that never had the edits.
  if combine(original, ours: shown, theirs: found, collide: undo_collides) is not none {
    return copy found
  }

  none
}

// Joins two changes that others made to `base`, where the later one may not have seen the earlier.
// Returns none if they're at odds.
pub fn in_sequence(base: [u8], earlier: [u8], later: [u8]) -> List<u8>? {
  if earlier == base { return copy later }
  is_included = compare(base, later).changed_lines
    == compare(base, earlier).changed_lines + compare(earlier, later).changed_lines
  if is_included { return copy later }
  combine(base, ours: earlier, theirs: later, collide: overlap)
}

// Makes both sides' changes to `base`, if they're independent. diff.merge won't do: it refuses to
// remove a provisional line that someone has appended after, and may guess wrong among equal lines.
fn combine(base: [u8], ours: [u8], theirs: [u8], collide: fn(Hunk, Hunk) -> Bool) -> List<u8>? {
  (our, their) = (compare(base, ours), compare(base, theirs))
  if our.hunks.any(mine => their.hunks.any(other => collide(mine, other))) { return none }

  // Among equal lines, one change can be described at two places. If both sides made it, they
  // differ from each other by less than the sum of their changes.
  if compare(ours, theirs).changed_lines != our.changed_lines + their.changed_lines { return none }

  apply_by_lines(base, (our.hunks + their.hunks).sorted_by(hunk => (hunk.at, hunk.end())))
}

// Two insertions at one place don't overlap. `combine` puts ours first.
fn overlap(ours: Hunk, theirs: Hunk) -> Bool { ours.at < theirs.end() and theirs.at < ours.end() }

// Our lines aren't put even beside their change, which may be a rewrite of those very lines.
fn undo_collides(ours: Hunk, theirs: Hunk) -> Bool {
  if ours.added.is_empty() {
    overlap(ours, theirs)
  } else {
    ours.at <= theirs.end() and theirs.at <= ours.end()
  }
}

// Is like `patch.apply`, but also returns none if that would run two lines together.
fn apply_by_lines(contents: [u8], hunks: [Hunk]) -> List<u8>? {
  changed = try patch.apply(contents, hunks)
  var growth = 0
  for hunk in hunks {
    at = hunk.at + growth
    if is_mid_line(changed, at) or is_mid_line(changed, at + hunk.added.size) { return none }
    growth += hunk.added.size - hunk.removed.size
  }

  changed
}

fn is_mid_line(contents: [u8], at: Int) -> Bool {
  0 < at < contents.size and contents[at - 1] != '\n'
}
