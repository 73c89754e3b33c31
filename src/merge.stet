// Takes provisional edits out of a file that someone else has changed since.
import ./edges { Plain, are_same_lines, has_edges }
import ./patch { Hunk, SlidingHunk, compare, distance }

// What a file would hold without the provisional edits, and the hunks that would take them out.
// After a conflict, it still has those that are `left`, which are given as whole lines.
pub data Separated { original: List<u8>, undo: List<Hunk> = [], left: List<Hunk> = [] }

// A file held `shown`, which `undo` would have turned back into `original`, and now holds `found`.
// Returns none if the provisional edits and the other person's can't be told apart.
pub fn without_provisional(original: [u8], shown: [u8], undo: [Hunk], found: [u8]) -> Separated? {
  claim if found == shown { result is some(separated) and separated.original == original }
  claim if shown == original { result is some(separated) and separated.original == found }
  claim if found == original { result is some(separated) and separated.original == found }

  // What they saved is left whole, or else all of our edits are taken out of it and nothing more.
  claim if found != shown and result is some(separated) {
    patch.fit(found, separated.undo)
      and separated.original == patch.patched(found, separated.undo)
      and (separated.undo.is_empty()
        or are_same_edits(separated.undo, undo, has_edges(original, shown, found)))
  }

  if found == shown { return Separated { original, undo } }
  if found == original or shown == original { return Separated { original: found } }
  separate(:all, original, shown, undo, found)
}

// For a conflict, takes out just the provisional edits that their change doesn't touch.
pub fn without_untouched(original: [u8], shown: [u8], undo: [Hunk], found: [u8]) -> Separated {
  // Nothing is taken out of what they saved but some of our edits.
  claim patch.fit(found, result.undo) and result.original == patch.patched(found, result.undo)
  claim are_among(result.undo, undo, has_edges(original, shown, found))

  separate(:untouched, original, shown, undo, found)
    else Separated { original: found, left: Plain(original, shown, undo, found).undo }
}

// Which of the provisional edits to take out.
type Extent = all | untouched

// Takes any edges off the versions, undoes the edits, and puts the edges back.
fn separate(extent: Extent, original: [u8], shown: [u8], undo: [Hunk], found: [u8]) -> Separated? {
  if not has_edges(original, shown, found) {
    return separate_plain(extent, original, shown, undo, found)
  }

  plain = Plain(original, shown, undo, found)
  separated = try separate_plain(extent, plain.original, plain.shown, plain.undo, plain.found)
  hunks = plain.with_edges(separated.undo)
  are_ours = match extent {
    :all => hunks.is_empty() or are_same_edits(hunks, undo, at_edges: true)
    :untouched => are_among(hunks, undo, at_edges: true)
  }

  if not are_ours { return none }
  Separated { original: try patch.apply(found, hunks), undo: hunks, left: separated.left }
}

// Does that work on plain versions, whose hunks are whole lines.
fn separate_plain(
  extent: Extent,
  original: [u8],
  shown: [u8],
  undo: [Hunk],
  found: [u8],
) -> Separated? {
  match extent {
    :all => all_undone(original, shown, undo, found)
    :untouched => untouched_undone(original, shown, undo, found)
  }
}

fn all_undone(original: [u8], shown: [u8], undo: [Hunk], found: [u8]) -> Separated? {
  claim if result is some(separated) {
    patch.fit(found, separated.undo)
      and separated.original == patch.patched(found, separated.undo)
      and (separated.undo.is_empty() or are_same_edits(separated.undo, undo, at_edges: false))
  }

  // They started from whichever version theirs is more like.
  (from_shown, from_original) = (distance(shown, found), distance(original, found))
  if from_shown <= from_original {
    separated = try undone_around(found, undo, patch.changes(shown, found))
    is_in_doubt = from_shown == from_original and separated.original != found
    return if is_in_doubt { none } else { separated }
  }

  if never_had_edits(found, original, undo) { Separated { original: found } } else { none }
}

fn untouched_undone(original: [u8], shown: [u8], undo: [Hunk], found: [u8]) -> Separated {
  claim patch.fit(found, result.undo) and result.original == patch.patched(found, result.undo)
  claim are_among(result.undo, undo, at_edges: false)

  whole = Separated { original: found, left: undo }
  (from_shown, from_original) = (distance(shown, found), distance(original, found))
  if from_original < from_shown { return whole }
  if from_original == from_shown and never_had_edits(found, original, undo) { return whole }

  theirs = patch.changes(shown, found)
  clear = undo.filter(mine => not theirs.any(other => collide(mine, other)))
  starts = Set.of(separable_starts(found, clear, theirs))
  untouched = undo.filter(hunk => starts.has(hunk.at))
  separated = undone_around(found, untouched, theirs) else return whole
  Separated { ..separated, left: undo.filter(hunk => not starts.has(hunk.at)) }
}

// Leaves out each hunk whose place is in doubt, or that would run two lines together. Every try
// copies the file, so it tries them by halves.
fn separable_starts(found: [u8], ours: [Hunk], theirs: [SlidingHunk]) -> List<Size> {
  if undone_around(found, ours, theirs) is not none { return ours.map(hunk => hunk.at) }
  if ours.size <= 1 { return [] }
  half = ours.size / 2
  separable_starts(found, ours[..half], theirs) + separable_starts(found, ours[half..], theirs)
}

// An editor that loaded the file before the utterance saves a version that never had the edits.
// That's what this is, if each of them could still be made in it, and none is anywhere else.
fn never_had_edits(found: [u8], original: [u8], undo: [Hunk]) -> Bool {
  not any_collide(patch.inverted(undo), patch.changes(original, found))
    and not has_new_line_of_ours(found, original, undo)
}

// Blank lines don't count, since anyone might add one.
fn has_new_line_of_ours(found: [u8], original: [u8], undo: [Hunk]) -> Bool {
  var new_lines = Set<List<u8>>()
  for hunk in undo {
    for line in hunk.removed.split('\n') {
      if not line.trim().is_empty() { new_lines.add(line) }
    }
  }

  for line in original.split('\n') { new_lines.swap_remove(line) }
  found.split('\n').any(line => new_lines.has(line))
}

// Applies our hunks to `found`, where their changes have shifted them.
fn undone_around(found: [u8], ours: [Hunk], theirs: [SlidingHunk]) -> Separated? {
  claim if result is some(separated) {
    patch.fit(found, separated.undo)
      and separated.original == patch.patched(found, separated.undo)
      and are_same_edits(separated.undo, ours, at_edges: false)
  }

  if any_collide(ours, theirs) { return none }
  undo = ours.map(mine => shifted(mine, theirs.filter(other => other.latest < mine.end())))
  original = try apply_by_lines(found, undo)

  // Lines that they added beside equal ones of ours may be on either side, which mustn't matter.
  other_reading = ours.map(mine => shifted(mine, theirs.filter(other => other.earliest <= mine.at)))
  if other_reading != undo and patch.apply(found, other_reading) != original { return none }
  Separated { original, undo }
}

fn shifted(hunk: Hunk, changes_above: [SlidingHunk]) -> Hunk {
  Hunk { ..hunk, at: hunk.at + changes_above.sum(change => change.growth) }
}

fn any_collide(ours: [Hunk], theirs: [SlidingHunk]) -> Bool {
  ours.any(mine => theirs.any(other => collide(mine, other)))
}

fn collide(ours: Hunk, theirs: SlidingHunk) -> Bool {
  (start, end) = (theirs.earliest, theirs.latest + theirs.removed_size)

  // Our lines aren't put even beside their change, which may be a rewrite of those very lines.
  if not ours.added.is_empty() { return ours.at <= end and start <= ours.end() }

  // Unlike diff.merge, we do remove lines that are only beside their change.
  if theirs.removed_size == 0 {
    ours.at < start and end < ours.end()
  } else {
    ours.at < end and start < ours.end()
  }
}

// Joins two changes that others made to `base`, where the later one may not have seen the earlier.
// Returns none if they're at odds.
pub fn in_sequence(base: [u8], earlier: [u8], later: [u8]) -> List<u8>? {
  if earlier == base { return copy later }
  (first, second) = (distance(base, earlier), distance(base, later))
  apart = distance(earlier, later)
  if second == first + apart { return copy later }  // It already has the earlier change.

  // Among equal lines, one change can be described at two places. If both sides made it, they
  // differ from each other by less than the sum of their changes.
  if apart != first + second { return none }

  // Of two insertions at one place, the earlier comes first.
  hunks = compare(base, earlier) + compare(base, later)
  apply_by_lines(base, hunks.sorted_by(hunk => (hunk.at, hunk.end())))
}

// Is like `patch.apply`, but also returns none if that would run two lines together.
fn apply_by_lines(contents: [u8], hunks: [Hunk]) -> List<u8>? {
  changed = try patch.apply(contents, hunks)
  for hunk in patch.inverted(hunks) {
    if is_mid_line(changed, hunk.at) or is_mid_line(changed, hunk.end()) { return none }
  }

  changed
}

fn is_mid_line(contents: [u8], at: Int) -> Bool {
  0 < at < contents.size and contents[at - 1] != '\n'
}

fn are_same_edits(ones: [Hunk], others: [Hunk], at_edges: Bool) -> Bool {
  claim result
    == (ones.size == others.size
      and every index, hunk in ones { is_same_edit(hunk, others[index], at_edges) })

  if ones.size != others.size { return false }
  for index, hunk in ones {
    if not is_same_edit(hunk, others[index], at_edges) { return false }
  }

  true
}

fn are_among(hunks: [Hunk], ours: [Hunk], at_edges: Bool) -> Bool {
  hunks.all(hunk => ours.any(mine => is_same_edit(hunk, mine, at_edges)))
}

fn is_same_edit(one: Hunk, other: Hunk, at_edges: Bool) -> Bool {
  are_same_lines(one.removed, other.removed, at_edges)
    and are_same_lines(one.added, other.added, at_edges)
}
