// A file's edges are its byte-order mark and its lack of a last line ending. They belong to the
// file, and not to the lines that happen to be first and last, so versions are compared without
// them.
import ./document { byte_order_mark, mark_of }
import ./patch { Hunk }

// Three versions of a file, with no mark and with every line ended. An edge that someone else has
// added or removed stays, since that's a change of theirs.
pub type Plain {
  pub readonly original: List<u8>,
  pub readonly shown: List<u8>,
  pub readonly undo: List<Hunk>,  // turns `shown` into `original`, by whole lines
  pub readonly found: List<u8>,
  mark_size: Size,
  found_ending: List<u8>,  // what the last line of `found` was given
  stays_unended: Bool,     // whether a line that becomes the last is to lose its ending
}

// A file held `shown`, which `undo` would have turned back into `original`, and now holds `found`.
pub fn Plain.new(original: [u8], shown: [u8], undo: [Hunk], found: [u8]) -> Plain {
  is_same_mark = mark_of(original) == mark_of(shown) == mark_of(found)
  mark_size = if is_same_mark { mark_of(found).size } else { 0 }
  var plain = Plain {
    original: original[mark_size..],
    shown: shown[mark_size..],
    undo,
    found: found[mark_size..],
    mark_size,
    found_ending: [],
    stays_unended: false,
  }

  if not they_changed_ending(last_ending(original), last_ending(shown), last_ending(found)) {
    plain.end_last_lines(original, shown, undo, found)
  }

  plain.undo = without_mark(plain.undo, mark_size)
  plain
}

// A file that's empty or ends in a blank line can't show whether it lacks a last ending.
type LastEnding = present | missing | unknown

fn last_ending(contents: [u8]) -> LastEnding {
  if is_unended(contents) { return :missing }
  if ends_in_full_line(unmarked(contents)) { :present } else { :unknown }
}

// Whether their save added or removed the last ending.
table they_changed_ending(original: LastEnding, shown: LastEnding, found: LastEnding) -> Bool {
  :missing or :unknown | :missing or :unknown | :present => true
  :present or :unknown | :present             | :missing => true
  _                    | _                    | _        => false
}

// Whether the file is to lack a last ending once the guess is undone.
table is_left_unended(original: LastEnding, shown: LastEnding, found: LastEnding) -> Bool {
  // Where their save differs from the guess, the save decides.
  _        | :present or :unknown | :missing             => true
  _        | :missing             | :present or :unknown => false
  // Otherwise the original does, if it can.
  :missing | _                    | _                    => true
  :unknown | :missing             | _                    => true
  _        | _                    | _                    => false
}

// Gives each version's last line any ending that it lacks, so that equal lines compare as equal.
fn Plain.end_last_lines(edit self, original: [u8], shown: [u8], undo: [Hunk], found: [u8]) {
  shown_ending = ending_from(undo, shown) else ending_for(shown, found)
  @shown.extend(shown_ending)
  @found_ending = ending_for(found, @shown)
  @found.extend(@found_ending)
  original_ending = if undo.last()?.end() == shown.size {
    ending_from(patch.inverted(undo), original) else ending_for(original, @found)
  } else {
    copy shown_ending
  }

  @original.extend(original_ending)
  @undo = whole_lines(shown, undo, shown_ending, original_ending)
  @stays_unended = is_left_unended(last_ending(original), last_ending(shown), last_ending(found))
}

// Takes whole-line hunks for `found`, and returns those that do the same to the real file.
pub fn Plain.with_edges(self, hunks: [Hunk]) -> List<Hunk> {
  text = @found[..@found.size - @found_ending.size]
  var real = copy hunks
  if hunks.last() is some(last) and last.end() >= text.size {
    real = without_ending(real, text.size, @found_ending)
    changed = patch.apply(text, real) else panic("the hunks are for what was found")
    if @stays_unended and ends_in_full_line(changed) {
      end = patch.unended(changed).size
      inverse = without_ending(patch.inverted(real), end, changed[end..])
      real = patch.inverted(inverse)
    }
  }

  for index, edit hunk in real {
    hunk.at += @mark_size
    hunk.blame = hunks[index].blame
  }

  real
}

pub fn has_any(contents: [u8]) -> Bool { not mark_of(contents).is_empty() or is_unended(contents) }

pub fn has_edges(original: [u8], shown: [u8], found: [u8]) -> Bool {
  has_any(original) or has_any(shown) or has_any(found)
}

pub fn unmarked(contents: [u8]) -> [u8] { contents[mark_of(contents).size..] }

// Counts the lines in a part of a file that starts at byte `at`.
pub fn line_count(part: [u8], at: Size = 0) -> Int {
  lines = if at == 0 { unmarked(part) } else { part }
  lines.count(byte => byte == '\n') + if lines.is_empty() or lines.ends_with("\n") { 0 } else { 1 }
}

// Returns what stays the same of each line, wherever it's moved. All of its marks and outer CRs go,
// since those of its own can pass for its new file's mark, or for a part of an ending.
pub fn bare_lines(lines: [u8]) -> List<List<u8>> {
  if lines.is_empty() { return [] }
  (lines.strip_suffix("\n") else lines).split('\n')
    .map(line => line.trim_chars("\r").replace(byte_order_mark, ""))
}

// In a file with edges, lines may differ by a mark or one ending before them, and one after them.
pub fn are_same_lines(one: [u8], other: [u8], at_edges: Bool) -> Bool {
  one == other or (at_edges and trimmings(one).any(text => trimmings(other).has(text)))
}

fn trimmings(lines: [u8]) -> [[u8]; 4] {
  rest = lines.strip_prefix("\r\n") else lines.strip_prefix("\n") else unmarked(lines)
  [lines, patch.unended(lines), rest, patch.unended(rest)]
}

// Returns the lines that a smallest change from one version to the other removes.
pub fn removed_lines(before: [u8], after: [u8]) -> List<u8> {
  plain = Plain(before, before, undo: [], found: after)
  patch.compare(plain.original, plain.found).flat_map(hunk => hunk.removed)
}

// Is like `patch.distance`, but the edges don't count.
pub fn plain_distance(one: [u8], other: [u8]) -> Size {
  if not is_unended(one) and not is_unended(other) {
    return patch.distance(unmarked(one), unmarked(other))
  }

  ended = concat([unmarked(one), ending_for(one, other)])
  patch.distance(ended, concat([unmarked(other), ending_for(other, ended)]))
}

fn is_unended(contents: [u8]) -> Bool { ends_mid_line(unmarked(contents)) }

fn ends_in_full_line(text: [u8]) -> Bool {
  text.ends_with("\n") and ends_mid_line(patch.unended(text))
}

fn ends_mid_line(text: [u8]) -> Bool { not text.is_empty() and not text.ends_with("\n") }

// The ending that some hunks give to an unended last line, if they add lines below it.
fn ending_from(hunks: [Hunk], contents: [u8]) -> List<u8>? {
  hunk = try hunks.first_where(each => each.end() == contents.size)
  if not is_unended(contents) or not hunk.removed.is_empty() { return none }
  copy patch.first_lines(hunk.added, 1)
}

// The ending that makes an unended last line equal to the same line in another version. If there's
// no such line, it's like the last in either.
fn ending_for(contents: [u8], other: [u8]) -> List<u8> {
  if not is_unended(contents) { return [] }
  line = patch.last_line(unmarked(contents))
  var above = unmarked(other)
  while not above.is_empty() {
    candidate = patch.last_line(above)
    if candidate != line and patch.unended(candidate) == line { return copy candidate[line.size..] }
    above = above[..above.size - candidate.size]
  }

  sample = if contents.has('\n') { contents } else { other }
  is_crlf = sample.cut_last('\n') is (before, some(_)) and before.ends_with("\r")

  // After a CR that's a part of the line, a lone LF would make that look like a part of the ending.
  copy (if is_crlf or line.ends_with("\r") { "\r\n" } else { "\n" }).bytes
}

// Returns the hunks as they'd be if `contents` had the first of these endings added, and what they
// make of it had the second.
pub fn whole_lines(contents: [u8], hunks: [Hunk], ending: [u8], later_ending: [u8]) -> List<Hunk> {
  var whole = List<Hunk>()
  for index, hunk in hunks {
    var lines = copy hunk
    if index > 0 and hunks[index - 1].end() == hunk.at {
      lines.at = whole[index - 1].end()
    } else if is_unended(contents[..hunk.at]) {
      // One side is empty, and the other begins with the ending of the line above.
      edit side = if hunk.removed.is_empty() { lines.added } else { lines.removed }
      size = patch.first_lines(side, 1).size
      side.remove_range(0, size)
      lines.at += size
    }

    if needs_ending(lines.removed, lines.at) { lines.removed.extend(ending) }
    if needs_ending(lines.added, lines.at) { lines.added.extend(later_ending) }
    whole.push(lines)
  }

  whole
}

fn needs_ending(side: [u8], at: Size) -> Bool {
  if at == 0 { is_unended(side) } else { ends_mid_line(side) }
}

// Returns hunks that give the same result from a text that has lost its last ending, at `end`.
fn without_ending(take hunks: List<Hunk>, end: Size, ending: [u8]) -> List<Hunk> {
  var is_first = true
  for edit hunk in hunks {
    if hunk.end() <= end { continue }
    if hunk.at > end and is_first { hunk.added = concat([ending, hunk.added]) }
    hunk.at = min(hunk.at, end)
    hunk.removed.truncate(end - hunk.at)
    is_first = false
  }

  hunks
}

fn without_mark(take hunks: List<Hunk>, mark_size: Size) -> List<Hunk> {
  for edit hunk in hunks {
    if hunk.at >= mark_size {
      hunk.at -= mark_size
    } else {
      // A comparison, or an older record, has the mark as a part of the first line.
      hunk = Hunk { ..hunk, removed: unmarked(hunk.removed), added: unmarked(hunk.added) }
    }
  }

  hunks
}
