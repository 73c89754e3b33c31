// Describes a change to a file as the lines that it replaces.
import diff

// Replaces `removed`, which starts at byte `at`, with `added`. Both are whole lines. The hunks in a
// list are in order, and all count bytes as they are before any of them.
pub data Hunk { at: Size, removed: List<u8>, added: List<u8> }

pub fn Hunk.end(self) -> Int { @at + @removed.size }

pub fn Hunk.growth(self) -> Int { @added.size - @removed.size }

// Returns none if the hunks overlap, or would remove something other than what they say.
pub fn apply(contents: [u8], hunks: [Hunk]) -> List<u8>? {
  var changed = List<u8>(), at = 0
  for hunk in hunks {
    if hunk.at < at or contents.slice(hunk.at, hunk.end()) != hunk.removed { return none }
    changed.extend(contents[at..hunk.at])
    changed.extend(hunk.added)
    at = hunk.end()
  }

  changed.extend(contents[at..])
  changed
}

// Returns the hunks that take back what `hunks` did.
pub fn inverted(hunks: [Hunk]) -> List<Hunk> {
  var inverse = List<Hunk>(), growth = 0
  for hunk in hunks {
    inverse.push(Hunk { at: hunk.at + growth, removed: hunk.added, added: hunk.removed })
    growth += hunk.growth()
  }

  inverse
}

pub data Difference { hunks: List<Hunk> = [], changed_lines: Size = 0 }

// Finds a smallest change that turns `base` into `edited`. It may not be the one that was made.
pub fn compare(base: [u8], edited: [u8]) -> Difference {
  var difference = Difference {}, at = 0
  for row in diff.lines(base, edited, 0) {
    match row.kind {
      :same | :collapsed => {}
      :removed => add_change(edit difference.hunks, at, removed: row.text, added: [])
      :added => add_change(edit difference.hunks, at, removed: [], added: row.text)
    }

    if row.kind is :removed | :added { difference.changed_lines += 1 }
    if row.kind is not :added { at += row.text.size }
  }

  difference
}

// Is like `compare`, but starts from the last line, so it makes the other choice among equal lines.
pub fn compare_from_end(base: [u8], edited: [u8]) -> List<Hunk> {
  var before = lines_from_end(base), after = lines_from_end(edited)

  // diff.items hashes every line that it's given, so leave out those that both start or end with.
  same_at_end = count_same(before, after)
  before.remove_range(0, same_at_end)
  after.remove_range(0, same_at_end)
  var hunks = List<Hunk>(), at = 0
  while before.last() == after.last() and before.pop() is some(line) {
    after.pop()
    at += line.size
  }

  for change in reverse diff.items(before, after) {
    match change {
      :same(index, _) => at += before[index].size
      :removed(index) => {
        add_change(edit hunks, at, removed: before[index], added: [])
        at += before[index].size
      }
      :added(index) => add_change(edit hunks, at, removed: [], added: after[index])
    }
  }

  hunks
}

fn count_same(before: [[u8]], after: [[u8]]) -> Size {
  var count = 0
  while count < min(before.size, after.size) and before[count] == after[count] { count += 1 }
  count
}

fn lines_from_end(contents: [u8]) -> List<[u8]> {
  var lines = List<[u8]>(), at = 0
  while at < contents.size {
    line = first_lines(contents[at..], 1)
    lines.push(line)
    at += line.size
  }

  lines.reverse()
  lines
}

// Returns the hunks that turn `edited` back into `original`. For each line of `edited`, `origins`
// has its index in `original`, or none if it was inserted or moved.
pub fn undoing(original: [u8], edited: [u8], origins: [Size?]) -> List<Hunk> {
  var hunks = List<Hunk>(), at = 0, original_at = 0, lines_passed = 0
  for origin in origins {
    line = first_lines(edited[at..], 1)
    if origin is some(index) {
      gone = first_lines(original[original_at..], index - lines_passed)
      if not gone.is_empty() { add_change(edit hunks, at, removed: [], added: gone) }
      original_at += gone.size

      // A line that no command named may still gain or lose its ending, or the byte-order mark.
      earlier = first_lines(original[original_at..], 1)
      if earlier != line { add_change(edit hunks, at, removed: line, added: earlier) }
      original_at += earlier.size
      lines_passed = index + 1
    } else {
      add_change(edit hunks, at, removed: line, added: [])
    }

    at += line.size
  }

  add_change(edit hunks, at, removed: edited[at..], added: original[original_at..])
  hunks.into_filtered(hunk => hunk.removed != hunk.added)
}

fn first_lines(contents: [u8], count: Int) -> [u8] {
  var size = 0
  for _ in 0..count {
    ending = contents[size..].find('\n') else return contents
    size += ending + 1
  }

  contents[..size]
}

// A change that touches the last hunk becomes a part of it.
fn add_change(edit hunks: List<Hunk>, at: Size, removed: [u8], added: [u8]) {
  if hunks.last()?.end() != at { return hunks.push(Hunk { at, removed, added }) }
  edit last = hunks[hunks.size - 1]
  last.removed.extend(removed)
  last.added.extend(added)
}
