// Describes a change to a file as the lines that it replaces.
import diff

// Replaces `removed`, which starts at byte `at`, with `added`. Both are whole lines. The hunks in a
// list are in order, and all count bytes as they are before any of them.
pub data Hunk { at: Size, removed: List<u8>, added: List<u8> }

pub fn Hunk.end(self) -> Int { @at + @removed.size }

// Returns none if the hunks overlap, or would remove something other than what they say.
pub fn apply(contents: [u8], hunks: [Hunk]) -> List<u8>? {
  var changed = List<u8>(), at = 0
  for hunk in hunks {
    if hunk.at < at or contents.slice(hunk.at, hunk.end()) != hunk.removed { return none }
    changed.extend(contents[at..hunk.at])
    changed.extend(hunk.added)
    at = hunk.end()
  }

  changed.extend(contents[at..])
  changed
}

pub data Difference { hunks: List<Hunk> = [], changed_lines: Size = 0 }

// Finds a smallest change that turns `base` into `edited`. It may not be the one that was made.
pub fn compare(base: [u8], edited: [u8]) -> Difference {
  var difference = Difference {}, at = 0
  for row in diff.lines(base, edited, 0) {
    match row.kind {
      :same | :collapsed => {}
      :removed => add_change(edit difference.hunks, at, removed: row.text, added: [])
      :added => add_change(edit difference.hunks, at, removed: [], added: row.text)
    }

    if row.kind is :removed | :added { difference.changed_lines += 1 }
    if row.kind is not :added { at += row.text.size }
  }

  difference
}

// A change that touches the last hunk becomes a part of it.
fn add_change(edit hunks: List<Hunk>, at: Size, removed: [u8], added: [u8]) {
  if hunks.last()?.end() != at { return hunks.push(Hunk { at, removed, added }) }
  edit last = hunks[hunks.size - 1]
  last.removed.extend(removed)
  last.added.extend(added)
}
