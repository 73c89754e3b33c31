// Describes a change to a file as the lines that it replaces.
import diff
import ./document { mark_of }

// Replaces `removed`, which starts at byte `at`, with `added`. The hunks in a list are in order,
// and all count bytes as they are before any of them. Both sides are whole lines, except that lines
// which come or go below an unended last line begin with that line's ending.
pub data Hunk { at: Size, removed: List<u8>, added: List<u8>, blame: Blame = Blame {} }

// The edits that a hunk undoes: all that handled the lines which it adds back, the lines which it
// removes that came from elsewhere, and the new lines which it removes. It's empty if not known.
pub data Blame {
  cut: Set<EditId> = Set(),
  moved: Set<EditId> = Set(),
  inserted: Set<EditId> = Set(),
}

// `position` counts the edits before this one in its guess. `serial` changes whenever the edit is
// worked out again, since it may then mean other lines.
pub data EditId { position: Size, serial: Size, part: Part = :whole }

// A scratch or redo is one edit, but each of its moves may be undone apart from the rest.
pub type Part = whole | move(Size) | rest

pub fn Hunk.end(self) -> Int { @at + @removed.size }

pub fn Hunk.growth(self) -> Int { @added.size - @removed.size }

// Whether it does nothing but take moved lines from their new place.
pub fn Hunk.is_only_moved_lines(self) -> Bool {
  Blame { cut, moved, inserted } = @blame
  not moved.is_empty() and inserted.is_empty() and moved.has_all(cut)
}

// Returns none if the hunks overlap, or would remove something other than what they say.
pub fn apply(contents: [u8], hunks: [Hunk]) -> List<u8>? {
  claim if result is some(changed) { fit(contents, hunks) and changed == patched(contents, hunks) }
  claim if fit(contents, hunks) { result is not none }

  var changed = List<u8>(), at = 0
  for index, hunk in hunks {
    invariant at <= contents.size and at == end_of(hunks[..index]) and fit(contents, hunks[..index])

    if hunk.at < at or contents.slice(hunk.at, hunk.end()) != hunk.removed { return none }
    changed.extend(contents[at..hunk.at])
    changed.extend(hunk.added)
    at = hunk.end()
  }

  changed.extend(contents[at..])
  changed
}

// Returns the hunks that take back what `hunks` did.
pub fn inverted(hunks: [Hunk]) -> List<Hunk> {
  claim are_inverse(result, hunks)
  claim result.size == hunks.size and every index, hunk in result {
    hunk.added == hunks[index].removed and hunk.removed == hunks[index].added
  }

  var inverse = List<Hunk>(), growth = 0
  for hunk in hunks {
    inverse.push(Hunk { at: hunk.at + growth, removed: hunk.added, added: hunk.removed })
    growth += hunk.growth()
  }

  inverse
}

// How many lines have to be removed or added to turn one version into the other.
pub fn distance(base: [u8], edited: [u8]) -> Size {
  diff.lines(base, edited, 0).count(row => row.kind is :removed | :added)
}

// Finds a smallest change that turns `base` into `edited`. It may not be the one that was made.
pub fn compare(base: [u8], edited: [u8]) -> List<Hunk> {
  var hunks = List<Hunk>(), at = 0
  for row in diff.lines(base, edited, 0) {
    if row.kind is :removed { add_change(edit hunks, at, removed: row.text, added: []) }
    if row.kind is :added {
      add_change(edit hunks, at, removed: [], added: row.text)
    } else {
      at += row.text.size
    }
  }

  hunks
}

// A hunk that would give the same result if it started anywhere from `earliest` to `latest`.
pub data SlidingHunk { earliest: Size, latest: Size, removed_size: Size, growth: Int }

// Is like `compare`, but says how far each insertion or deletion could slide among equal lines.
pub fn changes(base: [u8], edited: [u8]) -> List<SlidingHunk> {
  var all = List<SlidingHunk>(), growth = 0
  for hunk in compare(base, edited) {
    var earliest = hunk.at, latest = hunk.at
    if hunk.removed.is_empty() or hunk.added.is_empty() {
      edited_at = hunk.at + growth
      earliest -= shared_end(base[..hunk.end()], edited[..edited_at + hunk.added.size])
      latest += shared_start(base[hunk.at..], edited[edited_at..])
    }

    all.push(SlidingHunk {
      earliest,
      latest,
      removed_size: hunk.removed.size,
      growth: hunk.growth(),
    })

    growth += hunk.growth()
  }

  all
}

// The size of the whole lines that both start with.
fn shared_start(one: [u8], other: [u8]) -> Size {
  var size = 0
  loop {
    line = first_lines(one[size..], 1)
    if line.is_empty() or line != first_lines(other[size..], 1) { return size }
    size += line.size
  }
}

fn shared_end(one: [u8], other: [u8]) -> Size {
  var size = 0
  loop {
    line = last_line(one[..one.size - size])
    if line.is_empty() or line != last_line(other[..other.size - size]) { return size }
    size += line.size
  }
}

pub fn last_line(contents: [u8]) -> [u8] {
  ending_above = (contents.strip_suffix("\n") else contents).find_last('\n') else return contents
  contents[ending_above + 1..]
}

// Returns the hunks that turn `edited` back into `original`. For each line of `edited`, `origins`
// has its index in `original`, or none if it was inserted or moved.
pub fn undoing(original: [u8], edited: [u8], origins: [Size?]) -> List<Hunk> {
  claim fit(edited, result) and patched(edited, result) == original

  (mark, earlier_mark) = (mark_of(edited), mark_of(original))
  var hunks = List<Hunk>(), at = mark.size, original_at = earlier_mark.size, lines_passed = 0
  if mark != earlier_mark {
    add_change(edit hunks, 0, removed: mark, added: earlier_mark)
  }

  for origin in origins {
    invariant original_at <= original.size and fit_before(edited, hunks, at)
    invariant patched_before(edited, hunks, at) == original[..original_at]

    line = first_lines(edited[at..], 1)
    if origin is some(index) {
      gone = first_lines(original[original_at..], index - lines_passed)
      if not gone.is_empty() { add_change(edit hunks, at, removed: [], added: gone) }
      original_at += gone.size
      prove fit_before(edited, hunks, at)
        and patched_before(edited, hunks, at) == original[..original_at]

      // A line that no command named may still gain or lose its ending.
      earlier = first_lines(original[original_at..], 1)
      if earlier != line {
        same = shared_text(line, earlier).size
        add_change(edit hunks, at + same, removed: line[same..], added: earlier[same..])
      }

      original_at += earlier.size
      lines_passed = index + 1
    } else {
      add_change(edit hunks, at, removed: line, added: [])
    }

    at += line.size
  }

  add_change(edit hunks, at, removed: edited[at..], added: original[original_at..])
  proof without_idle_hunks(edited, hunks, edited.size)
  hunks.into_filtered(hunk => hunk.removed != hunk.added)
}

pub fn first_lines(contents: [u8], count: Int) -> [u8] {
  claim result.is_prefix_of(contents)

  var size = 0
  for _ in 0..count {
    ending = contents[size..].find('\n') else return contents
    size += ending + 1
  }

  contents[..size]
}

// Returns the text of two lines if just one of them has an ending, and otherwise no bytes.
fn shared_text(one: [u8], other: [u8]) -> [u8] {
  claim result.is_prefix_of(one) and result.is_prefix_of(other)

  if unended(one) == other { other } else if unended(other) == one { one } else { [] }
}

// Takes off a last line ending, if there is one.
pub fn unended(lines: [u8]) -> [u8] {
  claim result.is_prefix_of(lines)

  lines.strip_suffix("\r\n") else lines.strip_suffix("\n") else lines
}

// A change that touches the last hunk becomes a part of it.
fn add_change(edit hunks: List<Hunk>, at: Size, removed: [u8], added: [u8]) {
  claim every contents: List<u8> {
    if fit_before(contents, old hunks, at) and appears_at(contents, removed, at) {
      fit_before(contents, hunks, at + removed.size)
        and patched_before(contents, hunks, at + removed.size)
          == patched_before(contents, old hunks, at) + added
    }
  }

  if hunks.last()?.end() != at { return hunks.push(Hunk { at, removed, added }) }
  edit last = hunks[hunks.size - 1]
  last.removed.extend(removed)
  last.added.extend(added)
}

// The rest is only for the proofs.

// Whether the hunks are in order, and each finds just the bytes that it's meant to remove.
pub spec fn fit(contents: [u8], hunks: [Hunk]) -> Bool {
  every index, hunk in hunks {
    end_of(hunks[..index]) <= hunk.at and appears_at(contents, hunk.removed, hunk.at)
  }
}

// Every byte that's outside the hunks, in order, with what each adds in its place.
pub spec fn patched(contents: [u8], hunks: [Hunk]) -> [u8] {
  through_last(contents, hunks) + between(contents, end_of(hunks), contents.size)
}

spec fn through_last(contents: [u8], hunks: [Hunk]) -> [u8] {
  last = hunks.last() else return []
  earlier = hunks[..hunks.size - 1]
  through_last(contents, earlier) + between(contents, end_of(earlier), last.at) + last.added
}

spec fn end_of(hunks: [Hunk]) -> Int {
  last = hunks.last() else return 0
  last.at + last.removed.size
}

spec fn between(contents: [u8], start: Int, end: Int) -> [u8] {
  if 0 <= start <= end <= contents.size { contents[start..end] } else { [] }
}

// These two are like `fit` and `patched`, for the part of `contents` that's before `end`.
spec fn fit_before(contents: [u8], hunks: [Hunk], end: Int) -> Bool {
  fit(contents, hunks) and end_of(hunks) <= end <= contents.size
}

spec fn patched_before(contents: [u8], hunks: [Hunk], end: Int) -> [u8] {
  through_last(contents, hunks) + between(contents, end_of(hunks), end)
}

proof fn without_idle_hunks(contents: [u8], hunks: [Hunk], end: Int) {
  require fit_before(contents, hunks, end)

  spec rest = hunks.filter(hunk => hunk.removed != hunk.added)
  claim fit_before(contents, rest, end)
  claim patched_before(contents, rest, end) == patched_before(contents, hunks, end)

  if hunks.last() is some(last) {
    last_fits(contents, hunks)
    without_idle_hunks(contents, hunks[..hunks.size - 1], last.at)
  }
}

spec fn growth_of(hunks: [Hunk]) -> Int {
  last = hunks.last() else return 0
  growth_of(hunks[..hunks.size - 1]) + last.added.size - last.removed.size
}

pub spec fn are_inverse(inverse: [Hunk], hunks: [Hunk]) -> Bool {
  if inverse.size != hunks.size { return false }
  last = hunks.last() else return true
  count = hunks.size - 1
  inverse[count].at == last.at + growth_of(hunks[..count])
    and inverse[count].removed == last.added
    and inverse[count].added == last.removed
    and are_inverse(inverse[..count], hunks[..count])
}

// Applying some hunks and then their inverse gives back every byte.
pub proof fn takes_back(contents: [u8], hunks: [Hunk], inverse: [Hunk]) {
  require fit(contents, hunks), are_inverse(inverse, hunks)
  claim fit(patched(contents, hunks), inverse)
  claim patched(patched(contents, hunks), inverse) == contents

  takes_back_start(contents, hunks, inverse, patched(contents, hunks))
}

proof fn takes_back_start(contents: [u8], hunks: [Hunk], inverse: [Hunk], changed: [u8]) {
  require fit(contents, hunks), are_inverse(inverse, hunks)
  require appears_at(changed, through_last(contents, hunks), 0)
  claim end_of(inverse) == through_last(contents, hunks).size
  claim end_of(inverse) == end_of(hunks) + growth_of(hunks)
  claim fit(changed, inverse)
  claim end_of(hunks) <= contents.size
    and through_last(changed, inverse) == between(contents, 0, end_of(hunks))

  if not hunks.is_empty() {
    count = hunks.size - 1
    takes_back_start(contents, hunks[..count], inverse[..count], changed)
  }
}

proof fn last_fits(contents: [u8], hunks: [Hunk]) {
  require not hunks.is_empty()
  claim fit(contents, hunks)
    == (fit(contents, hunks[..hunks.size - 1])
      and end_of(hunks[..hunks.size - 1]) <= hunks[hunks.size - 1].at
      and appears_at(contents, hunks[hunks.size - 1].removed, hunks[hunks.size - 1].at))
}
