// A model of a file that she and then someone else edit. It follows every line, even one that's
// gone, so it knows what an undo should give without comparing any text. Each byte is a line.

pub type Fate =
  | untouched
  | cut          // by her
  | pasted       // by her
  | removed      // by them
  | added        // by them
  | overwritten  // She pasted it, and they removed it.
  | long_gone    // They removed it in an earlier save. It still parts two of her edits.

// A line keeps its id when it's moved. A new line's is negative.
pub data Line { letter: u8, fate: Fate, id: Int = -1 }

fn Line.is_there(self) -> Bool { @fate is :untouched | :pasted | :added }

fn Line.is_hers(self) -> Bool { @fate is :cut | :pasted }

fn Line.is_theirs(self) -> Bool { @fate is :removed | :added | :overwritten }

fn letters_of(lines: [Line], is_wanted: fn(Line) -> Bool) -> Text {
  lines.filter(is_wanted).map(line => line.letter).utf8_lossy()
}

pub type Tracked { lines: List<Line> }

pub fn Tracked.new(letters: Str, first_id: Int = 0) -> Tracked {
  lines = List.filled_by(letters.size, at => Line {
    letter: letters[at],
    fate: :untouched,
    id: first_id + at,
  })

  Tracked { lines }
}

pub fn Tracked.letters(self) -> Text { letters_of(@lines, line => line.is_there()) }

pub fn Tracked.original(self) -> Text {
  letters_of(@lines, line => line.fate is :untouched | :cut | :removed)
}

pub fn Tracked.shown(self) -> Text {
  letters_of(@lines, line => line.fate is :untouched | :pasted | :removed | :overwritten)
}

// What the file would hold if only they had edited it.
pub fn Tracked.without_hers(self) -> Text {
  letters_of(@lines, line => line.fate is :untouched | :cut | :added)
}

fn Tracked.index_of(self, at: Int) -> Size {
  var passed = 0
  for index, line in @lines {
    if not line.is_there() { continue }
    if passed == at { return index }
    passed += 1
  }

  @lines.size
}

pub fn Tracked.cut(edit self, at: Int, count: Int) -> List<Line> {
  var taken = List<Line>()
  for _ in 0..count {
    index = @index_of(at)
    taken.push(@lines[index])
    if @lines[index].fate is :pasted { @lines.remove(index) } else { @lines[index].fate = :cut }
  }

  taken
}

pub fn Tracked.paste(edit self, at: Int, lines: [Line]) {
  index = @index_of(at)
  @lines.replace_range(index, index, lines.map(line => Line { ..line, fate: :pasted }))
}

pub fn Tracked.insert(edit self, at: Int, letter: u8, id: Int = -1) {
  @paste(at, [Line { letter, fate: :pasted, id }])
}

// Ends her edits. One that put back just what was there doesn't count.
pub fn Tracked.show(edit self) {
  if @letters() == @without_hers() { self = Tracked(@letters()) }
  @lines = @lines.chunks_by(line => line.is_hers()).flat_map(run => {
    cut = letters_of(run, line => line.fate is :cut)
    if cut == letters_of(run, line => line.is_there()) { Tracked(cut).lines } else { copy run }
  })
}

// The same as `Trail.origins`.
pub fn Tracked.origins(self) -> List<Size?> {
  var origins = List<Size?>(), index = 0
  for line in @lines {
    if line.is_there() {
      origins.push(if line.fate is :pasted { none } else { index })
    }

    if line.fate is not :pasted { index += 1 }
  }

  origins
}

// The file in an editor that never saw her edits, where it's their absence that counts as hers.
pub fn Tracked.unseen(self) -> Tracked {
  var unseen = self
  for edit line in unseen.lines {
    if line.is_hers() {
      line.fate = if line.fate is :cut { :pasted } else { :cut }
    }
  }

  unseen
}

pub fn Tracked.add(edit self, at: Int, letter: u8) {
  @lines.insert(@index_of(at), Line { letter, fate: :added })
}

pub fn Tracked.remove(edit self, at: Int) {
  index = @index_of(at)
  match @lines[index].fate {
    :added => _ = @lines.remove(index)
    :pasted => @lines[index].fate = :overwritten
    else => @lines[index].fate = :removed
  }
}

// Makes their changes so far a part of the file that she edited.
pub fn Tracked.accept_theirs(edit self) {
  for edit line in @lines {
    if line.fate is :added { line.fate = :untouched }
    if line.fate is :removed { line.fate = :long_gone }
  }
}

// How many separate parts of the file they changed.
pub fn Tracked.places_changed(self) -> Size {
  seen = @lines.filter(line => line.fate is not :cut)
  seen.chunks_by(line => line.is_theirs()).count(run => run[0].is_theirs())
}

// Whether they changed one of her lines, wrote between two, or changed one beside her deletion.
pub fn Tracked.has_collision(self) -> Bool {
  if @lines.any(line => line.fate is :overwritten) { return true }
  runs = @lines.chunks_by(line => line.is_hers())
  for index, run in runs {
    if not run[0].is_hers() {
      if 0 < index < runs.size - 1 and run.all(line => line.fate is :added) { return true }
    } else if run.any(line => line.fate is :cut) {
      if runs.get(index - 1)?.last()?.fate is some(:added | :removed) { return true }
      if runs.get(index + 1)?.first()?.fate is some(:added | :removed) { return true }
    }
  }

  false
}

// Her edits that adjoin, with any lines that they wrote among them.
pub data Patch { start: Size, lines: List<Line> }

pub fn Tracked.patches(self) -> List<Patch> {
  var patches = List<Patch>()
  for index, line in @lines {
    if line.fate is not :cut | :pasted | :overwritten { continue }
    var start = index
    if patches.last() is some(last)
        and @lines[last.start + last.lines.size..index].all(between => between.fate is :added) {
      start = last.start
      patches.pop()
    }

    patches.push(Patch { start, lines: @lines[start..index + 1] })
  }

  patches
}

pub fn Tracked.is_touched(self, patch: Patch) -> Bool {
  neighbors = [patch.start - 1, patch.start + patch.lines.size]
  patch.lines.any(line => line.is_theirs())
    or (not patch.ids(:cut).is_empty() and neighbors.any(at => @lines.get(at)?.is_theirs() == true))
}

pub fn Patch.ids(self, fate: Fate) -> List<Int> {
  @lines.filter(line => line.fate == fate).map(line => line.id)
}

// What the file holds once all of her edits are undone but these.
pub fn Tracked.leaving(self, left: [Patch]) -> Text {
  var lines = copy @lines
  for patch in left {
    for edit line in lines[patch.start..patch.start + patch.lines.size] {
      line.fate = if line.is_there() { :added } else { :removed }
    }
  }

  Tracked { lines }.without_hers()
}
