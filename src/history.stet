// The versions that an utterance's guesses have given a file. An editor may have loaded any of
// them.
import ./edges { plain_distance }
import ./patch { Hunk }

const max_versions = 9  // the latest, and the eight before it

// Is like a hunk without the bytes that it removes, since the journal is saved at every guess.
pub data Splice { start: Size, end: Size, added: List<u8> }

pub data History {
  // Each version is a change to the file's original, or to this once that has changed.
  first_original: List<u8>? = none,
  versions: List<List<Splice>> = [],  // oldest first
}

// Call this before the file's original changes.
pub fn History.outlive(edit self, original: [u8]) {
  if @first_original is none and not @versions.is_empty() { @first_original = copy original }
}

// Makes `contents` the latest version. Any `undo` that turns it into `original` saves a comparison.
pub fn History.add(edit self, original: [u8], contents: [u8], undo: [Hunk]?) {
  base = @first_original else original
  if @versions.last() is some(latest) and spliced(base, latest) == contents { return }
  hunks = if @first_original is none and undo is some(known) {
    patch.inverted(known)
  } else {
    patch.compare(base, contents)
  }

  version = hunks.map(hunk => Splice { start: hunk.at, end: hunk.end(), added: hunk.added })
  @versions.retain(each => each != version)
  @versions.push(version)
  if @versions.size > max_versions { @versions.remove(0) }
}

// Whether what someone saved is more like an earlier guess than like anything else that they may
// have loaded. While `shown` still has edits, the latest version is the current guess.
pub fn History.has_source_of(
  self,
  found: [u8],
  original: [u8],
  shown: [u8],
  has_edits: Bool,
) -> Bool {
  earlier_count = if has_edits { @versions.size - 1 } else { @versions.size }
  if earlier_count <= 0 { return false }
  var nearest = min(plain_distance(original, found), plain_distance(shown, found))
  if @first_original is some(first) { nearest = min(nearest, plain_distance(first, found)) }
  base = @first_original else original
  @versions[..earlier_count].any(version => plain_distance(spliced(base, version), found) < nearest)
}

// Whether each version's splices are in order, and inside the text that they change.
pub fn History.fits(self, original: [u8]) -> Bool {
  size = (@first_original else original).size
  for version in @versions {
    var at = 0
    for splice in version {
      if not (at <= splice.start <= splice.end <= size) { return false }
      at = splice.end
    }
  }

  true
}

fn spliced(base: [u8], splices: [Splice]) -> List<u8> {
  var contents = List<u8>(), at = 0
  for splice in splices {
    contents.extend(base[at..splice.start])
    contents.extend(splice.added)
    at = splice.end
  }

  contents.extend(base[at..])
  contents
}
