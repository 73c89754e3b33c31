// What an utterance can ask for. Every command names its files, so it means the same wherever it
// stands.

// The program's own folder, inside the one that it edits.
pub const state_folder = ".dictate"

// A path that stays inside the edited folder and outside the program's own, spelled in one way.
pub type FileName = Text where is_file_name(it)

fn is_file_name(path: Str) -> Bool {
  path.split('/').all(name => name is not "" | "." | ".." and name.lower_ascii() != state_folder)
}

pub type LineNumber = Int where it >= 1

// The lines from `first` to `last`, including both.
pub data Span { file: FileName, first: LineNumber, last: LineNumber } where first <= last

pub type Position = top | end | before(LineNumber) | after(LineNumber)
pub data Place { file: FileName, position: Position }

pub type Command =
  | open(FileName)
  | insert(Place, Text)
  | delete(Span)
  | move(Span, Place)  // Both count lines as they are before the move.

pub fn Command.files(self) -> List<FileName> {
  match self {
    :open(file) => [file]
    :insert(place, _) => [place.file]
    :delete(span) => [span.file]
    :move(span, place) => [span.file, place.file]
  }
}

pub fn Command.describe(self) -> Text {
  match self {
    :open(file) => "open {file}"
    :insert(place, text) => "insert \"{with_tabs_spelled(text)}\" {place.describe()}"
    :delete(span) => "delete {span.describe()}"
    :move(span, place) => "move {span.describe()} to go {place.describe()}"
  }
}

fn with_tabs_spelled(text: Str) -> Text { text.replace("\t", `\t`) }

fn Span.describe(self) -> Text {
  if @first == @last { "line {@first} of {@file}" } else { "lines {@first} to {@last} of {@file}" }
}

fn Place.describe(self) -> Text {
  match @position {
    :top => "at the top of {@file}"
    :end => "at the end of {@file}"
    :before(line) => "before line {line} of {@file}"
    :after(line) => "after line {line} of {@file}"
  }
}
