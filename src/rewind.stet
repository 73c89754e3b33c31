// An utterance's scratches and redos, in memory. Its other edits start from what these leave.
import ./change { Change }
import ./commands { FileName }
import ./edges
import ./patch { EditId }
import ./steps { Direction, Steps }
import ./trail { Run, Trail }

// A scratch or a redo of the step with that number.
pub data Turn { direction: Direction, step: Size }

pub fn Turn.describe(self) -> Text { "{@direction.name} utterance {@step}" }

pub type Rewind {
  utterance: Size,            // the number that it will have if it's kept
  pub readonly steps: Steps,  // as the turns leave them
  pub readonly turns: List<Turn> = [],
  pub readonly originals: Map<FileName, List<u8>> = Map(),
  pub readonly files: Map<FileName, List<u8>> = Map(),
  pub readonly changes: Map<Size, Change> = Map(),  // what each step's latest turn did
  // For each file, the first version that a turn found someone else's change in.
  pub readonly their_saves: Map<FileName, List<u8>> = Map(),
}
  claim every file: FileName { @files.has(file) == @originals.has(file) }

pub fn Rewind.new(steps: Steps, utterance: Size) -> Rewind { Rewind { steps, utterance } }

// Says what a file holds without this utterance.
pub fn Rewind.load(edit self, file: FileName, take contents: List<u8>) {
  require not @files.has(file)

  @originals[file] = contents
  @files[file] = contents
}

// Reverses `change`, which is that of the next step in this direction, in all its files or in none.
pub fn Rewind.turn(edit self, direction: Direction, change: Change) {
  claim identical(@originals, old @originals)
  claim if succeeds {
    (old @steps).next(direction) is some(next)
      and @turns == old @turns + [Turn { direction, step: next.number }]
  }

  claim if fails { identical(self, old self) }
  claim if succeeds {
    last Change.reversed_in(reversed, found) returned reversal
      and identical(reversed, change)
      and identical(found, old @files)
      and every file, before in found {
        @files.get(file) == (reversal.files.get(file)?.contents else before)
      }
  }

  reversal = change.reversed_in(@files)
  step = @steps.turn(direction, @utterance)
  for file, edited in reversal.files {
    invariant every each, before in old @files {
      @files.get(each)
        == if _rest.has(each) { before } else { reversal.files.get(each)?.contents else before }
    }

    found = replace(edit @files[file], edited.contents)
    if found != change.files[file].contents { _ = @their_saves.get_or_insert(file, found) }
  }

  @changes[step] = reversal
  @turns.push(Turn { direction, step })
}

pub fn Rewind.trail(self) -> Trail {
  var followed = Trail {}
  for file, contents in @originals {
    followed.files[file] = [Run { source: file, count: edges.line_count(contents) }]
  }

  for id in @lasting_turns() { @changes[id.serial].add_to(edit followed, id) }
  followed
}

// Leaves out each turn that a later one takes back, and that one too. A turn always means the same
// lines, so its serial is just its step's number.
fn Rewind.lasting_turns(self) -> List<EditId> {
  var lasting = List<EditId>()
  for position, turn in @turns {
    if lasting.last()?.serial == turn.step {
      lasting.pop()
    } else {
      lasting.push(EditId { position, serial: turn.step, part: :rest })
    }
  }

  lasting
}
