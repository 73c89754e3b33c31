// Decides which file a name means, when nothing has exactly that path.
import system
import ./commands { Command, FileName, Place, Span }
import ./speech { Parsed }

pub type Meaning = file(FileName) | refused(why: Text)

// A name that isn't here stands for itself.
pub type Meanings = Map<FileName, Meaning>

// Leaves out a file that an earlier utterance left open, since no other may take its place.
pub fn names_said(heard: [Command]) -> List<FileName> {
  var names = Set.of(heard.flat_map(command => command.files()))
  if heard.first() is some(first) and first is not :open(_) { names.swap_remove(first.files()[0]) }
  names.keys()
}

// Puts each name's file in its place, and stops at the first command with a name that's refused.
pub fn resolve(said: Parsed, meanings: Meanings) -> Parsed {
  var resolved = List<Command>()
  for index, command in said.commands {
    resolved.push(with_files(command, meanings) catch Refused { why } {
      requests = said.requests.filter(request => request.commands_before <= index)
      return Parsed { requests, commands: resolved, problem: why }
    })
  }

  Parsed { requests: said.requests, commands: resolved, problem: said.problem }
}

data Refused { why: Text }

fn with_files(command: Command, meanings: Meanings) -> Command {
  match command {
    :open(name) => :open(file_for(name, meanings))
    :insert(place, text) => :insert(Place { ..place, file: file_for(place.file, meanings) }, text)
    :delete(span) => :delete(Span { ..span, file: file_for(span.file, meanings) })
    :move(span, place) => :move(
      Span { ..span, file: file_for(span.file, meanings) },
      Place { ..place, file: file_for(place.file, meanings) },
    )
  }
}

fn file_for(name: FileName, meanings: Meanings) -> FileName {
  match meanings.get(name) {
    none => name
    some(:file(file)) => file
    some(:refused(why)) => fail Refused { why }
  }
}

// Returns none if the name matches none of the files.
pub fn meaning_among(name: FileName, files: [FileName]) -> Meaning? {
  matches = files.filter(file => is_match(name, file))
  whole = matches.filter(file => file.size == name.size)
  best = if whole.is_empty() { matches } else { whole }
  if best.is_empty() { return none }
  if best.size == 1 { :file(best[0]) } else { :refused(describe_choice(name, best)) }
}

pub fn is_match(name: FileName, file: FileName) -> Bool {
  start = file.size - name.size
  (start == 0 or (start > 0 and file[start - 1] == '/'))
    and file.bytes[start..].equals_no_case_ascii(name)
}

fn describe_choice(name: FileName, matches: [FileName]) -> Text {
  require matches.size >= 2

  sorted = matches.sorted_by(file => system.raw_name_bytes(file))
  others = if sorted.size > 2 { " or {sorted.size - 2} more" } else { "" }
  "{name} could be {sorted[0]} or {sorted[1]}{others}"
}
