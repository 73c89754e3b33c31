// Decides which file a name means, when nothing has exactly that path.
import system
import ./commands { Command, FileName, Place, Span }
import ./meaning { source_of }
import ./speech { Parsed }

pub type Resolution = file(FileName) | refused(why: Text)

// A name that isn't here stands for itself.
pub type Resolutions = Map<FileName, Resolution>

// Leaves out a file that an earlier utterance left open, since no other may take its place.
pub fn names_said(heard: [Command]) -> List<FileName> {
  claim if heard.first() is some(first) and first is not :open(_) {
    not result.has(source_of(first))
  }

  var names = Set.of(heard.flat_map(command => command.files()))
  if heard.first() is some(first) and first is not :open(_) { names.swap_remove(first.files()[0]) }
  names.keys()
}

// Puts each name's file in its place, and stops at the first command with a name that's refused.
pub fn resolve(said: Parsed, resolutions: Resolutions) -> Parsed {
  // With only exact paths, nothing changes.
  claim if resolutions.is_empty() { result == said }

  // Each command is the one that she said, in the files that its names mean.
  claim result.commands.size <= said.commands.size
  claim every at, command in result.commands { stands_for(said.commands[at], command, resolutions) }
  claim if result.problem is none {
    said.problem is none
      and result.commands.size == said.commands.size
      and result.requests == said.requests
  }

  var resolved = List<Command>()
  for index, command in said.commands {
    invariant resolved.size == index
    invariant every at, each in resolved { stands_for(said.commands[at], each, resolutions) }
    invariant if resolutions.is_empty() { resolved == said.commands[..index] }

    resolved.push(with_files(command, resolutions) catch Refused { why } {
      requests = said.requests.filter(request => request.commands_before <= index)
      return Parsed { requests, commands: resolved, problem: why }
    })
  }

  Parsed { requests: said.requests, commands: resolved, problem: said.problem }
}

data Refused { why: Text }

fn with_files(command: Command, resolutions: Resolutions) -> Command {
  claim if succeeds { stands_for(command, result, resolutions) }
  claim if resolutions.is_empty() { succeeds and result == command }

  match command {
    :open(name) => :open(file_for(name, resolutions))
    :insert(place, text) =>
      :insert(Place { ..place, file: file_for(place.file, resolutions) }, text)
    :delete(span) => :delete(Span { ..span, file: file_for(span.file, resolutions) })
    :move(span, place) => :move(
      Span { ..span, file: file_for(span.file, resolutions) },
      Place { ..place, file: file_for(place.file, resolutions) },
    )
  }
}

// Returns none if the name is refused.
pub fn file_meant(name: FileName, resolutions: Resolutions) -> FileName? {
  file_for(name, resolutions) catch _ { return none }
}

fn file_for(name: FileName, resolutions: Resolutions) -> FileName {
  match resolutions.get(name) {
    none => name
    some(:file(file)) => file
    some(:refused(why)) => fail Refused { why }
  }
}

// Returns none if the name matches none of the files.
pub fn resolve_among(name: FileName, files: [FileName]) -> Resolution? {
  claim (result is none) == every file in files { not ends_in(file, name) }
  claim (result is some(:file(_))) == (files.count(file => counts(file, name, files)) == 1)

  // A file is picked only if the name couldn't mean any other.
  claim if result is some(:file(picked)) { is_only_match(picked, name, files) }

  matches = files.filter(file => is_match(name, file))
  whole = matches.filter(file => file.size == name.size)
  best = if whole.is_empty() { matches } else { whole }
  if best.is_empty() { return none }
  if best.size == 1 { :file(best[0]) } else { :refused(describe_choice(name, best)) }
}

pub fn is_match(name: FileName, file: FileName) -> Bool {
  claim result == ends_in(file, name)

  start = file.size - name.size
  (start == 0 or (start > 0 and file[start - 1] == '/'))
    and file.bytes[start..].equals_no_case_ascii(name)
}

fn describe_choice(name: FileName, matches: [FileName]) -> Text {
  require matches.size >= 2

  sorted = matches.sorted_by(file => system.raw_name_bytes(file))
  others = if sorted.size > 2 { " or {sorted.size - 2} more" } else { "" }
  "{name} could be {sorted[0]} or {sorted[1]}{others}"
}

// The rest is only for the proofs.

// Whether a path's last whole parts are the name, apart from the case of A to Z.
pub spec fn ends_in(path: [u8], name: [u8]) -> Bool {
  name.size <= path.size
    and (name.size == path.size or path[path.size - name.size - 1] == '/')
    and every at in 0..name.size {
      name[at].lower_ascii() == path[path.size - name.size + at].lower_ascii()
    }
}

spec fn counts(file: FileName, name: FileName, files: [FileName]) -> Bool {
  ends_in(file, name)
    and (file.size == name.size
      or not any other in files { other.size == name.size and ends_in(other, name) })
}

// Whether every other match is just the end of a path, while this one is a whole path.
pub spec fn is_only_match(picked: FileName, name: FileName, files: [FileName]) -> Bool {
  files.has(picked) and ends_in(picked, name) and every other in files {
    other == picked or not ends_in(other, name) or picked.size == name.size < other.size
  }
}

spec fn stands_for(said: Command, done: Command, resolutions: Resolutions) -> Bool {
  match (said, done) {
    (:open(name), :open(file)) => means(name, file, resolutions)
    (:insert(place, text), :insert(real, same)) =>
      is_place(place, real, resolutions) and text == same
    (:delete(span), :delete(real)) => is_span(span, real, resolutions)
    (:move(span, place), :move(from, to)) =>
      is_span(span, from, resolutions) and is_place(place, to, resolutions)
    else => false
  }
}

spec fn is_place(said: Place, real: Place, resolutions: Resolutions) -> Bool {
  means(said.file, real.file, resolutions) and said.position == real.position
}

spec fn is_span(said: Span, real: Span, resolutions: Resolutions) -> Bool {
  means(said.file, real.file, resolutions) and said.first == real.first and said.last == real.last
}

spec fn means(name: FileName, file: FileName, resolutions: Resolutions) -> Bool {
  if resolutions.get(name) is some(found) {
    found is :file(only) and only == file
  } else {
    file == name
  }
}
