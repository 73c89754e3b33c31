// Decides which file a name means, when nothing has exactly that path.
import system
import ./commands { FileName }

pub type Meaning = file(FileName) | refused(why: Text)

// Returns none if the name matches none of the files.
pub fn meaning_among(name: FileName, files: [FileName]) -> Meaning? {
  matches = files.filter(file => is_match(name, file))
  whole = matches.filter(file => file.size == name.size)
  best = if whole.is_empty() { matches } else { whole }
  if best.is_empty() { return none }
  if best.size == 1 { :file(best[0]) } else { :refused(describe_choice(name, best)) }
}

pub fn is_match(name: FileName, file: FileName) -> Bool {
  start = file.size - name.size
  (start == 0 or (start > 0 and file[start - 1] == '/'))
    and file.bytes[start..].equals_no_case_ascii(name)
}

fn describe_choice(name: FileName, matches: [FileName]) -> Text {
  require matches.size >= 2

  sorted = matches.sorted_by(file => system.raw_name_bytes(file))
  others = if sorted.size > 2 { " or {sorted.size - 2} more" } else { "" }
  "{name} could be {sorted[0]} or {sorted[1]}{others}"
}
