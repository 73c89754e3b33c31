// Keeps each step's change in a file of its own. One that a saved journal names is never rewritten,
// so it's the journal alone that says what can be scratched or redone after a crash.
import bytes
import io
import ./change { Change }
import ./checksum
import ./commands { state_folder }
import ./older
import ./steps { Direction, Step, Steps }

const steps_folder = "{state_folder}/steps"

pub fn save(folder: io.Folder, step: Step, change: Change) {
  claim if succeeds {
    any io.Folder.save(_, path, saved, _, durable) returned _ {
      path == path_of(step) and saved.starts_with(bytes.encode(change)) and durable
    }
  }

  folder.make_folders(steps_folder, mode: 0o700)
  folder.save(path_of(step), checksum.encode(change, :back))
}

// Returns none if it's damaged.
pub fn load(folder: io.Folder, step: Step) -> Change? {
  saved = folder.read(path_of(step))
  older.narrowed_step(try checksum.decode<Change>(saved, :back))
}

// There's none if someone has removed the step's change, as `git clean` does.
pub fn next_step(folder: io.Folder, among: Steps, direction: Direction) -> Step? {
  step = try among.next(direction)
  if folder.exists(path_of(step)) { step } else { none }
}

pub fn remove_all_but(folder: io.Folder, needed: [Step]) {
  names = folder.list_names(steps_folder) catch io.Error { reason: :missing, .. } { return }
  for name in names {
    path = "{steps_folder}/{name}"
    if not needed.any(step => path_of(step) == path) { folder.remove(path, durable: false) }
  }
}

fn path_of(step: Step) -> Text { "{steps_folder}/{step.number}-{step.saved_by}" }
