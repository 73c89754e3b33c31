// Lets a test act just before each of the program's file operations in turn.
import sim
import ./helpers { with_folder }

pub type Pause { operation: Int, was_reached: Bool = false }

// Plays a scene in a fresh folder with a pause at the first operation, then at the second, and so
// on. It ends with the first pause that isn't reached, so no operation is left out.
pub fn at_each_file_operation(scene: fn(edit Pause)) {
  var pause = Pause { operation: 1 }
  loop {
    with_folder(() => scene(edit pause))
    if not pause.was_reached { break }
    pause = Pause { operation: pause.operation + 1 }
  }

  expect pause.operation > 1
}

// Runs `act` at this pause in `work`. Returns both results, or none for `act` if `work` ended
// first.
pub fn Pause.during<A, B>(
  edit self,
  work: concurrent fn() -> A,
  act: concurrent fn() -> B,
) -> (A, B?) {
  Log.line("pausing at file operation {@operation}")  // `stet test -v` shows a failure's log.
  results = sim.pause_at_file_operation(@operation, 1m, work, _ => act())
  @was_reached = results.1 is not none
  results
}

// Is like `during`, but just returns whether `act` ran.
pub fn Pause.interrupt<T>(edit self, work: concurrent fn() -> T, act: concurrent fn()) -> Bool {
  @during(work, act).1 is not none
}
