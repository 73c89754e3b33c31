// What can be scratched and redone. This is saved with every guess, so it only names each step's
// change, which is in the archive.

const max_steps = 20

// A kept utterance that changed a file.
pub data Step {
  number: Size,
  quote: Text,     // its transcript, as the recap gives it
  saved_by: Size,  // the utterance that last kept, scratched or redid it
}

pub type Direction = scratch | redo

// In each list, the last is the next.
pub data Steps { done: List<Step> = [], scratched: List<Step> = [] }

pub fn Steps.all(self) -> List<Step> { @done + @scratched }

pub fn Steps.add(edit self, number: Size, quote: Str) {
  claim @scratched.is_empty() and @done.last() is some(step) and step.number == number
  claim if (old @done).size <= 20 { @done[..@done.size - 1] == (old @done).last_items(19) }

  @scratched.clear()
  @done.push(Step { number, quote, saved_by: number })
  if @done.size > max_steps { @done.remove(0) }
}

pub fn Steps.next(self, direction: Direction) -> Step? {
  match direction {
    :scratch => @done.last()
    :redo => @scratched.last()
  }
}

// Records that an utterance scratches or redoes the next step, and returns that step's number.
pub fn Steps.turn(edit self, direction: Direction, utterance: Size) -> Size {
  // It's the next step, and no step is lost, doubled or put out of order.
  claim (old self).next(direction)?.number == result
  claim @done.size == (old @done).size + if direction is :redo { 1 } else { -1 }
  claim @done.size + @scratched.size == (old @done).size + (old @scratched).size
  claim every at in 0..@done.size + @scratched.size { @number_at(at) == (old self).number_at(at) }

  next = @next(direction) else panic("the caller has looked for a next step")
  step = Step { ..next, saved_by: utterance }
  match direction {
    :scratch => {
      @done.pop()
      @scratched.push(step)
    }
    :redo => {
      @scratched.pop()
      @done.push(step)
    }
  }

  step.number
}

// Counts the steps from the oldest, whether they're scratched or not.
spec fn Steps.number_at(self, at: Int) -> Size? {
  (@done.get(at) else @scratched.get(@done.size + @scratched.size - 1 - at))?.number
}
