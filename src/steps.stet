// What can be scratched and redone. This is saved with every guess, so it only names each step's
// change, which is in the archive.

const max_steps = 20

// A kept utterance that changed a file.
pub data Step {
  number: Size,
  quote: Text,     // its transcript, as the recap gives it
  saved_by: Size,  // the utterance that last kept, scratched or redid it
}

// In each list, the last is the next.
pub data Steps { done: List<Step> = [], scratched: List<Step> = [] }

pub fn Steps.all(self) -> List<Step> { @done + @scratched }

pub fn Steps.add(edit self, number: Size, quote: Str) {
  @scratched.clear()
  @done.push(Step { number, quote, saved_by: number })
  if @done.size > max_steps { @done.remove(0) }
}
