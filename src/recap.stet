// Says briefly where she left off.
import ./journal { Journal }
import ./steps { Step }

const max_quoted_bytes = 100

pub fn lines(
  saved: Journal,
  next_scratch: Step?,
  next_redo: Step?,
  rescued_copies: [Text],
) -> List<Text> {
  progress = saved.progress
  var recap = List<Text>()
  recap.push(
    if progress.kept_count == 0 {
      "last kept: nothing"
    } else {
      "last kept: utterance {progress.kept_count}, {quote(progress.last_kept)}"
    }
  )

  if next_scratch is some(step) and step.number != progress.kept_count {
    recap.push("next scratch: utterance {step.number}, {step.quote}")
  }

  if next_redo is some(step) {
    recap.push("next redo: utterance {step.number}, {step.quote}")
  }

  if saved.unfinished is some(guess) {
    exception = if rescued_copies.is_empty() { "" } else { ", apart from any conflict" }
    recap.push("unfinished and undone{exception}: {quote(guess)}")
  }

  if progress.open_file is some(file) { recap.push("open file: {file}") }
  for path in rescued_copies { recap.push("put aside: {path}") }
  recap
}

// A long transcript keeps its end, since that's where she stopped.
pub fn quote(transcript: Str) -> Text {
  ending = transcript.last_bytes(max_quoted_bytes)
  if ending.size < transcript.size { "\"...{ending}\"" } else { "\"{ending}\"" }
}

expect quote("a" + "b".repeat(100)) == "\"...{"b".repeat(100)}\""
