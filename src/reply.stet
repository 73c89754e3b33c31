// The line that ends the answer to each message.

pub type Reply =
  | showing(edit_count: Size, waiting: Text?)
  | kept(utterance: Size)
  | refused(why: Text)
  | canceled
  | ignored(why: Text)

pub fn Reply.describe(self) -> Text {
  match self {
    :showing(count, waiting) => {
      shown = if count == 1 { "1 edit" } else { "{count} edits" }
      if waiting is some(why) { "showing {shown}, waiting: {why}" } else { "showing {shown}" }
    }
    :kept(utterance) => "kept utterance {utterance}"
    :refused(why) => "refused: {why}"
    :canceled => "canceled"
    :ignored(why) => "ignored: {why}"
  }
}
