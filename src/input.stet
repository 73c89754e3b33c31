// The recognizer's side of the conversation, which is a line for each message.
import io
import tasks

pub type Message =
  | partial(Text)  // a guess at the whole utterance so far
  | final(Text)
  | cancel
  | garbled_final  // It isn't UTF-8, but it still ends the utterance.
  | cut_off        // The input ended in the middle of a line.
  | unknown

pub fn parse(line: [u8]) -> Message {
  trimmed = line.trim()
  kind = trimmed.words().first() else return :unknown
  transcript = trimmed[kind.size..].trim().utf8()
  match (kind.utf8(), transcript) {
    (some("partial"), some(text)) => :partial(text)
    (some("final"), some(text)) => :final(text)
    (some("final"), none) => :garbled_final
    (some("cancel"), some("")) => :cancel
    else => :unknown
  }
}

// Passes on each message in standard input. A last line with no ending isn't trusted, since a
// recognizer that dies while it writes "final delete line 12" may leave "final delete line 1".
pub fn each_message<E>(handle: fn(Message) fails E | io.Error) {
  var line = List<u8>()
  while io.read_stdin_chunk() is some(chunk) {
    for byte in chunk {
      if tasks.is_canceled() { return }
      if byte == '\n' { handle(parse(line.take())) } else { line.push(byte) }
    }
  }

  if not line.is_empty() { handle(:cut_off) }
}

test parse {
  "partial delete  line".bytes => :partial("delete  line")
  " final\topen a \r".bytes    => :final("open a")
  "final".bytes                => :final("")
  "cancel".bytes               => :cancel
  concat(["final ", [0xff]])   => :garbled_final
  "finally open a".bytes       => :unknown
  "".bytes                     => :unknown
}
