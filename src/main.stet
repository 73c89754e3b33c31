// dictate listen FOLDER
//
// Applies a speech recognizer's guesses, from standard input, to the files in FOLDER.
import cli
import io
import printf
import ./input
import ./session { Session }

// Edits files as you speak, and keeps only the utterances that you finish.
type Command =
  | listen(folder: cli.File)  // apply the guesses that come on standard input

Command is cli.Cli

const failed = 1
const bad_input = 2

fn print_replies(edit session: Session) {
  lines = session.take_replies().map(reply => "{printf.replace_control_chars(reply)}\n")
  io.write_stdout(lines.join(""))
}

// Returns whether every line of input was a message.
fn answer_messages(edit session: Session) -> Bool {
  var is_all_understood = true
  input.each_message(message => {
    match message {
      :partial(transcript) => session.guess(transcript)
      :final(transcript) => session.finish(transcript)
      :cancel => session.cancel()
      :garbled_final => session.refuse("the transcript isn't UTF-8")
      :cut_off => session.ignore("the last line has no ending")
      :unknown => session.ignore("expected partial, final or cancel")
    }

    if message is :garbled_final | :cut_off | :unknown { is_all_understood = false }
    print_replies(edit session)
  })

  is_all_understood
}

fn listen(folder: Path) -> u8 {
  var session = Session.open(folder)
  session.recover()
  is_all_understood = answer_messages(edit session)
  session.recover()
  print_replies(edit session)
  if is_all_understood { 0 } else { bad_input }
}

fn main() -> u8 {
  :listen(folder) = cli.read<Command>("dictate") catch e { return cli.report(e) }
  listen(folder.path()) catch e { io.report(failed, "dictate: {e}") }
}
