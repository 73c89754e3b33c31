// dictate listen FOLDER
// dictate recover FOLDER
//
// Applies a speech recognizer's guesses, from standard input, to the files in FOLDER.
import cli
import io
import printf
import ./input
import ./session { Session }

// Edits files as you speak, and keeps only the utterances that you finish.
type Command =
  | listen(folder: cli.File)   // apply the guesses that come on standard input
  | recover(folder: cli.File)  // undo an unfinished utterance, and say where you left off

Command is cli.Cli

const failed = 1
const bad_input = 2

fn print_replies(edit session: Session) {
  lines = session.take_replies().map(reply => "{printf.replace_control_chars(reply)}\n")
  io.write_stdout(lines.join(""))
}

// Returns whether every line of input was a message.
fn answer_messages(edit session: Session) -> Bool {
  var is_all_understood = true
  input.each_message(message => {
    match message {
      :partial(transcript) => session.guess(transcript)
      :final(transcript) => session.finish(transcript)
      :cancel => session.cancel()
      :garbled_final => session.refuse("the transcript isn't UTF-8")
      :cut_off => session.ignore("the last line has no ending")
      :unknown => session.ignore("expected partial, final or cancel")
    }

    if message is :garbled_final | :cut_off | :unknown { is_all_understood = false }
    print_replies(edit session)
  })

  is_all_understood
}

fn open_and_recover(folder: Path) -> Session {
  var session = Session.open(folder)
  session.recover()
  session.recap()
  print_replies(edit session)
  session
}

fn listen(folder: Path) -> u8 {
  var session = open_and_recover(folder)
  io.write_stdout("ready\n")
  is_all_understood = answer_messages(edit session)
  session.recover()
  print_replies(edit session)
  if is_all_understood { 0 } else { bad_input }
}

fn run(command: Command) -> u8 {
  match command {
    :listen(folder) => listen(folder.path())
    :recover(folder) => {
      _session = open_and_recover(folder.path())
      0
    }
  }
}

fn main() -> u8 {
  command = cli.read<Command>("dictate") catch e { return cli.report(e) }
  run(command) catch e { io.report(failed, "dictate: {e}") }
}
