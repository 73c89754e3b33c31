// dictate listen FOLDER
// dictate recover FOLDER
//
// Applies a speech recognizer's guesses, from standard input, to the files in FOLDER.
import cli
import io
import printf
import sockets
import tasks
import ./input { Message }
import ./session { Session }

// Edits files as you speak, and keeps only the utterances that you finish.
type Command =
  | listen(folder: cli.File)   // apply the guesses that come on standard input
  | recover(folder: cli.File)  // undo an unfinished utterance, and say where you left off

Command is cli.Cli

const failed = 1
const bad_input = 2

// How long a signal waits for the message in hand and then the undo, each of which may have to wait
// for another program. After that the undo is left to the next run.
const signal_grace = 15s

fn print_replies(edit session: Session) {
  lines = session.take_replies().map(reply => "{printf.replace_control_chars(reply)}\n")
  if not lines.is_empty() { io.write_stdout(lines.join("")) }
}

fn answer(edit session: Session, message: Message) {
  match message {
    :partial(transcript) => session.guess(transcript)
    :final(transcript) => session.finish(transcript)
    :cancel => session.cancel()
    :garbled_final => session.refuse("the transcript isn't UTF-8")
    :cut_off => session.ignore("the last line has no ending")
    :unknown => session.ignore("expected partial, final or cancel")
  }

  print_replies(edit session)
}

// Runs until the input ends or a signal comes, and returns the exit code.
fn answer_messages(edit session: Session) -> u8 {
  var exit_code: u8 = 0
  io.write_stdout("ready\n")
  input.each_message(message => {
    if message is :garbled_final | :cut_off | :unknown { exit_code = bad_input }

    // A signal waits for this message, so that an utterance which is kept is also acknowledged.
    tasks.uncanceled(forever, () => answer(edit session, message))
  })

  exit_code
}

fn open_and_recover(folder: Path) -> Session {
  var session = Session.open(folder)
  session.recover()
  session.recap()
  print_replies(edit session)
  session
}

fn listen(folder: Path) -> u8 {
  var session = open_and_recover(folder)
  (exit_code, received) = sockets.until_signal([:int, :term, :hup], signal_grace, () => {
    code = answer_messages(edit session) catch io.Error(e) {
      if e.reason is :canceled { failed } else { io.report(failed, "dictate: {e}") }
    }

    tasks.uncanceled(forever, () => {
      session.recover()
      print_replies(edit session)
    })

    code
  })

  if received is some(signal) { Signals.exit_with_signal(signal) }
  exit_code
}

fn run(command: Command) -> u8 {
  match command {
    :listen(folder) => listen(folder.path())
    :recover(folder) => {
      _session = open_and_recover(folder.path())
      0
    }
  }
}

fn main() -> u8 {
  command = cli.read<Command>("dictate") catch e { return cli.report(e) }
  run(command) catch e { io.report(failed, "dictate: {e}") }
}
