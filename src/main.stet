// dictate listen FOLDER
// dictate recover FOLDER
//
// Applies a speech recognizer's guesses, from standard input, to the files in FOLDER.
import cli
import io
import printf
import sockets
import tasks
import ./input { Message }
import ./reply { Reply }
import ./session { Session }
import ./workspace { Workspace }

// She's told that an utterance was kept only once that has succeeded, and under that number.
claim before print_reply(_, reply) inside answer {
  if reply is :kept(number) {
    any Workspace.keep(_, progress) returned _ { progress.kept_count == number }
  } else {
    Workspace.keep never returned _
  }
}

claim before print_reply(_, reply) inside answer {
  if reply is :refused(_) | :canceled { Workspace.undo returned _ }
}

// Nothing is kept by a route that those rules, or what Session.keep requires, would miss.
claim never uses Workspace.keep except [answer]
claim never uses Workspace.keep except [Session.keep]

// Edits files as you speak, and keeps only the utterances that you finish.
type Command =
  | listen(folder: cli.File)   // apply the guesses that come on standard input
  | recover(folder: cli.File)  // undo an unfinished utterance, and say where you left off

Command is cli.Cli

const failed = 1
const bad_input = 2

// How long a signal waits for the message in hand and then the undo, each of which may have to wait
// for another program. After that the undo is left to the next run.
const signal_grace = 15s

fn print_notices(edit session: Session) { print_lines(session.take_notices()) }

fn print_reply(edit session: Session, reply: Reply) {
  print_lines(session.take_notices() + [reply.describe()])
}

fn print_lines(lines: [Text]) {
  text = lines.map(line => "{printf.replace_control_chars(line)}\n").join("")
  if not text.is_empty() { io.write_stdout(text) }
}

fn answer(edit session: Session, message: Message) {
  // Only a final transcript is ever kept.
  claim before Workspace.keep(_, progress) { message == :final(progress.last_kept) }

  reply: Reply = match message {
    :partial(transcript) => session.guess(transcript)
    :final(transcript) => session.finish(transcript)
    :cancel => session.cancel()
    :garbled_final => session.refuse("the transcript isn't UTF-8")
    :cut_off => :ignored("the last line has no ending")
    :unknown => :ignored("expected partial, final or cancel")
  }

  print_reply(edit session, reply)
}

// Runs until the input ends or a signal comes, and returns the exit code.
fn answer_messages(edit session: Session) -> u8 {
  var exit_code: u8 = 0
  io.write_stdout("ready\n")
  input.each_message(message => {
    if message is :garbled_final | :cut_off | :unknown { exit_code = bad_input }

    // A signal waits for this message, so that an utterance which is kept is also acknowledged.
    tasks.uncanceled(forever, () => answer(edit session, message))
  })

  exit_code
}

fn open_and_recover(folder: Path) -> Session {
  var session = Session.open(folder)
  session.recover()
  session.recap()
  print_notices(edit session)
  session
}

fn listen(folder: Path) -> u8 {
  var session = open_and_recover(folder)
  (exit_code, received) = sockets.until_signal([:int, :term, :hup], signal_grace, () => {
    code = answer_messages(edit session) catch io.Error(e) {
      if e.reason is :canceled { failed } else { io.report(failed, "dictate: {e}") }
    }

    tasks.uncanceled(forever, () => {
      session.recover()
      print_notices(edit session)
    })

    code
  })

  if received is some(signal) { Signals.exit_with_signal(signal) }
  exit_code
}

fn run(command: Command) -> u8 {
  match command {
    :listen(folder) => listen(folder.path())
    :recover(folder) => {
      _session = open_and_recover(folder.path())
      0
    }
  }
}

fn main() -> u8 {
  command = cli.read<Command>("dictate") catch e { return cli.report(e) }
  run(command) catch e { io.report(failed, "dictate: {e}") }
}
