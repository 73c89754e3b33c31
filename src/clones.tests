// Records that came with the folder, and weren't made in it.
import file_details
import io
import server/scenarios { CommandResult, power_loss, read_file, run_command, write_file }
import ./helpers { file_of, files, kill, say, start_listening, with_folder }
import ./pauses { at_each_file_operation }

with scenarios

// Copies w to c as git would, which keeps no modes or empty folders.
fn clone(umask: Int = 0o022) {
  (source, target) = (io.Folder.open_to_read("w"), io.Folder.open_or_create("c"))
  for entry in source.walk("", _ => true) {
    if entry.stat.kind is not :file { continue }
    if entry.name.cut_last('/') is (parent, some(_)) { target.make_folders(parent) }
    target.save(entry.name, source.read(entry.name))
  }

  for entry in target.walk("", _ => true) {
    mode = if entry.stat.kind is :folder { 0o777 } else { 0o666 }
    file_details.set_metadata(target, entry.name, mode: mode & ~umask)
  }
}

fn expect_refused(result: CommandResult) {
  expect result.exit_code == 1 and result.stdout == ""
  expect result.stderr.ends_with("remove .dictate to start afresh\n")
}

test "the author's unfinished utterance doesn't reach the git settings of her clone" {
  with_folder(() => {
    write_file("w/.git/config", file_of("1XY2"))
    listener = start_listening()
    _ = say(listener, "partial open dot git slash config then delete lines 2 to 3")
    kill(listener)
    clone()

    result = run_command("recover c")
    expect read_file("c/.git/config") == file_of("12")
    expect_refused(result)
    io.remove_tree("c/.dictate")
    expect run_command("recover c") == CommandResult { stdout: "last kept: nothing\n" }
  })
}

test "a plain file in the place of .dictate is taken to have come in a clone" {
  with_folder(() => {
    write_file("w/.dictate", "x\n")
    result = run_command("listen w", input: "final open a then delete line 1\n")
    expect_refused(result)
    expect result.stderr.contains("clone")
    expect files() == "1234 xy" and read_file("w/.dictate") == "x\n"
  })
}

table Message | text: Str {
  guess       | "partial open a then delete line 1"
  moving      | "partial open a then move line 1 to the end of sub/b"
  keep        | "final open sub/b then insert at the top n"
  scratch     | "final scratch that"
  cancel      | "cancel"
}

type Messages = List<Message> where it.size <= 4

fn dictate_until_killed(messages: Messages) {
  listener = start_listening()
  for message in messages { _ = say(listener, message.text) }
  kill(listener)
}

type Doctoring = nothing | linked_slot | stray_step | linked_folder | plain_file

fn doctor(how: Doctoring) {
  match how {
    :nothing => {}
    :linked_slot => {
      io.make_folders("c/.dictate/slots")
      io.remove("c/.dictate/slots/0")
      file_details.make_symlink("sub/b", "c/.dictate/slots/0")
    }
    :stray_step => write_file("c/.dictate/steps/9-9", "")
    :linked_folder => {
      io.remove_tree("c/.dictate")
      file_details.make_symlink("../w/.dictate", "c/.dictate")
    }
    :plain_file => {
      io.remove_tree("c/.dictate")
      io.save_private("c/.dictate", "")
    }
  }
}

fn all_of_clone() -> List<(Text, io.Stat)> {
  io.Folder.open_to_read("c").walk("", _ => true).map(entry => (entry.name, entry.stat))
}

test "whatever records come in a clone, nothing in it changes" (
  messages: Messages,
  how: Doctoring,
) {
  (command, umask) = (each("listen c", "recover c"), each(0o022, 0o002, 0o027))
  with_folder(() => {
    dictate_until_killed(messages)
    clone(umask)
    doctor(how)
    before = all_of_clone()
    result = run_command(command, input: "final scratch that\nfinal delete line 1\n")
    expect all_of_clone() == before
    expect_refused(result)
  })
}

test "her own records work after a power cut and a rename of her folder" (messages: Messages) {
  with_folder(() => {
    dictate_until_killed(messages)
    power_loss()
    io.rename("w", "c")
    expect run_command("listen c", input: "final scratch that\n".repeat(4)).exit_code == 0
    io.rename("c", "w")
    expect files() == "1234 xy"
  })
}

test "records that are made again, whenever they were removed, are still her own" {
  set_time_limit(120s)
  theirs = each("23T", "T34")
  at_each_file_operation((edit pause) => {
    listener = start_listening()
    _ = say(listener, Message.guess.text)
    write_file("w/a", file_of(theirs))
    (_, removed) = pause.during(() => say(listener, "cancel"), () => io.remove_tree("w/.dictate"))

    kill(listener)
    expect run_command("recover w").exit_code == 0
  })
}
