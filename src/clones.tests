// Records that came with the folder, and weren't made in it.
import file_details
import io
import server/scenarios { CommandResult, read_file, run_command, write_file }
import ./helpers { file_of, kill, say, start_listening, with_folder }

with scenarios

// Copies w to c as git would, which keeps no modes or empty folders.
fn clone(umask: Int = 0o022) {
  (source, target) = (io.Folder.open_to_read("w"), io.Folder.open_or_create("c"))
  for entry in source.walk("", _ => true) {
    if entry.stat.kind is not :file { continue }
    if entry.name.cut_last('/') is (parent, some(_)) { target.make_folders(parent) }
    target.save(entry.name, source.read(entry.name))
  }

  for entry in target.walk("", _ => true) {
    mode = if entry.stat.kind is :folder { 0o777 } else { 0o666 }
    file_details.set_metadata(target, entry.name, mode: mode & ~umask)
  }
}

fn expect_refused(result: CommandResult) {
  expect result.exit_code == 1 and result.stdout == ""
  expect result.stderr.ends_with("remove .dictate to start afresh\n")
}

test "the author's unfinished utterance doesn't reach the git settings of her clone" {
  with_folder(() => {
    write_file("w/.git/config", file_of("1XY2"))
    listener = start_listening()
    _ = say(listener, "partial open dot git slash config then delete lines 2 to 3")
    kill(listener)
    clone()

    result = run_command("recover c")
    expect read_file("c/.git/config") == file_of("12")
    expect_refused(result)
    io.remove_tree("c/.dictate")
    expect run_command("recover c") == CommandResult { stdout: "last kept: nothing\n" }
  })
}
