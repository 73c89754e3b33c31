import system { FakeDisk }

fn disk_with_files() -> FakeDisk {
  var disk = FakeDisk.new()
  disk.files["w/a"] = copy "a".bytes
  disk.files["w/sub/b"] = copy "b".bytes
  disk
}

with Fs, Disk, FileInfo, FileControl = disk_with_files()

fn both_files() -> Text { "{io.read_text("w/a")} {io.read_text("w/sub/b")}" }

fn Workspace.append_to_both(edit self, suffix: Str) {
  @refresh(Clock.monotonic())
  var wanted = Map<FileName, Wanted>()
  files: List<FileName> = ["a", "sub/b"]
  for file in files {
    original = @original(file, Clock.monotonic())
    contents = concat([original, suffix])
    wanted[file] = Wanted { original, contents, undo: patch.compare(contents, original) }
  }

  contested = @show(wanted, suffix, Clock.monotonic())
  expect contested is none
}

fn recover() -> Journal {
  var workspace = Workspace.open("w")
  workspace.undo(was_interrupted: true, deadline: Clock.monotonic())
  workspace.journal
}

fn dictate(is_kept: Bool) {
  var workspace = Workspace.open("w")
  workspace.append_to_both("1")
  workspace.append_to_both("2")
  if is_kept { workspace.keep(Progress { kept_count: 1 }, Map()) }
}

test "what was shown and never kept is undone by the next run" {
  dictate(is_kept: false)
  expect both_files() == "a2 b2"
  expect recover().unfinished == "2"
  expect both_files() == "a b"
  expect io.list_names("w/.dictate/slots").is_empty()
}

test "what was kept stays" {
  dictate(is_kept: true)
  expect recover().unfinished is none
  expect both_files() == "a2 b2"
}

test "whenever the power fails, both files are kept or both are undone" {
  changes = each(0..=100)
  Disk.power_loss_after = changes
  var was_kept = true
  dictate(is_kept: true) catch _ { was_kept = false }
  if changes == 100 { expect was_kept }  // So no change was left out.

  Disk.restart(each(0..6))
  kept_count = recover().progress.kept_count
  expect both_files() == if kept_count == 1 { "a2 b2" } else { "a b" }
  if was_kept { expect kept_count == 1 }
}

test "a damaged journal isn't taken for an empty one" {
  dictate(is_kept: false)
  Fs.files["w/.dictate/journal"].truncate(20)
  expect recover() fails journal.Damaged {}
}
