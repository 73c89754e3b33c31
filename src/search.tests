import file_details
import system { FakeDisk }

with Fs, Disk, FileInfo, FileControl = FakeDisk.new()

fn add_files(paths: [Str]) {
  for path in paths { Fs.files["w/{path}"] = [] }
}

fn found(names: [FileName]) -> Text {
  candidates(io.Folder.open_to_read("w"), names).sorted().join(" ")
}

test "files are found at any depth, and folders aren't" {
  add_files(["X", "a/b/c/x", "a/xx", "b/x/y", "b/z"])
  expect found(["x"]) == "X a/b/c/x"
  expect found(["q/X", "Y"]) == "X a/b/c/x b/x/y"
}

test "just the folders of git, node and this program are left out" {
  add_files([".git/x", "a/.git/b/x", "a/node_modules/x", ".dictate/merged/x", "a/.Dictate/x"])
  add_files([".github/x", "Node_Modules/x", "b/.git"])
  expect found(["x", ".git"]) == ".github/x Node_Modules/x b/.git"
}

test "a link is neither found nor followed" {
  add_files(["a/x", "b/y"])
  Fs.files["outside/x"] = []
  file_details.make_symlink("../a/x", "w/b/x")
  file_details.make_symlink("a", "w/c")
  file_details.make_symlink("../outside", "w/d")
  expect found(["x"]) == "a/x"
}

test "a folder that can't be listed, or can't be entered, is left out" {
  add_files(["a/x", "b/x", "b/c/x", "d/x"])
  file_details.chmod("w/b", each(0o000, 0o100, 0o400))
  expect found(["x"]) == "a/x d/x"
}

test "a failing disk never hides a file" {
  add_files(["a/x", "b/c/x"])
  call = each(0..=60)
  Fs.failing_calls = [call]
  listed = found(["x"]) catch e {
    expect e.reason == :other and call < 60
    return
  }

  expect listed == "a/x b/c/x"
}
