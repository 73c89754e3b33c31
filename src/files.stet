// Looks at files that other programs may be writing at the same time.
import file_changes
import file_details
import io
import system
import tasks
import unix { FileControl }

const poll_interval = 10ms

// Some programs save a file by removing it and making it again. This is how long they get.
const replacement_time = 100ms

// Reads a file once no program has it open for writing, since until then it may be half written.
// Fails with :busy at the deadline.
pub fn read_finished(folder: io.Folder, path: Str, deadline: MonotonicTime) -> List<u8> {
  claim if succeeds {
    last io.Folder.read(_, path, _) returned found and found == result
  }

  loop {
    if folder.is_open_for_writing(path) != true {
      contents = folder.read(path)
      if folder.is_open_for_writing(path) != true { return contents }
    }

    if not can_retry(deadline) { fail folder.error(path, :busy) }
  }
}

// Is like `read_finished`, but returns none if the file has been removed, or replaced by something
// that isn't a file.
pub fn read_if_regular(folder: io.Folder, path: Str, deadline: MonotonicTime) -> List<u8>? {
  claim if succeeds and result is some(contents) {
    last read_finished(_, path, _) returned found and found == contents
  }

  replaced_by = Clock.monotonic() + replacement_time
  loop {
    return read_finished(folder, path, deadline) catch e {
      if e.reason is :missing and can_retry(replaced_by) { continue }
      if is_gone(e) { return none }
      fail e
    }
  }
}

// Returns none, without waiting, if the file is being written, is gone or is no longer ours to
// read.
pub fn read_if_ready(folder: io.Folder, path: Str) -> List<u8>? {
  read_finished(folder, path, Clock.monotonic()) catch e {
    if is_gone(e) or e.reason is :busy | :denied { return none }
    fail e
  }
}

pub fn is_gone(failure: io.Error) -> Bool {
  failure.reason is :missing | :not_folder | :is_folder | :link | :not_file
}

// Says why a file shouldn't be replaced by an edited copy, if there's a reason.
pub fn reason_to_leave_alone(folder: io.Folder, path: Str, contents: [u8]) -> Text? {
  metadata = file_details.metadata_in(folder, path) else fail folder.error(path, :missing)
  if (metadata.mode & 0o222) == 0 or not may_write(folder, path) { return "{path} is read-only" }

  // Even a guess that's undone would part it from its other names.
  if metadata.links > 1 { return "{path} has other hard links" }
  if contents.has(0) { return "{path} isn't a text file" }
  none
}

// A swap only needs the right to write the file's folder, so the system has to be asked about the
// file itself.
pub fn may_write(folder: io.Folder, path: Str) -> Bool {
  folder.with_parent(path, (parent, name) => {
    match FileControl.check_write_access_in(parent.handle, system.raw_name_bytes(name), true) {
      :done => {}
      :unsupported => _ = parent.open_to_write(name, create: false)
      :failed(reason) => fail reason
    }
  }) catch io.Error { reason: :denied | :read_only, .. } {
    return false
  }

  true
}

// Gives other programs a moment, unless the deadline has passed.
pub fn can_retry(deadline: MonotonicTime) -> Bool {
  Clock.monotonic() < deadline and tasks.sleep(poll_interval) is :woke
}

// Makes a file's contents and its name durable, whoever wrote them.
pub fn sync_with_name(folder: io.Folder, path: Str) {
  (parent, name) = path.cut_last('/')
  file_changes.sync_reachable(folder, [path, if name is none { "" } else { parent }])
}
