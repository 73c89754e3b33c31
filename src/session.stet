// Answers the recognizer: applies each guess to the files, and says what that changed.
import diff
import io
import ./archive
import ./change { Change, Edited, Touched }
import ./commands { Command, FileName }
import ./document { Layout }
import ./draft { Draft }
import ./files
import ./lookup { Resolutions }
import ./meaning { lines_in, replayed, source_of, target_of }
import ./naming
import ./patch
import ./recap
import ./renames { Renames }
import ./reply { Reply }
import ./rescue
import ./rewind { Rewind, Turn }
import ./saves { Conflict, Findings, Merge, Report }
import ./speech { Parsed, Request }
import ./steps { Direction, Steps }
import ./trail { Trail }
import ./workspace { Wanted, Workspace }

// How long to wait for another program that's writing a file. A guess will soon be replaced anyway.
const guess_patience = 100ms
const ending_patience = 5s

// A file as the draft has loaded it.
data Source { contents: List<u8>, layout: Layout }

// Provisional edits may still be in the files. The journal has what the next run needs.
pub data NotUndone { cause: io.Error }

NotUndone is Shown {
  fn text(self) -> LogLine {
    "an utterance couldn't be undone, so run `dictate recover` once this is put right: {@cause}"
  }
}

data Unavailable { why: Text }

// What a `did` line reports.
type Edit = turn(Turn) | command(Command)

fn Edit.describe(self) -> Text {
  match self {
    :turn(turn) => turn.describe()
    :command(command) => command.describe()
  }
}

pub type Session {
  workspace: Workspace,
  resolutions: Resolutions = Map(),  // of the names in the latest transcript
  renames: Renames = Renames.new(),
  rewind: Rewind = Rewind(Steps {}, 0),
  draft: Draft = Draft.new(),
  sources: Map<FileName, Source> = Map(),
  announced: List<Edit> = [],  // the edits that she has been told are in the files
  // Files that kept some of this utterance's edits in a conflict, each with the reason to give
  // for refusing it. More edits would be made on top of those.
  abandoned: Map<FileName, Text> = Map(),
  notices: List<Text> = [],
}
  // The draft starts from just the lines of the bytes that were loaded.
  claim every file, source in @sources {
    document.parse(source.contents).layout == source.layout
      and document.parse(source.contents).lines == lines_in(@draft.originals, file)
  }

// Takes over a folder. Call `recover` next.
pub fn Session.open(path: Path) -> Session { Session { workspace: Workspace.open(path) } }

// Returns the lines to print since the last call. They come before any reply.
pub fn Session.take_notices(edit self) -> List<Text> { @notices.take() }

// Shows as much of an unfinished transcript as makes sense.
pub fn Session.guess(edit self, transcript: Str) -> Reply {
  problem = @show(transcript, is_final: false) catch io.Error(e) { e.unquoted() }
  :showing(@announced.size, problem)
}

// Keeps all of a final transcript, or none of it.
pub fn Session.finish(edit self, transcript: Str) -> Reply {
  if speech.is_empty(transcript) { return @cancel() }
  problem = @show_and_keep(transcript) catch io.Error(e) { e.unquoted() }
  if problem is some(why) { return @refuse(why) }
  @forget_utterance()
  :kept(@workspace.journal.progress.kept_count)
}

pub fn Session.cancel(edit self) -> Reply {
  @undo(was_interrupted: false)
  :canceled
}

pub fn Session.refuse(edit self, why: Str) -> Reply {
  @undo(was_interrupted: false)
  :refused(why)
}

// Removes an utterance that will never be finished, whichever run heard it.
pub fn Session.recover(edit self) { @undo(was_interrupted: true) }

pub fn Session.recap(edit self) {
  saved = @workspace.journal
  next_scratch = archive.next_step(@workspace.folder, saved.progress.steps, :scratch)
  next_redo = archive.next_step(@workspace.folder, saved.progress.steps, :redo)
  @notices.append(recap.lines(saved, next_scratch, next_redo, rescue.list(@workspace.folder)))
}

fn Session.show_and_keep(edit self, transcript: Str) -> Text? {
  if @show(transcript, is_final: true) is some(problem) { return problem }
  @keep(transcript)
  none
}

fn Session.keep(edit self, transcript: Str) {
  proved require @is_showing(transcript)

  // The steps that are saved are those that the turns left, with any new one.
  claim before Workspace.keep(_, progress, changes) {
    last Session.own_change returned own
      and if own.files.is_empty() {
        progress.steps == (old @rewind).steps and identical(changes, (old @rewind).changes)
      } else {
        progress.steps.done.last()?.number == progress.kept_count
          and changes.get(progress.kept_count) is some(saved)
          and identical(saved, own)
      }
  }

  var progress = copy @workspace.journal.progress
  progress.kept_count += 1
  progress.last_kept = transcript
  for command in @draft.done {
    if command is :open(file) { progress.open_file = file }
  }

  progress.steps = @rewind.steps
  var changes = copy @rewind.changes
  own = @own_change()
  if not own.files.is_empty() {
    progress.steps.add(progress.kept_count, recap.quote(transcript))
    changes[progress.kept_count] = own
  }

  @workspace.keep(progress, changes)
}

// What the utterance's inserts, deletes and moves have done.
fn Session.own_change(self) -> Change {
  // It has each file that they changed, as they left it, and the way back to its earlier bytes.
  claim every file, edited in result.files { @is_record_of(file, edited) }
  claim every file: FileName {
    if names(@draft.done, file) { result.files.has(file) or @is_as_loaded(file) }
  }

  followed = @draft.trail()
  var edited = Map<FileName, Edited>()
  named = files_named(@draft.done)
  for index, file in named {
    invariant every at in 0..index { edited.has(named[at]) or @is_as_loaded(named[at]) }
    invariant every each, record in edited { @is_record_of(each, record) }

    (earlier, contents) = (@sources[file].contents[..], @rendered(file))
    if contents == earlier { continue }
    undo = patch.undoing(earlier, contents, followed.origins(file))
    edited[file] = Edited { contents, undo }
  }

  Change(edited, followed)
}

fn files_named(heard: [Command]) -> List<FileName> {
  claim every file: FileName { result.has(file) == names(heard, file) }

  var named = Set<FileName>()
  for index, command in heard {
    invariant every file: FileName { named.has(file) == names(heard[..index], file) }

    named.extend(command.files())
  }

  named.keys()
}

// Brings the files to a transcript, and returns why it couldn't be followed to its end. A final one
// isn't written at all in that case.
fn Session.show(edit self, transcript: Str, is_final: Bool) -> Text? {
  claim if succeeds and result is none { @is_showing(transcript) }

  // The names mean what they were last found to, during this call, unless they're refused.
  claim if succeeds {
    last naming.look_up returned found and renames.refuses_at_most(@resolutions, found)
  }

  // Each file is edited from what it holds during this call, and not from an earlier copy.
  claim before Workspace.show(_, wanted) {
    every file, version in wanted { was_loaded(file, version.original) }
  }

  // No step is reversed around someone's save until that has its copy.
  claim before Workspace.show(_, _) {
    last Session.wanted(session) returned _
      and every file, saved in session.rewind.their_saves { has_copy(file, saved) }
  }

  said = speech.parse(transcript, @workspace.journal.progress.open_file)
  names_said = lookup.names_said(said.commands)
  deadline = Clock.monotonic() + if is_final { ending_patience } else { guess_patience }
  loop {
    @workspace.refresh(deadline)
    @note_their_changes()
    found = naming.look_up(@workspace, names_said)
    @resolutions = @renames.with_refusals(@workspace, @abandoned, names_said, found, deadline)
    parsed = lookup.resolve(said, @resolutions)
    obstacle = @take_turns(parsed, deadline)
    heard: [Command] = if obstacle is none { parsed.commands } else { [] }
    problem = @revise(heard, deadline) else obstacle else parsed.problem
    if is_final and problem is not none { return problem }

    @copy_saves_for_turns()
    contested = @workspace.show(@wanted(), transcript, deadline) else {
      @renames.note_shown(names_said, @resolutions)
      @announce(@edits())
      return problem
    }

    if not files.can_retry(deadline) { return "{contested} keeps changing" }
  }
}

fn Session.edits(self) -> List<Edit> {
  @rewind.turns.map(turn => Edit.turn(turn))
    + @draft.done.filter(command => command is not :open(_)).map(command => Edit.command(command))
}

// Scratches and redoes steps in the files as they are now, up to the first that can't be.
fn Session.take_turns(edit self, parsed: Parsed, deadline: MonotonicTime) -> Text? {
  claim if result is none { @has_turns_of(parsed) }
  claim @has_fresh_turns()

  @forget_turns()
  var opened_count = 0
  for index, request in parsed.requests {
    invariant @has_fresh_turns() and are_turns_of(@rewind.turns, parsed.requests[..index])

    {
      for command in parsed.commands[opened_count..request.commands_before] {
        if command is :open(file) { _ = @read(file, deadline) }
      }

      opened_count = request.commands_before
      @take_turn(request.direction, deadline)
    } catch e {
      return match e {
        Unavailable(unavailable) => unavailable.why
        io.Error(failure) => failure.unquoted()
      }
    }
  }

  none
}

fn Session.take_turn(edit self, direction: Direction, deadline: MonotonicTime) {
  claim every file, contents in @rewind.originals {
    (old @rewind).originals.get(file) == contents or was_loaded(file, contents)
  }

  claim if succeeds {
    @rewind.turns.last() is some(turn)
      and turn.direction == direction
      and @rewind.turns == (old @rewind).turns + [turn]
  }

  (step, change) = @next_change(direction)
  for file in change.files.keys().sorted() {
    if @rewind.files.has(file) { continue }
    contents = @read(file, deadline) catch io.Error(e) {
      if files.is_gone(e) { continue }
      fail e
    }

    @rewind.load(file, contents)
  }

  @rewind.turn(direction, change) catch Touched { file } {
    fail Unavailable { why: "someone else changed what utterance {step} did to {file}" }
  }
}

// Returns the number of the next step in a direction, and what was last done for it.
fn Session.next_change(self, direction: Direction) -> (Size, Change) {
  if @rewind.steps.next(direction) is some(step)
      and @rewind.changes.get(step.number) is some(change) {
    return (step.number, change)
  }

  step = archive.next_step(@workspace.folder, @rewind.steps, direction)
    else fail Unavailable { why: "nothing to {direction.name}" }

  change = archive.load(@workspace.folder, step)
    else fail Unavailable { why: "the record of utterance {step.number} is damaged" }

  (step.number, change)
}

// Copies the saves that this utterance scratches or redoes steps around.
fn Session.copy_saves_for_turns(edit self) {
  claim if succeeds {
    every file, saved in @rewind.their_saves { has_copy(file, saved) }
  }

  for file, saved in @rewind.their_saves {
    @workspace.copy_save_for_turn(file, saved, @rewind.originals[file])
  }

  @note_their_changes()
}

// Revises the draft from what the turns have left, up to the first command that can't be done.
fn Session.revise(edit self, heard: [Command], deadline: MonotonicTime) -> Text? {
  claim if result is none { @draft.done == heard }
  claim every file: FileName {
    if names(@draft.done, file) { @is_fresh(file) }
  }

  claim all_start_from(@draft.done, @sources, @rewind.files)

  (count, obstacle) = @load_files(heard, deadline)
  @draft.revise(heard[..count])?.describe() else obstacle
}

// Returns how many of the commands have their files loaded, and why the next doesn't.
fn Session.load_files(edit self, heard: [Command], deadline: MonotonicTime) -> (Size, Text?) {
  claim result.0 <= heard.size and (result.0 == heard.size or result.1 is not none)
  claim every at in 0..result.0 {
    @is_fresh(source_of(heard[at])) and @is_fresh(target_of(heard[at]))
  }

  claim every at in 0..result.0 {
    starts_from(source_of(heard[at]), @sources, @rewind.files)
      and starts_from(target_of(heard[at]), @sources, @rewind.files)
  }

  var loaded = Set<FileName>()
  for index, command in heard {
    invariant every each in loaded {
      @is_fresh(each) and starts_from(each, @sources, @rewind.files)
    }

    invariant every at in 0..index {
      loaded.has(source_of(heard[at])) and loaded.has(target_of(heard[at]))
    }

    for file in command.files() {
      invariant every each in loaded {
        @is_fresh(each) and starts_from(each, @sources, @rewind.files)
      }

      if loaded.has(file) { continue }
      @load(file, deadline) catch e {
        return match e {
          Unavailable(unavailable) => (index, unavailable.why)
          io.Error(failure) => (index, failure.unquoted())
        }
      }

      loaded.add(file)
    }
  }

  (heard.size, none)
}

fn Session.load(edit self, file: FileName, deadline: MonotonicTime) {
  claim if succeeds {
    @is_fresh(file) and starts_from(file, @sources, @rewind.files)
  }

  claim identical(@rewind, old @rewind)
  claim every other: FileName {
    (succeeds and other == file) or @sources.get(other) == (old @sources).get(other)
  }

  contents: List<u8> = if @rewind.files.get(file) is some(turned) {
    turned
  } else {
    @read(file, deadline)
  }

  if @sources.get(file) is some(known) and known.contents == contents { return }
  parsed = document.parse(contents)
  @draft.load(file, parsed.lines)
  @sources[file] = Source { contents, layout: parsed.layout }
}

// Returns what a file holds without this utterance, if it may be edited.
fn Session.read(self, file: FileName, deadline: MonotonicTime) -> List<u8> {
  if @abandoned.get(file) is some(why) { fail Unavailable { why } }
  contents = @workspace.original(file, deadline)
  if files.reason_to_leave_alone(@workspace.folder, file, contents) is some(why) {
    fail Unavailable { why }
  }

  contents
}

fn Session.wanted(self) -> Map<FileName, Wanted> {
  claim every file: FileName { result.has(file) == @involves(file) }
  claim every file, version in result { @is_version_of(file, version) }

  followed = @draft.trail(@rewind.trail(), @rewind.turns.size)
  var wanted = Map<FileName, Wanted>()
  named = files_named(@draft.done)
  for index, file in named {
    invariant every each: FileName { wanted.has(each) == named[..index].has(each) }
    invariant every each, version in wanted { @is_version_of(each, version) }

    original = @rewind.originals.get(file) else @sources[file].contents
    wanted[file] = version_of(file, original, @rendered(file), followed)
  }

  for file, contents in @rewind.files {
    invariant every each: FileName {
      wanted.has(each)
        == (names(@draft.done, each) or (@rewind.files.has(each) and not _rest.has(each)))
    }

    invariant every each, version in wanted { @is_version_of(each, version) }

    if wanted.has(file) { continue }
    wanted[file] = version_of(file, @rewind.originals[file], contents, followed)
  }

  wanted
}

fn Session.rendered(self, file: FileName) -> List<u8> {
  @sources[file].layout.render(@draft.files[file])
}

fn version_of(file: FileName, original: [u8], take contents: List<u8>, followed: Trail) -> Wanted {
  claim result.original == original and result.contents == contents

  var undo = patch.undoing(original, contents, followed.origins(file))
  followed.blame(file, contents, edit undo)
  Wanted { original, contents, undo }
}

fn Session.note_their_changes(edit self) {
  Report { merges, conflicts, stranded_in, disturbed } = @workspace.take_report()
  @renames.note_disturbed(disturbed)
  for Merge { file, saved_at } in merges {
    @notices.push("merged: someone else changed {file}, and what they saved is in {saved_at}")
  }

  for file in stranded_in {
    _ = @abandoned.get_or_insert(file, "a conflict left moved lines in {file}")
  }

  for Conflict { file, original_at } in conflicts {
    @abandoned[file] = saves.same_part_changed(file)
    @notices.push(
      "conflict: {file} may still hold part of a guess, and its earlier text is in {original_at}"
    )
  }
}

// Reports how the edits now in the files differ from those last reported.
fn Session.announce(edit self, take edits: List<Edit>) {
  leftovers = @workspace.take_leftovers()
  changes = diff.items(@announced, edits)
  for change in reverse changes {
    :removed(index) = change else continue
    outcome = leftovers.outcome(index, @announced[index] is :command(:move(_, _))) else continue
    @notices.push("{outcome} {@announced[index].describe()}")
  }

  for change in changes {
    if change is :added(index) { @notices.push("did {edits[index].describe()}") }
  }

  @announced = edits
}

fn Session.undo(edit self, was_interrupted: Bool) {
  deadline = Clock.monotonic() + ending_patience
  loop {
    @workspace.undo(was_interrupted, deadline) catch io.Error(cause) {
      // If someone has just removed the program's own folder, the next try makes it again. A save
      // that loses its temporary file that way fails with :busy.
      if cause.reason is :missing | :busy and files.can_retry(deadline) { continue }
      fail NotUndone { cause }
    }

    break
  }

  @note_their_changes()
  @announce([])
  @forget_utterance()
}

fn Session.forget_turns(edit self) {
  progress = @workspace.journal.progress
  @rewind = Rewind(progress.steps, utterance: progress.kept_count + 1)
}

fn Session.forget_utterance(edit self) {
  @forget_turns()
  @draft = Draft.new()
  @sources.clear()
  @announced.clear()
  @abandoned.clear()
  @renames = Renames.new()
}

// The rest is only for the proofs.

// Whether all of a transcript was understood, the files that it involves were last known to hold
// just the bytes that it gives, and no other file has any edit left in it.
spec fn Session.is_showing(self, transcript: Str) -> Bool {
  parsed =
    lookup.resolve(speech.parse(transcript, @workspace.journal.progress.open_file), @resolutions)
  entries = @workspace.journal.entries
  parsed.problem is none
    and @has_turns_of(parsed)
    and @draft.done == parsed.commands
    and workspace.are_settled(entries)
    and (every entry in entries { @involves(entry.file) or entry.shown == entry.original })
    and all_start_from(@draft.done, @sources, @rewind.files)
    and every file: FileName {
      if @involves(file) { @holds_edits(file) }
    }
}

spec fn Session.has_turns_of(self, parsed: Parsed) -> Bool {
  are_turns_of(@rewind.turns, parsed.requests)
    and (not parsed.requests.is_empty() or @rewind.files.is_empty())
}

spec fn are_turns_of(turns: [Turn], requests: [Request]) -> Bool {
  turns.size == requests.size
    and every index, turn in turns { turn.direction == requests[index].direction }
}

spec fn Session.involves(self, file: FileName) -> Bool {
  names(@draft.done, file) or @rewind.files.has(file)
}

// A file that has no entry still holds what was loaded.
spec fn Session.holds_edits(self, file: FileName) -> Bool {
  entries = @workspace.journal.entries
  (@later(file) == @earlier(file) or any entry in entries { entry.file == file })
    and every entry in entries { entry.file != file or entry.shown == @later(file) }
}

spec fn Session.is_version_of(self, file: FileName, version: Wanted) -> Bool {
  version.original == @earlier(file) and version.contents == @later(file)
}

// What a file that the utterance involves holds without it, and with it.
spec fn Session.earlier(self, file: FileName) -> [u8] {
  @rewind.originals.get(file) else @sources.get(file)?.contents else []
}

spec fn Session.later(self, file: FileName) -> [u8] {
  if names(@draft.done, file) and @sources.get(file) is some(source) {
    return @edited(file, source)
  }

  @rewind.files.get(file) else []
}

spec fn all_start_from(
  heard: [Command],
  sources: Map<FileName, Source>,
  turned: Map<FileName, List<u8>>,
) -> Bool {
  every file: FileName {
    if names(heard, file) { starts_from(file, sources, turned) }
  }
}

// Whether the draft has loaded a file, and as any turns have left it.
spec fn starts_from(
  file: FileName,
  sources: Map<FileName, Source>,
  turned: Map<FileName, List<u8>>,
) -> Bool {
  opaque
  sources.get(file) is some(source) and (not turned.has(file) or source.contents == turned[file])
}

spec fn Session.is_fresh(self, file: FileName) -> Bool {
  @rewind.files.has(file) or was_loaded(file, @sources.get(file)?.contents else [])
}

spec fn Session.has_fresh_turns(self) -> Bool {
  every file, contents in @rewind.originals { was_loaded(file, contents) }
}

spec fn Session.edited(self, file: FileName, source: Source) -> [u8] {
  document.written(source.layout, replayed(@draft.originals, @draft.done, file))
}

spec fn names(heard: [Command], file: FileName) -> Bool {
  any command in heard { file == source_of(command) or file == target_of(command) }
}

spec fn Session.is_record_of(self, file: FileName, record: Edited) -> Bool {
  @sources.get(file) is some(source)
    and record.contents == @edited(file, source)
    and record.leads_back_to(source.contents)
}

spec fn Session.is_as_loaded(self, file: FileName) -> Bool {
  @sources.get(file) is some(source) and source.contents == @edited(file, source)
}

spec fn has_copy(file: FileName, saved: [u8]) -> Bool {
  any Findings.copy_once(_, _, _, named, contents, _) returned _ {
    named == file and contents == saved
  }
}

spec fn was_loaded(file: FileName, contents: [u8]) -> Bool {
  any Workspace.original(_, asked) returned original { asked == file and original == contents }
}
