// Compares the whole program with a model that only ever hears final transcripts.
import io
import server/scenarios { HostProcess, power_loss, read_file, write_file }
import ./helpers { kill, say, start_listening, with_folder }
import ./tracked { Patch, Tracked }

type Number = Int where 1 <= it <= 4
type Count = Int where 1 <= it <= 2

table File | spoken: Str   | name_in_folder: Str {
  a        | "a"           | "a"
  b        | "sub slash b" | "sub/b"
}

table Letter | text: Str | spoken: Str {
  p          | "p"       | "p"
  q          | "q"       | "q"
  blank      | "_"       | ""
}

data Format { has_mark: Bool, is_crlf: Bool, lacks_last_ending: Bool }

const mark = "\u{feff}"

fn Format.of(contents: Str) -> Format {
  Format {
    has_mark: contents.starts_with(mark),
    is_crlf: contents.contains("\r\n"),
    lacks_last_ending: not contents.trim_prefix(mark).is_empty() and not contents.ends_with("\n"),
  }
}

// Each letter stands for a line, and _ for a blank one.
fn Format.lines(self, letters: Str) -> List<Text> {
  ending = if @is_crlf { "\r\n" } else { "\n" }
  List.filled_by(letters.size, index => {
    text = letters[index..index + 1].replace("_", "")
    is_ended = not @lacks_last_ending or index < letters.size - 1 or text.is_empty()
    "{if @has_mark and index == 0 { mark } else { "" }}{text}{if is_ended { ending } else { "" }}"
  })
}

fn Format.contents(self, letters: Str) -> Text {
  if @has_mark and letters.is_empty() { mark } else { @lines(letters).join("") }
}

type Order =
  | open(File)
  | insert(before: Number, Letter)
  | append(Letter)
  | delete(first: Number, Count)
  | move(first: Number, Count, after: Number, File)

type Orders = List<Order> where it.size <= 3

// Keeps some of the previous guess's commands and goes on with others. The last may be cut short.
data Transcript { kept: Count, orders: Orders, last_words: WordCount? }
type WordCount = Int where 1 <= it <= 11

// Someone else saves a change to one line. A stale editor has the file from before the utterance.
data Save { file: File, change: Change, at: u8, is_stale: Bool }
type Change = insert | delete | rewrite
type Saves = List<Save> where it.size <= 2

type Event = partial(Transcript) | final(Transcript) | cancel | kill | cut_power
data Step { saves_before: Saves, event: Event }
type Steps = List<Step> where it.size <= 10

fn spoken(order: Order) -> Text {
  match order {
    :open(file) => "open {file.spoken}"
    :insert(line, letter) => "insert before line {line} {letter.spoken}"
    :append(letter) => "insert at the end {letter.spoken}"
    :delete(first, count) => "delete lines {first} to {first + count - 1}"
    :move(first, count, after, file) =>
      "move lines {first} to {first + count - 1} after line {after} in {file.spoken}"
  }
}

// What the first words of an order ask for, if they make one by themselves.
fn cut_short(order: Order, word_count: Int, open: File) -> Order? {
  if word_count >= spoken(order).words().count() { return order }
  match (order, word_count) {
    (:insert(line, _), 4) => :insert(line, :blank)
    (:append(_), 4) => :append(:blank)
    (:delete(first, _), 3) => :delete(first, 1)
    (:move(first, count, after, _), 8) => :move(first, count, after, open)
    else => none
  }
}

data ModelFile {
  format: Format,
  lines: Tracked,
  is_stale: Bool = false,
  guessed: List<Text> = [],   // the lines of each version that had edits of this utterance
  first_original: Text = "",  // what the first of those was made from
}

fn ModelFile.new(name: File, format: Format, letters: Str) -> ModelFile {
  // A file that has no line ending left can't say what kind it had.
  ModelFile {
    format: Format.of(format.contents(letters)),
    lines: Tracked(letters, first_id: 1000 * Int(name)),
  }
}

// A stale editor's lines have these two the other way round.
fn ModelFile.original(self) -> Text {
  if @is_stale { @lines.shown() } else { @lines.original() }
}

fn ModelFile.shown(self) -> Text {
  if @is_stale { @lines.original() } else { @lines.shown() }
}

fn ModelFile.size(self) -> Size { @lines.letters().size }

fn ModelFile.contents(self) -> Text { @format.contents(@lines.letters()) }

// Returns none for a save that the program could read in more than one way. merge.tests has those.
fn ModelFile.saved(self, save: Save, letter: u8) -> ModelFile? {
  if has_repeats(@lines.letters()) or has_repeats(@lines.without_hers()) { return none }
  turns_stale = save.is_stale and not @is_stale and @lines.places_changed() == 0
  var lines = if turns_stale { @lines.unseen() } else { copy @lines }
  before = lines.letters()
  if before.is_empty() { return none }
  at = Int(save.at) % (before.size + if save.change is :insert { 1 } else { 0 })
  if save.change is not :insert { lines.remove(at) }
  if save.change is not :delete { lines.add(at, letter) }

  after = lines.letters()
  is_stale = @is_stale or turns_stale
  if lines.has_collision() and (is_stale or after == lines.without_hers()) { return none }
  ModelFile { ..self, lines, is_stale }
}

// If they delete an unended last line below a blank one, what they save has a last ending.
fn ModelFile.their_format(self) -> Format {
  was_unended = Format.of(@format.contents(@lines.shown())).lacks_last_ending
  if was_unended and @contents().ends_with("\n") {
    Format { ..@format, lacks_last_ending: false }
  } else {
    @format
  }
}

fn has_repeats(letters: Str) -> Bool { Set.of(letters.bytes).size < letters.size }

data Model {
  files: List<ModelFile>,
  open: File = :a,
  guess: List<Order> = [],
  done: List<Order> = [],
  handled: List<List<Int>> = [],  // the lines that each edit in `done` cut or pasted
  undone_count: Size = 0,         // how many edits were wholly undone in the last conflict
  their_next_letter: u8 = 'A',
  in_conflict: List<File> = [],
  rescued: List<Text> = [],         // each copy's name and contents
  merged: List<(File, Text)> = [],  // each save that had edits of hers to take out
}

fn Model.save(edit self, save: Save) {
  @files[Int(save.file)] = @files[Int(save.file)].saved(save, @their_next_letter) else return
  @their_next_letter += 1
  write_file("w/{save.file.name_in_folder}", @files[Int(save.file)].contents())
}

fn Model.current_file(self) -> File {
  if @done.last_where(order => order is :open(_)) is some(:open(file)) { file } else { @open }
}

// Returns false, and changes nothing, if the order names a line or a file that it can't.
fn Model.follow(edit self, order: Order) -> Bool {
  here = Int(@current_file())
  if order is not :open(_) and @in_conflict.has(@current_file()) { return false }
  if order is :open(named) | :move(_, _, _, named) and @in_conflict.has(named) { return false }
  (size, new_id) = (@files[here].size(), -2 - @done.size)
  match order {
    :open(_) => {}
    :insert(line, letter) => {
      if line > size { return false }
      @files[here].lines.insert(line - 1, letter.text[0], new_id)
      @handled.push([new_id])
    }
    :append(letter) => {
      @files[here].lines.insert(size, letter.text[0], new_id)
      @handled.push([new_id])
    }
    :delete(first, count) => {
      if first + count - 1 > size { return false }
      @handled.push(@files[here].lines.cut(first - 1, count).map(line => line.id))
    }
    :move(first, count, after, file) => {
      if first + count - 1 > size or after > @files[Int(file)].size() { return false }
      is_downward = Int(file) == here and first <= after
      if is_downward and after < first + count - 1 { return false }
      moved = @files[here].lines.cut(first - 1, count)
      @files[Int(file)].lines.paste(if is_downward { after - count } else { after }, moved)
      @handled.push(moved.map(line => line.id))
    }
  }

  @done.push(order)
  true
}

// How many lines have to be removed or added to turn the file into another version.
fn ModelFile.distance_to(self, version: Str) -> Int {
  var row = List.filled_by(version.size + 1, count => Int(count))
  for line in @lines.letters().bytes {
    var next: List<Int> = [row[0] + 1]
    for at, other in version.bytes {
      next.push(if line == other { row[at] } else { min(row[at + 1], next[at]) + 1 })
    }

    row = next
  }

  row[version.size]
}

fn ModelFile.from_original(self) -> Int { @distance_to(@original()) }

fn ModelFile.from_shown(self) -> Int { @distance_to(@shown()) }

fn ModelFile.remember(edit self, version: Text) {
  if @guessed.is_empty() { @first_original = @original() }
  @guessed.retain(each => each != version)
  @guessed = @guessed.last_items(8) + [version]
}

fn ModelFile.is_like_earlier_guess(self) -> Bool {
  if @guessed.is_empty() { return false }
  nearest = min(@distance_to(@first_original), min(@from_original(), @from_shown()))
  earlier_count = @guessed.size - if @shown() == @original() { 0 } else { 1 }
  @guessed[..earlier_count].any(version => @distance_to(version) < nearest)
}

// A save that's more like the original is read as a change to that, so nothing is undone in it.
fn ModelFile.touched(self) -> List<Patch> {
  if @is_like_earlier_guess() { return @lines.patches() }
  if not @lines.has_collision() { return [] }
  @lines.patches().filter(patch => @lines.is_touched(patch) or @from_original() < @from_shown())
}

fn ModelFile.is_conflict(self) -> Bool { @is_like_earlier_guess() or not @touched().is_empty() }

// Returns the edits that stay in each file: those that they touched, and those that hold a line
// whose old place is in one that stays.
fn Model.left(self) -> List<List<Patch>> {
  var left = @files.map(file => if file.is_stale { List<Patch>() } else { file.touched() })
  loop {
    count = left.sum(patches => patches.size)
    missing = left.flat_map(patches => patches.flat_map(patch => patch.ids(:cut)))
    for index, file in @files {
      if file.is_stale { continue }
      for patch in file.lines.patches() {
        if patch.ids(:pasted).any(id => missing.has(id)) { left[index].push_unique(patch) }
      }
    }

    if left.sum(patches => patches.size) == count { return left }
  }
}

fn is_only_moved_lines(patch: Patch) -> Bool {
  pasted = patch.ids(:pasted)
  pasted.all(id => id >= 0) and patch.ids(:cut).all(id => pasted.has(id))
}

fn Model.undo(edit self) {
  all_left = @left()
  ids_left =
    all_left.flat_map(patches => patches.flat_map(patch => patch.lines.map(line => line.id)))
  if @files.any(file => file.is_conflict()) {
    @undone_count = @handled.count(ids => not ids.any(id => ids_left.has(id)))
  }

  for index, left in all_left {
    name = File.all[index]
    edit file = @files[index]
    if file.is_conflict() or not left.is_empty() { @in_conflict.push(name) }
    if file.is_conflict() or not left.all(is_only_moved_lines) {
      @rescued.push("{name.name_in_folder}: {file.format.contents(file.original())}")
    }

    undone = if file.is_stale { file.lines.letters() } else { file.lines.leaving(left) }
    if file.lines.places_changed() > 0 and undone != file.lines.letters() {
      @merged.push((name, file.contents()))
    }

    fresh = ModelFile(name, file.their_format(), undone)
    file = ModelFile { ..fresh, guessed: file.guessed, first_original: file.first_original }
  }

  @done.clear()
  @handled.clear()
}

fn Model.end_utterance(edit self) {
  @undo()
  @guess.clear()
  @in_conflict.clear()
  for edit file in @files { file.guessed.clear() }
}

fn Model.keep(edit self) {
  for index, edit file in @files {
    file = ModelFile(File.all[index], file.format, file.lines.letters())
  }

  @open = @current_file()
}

// Follows a transcript from its start, as far as it can. Returns its words, and whether that was
// all.
fn Model.hear(edit self, transcript: Transcript) -> (Text, Bool) {
  before = copy @files
  @undo()
  @guess = @guess.first_items(transcript.kept) + transcript.orders
  var clauses = List<Text>(), is_whole = true
  for index, order in copy @guess {
    clause = spoken(order)
    words = clause.words().list()
    word_count = if index == @guess.size - 1 {
      transcript.last_words else words.size
    } else {
      words.size
    }

    clauses.push(words.first_items(word_count).join(" "))
    is_whole =
      is_whole and cut_short(order, word_count, @current_file()) is some(heard) and @follow(heard)
  }

  for index, edit file in @files {
    file.lines.show()
    found = before[index]
    if file.contents() == found.contents() { continue }
    if found.lines.letters() != file.original() { file.remember(found.lines.letters()) }

    if file.shown() != file.original() { file.remember(file.shown()) }
  }

  (clauses.join(" then "), is_whole)
}

fn take_step(edit listener: HostProcess, edit model: Model, step: Step) {
  for save in step.saves_before { model.save(save) }
  match step.event {
    :partial(transcript) => {
      (words, is_whole) = model.hear(transcript)
      reply = say(listener, "partial {words}")
      expect reply.contains("showing {model.done.count(order => order is not :open(_))} edit")
      expect reply.contains("waiting") == not is_whole
      return
    }
    :final(transcript) => {
      (words, is_whole) = model.hear(transcript)
      reply = say(listener, "final {words}")
      expect reply.contains("kept utterance") == (is_whole and not words.is_empty())
      if is_whole { model.keep() }
    }
    :cancel => _ = say(listener, "cancel")
    :kill | :cut_power => {
      if step.event is :kill { kill(listener) } else { power_loss() }
      listener = start_listening()
    }
  }

  model.end_utterance()
}

// Nothing that a conflict left is called undone.
fn expect_no_false_undo(printed: Str, new_copies: [Text], most_undone: Int) {
  for rescued in new_copies {
    expect printed.contains("conflict: {rescued.cut(':').0} may still hold")
    expect not printed.contains("unfinished and undone:")
    expect printed.lines().count(line => line.starts_with("undid ")) <= most_undone
  }
}

// Each save that was merged is reported once, before anything else, and the latest is in the copy.
fn expect_merged_copies(printed: Str, merged: [(File, Text)], reported_before: Size) {
  reports =
    printed.lines().first_items(merged.size - reported_before).map(line => copy line).sorted()
  expect printed.count("merged:") == reports.size
  expect reports == merged[reported_before..].map(((file, _)) => {
    name = file.name_in_folder
    "merged: someone else changed {name}, and what they saved is in .dictate/merged/{name}"
  })

  for file in File.all {
    expect read_file("w/.dictate/merged/{file.name_in_folder}")
      == merged.last_where(save => save.0 == file)?.1
  }
}

fn rescued_copies() -> List<Text> {
  folder = io.Folder.open_to_read("w/.dictate")
  if not folder.exists("rescued") { return [] }
  folder.walk("rescued", _ => true).filter(entry => entry.stat.kind is :file).map(entry => {
    "{entry.name.cut('/').1 else ""}: {folder.read("rescued/{entry.name}").utf8_lossy()}"
  })
}

test "the files follow each guess, and end as if only finals and their saves had happened" (
  formats: (Format, Format),
  steps: Steps,
) with scenarios {
  set_time_limit(120s)
  expect_model(formats, steps)
}

const plain = Format { has_mark: false, is_crlf: false, lacks_last_ending: false }

fn guess_step(orders: Orders) -> Step {
  Step { saves_before: [], event: :partial(Transcript { kept: 1, orders, last_words: none }) }
}

test "a last line ending that their save has stays" with scenarios {
  save = Save { file: :a, change: :delete, at: 4, is_stale: false }
  expect_model((Format { ..plain, lacks_last_ending: true }, plain), [
    guess_step([:insert(4, :blank)]),
    Step { saves_before: [save], event: :cancel },
  ])
}

test "a line beside her first, in a file that had only a byte-order mark, is no conflict"
    with scenarios {
  emptying = Transcript { kept: 1, orders: [:delete(1, 2), :delete(1, 2)], last_words: none }
  save = Save { file: :a, change: :insert, at: 1, is_stale: false }
  expect_model((Format { ..plain, has_mark: true }, plain), [
    Step { saves_before: [], event: :final(emptying) },
    guess_step([:append(:p)]),
    Step { saves_before: [save], event: :cancel },
  ])
}

fn expect_model(formats: (Format, Format), steps: [Step]) {
  with_folder(() => {
    var model = Model { files: [ModelFile(:a, formats.0, "1234"), ModelFile(:b, formats.1, "xy")] }
    for file in File.all {
      write_file("w/{file.name_in_folder}", model.files[Int(file)].contents())
    }

    var listener = start_listening()
    _ = say(listener, "final open a")
    for step in steps {
      (printed, copies) = (listener.stdout().size, model.rescued.size)
      merges = model.merged.size
      take_step(edit listener, edit model, step)
      since = if step.event is :kill | :cut_power { 0 } else { printed }
      expect_no_false_undo(listener.stdout()[since..], model.rescued[copies..], model.undone_count)
      expect_merged_copies(listener.stdout()[since..], model.merged, merges)
      for file in File.all {
        expect read_file("w/{file.name_in_folder}") == model.files[Int(file)].contents()
      }

      expect rescued_copies().sorted() == model.rescued.sorted()
    }
  })
}

// A model of steps, which keeps all the files as they were before and after each.
data Snapshots { number: Size, before: List<ModelFile>, after: List<ModelFile> }

data Past {
  model: Model,
  kept_count: Size,
  done: List<Snapshots> = [],
  scratched: List<Snapshots> = [],
}

type Direction = scratch | redo
type Directions = List<Direction> where it.size <= 3
type Ending = keep | revise | cancel | kill | cut_power
data Utterance { directions: Directions, orders: Orders, ending: Ending }
type Utterances = List<Utterance> where it.size <= 10

fn contents_of(files: [ModelFile]) -> List<Text> { files.map(file => file.contents()) }

// Keeps as much of an utterance as can be followed, and returns whether that was all.
fn Past.follow(edit self, utterance: Utterance) -> Bool {
  for direction in utterance.directions {
    if direction is :scratch {
      step = @done.pop() else return false
      @model.files = step.before
      @scratched.push(step)
    } else {
      step = @scratched.pop() else return false
      @model.files = step.after
      @done.push(step)
    }
  }

  before = copy @model.files
  is_whole = utterance.orders.all(order => @model.follow(order))
  @model.keep()
  @model.end_utterance()
  @kept_count += 1
  if contents_of(before) != contents_of(@model.files) {
    @done = @done.last_items(19) + [Snapshots { number: @kept_count, before, after: @model.files }]
    @scratched.clear()
  }

  is_whole
}

fn Past.expect_files(self) {
  expect File.all.map(file => read_file("w/{file.name_in_folder}") else "missing")
    == contents_of(@model.files)
}

fn Past.expect_recap(self, recap: Str) {
  var next = List<Text>()
  if @done.last() is some(step) and step.number != @kept_count {
    next.push("next scratch: utterance {step.number}")
  }

  if @scratched.last() is some(step) { next.push("next redo: utterance {step.number}") }
  expect recap.lines().filter(line => line.starts_with("next")).map(line => copy line.cut(',').0)
    == next
}

fn utter(edit listener: HostProcess, edit past: Past, utterance: Utterance) {
  clauses =
    utterance.directions.map(direction => "{direction.name} that") + utterance.orders.map(spoken)
  words = "open {past.model.open.spoken} then {clauses.join(" then ")}"
  var guessed = copy past
  is_whole = guessed.follow(utterance)
  if utterance.ending is :keep {
    expect say(listener, "final {words}").contains("kept utterance") == is_whole
    if is_whole { past = guessed }
  } else {
    expect say(listener, "partial {words}").contains("waiting") == not is_whole
    guessed.expect_files()
  }

  match utterance.ending {
    :keep => {}
    :revise => return
    :cancel => _ = say(listener, "cancel")
    :kill | :cut_power => {
      if utterance.ending is :kill { kill(listener) } else { power_loss() }
      listener = start_listening()
      past.expect_recap(listener.stdout())
    }
  }

  past.expect_files()
}

test "a scratch gives exactly the earlier bytes, and a redo the later ones" (
  formats: (Format, Format),
  first_steps: (Orders, Orders, Orders),
  utterances: Utterances,
) with scenarios {
  set_time_limit(120s)
  with_folder(() => {
    files: List<ModelFile> = [ModelFile(:a, formats.0, "1p3p5"), ModelFile(:b, formats.1, "xy")]
    for file in File.all {
      write_file("w/{file.name_in_folder}", files[Int(file)].contents())
    }

    var listener = start_listening(), past = Past { model: Model { files }, kept_count: 0 }
    for orders in [first_steps.0, first_steps.1, first_steps.2] {
      utter(edit listener, edit past, Utterance { directions: [], orders, ending: :keep })
    }

    for utterance in utterances { utter(edit listener, edit past, utterance) }
    for direction in Direction.all {
      for _ in 0..=past.done.size + past.scratched.size {
        utter(edit listener, edit past, Utterance {
          directions: [direction],
          orders: [],
          ending: :keep,
        })
      }
    }

    expect not io.exists("w/.dictate/merged") and not io.exists("w/.dictate/rescued")
  })
}
