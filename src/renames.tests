// Someone renames a file while a guess edits it.
import file_details
import io
import server/scenarios { write_file }
import ./helpers { file_of, letters_in, say, start_listening, with_folder }
import ./pauses { at_each_file_operation }

with scenarios

// What takes the file's old path.
type Successor = nothing | link | file(letters: Text)

fn rename(from: Str, to: Str, successor: Successor) {
  folder = io.Folder.open_to_edit("w")
  if to.cut_last('/') is (parent, some(_)) { folder.make_folders(parent) }
  folder.rename(from, to)
  match successor {
    :nothing => {}
    :link => file_details.make_symlink_below(folder, from, "{"../".repeat(from.count("/"))}{to}")
    :file(letters) => folder.save(from, file_of(letters))
  }
}

test "a renamed file isn't edited twice, even if her words are now its exact path" {
  (name, from, to, successor): (Str, Str, Str, Successor) = each(
    ("dates dot py", "src/app/dates.py", "dates.py", :nothing),
    ("readme dot md", "README.md", "readme.md", :nothing),
    ("dates dot py", "src/dates.py", "lib/dates.py", :link),
    ("dates dot py", "src/dates.py", "Dates.py", :file("n")),
  )
  with_folder(() => {
    write_file("w/{from}", file_of("12345"))
    listener = start_listening()
    _ = say(listener, "partial open {name} then delete line 2")
    rename(from, to, successor)
    expect say(listener, "final open {name} then delete line 2") == """
      conflict: {from} may still hold part of a guess, and its earlier text is in .dictate/rescued/1/{from}
      refused: someone else changed the same part of {from}
      """
    expect letters_in(to) == "1345"
    expect say(listener, "final open {name} then delete line 1")
      == "did delete line 1 of {to}\nkept utterance 1"
  })
}

const old_path = "src/app/d"
const names: List<Text> = ["d", "D", "app/d", "src/app/d"]

test "however a file is renamed, changed and named again, it keeps the lines she never named" {
  set_time_limit(120s)
  (guessed, said) = (each(names), each(names))
  to = each("d", "D", "app/d", "lib/d", "src/app/D", "lib/src/app/d")
  successor: Successor = each(:nothing, :link, :file("n"), :file("12345"), :file("1345T"))
  (added, guesses_after) = (each("", "U"), each(0, 2))
  with_folder(() => {
    write_file("w/{old_path}", file_of("12345"))
    listener = start_listening()
    _ = say(listener, "partial open {guessed} then delete line 2")
    rename(old_path, to, successor)
    write_file("w/{to}", file_of("1345{added}"))
    for _ in 0..guesses_after { _ = say(listener, "partial open {said} then delete line 2") }
    _ = say(listener, "final open {said} then delete line 2")
    expect letters_in(to) == "1345{added}"
  })
}

test "the same words don't find a renamed file, however much it has changed" {
  with_folder(() => {
    listener = start_listening()
    _ = say(listener, "partial open b then delete line 1")
    rename("sub/b", "b", :nothing)
    write_file("w/b", file_of("TUV"))
    expect say(listener, "final open b then delete line 1")
      .ends_with("refused: someone else changed the same part of sub/b")
  })
}

test "a file that's renamed at any moment of the final is edited just once" {
  set_time_limit(120s)
  said = each("d", "D")
  at_each_file_operation((edit pause) => {
    write_file("w/{old_path}", file_of("12345"))
    listener = start_listening()
    _ = say(listener, "partial open d then delete line 2")
    (_, renamed) = pause.during(
      () => say(listener, "final open {said} then delete line 2"),
      () => rename(old_path, said, :nothing),
    )

    if renamed is not none { expect letters_in(said) == "1345" }
  })
}

test "an exact path to an unrelated file works, whatever they do to a guessed file of that name" {
  theirs: Str? = each(none, "T345", "1345T")
  with_folder(() => {
    write_file("w/sub/a", file_of("12345"))
    listener = start_listening()
    _ = say(listener, "partial open sub/a then delete line 2")
    if theirs is some(letters) {
      write_file("w/sub/a", file_of(letters))
    } else {
      io.remove("w/sub/a")
    }

    expect say(listener, "final open a then delete line 2").ends_with("kept utterance 1")
    expect letters_in("a") == "134"
  })
}

test "a file that the guess already names isn't taken for another, however alike they are" {
  with_folder(() => {
    write_file("w/sub/a", file_of("01234"))
    listener = start_listening()
    words = "open sub/a then delete line 1 then open a then delete line 4"
    _ = say(listener, "partial {words}")
    write_file("w/sub/a", file_of("1234T"))
    expect say(listener, "final {words}").ends_with("kept utterance 1")
    expect letters_in("a") == "123" and letters_in("sub/a") == "1234T"
  })
}

fn is_like(original: Str, shown: Str, found: Str) -> Bool {
  guess = Guess { original: file_of(original).bytes, shown: file_of(shown).bytes }
  looks_like(guess, file_of(found))
}

test "a file looks like a guess if it has half of its lines, and is less like the earlier text" {
  expect is_like("12345", "1345", each("1345", "13", "13TUVWXYZ"))
  expect not is_like("12345", "1345", each("", "1", "1TUV", "12345", "123"))
  expect is_like("123456", "13456", "134") and not is_like("123456", "13456", "13")
}
