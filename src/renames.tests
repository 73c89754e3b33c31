// Someone renames a file while a guess edits it.
import file_details
import io
import server/scenarios { write_file }
import ./helpers { file_of, letters_in, say, start_listening, with_folder }

with scenarios

// What takes the file's old path.
type Successor = nothing | link | file(letters: Text)

fn rename(from: Str, to: Str, successor: Successor) {
  folder = io.Folder.open_to_edit("w")
  if to.cut_last('/') is (parent, some(_)) { folder.make_folders(parent) }
  folder.rename(from, to)
  match successor {
    :nothing => {}
    :link => file_details.make_symlink_below(folder, from, "{"../".repeat(from.count("/"))}{to}")
    :file(letters) => folder.save(from, file_of(letters))
  }
}

test "a renamed file isn't edited twice, even if her words are now its exact path" {
  (name, from, to, successor): (Str, Str, Str, Successor) = each(
    ("dates dot py", "src/app/dates.py", "dates.py", :nothing),
    ("readme dot md", "README.md", "readme.md", :nothing),
    ("dates dot py", "src/dates.py", "lib/dates.py", :link),
    ("dates dot py", "src/dates.py", "Dates.py", :file("n")),
  )
  with_folder(() => {
    write_file("w/{from}", file_of("12345"))
    listener = start_listening()
    _ = say(listener, "partial open {name} then delete line 2")
    rename(from, to, successor)
    expect say(listener, "final open {name} then delete line 2") == """
      conflict: {from} may still hold part of a guess, and its earlier text is in .dictate/rescued/1/{from}
      refused: someone else changed the same part of {from}
      """
    expect letters_in(to) == "1345"
    expect say(listener, "final open {name} then delete line 1")
      == "did delete line 1 of {to}\nkept utterance 1"
  })
}
