// What an undo leaves when someone else's change touches her edits.
import server/scenarios { power_loss, read_file, run_command, write_file }
import ./helpers { file_of, files, say, start_listening, with_folder }

with scenarios

test "a moved line stays in its new file if they touch its old place" {
  is_crash = each(false, true)
  with_folder(() => {
    write_file("w/a", file_of("12345"))
    listener = start_listening()
    _ = say(listener, "partial open a then move line 3 to the end of sub/b")
    write_file("w/a", file_of("1T45"))
    if is_crash { power_loss() }
    replies = if is_crash { run_command("recover w").stdout } else { say(listener, "cancel") }

    expect files() == "1T45 xy3" and read_file("w/.dictate/rescued/1/a") == file_of("12345")
    if is_crash { return }
    expect replies.cut('\n').1
      == "conflict: did not undo move line 3 of a to go at the end of sub/b\ncanceled"
  })
}

type Number = Int where 1 <= it <= 6
type Extra = Int where 0 <= it <= 2

table File | path: Str | lines: Str {
  a        | "a"       | "123456789"
  b        | "sub/b"   | "rstuvwxyz"
  c        | "c"       | "cdefghijk"
}

type Order =
  | move(File, first: Number, Extra, to: File, after: Number)
  | delete(File, Number)
  | insert(File, after: Number)

type Orders = List<Order> where 1 <= it.size <= 5

fn spoken(order: Order) -> Text {
  match order {
    :move(file, first, extra, to, after) =>
      "open {file.path} then move lines {first} to {first + extra} after line {after} of {to.path}"
    :delete(file, line) => "open {file.path} then delete line {line}"
    :insert(file, after) => "open {file.path} then insert after line {after} n"
  }
}

fn File.letters(self) -> Text { (read_file("w/{@path}") else "").replace("\n", "") }

fn all_letters() -> Text { File.all.map(file => file.letters()).join(" ") }

test "whatever she moves and they rewrite, an undo takes no line out of all the files" (
  orders: Orders,
  is_crash: Bool,
) {
  set_time_limit(120s)
  (changed, at) = (each(File.all), each(0..7))
  with_folder(() => {
    for file in File.all { write_file("w/{file.path}", file_of(file.lines)) }
    listener = start_listening()
    _ = say(listener, "partial {orders.map(spoken).join(" then ")}")
    shown = changed.letters()
    if at >= shown.size { return }
    write_file("w/{changed.path}", file_of("{shown[..at]}T{shown[at + 1..]}"))
    before = all_letters()

    if is_crash { power_loss() }
    _ = if is_crash { run_command("recover w").stdout } else { say(listener, "cancel") }
    after = all_letters()
    expect before.bytes.filter(line => line != 'n' and not after.has(line)).utf8_lossy() == ""
  })
}
