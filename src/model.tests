// Compares the whole program with a model that only ever hears final transcripts.
import server/scenarios { power_loss }
import ./helpers { files, say, start_listening, with_folder }

type Number = Int where 1 <= it <= 4
type Count = Int where 1 <= it <= 2

table File | spoken: Str {
  a        | "a"
  b        | "sub slash b"
}

table Letter | text: Str {
  p          | "p"
  q          | "q"
}

type Order =
  | open(File)
  | insert(before: Number, Letter)
  | append(Letter)
  | delete(first: Number, Count)
  | move(first: Number, Count, after: Number, File)

type Orders = List<Order> where it.size <= 3

// A guess keeps some of the previous one's commands, and goes on with others.
type Step = partial(kept: Count, Orders) | final(kept: Count, Orders) | cancel | kill | cut_power
type Steps = List<Step> where it.size <= 10

fn spoken(order: Order) -> Text {
  match order {
    :open(file) => "open {file.spoken}"
    :insert(line, letter) => "insert before line {line} {letter.text}"
    :append(letter) => "insert at the end {letter.text}"
    :delete(first, count) => "delete lines {first} to {first + count - 1}"
    :move(first, count, after, file) =>
      "move lines {first} to {first + count - 1} after line {after} in {file.spoken}"
  }
}

// Each byte stands for a line.
data Model { lines: List<List<u8>> = [copy "1234".bytes, copy "xy".bytes], open: File = :a }

fn Model.text(self) -> Text { @lines.map(each => each.utf8_lossy()).join(" ") }

// Returns false, and changes nothing, if the order names a line that it can't.
fn Model.follow(edit self, order: Order) -> Bool {
  here = Int(@open)
  size = @lines[here].size
  match order {
    :open(file) => @open = file
    :insert(line, letter) => {
      if line > size { return false }
      @lines[here].insert(line - 1, letter.text[0])
    }
    :append(letter) => @lines[here].push(letter.text[0])
    :delete(first, count) => {
      if first + count - 1 > size { return false }
      for _ in 0..count { @lines[here].remove(first - 1) }
    }
    :move(first, count, after, file) => {
      if first + count - 1 > size or after > @lines[Int(file)].size { return false }
      if file == @open and first <= after and after < first + count - 1 { return false }

      // The lines leave holes behind, so that no number changes until the end.
      for index in 0..count {
        source = first - 1 + index + if file == @open and after < first { index } else { 0 }
        line = replace(edit @lines[here][source], 0)
        @lines[Int(file)].insert(after + index, line)
      }

      @lines[here].retain(line => line != 0)
    }
  }

  true
}

fn Model.follow_all(edit self, orders: [Order]) -> Bool {
  for order in orders {
    if not @follow(order) { return false }
  }

  true
}

test "the files follow each guess, and end as if only the final transcripts had been heard" (
  steps: Steps,
) with scenarios {
  set_time_limit(120s)
  with_folder(() => {
    var listener = start_listening(), kept = Model {}, guess = List<Order>()
    _ = say(listener, "final open a")
    for step in steps {
      var expected = kept
      match step {
        :partial(count, orders) | :final(count, orders) => {
          guess = guess.first_items(count) + orders
          is_whole = expected.follow_all(guess)
          kind = if step is :final(_, _) { "final" } else { "partial" }
          reply = say(listener, "{kind} {guess.map(spoken).join(" then ")}")
          if kind == "final" {
            expect reply.contains("kept utterance") == (is_whole and not guess.is_empty())
            if is_whole { kept = expected } else { expected = kept }
          }
        }
        :cancel => _ = say(listener, "cancel")
        :kill | :cut_power => {
          if step is :kill { listener.signal(:kill) } else { power_loss() }
          _ = listener.wait_for_exit(1m)
          listener = start_listening()
        }
      }

      expect files() == expected.text()
      if step is not :partial(_, _) { guess.clear() }
    }
  })
}
