// Reads a number as a recognizer writes it, in digits or in English words.

// A number, and how many words it took.
pub data Spoken { value: Int, word_count: Size }

const ones: List<Text> = [
  "one", "two", "three", "four", "five", "six", "seven", "eight", "nine", "ten", "eleven", "twelve",
  "thirteen", "fourteen", "fifteen", "sixteen", "seventeen", "eighteen", "nineteen",
]

const tens: List<Text> = [
  "twenty", "thirty", "forty", "fifty", "sixty", "seventy", "eighty", "ninety",
]

table Scale | factor: Int | smaller: Scale? {
  hundred   | 100         | none
  thousand  | 1000        | :hundred
  million   | 1_000_000   | :thousand
}

// Reads the longest number that the words begin with. They have to be in lower case.
pub fn read(words: [Text]) -> Spoken? {
  first = try words.first()
  if first.parse_digits(10) is some(value) { return Spoken { value, word_count: 1 } }
  read_scaled(words, :million)
}

// Reads a number whose largest word is at most `largest`, as in "two hundred and five".
fn read_scaled(words: [Text], largest: Scale?) -> Spoken? {
  scale = largest else return read_below_hundred(words)
  head = try read_scaled(words, scale.smaller)
  if words.get(head.word_count) != scale.name { return head }

  whole = Spoken { value: head.value * scale.factor, word_count: head.word_count + 1 }
  rest_at = whole.word_count + if words.get(whole.word_count) == "and" { 1 } else { 0 }
  rest = read_scaled(words[rest_at..], scale.smaller) else return whole
  Spoken { value: whole.value + rest.value, word_count: rest_at + rest.word_count }
}

fn read_below_hundred(words: [Text]) -> Spoken? {
  (first, after_hyphen) = (try words.first()).cut('-')
  if after_hyphen is some(second) {
    return Spoken { value: (try tens_value(first)) + (try digit_value(second)), word_count: 1 }
  }

  if ones.find(first) is some(index) { return Spoken { value: index + 1, word_count: 1 } }
  value = try tens_value(first)
  if words.get(1) is some(second) and digit_value(second) is some(digit) {
    return Spoken { value: value + digit, word_count: 2 }
  }

  Spoken { value, word_count: 1 }
}

fn tens_value(word: Str) -> Int? { tens.find(word).map(index => (index + 2) * 10) }

fn digit_value(word: Str) -> Int? { ones[..9].find(word).map(index => index + 1) }
