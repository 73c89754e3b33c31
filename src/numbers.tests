// Returns the number, and the words that are left.
fn split_number(text: Str) -> (Int, Text)? {
  words = text.words().map(word => copy word)
  number = try read(words)
  (number.value, words[number.word_count..].join(" "))
}

test split_number {
  "42 one"                              => (42, "one")
  "seven eight"                         => (7, "eight")
  "nineteen"                            => (19, "")
  "twenty"                              => (20, "")
  "twenty three"                        => (23, "")
  "twenty-three four"                   => (23, "four")
  "ninety ten"                          => (90, "ten")
  "one hundred and five"                => (105, "")
  "one hundred and more"                => (100, "and more")
  "twelve hundred fifty"                => (1250, "")
  "two thousand and one"                => (2001, "")
  "three million forty thousand twelve" => (3_040_012, "")
  "hundred"                             => none
  "one-way"                             => none
  "-3"                                  => none
  "99999999999999999999"                => none
  ""                                    => none
}
