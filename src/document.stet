// Splits a file's bytes into lines and joins them again, so that an edit leaves every other byte
// as it was.

// `text` has no line ending, and needn't be UTF-8.
pub data Line { text: List<u8>, had_crlf: Bool = false }

// Only in a file with mixed endings does each line keep the one that it had.
pub type Endings = lf | crlf | mixed

// What a file has apart from its lines.
pub data Layout { has_byte_order_mark: Bool, endings: Endings, lacks_last_ending: Bool }

pub data Document { layout: Layout, lines: List<Line> }

const byte_order_mark: [u8; 3] = [0xef, 0xbb, 0xbf]

pub fn parse(contents: [u8]) -> Document {
  has_byte_order_mark = contents.starts_with(byte_order_mark)
  var lines = List<Line>(), at = if has_byte_order_mark { byte_order_mark.size } else { 0 }
  while contents[at..].find('\n') is some(size) {
    lines.push(ended_line(contents[at..at + size]))
    at += size + 1
  }

  endings = endings_of(lines)
  lacks_last_ending = at < contents.size
  if lacks_last_ending { lines.push(Line { text: contents[at..] }) }
  Document { layout: Layout { has_byte_order_mark, endings, lacks_last_ending }, lines }
}

fn ended_line(before_lf: [u8]) -> Line {
  before_cr = before_lf.strip_suffix("\r")
  Line { text: before_cr else before_lf, had_crlf: before_cr is not none }
}

fn endings_of(lines: [Line]) -> Endings {
  if lines.all(line => not line.had_crlf) { return :lf }
  if lines.all(line => line.had_crlf) { :crlf } else { :mixed }
}

pub fn Layout.render(self, lines: [Line]) -> List<u8> {
  var contents = List<u8>()
  if @has_byte_order_mark { contents.extend(byte_order_mark) }

  for index, line in lines {
    contents.extend(line.text)

    // A blank last line would vanish without its ending.
    if @lacks_last_ending and index == lines.size - 1 and not line.text.is_empty() { break }
    if @endings is :crlf or (@endings is :mixed and line.had_crlf) { contents.push('\r') }
    contents.push('\n')
  }

  contents
}
