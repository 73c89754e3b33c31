// Splits a file's bytes into lines and joins them again, so that an edit leaves every other byte
// as it was.

// `text` has no line ending, and needn't be UTF-8.
pub data Line { text: List<u8>, had_crlf: Bool = false }

// Only in a file with mixed endings does each line keep the one that it had.
pub type Endings = lf | crlf | mixed

// What a file has apart from its lines.
pub data Layout { has_byte_order_mark: Bool, endings: Endings, lacks_last_ending: Bool }

pub data Document { layout: Layout, lines: List<Line> }

pub const byte_order_mark: [u8; 3] = [0xef, 0xbb, 0xbf]

// Returns the byte-order mark that a file starts with, or no bytes.
pub fn mark_of(contents: [u8]) -> [u8] {
  claim result.is_prefix_of(contents)

  contents[..if contents.starts_with(byte_order_mark) { byte_order_mark.size } else { 0 }]
}

pub fn parse(contents: [u8]) -> Document {
  claim written(result.layout, result.lines) == contents
  claim every line in result.lines { not line.text.has('\n') }

  has_byte_order_mark = contents.starts_with(byte_order_mark)
  var lines = List<Line>(), at = if has_byte_order_mark { byte_order_mark.size } else { 0 }
  while contents[at..].find('\n') is some(size) {
    invariant mark(has_byte_order_mark) + ended(:mixed, lines) == contents[..at]

    lines.push(ended_line(contents[at..at + size]))
    at += size + 1
  }

  endings = endings_of(lines)
  proof same_endings(endings, lines)
  lacks_last_ending = at < contents.size
  if lacks_last_ending { lines.push(Line { text: contents[at..] }) }
  Document { layout: Layout { has_byte_order_mark, endings, lacks_last_ending }, lines }
}

fn ended_line(before_lf: [u8]) -> Line {
  before_cr = before_lf.strip_suffix("\r")
  Line { text: before_cr else before_lf, had_crlf: before_cr is not none }
}

fn endings_of(lines: [Line]) -> Endings {
  if lines.all(line => not line.had_crlf) { return :lf }
  if lines.all(line => line.had_crlf) { :crlf } else { :mixed }
}

pub fn Layout.render(self, lines: [Line]) -> List<u8> {
  claim result == written(self, lines)

  var contents = List<u8>()
  if @has_byte_order_mark { contents.extend(byte_order_mark) }

  for index, line in lines {
    contents.extend(line.text)

    // A blank last line would vanish without its ending.
    if @lacks_last_ending and index == lines.size - 1 and not line.text.is_empty() { break }
    if @endings is :crlf or (@endings is :mixed and line.had_crlf) { contents.push('\r') }
    contents.push('\n')
  }

  contents
}

// The rest is only for the proofs.

// The bytes of a file that has these lines.
pub spec fn written(layout: Layout, lines: [Line]) -> [u8] {
  mark(layout.has_byte_order_mark)
    + if ends_open(layout, lines) {
      ended(layout.endings, lines[..lines.size - 1]) + lines[lines.size - 1].text
    } else {
      ended(layout.endings, lines)
    }
}

spec fn mark(is_there: Bool) -> [u8] {
  if is_there { [0xef, 0xbb, 0xbf] } else { [] }
}

spec fn ends_open(layout: Layout, lines: [Line]) -> Bool {
  layout.lacks_last_ending and lines.last() is some(line) and not line.text.is_empty()
}

spec fn ended(endings: Endings, lines: [Line]) -> [u8] {
  line = lines.last() else return []
  is_crlf = match endings {
    :lf => false
    :crlf => true
    :mixed => line.had_crlf
  }

  ended(endings, lines[..lines.size - 1]) + line.text + if is_crlf { ['\r', '\n'] } else { ['\n'] }
}

proof fn same_endings(endings: Endings, lines: [Line]) {
  require endings is :mixed or every line in lines { line.had_crlf == (endings is :crlf) }
  claim ended(endings, lines) == ended(:mixed, lines)
}
