// Splits a file's bytes into lines and joins them again, so that an edit leaves every other byte
// as it was.

// A line without its ending. It needn't be UTF-8.
pub type Line = List<u8>

// What a file has apart from its lines.
pub data Layout {
  has_byte_order_mark: Bool,
  // Every line ending is CR LF. In a file with mixed endings, each CR stays a part of its line.
  uses_crlf: Bool,
  lacks_last_ending: Bool,
}

pub data Document { layout: Layout, lines: List<Line> }

const byte_order_mark: [u8; 3] = [0xef, 0xbb, 0xbf]

pub fn parse(contents: [u8]) -> Document {
  after_mark = contents.strip_prefix(byte_order_mark)
  var lines = (after_mark else contents).split('\n').map(line => copy line)
  unended = lines.pop() else panic("a split has at least one part")

  uses_crlf = not lines.is_empty() and lines.all(line => line.ends_with("\r"))
  if uses_crlf {
    for edit line in lines { line.pop() }
  }

  lacks_last_ending = not unended.is_empty()
  if lacks_last_ending { lines.push(unended) }

  layout = Layout { has_byte_order_mark: after_mark is not none, uses_crlf, lacks_last_ending }
  Document { layout, lines }
}

pub fn Layout.render(self, lines: [Line]) -> List<u8> {
  var contents = List<u8>()
  if @has_byte_order_mark { contents.extend(byte_order_mark) }

  for index, line in lines {
    contents.extend(line)

    // A blank last line would vanish without its ending.
    if @lacks_last_ending and index == lines.size - 1 and not line.is_empty() { break }
    contents.extend(if @uses_crlf { "\r\n" } else { "\n" })
  }

  contents
}
