// A script's file is plain text, as it was typed. A line whose type was chosen by hand begins with
// a tag, such as "[speech] ".
import ./script { Kind, Line }

const byte_order_mark = "\u{feff}"

// Goes before an ordinary line that would otherwise be misread.
const automatic_tag = "[auto] "

table tag(kind: Kind) -> Str {
  :heading   => "[heading] "
  :action    => "[action] "
  :speaker   => "[speaker] "
  :direction => "[direction] "
  :speech    => "[speech] "
}

pub fn encode(lines: [Line]) -> Text {
  var text = ""
  for line in lines { text.add(encode_line(line) + "\n") }
  text
}

pub fn decode(text: Str) -> List<Line> {
  var pieces = script.split_lines(without_leading_marks(text))
  if pieces.last() == "" { _ = pieces.pop() }
  pieces.map(piece => decode_line(piece))
}

// Joining files can put a byte order mark at the start of any line, or several if a file was empty.
fn without_leading_marks(text: Str) -> Text {
  var kept = ""
  for piece in text.split_text(byte_order_mark) {
    is_at_line_start = kept.bytes.last() is none | some('\n' | '\r')
    if not is_at_line_start { kept.add(byte_order_mark) }
    kept.add(piece)
  }

  kept
}

fn encode_line(line: Line) -> Text {
  if line.chosen is some(kind) { return tag(kind) + line.text }
  is_misread = decode_line(line.text) != line or line.text.starts_with(byte_order_mark)
  if is_misread { automatic_tag + line.text } else { line.text }
}

pub proof fn line_reads_back(line: Line) { claim decode_line(encode_line(line)) == line }

fn decode_line(text: Str) -> Line {
  for kind in Kind.all {
    if text.strip_prefix(tag(kind)) is some(rest) { return Line { text: rest, chosen: kind } }
  }

  Line { text: text.trim_prefix(automatic_tag) }
}
