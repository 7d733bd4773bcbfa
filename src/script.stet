// What a script is made of.
import unicode

pub const page_width = 60

// The types of line. The margins are the usual ones, in columns of a ten-pitch typewriter.
pub table Kind | label: Str      | indent: Size | width: Size | is_upper_case: Bool {
  heading      | "Scene heading" | 0            | 60          | true
  action       | "Action"        | 0            | 60          | false
  speaker      | "Speaker"       | 22           | 38          | true
  direction    | "Direction"     | 16           | 25          | false
  speech       | "Speech"        | 10           | 35          | false
}

claim every kind: Kind { kind.indent + kind.width <= page_width }

// Whether this is one of the lines that go under a speaker's name.
pub fn Kind.is_under_name(self) -> Bool { self is :direction | :speech }

pub fn Kind.is_dialogue(self) -> Bool { self is :speaker | :direction | :speech }

// A line as it was typed. It's a whole paragraph, and may take several rows on the page.
// `chosen` is its type, if the writer has set that by hand.
pub data Line { text: Text, chosen: Kind? = none }

// Every line that had a chosen type has it still.
pub spec fn keeps_choices(before: [Line], after: [Line]) -> Bool {
  after.size == before.size and every index, line in before {
    if line.chosen is not none { after[index].chosen == line.chosen }
  }
}

// A line whose type has been decided. A blank one has the type that plain words there would get.
pub data Element { text: Text, kind: Kind }

pub fn Element.is_blank(self) -> Bool { is_blank(@text) }

pub fn Element.has_text_of(self, kind: Kind) -> Bool { @kind == kind and not @is_blank() }

pub fn is_blank(text: Str) -> Bool { unicode.trim(text).is_empty() }

// A place in a script. `offset` counts bytes from the start of the line.
pub data Position { line: Size, offset: Size }

pub Position is Ordered

pub const start = Position { line: 0, offset: 0 }

// What lies between two places in a script.
pub data Span { start: Position, end: Position }

// Returns `from` if its line has text, or else the start of the next line that does. If there's
// none, the result's line is `elements.size`.
pub fn skip_blank_lines(elements: [Element], from: Position) -> Position {
  claim result == from or (from.line < result.line <= elements.size and result.offset == 0)
  claim every line in from.line..result.line { elements[line].is_blank() }
  claim if result.line < elements.size { not elements[result.line].is_blank() }

  var at = from
  while at.line < elements.size and elements[at.line].is_blank() {
    at = Position { line: at.line + 1, offset: 0 }
  }

  at
}

// Splits text at LF, CR LF or CR, which is what terminals send in a paste. There's always one more
// piece than there are line breaks.
pub fn split_lines(text: Str) -> List<Text> {
  text.replace("\r\n", "\n").replace("\r", "\n").split('\n').map(piece => copy piece)
}

expect split_lines("a\r\nb\rc\n") == ["a", "b", "c", ""]
expect split_lines("") == [""]

// Changes one character at a time, unlike `unicode.upper`, so that the text keeps its width.
pub fn upper_case(text: Str) -> Text {
  var upper = ""
  for c in text.chars {
    upper.push_char(if unicode.is_letter(c) { unicode.upper_char(c) } else { c })
  }

  upper
}

test "no character changes its width in upper case" {
  for code in 0..0x20000 {
    c = Char.of(u32(code)) else continue
    expect unicode.display_width(upper_case("{c}")) == unicode.display_width("{c}")
  }
}
