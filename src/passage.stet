// A passage is a stretch of a script, with a piece for each line that it touches. These are the
// rules for what happens to chosen types when one takes the place of another.
import ./script { Kind, Line, Position, Span }

// Two lines can't be joined, because one would lose the type that was chosen for it.
pub data ChoicesDiffer {}

// If this part of a line is text of a chosen type, the line that it's in now has that type.
spec fn keeps_choice(part: Str, chosen: Kind?, now: Line) -> Bool {
  if chosen is not none and not script.is_blank(part) { now.chosen == chosen }
}

// All that came before the span is still there, and all that came after it now follows `end`.
pub spec fn keeps_outside(before: [Line], span: Span, after: [Line], end: Position) -> Bool {
  (first, last) = (before[span.start.line], before[span.end.line])
  (head, tail) = (first.text[..span.start.offset], last.text[span.end.offset..])
  span.start <= end
    and after[..span.start.line] == before[..span.start.line]
    and after[span.start.line].text.bytes[..span.start.offset] == head.bytes
    and keeps_choice(head, first.chosen, after[span.start.line])
    and keeps_choice(tail, last.chosen, after[end.line])
    and after[end.line].text.bytes[end.offset..] == tail.bytes
    and after[end.line + 1..] == before[span.end.line + 1..]
}

// The span has just these pieces, with their choices.
pub spec fn is_at(lines: [Line], span: Span, pieces: [Line]) -> Bool {
  span.start.line + pieces.size == span.end.line + 1 and every index, piece in pieces {
    line = lines[span.start.line + index]
    start = if index == 0 { span.start.offset } else { 0 }
    end = if index == pieces.size - 1 { span.end.offset } else { line.text.size }
    line.text.bytes[start..end] == piece.text.bytes and keeps_choice(piece.text, piece.chosen, line)
  }
}

// With these pieces in place of the span, one line would have text with two different choices.
pub spec fn would_clash(lines: [Line], span: Span, pieces: [Line]) -> Bool {
  (first, last) = (lines[span.start.line], lines[span.end.line])
  head = Line { ..first, text: first.text[..span.start.offset] }
  tail = Line { ..last, text: last.text[span.end.offset..] }
  clash(head, pieces[0])
    or clash(pieces[pieces.size - 1], tail)
    or (pieces.size == 1 and clash(head, tail))
}

spec fn clash(one: Line, other: Line) -> Bool {
  one.chosen != other.chosen
    and every line in [one, other] { line.chosen is not none and not script.is_blank(line.text) }
}

pub fn plain(text: Str) -> List<Line> {
  script.split_lines(text).map(piece => Line { text: piece })
}

pub fn is_empty(pieces: [Line]) -> Bool { pieces is [only] and only.text.is_empty() }

// Line breaks become spaces, and any at the end are dropped.
pub fn in_one_line(pieces: [Line]) -> Text {
  last = pieces.find_last_where(piece => not piece.text.is_empty()) else return ""
  pieces[..last + 1].map(piece => copy piece.text).join(" ")
}

// Returns the passage in this span. A line brings its choice along if none of its text is left out.
pub fn copied(lines: [Line], span: Span) -> List<Line> {
  claim if span.start <= span.end { is_at(lines, span, result) }

  var pieces = List<Line>()
  for index in span.start.line..span.end.line + 1 {
    Line { text, chosen } = lines[index]
    start = if index == span.start.line { span.start.offset } else { 0 }
    end = if index == span.end.line { span.end.offset } else { text.size }
    is_whole = script.is_blank(text[..start]) and script.is_blank(text[end..])
    pieces.push(Line { text: text[start..end], chosen: if is_whole { chosen } else { none } })
  }

  pieces
}

// Returns what the span's lines become once these pieces have taken its place.
pub fn replacement(lines: [Line], span: Span, pieces: [Line]) -> List<Line> {
  (head, tail) = remains(lines, span)
  last = pieces.size - 1
  if last == 0 { return [joined(head, pieces[0], tail)] }

  nothing = Line { text: "" }
  var replaced = copy pieces
  replaced[0] = joined(head, pieces[0], nothing)
  replaced[last] = joined(nothing, pieces[last], tail)
  replaced
}

// Returns what's left of the span's first line before it, and of its last line after it. A chosen
// type stays with the words that it was chosen for, and within one line it stays even without any.
fn remains(lines: [Line], span: Span) -> (Line, Line) {
  (first, last) = (lines[span.start.line], lines[span.end.line])
  (head, tail) = (first.text[..span.start.offset], last.text[span.end.offset..])
  tail_keeps_choice = not script.is_blank(tail)
  head_keeps_choice =
    not script.is_blank(head) or (span.start.line == span.end.line and not tail_keeps_choice)
  (
    Line { text: head, chosen: if head_keeps_choice { first.chosen } else { none } },
    Line { text: tail, chosen: if tail_keeps_choice { last.chosen } else { none } },
  )
}

fn joined(head: Line, piece: Line, tail: Line) -> Line {
  Line { text: head.text + piece.text + tail.text, chosen: landed_choice(head, piece, tail) }
}

// Returns the choice of the line in which a piece lands. As in any join, a choice that has text
// outranks one that has none.
fn landed_choice(head: Line, piece: Line, tail: Line) -> Kind? {
  around = joined_choice(head, tail)
  has_text_around = not script.is_blank(head.text) or not script.is_blank(tail.text)
  if script.is_blank(piece.text) {
    return if has_text_around { around } else { around else piece.chosen }
  }

  if piece.chosen is none { return around }
  if has_text_around and around is not none and around != piece.chosen { fail ChoicesDiffer {} }
  piece.chosen
}

// A blank line's choice goes when that line does.
pub fn joined_choice(upper: Line, lower: Line) -> Kind? {
  claim every line in [upper, lower] {
    if succeeds and line.chosen is not none and not script.is_blank(line.text) {
      result == line.chosen
    }
  }

  claim if fails {
    upper.chosen is some(one) and lower.chosen is some(other) and one != other
  }

  if script.is_blank(lower.text) { return upper.chosen }
  if script.is_blank(upper.text) or upper.chosen is none { return lower.chosen }
  if lower.chosen is not none and lower.chosen != upper.chosen { fail ChoicesDiffer {} }
  upper.chosen
}
