// Sets a script's lines in rows, within the margins of their types.
import unicode
import ./page_rules
import ./script { Element, Kind, Position, Span }
import ./wrap

pub type Content =
  | text(Kind)
  | blank  // a blank line of the script
  | gap    // the space above a line, where the writer left none

// The part of a line from `start` to `end`, in bytes.
pub data Row { line: Size, start: Size, end: Size, content: Content }

pub fn Row.position(self) -> Position { Position { line: @line, offset: @start } }

// Returns where the text after this row begins.
pub fn Row.next(self, elements: [Element]) -> Position {
  if @end < elements[@line].text.size { return Position { line: @line, offset: @end } }
  Position { line: @line + 1, offset: 0 }
}

// Returns the rows from `start` on, until there are `limit` or the script ends.
pub fn flow(elements: [Element], start: Position, limit: Size) -> List<Row> {
  proved require start.line < elements.size and start.offset <= elements[start.line].text.size
  proved require limit > 0 and not elements[start.line].is_blank()
  claim 0 < result.size <= limit and page_rules.takes_all_room(elements, result, limit)
  claim result[0].position() == start and result[0].content is :text(_)

  var rows = List<Row>(), at = start
  while rows.size < limit and at.line < elements.size {
    invariant at == if rows.last() is some(last) { last.next(elements) } else { start }
    invariant if rows.size > 0 { rows[0].position() == start and rows[0].content is :text(_) }

    above = if at.offset == 0 and rows.last()?.content is some(:text(kind)) { kind } else { none }
    row = row_at(elements[at.line], at, above)
    at = row.next(elements)
    rows.push(row)
  }

  rows
}

// `above` is the type of another line that ends in the row directly above.
fn row_at(element: Element, at: Position, above: Kind?) -> Row {
  Position { line, offset: start } = at
  if element.is_blank() {
    return Row { line, start, end: element.text.size, content: :blank }
  }

  if above is some(kind) and needs_gap(kind, element.kind) {
    return Row { line, start, end: start, content: :gap }
  }

  end = wrap.row_end(element.text, start, element.kind.width)
  Row { line, start, end, content: :text(element.kind) }
}

table needs_gap(above: Kind, below: Kind) -> Bool {
  :speaker or :direction or :speech | :direction or :speech => false
  :action                           | :action               => false
  _                                 | _                     => true
}

// Returns the row as it's drawn and printed, with its indent.
pub fn Row.text(self, elements: [Element]) -> Text { @text_before(elements, @end).trim_end() }

fn Row.text_before(self, elements: [Element], offset: Size) -> Text {
  element = elements[@line]
  words = wrap.printable(element.text[@start..offset])
  shown = if element.kind.is_upper_case { script.upper_case(words) } else { words }
  " ".repeat(element.kind.indent) + shown.trim_start()
}

// Returns the column of the page at which this offset of the row's line is drawn.
pub fn Row.column_of(self, elements: [Element], offset: Size) -> Int {
  wrap.width(@text_before(elements, offset))
}

// Returns the column and text of the part of this row that's in the span, as it's drawn. A line's
// end counts as a space, so that a blank line can be seen to be selected.
pub fn Row.part_in(self, elements: [Element], span: Span) -> (Int, Text)? {
  if @content is :gap or not (span.start.line <= @line <= span.end.line) { return none }
  from = if span.start.line == @line { max(span.start.offset, @start) } else { @start }
  to = if span.end.line == @line { min(span.end.offset, @end) } else { @end }
  if from > to { return none }

  words = @text_before(elements, to)[@text_before(elements, from).size..]
  has_line_end = @line < span.end.line and @end == elements[@line].text.size
  (@column_of(elements, from), words + if has_line_end { " " } else { "" })
}

// Returns the last place in this row that's at or before the column, or else the row's start.
pub fn Row.place_at(self, elements: [Element], column: Int) -> Position {
  element = elements[@line]
  var offset = @start, used = 0, has_text = false
  for character in unicode.graphemes(element.text[@start..@end]) {
    has_text = has_text or not script.is_blank(character)
    if has_text { used += wrap.width(character) }

    // Where a line wraps, the end of one row is the start of the next.
    is_in_next_row = offset + character.size == @end and @end < element.text.size
    if element.kind.indent + used > column or is_in_next_row { break }
    offset += character.size
  }

  Position { line: @line, offset }
}
