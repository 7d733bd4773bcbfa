// Divides a script into pages.
import ./breaks { Foot }
import ./rows { Row }
import ./script { Element, Position }

// How many rows a page has. It needs room for a repeated name, a row of text and a foot.
pub type Height = Size where it >= 3

// Nine inches of paper at six rows to the inch.
pub const standard_height: Height = 54

pub data Page {
  // If the page begins in the middle of a speech, the name to repeat. It's empty if that speech has
  // no name above it.
  continued_name: Text?,
  // These begin and end with text. Blank lines between two pages aren't on either.
  rows: List<Row>,
  foot: Foot?,
}

pub fn paginate(elements: [Element], height: Height) -> List<Page> {
  var pages = List<Page>(), continued_name: Text? = none
  var start = script.skip_blank_lines(elements, Position { line: 0, offset: 0 })
  while start.line < elements.size {
    page = fill_page(elements, start, continued_name, height)
    last = page.rows[page.rows.size - 1]
    start = script.skip_blank_lines(elements, last.next(elements))
    continued_name = if page.foot is some(:more) { name_above(elements, last.line) } else { none }
    pages.push(page)
  }

  pages
}

// Each page is set afresh from its start, since the last may have ended in the middle of a row.
fn fill_page(
  elements: [Element],
  start: Position,
  take continued_name: Text?,
  height: Height,
) -> Page {
  room = if continued_name is none { height } else { height - 1 }
  var filled = rows.flow(elements, start, room)
  chosen = breaks.choose(elements, filled, room)
  filled.truncate(chosen.index + 1)
  filled[chosen.index].end = chosen.end
  Page { continued_name, rows: filled, foot: chosen.foot }
}

// Returns the name over the speech that this line is part of, or "" if there's none.
fn name_above(elements: [Element], line: Size) -> Text {
  above =
    elements[..line].last_where(other => not other.is_blank() and not other.kind.is_under_name())
  if above is some(element) and element.kind is :speaker { element.text } else { "" }
}
