// The whole script as the screen shows it: the pages that get printed, with the blank lines between
// them, where the caret can go too.
import ./breaks { Foot }
import ./pages
import ./recognize
import ./rows { Row }
import ./script { Element, Line, Position }

pub type ScreenRow = script(Row) | foot(Foot) | page_break(number: Size) | continued_name(Text)

pub type Layout {
  pub readonly elements: List<Element>,
  pub readonly rows: List<ScreenRow> = [],
  // The index in `rows` at which each page begins. An empty script shows one page.
  page_starts: List<Size> = [0],
}

pub fn Layout.new(lines: [Line], typing: Size?) -> Layout {
  claim result.elements == recognize.elements(lines, typing)

  var layout = Layout { elements: recognize.elements(lines, typing) }, next_line = 0
  all_pages = pages.paginate(layout.elements, pages.standard_height)
  for index, page in all_pages {
    layout.add_blank_lines(next_line, page.rows[0].line)
    if index > 0 {
      layout.page_starts.push(layout.rows.size)
      layout.rows.push(:page_break(index + 1))
    }

    if page.continued_name is some(name) { layout.rows.push(:continued_name(name)) }
    for row in page.rows { layout.rows.push(:script(row)) }

    // The last page's foot would only be in the way of the next line to be typed.
    if page.foot is some(foot) and index + 1 < all_pages.size { layout.rows.push(:foot(foot)) }
    next_line = page.rows[page.rows.size - 1].line + 1
  }

  layout.add_blank_lines(next_line, lines.size)
  layout
}

fn Layout.add_blank_lines(edit self, first: Size, end: Size) {
  for line in first..end {
    @rows.push(:script(Row { line, start: 0, end: @elements[line].text.size, content: :blank }))
  }
}

// Returns the index of the row that has this place, and that row.
pub fn Layout.find(self, place: Position) -> (Size, Row) {
  for index, shown in reverse @rows {
    if shown is :script(row) and (row.line, row.start) <= (place.line, place.offset) {
      return (index, row)
    }
  }

  panic("some row begins the script")
}

pub fn Layout.row_with(self, place: Position) -> Row { @find(place).1 }

pub fn Layout.column_of(self, place: Position) -> Int {
  @row_with(place).column_of(@elements, place.offset)
}

pub fn Layout.page_count(self) -> Size { @page_starts.size }

pub fn Layout.page_number(self, place: Position) -> Int {
  index = @find(place).0
  @page_starts.count(start => start <= index)
}

// Returns the nearest row that the caret can be in, at least `distance` rows down from this place,
// or up if that's negative. It stops at the script's first or last row.
pub fn Layout.row_from(self, place: Position, distance: Int) -> Row {
  (start, start_row) = @find(place)
  var found = start_row, index = start + distance.sign()
  while @rows.get(index) is some(shown) {
    if shown is :script(row) and row.content is not :gap {
      found = row
      if (index - start).abs() >= distance.abs() { break }
    }

    index += distance.sign()
  }

  found
}
