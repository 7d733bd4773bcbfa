// The whole script as the screen shows it, row by row.
import ./recognize
import ./rows { Row }
import ./script { Element, Line, Position }

pub type Layout { pub readonly elements: List<Element>, pub readonly rows: List<Row> }

pub fn Layout.new(lines: [Line], typing: Size?) -> Layout {
  elements = recognize.elements(lines, typing)
  Layout { rows: rows.flow(elements, Position { line: 0, offset: 0 }, Size.largest()), elements }
}

// Returns the index of the row that has this place.
pub fn Layout.find(self, place: Position) -> Size {
  @rows.find_last_where(row => (row.line, row.start) <= (place.line, place.offset))
    else panic("the first row begins the script")
}

pub fn Layout.row_with(self, place: Position) -> Row { @rows[@find(place)] }

pub fn Layout.column_of(self, place: Position) -> Int {
  @row_with(place).column_of(@elements, place.offset)
}

// Returns the nearest row above this place that the caret can be in.
pub fn Layout.row_above(self, place: Position) -> Row? {
  @rows[..@find(place)].last_where(row => row.content is not :gap)
}

pub fn Layout.row_below(self, place: Position) -> Row? {
  @rows[@find(place) + 1..].first_where(row => row.content is not :gap)
}
