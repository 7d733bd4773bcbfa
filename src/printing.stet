// Writes pages as plain text.
import unicode
import ./breaks { Foot }
import ./pages { Page }
import ./script { Element, Kind, page_width }
import ./wrap

const continued_mark = "(CONT'D)"

pub fn print_script(elements: [Element]) -> Text {
  print(elements, pages.paginate(elements, pages.standard_height))
}

// Each page has its number and a blank line at the top, and a form feed comes between two pages.
fn print(elements: [Element], all_pages: [Page]) -> Text {
  var text = ""
  for index, page in all_pages {
    if index > 0 { text.add("\x0c") }
    text.add("{index + 1}.".pad_start(page_width) + "\n\n")
    if page.continued_name is some(name) { text.add(continued_row(name) + "\n") }
    for row in page.rows { text.add(row.text(elements) + "\n") }
    if page.foot is some(foot) { text.add(foot_row(foot) + "\n") }
  }

  text
}

pub fn foot_row(foot: Foot) -> Text { " ".repeat(foot.indent) + foot.text }

// The repeated name takes one row, so a long one moves left, and in the end is cut short.
pub fn continued_row(name: Str) -> Text {
  upper = script.upper_case(wrap.printable(name))
  unmarked = upper.replace(continued_mark, "").replace("(CONT’D)", "")
  shortened =
    unicode.truncate(unicode.words(unmarked).join(" "), page_width - continued_mark.size - 1)
  row = "{shortened} {continued_mark}"
  " ".repeat(min(Kind.speaker.indent, page_width - wrap.width(row))) + row.trim_start()
}
