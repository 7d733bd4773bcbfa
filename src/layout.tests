import unicode
import ./printing
import ./samples

test "the screen's pages are the printed ones" {
  speech = "I waited for hours. Nobody came to meet me at the station. ".repeat(each(3, 40))
  lines = samples.lines("\n" + "INT. BAR\n\nRain.\n\nMARA\n{speech}\n\n\n".repeat(12))
  layout = Layout(lines, none)
  shown = layout.rows.filter_map(shown_row => match shown_row {
    :script(row) => if row.content is :text(_) { row.text(layout.elements) } else { none }
    :foot(foot) => printing.foot_row(foot)
    :page_break(number) => "\x0c" + "{number}.".pad_start(60)
    :continued_name(name) => printing.continued_row(name)
  })

  output = printing.print_script(layout.elements)
  expect shown == output.lines()[1..].filter(line => not line.is_empty()).map(line => copy line)
  expect layout.page_count() == output.count("\x0c") + 1 and layout.page_count() > 2
}

test "every place in a script has a row" (text: Text) {
  lines = samples.lines("Rain.\n".repeat(50) + "MARA\nGo. {text} Now.\nPlease.\n{text}")
  layout = Layout(lines, none)
  for line in 49..lines.size {
    for (offset, _) in unicode.char_indices(lines[line].text + " ") {
      row = layout.row_with(Position { line, offset })
      expect row.line == line and row.start <= offset <= row.end and row.content is not :gap
    }
  }
}
