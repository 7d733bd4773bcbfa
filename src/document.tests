// Returns a document whose caret is where the text has a |.
fn document_at(marked: Str) -> Document {
  (before, after) = marked.cut('|')
  var document = Document.new([])
  document.insert(before)
  caret = document.caret
  document.insert(after else "")
  document.move_to(caret)
  document
}

// Returns the text, with a | at the caret.
fn Document.marked(self) -> Text {
  var texts = @lines.map(line => copy line.text)
  texts[@caret.line].insert(@caret.offset, "|")
  texts.join("\n")
}

test "text goes in at the caret, with any kind of line break" {
  var document = document_at("a|d")
  document.insert("b\r\n\rc")
  expect document.marked() == "ab\n\nc|d"
}

test "deleting joins lines, and stops at the ends of the script" {
  var document = document_at("a\n|\nb")
  document.delete_backward()
  document.delete_forward()
  expect document.marked() == "a|b"

  for _ in 0..2 {
    document.delete_backward()
    document.delete_forward()
  }

  expect document.marked() == "|"
}

test "a letter and its accent are deleted together" {
  var document = document_at("e\u{301}|o\u{308}!")
  document.delete_backward()
  document.delete_forward()
  expect document.marked() == "|!"
}

fn Document.choices(self) -> List<Kind?> { @lines.map(line => line.chosen) }

fn choices_after_enter(marked: Str) -> List<Kind?> {
  var document = document_at(marked)
  document.choose(:speech)
  document.insert("\n")
  document.choices()
}

test "a chosen type stays with its words when a line is split" {
  expect choices_after_enter("|Go now") == [none, :speech]
  expect choices_after_enter("Go |now") == [:speech, :speech]
  expect choices_after_enter("Go now|") == [:speech, none]
}

fn two_lines(upper: Line, lower: Line) -> Document {
  var document = Document([upper, lower])
  document.move_to(Position { line: 1, offset: 0 })
  document
}

test "a chosen type survives a join" {
  chosen = Line { text: "Go", chosen: :speech }
  other = each(Line { text: "now" }, Line { text: " ", chosen: :action }, chosen)
  var document = if each(true, false) { two_lines(chosen, other) } else { two_lines(other, chosen) }
  document.delete_backward()
  expect document.choices() == [:speech]
}

test "lines with different chosen types aren't joined" {
  var document =
    two_lines(Line { text: "Go", chosen: :speech }, Line { text: "Rain", chosen: :action })
  expect document.delete_backward() fails ChoicesDiffer {}
  expect document.marked() == "Go\n|Rain" and document.choices() == [:speech, :action]
}
