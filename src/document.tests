// Returns a document whose caret is where the text has a |.
fn document_at(marked: Str) -> Document {
  (before, after) = marked.cut('|')
  var document = Document.new([])
  document.insert(before)
  caret = document.caret
  document.insert(after else "")
  document.move_to(caret)
  document
}

// Returns the text, with a | at the caret.
fn Document.marked(self) -> Text {
  var texts = @lines.map(line => copy line.text)
  texts[@caret.line].insert(@caret.offset, "|")
  texts.join("\n")
}

test "text goes in at the caret, with any kind of line break" {
  var document = document_at("a|d")
  document.insert("b\r\n\rc")
  expect document.marked() == "ab\n\nc|d"
}

test "deleting joins lines, and stops at the ends of the script" {
  var document = document_at("a\n|\nb")
  document.delete_backward()
  document.delete_forward()
  expect document.marked() == "a|b"

  for _ in 0..2 {
    document.delete_backward()
    document.delete_forward()
  }

  expect document.marked() == "|"
}

test "a letter and its accent are deleted together" {
  var document = document_at("e\u{301}|o\u{308}!")
  document.delete_backward()
  document.delete_forward()
  expect document.marked() == "|!"
}
