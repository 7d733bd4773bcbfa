import ./passage { ChoicesDiffer }

// Returns a document whose caret is where the text has a |.
fn document_at(marked: Str) -> Document {
  (before, after) = marked.cut('|')
  var document = Document.new([])
  document.insert(before)
  caret = document.caret
  document.insert(after else "")
  document.move_to(caret)
  document
}

// Returns the text, with a | at the caret.
fn Document.marked(self) -> Text {
  var texts = @lines.map(line => copy line.text)
  texts[@caret.line].insert(@caret.offset, "|")
  texts.join("\n")
}

test "text goes in at the caret, with any kind of line break" {
  var document = document_at("a|d")
  document.insert("b\r\n\rc")
  expect document.marked() == "ab\n\nc|d"
}

test "deleting joins lines, and stops at the ends of the script" {
  var document = document_at("a\n|\nb")
  _ = document.delete_backward()
  _ = document.delete_forward()
  expect document.marked() == "a|b"

  for _ in 0..2 {
    _ = document.delete_backward()
    _ = document.delete_forward()
  }

  expect document.marked() == "|"
}

test "a letter and its accent are deleted together" {
  var document = document_at("e\u{301}|o\u{308}!")
  _ = document.delete_backward()
  _ = document.delete_forward()
  expect document.marked() == "|!"
}

fn Document.choices(self) -> List<Kind?> { @lines.map(line => line.chosen) }

fn choices_after_enter(marked: Str) -> List<Kind?> {
  var document = document_at(marked)
  document.choose(:speech)
  document.insert("\n")
  document.choices()
}

test "a chosen type stays with its words when a line is split" {
  expect choices_after_enter("|Go now") == [none, :speech]
  expect choices_after_enter("Go |now") == [:speech, :speech]
  expect choices_after_enter("Go now|") == [:speech, none]
}

fn two_lines(upper: Line, lower: Line) -> Document {
  var document = Document([upper, lower])
  document.move_to(Position { line: 1, offset: 0 })
  document
}

test "a chosen type survives a join" {
  chosen = Line { text: "Go", chosen: :speech }
  other = each(Line { text: "now" }, Line { text: " ", chosen: :action }, chosen)
  var document = if each(true, false) { two_lines(chosen, other) } else { two_lines(other, chosen) }
  _ = document.delete_backward()
  expect document.choices() == [:speech]
}

test "lines with different chosen types aren't joined" {
  var document =
    two_lines(Line { text: "Go", chosen: :speech }, Line { text: "Rain", chosen: :action })
  expect document.delete_backward() fails ChoicesDiffer {}
  expect document.marked() == "Go\n|Rain" and document.choices() == [:speech, :action]
}

test "typing is undone a word at a time, and a new change drops what could be redone" {
  var document = Document([])
  for c in "Go on now".chars { document.insert("{c}") }
  _ = document.undo()
  expect document.marked() == "Go on |"
  _ = document.undo()
  document.insert("!")
  _ = document.redo()
  expect document.marked() == "Go !|"
}

type Snippet = letter | accent | space | line_break | two_lines
type Step = insert(Snippet) | backspace | delete | left | right | choose(Kind?)

table snippet_text(snippet: Snippet) -> Str {
  :letter     => "a"
  :accent     => "é"
  :space      => " "
  :line_break => "\n"
  :two_lines  => "b\nc"
}

fn Document.take_step(edit self, step: Step) {
  match step {
    :insert(snippet) => @insert(snippet_text(snippet))
    :backspace => _ = @delete_backward() catch ChoicesDiffer(_) {}
    :delete => _ = @delete_forward() catch ChoicesDiffer(_) {}
    :left => if @before_caret() is some(place) { @move_to(place) }
    :right => if @after_caret() is some(place) { @move_to(place) }
    :choose(kind) => @choose(kind)
  }
}

test "any changes can all be undone, and then redone" (steps: List<Step>) {
  var document = Document([Line { text: "One", chosen: :speech }, Line { text: "Two" }])
  original = copy document.lines
  for step in steps { document.take_step(step) }
  edited = copy document.lines

  for _ in steps { _ = document.undo() }
  expect document.lines == original
  for _ in steps { _ = document.redo() }
  expect document.lines == edited
}

test "the text is just what was typed and not deleted" (steps: List<Step>) {
  var document = Document([]), before = List<Char>(), after = List<Char>()
  for step in steps {
    // With one chosen type in the script, no join is refused.
    document.take_step(if step is :choose(some(_)) { :choose(:speech) } else { step })
    match step {
      :insert(snippet) => before.append(snippet_text(snippet).char_list())
      :backspace => _ = before.pop()
      :delete => _ = after.pop()
      :left => if before.pop() is some(c) { after.push(c) }
      :right => if after.pop() is some(c) { before.push(c) }
      :choose(_) => {}
    }

    expect document.marked().char_list() == before + ['|'] + after.reversed()
  }
}

// Lists each letter of the script with the type that was chosen for its line.
fn Document.letters(self) -> List<(Char, Kind?)> {
  @lines.flat_map(line => line.text.chars.filter(c => c != ' ').map(c => (c, line.chosen)))
}

test "no editing takes a chosen type from the text that it was chosen for" (steps: List<Step>) {
  var document =
    Document([Line { text: "a" }, Line { text: "X Y", chosen: :speech }, Line { text: "" }])
  for step in steps {
    has_marked_text = document.current_line().text.chars.any(c => c is 'X' | 'Y')
    if step is :choose(_) and has_marked_text { continue }
    document.take_step(step)
    expect document.letters().all(((c, chosen)) => c is not 'X' | 'Y' or chosen == :speech)
  }
}
