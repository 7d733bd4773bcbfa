// The script as it's being edited: its lines, the caret and selection, and every way to change
// them.
import unicode
import ./passage
import ./script { Kind, Line, Position, Span }

// There's always at least one line, and the caret is in one.
pub type Document {
  pub readonly lines: List<Line>,
  pub readonly caret: Position,
  // The selection runs between this and the caret.
  anchor: Position? = none,
  // This goes up with every change to the lines.
  pub readonly revision: Int = 0,
  // The steps are frozen because the event loop copies the Document for each key.
  undo_steps: List<Frozen<Splice>> = [],
  redo_steps: List<Frozen<Splice>> = [],
  // Whether the last thing done was to type part of a word.
  is_in_word: Bool = false,
}
  // Saving relies on this: two versions of a document with the same revision have the same lines.
  claim every method {
    @revision > old @revision or (@revision == old @revision and @lines == old @lines)
  }

// What an edit changed. A scene's move and a rename are script-wide, as are their undo and redo.
pub type Change = nothing | at_caret | script_wide

// A change that replaces the lines from `first` to `end`, and then puts the caret somewhere.
data Splice { first: Size, end: Size, lines: List<Line>, caret: Position, is_script_wide: Bool }

fn Splice.change(self) -> Change {
  if @is_script_wide { :script_wide } else { :at_caret }
}

// `after` is `before` with `lines` in place of those from `first` to `end`.
spec fn is_replaced(before: [Line], first: Int, end: Int, lines: [Line], after: [Line]) -> Bool {
  0 <= first <= end <= before.size and after == before[..first] + lines + before[end..]
}

// The caret starts at the end, where the writing goes on.
pub fn Document.new(take lines: List<Line>) -> Document {
  claim result.revision == 0 and (result.lines == old lines or (old lines).is_empty())

  if lines.is_empty() { lines.push(Line { text: "" }) }
  caret = end_of(lines, lines.size - 1)
  Document { lines, caret }
}

fn end_of(lines: [Line], line: Size) -> Position {
  Position { line, offset: lines[line].text.size }
}

pub fn Document.current_line(self) -> read Line { @lines[@caret.line] }

pub fn Document.end(self) -> Position { end_of(@lines, @lines.size - 1) }

pub fn Document.move_to(edit self, place: Position) {
  require place.line < @lines.size and @lines[place.line].text.is_boundary(place.offset)

  @caret = place
  @anchor = none
  @is_in_word = false
}

// Moves the caret, and extends the selection from where it was.
pub fn Document.select_to(edit self, place: Position) {
  anchor = @anchor else @caret
  @move_to(place)
  @anchor = if anchor == place { none } else { anchor }
}

// The caret goes to the span's end.
pub fn Document.select(edit self, span: Span) {
  @move_to(span.start)
  @select_to(span.end)
}

pub fn Document.deselect(edit self) { @anchor = none }

pub fn Document.selection(self) -> Span? {
  anchor = try @anchor
  if anchor < @caret { return Span { start: anchor, end: @caret } }
  Span { start: @caret, end: anchor }
}

// Returns the place one character before the caret, or none at the start of the script.
pub fn Document.before_caret(self) -> Position? {
  Position { line, offset } = @caret
  if offset > 0 {
    return Position { line, offset: unicode.grapheme_start(@lines[line].text, offset - 1) }
  }

  if line > 0 { end_of(@lines, line - 1) } else { none }
}

// Returns the place one character after the caret, or none at the end of the script.
pub fn Document.after_caret(self) -> Position? {
  Position { line, offset } = @caret
  if unicode.graphemes(@lines[line].text[offset..]).first() is some(character) {
    return Position { line, offset: offset + character.size }
  }

  if line + 1 < @lines.size { Position { line: line + 1, offset: 0 } } else { none }
}

// Types text at the caret, or in place of the selection. It may have line breaks.
pub fn Document.insert(edit self, text: Str) {
  spec at = old @caret
  spec was = (old @lines)[at.line]
  claim if old @anchor is none {
    succeeds
      and (if not script.is_blank(was.text[..at.offset]) { @lines[at.line].chosen == was.chosen })
      and (if not script.is_blank(was.text[at.offset..]) {
        @lines[@caret.line].chosen == was.chosen
      })
      and (if @caret.line == at.line { @lines[at.line].chosen == was.chosen })
      and is_replaced(old @lines, at.line, at.line + 1, @lines[at.line..@caret.line + 1], @lines)
  }

  pieces = passage.plain(text)
  is_one_character = pieces.size == 1 and text.char_count() == 1
  continues_word = is_one_character and @is_in_word
  @paste(pieces)

  // A word is undone whole, by the step that was stored for its first letter.
  if continues_word { _ = @undo_steps.pop() }
  @is_in_word = is_one_character and text != " "
}

// Puts a passage at the caret, or in place of the selection, and leaves the caret after it.
pub fn Document.paste(edit self, pieces: [Line]) {
  spec target = (old self).target()
  claim fails == passage.would_clash(old @lines, target, pieces)
  claim if fails { identical(self, old self) }
  claim if succeeds { passage.keeps_outside(old @lines, target, @lines, @caret) }
  claim if succeeds {
    passage.is_at(@lines, Span { start: target.start, end: @caret }, pieces)
  }

  claim if succeeds { @undoes_to(old self) }

  // Plain text within one line keeps its choice, even if the line has no other text.
  claim if target.start.line == target.end.line and pieces is [only] and only.chosen is none {
    @lines[target.start.line].chosen == (old @lines)[target.start.line].chosen
  }

  span = @target()
  lines = passage.replacement(@lines, span, pieces)
  last = pieces.size - 1
  offset = pieces[last].text.size + if last == 0 { span.start.offset } else { 0 }
  caret = Position { line: span.start.line + last, offset }
  @replace_lines(span.start.line, span.end.line + 1, lines, caret)
}

// Returns what typing would replace, which is empty unless there's a selection.
pub fn Document.target(self) -> Span { @selection() else Span { start: @caret, end: @caret } }

pub fn Document.remove_selection(edit self) { @paste([Line { text: "" }]) }

// If the caret's line had text of a chosen type, the line that it's in now has that type.
pub spec fn keeps_current_choice(before: Document, after: Document) -> Bool {
  if before.lines.get(before.caret.line) is some(was)
      and was.chosen is not none
      and not script.is_blank(was.text) {
    after.lines[after.caret.line].chosen == was.chosen
  }
}

pub fn Document.delete_backward(edit self) -> Change {
  claim keeps_current_choice(old self, self)

  start = @before_caret() else return :nothing
  @delete(start, @caret)
  :at_caret
}

pub fn Document.delete_forward(edit self) -> Change {
  claim keeps_current_choice(old self, self)

  end = @after_caret() else return :nothing
  @delete(@caret, end)
  :at_caret
}

fn Document.delete(edit self, start: Position, end: Position) {
  claim if fails {
    identical(self, old self)
      and @lines[start.line].chosen is some(one)
      and @lines[end.line].chosen is some(other)
      and one != other
  }

  claim if succeeds {
    is_replaced(old @lines, start.line, end.line + 1, [@lines[start.line]], @lines)
  }

  claim every line in [(old @lines)[start.line], (old @lines)[end.line]] {
    if succeeds and line.chosen is not none and not script.is_blank(line.text) {
      @lines[start.line].chosen == line.chosen
    }
  }

  (first, last) = (@lines[start.line], @lines[end.line])
  text = first.text[..start.offset] + last.text[end.offset..]
  line = Line { text, chosen: passage.joined_choice(first, last) }
  @replace_lines(start.line, end.line + 1, [line], start)
}

// Sets the type of the caret's line by hand. With none, it's recognized automatically again.
pub fn Document.choose(edit self, kind: Kind?) {
  line = Line { text: @current_line().text, chosen: kind }
  @replace_lines(@caret.line, @caret.line + 1, [line], @caret)
}

// Replaces the caret's line, and puts the caret at its end.
pub fn Document.rewrite_line(edit self, take line: Line) {
  caret = Position { line: @caret.line, offset: line.text.size }
  @replace_lines(caret.line, caret.line + 1, [line], caret)
}

// Takes a new version of every line. Only the stretch that differs is kept for undo.
pub fn Document.replace_all(edit self, lines: [Line], caret: Position) {
  require lines.size == @lines.size
  claim @lines == lines and @undoes_to(old self)
  claim @caret == caret and @anchor is none

  var first = 0, end = lines.size
  while first < end and lines[first] == @lines[first] { first += 1 }
  while first < end and lines[end - 1] == @lines[end - 1] { end -= 1 }
  @replace_lines(first, end, copy lines[first..end], caret, is_script_wide: true)
}

// Every change but an undo or a redo goes through here.
fn Document.replace_lines(
  edit self,
  first: Size,
  end: Size,
  take lines: List<Line>,
  caret: Position,
  is_script_wide: Bool = false,
) {
  claim @undo_steps.last() is some(step)
    and is_replaced(@lines, step.first, step.end, step.lines, old @lines)

  @undo_steps.push(Frozen.of(@apply(Splice { first, end, lines, caret, is_script_wide })))
  @redo_steps.clear()
}

// One undo would put back the lines and the caret of this earlier version.
pub spec fn Document.undoes_to(self, earlier: Document) -> Bool {
  @undo_steps.last() is some(step)
    and is_replaced(@lines, step.first, step.end, step.lines, earlier.lines)
    and step.caret == earlier.caret
}

// One redo would put back the lines and the caret of this later version.
spec fn Document.redoes_to(self, later: Document) -> Bool {
  @redo_steps.last() is some(step)
    and is_replaced(@lines, step.first, step.end, step.lines, later.lines)
    and step.caret == later.caret
}

pub fn Document.undo(edit self) -> Change {
  claim if not (old @undo_steps).is_empty() { @redoes_to(old self) }
  claim every earlier: Document {
    if (old self).undoes_to(earlier) { @lines == earlier.lines and @caret == earlier.caret }
  }

  step = @undo_steps.pop() else return :nothing
  @redo_steps.push(Frozen.of(@apply(step.value)))
  step.change()
}

pub fn Document.redo(edit self) -> Change {
  claim every later: Document {
    if (old self).redoes_to(later) { @lines == later.lines and @caret == later.caret }
  }

  step = @redo_steps.pop() else return :nothing
  @undo_steps.push(Frozen.of(@apply(step.value)))
  step.change()
}

// Returns the splice that takes this one back.
fn Document.apply(edit self, splice: Splice) -> Splice {
  claim is_replaced(old @lines, splice.first, splice.end, splice.lines, @lines)
  claim is_replaced(@lines, result.first, result.end, result.lines, old @lines)
  claim @caret == splice.caret and result.caret == old @caret

  rest = @lines.split_off(splice.end)
  removed = @lines.split_off(splice.first)
  @lines.extend(splice.lines)
  inverse = Splice {
    first: splice.first,
    end: @lines.size,
    lines: removed,
    caret: @caret,
    is_script_wide: splice.is_script_wide,
  }

  @lines.append(rest)
  @caret = splice.caret
  @anchor = none
  @revision += 1
  @is_in_word = false
  inverse
}
