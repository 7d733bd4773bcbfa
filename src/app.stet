// The editor's state, and what the writer can do to it. There are no ports here.
import unicode
import ./display { Display }
import ./document { Document }
import ./passage
import ./rename
import ./reorder { Direction }
import ./scenes { Scene }
import ./script { Kind, Line, Position, Span }
import ./search

pub type Motion =
  | left
  | right
  | word_left
  | word_right
  | rows(Int)  // down, or up if it's negative
  | row_start
  | row_end
  | script_start
  | script_end
  | line(Size)

pub type Command =
  | insert(Text)
  | paste(List<Line>)
  | paste_clipboard
  | cut_selection
  | copy_selection
  | delete_backward
  | delete_forward
  | move(Motion)
  | select(Motion)
  | select_all
  | deselect
  | find
  | find_next
  | rename
  | choose(Kind?)
  | choose_next
  | accept_suggestion
  | next_suggestion
  | undo
  | redo

// While the prompt is open, the keys give these instead.
pub type PromptCommand =
  | insert(Text)
  | paste(List<Line>)
  | paste_clipboard
  | delete_backward
  | accept
  | cancel
  | ignore  // a key that only works on the script

pub data SceneList { scenes: List<Scene>, selected: Size }

pub type Question = find | rename(character: Text)

// `text` is what's been typed in answer so far.
pub data Prompt { question: Question, text: Text = "" }

pub type App {
  pub readonly document: Document,
  pub readonly display: Display,
  // This is none unless the list is open.
  pub scene_list: SceneList? = none,
  // A message for the writer, which is shown until their next command.
  pub notice: Text = "",
  // The passage that was last cut or copied.
  pub readonly clipboard: Frozen<List<Line>>,
  // This is none unless the prompt is open.
  pub readonly prompt: Prompt? = none,
  last_search: Text? = none,
  // The column that a run of Up and Down keeps to, across shorter rows.
  goal_column: Int? = none,
}
  // The layout is never out of date.
  claim @display.is_of(@document.lines)
  // Only the caret's line is typed, and never with a selection, so nothing is suggested for one.
  claim if @display.typed_line is some(line) {
    line == @document.caret.line and @document.selection() is none
  }
  claim every method {
    @document.revision > old @document.revision
      or (@document.revision == old @document.revision and @document.lines == old @document.lines)
  }

spec fn is_unchanged(before: App, after: App) -> Bool {
  identical(after.document, before.document) and after.clipboard.value == before.clipboard.value
}

pub fn App.new(take lines: List<Line>) -> App {
  claim result.display.typed_line is none

  document = Document(lines)
  App {
    display: Display.as_printed(document.lines),
    document,
    clipboard: Frozen.of(passage.plain("")),
  }
}

pub fn App.run(edit self, command: Command) {
  claim if command is :move(_) { @display.typed_line is none }
  claim if @display.typed_line is not none {
    old @display.typed_line is not none or @document.revision > old @document.revision
  }

  claim if command is :move(_) | :next_suggestion { @document.lines == old @document.lines }
  claim if command is :accept_suggestion {
    script.keeps_choices(old @document.lines, @document.lines)
  }

  spec at = old @document.caret
  spec was = (old @document.lines)[at.line]
  claim if command is :choose(kind) {
    @document.lines[at.line] == Line { text: was.text, chosen: kind }
  }

  spec is_at_caret = (old @document).selection() is none
  spec is_plain_text = command is :insert(_)
    or (command is :paste(pasted)
      and not passage.is_empty(pasted)
      and pasted.all(piece => piece.chosen is none))
  claim if is_plain_text and is_at_caret and not script.is_blank(was.text[..at.offset]) {
    @document.lines[at.line].chosen == was.chosen
  }

  claim if is_plain_text and is_at_caret and not script.is_blank(was.text[at.offset..]) {
    @document.current_line().chosen == was.chosen
  }

  claim if command is :delete_backward | :delete_forward and is_at_caret {
    document.keeps_current_choice(old @document, @document)
  }

  // A cut, paste, removal or replacement either changes nothing, or only what was selected.
  spec is_removal = command is :delete_backward | :delete_forward and not is_at_caret
  spec is_one_step = command is :cut_selection | :paste_clipboard | :paste(_) or is_removal
  claim if is_one_step or command is :insert(_) {
    is_unchanged(old self, self)
      or passage.keeps_outside(
        old @document.lines,
        (old @document).target(),
        @document.lines,
        @document.caret,
      )
  }

  claim if is_one_step {
    is_unchanged(old self, self) or @document.undoes_to(old @document)
  }

  claim if command is :select(_) | :select_all | :deselect | :copy_selection | :find | :find_next {
    @document.revision == old @document.revision
  }

  claim if command is :rename { @document.revision == old @document.revision }

  is_vertical = command is :move(:rows(_)) | :select(:rows(_))
  if command is not :deselect | :copy_selection {
    @goal_column = if is_vertical { @column() } else { none }
  }

  @notice.clear()
  match command {
    :insert(text) => @insert(text)
    :paste(pieces) => @paste(pieces)
    :paste_clipboard => @paste(copy @clipboard.value)
    :cut_selection => @cut_selection()
    :copy_selection => @copy_selection()
    :delete_backward => @delete_backward()
    :delete_forward => @delete_forward()
    :move(motion) => @move(motion, selects: false)
    :select(motion) => @move(motion, selects: true)
    :select_all => @select(Span { start: script.start, end: @document.end() })
    :deselect => @document.deselect()
    :find => @prompt = Prompt { question: :find }
    :find_next => @find_next()
    :rename => @ask_for_name()
    :choose(kind) => @choose(kind)
    :choose_next => @choose(next_choice(@document.current_line().chosen))
    :accept_suggestion => @accept_suggestion()
    :next_suggestion => @next_suggestion()
    :undo => @undo()
    :redo => @redo()
  } catch passage.ChoicesDiffer(_) {
    @notice = "Not joined: you chose different types for these lines."
  }
}

fn App.insert(edit self, text: Str) {
  @document.insert(text)
  @display.start_typing(@document)
}

fn App.paste(edit self, take pieces: List<Line>) {
  if passage.is_empty(pieces) {
    @notice = "Nothing to paste."
    return
  }

  @document.paste(pieces)
  @display.start_typing(@document)
}

spec fn has_copied(source: Document, after: App) -> Bool {
  passage.is_at(source.lines, source.target(), after.clipboard.value)
}

fn App.copy_selection(edit self) {
  claim is_unchanged(old self, self) or has_copied(old @document, self)

  span = @document.selection() else {
    @notice = "Nothing to copy. Hold Shift and move to select."
    return
  }

  @clipboard = Frozen.of(passage.copied(@document.lines, span))
}

fn App.cut_selection(edit self) {
  claim is_unchanged(old self, self) or has_copied(old @document, self)

  span = @document.selection() else {
    @notice = "Nothing to cut. Hold Shift and move to select."
    return
  }

  pieces = passage.copied(@document.lines, span)
  @remove_selection()  // If this is refused, the clipboard stays as it was.
  @clipboard = Frozen.of(pieces)
}

fn App.remove_selection(edit self) {
  @document.remove_selection()
  @display.start_typing(@document)
}

fn App.delete_backward(edit self) {
  if @document.selection() is not none { return @remove_selection() }
  change = @document.delete_backward()
  @display.follow_edit(@document, change)
}

fn App.delete_forward(edit self) {
  if @document.selection() is not none { return @remove_selection() }
  change = @document.delete_forward()
  @display.follow_edit(@document, change)
}

fn App.choose(edit self, kind: Kind?) {
  @document.choose(kind)
  @display.start_typing(@document)
}

// Goes through the types in order, and then back to automatic.
fn next_choice(chosen: Kind?) -> Kind? {
  Kind.all.get(if chosen is some(kind) { Int(kind) + 1 } else { 0 })
}

fn App.accept_suggestion(edit self) {
  first = @display.suggestions.first() else return @edit_nothing()
  @document.rewrite_line(first.applied_to(@document.current_line()))
  @display.start_typing(@document)
}

fn App.next_suggestion(edit self) {
  if @display.suggestions.is_empty() { @edit_nothing() } else { @display.next_suggestion() }
}

// With nothing to offer, Tab and Shift-Tab drop the selection as any other edit does.
fn App.edit_nothing(edit self) {
  @document.deselect()
  @display.follow_edit(@document, :nothing)
}

fn App.undo(edit self) {
  change = @document.undo()
  @document.deselect()
  @display.follow_edit(@document, change)
}

fn App.redo(edit self) {
  change = @document.redo()
  @document.deselect()
  @display.follow_edit(@document, change)
}

fn App.move(edit self, motion: Motion, selects: Bool) {
  // The motion is over the rows that the writer sees, so it comes before they're laid out again.
  destination = @destination(motion)
  @stop_typing()
  if not selects { @document.deselect() }
  place = destination else return
  if selects { @document.select_to(place) } else { @document.move_to(place) }
}

fn App.select(edit self, span: Span) {
  @stop_typing()
  @document.select(span)
}

fn App.find_next(edit self) {
  wanted = @last_search else {
    @prompt = Prompt { question: :find }
    return
  }

  if search.next_match(@document.lines, @document.caret, wanted) is some(span) {
    @select(span)
  } else {
    @notice = "Not found: {wanted}"
  }
}

fn App.ask_for_name(edit self) {
  character = rename.character_of(@display.layout.elements[@document.caret.line]) else {
    @notice = "To rename a character, put the caret on a speaker's line."
    return
  }

  @document.deselect()
  @prompt = Prompt { question: :rename(character) }
}

fn App.rename_character(edit self, character: Str, name: Str) {
  if not rename.is_allowed(name) {
    @notice = "Not renamed: a name can't have a parenthesis in it."
    return
  }

  line = @document.caret.line
  renamed = rename.rename_character(@document.lines, @display.typed_line, character, name)
  caret = Position { line, offset: renamed.lines[line].text.size }
  if renamed.count == 0 {
    @document.move_to(caret)
    @display.drop_suggestions()
  } else {
    @document.replace_all(renamed.lines, caret)
    @display.follow_rename(@document.lines)
  }

  @notice = if renamed.count == 1 { "Renamed 1 line." } else { "Renamed {renamed.count} lines." }
}

pub fn App.run_in_prompt(edit self, command: PromptCommand) {
  spec enters_name = command is :accept and (old @prompt)?.question is some(:rename(_))
  claim if not enters_name { @document.revision == old @document.revision }
  claim if @document.revision != old @document.revision {
    @document.undoes_to(old @document)
      and old @prompt is some(Prompt { question: :rename(character), text })
      and rename.changes_only_name(
        old @document.lines,
        old @display.typed_line,
        character,
        unicode.trim(text),
        @document.lines,
      )
  }

  var prompt = @prompt.take() else return
  @notice.clear()
  match command {
    :insert(typed) => prompt.text.add(typed)
    :paste(pieces) => prompt.text.add(passage.in_one_line(pieces))
    :paste_clipboard => prompt.text.add(passage.in_one_line(@clipboard.value))
    :delete_backward => if not prompt.text.is_empty() {
      prompt.text.truncate(unicode.grapheme_start(prompt.text, prompt.text.size - 1))
    }
    :accept => return @answer(prompt)
    :cancel => return
    :ignore => {}
  }

  @prompt = prompt
}

fn App.answer(edit self, prompt: Prompt) {
  match prompt.question {
    :find => if not prompt.text.is_empty() {
      @last_search = prompt.text
      @find_next()
    }
    :rename(character) => if not script.is_blank(prompt.text) {
      @rename_character(character, unicode.trim(prompt.text))
    }
  }
}

// Lays the script out as it will be printed, where a name that has no speech yet is just action.
pub fn App.stop_typing(edit self) {
  claim @display.typed_line is none and identical(@document, old @document)

  @display.stop_typing(@document.lines)
}

// Opens the list at the caret's scene.
pub fn App.open_scene_list(edit self) {
  claim @display.typed_line is none and @document.selection() is none
  claim @document.revision == old @document.revision and @document.caret == old @document.caret

  @stop_typing()
  @document.deselect()
  all_scenes = scenes.list(@display.layout.elements)
  if all_scenes.is_empty() {
    @notice = "There are no scenes yet. Begin one with INT. or EXT."
    return
  }

  selected = all_scenes.find_last_where(scene => scene.line <= @document.caret.line) else 0
  @scene_list = SceneList { scenes: all_scenes, selected }
}

pub fn App.go_to_selected_scene(edit self) {
  list = @scene_list.take() else return
  @run(:move(:line(list.scenes[list.selected].line)))
}

// Swaps the list's selected scene with its neighbor, if it has one.
pub fn App.move_scene(edit self, direction: Direction) {
  claim identical(self, old self) or @document.undoes_to(old @document)
  claim identical(self, old self) or any swap: reorder.Swap {
    reorder.changes_only_order(old @document.lines, swap, @document.lines)
  }

  list = @scene_list else return
  selected = list.selected + direction.step
  swap = reorder.swap_with_next(list.scenes, min(list.selected, selected), @document.lines.size)
    else return

  heading = Position { line: swap.destination(direction), offset: 0 }
  @document.replace_all(reorder.swap_scenes(@document.lines, swap), heading)
  @display = Display.as_printed(@document.lines)
  @scene_list = SceneList { scenes: scenes.list(@display.layout.elements), selected }
  @goal_column = none
  @notice.clear()
}

fn App.column(self) -> Int { @goal_column else @display.layout.column_of(@document.caret) }

// Returns where a motion takes the caret, or none if there's nowhere to go.
fn App.destination(self, motion: Motion) -> Position? {
  caret = @document.caret
  layout = @display.layout
  match motion {
    :left => @document.before_caret()
    :right => @document.after_caret()
    :word_left => search.word_before(@document.lines, caret) else script.start
    :word_right => search.word_after(@document.lines, caret) else @document.end()
    :rows(distance) => layout.row_from(caret, distance).place_at(layout.elements, @column())
    :row_start => layout.row_with(caret).position()
    :row_end => layout.row_with(caret).place_at(layout.elements, Int.max_value())
    :script_start => script.start
    :line(line) => Position { line, offset: 0 }
    :script_end => @document.end()
  }
}
