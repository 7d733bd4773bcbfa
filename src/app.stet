// The editor's state, and what the writer can do to it. There are no ports here.
import unicode
import ./document { Document }
import ./layout { Layout }
import ./passage
import ./recognize
import ./rename
import ./reorder { Direction }
import ./scenes { Scene }
import ./script { Kind, Line, Position, Span }
import ./search
import ./suggest { Suggestion }

pub type Motion =
  | left
  | right
  | word_left
  | word_right
  | rows(Int)  // down, or up if it's negative
  | row_start
  | row_end
  | script_start
  | script_end
  | line(Size)

pub type Command =
  | insert(Text)
  | paste(List<Line>)
  | paste_clipboard
  | cut_selection
  | copy_selection
  | delete_backward
  | delete_forward
  | move(Motion)
  | select(Motion)
  | select_all
  | deselect
  | find
  | find_next
  | rename
  | choose(Kind?)
  | choose_next
  | accept_suggestion
  | next_suggestion
  | undo
  | redo

// While the prompt is open, the keys give these instead.
pub type PromptCommand =
  | insert(Text)
  | paste(List<Line>)
  | paste_clipboard
  | delete_backward
  | accept
  | cancel
  | ignore  // a key that only works on the script

pub data SceneList { scenes: List<Scene>, selected: Size }

pub type Question = find | rename(character: Text)

// `text` is what's been typed in answer so far.
pub data Prompt { question: Question, text: Text = "" }

pub type App {
  pub readonly document: Document,
  // It's frozen because the event loop copies the App for each key.
  pub readonly layout: Frozen<Layout>,
  // The first is the one that Tab accepts. There are none unless the writer is typing.
  pub readonly suggestions: List<Suggestion> = [],
  // Whether the layout allows for a line that's still being typed. If not, it's the printed one.
  pub readonly is_typing: Bool = false,
  // This is none unless the list is open.
  pub scene_list: SceneList? = none,
  // A message for the writer, which is shown until their next command.
  pub notice: Text = "",
  // The passage that was last cut or copied.
  pub readonly clipboard: Frozen<List<Line>>,
  // This is none unless the prompt is open.
  pub readonly prompt: Prompt? = none,
  last_search: Text? = none,
  // The column that a run of Up and Down keeps to, across shorter rows.
  goal_column: Int? = none,
}
  // The layout is never out of date.
  claim @layout.value == Layout(@document.lines, typed_line(@document, @is_typing))
  claim @layout.elements == recognize.elements(@document.lines, typed_line(@document, @is_typing))
  // Nothing is suggested while there's a selection.
  claim if @is_typing { @document.selection() is none } else { @suggestions.is_empty() }
  claim every method {
    @document.revision > old @document.revision
      or (@document.revision == old @document.revision and @document.lines == old @document.lines)
  }

spec fn typed_line(edited: Document, is_typing: Bool) -> Size? {
  if is_typing { edited.caret.line } else { none }
}

spec fn is_unchanged(before: App, after: App) -> Bool {
  identical(after.document, before.document) and after.clipboard.value == before.clipboard.value
}

pub fn App.new(take lines: List<Line>) -> App {
  claim not result.is_typing

  document = Document(lines)
  App {
    layout: Frozen.of(Layout(document.lines, none)),
    document,
    clipboard: Frozen.of(passage.plain("")),
  }
}

pub fn App.run(edit self, command: Command) {
  claim if command is :move(_) { not @is_typing }
  claim if @is_typing {
    old @is_typing or @document.revision > old @document.revision
  }

  claim if command is :move(_) | :next_suggestion { @document.lines == old @document.lines }
  claim if command is :accept_suggestion {
    script.keeps_choices(old @document.lines, @document.lines)
  }

  spec at = old @document.caret
  spec was = (old @document.lines)[at.line]
  claim if command is :choose(kind) {
    @document.lines[at.line] == Line { text: was.text, chosen: kind }
  }

  spec is_at_caret = (old @document).selection() is none
  spec is_plain_text = command is :insert(_)
    or (command is :paste(pasted)
      and not passage.is_empty(pasted)
      and pasted.all(piece => piece.chosen is none))
  claim if is_plain_text and is_at_caret and not script.is_blank(was.text[..at.offset]) {
    @document.lines[at.line].chosen == was.chosen
  }

  claim if is_plain_text and is_at_caret and not script.is_blank(was.text[at.offset..]) {
    @document.current_line().chosen == was.chosen
  }

  claim if command is :delete_backward | :delete_forward and is_at_caret {
    document.keeps_current_choice(old @document, @document)
  }

  // A cut, paste, removal or replacement either changes nothing, or only what was selected.
  spec is_removal = command is :delete_backward | :delete_forward and not is_at_caret
  spec is_one_step = command is :cut_selection | :paste_clipboard | :paste(_) or is_removal
  claim if is_one_step or command is :insert(_) {
    is_unchanged(old self, self)
      or passage.keeps_outside(
        old @document.lines,
        (old @document).target(),
        @document.lines,
        @document.caret,
      )
  }

  claim if is_one_step {
    is_unchanged(old self, self) or @document.undoes_to(old @document)
  }

  claim if command is :select(_) | :select_all | :deselect | :copy_selection | :find | :find_next {
    @document.revision == old @document.revision
  }

  claim if command is :rename { @document.revision == old @document.revision }

  is_vertical = command is :move(:rows(_)) | :select(:rows(_))
  if command is not :deselect | :copy_selection {
    @goal_column = if is_vertical { @column() } else { none }
  }

  @notice.clear()
  match command {
    :move(motion) => @move(motion, selects: false)
    :select(motion) => @move(motion, selects: true)
    :select_all => @select(Span { start: script.start, end: @document.end() })
    :deselect => @document.deselect()
    :find => @prompt = Prompt { question: :find }
    :find_next => @find_next()
    :rename => @ask_for_name()
    :cut_selection => @cut_selection()
    :copy_selection => @copy_selection()
    :paste_clipboard => @paste(copy @clipboard.value)
    :paste(pieces) => @paste(pieces)
    :next_suggestion if not @suggestions.is_empty() => @suggestions.push(@suggestions.remove(0))
    else => @go_on_typing(command)
  }
}

fn App.move(edit self, motion: Motion, selects: Bool) {
  // The motion is over the rows that the writer sees, so it comes before they're laid out again.
  destination = @destination(motion)
  @stop_typing()
  if not selects { @document.deselect() }
  place = destination else return
  if selects { @document.select_to(place) } else { @document.move_to(place) }
}

fn App.select(edit self, span: Span) {
  @stop_typing()
  @document.select(span)
}

spec fn has_copied(source: Document, after: App) -> Bool {
  passage.is_at(source.lines, source.target(), after.clipboard.value)
}

fn App.copy_selection(edit self) {
  claim is_unchanged(old self, self) or has_copied(old @document, self)

  span = @document.selection() else {
    @notice = "Nothing to copy. Hold Shift and move to select."
    return
  }

  @clipboard = Frozen.of(passage.copied(@document.lines, span))
}

fn App.cut_selection(edit self) {
  claim is_unchanged(old self, self) or has_copied(old @document, self)

  span = @document.selection() else {
    @notice = "Nothing to cut. Hold Shift and move to select."
    return
  }

  pieces = passage.copied(@document.lines, span)
  @go_on_typing(:delete_forward)
  is_refused = @document.selection() is not none
  if not is_refused { @clipboard = Frozen.of(pieces) }
}

fn App.paste(edit self, take pieces: List<Line>) {
  if passage.is_empty(pieces) {
    @notice = "Nothing to paste."
  } else {
    @go_on_typing(:paste(pieces))
  }
}

fn App.find_next(edit self) {
  wanted = @last_search else {
    @prompt = Prompt { question: :find }
    return
  }

  if search.next_match(@document.lines, @document.caret, wanted) is some(span) {
    @select(span)
  } else {
    @notice = "Not found: {wanted}"
  }
}

fn App.ask_for_name(edit self) {
  character = rename.character_of(@layout.elements[@document.caret.line]) else {
    @notice = "To rename a character, put the caret on a speaker's line."
    return
  }

  @document.deselect()
  @prompt = Prompt { question: :rename(character) }
}

fn App.rename_character(edit self, character: Str, name: Str) {
  if not rename.is_allowed(name) {
    @notice = "Not renamed: a name can't have a parenthesis in it."
    return
  }

  line = @document.caret.line
  typing: Size? = if @is_typing { line } else { none }
  renamed = rename.rename_character(@document.lines, typing, character, name)
  caret = Position { line, offset: renamed.lines[line].text.size }
  if renamed.count == 0 {
    @document.move_to(caret)
  } else {
    @document.replace_all(renamed.lines, caret)
    prove typing == typed_line(@document, @is_typing)
    @layout = Frozen.of(Layout(@document.lines, typing))
  }

  @suggestions.clear()
  @notice = if renamed.count == 1 { "Renamed 1 line." } else { "Renamed {renamed.count} lines." }
}

pub fn App.run_in_prompt(edit self, command: PromptCommand) {
  spec enters_name = command is :accept and (old @prompt)?.question is some(:rename(_))
  claim if not enters_name { @document.revision == old @document.revision }
  claim if @document.revision != old @document.revision {
    @document.undoes_to(old @document)
      and old @prompt is some(Prompt { question: :rename(character), text })
      and rename.changes_only_name(
        old @document.lines,
        typed_line(old @document, old @is_typing),
        character,
        unicode.trim(text),
        @document.lines,
      )
  }

  var prompt = @prompt.take() else return
  @notice.clear()
  match command {
    :insert(typed) => prompt.text.add(typed)
    :paste(pieces) => prompt.text.add(passage.in_one_line(pieces))
    :paste_clipboard => prompt.text.add(passage.in_one_line(@clipboard.value))
    :delete_backward => if not prompt.text.is_empty() {
      prompt.text.truncate(unicode.grapheme_start(prompt.text, prompt.text.size - 1))
    }
    :accept => return @answer(prompt)
    :cancel => return
    :ignore => {}
  }

  @prompt = prompt
}

fn App.answer(edit self, prompt: Prompt) {
  match prompt.question {
    :find => if not prompt.text.is_empty() {
      @last_search = prompt.text
      @find_next()
    }
    :rename(character) => if not script.is_blank(prompt.text) {
      @rename_character(character, unicode.trim(prompt.text))
    }
  }
}

fn App.go_on_typing(edit self, command: Command) {
  revision = @document.revision
  apply(edit @document, command, @suggestions) catch passage.ChoicesDiffer(_) {
    @notice = "Not joined: you chose different types for these lines."
    return
  }

  @document.deselect()
  if not @is_typing and @document.revision == revision { return }

  // Undoing a move or a rename isn't typing, so it suggests nothing, and doesn't make a speaker of
  // a name that the caret lands on.
  if @document.was_script_wide {
    (@is_typing, @suggestions) = (false, [])
    @layout = Frozen.of(Layout(@document.lines, none))
    return
  }

  @is_typing = true
  @layout = Frozen.of(Layout(@document.lines, @document.caret.line))
  @suggestions = suggest.at(@layout.elements, @document.current_line(), @document.caret)
}

// Lays the script out as it will be printed, where a name that has no speech yet is just action.
pub fn App.stop_typing(edit self) {
  claim not @is_typing and identical(@document, old @document)

  if not @is_typing { return }
  @is_typing = false
  @layout = Frozen.of(Layout(@document.lines, none))
  @suggestions.clear()
}

// Opens the list at the caret's scene.
pub fn App.open_scene_list(edit self) {
  claim not @is_typing and @document.selection() is none
  claim @document.revision == old @document.revision and @document.caret == old @document.caret

  @stop_typing()
  @document.deselect()
  all_scenes = scenes.list(@layout.elements)
  if all_scenes.is_empty() {
    @notice = "There are no scenes yet. Begin one with INT. or EXT."
    return
  }

  selected = all_scenes.find_last_where(scene => scene.line <= @document.caret.line) else 0
  @scene_list = SceneList { scenes: all_scenes, selected }
}

pub fn App.go_to_selected_scene(edit self) {
  list = @scene_list.take() else return
  @run(:move(:line(list.scenes[list.selected].line)))
}

// Swaps the list's selected scene with its neighbor, if it has one.
pub fn App.move_scene(edit self, direction: Direction) {
  claim identical(self, old self) or @document.undoes_to(old @document)
  claim identical(self, old self) or any swap: reorder.Swap {
    reorder.changes_only_order(old @document.lines, swap, @document.lines)
  }

  list = @scene_list else return
  selected = list.selected + direction.step
  swap = reorder.swap_with_next(list.scenes, min(list.selected, selected), @document.lines.size)
    else return

  @stop_typing()
  heading = Position { line: swap.destination(direction), offset: 0 }
  @document.replace_all(reorder.swap_scenes(@document.lines, swap), heading)
  @layout = Frozen.of(Layout(@document.lines, none))
  @scene_list = SceneList { scenes: scenes.list(@layout.elements), selected }
  @goal_column = none
  @notice.clear()
}

fn apply(edit edited: Document, command: Command, suggestions: [Suggestion]) {
  match command {
    :insert(text) => edited.insert(text)
    :paste(pieces) => edited.paste(pieces)
    :delete_backward | :delete_forward if edited.selection() is not none =>
      edited.remove_selection()
    :delete_backward => edited.delete_backward()
    :delete_forward => edited.delete_forward()
    :undo => edited.undo()
    :redo => edited.redo()
    :choose(kind) => edited.choose(kind)
    :choose_next => edited.choose(next_choice(edited.current_line().chosen))
    :accept_suggestion => if suggestions.first() is some(first) {
      edited.rewrite_line(first.applied_to(edited.current_line()))
    }
    :move(_) | :select(_) | :select_all | :deselect | :next_suggestion => {}
    :cut_selection | :copy_selection | :paste_clipboard | :find | :find_next | :rename => {}
  }
}

// Goes through the types in order, and then back to automatic.
fn next_choice(chosen: Kind?) -> Kind? {
  Kind.all.get(if chosen is some(kind) { Int(kind) + 1 } else { 0 })
}

fn App.column(self) -> Int { @goal_column else @layout.column_of(@document.caret) }

// Returns where a motion takes the caret, or none if there's nowhere to go.
fn App.destination(self, motion: Motion) -> Position? {
  caret = @document.caret
  match motion {
    :left => @document.before_caret()
    :right => @document.after_caret()
    :word_left => search.word_before(@document.lines, caret) else script.start
    :word_right => search.word_after(@document.lines, caret) else @document.end()
    :rows(distance) => @layout.row_from(caret, distance).place_at(@layout.elements, @column())
    :row_start => @layout.row_with(caret).position()
    :row_end => @layout.row_with(caret).place_at(@layout.elements, Int.max_value())
    :script_start => script.start
    :line(line) => Position { line, offset: 0 }
    :script_end => @document.end()
  }
}
