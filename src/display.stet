// How the script is shown. That's as it will be printed, unless a line is being typed: then a name
// there needs no speech yet, and there may be suggestions. Typing starts and stops only here.
import ./document { Change, Document }
import ./layout { Layout }
import ./recognize
import ./script { Line }
import ./suggest { Suggestion }

pub type Display {
  // The line that's being typed, if any. It's the caret's.
  pub readonly typed_line: Size?,
  // It's frozen because the event loop copies the Display for each key.
  pub readonly layout: Frozen<Layout>,
  // The first is the one that Tab accepts.
  pub readonly suggestions: List<Suggestion> = [],
  // Whether a rename has interrupted the typing.
  is_after_rename: Bool = false,
}
  claim if @typed_line is none { @suggestions.is_empty() }

pub spec fn Display.is_of(self, lines: [Line]) -> Bool {
  @layout.value == Layout(lines, @typed_line)
    and @layout.elements == recognize.elements(lines, @typed_line)
}

fn laid_out(lines: [Line], typed_line: Size?) -> Display {
  Display { typed_line, layout: Frozen.of(Layout(lines, typed_line)) }
}

pub fn Display.as_printed(lines: [Line]) -> Display { laid_out(lines, none) }

// Every change at the caret is typing, even a cut or a choice of type.
pub fn Display.start_typing(edit self, document: Document) {
  self = laid_out(document.lines, document.caret.line)
  @suggest(document)
}

// `lines` are those that it shows already.
pub fn Display.stop_typing(edit self, lines: [Line]) {
  if @typed_line is not none { self = Display.as_printed(lines) }
}

// This is for a command that doesn't always change the script at the caret.
pub fn Display.follow_edit(edit self, document: Document, change: Change) {
  match change {
    :at_caret => @start_typing(document)
    // Undoing a move or a rename mustn't make a speaker of a name that the caret lands on.
    :script_wide => self = Display.as_printed(document.lines)
    :nothing => if @is_after_rename { @stop_typing(document.lines) } else { @suggest(document) }
  }
}

// A name that's being typed is still a speaker once it's renamed, but nothing is suggested for it.
// That lasts until the next edit or motion, even one that has no effect.
pub fn Display.follow_rename(edit self, lines: [Line]) {
  self = Display { ..laid_out(lines, @typed_line), is_after_rename: true }
}

fn Display.suggest(edit self, document: Document) {
  if @typed_line is none { return }
  @suggestions = suggest.at(@layout.elements, document.current_line(), document.caret)
}

pub fn Display.drop_suggestions(edit self) { @suggestions.clear() }

pub fn Display.next_suggestion(edit self) { @suggestions.push(@suggestions.remove(0)) }
