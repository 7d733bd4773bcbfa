// The editor's state, and what the writer can do to it. There are no ports here.
import ./document { Document }
import ./recognize
import ./script { Element, Line, Position }

pub type Motion = left | right | script_start | script_end
pub type Command = insert(Text) | delete_backward | delete_forward | move(Motion)

pub type App { pub readonly document: Document, pub readonly elements: List<Element> }

pub fn App.new(take lines: List<Line>) -> App {
  document = Document(lines)
  App { elements: recognize.elements(document.lines), document }
}

pub fn App.run(edit self, command: Command) {
  match command {
    :insert(text) => @document.insert(text)
    :delete_backward => @document.delete_backward()
    :delete_forward => @document.delete_forward()
    :move(motion) => if @destination(motion) is some(place) { @document.move_to(place) }
  }

  typing = if command is :move(_) { none } else { @document.caret.line }
  @elements = recognize.elements(@document.lines, typing)
}

// Returns where a motion takes the caret, or none if there's nowhere to go.
fn App.destination(self, motion: Motion) -> Position? {
  match motion {
    :left => @document.before_caret()
    :right => @document.after_caret()
    :script_start => Position { line: 0, offset: 0 }
    :script_end => @document.end()
  }
}
