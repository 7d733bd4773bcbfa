// The editor's state, and what the writer can do to it. There are no ports here.
import ./document { Document }
import ./layout { Layout }
import ./script { Line, Position }

pub type Motion =
  | left
  | right
  | rows(Int)  // down, or up if it's negative
  | row_start
  | row_end
  | script_start
  | script_end

pub type Command = insert(Text) | delete_backward | delete_forward | move(Motion)

pub type App {
  pub readonly document: Document,
  // It's frozen because the event loop copies the App for each key.
  pub readonly layout: Frozen<Layout>,
  // The column that a run of Up and Down keeps to, across shorter rows.
  goal_column: Int? = none,
}

pub fn App.new(take lines: List<Line>) -> App {
  document = Document(lines)
  App { layout: Frozen.of(Layout(document.lines, none)), document }
}

pub fn App.run(edit self, command: Command) {
  is_vertical = command is :move(:rows(_))
  @goal_column = if is_vertical { @column() } else { none }
  match command {
    :insert(text) => @document.insert(text)
    :delete_backward => @document.delete_backward()
    :delete_forward => @document.delete_forward()
    :move(motion) => if @destination(motion) is some(place) { @document.move_to(place) }
  }

  typing = if command is :move(_) { none } else { @document.caret.line }
  @layout = Frozen.of(Layout(@document.lines, typing))
}

fn App.column(self) -> Int { @goal_column else @layout.column_of(@document.caret) }

// Returns where a motion takes the caret, or none if there's nowhere to go.
fn App.destination(self, motion: Motion) -> Position? {
  caret = @document.caret
  match motion {
    :left => @document.before_caret()
    :right => @document.after_caret()
    :rows(distance) => @layout.row_from(caret, distance).place_at(@layout.elements, @column())
    :row_start => @layout.row_with(caret).position()
    :row_end => @layout.row_with(caret).place_at(@layout.elements, Int.max_value())
    :script_start => Position { line: 0, offset: 0 }
    :script_end => @document.end()
  }
}
