import ./editor { Editor }
import ./samples

// Few enough commands that every short run of them can be tried.
const commands: List<Command> = [
  :insert("a"),
  :insert("\n"),
  :delete_backward,
  :delete_forward,
  :move(:left),
  :move(:script_end),
  :choose(:speech),
  :accept_suggestion,
  :next_suggestion,
  :undo,
  :redo,
]

// Returns an editor whose caret is at the end of this line, under a scene to suggest things from.
fn app_at(take last: Line) -> App {
  App(samples.lines("INT. QUAY\nQUAID\nGo.\nQUINN\nNo.\n") + [last])
}

// Calls `check` with the editor before and after each command, in every run of up to `length`.
fn after_every_run(app: App, length: Size, check: fn(App, Command, App)) {
  if length == 0 { return }
  for command in commands {
    var next = copy app
    next.run(command)
    check(app, command, next)
    after_every_run(next, length - 1, check)
  }
}

test "Tab keeps a chosen type, and so does undoing and redoing it" {
  (typed, whole, kind) = each(("q", "QUAID", Kind.speaker), ("ext. q", "EXT. QUAY", Kind.heading))
  var app = app_at(Line { text: "", chosen: kind })
  app.run(:insert(typed))
  app.run(:accept_suggestion)
  expect app.document.current_line() == Line { text: whole, chosen: kind }
  app.run(:undo)
  expect app.document.current_line() == Line { text: typed, chosen: kind }
  app.run(:redo)
  expect app.document.current_line() == Line { text: whole, chosen: kind }
}

// Whether the script's last Q is on a line that was chosen to be of this type, and is shown so.
fn App.has_last_q_as(self, kind: Kind) -> Bool {
  line = @document.lines.find_last_where(line => line.text.contains("Q")) else return false
  @document.lines[line].chosen == kind and @display.layout.elements[line].kind == kind
}

fn App.q_count(self) -> Int { @document.lines.sum(line => line.text.count("Q")) }

test "no run of commands takes a chosen type from its words, unless it chooses another" {
  (text, kind) = each(("QU", Kind.speaker), ("EXT. QU", Kind.heading), ("QU", Kind.action))
  var app = app_at(Line { text: "", chosen: kind })
  app.run(:insert(text))
  after_every_run(app, 3, (before, command, after) => {
    if before.has_last_q_as(kind) and after.q_count() == before.q_count() {
      // The only type that these runs choose is speech, and a redo may choose it again.
      expect after.has_last_q_as(kind)
        or (command is :choose(_) | :redo and after.has_last_q_as(:speech))
    }
  })
}

test "any one change can be undone, and then redone" {
  after_every_run(app_at(Line { text: "QU", chosen: :speaker }), 3, (before, command, after) => {
    if command is :undo | :redo or after.document.lines == before.document.lines { return }

    // A letter goes back with the rest of its word.
    var editor = Editor.showing(after)
    editor.expect_undo_and_redo(if command == :insert("a") { none } else { before.document })
  })
}
