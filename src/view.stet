// What the screen shows.
import extra/term_ui as ui
import extra/tui { Frame, Style }
import ./app { App }
import ./keys

// This runs again after every key or timer, so it changes the state only inside a handler.
pub fn show(edit app: App) {
  ui.canvas((edit frame) => draw_script(edit frame, app))
  if ui.is_pressed(:char('q'), mods: :ctrl, help: "quit") { ui.quit() }
  ui.on_event(event => {
    command = keys.command_for(event) else return false
    app.run(command)
    true
  })

  ui.key_help()
}

fn draw_script(edit frame: Frame, app: App) {
  caret = app.document.caret
  top = max(caret.line + 1 - frame.rows, 0)
  for y, element in app.elements[top..].first_items(frame.rows) {
    frame.put(element.kind.indent, y, element.text, Style {})
  }

  current = app.elements[caret.line]
  frame.cursor =
    (current.kind.indent + tui.display_width(current.text[..caret.offset]), caret.line - top)
}
