// What the screen shows.
import extra/term_ui as ui
import extra/tui { Frame, Style }
import ./app { App }
import ./keys
import ./rows { Content }
import ./script

// This runs again after every key or timer, so it changes the state only inside a handler.
pub fn show(edit app: App) {
  ui.canvas((edit frame) => draw_script(edit frame, app))
  if ui.is_pressed(:char('q'), mods: :ctrl, help: "quit") { ui.quit() }
  ui.on_event(event => {
    command = keys.command_for(event) else return false
    app.run(command)
    true
  })

  ui.key_help()
}

table style_of(content: Content) -> Style {
  :text(:heading)   => Style { bold: true }
  :text(:speaker)   => Style { color: :cyan }
  :text(:direction) => Style { italic: true }
  else              => Style {}
}

// As on a typewriter, the paper moves and the caret's row stays in the middle.
fn draw_script(edit frame: Frame, app: App) {
  layout = app.layout
  caret_row = layout.find(app.document.caret)
  caret_column = layout.column_of(app.document.caret)
  top = max(caret_row - frame.rows / 2, 0)

  // The page is centered, unless that would put the caret out of sight.
  left = min(max((frame.columns - script.page_width) / 2, 0), frame.columns - 1 - caret_column)
  for y, row in layout.rows[top..].first_items(frame.rows) {
    frame.put(left, y, row.text(layout.elements), style_of(row.content))
  }

  frame.cursor = (left + caret_column, caret_row - top)
}
