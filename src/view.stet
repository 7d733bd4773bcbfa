// What the screen shows.
import unicode
import extra/term_ui as ui
import extra/tui { Frame, Style }
import ./app { App, Prompt }
import ./keys
import ./printing
import ./rows { Content }
import ./script
import ./wrap

// This runs again after every key or timer, so it changes the state only inside a handler.
pub fn show(edit app: App, file_name: Str, is_saved: Bool) {
  ui.with_size((_, height) => {
    ui.canvas((edit frame) => draw_script(edit frame, app))
    ui.on_event(event => {
      if app.prompt is none {
        app.run(keys.command_for(event, height) else return false)
      } else {
        app.run_in_prompt(keys.prompt_command_for(event) else return false)
      }

      true
    })
  })

  status_bar(app, file_name, is_saved)
  if ui.is_pressed(:char('q'), mods: :ctrl) { ui.quit() }
  message_bar(app)
  if app.prompt is some(prompt) { prompt_bar(prompt) }
  if app.prompt is none and ui.is_pressed(:char('o'), mods: :ctrl) { app.open_scene_list() }
  if app.scene_list is not none { scene_dialog(edit app) }
}

const muted = Style { dim: true }

fn status_bar(app: App, file_name: Str, is_saved: Bool) {
  caret = app.document.caret
  ui.row(gap: 2, padding: (1, 0), style: Style { reverse: true }, () => {
    kind = app.display.layout.elements[caret.line].kind
    ui.label(
      if app.document.current_line().chosen is none {
        "{kind.label}"
      } else {
        "{kind.label} (chosen)"
      }
    )
    ui.label(
      if is_saved { "{file_name}" } else { "{file_name} (unsaved)" },
      align: :right,
      width: :fill,
    )
    ui.label("Page {app.display.layout.page_number(caret)} of {app.display.layout.page_count()}")
  })
}

fn message_bar(app: App) {
  if not app.notice.is_empty() { return ui.text(" {app.notice}", style: Style { bold: true }) }
  if app.prompt is not none { return }

  help = match app.display.suggestions {
    [] => "^X cut ^C copy ^V paste ^F find ^T type ^O scenes ^Z undo ^E export ^Q quit"
    [only] => "Tab: {only.line}"
    [first, second, ..] => "Tab: {first.line}   Shift-Tab: {second.line}"
  }

  ui.label(" {help}", style: muted)
}

// A long text scrolls, to keep its end in sight.
fn prompt_bar(prompt: Prompt) {
  ui.canvas(height: :fixed(1), (edit frame) => {
    room = frame.columns - 1  // The cursor takes a column.
    label = prompt_label(prompt, room)
    row = label + unicode.truncate_start(wrap.printable(prompt.text), room - wrap.width(label))
    frame.put(0, 0, row, Style {})
    frame.cursor = (wrap.width(row), 0)
  })
}

// `room` is for both the label and the text. A long name gives up to half of its room to the text.
fn prompt_label(prompt: Prompt, room: Int) -> Text {
  match prompt.question {
    :find => " Find: "
    :rename(character) => {
      (before, after) = (" Rename ", " to: ")
      spare = room - before.size - after.size
      columns = max(spare - wrap.width(prompt.text), spare / 2)
      before + unicode.truncate(wrap.printable(character), columns) + after
    }
  }
}

fn scene_dialog(edit app: App) {
  ui.dialog("scenes", "Who speaks in each scene", width: :percent(90), height: :percent(80), () => {
    if edit app.scene_list is some(list) {
      list.selected = ui.list("list", list.scenes.size, list.selected, index => {
        scene = list.scenes[index]
        ui.label(scene.title(app.display.layout.elements), style: Style { bold: true })
        ui.row(padding: (3, 0), () => ui.text(scene.cast(), width: :fill))
      })
    }

    if ui.is_pressed(:enter, help: "go there") { app.go_to_selected_scene() }
    if ui.is_pressed(:up, mods: :shift, help: "move up") { app.move_scene(:up) }
    if ui.is_pressed(:down, mods: :shift, help: "move down") { app.move_scene(:down) }
    if ui.is_pressed(:escape, help: "close") { app.scene_list = none }
    if ui.is_pressed(:char('q'), mods: :ctrl) { ui.quit() }

    // Ctrl-Z would otherwise suspend the editor, and its saving with it. Ctrl-C would quit.
    _ = ui.is_pressed(:char('z'), mods: :ctrl)
    _ = ui.is_pressed(:char('c'), mods: :ctrl)
    ui.key_help()
  })
}

table style_of(content: Content) -> Style {
  :text(:heading)   => Style { bold: true }
  :text(:speaker)   => Style { color: :cyan }
  :text(:direction) => Style { italic: true }
  else              => Style {}
}

// As on a typewriter, the paper moves and the caret's row stays in the middle.
fn draw_script(edit frame: Frame, app: App) {
  layout = app.display.layout
  caret_row = layout.find(app.document.caret).0
  caret_column = layout.column_of(app.document.caret)
  top = max(caret_row - frame.rows / 2, 0)

  // The page is centered, unless that would put the caret out of sight.
  left = min(max((frame.columns - script.page_width) / 2, 0), frame.columns - 1 - caret_column)
  for y, shown in layout.rows[top..].first_items(frame.rows) {
    match shown {
      :script(row) => {
        frame.put(left, y, row.text(layout.elements), style_of(row.content))
        if app.document.selection() is some(span)
            and row.part_in(layout.elements, span) is some((column, text)) {
          frame.put(left + column, y, text, Style { ..style_of(row.content), reverse: true })
        }

        is_chosen = app.document.lines[row.line].chosen is not none and row.content is not :gap
        if is_chosen { frame.put(left - 2, y, "•", Style { color: :magenta }) }
      }
      :foot(foot) => frame.put(left, y, printing.foot_row(foot), muted)
      :continued_name(name) => frame.put(left, y, printing.continued_row(name), muted)
      :page_break(number) => frame.put(left, y, page_rule(number), Style { color: :yellow })
    }
  }

  // The prompt has the cursor while it's open.
  if app.prompt is not none { return }

  if app.display.suggestions.first() is some(suggestion) {
    is_blank = layout.elements[app.document.caret.line].is_blank()
    column = if is_blank { suggestion.kind.indent } else { caret_column }
    frame.put(left + column, caret_row - top, suggestion.untyped_part(), muted)
  }

  frame.cursor = (left + caret_column, caret_row - top)
}

fn page_rule(number: Size) -> Text { unicode.center(" page {number} ", script.page_width, '─') }
