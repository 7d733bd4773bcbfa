// An editor with no terminal, for tests that press keys and read back the screen and the file.
import extra/term_ui as ui
import extra/tui { Frame }
import ./app { App }
import ./document { Document }
import ./samples
import ./view

// What a terminal sends for each key. Enter is "\r", and Tab is "\t".
pub const up = "\x1b[A"
pub const down = "\x1b[B"
pub const right = "\x1b[C"
pub const left = "\x1b[D"
pub const home = "\x1b[H"
pub const end = "\x1b[F"
pub const page_up = "\x1b[5~"
pub const page_down = "\x1b[6~"
pub const delete = "\x1b[3~"
pub const backspace = "\x7f"
pub const escape = "\x1b"
pub const shift_tab = "\x1b[Z"

pub fn shift(key: Str) -> Text { modified(key, 2) }

pub fn ctrl_shift(key: Str) -> Text { modified(key, 6) }

// The key is a letter or a motion key.
pub fn ctrl(key: Str) -> Text {
  if key.size == 1 { "{Char(key[0] & 0x1f)}" } else { modified(key, 5) }
}

pub fn alt(digit: Int) -> Text { "\x1b{digit}" }

pub fn pasted(text: Str) -> Text { "\x1b[200~{text}\x1b[201~" }

pub fn find(text: Str) -> Text { "{ctrl("f")}{text}\r" }

pub fn rename_to(name: Str) -> Text { "{ctrl("r")}{name}\r" }

fn modified(key: Str, code: Int) -> Text {
  if key.strip_suffix("~") is some(stem) { return "{stem};{code}~" }
  "\x1b[1;{code}{key.last_bytes(1)}"
}

// A script is written as its file, with " / " between the lines.
pub const bar = "INT. BAR - NIGHT / MARA / You are late. / [action] BANG / Glass falls. / "
pub const two_scenes = "{bar} / EXT. PIER - DAWN / mara / Too late."
pub const two_choices = "[action] One two / [speech] three four"

// Page 1 ends after this speech's first sentence.
pub fn split_speech() -> Text {
  "Rain. / ".repeat(49)
    + " / MARA / Go home now, all of you. Nobody is coming for us tonight, "
    + "and nobody is coming for us tomorrow or the day after that."
}

pub data Editor { app: App, session: ui.Session, frame: Frame }

pub fn Editor.new(script: Str, size: (Int, Int) = (80, 24)) -> Editor {
  Editor.showing(App(samples.from_slashed(script)), size)
}

pub fn Editor.showing(take app: App, size: (Int, Int) = (80, 24)) -> Editor {
  var editor = Editor { app, session: ui.Session.new(size), frame: Frame.new(size) }
  editor.press("")
  editor
}

pub fn Editor.press(edit self, keys: Str) {
  @session.send_keys(keys)
  @frame = @session.render((edit provider) => with ui.View = edit provider {
    view.show(edit @app, "play.txt", true)
  })
}

pub fn after(script: Str, keys: Str, size: (Int, Int) = (80, 24)) -> Editor {
  var editor = Editor(script, size)
  editor.press(keys)
  editor
}

pub fn Editor.file(self) -> Text { samples.to_slashed(@app.document.lines) }

pub fn Editor.caret(self) -> (Int, Int) { (@app.document.caret.line, @app.document.caret.offset) }

// Returns what's highlighted in each row that has any, apart from the status bar.
pub fn Editor.highlighted(self) -> List<Text> {
  @frame.runs()
    .map(row => row.filter(run => run.style.reverse).map(run => copy run.text).join(""))
    .filter(text => not text.is_empty() and not text.contains("play.txt"))
}

pub fn Editor.status_bar(self) -> Text { @frame.text().lines()[@frame.rows - 2].trim() }

pub fn Editor.bottom_row(self) -> Text { @frame.text().lines()[@frame.rows - 1].trim() }

// Expects one undo to put back the lines and the caret of `before`, if that's given, and then one
// redo to put back those that the editor has now.
pub fn Editor.expect_undo_and_redo(edit self, before: Document?) {
  changed = copy @app.document
  @press(ctrl("z"))
  if before is some(earlier) {
    expect @app.document.lines == earlier.lines and @app.document.caret == earlier.caret
  }

  @press(ctrl("y"))
  expect @app.document.lines == changed.lines and @app.document.caret == changed.caret
}
