import ./editor {
  Editor, after, bar, ctrl, ctrl_shift, delete, down, escape, find, left, pasted, shift, two_scenes,
  up,
}

fn Editor.selected_scene(self) -> List<Text> { @highlighted().map(row => copy row.trim()) }

test "Shift-Up swaps a scene with the one above, and one undo puts it back" {
  var editor = after(two_scenes, ctrl("o"))
  moved = "EXT. PIER - DAWN / [speaker] mara / Too late. / {bar}"
  for _ in 0..2 {
    editor.press(shift(up))
    expect editor.selected_scene() == ["1. EXT. PIER - DAWN", "MARA"]
    expect editor.file() == moved and editor.caret() == (0, 0)
  }

  editor.press(down)
  expect editor.selected_scene() == ["2. INT. BAR - NIGHT", "MARA"]
  editor.press(escape)
  editor.press(ctrl("z"))
  expect editor.file() == two_scenes and editor.caret() == (8, 9)
  editor.press(ctrl("y"))
  expect editor.file() == moved
}

const hall = "FADE IN: / int. hall / Dust. / INT. ROOF - DAY / THE END"

test "a scene that moves down isn't swallowed by the line above it" {
  var editor = after(hall, ctrl("o") + up + shift(down).repeat(each(1, 2)))
  expect editor.file() == "FADE IN: / INT. ROOF - DAY / [action] THE END / int. hall / Dust."
  expect editor.selected_scene() == ["2. INT. HALL", "(nobody speaks)"] and editor.caret() == (3, 0)
  editor.press(up)
  expect editor.selected_scene() == ["1. INT. ROOF - DAY", "(nobody speaks)"]
}

test "undoing a move shows the script as it was, with no name being typed" {
  var editor = after(hall, ctrl("o") + shift(up) + escape)
  editor.press(each("", "x{ctrl("z")}") + ctrl("z"))
  expect editor.frame.runs() == Editor(hall).frame.runs()
}

test "an opening stays first, even if someone speaks in it" {
  script = "JON / Go. / {two_scenes}"
  editor = after(script, ctrl("o") + up + each(shift(up), up + shift(up), up + shift(down)))
  expect editor.app.document.revision == 0 and editor.caret() == (10, 9)
  expect after(script, ctrl("o") + shift(up)).file().starts_with("JON / Go. / EXT. PIER")
}

test "the highlight follows a scene through a list that scrolls" {
  rooms = "INT. ROOM / Dust. / ".repeat(29) + "INT. ROOM"
  editor = after("{rooms} / EXT. ROAD", ctrl("o") + shift(up).repeat(30))
  expect editor.selected_scene()[0] == "1. EXT. ROAD" and editor.file() == "EXT. ROAD / {rooms}"
}

test "the scene list shows its keys" {
  expect after(two_scenes, ctrl("o")).frame
    .text()
    .contains("enter go there  shift+up move up  shift+down move down  escape close")
}

fn rewriting_keys() -> List<Text> {
  [
    up,
    ctrl(left),
    shift(up),
    shift(down),
    shift(left),
    ctrl_shift(left),
    ctrl("a"),
    ctrl("x"),
    ctrl("c"),
    ctrl("v"),
    delete,
    "\r",
    " ",
    pasted("ext. road\rJON"),
    ctrl("t"),
    find("a"),
    ctrl("o") + shift(up) + escape,
    ctrl("o") + shift(down) + escape,
  ]
}

// Each paste can double the script.
type Choices = List<u8> where it.size <= 40

test "in any mix of moves, cuts and pastes, each is one step for undo and redo" (choices: Choices) {
  set_time_limit(120s)
  keys = rewriting_keys()
  var editor = Editor(two_scenes.replace("Glass", "[speech] Glass"))
  for choice in choices {
    before = copy editor.app.document
    editor.press(keys[choice % keys.size])
    if editor.app.document.revision != before.revision { editor.expect_undo_and_redo(before) }
  }
}
