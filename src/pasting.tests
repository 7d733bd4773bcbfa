import ./editor {
  after, ctrl, ctrl_shift, delete, down, end, home, left, pasted, right, shift, two_choices,
  two_scenes,
}

test "a whole script is cut and pasted back with its choices" {
  script =
    each(two_scenes, two_choices, "[speech]  / Go. / [action]  / [heading] ", "[action] BANG")
  var editor = after(script, ctrl("a") + ctrl("x"))

  // A removal within one line keeps its choice.
  expect editor.file() == if script.contains(" / ") { "" } else { "[action] " }
  editor.press(ctrl("v"))
  expect editor.file() == script and editor.app.document.caret == editor.app.document.end()
}

test "whole lines move to another scene with their choices, a step at a time" {
  var editor =
    after(two_scenes, ctrl(home) + ctrl(right).repeat(8) + shift(down).repeat(2) + ctrl("x"))
  cut = "INT. BAR - NIGHT / MARA / You are late. /  / EXT. PIER - DAWN / mara / Too late."
  expect editor.file() == cut

  editor.press(ctrl(right).repeat(5) + ctrl("v"))
  moved = cut.replace("mara", "[action] BANG / Glass falls. / mara")
  expect editor.file() == moved and editor.caret() == (7, 0)

  for (key, file) in [("z", cut[..]), ("z", two_scenes), ("y", cut[..]), ("y", moved[..])] {
    editor.press(ctrl(key))
    expect editor.file() == file
  }

  editor.press(ctrl("o"))
  expect editor.app.scene_list is some(list)
    and list.scenes.map(scene => scene.cast()) == ["MARA", "MARA"]
}

test "a cut that's refused keeps the script, the selection and the clipboard" {
  var editor = after(two_choices, ctrl_shift(left) + ctrl("c"))
  expect editor.highlighted() == ["four"]
  editor.press(ctrl(home) + ctrl(right) + ctrl_shift(right).repeat(2) + ctrl("x"))
  expect editor.bottom_row().starts_with("Not joined")
  expect editor.file() == two_choices and editor.highlighted() == ["two ", "three "]
  editor.press(ctrl(end) + ctrl("v"))
  expect editor.file() == "{two_choices}four"
}

test "a whole line brings its choice, and part of one is plain text" {
  before_four = ctrl(end) + ctrl(left)
  var editor = after(two_choices, ctrl(home) + shift(end) + ctrl("c") + before_four + ctrl("v"))
  expect editor.file() == two_choices and editor.bottom_row().starts_with("Not joined")

  editor.press(ctrl(home) + ctrl_shift(right) + ctrl("c") + before_four + ctrl("c"))
  expect editor.bottom_row().starts_with("Nothing to copy") and not editor.session.has_quit()
  editor.press(ctrl("v"))
  expect editor.file() == "[action] One two / [speech] three One four"
}

test "a line's choice goes with its words, even if the spaces around them stay" {
  words = ctrl(home) + right + shift(right).repeat(4)
  editor = after("[action]  BANG  / ", words + ctrl("c") + ctrl(end) + ctrl("v"))
  expect editor.file().ends_with(" / [action] BANG")
}

test "a pasted line joins what's there as two lines do" {
  (copied, there, joined) = each(
    ("[action] BANG", "Go", "[action] GoBANG"),
    ("[action] BANG", "[action] Go", "[action] GoBANG"),
    ("[action] BANG", "[speech] ", "[action] BANG"),
    ("BANG", "[speech] Go", "[speech] GoBANG"),
    ("BANG", "[speech] ", "[speech] BANG"),
    ("[action]  ", "[speech] Go", "[speech] Go "),
    ("[action]  ", "Go", "Go "),
  )
  editor = after("{copied} / {there}", ctrl(home) + shift(end) + ctrl("c") + ctrl(end) + ctrl("v"))
  expect editor.file() == "{copied} / {joined}"
}

test "a line may be pasted over all the text of one with another choice" {
  keys = ctrl(home) + shift(end) + ctrl("c") + ctrl(end) + shift(home) + ctrl("v")
  expect after(two_choices, keys).file() == "[action] One two / [action] One two"
  expect after(two_choices, keys + ctrl("z")).file() == two_choices
}

test "a paste from the terminal is plain text, even if it looks like a tag" {
  expect after("", pasted("[action] BANG")).file() == "[auto] [action] BANG"
}

test "with nothing to cut, copy or paste, there's only a message" {
  (key, verb) = each((ctrl("x"), "cut"), (ctrl("c"), "copy"), (ctrl("v"), "paste"))
  editor = after(two_scenes, key)
  expect editor.bottom_row().starts_with("Nothing to {verb}") and editor.app.document.revision == 0
  expect after(two_scenes, ctrl_shift(left) + each(ctrl("v"), pasted(""))).highlighted()
    == ["late."]
}

test "a paste of one letter is a step of its own, even in the middle of a word" {
  var editor =
    after("x", ctrl("a") + ctrl("c") + delete + "ab" + each(ctrl("v"), pasted("x")) + "cd")
  for file in ["abx", "ab", ""] {
    editor.press(ctrl("z"))
    expect editor.file() == file
  }
}
