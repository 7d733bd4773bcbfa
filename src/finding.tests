import ./editor {
  after, alt, backspace, ctrl, ctrl_shift, delete, end, escape, find, left, pasted, shift,
  split_speech, two_scenes, up,
}

test "Ctrl-F selects a match in any case, and Ctrl-G goes on round the script" {
  var editor = after(two_scenes, find("LATE"))
  for caret in [(2, 12), (8, 8), (2, 12)] {
    expect editor.highlighted() == ["late"] and editor.caret() == caret
    editor.press(ctrl("g"))
  }

  for keys in [find("action"), ctrl("g")] {
    editor.press(keys)
    expect editor.bottom_row() == "Not found: action"
    expect editor.highlighted() == ["late"] and editor.caret() == (8, 8)
  }

  expect editor.file() == two_scenes and editor.app.document.revision == 0
}

test "a match goes across a page break, and leaves out its marks" {
  mark = each("(MORE)", "(CONT'D)", "page 2")
  var editor = after(split_speech(), find(mark))
  expect editor.bottom_row() == "Not found: {mark}"
  editor.press(find("you. nobody"))
  expect editor.highlighted() == ["you. ", "Nobody"]
  editor.press(ctrl("c") + ctrl(end) + "\r\r" + ctrl("v"))
  expect editor.file() == "{split_speech()} /  / you. Nobody"
}

test "typing, pasting and Backspace edit only the prompt's text" {
  var editor = after(two_scenes, ctrl_shift(left) + ctrl("c") + ctrl("f"))
  editor.press("{backspace}東e\u{301}{backspace}" + ctrl("v") + pasted("a\rb\r"))
  expect editor.bottom_row() == "Find: 東late.a b" and editor.frame.cursor == (17, 23)
  expect editor.file() == two_scenes and editor.highlighted() == ["late."]
}

test "other keys do nothing at the prompt" {
  var editor = after(two_scenes, "\r\rM{ctrl("f")}go")
  before = editor.frame.runs()
  editor.press(
    each(left, shift(up), delete, "\t", alt(2), ctrl(each("a", "f", "g", "o", "t", "x", "z")))
  )
  expect editor.frame.runs() == before and editor.file() == "{two_scenes} /  / M"
}

test "an editor's key that does nothing at the prompt still takes a message away" {
  var editor = after(two_scenes, ctrl("f"))
  editor.app.notice = "Not saved"
  editor.press(ctrl("b"))
  expect editor.frame.text().contains("Not saved")
  editor.press(each(left, "\t", ctrl("z")))
  expect not editor.frame.text().contains("Not saved") and editor.bottom_row() == "Find:"
}

test "Esc, or Enter with no text, cancels and keeps the last search" {
  var editor = after(two_scenes, find("late") + ctrl("f") + each("\r", "mara{escape}"))
  expect editor.bottom_row().ends_with("quit")
  expect editor.highlighted() == ["late"] and editor.caret() == (2, 12)
  editor.press(ctrl("g"))
  expect editor.caret() == (8, 8)
}

test "Ctrl-G asks if there was no search" {
  expect after(two_scenes, ctrl("g")).bottom_row() == "Find:"
}

test "a long text scrolls in the prompt, and the keys still work when it isn't found" {
  var editor = after(two_scenes, ctrl("f") + pasted("word ".repeat(1000) + "end"))
  expect editor.bottom_row().ends_with("word end") and editor.frame.cursor == (79, 23)
  editor.press("\r")
  expect editor.frame.text().contains("Not found: word")
  editor.press(escape)
  expect editor.frame.text() == after(two_scenes, "").frame.text()
}

test "a match ends the suggestions, and typing replaces it" {
  var editor = after(two_scenes, "\r\rM" + find("glass"))
  expect editor.app.display.suggestions.is_empty()
  editor.press("Rain")
  expect editor.file().contains("/ Rain falls. /")
}

test "the help row has the main keys, within 80 columns" {
  expect after("", "").bottom_row()
    == "^X cut ^C copy ^V paste ^F find ^T type ^O scenes ^Z undo ^E export ^Q quit"
}
