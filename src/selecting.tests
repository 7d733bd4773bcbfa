import ./editor {
  after, alt, backspace, ctrl, ctrl_shift, delete, down, end, escape, home, left, page_down,
  page_up, pasted, right, shift, shift_tab, split_speech, two_choices, two_scenes, up,
}

test "Shift with any motion key selects from where the caret was to where that key goes" {
  (plain, shifted) = if each(false, true) {
    key = each(left, right, home, end)
    (ctrl(key), ctrl_shift(key))
  } else {
    key = each(left, right, up, down, home, end, page_up, page_down)
    (copy key, shift(key))
  }

  to_middle = ctrl(left).repeat(11) + right
  (from, to) = (after(two_scenes, to_middle), after(two_scenes, to_middle + plain.repeat(2)))
  selected = after(two_scenes, to_middle + shifted.repeat(2))
  expect selected.caret() == to.caret() and to.highlighted().is_empty()
  expect selected.app.document.selection() is some(span)
    and [span.start, span.end] == [from.app.document.caret, to.app.document.caret].sorted()
}

test "a selection is highlighted as it grows, shrinks and turns round" {
  var editor = after(two_scenes, ctrl_shift(left))
  expect editor.highlighted() == ["late."]
  editor.press(ctrl(left) + right + shift(right).repeat(2))
  expect editor.highlighted() == ["oo"]
  editor.press(shift(left).repeat(2))
  expect editor.app.document.selection() is none
  editor.press(shift(left).repeat(4))
  expect editor.highlighted() == ["RA ", "T"]
}

test "Ctrl-A highlights every line and line end, and moves nothing on the screen" {
  editor = after(two_scenes, up + ctrl("a"))
  expect editor.highlighted().join("/")
    == "INT. BAR - NIGHT /MARA /You are late. /BANG /Glass falls. / /EXT. PIER - DAWN /MARA /Too late."
  expect editor.frame.text() == after(two_scenes, "").frame.text()
}

test "a highlight keeps its place after wide characters and spaces that aren't shown" {
  editor = after("  東京\te\u{301}x", left + shift(left))
  expect editor.highlighted() == ["e\u{301}"] and editor.frame.text().contains("東京 e\u{301}x")
}

test "page marks are never selected" {
  editor = after(split_speech(), ctrl("a"))
  expect editor.frame.text().contains("(MORE)") and editor.frame.text().contains("MARA (CONT'D)")
  expect editor.highlighted().join("/").contains("/MARA /Go home now, all of you. /Nobody is")
}

test "Esc drops the selection, and so does another key, which then acts at the caret" {
  key = each(escape, left, right, up, ctrl(end), "\t", alt(2), ctrl("t"), ctrl("z"), ctrl("o"))
  motion = each(left, home)
  (selected, plain) =
    (after(two_scenes, ctrl_shift(motion) + key), after(two_scenes, ctrl(motion) + key))
  expect selected.app.document.selection() is none and selected.frame.runs() == plain.frame.runs()
  expect selected.file() == plain.file() and selected.caret() == plain.caret()
}

test "Shift-Tab with nothing to offer drops the selection" {
  var editor = after("Too late.", shift(home) + shift_tab)
  expect editor.highlighted().is_empty() and editor.file() == "Too late."
  editor.press("Go. ")
  expect editor.file() == "Go. Too late."
}

test "copying doesn't lose the column that Up keeps to" {
  editor = after("Rain falls hard. / Go. / Wind blows", shift(up) + ctrl("c") + up + "X")
  expect editor.file() == "Rain fallsX hard. / Go. / Wind blows"
}

test "Shift-Up keeps its column across a short row, even after Esc" {
  var editor = after("Rain falls. / Go. / Wind blows", shift(up))
  editor.press(each("", escape))
  editor.press(shift(up))
  expect editor.caret() == (0, 10)
}

test "nothing is suggested while there's a selection" {
  var editor = after(two_scenes, "\r\rM")
  expect editor.bottom_row() == "Tab: MARA"
  editor.press(each(ctrl("a"), shift(left)))
  expect not editor.bottom_row().contains("Tab")
  editor.press("\t")
  expect editor.file() == "{two_scenes} /  / M"
}

test "a word that's typed over a selection is undone with it, in one step" {
  var editor = after(two_scenes, ctrl_shift(left) + "soon.")
  expect editor.file() == two_scenes.replace("Too late.", "Too soon.")
  expect editor.highlighted().is_empty()
  editor.press(ctrl("z"))
  expect editor.file() == two_scenes
  editor.press(ctrl("y"))
  expect editor.file().ends_with("Too soon.")
}

test "Enter or a paste replaces the selection, and Backspace or Delete removes it" {
  (key, rest) = each(("\r", " / "), (pasted("a\rb"), "a / b"), (backspace, ""), (delete, ""))
  expect after("Too late.", ctrl_shift(left) + key).file() == "Too {rest}"
}

test "a removal within one line keeps its choice, even if no text is left" {
  expect after(two_choices, shift(home) + delete).file() == "[action] One two / [speech] "
}

test "across lines, a line with no text left loses its choice" {
  expect after(two_choices, ctrl(left) + ctrl_shift(home) + delete).file() == "[speech] four"
  expect after(two_choices, ctrl_shift(left).repeat(3) + delete).file() == "[action] One "
  expect after(two_choices, ctrl("a") + delete).file() == ""
  expect after("[action]  One / Two", left + ctrl_shift(left).repeat(2) + delete).file() == " o"
}

test "a removal or replacement that would put two choices in one line changes nothing" {
  var editor = after(two_choices, ctrl(home) + ctrl(right) + ctrl_shift(right).repeat(2))
  for key in [delete, backspace, "x", pasted("ab")] {
    editor.press(key)
    expect editor.bottom_row().starts_with("Not joined")
    expect editor.file() == two_choices and editor.highlighted() == ["two ", "three "]
  }
}

test "a replacement with a line break keeps the two sides apart, each with its own choice" {
  tag = each("[speech] ", "")
  editor =
    after("[action] One two / {tag}three four", ctrl(left) + ctrl_shift(left).repeat(2) + "\r")
  expect editor.file() == "[action] One  / {tag}four" and editor.caret() == (1, 0)
}
