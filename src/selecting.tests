import ./editor {
  after, ctrl, ctrl_shift, down, end, escape, home, left, page_down, page_up, right, script_a,
  shift, split_speech, up,
}

test "Shift with any motion key selects from where the caret was to where that key goes" {
  (plain, shifted) = if each(false, true) {
    key = each(left, right, home, end)
    (ctrl(key), ctrl_shift(key))
  } else {
    key = each(left, right, up, down, home, end, page_up, page_down)
    (copy key, shift(key))
  }

  to_middle = ctrl(left).repeat(11) + right
  (from, to) = (after(script_a, to_middle), after(script_a, to_middle + plain.repeat(2)))
  selected = after(script_a, to_middle + shifted.repeat(2))
  expect selected.caret() == to.caret() and to.highlighted().is_empty()
  expect selected.app.document.selection() is some(span)
    and [span.start, span.end] == [from.app.document.caret, to.app.document.caret].sorted()
}

test "a selection is highlighted as it grows, shrinks and turns round" {
  var editor = after(script_a, ctrl_shift(left))
  expect editor.highlighted() == ["late."]
  editor.press(ctrl(left) + right + shift(right).repeat(2))
  expect editor.highlighted() == ["oo"]
  editor.press(shift(left).repeat(2))
  expect editor.app.document.selection() is none
  editor.press(shift(left).repeat(4))
  expect editor.highlighted() == ["RA ", "T"]
}

test "Ctrl-A highlights every line and line end, and moves nothing on the screen" {
  editor = after(script_a, up + ctrl("a"))
  expect editor.highlighted().join("/")
    == "INT. BAR - NIGHT /MARA /You are late. /BANG /Glass falls. / /EXT. PIER - DAWN /MARA /Too late."
  expect editor.frame.text() == after(script_a, "").frame.text()
}

test "a highlight keeps its place after wide characters and spaces that aren't shown" {
  editor = after("  東京\te\u{301}x", left + shift(left))
  expect editor.highlighted() == ["e\u{301}"] and editor.frame.text().contains("東京 e\u{301}x")
}

test "page marks are never selected" {
  editor = after(split_speech(), ctrl("a"))
  expect editor.frame.text().contains("(MORE)") and editor.frame.text().contains("MARA (CONT'D)")
  expect editor.highlighted().join("/").contains("/MARA /Go home now, all of you. /Nobody is")
}

test "Esc drops the selection, and so does another key, which then acts at the caret" {
  key = each(escape, left, right, up, ctrl(end), "\t", "\x1b2", ctrl("t"), ctrl("z"), ctrl("o"))
  motion = each(left, home)
  (selected, plain) =
    (after(script_a, ctrl_shift(motion) + key), after(script_a, ctrl(motion) + key))
  expect selected.app.document.selection() is none and selected.frame.runs() == plain.frame.runs()
  expect selected.file() == plain.file() and selected.caret() == plain.caret()
}

test "Shift-Up keeps its column across a short row, even after Esc" {
  var editor = after("Rain falls. / Go. / Wind blows", shift(up))
  editor.press(each("", escape))
  editor.press(shift(up))
  expect editor.caret() == (0, 10)
}

test "nothing is suggested while there's a selection" {
  var editor = after(script_a, "\r\rM")
  expect editor.bottom_row() == "Tab: MARA"
  editor.press(each(ctrl("a"), shift(left)))
  expect not editor.bottom_row().contains("Tab")
  editor.press("\t")
  expect editor.file() == "{script_a} /  / M"
}
