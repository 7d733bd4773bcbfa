// A Session runs the view with no terminal.

const left = "\x1b[D"

// Returns the screen after these keys are typed into an empty script.
fn screen_after(typed: Str) -> Frame {
  var app = App([]), session = ui.Session.new((80, 24))
  session.send_keys(typed)
  session.render((edit provider) => with ui.View = edit provider { show(edit app) })
}

test "what's typed or pasted is shown, with the cursor after it" {
  frame = screen_after("Rain.\r\x1b[200~Wnd.\x1b[201~{left.repeat(3)}i")
  expect frame.text().starts_with("Rain.\nWind.\n") and frame.cursor == (2, 1)
}

test "a name is indented as it's typed, and Enter goes to the speech's margin" {
  expect screen_after("MARA").cursor == (26, 0)
  expect screen_after("MARA\r").cursor == (10, 1)
  expect screen_after("MARA\r(").cursor == (17, 1)
}
