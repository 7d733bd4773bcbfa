import ./editor {
  Editor, after, alt, backspace, ctrl, ctrl_shift, delete, down, end, escape, home, left, page_down,
  page_up, pasted, right, shift, shift_tab, up,
}
import ./recognize
import ./samples

// Returns the screen after these keys are typed into an empty script. At the usual width, the page
// begins in column 0.
fn screen_after(typed: Str, size: (Int, Int) = (61, 24)) -> Frame { after("", typed, size).frame }

test "what's typed or pasted is shown, with the cursor after it" {
  frame = screen_after("Rain.\r{pasted("Wnd.")}{left.repeat(3)}i")
  expect frame.text().starts_with("Rain.\nWind.\n") and frame.cursor == (2, 1)
}

test "a name is indented as it's typed, and Enter goes to the speech's margin" {
  expect screen_after("MARA").cursor == (26, 0)
  expect screen_after("MARA\r").cursor == (10, 1)
  expect screen_after("MARA\r(").cursor == (17, 1)
}

test "Up and Down keep their column across short rows and gaps" {
  typed = "Rain falls on the empty street.\rMARA\rGo.\r\rRain falls on"
  expect screen_after(typed + up.repeat(2)).cursor == (13, 3)
  expect screen_after(typed + up.repeat(3)).cursor == (22, 2)
  expect screen_after(typed + up.repeat(5)).cursor == (13, 0)
  expect screen_after(typed + up.repeat(4) + down.repeat(5)).cursor == (13, 5)
}

test "Home and End stay in their row of a line that wraps" {
  typed = "word ".repeat(14)
  expect screen_after(typed + home).cursor == (0, 1)
  expect screen_after(typed + up + end).cursor == (59, 0)
}

test "Ctrl-Left and Ctrl-Right go by words, and then to the script's start or end" {
  typed = " Rain falls.\rWind too."
  expect screen_after(typed + ctrl(left)).cursor == (5, 1)
  expect screen_after(typed + ctrl(left).repeat(3)).cursor == (5, 0)
  expect screen_after(typed + ctrl(left).repeat(5) + "x").text().starts_with("x Rain")
  expect screen_after(typed + ctrl(left).repeat(3) + ctrl(right)).cursor == (0, 1)
  expect screen_after(typed + ctrl(left) + ctrl(right)).cursor == (9, 1)
}

test "the page is centered, and scrolls to keep the caret in sight" {
  expect screen_after("Go.", (80, 24)).cursor == (13, 0)
  frame = screen_after("Rain.\r".repeat(30) + "A long line that goes off the edge", (20, 10))
  expect frame.cursor == (19, 4) and frame.text().contains("t goes off the edge")
}

test "a page break is shown as soon as typing reaches it" {
  typed = "Rain.\r".repeat(50) + "MARA\rGo.\rNow."
  expect screen_after(typed).text().contains("Page 1 of 1")

  shown = screen_after(typed + "\rPlease.").text().lines().map(line => copy line.trim())
  expect shown[5..12] == ["MARA", "Go.", "(MORE)", page_rule(2), "MARA (CONT'D)", "Now.", "Please."]
  expect shown[22].starts_with("Speech") and shown[22].ends_with("Page 2 of 2")
  expect screen_after(typed + "\rPlease.{up}{up}").cursor == (13, 11)
  expect screen_after(typed + "\rPlease.{page_up}").text().contains("Page 1 of 2")
}

test "a type that's chosen is marked, and stays as the line is typed" {
  frame = screen_after("{alt(5)}INT. BAR", (64, 24))
  expect frame.text().starts_with("•           INT. BAR")
    and frame.text().contains("Speech (chosen)")
  expect screen_after("{alt(5)}INT. BAR{alt(0)}").text().contains("Scene heading  ")
}

test "Alt-1 to Alt-5 each choose their type" {
  for index, label in ["Scene heading", "Action", "Speaker", "Direction", "Speech"] {
    expect screen_after("x{alt(index + 1)}").text().contains("{label} (chosen)")
  }
}

test "Ctrl-T goes through the types and back to automatic" {
  expect screen_after("x" + ctrl("t").repeat(3)).text().contains("Speaker (chosen)")
  expect not screen_after("x" + ctrl("t").repeat(6)).text().contains("chosen")
}

test "a join that's refused says why" {
  expect screen_after("{alt(5)}Go\r{alt(2)}Rain{home}{backspace}").text().contains("Not joined")
}

const conversation = "INT. BAR - DAY\r\rMARA\rGo.\r\rJON\rNo.\r\r"

// Returns the row that the cursor is in.
fn cursor_row(frame: Frame) -> Text {
  (_, y) = frame.cursor else panic("there's no cursor")
  frame.text().lines()[y]
}

test "the next speaker is shown in place, Tab accepts, and Shift-Tab offers another" {
  offer = screen_after(conversation)
  expect cursor_row(offer) == " ".repeat(22) + "MARA" and offer.cursor == (0, 8)
  expect offer.text().contains("Tab: MARA   Shift-Tab: JON")
  expect screen_after(conversation + "\t").cursor == (26, 8)
  expect screen_after(conversation + "{shift_tab}\t\rYes.").text().contains("JON\n          Yes.")
}

test "a suggestion is ignored by typing on" {
  expect cursor_row(screen_after(conversation + "Man")) == "Man"
  expect screen_after(conversation + "Ma\r").text().contains("\nMa\n")
}

test "a location is completed" {
  expect cursor_row(screen_after(conversation + "ext. b")) == "EXT. BAR"
  expect cursor_row(screen_after(conversation + "ext. b\t - night")) == "EXT. BAR - NIGHT"
}

test "an accepted name is a speaker, even if it doesn't look like one" {
  expect screen_after("{alt(3)}美咲\rGo.\r\r\t").text().contains("Speaker (chosen)")
}

test "Ctrl-Z undoes and Ctrl-Y redoes" {
  expect cursor_row(screen_after("Rain falls{ctrl("z")}")) == "Rain"
  expect cursor_row(screen_after("Rain falls" + ctrl("z").repeat(2) + ctrl("y").repeat(2)))
    == "Rain falls"
}

test "Ctrl-O lists the scenes from the caret's, and Enter goes to one" {
  typed = conversation + "EXT. ROAD{ctrl("o")}"
  list = screen_after(typed + "x")
  expect list.text().contains("MARA, JON") and ui.highlighted_text(list).contains("2. EXT. ROAD")
  expect screen_after(typed + up + "\r").cursor == (0, 0)
  expect cursor_row(screen_after(typed + "x{escape}")) == "EXT. ROAD"
  expect screen_after(ctrl("o")).text().contains("no scenes yet")
}

const all_keys: List<Text> = [
  "\r",
  "\r",
  " ",
  "\t",
  shift_tab,
  up,
  down,
  left,
  right,
  home,
  end,
  page_up,
  page_down,
  ctrl(left),
  ctrl(right),
  shift(up),
  shift(right),
  ctrl_shift(left),
  ctrl("x"),
  ctrl("c"),
  ctrl("v"),
  backspace,
  delete,
  ctrl("t"),
  alt(3),
  alt(5),
  ctrl("z"),
  ctrl("y"),
  ctrl("o"),
  "MARA",
  "j",
  "int. ",
  "(",
  "Go. ",
  "東",
  "\u{301}",
  pasted("\t\x0c\u{3000}a\r\n"),
  pasted("word and word and word and word. "),
]

test "whatever keys are pressed near a page break, the caret stays in sight" (
  choices: List<u8>,
  is_tiny: Bool,
) {
  set_time_limit(120s)
  size = if is_tiny { (12, 8) } else { (80, 24) }
  var editor =
    Editor("INT. BAR / " + "Rain. / ".repeat(47) + "JON / No. Never again, not for anything.", size)
  for choice in choices {
    editor.press(all_keys[choice % all_keys.size])
    if editor.app.scene_list is none and editor.app.notice.is_empty() {
      expect editor.frame.cursor is some((x, y)) and 0 <= x < size.0 and 0 <= y < size.1 - 2
    }
  }
}

// Returns the rows of each page, read from a screen that's tall enough for the whole script.
fn pages_on_screen(app: App) -> List<List<Text>> {
  // Spaces can take the caret past the page's edge, and it mustn't scroll.
  margin = app.display.layout.column_of(app.document.caret)
  var frame = Frame.new((61 + 2 * margin, 2 * app.display.layout.rows.size))
  draw_script(edit frame, app)
  var sheets: List<List<Text>> = [[]]
  for whole_row in frame.text().lines() {
    row = whole_row[whole_row.first_chars(margin).size..]
    if row == page_rule(sheets.size + 1) {
      sheets.push([])
    } else {
      sheets[sheets.size - 1].push(row.trim_end())
    }
  }

  sheets
}

// Returns the rows of each page as --print gives them, without its number or the last (CONTINUED).
fn pages_in_print(app: App) -> List<List<Text>> {
  output = printing.print_script(recognize.elements(app.document.lines))
  if output.is_empty() { return [[]] }

  var sheets = output.split('\x0c').map(sheet => sheet.lines()[2..].map(row => copy row))
  edit last = sheets[sheets.size - 1]
  if last[last.size - 1].trim() == "(CONTINUED)" { _ = last.pop() }
  sheets
}

// A row such as an accent by itself is printed, but takes no cell of a screen.
fn as_drawn(row: Str) -> Text {
  var frame = Frame.new((61, 1))
  frame.put(0, 0, row, Style {})
  frame.text().trim_end()
}

// Every row has to be in its place, blank or not. The screen may only add the blank lines before
// the first page and after each, where the caret can go but nothing is printed.
fn expect_screen_as_printed(app: App) {
  (shown, printed) = (pages_on_screen(app), pages_in_print(app))
  expect shown.size == printed.size
  opening = app.document.lines.find_where(line => not script.is_blank(line.text)) else 0
  for index, sheet in printed {
    rows = shown[index][(if index == 0 { opening } else { 0 })..]
    for y in 0..max(rows.size, sheet.size) {
      expect (rows.get(y) else "") == as_drawn(sheet.get(y) else "")
    }
  }
}

test "every page of a long script is drawn as it's printed, with its blank rows and gaps" {
  speech = "I waited for hours. Nobody came to meet me at the station. ".repeat(3)
  scene = "INT. BAR\nRain.\n\nMARA\n(low)\n{speech}\nJON\nNo.\n\n\n\nWind.\n \n"
  app = App(samples.lines("\n" + "Rain.\n".repeat(each(0..20)) + scene.repeat(8) + "EXT. ROAD"))
  expect_screen_as_printed(app)
  expect app.display.layout.page_count() > 2
}

const ways_to_stop_typing: List<Text> = [left, right, up, down, home, ctrl(end), ctrl("o")]

// Returns the editor after these keys are typed at the end of a scene of so many rows.
fn app_after(rows: Size, typed: Str) -> App {
  after("INT. BAR /  / Rain. /  /  / " + "Wind. / ".repeat(rows - 5), typed).app
}

test "a name that's left without a speech goes back to the page that it's printed on" {
  typed = "MARA{each("", "\r")}"
  expect app_after(53, typed).display.layout.page_count() == 2

  app = app_after(53, typed + each(ways_to_stop_typing))
  expect_screen_as_printed(app)
  expect app.display.layout.page_count() == 1
}

test "a key that changes nothing doesn't move the page breaks" {
  app = app_after(53, "THE END{end}" + each("\t", shift_tab, delete, ctrl("y")))
  expect app.display.layout.page_count() == 1
  expect_screen_as_printed(app)
}

test "a page may begin with a row that takes no cell of the screen" {
  app = app_after(54, "\u{301}{left}")
  expect_screen_as_printed(app)
  expect pages_in_print(app)[1] == ["\u{301}"]
}

test "a script that's been deleted shows one empty page" {
  app = app_after(50, backspace.repeat(342) + left)
  expect_screen_as_printed(app)
  expect app.document.lines == samples.lines("")
}

test "after any keys near a page break, the screen's pages are the printed ones" (
  choices: List<u8>,
  slack: u8,
  stop: u8,
) {
  set_time_limit(120s)
  typed = choices.map(choice => copy all_keys[choice % all_keys.size]).join("")
  app = app_after(
    53 - slack % 10,
    "JON\rNo. Never again, not for anything. Go.\r\rWind.\rMARA"
      + typed
      + ways_to_stop_typing[stop % ways_to_stop_typing.size],
  )
  expect_screen_as_printed(app)
}
