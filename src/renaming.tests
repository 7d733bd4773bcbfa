import ./editor {
  Editor, after, alt, backspace, ctrl, ctrl_shift, delete, down, end, escape, find, home, left,
  pasted, rename_to, right, shift, shift_tab, split_speech, up,
}
import ./printing
import ./recognize
import ./scenes

// A script that also mentions Mara and Jon in action, in speech and in another character's name.
fn script_with(first: Str, second: Str, voice: Str, last: Str) -> Text {
  "INT. BAR - NIGHT / Mara waits. / {first} / You are late, Jon. / {second} / Sorry, Mara. / "
    + "{voice} (V.O.) / He always is. /  / EXT. PIER - DAWN / MARA'S MOTHER / Come home. / "
    + "[speaker] {last} / No."
}

const with_mara = script_with("MARA", "JON", "mara", "Mara")
const with_anna = script_with("ANNA", "JON", "ANNA", "ANNA")

fn to_line(line: Size) -> Text { ctrl(home) + down.repeat(line) }

const to_jon = to_line(4)
const to_voice = to_line(6)

// Returns the rows that have anything in them, without their margins.
fn trimmed_rows(text: Str) -> Text {
  text.lines().map(row => copy row.trim()).filter(row => not row.is_empty()).join(" / ")
}

test "Ctrl-R renames a character in the whole script, in any case and with any extension" {
  var editor = after(with_mara, to_voice + ctrl("r"))
  expect editor.bottom_row() == "Rename MARA to:"
  editor.press("ANNA\r")
  expect editor.bottom_row() == "Renamed 3 lines."
  expect editor.file() == with_anna and editor.caret() == (6, 11)
  editor.press(ctrl("o"))
  expect editor.highlighted()[1].trim() == "ANNA, JON"
  editor.press(down)
  expect editor.highlighted()[1].trim() == "MARA'S MOTHER, ANNA"
}

test "one undo takes back the whole rename, and one redo makes it again" {
  var editor = after(with_mara, to_voice + rename_to("ANNA") + ctrl("z"))
  expect editor.file() == with_mara and editor.caret() == (6, 0)
  editor.press(ctrl("y"))
  expect editor.file() == with_anna and editor.caret() == (6, 11)
}

test "taking another character's name makes the two one" {
  var editor = after(with_mara, to_jon + rename_to("MARA"))
  expect editor.bottom_row() == "Renamed 1 line."
  expect editor.file() == script_with("MARA", "MARA", "mara", "Mara")
  editor.press(ctrl("o"))
  expect editor.highlighted()[1].trim() == "MARA"
}

test "a name is saved as it was typed, and the same name again leaves nothing to undo" {
  var editor = after(with_mara, to_jon + rename_to(" McCOY "))
  expect editor.file() == script_with("MARA", "McCOY", "mara", "Mara")
  expect editor.frame.text().contains("MCCOY")
  editor.press(each("", home) + rename_to("McCOY"))
  expect editor.bottom_row() == "Renamed 0 lines." and editor.caret() == (4, 5)
  editor.press(ctrl("z"))
  expect editor.file() == with_mara
}

test "only reworded lines are counted, and a rename of none keeps what there is to redo" {
  var editor = after(with_mara, to_voice + rename_to("MARA"))
  expect editor.bottom_row() == "Renamed 2 lines."
  editor.press(ctrl("z") + to_jon + rename_to("JON") + ctrl("y"))
  expect editor.file() == script_with("MARA", "JON", "MARA", "MARA")
}

test "on any other line, Ctrl-R only shows a message" {
  script = "{with_mara} / (low) / [speaker] "
  var editor = after(script, to_line(each(0, 1, 3, 8, 14, 15)) + shift(end))
  selected = editor.highlighted()
  editor.press(ctrl("r"))
  expect editor.bottom_row() == "To rename a character, put the caret on a speaker's line."
  expect editor.app.prompt is none and editor.highlighted() == selected and editor.file() == script
}

test "Esc or a blank name cancels, and a name with a parenthesis is refused" {
  refusal = "Not renamed: a name can't have a parenthesis in it."
  help = Editor(with_mara).bottom_row()
  var editor = after(with_mara, to_jon)
  for keys in ["TOM{escape}", "   \r", "TOM (O.S.)\r", "\r", "\u{a0}\r", "TOM(\r", "TOM)\r"] {
    editor.press(ctrl("r"))
    expect editor.bottom_row() == "Rename JON to:"
    editor.press(keys)
    expect editor.bottom_row() == if keys.has('(') or keys.has(')') { refusal } else { help }
    expect editor.file() == with_mara and editor.app.document.revision == 0
    expect editor.app.prompt is none and editor.caret() == (4, 0)
  }
}

test "a split speech goes on under the new name, on the screen and in print" {
  editor = after(split_speech(), to_line(50) + rename_to("DR. OKAFOR"))
  printed = printing.print_script(recognize.elements(editor.app.document.lines))
  (foot, head) = ("DR. OKAFOR / Go home now, all of you. / (MORE)", "DR. OKAFOR (CONT'D) / Nobody")
  rule = "─".repeat(26)
  expect trimmed_rows(editor.frame.text()).contains("{foot} / {rule} page 2 {rule} / {head}")
  expect trimmed_rows(printed).contains("{foot} / 2. / {head}")
}

test "Ctrl-R drops the selection, and goes by the caret's line" {
  var editor = after(with_mara, to_voice + shift(up).repeat(2) + ctrl("r"))
  expect editor.bottom_row() == "Rename JON to:" and editor.highlighted().is_empty()
  editor.press(escape)
  expect editor.highlighted().is_empty() and editor.caret() == (4, 0)
}

test "the prompt is edited as the one for finding is, and leaves the last search alone" {
  var editor = after(with_mara, find("pier") + ctrl("c") + to_jon + ctrl("r"))
  editor.press("{backspace}東e\u{301}{backspace}" + ctrl("v") + pasted("A\rB\r"))
  editor.press(each(left, shift(up), delete, "\t", alt(2), ctrl(each("f", "g", "o", "r", "z"))))
  expect editor.bottom_row() == "Rename JON to: 東PIERA B" and editor.frame.cursor == (25, 23)
  expect editor.file() == with_mara
  editor.press("\r" + ctrl("g"))
  expect editor.file() == script_with("MARA", "東PIERA B", "mara", "Mara")
  expect editor.highlighted() == ["PIER"] and editor.caret() == (9, 9)
}

test "at the prompt, Ctrl-H is Backspace and Ctrl-J is Enter, but a pasted line break isn't" {
  var editor = after("MARA / Go.", ctrl(home) + ctrl("r") + "ANNX" + ctrl("h") + "A" + pasted("\n"))
  expect editor.bottom_row() == "Rename MARA to: ANNA"
  editor.press(ctrl("j"))
  expect editor.bottom_row() == "Renamed 1 line." and editor.file() == "ANNA / Go."
}

test "Ctrl-R does nothing while the scene list or the prompt for finding is open" {
  var editor = after(with_mara, to_jon + shift(right) + each(ctrl("o"), ctrl("f") + "go"))
  before = editor.frame.runs()
  editor.press(ctrl("r"))
  expect editor.frame.runs() == before
  editor.press(escape)
  expect editor.bottom_row().ends_with("quit")
}

test "a long or wide name leaves room in the prompt for the new one" {
  var editor = after("[speaker] {"東".repeat(30)}\x07", ctrl("r"))
  expect editor.bottom_row() == "Rename {"東".repeat(30)}? to:" and editor.frame.cursor == (74, 23)
  editor.press(pasted("word ".repeat(100) + "end"))
  expect editor.bottom_row().starts_with("Rename {"東".repeat(16)}… to: …")
  expect editor.bottom_row().ends_with("word end") and editor.frame.cursor == (79, 23)
}

test "nothing is suggested after a rename, its undo or its redo" {
  var editor = after(with_mara, to_line(2) + end + "{backspace}A")
  expect editor.bottom_row().starts_with("Tab: MARA'S MOTHER")
  for keys in [rename_to("MAR"), ctrl("z"), ctrl("y")] {
    editor.press(keys)
    expect editor.app.display.suggestions.is_empty()
  }
}

test "a rename is a step of its own, between the letters that are typed before and after it" {
  var editor = after(with_mara, to_jon + end + "A" + rename_to("Tom") + "m")
  for name in ["[speaker] Tomm", "[speaker] Tom", "JONA", "JON"] {
    expect editor.file() == script_with("MARA", name, "mara", "Mara")
    editor.press(ctrl("z"))
  }
}

test "a name that has no speech yet is renamed while it's shown as a speaker" {
  var editor = after(with_mara, "\r\rMARA" + rename_to("ANNA"))
  expect editor.bottom_row() == "Renamed 4 lines." and editor.file() == "{with_anna} /  / ANNA"
  expect editor.frame.text().contains("Speaker")
  editor.press(ctrl_shift(left) + ctrl("r"))
  expect editor.app.prompt is none
}

const typed_name = "MARA\rGo.\r\rMARA"

test "a name with no speech yet is still a speaker after a rename, but not after its undo or redo" {
  var editor = after("", typed_name + rename_to("ANNA"))
  expect editor.bottom_row() == "Renamed 2 lines." and editor.status_bar().starts_with("Speaker")
  for key in [ctrl("z"), ctrl("y")] {
    editor.press(key)
    expect editor.status_bar().starts_with("Action")
  }

  expect editor.file() == "ANNA / Go. /  / ANNA"
}

test "after a rename, typing stops at an editing key that changes nothing, unless it has gone on" {
  key = each("\t", shift_tab, delete, ctrl("y"))
  (keys, kind) = each(
    (rename_to("ANNA"), "Action"),
    (rename_to("ANNA") + rename_to("ANNA"), "Action"),
    (rename_to("ANNA") + "S", "Speaker"),
    (rename_to("MARA"), "Speaker"),
  )
  expect after("", typed_name + keys + key).status_bar().starts_with(kind)
}

test "after a rename of no lines, an editing key that changes nothing brings back the suggestions" {
  var editor = after("MARA / Go. /  / ", "MAR" + rename_to("MAR"))
  expect editor.bottom_row() == "Renamed 0 lines." and editor.app.display.suggestions.is_empty()
  editor.press(each("\t", shift_tab, delete, ctrl("y")))
  expect editor.bottom_row() == "Tab: MARA"
}

// A script in which one character speaks three times, in two scenes, and the other once.
fn three_speeches(mara: Str, jon: Str) -> Text {
  "INT. BAR - NIGHT /  / {mara} / Hello. /  / {jon} / Hi. /  / {mara} / You are late. /  / "
    + "EXT. PIER - DAWN /  / {mara} / Come home."
}

test "a renamed character keeps her other speeches when her first is cut" {
  var editor = after(three_speeches("MARA", "JON"), find("MARA") + rename_to("Anna"))
  expect editor.bottom_row() == "Renamed 3 lines."
  renamed = editor.file()
  editor.press(home + ctrl_shift(right).repeat(2) + ctrl("x"))
  expect scenes.report(editor.app.display.layout.elements)
    == "1. INT. BAR - NIGHT\n   JON, ANNA\n2. EXT. PIER - DAWN\n   ANNA\n"
  expect renamed == three_speeches("[speaker] Anna", "JON")
  editor.press(ctrl("z").repeat(2))
  expect editor.file() == three_speeches("MARA", "JON")
}

test "a name in capitals needs no choice" {
  name = each("ANNA", "McCOY")
  editor = after(three_speeches("MARA", "JON"), find("MARA") + rename_to(name))
  expect editor.file() == three_speeches(name, "JON")
}

test "a name in small letters gets a choice even if it's known, and only where it's written" {
  editor = after(three_speeches("MARA", "JON"), find("JON") + rename_to("Mara"))
  expect editor.bottom_row() == "Renamed 1 line."
  expect editor.file() == three_speeches("MARA", "[speaker] Mara")
}

test "a large count has no commas" {
  editor = after("MARA / Go. / ".repeat(1000), to_line(0) + rename_to("ANNA"))
  expect editor.bottom_row() == "Renamed 1000 lines."
}

// The whole screen is drawn several times for each choice.
type Choices = List<(u8, u8)> where it.size <= 20

test "after any keys, a rename keeps the types on the screen, and is one step for undo and redo" (
  choices: Choices,
) {
  set_time_limit(120s)
  keys: List<Text> = [
    up,
    down,
    to_jon,
    to_voice,
    ctrl(end),
    shift(up),
    "\r",
    "\r\rJON",
    backspace,
    "\t",
    alt(3),
    ctrl("z"),
  ]
  names = ["ANNA", "MARA", "jon", "int. hall", "No."]
  var editor = after(with_mara, to_jon)
  for (key, name) in choices {
    editor.press(keys[key % keys.size] + ctrl("r"))
    if editor.app.prompt is none { continue }

    before = copy editor.app
    editor.press(names[name % names.size] + "\r")
    expect editor.bottom_row().starts_with("Renamed")
    for index, was in before.display.layout.elements {
      expect was.is_blank() or editor.app.display.layout.elements[index].kind == was.kind
    }

    if editor.app.document.lines == before.document.lines {
      expect editor.app.document.revision == before.document.revision
    } else {
      editor.expect_undo_and_redo(before.document)
    }
  }
}
