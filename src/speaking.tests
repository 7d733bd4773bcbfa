// Who speaks, as a script is typed or opened.
import ./editor { Editor, after, alt, ctrl, find, left, rename_to }
import ./printing
import ./recognize
import ./scenes

fn typed(script: Str) -> Editor { after("", script.replace(" / ", "\r")) }

fn Editor.report(self) -> Text { scenes.report(recognize.elements(@app.document.lines)) }

// Returns the type that's shown for each line of text.
fn Editor.kinds(self) -> Text {
  @app.display.layout.elements
    .filter(element => not element.is_blank())
    .map(element => copy element.kind.name)
    .join(" ")
}

test "a name under a direction speaks, whether it's typed or opened" {
  script = "INT. BAR - DAY / MARA / Bye. / (exits) / JON / Wait."
  editor = each(typed(script), Editor(script))
  expect editor.report() == "1. INT. BAR - DAY\n   MARA, JON\n" and editor.file() == script
  expect printing.print_script(recognize.elements(editor.app.document.lines))
    .ends_with("(exits)\n\n{" ".repeat(22)}JON\n{" ".repeat(10)}Wait.\n")
}

test "a name under a direction is a speaker while it's being typed, and isn't suggested" {
  var editor = typed("JON / Well? / MARA / (nods) / ")
  for (keys, kinds) in [("J", "speech"), ("O", "speaker"), ("N\r", "speaker"), (left, "speech")] {
    expect editor.app.display.suggestions.is_empty()
    editor.press(keys)
    expect editor.kinds() == "speaker speech speaker direction {kinds}"
  }
}

test "a name is suggested under a direction once the line is chosen as a speaker's" {
  var editor = typed("JON / Well? / MARA / (nods) / J")
  expect editor.app.display.suggestions.is_empty()
  editor.press(alt(3))
  expect editor.bottom_row() == "Tab: JON"
  editor.press("\t\rGood.")
  expect editor.file().ends_with("(nods) / [speaker] JON / Good.")
}

test "a numbered heading with a line under it is taken for a name, unless it's chosen" {
  script = "12 INT. B - DAY / Rain."
  expect Editor(script).report() == "Before the first scene\n   12 INT. B - DAY\n"
  expect Editor("[heading] {script}").report() == "1. 12 INT. B - DAY\n   (nobody speaks)\n"
}

test "someone who only nods isn't listed, and the name under the nod is renamed" {
  var editor = Editor("INT. BAR - DAY / JON / Well? / MARA / (nods) / JON (O.S.) / Good.")
  expect editor.report() == "1. INT. BAR - DAY\n   JON\n"
  editor.press(find("JON") + rename_to("TOM"))
  expect editor.bottom_row() == "Renamed 2 lines."
  expect editor.file() == "INT. BAR - DAY / TOM / Well? / MARA / (nods) / TOM (O.S.) / Good."
}

test "a shout, a name in small letters or a name with nothing under it is still said" {
  (added, kinds) = each(
    ("(shouting) / GET OUT! / Now.", "direction speech speech"),
    ("(softly) / Jon / I mean it.", "direction speech speech"),
    ("(shouting) / JON /  / She runs.", "direction speech action"),
    ("(shouting) / [speech] JON / Come back.", "direction speech speech"),
    ("JON / Come back.", "speech speech"),
  )
  editor = Editor("INT. BAR - DAY / JON / Well? / MARA / {added}")
  expect editor.kinds() == "heading speaker speech speaker {kinds}"
  expect editor.report() == "1. INT. BAR - DAY\n   JON, MARA\n"
}

test "an accepted name that opens as a heading does is marked as a speaker" {
  name = each("INT. VOICE", "EXT. SPEAKER")
  editor = typed("INT. BAR - DAY / {alt(3)}{name} / Run. / MARA / Why? / \t / Because.")
  expect editor.report() == "1. INT. BAR - DAY\n   {name}, MARA\n"
  expect editor.file().ends_with("Why? / [speaker] {name} / Because.")
  expect editor.kinds() == "heading speaker speech speaker speech speaker speech"
}
