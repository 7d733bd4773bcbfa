import ./samples
import ./scenes
import ./script_file

fn renamed_file(file: Str, character: Str, name: Str) -> (Text, Int) {
  renamed = rename_character(samples.from_slashed(file), none, character, name)
  (samples.to_slashed(renamed.lines), renamed.count)
}

test "a line keeps its extensions, its spaces and its choice" {
  (line, expected) = each(
    ("MARA LEE(V.O.)", "ANNA(V.O.)"),
    ("\u{a0} MARA \t LEE  (to Mara Lee) (CONT'D) ", "\u{a0} ANNA  (to Mara Lee) (CONT'D) "),
    ("MARA LEE (V.", "ANNA (V."),
    ("[speaker] Mara Lee (low) and Jon", "[speaker] ANNA (low) and Jon"),
  )
  expect renamed_file("{line} / Go.", "MARA LEE", "ANNA") == ("{expected} / Go.", 1)
}

test "a name that's all in parentheses is replaced whole" {
  expect renamed_file("[speaker]  (voice) / Go.", "(VOICE)", "GOD") == ("[speaker]  GOD / Go.", 1)
}

test "a name is found however its accent was typed, and with only a direction under it" {
  expect renamed_file("RENÉE / Go. / rene\u{301}e / (nods)", "RENÉE", "ANNA")
    == ("ANNA / Go. / ANNA / (nods)", 2)
}

test "a line of another type keeps its wording, even if that's just the name" {
  others = "MARA / [direction] MARA / [heading] MARA / [action] MARA / Go. / MARA"
  expect renamed_file("MARA / {others}", "MARA", "ANNA") == ("ANNA / {others}", 1)
}

test "a name that isn't in capitals gets a choice on each line that's reworded" {
  expect renamed_file("MARA / Go. / MARA / Now.", "MARA", "Anna")
    == ("[speaker] Anna / Go. / [speaker] Anna / Now.", 2)
  expect renamed_file("MARA / Go. / Mara / Now.", "MARA", "Mara")
    == ("[speaker] Mara / Go. / Mara / Now.", 1)
}

test "a name that doesn't look like one is still a speaker's" {
  name =
    each("INT. BAR", "WHO?", "7", "東", "[action] X", "ABCDEFGHIJKLMNOPQRSTUVWXYZ ABCDEFGHIJKLM")
  expect renamed_file("MARA / Go.", "MARA", name) == ("[speaker] {name} / Go.", 1)
}

test "action or speech that's just the new name doesn't become a speaker" {
  expect renamed_file("MARA / Call me / Anna / please. /  / anna / runs.", "MARA", "ANNA")
    == ("ANNA / Call me / [speech] Anna / please. /  / [action] anna / runs.", 1)
}

// Each line is in three parts, and the middle one is its name if it turns out to be a speaker's.
const stock: List<Text> = [
  "|MARA|", " |mara| (V.O.)", "[speaker] |Mara| ", "|MARA'S MOTHER|", "|JON|", "|jon|", "|Anna|",
  "|Go, Mara.|", "|(Mara)|", "||", "|INT. MARA|", "|int. hall|", "[speaker] |(Mara)|",
  "[speaker] ||", "[action] |MARA|", "[speech] |MARA|", "[direction] |low|",
]

const new_names: List<Text> = ["ANNA", "anna", "MARA", "mara", "jon", "INT. BAR", "int. x", "NO!"]

// Renames slowly. It rewords the character's lines, and marks each if the name has a small letter.
// Then, from the top, it recognizes everything again, and a line that changed type gets a choice.
fn model(parts: [Text], typing: Size?, character: Str, name: Str) -> Renamed {
  before = recognize.elements(joined(parts), typing)
  var reworded = copy parts, count = 0
  for index, line in parts {
    [start, was, end] = line.split('|').list() else panic("a line has three parts")
    if before[index].kind is :speaker and was.upper_ascii() == character and was != name {
      needs_tag = name != name.upper_ascii() and not start.starts_with("[speaker] ")
      reworded[index] = "{if needs_tag { "[speaker] " } else { "" }}{start}{name}{end}"
      count += 1
    }
  }

  var lines = joined(reworded)
  for index, was in before {
    if not was.is_blank() and recognize.elements(lines, typing)[index].kind != was.kind {
      lines[index].chosen = was.kind
    }
  }

  Renamed { lines, count }
}

fn joined(parts: [Text]) -> List<Line> {
  script_file.decode(parts.map(line => line.replace("|", "") + "\n").join(""))
}

fn casts(lines: [Line], typing: Size?) -> List<List<Text>> {
  scenes.list(recognize.elements(lines, typing)).map(scene => copy scene.speakers)
}

fn check_rename(parts: [Text], typing: Size?, character: Str, name: Str) {
  lines = joined(parts)
  renamed = rename_character(lines, typing, character, name)
  expect renamed == model(parts, typing, character, name)

  expected_casts = casts(lines, typing).map(cast => {
    Set.of(cast.map(was => if was == character { name.upper_ascii() } else { copy was })).keys()
  })

  expect casts(renamed.lines, typing) == expected_casts

  // A new name doesn't rely on anything above it.
  for index, line in renamed.lines {
    if line.text == lines[index].text { continue }
    expect recognize.elements([line, Line { text: "Go." }])[0].kind is :speaker
  }
}

// The model takes quadratic time.
type Choices = List<u8> where it.size <= 60

test "any rename matches a plain model, and keeps each scene's other speakers" (
  choices: Choices,
  typed: u8,
  name: u8,
) {
  parts = choices.map(choice => copy stock[choice % stock.size])
  for character in ["MARA", "JON", "(MARA)"] {
    check_rename(parts, none, character, new_names[name % new_names.size])
    check_rename(parts, typed % (parts.size + 1), character, new_names[name % new_names.size])
  }
}

test "types are kept whatever is above and below a renamed line" {
  for name in new_names {
    for above in stock {
      for below in stock {
        parts: List<Text> = [above, "|MARA|", below, above, "|mara|", below]
        check_rename(parts, none, "MARA", name)
        check_rename(parts, 1, "MARA", name)
      }
    }
  }
}
