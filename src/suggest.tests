import ./samples

const earlier = "INT. BAR - DAY\nAL\nHi.\nMARA\nHi.\nJON (V.O.)\nHi.\nEXT. BACK LANE - NIGHT\n"

// Returns the suggestions at the end of the text.
fn offered(text: Str, chosen: Kind? = none) -> List<Text> {
  var lines = samples.lines(text)
  line = lines.size - 1
  lines[line].chosen = chosen
  caret = Position { line, offset: lines[line].text.size }
  at(recognize.elements(lines, line), lines[line], caret).map(suggestion => copy suggestion.line)
}

test "in a conversation, the one who spoke before the last speaker is next" {
  expect offered(earlier + "AL\nGo.\nMARA\nNo.\n") == ["AL", "JON", "MARA"]
  expect offered(earlier + "AL\nGo.\nMARA\nNo.\nAL\nNow.\n\n") == ["MARA", "JON", "AL"]
}

test "a new scene begins with those whom its action names, and then with recent speakers" {
  expect offered(earlier) == ["JON", "MARA", "AL"]
  expect offered(earlier + "Also here is Mara's car, and Jon.\n\n") == ["MARA", "JON", "AL"]
}

test "someone who's alone is likely to go on after some action" {
  expect offered(earlier + "AL\nHello?\n\nSilence.\n\n") == ["AL", "JON", "MARA"]
}

test "what's typed narrows the names, in any case" {
  expect offered(earlier + each("m", "MA", " Mar")) == ["MARA"]
  expect offered(earlier + each("MARA", "Mara walks", "m ")).is_empty()
}

test "a name like McCLANE is offered, all in capitals" {
  expect offered("McCLANE\nGo.\n\n" + each("", "Mc", "McCL", "mcc")) == ["MCCLANE"]
}

test "no name is offered where speech is due, or against a chosen type" {
  expect offered(earlier + each("AL\n", "AL\n(low)\nM")).is_empty()
  expect offered(earlier + "M", :action).is_empty()
  expect offered(earlier + "AL\nM", :speaker) == ["MARA"]
}

test "a heading is completed with known locations, the latest first" {
  expect offered(earlier + each("int.", "int. ", "INT. ba")) == ["INT. BACK LANE", "INT. BAR"]
  expect offered(earlier + "ext. back ") == ["EXT. BACK LANE"]
  expect offered(earlier + each("INT. BAR", "INT. BAR - ", "INT. ZOO")).is_empty()
}

test "what's further on in the script is known too, but nothing is offered in the middle of a line" {
  lines = samples.lines("INT. BA\n" + earlier)
  elements = recognize.elements(lines)
  expect at(elements, lines[0], Position { line: 0, offset: 7 }).size == 2
  expect at(elements, lines[0], Position { line: 0, offset: 6 }).is_empty()
}

const name_parts: List<Text> = [
  "INT", "ext", "I/E", "Int./Ext", ".", " ", "VOICE", "McCoy", "007", "ß", "美", "!", "(", ")",
]

test "any accepted name is a speaker's without its earlier speech, and is marked only if need be" (
  choices: List<u8>,
) {
  name = choices.first_items(5).map(choice => copy name_parts[choice % name_parts.size]).join("")
  (blank, speech) = (Line { text: "" }, Line { text: "Go." })
  lines = [Line { text: name, chosen: :speaker }, speech, blank]
  suggestions = at(recognize.elements(lines, 2), blank, Position { line: 2, offset: 0 })
  expect suggestions.is_empty() == name.is_blank()
  for suggestion in suggestions {
    accepted = suggestion.applied_to(blank)
    expect recognize.elements([accepted, speech])[0].kind is :speaker
    unmarked = recognize.elements([Line { text: accepted.text }, speech])[0]
    expect (accepted.chosen is none) == (unmarked.kind is :speaker)
  }
}
