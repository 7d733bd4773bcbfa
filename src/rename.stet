// Changes a character's name on speakers' lines, and no other words.
import ./recognize
import ./script { Element, Line }
import ./wording

// `count` is how many of the lines were reworded.
pub data Renamed { lines: List<Line>, count: Size }

// Returns whose line this is, spelled as in the scene list, or none if it isn't a speaker's.
pub fn character_of(element: Element) -> Text? {
  if element.has_text_of(:speaker) { wording.speaker_name(element.text) } else { none }
}

// A parenthesis would be taken for part of an extension.
pub fn is_allowed(name: Str) -> Bool { not name.has('(') and not name.has(')') }

// `typing` is the line that's being typed, if any, so that the speakers are those on the screen.
pub fn rename_character(lines: [Line], typing: Size?, character: Str, name: Str) -> Renamed {
  elements = recognize.elements(lines, typing)
  var renamed = List<Line>(), count = 0
  for index, line in lines {
    is_theirs = character_of(elements[index]) == character
    text = if is_theirs { wording.with_name(line.text, name) } else { copy line.text }
    if text != line.text { count += 1 }
    renamed.push(Line { text, chosen: line.chosen })
  }

  // The new name may not look like one, or may be all that some line of action or speech says.
  recognize.keep_kinds(edit renamed, elements.map(element => element.kind), typing)
  Renamed { lines: renamed, count }
}
