// Changes a character's name on speakers' lines, and no other words.
import ./recognize
import ./script { Element, Kind, Line }
import ./wording

// `count` is how many of the lines were reworded.
pub data Renamed { lines: List<Line>, count: Size }

// Returns whose line this is, spelled as in the scene list, or none if it isn't a speaker's.
pub fn character_of(element: Element) -> Text? {
  if element.has_text_of(:speaker) { wording.speaker_name(element.text) } else { none }
}

// A parenthesis would be taken for part of an extension.
pub fn is_allowed(name: Str) -> Bool { not name.has('(') and not name.has(')') }

// The character's lines get the new name, and every other line keeps its words.
spec fn is_reworded(was: Element, character: Str, name: Str, text: Str) -> Bool {
  if was.has_text_of(:speaker) and wording.speaker_name(was.text) == character {
    text == wording.with_name(was.text, name)
  } else {
    text == was.text
  }
}

// No line is added, lost or reworded in any other way, and each keeps any choice.
pub spec fn changes_only_name(
  before: [Line],
  typing: Size?,
  character: Str,
  name: Str,
  after: [Line],
) -> Bool {
  script.keeps_choices(before, after) and every index, was in recognize.elements(before, typing) {
    is_reworded(was, character, name, after[index].text)
  }
}

// `typing` is the line that's being typed, if any, so that the speakers are those on the screen.
pub fn rename_character(lines: [Line], typing: Size?, character: Str, name: Str) -> Renamed {
  claim changes_only_name(lines, typing, character, name, result.lines)
  claim every index, element in recognize.elements(result.lines, typing) {
    if not element.is_blank() {
      element.kind == recognize.elements(lines, typing)[index].kind
    }
  }

  claim every index, line in result.lines {
    if line.text != lines[index].text { recognize.is_speaker_by_itself(line) }
  }

  claim result.count
    == range_list(0, lines.size).count(index => result.lines[index].text != lines[index].text)

  elements = recognize.elements(lines, typing)
  var renamed = List<Line>(), count = 0
  for index, line in lines {
    invariant renamed.size == index and every done in 0..index {
      (if lines[done].chosen is not none { renamed[done].chosen == lines[done].chosen })
        and is_reworded(elements[done], character, name, renamed[done].text)
        and if renamed[done].text != lines[done].text {
          recognize.is_speaker_by_itself(renamed[done])
        }
    }

    invariant count == range_list(0, index).count(done => renamed[done].text != lines[done].text)

    is_theirs = character_of(elements[index]) == character
    text = if is_theirs { wording.with_name(line.text, name) } else { copy line.text }
    if text != line.text { count += 1 }
    needs_choice = text != line.text and not wording.is_sure_name(text)
    renamed.push(Line { text, chosen: if needs_choice { Kind.speaker } else { line.chosen } })
  }

  // The new name may be all that some line of action or speech says.
  recognize.keep_kinds(edit renamed, elements.map(element => element.kind), typing)
  Renamed { lines: renamed, count }
}
