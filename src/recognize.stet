// Decides each line's type from its wording and its neighbors.
import ./script { Element, Kind, Line }
import ./wording

// All that a guess knows about the lines before its own.
data Preceding {
  // The type of the line directly above, unless that's blank.
  above: Kind? = none,
  // The names that have had a speaker's line.
  cast: Set<Text> = Set(),
}

// Goes on past a line whose type has been decided.
fn Preceding.add(edit self, text: Str, kind: Kind) {
  @above = as_above(text, kind)
  if kind is :speaker { @cast.add(wording.speaker_name(text)) }
}

fn as_above(text: Str, kind: Kind) -> Kind? {
  if script.is_blank(text) { none } else { kind }
}

fn awaits_speech(above: Kind?) -> Bool { above is some(:speaker | :direction) }

// Whether this line is directly under a name or a direction.
pub fn is_speech_due(decided: [Element], line: Size) -> Bool {
  decided.get(line - 1) is some(last) and awaits_speech(as_above(last.text, last.kind))
}

// `typing` is the line that the writer is in the middle of typing, if any. A name there, or just
// above it, counts as a speaker even though its speech isn't written yet.
pub fn elements(lines: [Line], typing: Size? = none) -> List<Element> {
  claim result.size == lines.size
  claim every index, line in lines { result[index].text == line.text }
  claim every index, line in lines {
    if line.chosen is some(kind) { result[index].kind == kind }
  }

  var decided = List<Element>(), preceding = Preceding {}
  for index, line in lines {
    kind = line.chosen else guess(lines, index, preceding, typing)
    preceding.add(line.text, kind)
    decided.push(Element { text: line.text, kind })
  }

  decided
}

// Makes each line of text have the type that's given for it. Working from the top, one that would
// be recognized differently gets that type as its choice.
pub fn keep_kinds(edit lines: List<Line>, kinds: [Kind], typing: Size? = none) {
  claim lines.size == old lines.size
  claim every index, was in old lines {
    lines[index].text == was.text
      and if was.chosen is not none or script.is_blank(was.text) { lines[index] == was }
  }

  claim every index, element in elements(lines, typing) {
    if not element.is_blank() { element.kind == kinds[index] }
  }

  var preceding = Preceding {}
  for index, kind in kinds {
    is_guessed = lines[index].chosen is none and not script.is_blank(lines[index].text)
    if is_guessed and guess(lines, index, preceding, typing) != kind { lines[index].chosen = kind }
    preceding.add(lines[index].text, kind)
  }

  // A guess also looks at the choice below it, which is made later. No such choice should change
  // one.
  for index, element in elements(lines, typing) {
    if not element.is_blank() and element.kind != kinds[index] { panic("a line changed its type") }
  }
}

// The line is a speaker's even in a script that has nothing else but its speech.
pub spec fn is_speaker_by_itself(line: Line) -> Bool {
  speech = Line { text: "Go.", chosen: :speech }
  (line.chosen else guess([line, speech], 0, Preceding {}, none)) is :speaker
}

fn guess(lines: [Line], index: Size, preceding: Preceding, typing: Size?) -> Kind {
  (text, above) = (lines[index].text, preceding.above)
  is_in_dialogue = above is some(kind) and kind.is_dialogue()

  is_heading = if awaits_speech(above) {
    wording.is_sure_heading(text)
  } else {
    wording.after_opener(text) is not none
  }

  if is_heading { return :heading }
  if is_in_dialogue and wording.is_parenthesized(text) { return :direction }

  could_be_name =
    not awaits_speech(above) or (above is some(:direction) and wording.is_sure_name(text))
  if could_be_name and is_speaker(lines, index, preceding.cast, typing) { return :speaker }
  if is_in_dialogue { :speech } else { :action }
}

// A direction hides no name in capitals, and makes a speaker of nothing else.
pub proof fn name_under_direction(lines: [Line], index: Size, cast: Set<Text>, typing: Size?) {
  require index < lines.size
  claim (guess(lines, index, Preceding { above: :direction, cast }, typing) is :speaker)
    == (guess(lines, index, Preceding { above: :speech, cast }, typing) is :speaker
      and wording.is_in_capitals(wording.bare_name(lines[index].text)))
}

fn is_speaker(lines: [Line], index: Size, cast: Set<Text>, typing: Size?) -> Bool {
  text = lines[index].text
  if not wording.has_name_shape(text) { return false }

  name = wording.bare_name(text)
  is_in_capitals = wording.is_in_capitals(name)
  if not is_in_capitals and not cast.has(wording.speaker_name(text)) { return false }
  if lines.get(index + 1) is some(below)
      and could_be_said(below)
      and (typing == index + 1 or not script.is_blank(below.text)) {
    return true
  }

  // Ordinary lines begin with "A", "Mara" and "INT" too, and shouldn't jump about as they're typed.
  typing == index
    and is_in_capitals
    and name.char_count() > 1
    and not wording.could_open_heading(name)
}

fn could_be_said(line: Line) -> Bool {
  if line.chosen is some(kind) { return kind.is_under_name() }
  not wording.is_sure_heading(line.text)
}
