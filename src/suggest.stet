// Suggests the next speaker, and completes names and locations that the script already has.
import unicode
import ./recognize
import ./script { Element, Kind, Line, Position }
import ./wording

// `line` is what the caret's line would become. The part that hasn't been typed is its last `added`
// bytes, and the rest is what's there now, in its standard form.
pub data Suggestion { kind: Kind, line: Text, added: Size }

// Returns the line once this is accepted. A name that could be misread is marked as a speaker.
pub fn Suggestion.applied_to(self, current: Line) -> Line {
  claim result.text == @line
  claim if current.chosen is not none { result.chosen == current.chosen }
  claim if @kind is :speaker and current.chosen is none { recognize.is_speaker_by_itself(result) }

  needs_choice = @kind is :speaker and not wording.is_sure_name(@line)
  Line { text: @line, chosen: current.chosen else (if needs_choice { Kind.speaker } else { none }) }
}

pub fn Suggestion.untyped_part(self) -> Str { @line[@line.size - @added..] }

// Returns the ways to finish the caret's line, the likeliest first.
pub fn at(elements: [Element], current: Line, caret: Position) -> List<Suggestion> {
  if caret.offset < current.text.size { return [] }

  if elements[caret.line].kind is :heading {
    location = wording.after_opener(current.text) else return []
    opener = wording.standard_form(current.text[..current.text.size - location.size])
    return complete(:heading, "{opener} ", location, locations(elements, caret.line))
  }

  if not invites_name(elements, current, caret.line) { return [] }
  complete(:speaker, "", current.text, likely_speakers(elements, caret.line))
}

// This is meant to be stricter than recognition, which takes a name in capitals under a direction.
// Speech is far likelier there, so a name is only offered if the line is chosen as a speaker's.
fn invites_name(elements: [Element], current: Line, line: Size) -> Bool {
  if current.chosen is some(kind) { return kind is :speaker }
  not recognize.is_speech_due(elements, line)
}

fn complete(kind: Kind, before: Str, typed: Str, known: [Text]) -> List<Suggestion> {
  var start = wording.standard_form(typed)
  if not start.is_empty() and typed.ends_with(" ") { start.add(" ") }
  known.filter_map(whole => {
    rest = try whole.strip_prefix(start)
    if rest.is_empty() { none } else { Suggestion { kind, line: before + whole, added: rest.size } }
  })
}

// Returns the locations of the other scenes: back from this line, and then on from it.
fn locations(elements: [Element], line: Size) -> List<Text> {
  var found = Set<Text>()
  for index in nearest_first(elements, line, :heading) {
    found.add(wording.location(elements[index].text))
  }

  found.keys()
}

fn nearest_first(elements: [Element], line: Size, kind: Kind) -> List<Size> {
  var found = List<Size>()
  for index in reverse 0..line {
    if elements[index].has_text_of(kind) { found.push(index) }
  }

  for index in line + 1..elements.size {
    if elements[index].has_text_of(kind) { found.push(index) }
  }

  found
}

// Returns everyone who has a speaker's line elsewhere, by how likely they are to speak at this one.
fn likely_speakers(elements: [Element], line: Size) -> List<Text> {
  scene_start = elements[..line].find_last_where(element => element.has_text_of(:heading)) else 0
  var cast = Set<Text>(), in_scene = Set<Text>()
  for index in nearest_first(elements, line, :speaker) {
    name = wording.speaker_name(elements[index].text)
    if scene_start <= index < line { in_scene.add(name) }
    cast.add(name)
  }

  // People take turns, so the last to speak comes after the others who are there.
  (talking, everyone) = (in_scene.keys(), cast.keys())
  latest = talking.first_items(1)
  var likely = Set.of(talking[latest.size..])
  likely.extend(
    named_in_action(elements[scene_start..line], everyone).filter(name => not latest.has(name))
  )

  // After some action they may well go on, but straight after their own speech anyone is likelier.
  above = elements[..line].last_where(element => not element.is_blank())
  if above?.kind is some(:action) { likely.extend(latest) }
  likely.extend(everyone.filter(name => not latest.has(name)))
  likely.extend(latest)
  likely.keys()
}

// Returns the names that a scene's action mentions, in the order in which it first does.
fn named_in_action(scene: [Element], names: [Text]) -> List<Text> {
  action = spaced_words(
    scene.filter_map(element => if element.kind is :action { element.text } else { none }).join(" ")
  )
  mentions = names.filter_map(name => (try action.bytes.find_bytes(spaced_words(name)), copy name))
  mentions.sorted().map(((_, name)) => copy name)
}

// Puts a space on each side of each word and drops the punctuation, so that a search for AL finds
// "Al's" and not "also".
fn spaced_words(text: Str) -> Text {
  upper = wording.standard_form(text)
  words = unicode.split_where(upper, c => not unicode.is_letter(c) and not c.is_digit())
  " {words.filter(word => not word.is_empty()).join(" ")} "
}
