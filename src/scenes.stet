// Who speaks in each scene.
import ./script { Element }
import ./wording
import ./wrap

// `line` is where the scene begins. `number` counts headings, so it's 0 before the first.
pub data Scene { number: Size, line: Size, speakers: List<Text> }

// Lists a scene for each heading, after one for the opening if anyone speaks before the first.
pub fn list(elements: [Element]) -> List<Scene> {
  var scenes = List<Scene>(), start = 0, number = 0
  for end in 0..=elements.size {
    if end < elements.size and not elements[end].has_text_of(:heading) { continue }
    scene = Scene { number, line: start, speakers: speakers(elements[start..end]) }
    if number > 0 or not scene.speakers.is_empty() { scenes.push(scene) }
    (start, number) = (end, number + 1)
  }

  scenes
}

// Returns those who speak in these lines, once each, in the order in which they first do.
fn speakers(scene: [Element]) -> List<Text> {
  claim every index in 0..scene.size {
    if speaks_at(scene, index) { result.has(wording.speaker_name(scene[index].text)) }
  }

  claim every name in result {
    any index in 0..scene.size {
      speaks_at(scene, index) and name == wording.speaker_name(scene[index].text)
    }
  }

  claim every name in result { result.count(other => other == name) == 1 }

  var names = List<Text>()
  for index, element in scene {
    if speaks_at(scene, index) { names.push_unique(wording.speaker_name(element.text)) }
  }

  names
}

// Whether this line is a name that has something to say. A direction alone isn't speaking.
fn speaks_at(elements: [Element], index: Size) -> Bool {
  elements[index].has_text_of(:speaker)
    and elements[index + 1..].first_where(
      below => not below.is_blank() and below.kind is not :direction
    )?.kind is some(:speech)
}

pub fn Scene.title(self, elements: [Element]) -> Text {
  if @number == 0 { return "Before the first scene" }
  wrap.printable("{@number}. {wording.standard_form(elements[@line].text)}")
}

pub fn Scene.cast(self) -> Text {
  if @speakers.is_empty() { "(nobody speaks)" } else { wrap.printable(@speakers.join(", ")) }
}

pub fn report(elements: [Element]) -> Text {
  list(elements).map(scene => "{scene.title(elements)}\n   {scene.cast()}\n").join("")
}
