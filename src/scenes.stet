// Who speaks in each scene.
import ./script { Element }
import ./wording
import ./wrap

// `line` is where the scene begins. `number` counts headings, so it's 0 before the first.
pub data Scene { number: Size, line: Size, speakers: List<Text> }

spec fn is_heading(elements: [Element], line: Int) -> Bool {
  0 <= line < elements.size and elements[line].has_text_of(:heading)
}

// A scene runs up to the next heading.
spec fn is_in(elements: [Element], scene: Scene, line: Int) -> Bool {
  scene.line <= line and every later in scene.line + 1..line + 1 { not is_heading(elements, later) }
}

// This line is a name, and there's speech under it with only directions and blank lines between.
spec fn has_speech(elements: [Element], line: Int) -> Bool {
  0 <= line < elements.size
    and elements[line].has_text_of(:speaker)
    and any said in line + 1..elements.size {
      elements[said].has_text_of(:speech) and every between in line + 1..said {
        elements[between].is_blank() or elements[between].kind is :direction
      }
    }
}

// The scene is a heading's, and is numbered by it, or else it's an opening in which someone speaks.
spec fn is_scene(elements: [Element], scene: Scene) -> Bool {
  if scene.number == 0 {
    scene.line == 0 and not is_heading(elements, 0) and not scene.speakers.is_empty()
  } else {
    is_heading(elements, scene.line) and scene.number == headings_in(elements[..scene.line + 1])
  }
}

spec fn headings_in(elements: [Element]) -> Int {
  elements.count(element => element.has_text_of(:heading))
}

// If this line begins a scene or is the name of someone who speaks, the list has that.
spec fn is_listed(elements: [Element], scenes: [Scene], line: Int) -> Bool {
  (if is_heading(elements, line) {
    any scene in scenes { scene.line == line }
  })
    and if has_speech(elements, line) {
      any scene in scenes {
        is_in(elements, scene, line)
          and scene.speakers.has(wording.speaker_name(elements[line].text))
      }
    }
}

// Everyone who's listed in the scene speaks in it, and is listed once.
spec fn has_only_speakers(elements: [Element], scene: Scene) -> Bool {
  every name in scene.speakers {
    scene.speakers.count(other => other == name) == 1 and any line in 0..elements.size {
      is_in(elements, scene, line)
        and has_speech(elements, line)
        and name == wording.speaker_name(elements[line].text)
    }
  }
}

// Lists a scene for each heading, after one for the opening if anyone speaks before the first.
pub fn list(elements: [Element]) -> List<Scene> {
  claim every i in 1..result.size { result[i - 1].line < result[i].line }
  claim every scene in result {
    is_scene(elements, scene) and has_only_speakers(elements, scene)
  }

  claim every line in 0..elements.size { is_listed(elements, result, line) }

  var scenes = List<Scene>(), start = 0, number = 0
  for end in 0..elements.size + 1 {
    invariant if end > elements.size {
      start == elements.size
    } else {
      number == headings_in(elements[..end])
        and (every line in start + 1..end { not is_heading(elements, line) })
        and if number == 0 {
          start == 0 and (end == 0 or not is_heading(elements, 0))
        } else {
          start < end
            and is_heading(elements, start)
            and number == headings_in(elements[..start + 1])
        }
    }

    invariant every scene in scenes { scene.line < start }

    invariant every line in 0..start { is_listed(elements, scenes, line) }

    if end < elements.size and not elements[end].has_text_of(:heading) { continue }
    scene = Scene { number, line: start, speakers: speakers(elements, start, end) }
    if number > 0 or not scene.speakers.is_empty() { scenes.push(scene) }
    (start, number) = (end, number + 1)
  }

  scenes
}

// Returns those who speak in these lines, once each, in the order in which they first do.
fn speakers(elements: [Element], start: Size, end: Size) -> List<Text> {
  claim every line in start..end {
    if has_speech(elements, line) { result.has(wording.speaker_name(elements[line].text)) }
  }

  claim every name in result {
    any line in start..end {
      has_speech(elements, line) and name == wording.speaker_name(elements[line].text)
    }
  }

  claim every name in result { result.count(other => other == name) == 1 }

  var names = List<Text>()
  for line in start..end {
    if speaks_at(elements, line) { names.push_unique(wording.speaker_name(elements[line].text)) }
  }

  names
}

// Whether this line is a name that has something to say. A direction alone isn't speaking.
fn speaks_at(elements: [Element], index: Size) -> Bool {
  claim result == has_speech(elements, index)

  elements[index].has_text_of(:speaker)
    and elements[index + 1..].first_where(
      below => not below.is_blank() and below.kind is not :direction
    )?.kind is some(:speech)
}

pub fn Scene.title(self, elements: [Element]) -> Text {
  if @number == 0 { return "Before the first scene" }
  wrap.printable("{@number}. {wording.standard_form(elements[@line].text)}")
}

pub fn Scene.cast(self) -> Text {
  if @speakers.is_empty() { "(nobody speaks)" } else { wrap.printable(@speakers.join(", ")) }
}

pub fn report(elements: [Element]) -> Text {
  list(elements).map(scene => "{scene.title(elements)}\n   {scene.cast()}\n").join("")
}
