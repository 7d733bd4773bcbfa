// Scripts for tests.
import ./recognize
import ./script { Element, Line }
import ./script_file

pub fn lines(text: Str) -> List<Line> {
  script.split_lines(text).map(piece => Line { text: piece })
}

pub fn elements(text: Str) -> List<Element> { recognize.elements(lines(text)) }

// Reads a script that's written as its file, with " / " between the lines.
pub fn from_slashed(script: Str) -> List<Line> {
  script_file.decode(script.replace(" / ", "\n") + "\n")
}

pub fn to_slashed(script: [Line]) -> Text {
  script_file.encode(script).trim_suffix("\n").replace("\n", " / ")
}
