// Scripts for tests.
import ./recognize
import ./script { Element, Line }

pub fn lines(text: Str) -> List<Line> {
  script.split_lines(text).map(piece => Line { text: piece })
}

pub fn elements(text: Str) -> List<Element> { recognize.elements(lines(text)) }
