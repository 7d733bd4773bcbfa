import ./script { Position }
import ./script_file

const sample = "[action]  ab\n[speech] \nc \n[heading]  \n[speech] d"

fn spans(lines: [Line]) -> List<Span> {
  var places = List<Position>()
  for line, each_line in lines {
    for offset in 0..=each_line.text.size { places.push(Position { line, offset }) }
  }

  places.flat_map(start => places.filter(end => start <= end).map(end => Span { start, end }))
}

// A plain model of a script: each character, with the choice of the line that it's in.
data Letter { character: Char, chosen: Kind? }

fn letters(lines: [Line]) -> List<Letter> {
  lines
    .map(line => line.text.chars.map(character => Letter { character, chosen: line.chosen }))
    .join([Letter { character: '\n', chosen: none }])
}

fn index_of(lines: [Line], place: Position) -> Int {
  lines[..place.line].sum(line => line.text.size + 1) + place.offset
}

fn choices_of_text(line: [Letter]) -> List<Kind> {
  Set.of(line.filter_map(letter => if letter.character == ' ' { none } else { letter.chosen }))
    .keys()
}

test "whatever is pasted wherever, text keeps its choice, and only a clash is refused" {
  lines = script_file.decode(sample)
  all = letters(lines)
  for source in spans(lines) {
    pieces = copied(lines, source)
    for target in spans(lines) {
      outcome =
        all[..index_of(lines, target.start)] + letters(pieces) + all[index_of(lines, target.end)..]
      var expected: List<List<Letter>> = [[]]
      for letter in outcome {
        if letter.character == '\n' {
          expected.push([])
        } else {
          expected[expected.size - 1].push(letter)
        }
      }

      has_clash = expected.any(line => choices_of_text(line).size > 1)
      replaced = replacement(lines, target, pieces) catch ChoicesDiffer(_) {
        expect has_clash
        continue
      }

      after = lines[..target.start.line] + replaced + lines[target.end.line + 1..]
      expect not has_clash and after.size == expected.size
      for index, line in after {
        expect line.text.char_list() == expected[index].map(letter => letter.character)
        if choices_of_text(expected[index]) is [kind] { expect line.chosen == kind }
      }
    }
  }
}

test "whatever is cut and pasted back, all the text is there with its choices" {
  lines = script_file.decode(sample)
  for span in spans(lines) {
    left = replacement(lines, span, plain("")) catch ChoicesDiffer(_) { continue }
    at = Position { line: 0, offset: span.start.offset }
    restored = replacement(left, Span { start: at, end: at }, copied(lines, span))
    expect restored.size == span.end.line - span.start.line + 1
    for index, line in restored {
      was = lines[span.start.line + index]
      expect line.text == was.text
      if was.chosen is not none and not script.is_blank(was.text) { expect line == was }
    }
  }
}
