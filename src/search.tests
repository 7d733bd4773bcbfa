import ./samples

// Lists the line and offset of each place that `next` stops at, going on from `from`.
fn stops(from: Position, next: fn(Position) -> Position?) -> List<(Int, Int)> {
  var found = List<(Int, Int)>(), at = from
  while next(at) is some(place) {
    found.push((place.line, place.offset))
    at = place
  }

  found
}

test "a word starts after any kind of space, and across blank lines" {
  lines = samples.lines(" Go,  é-b\n\n \n東\u{3000}x\ty. ")
  starts: List<(Int, Int)> = [(0, 1), (0, 6), (3, 0), (3, 6), (3, 8)]
  expect stops(script.start, at => word_after(lines, at)) == starts
  expect stops(Position { line: 3, offset: 11 }, at => word_before(lines, at)) == starts.reversed()
}

test "from inside a word, the one before is its own start" {
  (lines, inside) = (samples.lines("One three four"), Position { line: 0, offset: 6 })
  expect word_before(lines, inside)?.offset == 4 and word_after(lines, inside)?.offset == 10
}

test "no word starts between a space and its accent" {
  lines = samples.lines("a \u{301} b")
  expect word_after(lines, script.start)?.offset == 5
}

test "a very long word or run of spaces is crossed in one pass" {
  lines = samples.lines("a".repeat(200_000) + " ".repeat(200_000) + "b")
  last = Position { line: 0, offset: 400_000 }
  expect word_after(lines, script.start) == last and word_before(lines, last) == script.start
}

// Searches from the | in the text, and returns the text with brackets round the match.
fn found(marked: Str, wanted: Str) -> Text? {
  before = script.split_lines(marked.cut('|').0)
  from = Position { line: before.size - 1, offset: before[before.size - 1].size }
  var lines = samples.lines(marked.replace("|", ""))
  span = try next_match(lines, from, wanted)
  lines[span.end.line].text.insert(span.end.offset, "]")
  lines[span.start.line].text.insert(span.start.offset, "[")
  lines.map(line => copy line.text).join("\n")
}

test "a match starts at or after the caret, or else the search goes round" {
  expect found("go |go go", "go") == "go [go] go"
  expect found("go g|o\ngo", "go") == "go go\n[go]"
  expect found("x\ngo go|\nx", "go") == "x\n[go] go\nx"
  expect found("g|o", "go") == "[go]"
  expect found("a|aa", "aa") == "a[aa]"
}

test "matching ignores case, even where the two cases differ in size" {
  expect found("|Él ΟΔΟΣ", "éL οδος") == "[Él ΟΔΟΣ]"
  expect found("|\u{212a}ȺȺ STRAẞE!", "straße") == "\u{212a}ȺȺ [STRAẞE]!"
}

test "matching is otherwise exact, and stays within a line" {
  expect found("|a  b a\tb a\nb", each("a b", "ab", "a\nb", "a.b")) is none
  expect found("|Straße", "strasse") is none
  expect found("|café cafe\u{301} cafe", "cafe") == "café cafe\u{301} [cafe]"
  expect found("|e\u{301}", "\u{301}") is none
}

test "any character of a line is found where it is" (text: Text) {
  lines = [Line { text }]
  var start = script.start
  for character in unicode.graphemes(text) {
    end = Position { line: 0, offset: start.offset + character.size }
    expect next_match(lines, start, character) == Span { start, end }
    start = end
  }
}
